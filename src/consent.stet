// What an approver sends. No other module can build one, so a route can't make up a fingerprint and
// pass it off as theirs. Keep this one free of functions that do.
import json { Json }
import ./state { Note }

pub type Approval { pub readonly fingerprint: Text, pub readonly note: Note? }
pub Approval is Json
