# Reviews

## Independent review, 2027-01-09

**Tried,** on the built server: odd and repeated JSON fields, times, titles, ids and cursors;
strangers, repeats and a kill; 1,500 reports against a separate model of chains and loops, with
eight approvals at once; both size limits; and each gap that README.md and NOTES.md name. There was
no panic, missed chain or lost data.

| With a full catalog of 5,000 recipes | Report | Time |
|-|-|-|
| Ten actions each, over 40 devices | 18 MB | about 0.2 s to read or to approve |
| The longest names, with every effect on every state | 133 MB | 1.1 s to approve, of the 2 s allowed |
| The longest texts, all recalled by one correction | | 0.2 s |

Other writes wait for an approval. With `STET_MEMORY=1G`, eight of the 133 MB reports at once mostly
got 503 or 507.

**Bug, now fixed: an old approval undid a referral.** The engineer approves `manual: door unlocked`,
a reviewer refers it over a danger, and the same approval is sent again. It should be refused, since
the spec has a referral reach the engineer before approval. It got 200, and the recipe went back in
the catalog with the referral unread. So did a first approval whose report was read before the
referral.

**Gap in a proof, now closed.** With the access check deleted from a recipe's history, every claim
was still proved. The check itself was right.

**For the owner to decide.** Each of these was tried, and was left as it was. The owner has since
settled them, and NOTES.md has the answers as rules. The numbers were those of its questions.
- A copy of a marked recipe was released beside the one that it's incompatible with, and a reviewer
  released a copy of a referred one (6). The report could name recipes with the same trigger and
  actions, or the copy could inherit their marks and referrals.
- A released recipe gained a chain to a lock when the engineer approved another, and its history
  shows nothing of that. It was the engineer's own recipe (5). It could be recalled instead.
- The admin appointed a second account as engineer, and read a customer's unreleased recipe (7).
- A report on a large catalog is too long for a person to read (8). It could be sent in pages.
- A recipe that sets off a loop in the catalog gets no warning of it, and a reviewer may approve a
  recipe that's on a loop. Either could need the engineer instead.
- A mark shows an author the other recipe's id, and so when it was submitted. The id could be left
  out. The time that a 404 takes didn't give a hidden recipe away, in 2,000 tries.
- Only `approval.release` checks the fingerprint. No route skips it today, but the proofs wouldn't
  stop a new one that did.
