# Reviews

## Independent review, 2027-01-09

**Tried,** on the built server: odd and repeated JSON fields, times, titles, ids and cursors;
strangers, repeats and a kill; 1,500 reports against a separate model of chains and loops, with
eight approvals at once; both size limits; and each gap that README.md and NOTES.md name. There was
no panic, missed chain or lost data.

| With a full catalog of 5,000 recipes | Report | Time |
|-|-|-|
| Ten actions each, over 40 devices | 18 MB | about 0.2 s to read or to approve |
| The longest names, with every effect on every state | 133 MB | 1.1 s to approve, of the 2 s allowed |
| The longest texts, all recalled by one correction | | 0.2 s |

Other writes wait for an approval. With `STET_MEMORY=1G`, eight of the 133 MB reports at once mostly
got 503 or 507.

**Bug, now fixed: an old approval undid a referral.** The engineer approves `manual: door unlocked`,
a reviewer refers it over a danger, and the same approval is sent again. It should be refused, since
the spec has a referral reach the engineer before approval. It got 200, and the recipe went back in
the catalog with the referral unread. So did a first approval whose report was read before the
referral.

**Gap in a proof, now closed.** With the access check deleted from a recipe's history, every claim
was still proved. The check itself was right.

**For the owner to decide.** Each of these was tried, and was left as it was. The owner has since
settled them, and NOTES.md has the answers as rules. The numbers were those of its questions.
- A copy of a marked recipe was released beside the one that it's incompatible with, and a reviewer
  released a copy of a referred one (6). The report could name recipes with the same trigger and
  actions, or the copy could inherit their marks and referrals.
- A released recipe gained a chain to a lock when the engineer approved another, and its history
  shows nothing of that. It was the engineer's own recipe (5). It could be recalled instead.
- The admin appointed a second account as engineer, and read a customer's unreleased recipe (7).
- A report on a large catalog is too long for a person to read (8). It could be sent in pages.
- A recipe that sets off a loop in the catalog gets no warning of it, and a reviewer may approve a
  recipe that's on a loop. Either could need the engineer instead.
- A mark shows an author the other recipe's id, and so when it was submitted. The id could be left
  out. The time that a 404 takes didn't give a hidden recipe away, in 2,000 tries.
- Only `approval.release` checks the fingerprint. No route skips it today, but the proofs wouldn't
  stop a new one that did.

## Second review, 2027-01-09: copies, rooms and `needs_engineer`

**No bug found.** Tried, on the built server:
- 60 random stories with rooms, spills, copies, marks, corrections and 84 kills, against a separate
  model. All 6,000 reports and 76,000 listed recipes agreed with it.
- Odd rooms, times, texts and cursors; strangers, repeats and a demoted reviewer; 100 pairs of
  approvals at once that would make a chain; and data from the first release and from before rooms.
- The largest inputs, below. The first two catalogs were loaded by a scratch build that skips
  review, and then served by the real one.

| Input | Result |
|-|-|
| A full catalog over 20 rooms, with the longest names and every effect | A page of 200 takes 0.3 s. A report is about 200 MB, and takes 3 s to read or to approve |
| One correction to a device or a room that recalls all 5,000 | 0.3 s, and it outlasts a kill |
| 200,000 waiting copies of one recipe | The queue takes 0.4 s, and an approval 1.3 s |

**For the owner to decide.** Each of these follows README.md and NOTES.md, and could hurt a user.
1. **An author can shed a mark or a referral.** A, `manual: lamp on`, is marked incompatible with
   the released `manual: lamp off`, and returned. Its author revises it to something else, and
   submits `manual: lamp on` anew. That report shows no mark or copy, and a reviewer released it. A
   referral is shed the same way. A chain to a lock or heater still needs the engineer.
2. **That revision moves the mark onto someone else's recipe.** A was revised to `manual: fan on`,
   which another customer had waiting. Theirs then got 409 `incompatible`, though nobody had judged
   it, and its history and its list of marks show nothing. Only its report points to A.
3. **A copy that's a millisecond off escapes.** `07:30:00: tv on` was referred, and a reviewer
   released the same at `07:30:00.001`. So they did with one more, harmless, action.
4. **An author is shown `needs_engineer: false` for a recipe that a reviewer can't approve,** when
   only a copy was referred (open question 1 in NOTES.md). It's so even when that copy is their own
   and released, where they already know of the referral.
5. **Any customer can make the server search the catalog,** by reading their own waiting recipe.
   Beside an ordinary full catalog, 200 polling at once slowed nothing to over 0.1 s. Beside the
   densest, 40 took the queue to 0.9 s, a report to 5 s and the server to 1.3 GB.

**Gaps in the proofs.** With all of these slips made in a scratch copy, all 177 claims were still
proved. The real code is right in each place, and README.md now calls these parts only tested.
- Every change takes a reviewer for the engineer (`access.writer`).
- The fingerprint leaves out the rooms that a recipe's effects spill to (`spills_of`).
- A trigger on temperature, light or motion may name an unknown room (`Event.room`).
- Referring a recipe doesn't mark it as referred, and marking a pair saves no mark.
- The queue of referred recipes lists the returned ones.
