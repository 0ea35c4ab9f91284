# Reviews

## Independent review, 2027-01-09

**Tried,** on the built server: odd and repeated JSON fields, times, titles, ids and cursors;
strangers, repeats and a kill; 1,500 reports against a separate model of chains and loops, with
eight approvals at once; both size limits; and each gap that README.md and NOTES.md name. There was
no panic, missed chain or lost data.

| With a full catalog of 5,000 recipes | Report | Time |
|-|-|-|
| Ten actions each, over 40 devices | 18 MB | about 0.2 s to read or to approve |
| The longest names, with every effect on every state | 133 MB | 1.1 s to approve, of the 2 s allowed |
| The longest texts, all recalled by one correction | | 0.2 s |

Other writes wait for an approval. With `STET_MEMORY=1G`, eight of the 133 MB reports at once mostly
got 503 or 507.

**Bug, now fixed: an old approval undid a referral.** The engineer approves `manual: door unlocked`,
a reviewer refers it over a danger, and the same approval is sent again. It should be refused, since
the spec has a referral reach the engineer before approval. It got 200, and the recipe went back in
the catalog with the referral unread. So did a first approval whose report was read before the
referral.

**Gap in a proof, now closed.** With the access check deleted from a recipe's history, every claim
was still proved. The check itself was right.

**For the owner to decide.** Each of these was tried, and was left as it was. The owner has since
settled them, and NOTES.md has the answers as rules. The numbers were those of its questions.
- A copy of a marked recipe was released beside the one that it's incompatible with, and a reviewer
  released a copy of a referred one (6). The report could name recipes with the same trigger and
  actions, or the copy could inherit their marks and referrals.
- A released recipe gained a chain to a lock when the engineer approved another, and its history
  shows nothing of that. It was the engineer's own recipe (5). It could be recalled instead.
- The admin appointed a second account as engineer, and read a customer's unreleased recipe (7).
- A report on a large catalog is too long for a person to read (8). It could be sent in pages.
- A recipe that sets off a loop in the catalog gets no warning of it, and a reviewer may approve a
  recipe that's on a loop. Either could need the engineer instead.
- A mark shows an author the other recipe's id, and so when it was submitted. The id could be left
  out. The time that a 404 takes didn't give a hidden recipe away, in 2,000 tries.
- Only `approval.release` checks the fingerprint. No route skips it today, but the proofs wouldn't
  stop a new one that did.

## Second review, 2027-01-09: copies, rooms and `needs_engineer`

**No bug found.** Tried, on the built server:
- 60 random stories with rooms, spills, copies, marks, corrections and 84 kills, against a separate
  model. All 6,000 reports and 76,000 listed recipes agreed with it.
- Odd rooms, times, texts and cursors; strangers, repeats and a demoted reviewer; 100 pairs of
  approvals at once that would make a chain; and data from the first release and from before rooms.
- The largest inputs, below. The first two catalogs were loaded by a scratch build that skips
  review, and then served by the real one.

| Input | Result |
|-|-|
| A full catalog over 20 rooms, with the longest names and every effect | A page of 200 takes 0.3 s. A report is about 200 MB, and takes 3 s to read or to approve |
| One correction to a device or a room that recalls all 5,000 | 0.3 s, and it outlasts a kill |
| 200,000 waiting copies of one recipe | The queue takes 0.4 s, and an approval 1.3 s |

**For the owner to decide.** Each of these follows README.md and NOTES.md, and could hurt a user.
1. **An author can shed a mark or a referral.** A, `manual: lamp on`, is marked incompatible with
   the released `manual: lamp off`, and returned. Its author revises it to something else, and
   submits `manual: lamp on` anew. That report shows no mark or copy, and a reviewer released it. A
   referral is shed the same way. A chain to a lock or heater still needs the engineer.
2. **That revision moves the mark onto someone else's recipe.** A was revised to `manual: fan on`,
   which another customer had waiting. Theirs then got 409 `incompatible`, though nobody had judged
   it, and its history and its list of marks show nothing. Only its report points to A.
3. **A copy that's a millisecond off escapes.** `07:30:00: tv on` was referred, and a reviewer
   released the same at `07:30:00.001`. So they did with one more, harmless, action.
4. **An author is shown `needs_engineer: false` for a recipe that a reviewer can't approve,** when
   only a copy was referred (open question 1 in NOTES.md). It's so even when that copy is their own
   and released, where they already know of the referral.
5. **Any customer can make the server search the catalog,** by reading their own waiting recipe.
   Beside an ordinary full catalog, 200 polling at once slowed nothing to over 0.1 s. Beside the
   densest, 40 took the queue to 0.9 s, a report to 5 s and the server to 1.3 GB.

**Gaps in the proofs.** With all of these slips made in a scratch copy, all 177 claims were still
proved. The real code is right in each place, and README.md now calls these parts only tested.
- Every change takes a reviewer for the engineer (`access.writer`).
- The fingerprint leaves out the rooms that a recipe's effects spill to (`spills_of`).
- A trigger on temperature, light or motion may name an unknown room (`Event.room`).
- Referring a recipe doesn't mark it as referred, and marking a pair saves no mark.
- The queue of referred recipes lists the returned ones.

## Third review, 2027-01-09: accounts, stored files, paging and slow approvals

**Bug: someone who joins with an email address as their name can never be made staff.** On a fresh
server:
1. `POST /join` with `{"name": "erin@example.com", "password": "a long password"}` gets 200. She can
   then log in and submit recipes.
2. The admin sends `PUT /members/erin@example.com/role` with `{"role": "engineer"}`.

It should get 204 and make her the engineer. README.md puts no limit on names, and NOTES.md says that
the admin can appoint any other account. It got 404 `not_found`, as if she had no account, and her
`GET /queue` still got 403. It's the same for `reviewer`, with `%40` for the `@`, after a restart, and
for `erin@maker` and `Erin.Lee+x@maker.co.uk`. The names `erin.lee` and `@erin` work. Her only way
round it is to join again under another name, and neither reply says so.

**Also tried,** on the built server, with no other bug and no panic:
- 25 odd names; logging out; the admin changing their own role; and `ADMIN_NAME` set to a customer's.
- One idempotency key from two people, with two bodies, three times at once, and across a restart.
- Fields in the wrong place, nulls, a state named twice in two spellings, and other content types.
- Paging through 450 marks, history entries and recipes with the longest texts, by 1, 7 and 200, and
  giving each list another's cursor.
- Each data file removed, emptied, cut short or changed by a byte; the folder linked, replaced while
  in use, or opened by a second server; and a file that can't grow. Each time the server refused, or
  lost nothing that it had confirmed, with one exception that's the library's way of starting. If
  the journal is cut short after a kill, it starts from what's left, and only its log says so. A
  referral that was cut off this way left its recipe in the catalog.
- Two catalogs of 4,990, loaded by a scratch build that skips review and served by the real one. The
  larger had the longest texts and names, every effect and 20 rooms, all together. A report took 3 s,
  and the queue 0.4 s, or up to 4 s while eight customers' reads ran at once. No request was refused.
- On that catalog, a referral, a kill and a SIGTERM during an approval, and a demotion while one
  waited its turn. Of eight approvals at once, one was released and seven got `report_changed`.

**For the owner to decide.** None of these breaks a written rule, and each could hurt a user.
1. **A reviewer can undo the engineer's return without being shown it.** The engineer returned the
   released `lamp on: tv off` as dangerous. Its author sent it back unchanged. Its report showed
   nothing of the return, which is only in its history, and a reviewer released it. A copy had also
   stayed in the catalog throughout. Only a referral or a mark sticks.
2. **A late return hits a revision that its sender never read.** A recipe was returned, revised and
   approved. The same return, sent again with no idempotency key, got 200 and took revision 2 out of
   the catalog, with the note about revision 1.
3. **An admin can't be taken away.** A second admin, added by `ADMIN_NAME`, got 403 `outranked` for
   demoting the first, who could still appoint an engineer. No route changes a password either. So
   an admin who has left, or whose password has leaked, keeps that power.
