# Notes

README.md explains the terms that are used here. There are no open questions.

## Rules that must always hold
1. No recipe with a possible chain to a lock or heater gets into the catalog without the safety
   engineer, however indirect the chain, and whatever rooms and spills it passes through.
2. Of two recipes that are approved in parallel, the second is checked against the first. Nobody
   releases their own recipe, or one with a warning, a referral or a return that they weren't shown.
3. Every possible loop, opposing command and chain to a lock or heater is reported, and each warning
   names the recipes and links involved. Leaving a room off a trigger or an action hides none.
4. A mark or a referral covers its own recipe, and every copy of that recipe as it stood then,
   however it was revised since. Two marked recipes are never both in the catalog, and no approval
   releases a recipe beside one that a mark pairs it with. Only the engineer releases what a
   referral covers. Revising one recipe never changes whether another can be approved, or by whom.
5. What's in the catalog is what was reviewed. A recipe leaves it before it's edited, and when the
   effects of its actions change, or the rooms where they're felt. So no change to a room gives the
   catalog a chain, a loop or opposing commands that nobody reviewed.
6. Until a recipe is released, only its author, the reviewers and the engineer can read it, and only
   its author can ever edit it. Customers are told nothing of copies, not even that a copy of their
   own was referred.
7. Whenever a released recipe gains a chain to a lock or heater, its history says so.
8. What a reviewer or the engineer sees of a waiting recipe's `needs_engineer` always agrees with
   its report at that moment. Nobody is told that a waiting recipe with a possible chain to a lock
   or heater doesn't need the engineer.
9. Whoever can join can be appointed, and a removed admin can appoint nobody.
10. A return or a referral that names a revision never hits another.

## Other rules

### Tracing
- Every two recipes are taken to share one home and its devices, and any rise or fall may cross a
  trigger's threshold.
- An action causes only the state that it names, and that state's effects. One with no room acts in
  every room, wherever its recipe was set off. An effect is felt in its action's place and wherever
  that room spills its quantity, and sets off a trigger that meets one of those.
- Only recipes in the catalog are links in a chain. One that's waiting counts once it's released.
- Every command to a lock or heater is sensitive, in any room, even locking a door or turning a
  heater off.
- A loop is reported for the recipes that are on it, and not for one that only starts it.
- Commands oppose each other whatever their triggers are, and even within one recipe. Different
  states of one device fight over it if their places meet. Opposite effects fight if places where
  they're felt meet, and they come from different devices, or from different states of one device in
  two different rooms. One state never fights itself, even from two rooms.
- A warning names all of its recipes and links, even if that takes many megabytes.

### Reviewing
- The engineer can approve a recipe that's `in_review`, without a referral.
- A report has to be read again before an approval if the recipe was revised or referred, or if a
  correction leaves one of its actions described differently or one of its effects felt in other
  rooms, even when the warnings are the same. So it does if the referral notes in its `copies` have
  changed, but not for any other change in `copies`.
- A `revision` of null counts as none. Any other whole number than the present one, even 0 or less,
  gets `wrong_revision`.
- A recipe that gains a chain stays released, even the engineer's own. It gets no entry for a second
  chain, but does if it loses them all and gains one again.
- A mark or a referral is listed and recorded only on its own recipes, and a mark is lifted only
  there. It changes no copy's status. A mark on two copies pairs each of their copies with every
  other.
- A pair can't be marked again until the engineer lifts its mark, and a referred recipe can't be
  referred again until it's released, even after a revision. To hold the new revision's copies, mark
  or refer one of them.
- An early version's data may have two released recipes under a mark, and they stay. Each one's
  `blocked_by` lists the other, and one that leaves the catalog can't go back beside the other.

### What can be sent
- A recipe has 1 to 10 actions, and names only devices, states and rooms that the engineer has
  described. A title has up to 120 characters, and a description or a note 2,000.
- The name of a device, a state or a room has up to 40 lower-case letters, digits, - or _. A device
  has up to 50 states.
- A room can't spill to itself. Its `spills` has to be sent even if it's empty, and is listed as
  sent.
- Reordering a state's effects recalls nothing. Adding a room or reordering its spills recalls
  nothing and changes no fingerprint.
- No account, device or state can be removed.

### People
- An author can read the notes on their recipe's returns, referrals and approvals. Of a mark they
  see just the other recipe's id, which shows when it was submitted. The catalog doesn't name
  authors.
- The admin is trusted, and can appoint anyone who isn't an admin, even a second account of their
  own. Nor are staff stopped from approving a recipe that they submitted from another account.
- If `ADMIN_NAME` isn't set, or names an account that isn't an admin, no admin can be removed until
  a start that names one. Its case doesn't matter.
