# Notes

README.md explains the terms that are used here. There are no open questions.

## Rules that must always hold
1. No recipe with a possible chain to a lock or heater gets into the catalog without the safety
   engineer, however indirect the chain, and whatever rooms and spills it passes through.
2. Of two recipes that are approved in parallel, the second is checked against the first. Nobody
   releases their own recipe, or one with a warning, a referral or a return that they weren't shown.
3. Every possible loop, opposing command and chain to a lock or heater is reported, and each warning
   names the recipes and links involved. Leaving a room off a trigger or an action hides none.
4. A mark or a referral covers its own recipe, and every copy of that recipe as it stood then, however
   it was revised since. Two marked recipes are never both in the catalog, and no approval releases a
   recipe beside one that a mark pairs it with. Only the engineer releases what a referral covers.
   Revising one recipe never changes whether another can be approved, or by whom.
5. What's in the catalog is what was reviewed. A recipe leaves it before it's edited, and when the
   effects of its actions change, or the rooms where they're felt. So no change to a room gives the
   catalog a chain, a loop or opposing commands that nobody reviewed.
6. Until a recipe is released, only its author, the reviewers and the engineer can read it, and only
   its author can ever edit it. Customers are told nothing of copies, not even that a copy of their
   own was referred.
7. Whenever a released recipe gains a chain to a lock or heater, its history says so.
8. What a reviewer or the engineer sees of a waiting recipe's `needs_engineer` always agrees with
   its report at that moment. Nobody is told that a waiting recipe with a possible chain to a lock or
   heater doesn't need the engineer.
9. Whoever can join can be appointed, and a removed admin can appoint nobody.
10. A return or a referral that names a revision never hits another.

## Other rules
- Every two recipes are taken to share one home and its devices, and any rise or fall may cross a
  trigger's threshold.
- The safety engineer supplies the effects, for each state of each device, and the rooms with their
  spills. There are at most 20 rooms, and none is removed. A spill goes one way and one step, to
  another known room. A room's `spills` has to be sent even if it's empty, and is listed as sent.
- An action with no room acts in every room, wherever its recipe was set off, and a trigger with
  none hears every room. Two places meet when they're the same room, or either has none.
- An action sets off a device trigger only if their places meet. An effect is felt in its action's
  place and wherever that room spills its quantity, and sets off a trigger that meets one of those.
- Different states of one device fight over it if their places meet. Opposite effects fight if
  places where they're felt meet, and they come from different devices, or from different states of
  one device in two different rooms. One state never fights itself, even from two rooms.
- Every command to a lock or heater is sensitive, in any room, even locking a door or turning a
  heater off.
- Rooms are ignored in deciding which recipes are copies.
- The admin is trusted. That account can't review or read others' unreleased recipes, but can
  appoint anyone who isn't an admin, even a second account of their own. Nor are staff stopped from
  approving a recipe that they submitted from another account.
- If `ADMIN_NAME` isn't set, or names an account that isn't an admin, no admin can be removed until a
  start that names one. Its case doesn't matter.
- A warning names all of its recipes and links, even if that takes many megabytes.
- A mark stays on its two recipes through their revisions, and is listed, recorded and lifted only on
  them. A mark on two copies pairs each of their copies with every other.
- A revision doesn't let a pair be marked again until the engineer lifts its mark, or a referred recipe
  be referred again until it's released. To hold the new revision's copies, mark or refer one of them.
- Referring or revising a recipe never takes another out of the catalog, and nor does an upgrade. So
  an earlier release's data may have two released recipes under a mark. Each one's `blocked_by` lists
  the other, and one that leaves the catalog can't go back beside the other.
- A copy's referral doesn't change a recipe's status or its own `referrals`.
- Anyone but a reviewer or the engineer is shown that their waiting recipe needs the engineer just
  when it has a chain to a lock or heater, or was itself ever referred. No copy counts for them, not
  even a released one or one of their own.
- A recipe that gains a chain stays released, even the engineer's own. It gets no entry for a second
  chain, but does if it loses them all and gains one again. Approvals from before `gained_chain`
  existed have no entries.
- A recipe has one trigger and 1 to 10 actions, and names only devices, states and rooms that the
  engineer has described. A title has up to 120 characters, and a description or a note 2,000. The
  name of a device, a state or a room has up to 40 lower-case letters, digits, - or _.
- An action causes only the state that it names, and that state's effects.
- Only recipes in the catalog are links in a chain. One that's waiting counts once it's released.
- A loop is reported for the recipes that are on it, and not for one that only starts it.
- Commands oppose each other whatever their triggers are, and even within one recipe.
- Loops and opposing commands don't stop a reviewer from approving.
- A recipe with a sensitive chain waits in `in_review` like any other, and the engineer can approve
  it there without a referral.
- A `revision` of null counts as none. Any other whole number than the present one, even 0 or less,
  gets `wrong_revision`.
- Returning or referring a released recipe takes it out of the catalog. A pair can't be marked if that
  would cover two released recipes, so one has to be taken out first.
- Correcting a device's kind or a state's effects sends the released recipes that have such an
  action, in any room, back for review, and the reply lists them as `recalled`. A device has up to
  50 states, and neither it nor a state can be removed.
- Changing a room's spills recalls in the same way just the released recipes with an action that
  names that room and has an effect that's now felt in more, fewer or other rooms. Adding a room, or
  reordering spills, recalls nothing and changes no fingerprint.
- A report has to be read again before an approval if the recipe was revised or referred, or if a
  correction leaves one of its actions described differently or one of its effects felt in other
  rooms, even when the warnings are the same. So it does if the referral notes in its `copies` have
  changed, but not for any other change in `copies`.
- An author can read their recipe's history, with the notes on returns, referrals and approvals. Of
  a mark they see just the other recipe's id, which shows when it was submitted. The catalog doesn't
  name authors.
- Recipes and accounts aren't deleted. An account has at most 1,000 recipes and the catalog 5,000,
  past which a write gets 409.
