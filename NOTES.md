# Notes

## Open questions
The spec is a short brief. These are the choices that the owner should confirm.

1. **Do rooms matter?** Nobody knows where a shared recipe will be installed, so every two recipes
   are taken to share a room and their devices, and any rise or fall may cross a trigger's
   threshold. That gives more warnings, and a customer can't hide a chain by naming another room.
2. **What does "incompatible" forbid?** The service can't see what a home installs, so it takes the
   safer reading: the two are never in the catalog together. A mark is on the two recipes, and
   outlasts their revisions.
3. **Who supplies the effects?** The safety engineer does, for each state of each device. If
   customers did, they could leave out the effect that makes a chain.
4. **Which devices are sensitive?** Locks and heaters, whatever they're told to do, so locking a
   door or turning a heater off needs the engineer too.
5. **What if a new recipe gives one in the catalog a chain?** The old one stays. The new one needs
   the engineer, whose report names every recipe that leads into it, and the approval covers them.
   That includes any that the engineer wrote, and their histories don't record it.
6. **Should a copy inherit a mark or a referral?** It doesn't. A customer can submit the same recipe
   again, and a reviewer can approve the copy with no sign of what was said about the first.
7. **Is the admin trusted?** The admin's account can't review or read others' unreleased recipes,
   but anyone can join, so the admin can appoint a second account of their own. In the same way,
   staff could approve a recipe that they submitted from another account.
8. **Should a full report be shorter?** It names every recipe and link involved. With thousands of
   recipes that share effects, that's many megabytes, and nearly any other approval changes it, so
   approvers have to take turns.

## Rules that must always hold
1. No recipe with a possible chain to a lock or heater gets into the catalog without the safety
   engineer, however indirect the chain.
2. Of two recipes that are approved in parallel, the second is checked against the first. Nobody
   releases a recipe with a warning or a referral that they weren't shown.
3. Every possible loop, opposing command and chain to a lock or heater is reported, and each warning
   names the recipes and links involved.
4. Two recipes that are marked incompatible are never both in the catalog.
5. What's in the catalog is what was reviewed. A recipe leaves it before it's edited, and when the
   effects of its actions change.
6. A recipe that was referred to the safety engineer is approved by nobody else, and nobody approves
   their own.
7. Until my recipe is released, only the staff and I can read it, and only I can ever edit it.

## Other rules
- A recipe has one trigger and 1 to 10 actions, and names only devices and states that the engineer
  has described. A title has up to 120 characters, and a description or a note 2,000. The name of a
  device or a state has up to 40 lower-case letters, digits, - or _.
- An action causes only the state that it names, and that state's effects.
- Only recipes in the catalog are links in a chain. One that's waiting counts once it's released.
- A loop is reported for the recipes that are on it, and not for one that only starts it.
- Commands oppose each other whatever their triggers are, and even within one recipe.
- Loops and opposing commands don't stop a reviewer from approving.
- A recipe with a sensitive chain waits in `in_review` like any other, and the engineer can approve
  it there without a referral.
- Returning or referring a released recipe takes it out of the catalog. A pair can't be marked while
  both are released, so one has to be taken out first.
- Correcting a device's kind or a state's effects sends the released recipes that have such an
  action back for review, and the reply lists them as `recalled`. A device has up to 50 states, and
  neither it nor a state can be removed.
- A report has to be read again before an approval if the recipe was revised or referred, or if a
  correction to a device leaves one of its actions described differently, even when the warnings are
  the same.
- An author can read their recipe's history, with the notes on returns, referrals and approvals. Of
  a mark they see just the other recipe's id, which shows when it was submitted. The catalog doesn't
  name authors.
- Recipes and accounts aren't deleted. An account has at most 1,000 recipes and the catalog 5,000,
  past which a write gets 409.
