// The rules that every change to the stored data has to pass.
part of state

fn State.may_release(self, person: Person, id: Str, recipe: Recipe) -> Bool {
  claim if @recipes.row(id) == recipe {
    result
      == (recipe.author != person.id
        and (person.rank == Role.engineer.rank
          or (person.rank == Role.reviewer.rank
            and not @is_under_referral(id)
            and not @has_chain(id))))
  }

  if person.wrote(recipe) or not person.may(:review) { return false }
  person.may(:approve_sensitive) or not (@has_referral(id) or @reaches_sensitive_device(id, recipe))
}

// What's true of a new server's rows, and after every change.
spec fn State.is_valid(self) -> Bool { @keeps_marked_pairs_apart() and @knows_every_action() }

spec fn State.knows_every_action(self) -> Bool {
  every id: Text {
    if @recipes.row(id) is some(recipe) {
      every action in recipe.draft.actions {
        @devices.row(action.device) is some(device)
          and device.states.has(action.state)
          and (action.room is none or (action.room is some(room) and @rooms.row(room) is not none))
      }
    }
  }
}

spec fn State.keeps_marked_pairs_apart(self) -> Bool {
  every a: Text, b: Text {
    if @marks.row((a, b)) is not none {
      a != b and @marks.row((b, a)) is not none and not (@is_in_catalog(a) and @is_in_catalog(b))
    }
  }
}

pub proof fn a_new_state_is_valid() { claim State {}.is_valid() }

pub State is saved_state.Stored {
  keeps_members = true

  fn rules(before: State, after: State, edit tx: Tx) {
    // A new table won't compile until it's listed here.
    State { devices, rooms, recipes, history, marks, marked_as, referred_as, approvals } = after
    person = access.writer(tx)

    by_engineer = devices.all_changes(before.devices, (_, _, _) => person.may(:supply_effects))
    kept_by_engineer = tx.keeps_rule("only the safety engineer describes a device", by_engineer)
    proved require kept_by_engineer

    // With this rule and the next, every recipe can be traced.
    states_stay = devices.all_changes(before.devices, (_, was, now) => {
      earlier = was else return true
      now is some(later) and later.has_states_of(earlier)
    })

    kept_states_stay = tx.keeps_rule("a device keeps its states", states_stay)
    proved require kept_states_stay

    as_reviewed = devices.all_changes(before.devices, (name, was, now) => {
      (some(earlier), some(later)) = (was, now) else return true
      after.outdated(name, earlier, later).is_empty()
    })

    kept_as_reviewed = tx.keeps_rule(
      "a recipe leaves the catalog when the effects of its actions change",
      as_reviewed,
    )
    proved require kept_as_reviewed

    rooms_by_engineer = rooms.all_changes(before.rooms, (_, _, now) => {
      person.may(:supply_effects) and now is not none
    })

    kept_rooms_by_engineer = tx.keeps_rule(
      "only the safety engineer describes a room, and nobody removes it",
      rooms_by_engineer,
    )
    proved require kept_rooms_by_engineer

    spills_fit = rooms.all_changes(before.rooms, (name, _, now) => {
      room = now else return true
      room.spills.all(spill => spill.room != name and rooms.has(spill.room))
    })

    kept_spills_fit = tx.keeps_rule("a room spills only to other known rooms", spills_fit)
    proved require kept_spills_fit

    felt_as_reviewed = rooms.all_changes(before.rooms, (name, was, now) => {
      (some(earlier), some(later)) = (was, now) else return true
      after.felt_elsewhere(name, earlier, later).is_empty()
    })

    kept_felt_as_reviewed = tx.keeps_rule(
      "a recipe leaves the catalog when its effects are felt in other rooms",
      felt_as_reviewed,
    )
    proved require kept_felt_as_reviewed

    are_known = recipes.all_new_values(
      before.recipes,
      recipe => recipe.draft.settings(),
      settings => settings.all(setting => after.knows(setting)),
    )

    kept_are_known = tx.keeps_rule("a recipe names only known devices and states", are_known)
    proved require kept_are_known

    rooms_are_known = recipes.all_new_values(
      before.recipes,
      recipe => recipe.draft.rooms(),
      names => names.all(name => rooms.has(name)),
    )

    kept_rooms_are_known = tx.keeps_rule("a recipe names only known rooms", rooms_are_known)
    proved require kept_rooms_are_known

    by_its_author = recipes.all_changes(before.recipes, (_, was, now) => match (was, now) {
      (none, some(added)) => added.author == tx.user_id
      (some(earlier), some(later)) => later.author == earlier.author
        and (later.draft == earlier.draft or later.author == tx.user_id)
      (_, none) => false
    })

    kept_by_its_author =
      tx.keeps_rule("only its author writes a recipe, and nobody removes it", by_its_author)
    proved require kept_by_its_author

    edited_while_returned = recipes.all_changes(before.recipes, (_, was, now) => {
      (some(earlier), some(later)) = (was, now) else return true
      later.draft == earlier.draft or (earlier.status is :returned and later.is_waiting())
    })

    kept_edited_while_returned = tx.keeps_rule(
      "a recipe is edited only while it's returned, and then reviewed again",
      edited_while_returned,
    )
    proved require kept_edited_while_returned

    // A fingerprint has the revision and not the title, so this makes any edit change it.
    revisions_rise = recipes.all_changes(before.recipes, (_, was, now) => {
      (some(earlier), some(later)) = (was, now) else return true
      later.revision > earlier.revision
        or (later.revision == earlier.revision and later.draft == earlier.draft)
    })

    kept_revisions_rise = tx.keeps_rule("each edit makes a new revision", revisions_rise)
    proved require kept_revisions_rise

    // The next rule's proof needs this, and so does the last one's.
    proof a_harmless_recipe_adds_no_chain(before, after)

    // This traces the catalog as the change leaves it, so it also holds if one change releases two.
    properly_released = recipes.all_changes(before.recipes, (id, was, now) => {
      recipe = now else return true
      recipe.status is not :released
        or was?.status == :released
        or after.may_release(person, id, recipe)
    })

    kept_properly_released = tx.keeps_rule(
      "a recipe is released by a reviewer, or by the engineer if it needs one",
      properly_released,
    )
    proved require kept_properly_released

    // Old data may have two released recipes under a mark, and they stay. So this is only about
    // those that enter the catalog.
    none_blocked = recipes.all_changes(before.recipes, (id, _, _) => {
      not after.is_released(id) or before.is_released(id) or after.blockers(id).is_empty()
    })

    marks_fit = marks.all_changes(before.marks, ((a, b), _, now) => {
      are_both_released = after.is_released(a) and after.is_released(b)
      marks.get((b, a)) == now and (now is none or (a != b and not are_both_released))
    })

    // This one only follows for valid rows, so it's proved at the end.
    tx.guard_rule(
      "no recipe is released beside one that it's incompatible with",
      none_blocked and marks_fit,
    )

    marked_by_staff = marks.all_changes(before.marks, (_, was, _) => {
      person.may(if was is none { :review } else { :lift_mark })
    })

    kept_marked_by_staff =
      tx.keeps_rule("a mark is made by a reviewer, and lifted by the engineer", marked_by_staff)
    proved require kept_marked_by_staff

    stays_referred = recipes.all_changes(before.recipes, (_, was, now) => {
      later = now else return true
      later.was_referred or not (later.status is :referred or was?.was_referred == true)
    })

    kept_stays_referred = tx.keeps_rule("a referral is never forgotten", stays_referred)
    proved require kept_stays_referred

    // These four rules keep each decision on its recipe as it stood. A snapshot may be saved later
    // than its decision, since upgrade.stet does that for old data.
    marks_have_snapshots =
      marks.all_changes(before.marks, (key, _, now) => marked_as.has(key) == (now is not none))
    kept_marks_have_snapshots =
      tx.keeps_rule("a mark is made and lifted along with its snapshots", marks_have_snapshots)
    proved require kept_marks_have_snapshots

    marks_stay_put = marked_as.all_changes(before.marked_as, (key, was, now) => {
      snapshot = now else return not marks.has(key)
      was is none and marks.has(key) and recipes.get(key.0)?.draft == snapshot.draft
    })

    kept_marks_stay_put =
      tx.keeps_rule("a mark keeps its recipes as they stood, until it's lifted", marks_stay_put)
    proved require kept_marks_stay_put

    referrals_have_snapshots = history.all_changes(before.history, (key, _, now) => {
      now?.step != :referred or referred_as.has(key)
    })

    kept_referrals_have_snapshots =
      tx.keeps_rule("a referral is made along with its snapshot", referrals_have_snapshots)
    proved require kept_referrals_have_snapshots

    referrals_stay_put = referred_as.all_changes(before.referred_as, (key, was, now) => {
      snapshot = now else return false
      was is none
        and history.get(key)?.step == :referred
        and recipes.get(key.0)?.draft == snapshot.draft
    })

    kept_referrals_stay_put =
      tx.keeps_rule("a referral keeps its recipe as it stood, for good", referrals_stay_put)
    proved require kept_referrals_stay_put

    kept_history =
      tx.keeps_rule("history is only added to", history.all_old_rows(before.history, _ => false))
    proved require kept_history

    // An approval traces the whole catalog while other changes wait.
    tx.guard_rule(
      "the catalog has at most 5,000 recipes",
      recipes.count_by(it => it.status, Status.released.name) <= 5_000,
      message: "The catalog is full.",
    )

    tx.guard_rule(
      "there are at most 20 rooms",
      rooms.size() <= 20,
      message: "There are 20 rooms, which is the limit.",
    )

    count = recipes.count_by(it => it.author, tx.user_id)
    tx.guard_rule(
      "a customer has at most 1,000 recipes",
      count <= 1_000,
      message: "You have 1,000 recipes, which is the limit.",
    )

    // These never run. They're about all of the rows, and not just those that the change edits.
    if not tx.skips_proof {
      proved require if before.is_valid() { after.is_valid() }
      proved require if before.is_valid() { none_blocked and marks_fit }

      // No recipe enters the catalog beside one that a mark pairs it with, even through copies.
      proved require if before.is_valid() {
        every id: Text, other: Text {
          if after.adds_to_catalog(before, id) and after.is_in_catalog(other) {
            not after.are_incompatible(id, other) and not after.are_incompatible(other, id)
          }
        }
      }

      // Nobody releases a recipe without sending the fingerprint of its current report.
      proved require every id: Text {
        if after.adds_to_catalog(before, id) {
          before.recipes.row(id) is some(recipe)
            and approvals.row(id) is some(sent)
            and sent.fingerprint == approval.report_on(before, id, recipe).fingerprint
        }
      }

      // Only the engineer releases a recipe that was referred, or a copy of one as it was referred.
      proved require every id: Text {
        if after.adds_to_catalog(before, id) and before.is_under_referral(id) {
          person.rank == Role.engineer.rank
        }
      }

      // Revising one recipe never changes whether another can be approved, or by whom.
      proved require every revised: Text, id: Text {
        if after.revises(before, revised) and id != revised { after.holds_as_in(before, id) }
      }

      // A recipe enters the catalog as it was written before, and never changes while it's there.
      proved require if before.is_valid() {
        every id: Text {
          if after.is_in_catalog(id) { after.acts_as_in(before, id) }
        }
      }

      // So only an approval adds a link to the catalog, and no change to a room or a device does.
      proved require if before.is_valid() {
        every from: Text, to: Text {
          if before.is_in_catalog(from)
              and after.is_in_catalog(from)
              and before.is_in_catalog(to)
              and after.links(from, to) {
            before.links(from, to)
          }
        }
      }

      // Whenever a released recipe gains a chain, its history says so.
      proved require if before.is_valid() {
        every id: Text {
          if after.gives_chain(before, id) { after.records_gain(before, id, tx.user_id) }
        }
      }

      // The catalog gains a chain only when the engineer releases a recipe that has one.
      proved require if before.is_valid() and not after.adds_no_chain_to(before) {
        person.rank == Role.engineer.rank
          and any id: Text { after.adds_to_catalog(before, id) and before.has_chain(id) }
      }
    }
  }
}
