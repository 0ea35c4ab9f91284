// The rules that every change to the stored data has to pass. state.tests breaks each on purpose.
part of state

pub State is saved_state.Stored {
  keeps_members = true

  fn rules(before: State, after: State, edit tx: Tx) {
    // A new table won't compile until it's listed here, so that nobody forgets to give it rules.
    State {
      devices: _,
      rooms: _,
      recipes: _,
      history: _,
      marks: _,
      marked_as: _,
      referred_as: _,
      approvals: _,
    } = after

    device_rules(before, after, edit tx)
    room_rules(before, after, edit tx)
    recipe_rules(before, after, edit tx)
    release_rules(before, after, edit tx)
    mark_rules(before, after, edit tx)
    referral_rules(before, after, edit tx)
    history_rules(before, after, edit tx)
    limits(after, edit tx)

    // Keep a `proved require` in this function. Without one, the prover would look for the rules'
    // proofs here, and not in each route.
    if not tx.skips_proof {
      proved require if before.is_valid() { after.is_valid() }
      promises(before, after, tx)
    }
  }
}

fn device_rules(before: State, after: State, edit tx: Tx) {
  person = access.writer(tx)
  by_engineer = after.devices.all_changes(before.devices, (_, _, _) => person.may(:supply_effects))
  kept_by_engineer = tx.keeps_rule("only the safety engineer describes a device", by_engineer)
  proved require kept_by_engineer

  // A recipe names only known states, so it can be traced for as long as they stay.
  states_stay = after.devices.all_changes(before.devices, (_, was, now) => {
    earlier = was else return true
    now is some(later) and later.has_states_of(earlier)
  })

  kept_states_stay = tx.keeps_rule("a device keeps its states", states_stay)
  proved require kept_states_stay

  as_reviewed = after.devices.all_changes(before.devices, (name, was, now) => {
    (some(earlier), some(later)) = (was, now) else return true
    after.outdated_by_device(name, earlier, later).is_empty()
  })

  kept_as_reviewed =
    tx.keeps_rule("a recipe leaves the catalog when the effects of its actions change", as_reviewed)
  proved require kept_as_reviewed
}

fn room_rules(before: State, after: State, edit tx: Tx) {
  person = access.writer(tx)
  by_engineer = after.rooms.all_changes(before.rooms, (_, _, now) => {
    person.may(:supply_effects) and now is not none
  })

  kept_by_engineer =
    tx.keeps_rule("only the safety engineer describes a room, and nobody removes it", by_engineer)
  proved require kept_by_engineer

  spills_fit = after.rooms.all_changes(before.rooms, (name, _, now) => {
    room = now else return true
    room.spills.all(spill => spill.room != name and after.rooms.has(spill.room))
  })

  kept_spills_fit = tx.keeps_rule("a room spills only to other known rooms", spills_fit)
  proved require kept_spills_fit

  as_reviewed = after.rooms.all_changes(before.rooms, (name, was, now) => {
    (some(earlier), some(later)) = (was, now) else return true
    after.outdated_by_room(name, earlier, later).is_empty()
  })

  kept_as_reviewed = tx.keeps_rule(
    "a recipe leaves the catalog when its effects are felt in other rooms",
    as_reviewed,
  )
  proved require kept_as_reviewed
}

fn recipe_rules(before: State, after: State, edit tx: Tx) {
  devices_are_known = after.recipes.all_new_values(
    before.recipes,
    recipe => recipe.draft.settings(),
    settings => settings.all(setting => after.knows(setting)),
  )

  kept_devices_are_known =
    tx.keeps_rule("a recipe names only known devices and states", devices_are_known)
  proved require kept_devices_are_known

  rooms_are_known = after.recipes.all_new_values(
    before.recipes,
    recipe => recipe.draft.rooms(),
    names => names.all(name => after.rooms.has(name)),
  )

  kept_rooms_are_known = tx.keeps_rule("a recipe names only known rooms", rooms_are_known)
  proved require kept_rooms_are_known

  by_its_author = after.recipes.all_changes(before.recipes, (_, was, now) => match (was, now) {
    (none, some(added)) => added.author == tx.user_id
    (some(earlier), some(later)) => later.author == earlier.author
      and (later.draft == earlier.draft or later.author == tx.user_id)
    (_, none) => false
  })

  kept_by_its_author =
    tx.keeps_rule("only its author writes a recipe, and nobody removes it", by_its_author)
  proved require kept_by_its_author

  while_returned = after.recipes.all_changes(before.recipes, (_, was, now) => {
    (some(earlier), some(later)) = (was, now) else return true
    later.draft == earlier.draft or (earlier.status is :returned and later.is_waiting())
  })

  kept_while_returned = tx.keeps_rule(
    "a recipe is edited only while it's returned, and then reviewed again",
    while_returned,
  )
  proved require kept_while_returned

  // A fingerprint has the revision and not the title, so this makes any edit change it.
  revisions_rise = after.recipes.all_changes(before.recipes, (_, was, now) => {
    (some(earlier), some(later)) = (was, now) else return true
    later.revision > earlier.revision
      or (later.revision == earlier.revision and later.draft == earlier.draft)
  })

  kept_revisions_rise = tx.keeps_rule("each edit makes a new revision", revisions_rise)
  proved require kept_revisions_rise
}

fn release_rules(before: State, after: State, edit tx: Tx) {
  // `may_release` traces the catalog as the change leaves it, so the rule also holds if one change
  // releases two. A route traces it beforehand, and this lemma connects the two.
  proof a_harmless_recipe_adds_no_chain(before, after)

  person = access.writer(tx)
  properly_released = after.recipes.all_changes(before.recipes, (id, was, now) => {
    recipe = now else return true
    recipe.status is not :released
      or was?.status == :released
      or after.may_release(person, id, recipe)
  })

  kept_properly_released = tx.keeps_rule(
    "a recipe is released by a reviewer, or by the engineer if it needs one",
    properly_released,
  )
  proved require kept_properly_released

  // Old data may have two released recipes under a mark, and they stay. So this is only about those
  // that enter the catalog.
  none_blocked = after.recipes.all_changes(before.recipes, (id, _, _) => {
    not after.is_released(id) or before.is_released(id) or after.blockers(id).is_empty()
  })

  marks_fit = after.marks.all_changes(before.marks, ((a, b), _, now) => {
    are_both_released = after.is_released(a) and after.is_released(b)
    after.marks.get((b, a)) == now and (now is none or (a != b and not are_both_released))
  })

  // The routes keep this rule only if the rows were valid, so its proof supposes that.
  tx.guard_rule(
    "no recipe is released beside one that it's incompatible with",
    none_blocked and marks_fit,
  )

  if not tx.skips_proof {
    proved require if before.is_valid() { none_blocked and marks_fit }
  }
}

fn State.may_release(self, person: Person, id: Str, recipe: Recipe) -> Bool {
  claim if @recipes.row(id) == recipe {
    result
      == (recipe.author != person.id
        and (person.rank == Role.engineer.rank
          or (person.rank == Role.reviewer.rank
            and not @is_under_referral(id)
            and not @has_chain(id))))
  }

  if person.wrote(recipe) or not person.may(:review) { return false }
  person.may(:approve_sensitive)
    or not (@is_covered_by_referral(id) or @reaches_sensitive_device(id, recipe))
}

fn mark_rules(before: State, after: State, edit tx: Tx) {
  person = access.writer(tx)
  by_staff = after.marks.all_changes(before.marks, (_, was, _) => {
    person.may(if was is none { :review } else { :lift_mark })
  })

  kept_by_staff =
    tx.keeps_rule("a mark is made by a reviewer, and lifted by the engineer", by_staff)
  proved require kept_by_staff

  have_snapshots = after.marks.all_changes(before.marks, (key, _, now) => {
    after.marked_as.has(key) == (now is not none)
  })

  kept_have_snapshots =
    tx.keeps_rule("a mark is made and lifted along with its snapshots", have_snapshots)
  proved require kept_have_snapshots

  // An old mark may be given its snapshot later, as upgrade.stet does.
  snapshots_stay = after.marked_as.all_changes(before.marked_as, (key, was, now) => {
    snapshot = now else return not after.marks.has(key)
    was is none
      and after.marks.has(key)
      and after.recipes.get(recipe_of(key))?.draft == snapshot.draft
  })

  kept_snapshots_stay =
    tx.keeps_rule("a mark keeps its recipes as they stood, until it's lifted", snapshots_stay)
  proved require kept_snapshots_stay
}

fn referral_rules(before: State, after: State, edit tx: Tx) {
  stays_referred = after.recipes.all_changes(before.recipes, (_, was, now) => {
    later = now else return true
    later.was_referred or not (later.status is :referred or was?.was_referred == true)
  })

  kept_stays_referred = tx.keeps_rule("a referral is never forgotten", stays_referred)
  proved require kept_stays_referred

  have_snapshots = after.history.all_changes(before.history, (key, _, now) => {
    now?.step != :referred or after.referred_as.has(key)
  })

  kept_have_snapshots = tx.keeps_rule("a referral is made along with its snapshot", have_snapshots)
  proved require kept_have_snapshots

  // An old referral may be given its snapshot later, as upgrade.stet does.
  snapshots_stay = after.referred_as.all_changes(before.referred_as, (key, was, now) => {
    snapshot = now else return false
    was is none
      and after.history.get(key)?.step == :referred
      and after.recipes.get(recipe_of(key))?.draft == snapshot.draft
  })

  kept_snapshots_stay =
    tx.keeps_rule("a referral keeps its recipe as it stood, for good", snapshots_stay)
  proved require kept_snapshots_stay
}

fn history_rules(before: State, after: State, edit tx: Tx) {
  entries_stay = after.history.all_old_rows(before.history, _ => false)
  kept_entries_stay = tx.keeps_rule("history is only added to", entries_stay)
  proved require kept_entries_stay
}

// An honest request can break these, so they aren't proved, and its caller gets 409.
fn limits(after: State, edit tx: Tx) {
  // An approval traces the whole catalog while other changes wait.
  tx.guard_rule(
    "the catalog has at most 5,000 recipes",
    after.recipes.count_by(it => it.status, Status.released.name) <= 5_000,
    message: "The catalog is full.",
  )

  tx.guard_rule(
    "there are at most 20 rooms",
    after.rooms.size() <= 20,
    message: "There are 20 rooms, which is the limit.",
  )

  count = after.recipes.count_by(it => it.author, tx.user_id)
  tx.guard_rule(
    "a customer has at most 1,000 recipes",
    count <= 1_000,
    message: "You have 1,000 recipes, which is the limit.",
  )
}

// These are proved for every route, and never run. They're about all of the rows, and not just
// those that the change edits.
fn promises(before: State, after: State, tx: Tx) {
  // Only the release of a recipe that has a chain can give the catalog one.
  proof a_harmless_recipe_adds_no_chain(before, after)

  // No recipe enters the catalog beside one that a mark pairs it with, even through copies.
  proved require if before.is_valid() {
    every id: Text, other: Text {
      if after.adds_to_catalog(before, id) and after.is_in_catalog(other) {
        not after.are_incompatible(id, other) and not after.are_incompatible(other, id)
      }
    }
  }

  // Nobody releases a recipe without sending the fingerprint of its current report.
  proved require every id: Text {
    if after.adds_to_catalog(before, id) {
      before.recipes.row(id) is some(recipe)
        and after.approvals.row(id) is some(sent)
        and sent.fingerprint == report.report_on(before, id, recipe).fingerprint
    }
  }

  // Only the engineer releases a recipe that was referred, or a copy of one as it was referred.
  proved require every id: Text {
    if after.adds_to_catalog(before, id) and before.is_under_referral(id) {
      access.writer(tx).rank == Role.engineer.rank
    }
  }

  // Revising one recipe never changes whether another can be approved, or by whom.
  proved require every revised: Text, id: Text {
    if after.revises(before, revised) and id != revised { after.holds_as_in(before, id) }
  }

  // A recipe enters the catalog as it was written before, and never changes while it's there.
  proved require if before.is_valid() {
    every id: Text {
      if after.is_in_catalog(id) { after.acts_as_in(before, id) }
    }
  }

  // Only an approval adds a link to the catalog, and no change to a room or a device does.
  proved require if before.is_valid() {
    every from: Text, to: Text {
      if before.is_in_catalog(from)
          and after.is_in_catalog(from)
          and before.is_in_catalog(to)
          and after.links(from, to) {
        before.links(from, to)
      }
    }
  }

  // Whenever a released recipe gains a chain, its history says so.
  proved require if before.is_valid() {
    every id: Text {
      if after.gives_chain(before, id) { after.records_gain(before, id, tx.user_id) }
    }
  }

  // The catalog gains a chain only when the engineer releases a recipe that has one.
  proved require if before.is_valid() and not after.adds_no_chain_to(before) {
    access.writer(tx).rank == Role.engineer.rank
      and any id: Text { after.adds_to_catalog(before, id) and before.has_chain(id) }
  }
}

spec fn State.revises(self, before: State, id: Str) -> Bool {
  before.recipes.contents().get(id) is some(earlier)
    and @recipes.contents().get(id)?.draft != earlier.draft
}

// Referrals leave the recipe to the engineer, and marks keep it out of the catalog, just as they
// did.
spec fn State.holds_as_in(self, before: State, id: Str) -> Bool {
  @is_under_referral(id) == before.is_under_referral(id) and every other: Text {
    (@is_in_catalog(other) and @are_incompatible(id, other))
      == (before.is_in_catalog(other) and before.are_incompatible(id, other))
  }
}

// What's true of a new server's rows, and after every change.
spec fn State.is_valid(self) -> Bool { @keeps_marked_pairs_apart() and @knows_every_action() }

spec fn State.knows_every_action(self) -> Bool {
  every id: Text {
    if @recipes.row(id) is some(recipe) {
      every action in recipe.draft.actions {
        @devices.row(action.device) is some(device)
          and device.states.has(action.state)
          and (action.room is none or (action.room is some(room) and @rooms.row(room) is not none))
      }
    }
  }
}

spec fn State.keeps_marked_pairs_apart(self) -> Bool {
  every a: Text, b: Text {
    if @marks.row((a, b)) is not none {
      a != b and @marks.row((b, a)) is not none and not (@is_in_catalog(a) and @is_in_catalog(b))
    }
  }
}

pub proof fn a_new_state_is_valid() { claim State {}.is_valid() }
