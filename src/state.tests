// These tests break each rule in `State.rules` on purpose. The routes never do, so nothing else
// would notice if a rule were weakened or removed.

import ./access { Role }
import ./samples { draft }

// The sample devices and rooms, and one recipe of Ann's.
fn sample_state() -> State {
  var state = State {}
  for id, device in samples.devices() { state.devices.insert(id, device) }
  for name in samples.room_names { state.rooms.insert(name, samples.room([])) }
  state.recipes.insert("r", by_ann("manual: lamp on"))
  state
}

fn by_ann(words: Str) -> Recipe { Recipe { author: "ann", draft: draft(words) } }

table role_of(user_id: Str) -> Role {
  "rita" => :reviewer
  "erin" => :engineer
  "boss" => :admin
  else   => :customer
}

// Returns whether the rules let `user_id` make this edit.
fn is_allowed(user_id: Str, make_edit: fn(edit State), before: State = sample_state()) -> Bool {
  var after = copy before, tx = saved_state.fake_tx(user_id, Moment.epoch(), role_of(user_id).rank)
  make_edit(edit after)
  saved_state.run_rules(before, after, edit tx)
  tx.broken_rule is none
}

fn State.edit_recipe(edit self, id: Str, change: fn(edit Recipe)) {
  expect @recipes.update(id, change)
}

test "only its author writes a recipe, and nobody removes it" {
  var returned = sample_state()
  returned.edit_recipe("r", recipe => recipe.status = :returned)
  for who in ["ann", "bo", "erin"] {
    revised = Recipe { ..by_ann("manual: lamp off"), revision: 2 }
    expect is_allowed(who, state => state.recipes.put("r", revised), returned) == (who == "ann")
  }

  expect not is_allowed("bo", state => state.edit_recipe("r", recipe => recipe.author = "bo"))
  expect not is_allowed("ann", state => state.recipes.remove("r"))

  expect not is_allowed("bo", state => state.recipes.insert("s", by_ann("manual: lamp on")))
}

test "only the safety engineer describes a device" {
  who = each("ann", "rita", "erin", "boss")
  expect is_allowed(who, state => state.devices.insert("a", samples.devices()["lamp"]))
    == (who == "erin")
}

test "a device keeps its states" {
  expect not is_allowed("erin", state => state.devices.remove("bell"))
  expect not is_allowed("erin", state => state.devices.put("bell", samples.devices()["door"]))
}

test "only the safety engineer describes a room, and nobody removes it" {
  (who, name) = (each("ann", "rita", "erin", "boss"), each("den", "cellar"))
  expect is_allowed(who, state => state.rooms.put(name, samples.room(["light hall"])))
    == (who == "erin")
  expect not is_allowed(who, state => state.rooms.remove("den"))
}

test "a room spills only to other known rooms" {
  to = each("den", "hall", "cellar")
  expect is_allowed("erin", state => state.rooms.put("den", samples.room(["light {to}"])))
    == (to == "hall")
}

test "there are at most 20 rooms" {
  total = each(20, 21)
  expect is_allowed("erin", state => for i in 3..total { state.rooms.put("{i}", samples.room([])) })
    == (total == 20)
}

test "a recipe names only known devices and states" {
  expect is_allowed("ann", state => state.recipes.insert("s", by_ann("lamp on: lamp off")))
  expect not is_allowed("ann", state => state.recipes.insert("s", by_ann("lamp on: lamp dim")))
  expect not is_allowed("ann", state => state.recipes.insert("s", by_ann("lamp dim: lamp on")))
}

test "a recipe names only known rooms" {
  (room, words) = (each("den", "cellar"), each("lamp on@_: lamp off", "manual: lamp off@_"))
  recipe = by_ann(words.replace("_", room))
  expect is_allowed("ann", state => state.recipes.insert("s", recipe)) == (room == "den")
}

test "a customer has at most 1,000 recipes" {
  total = each(1_000, 1_001)
  recipe = by_ann("manual: lamp on")
  expect is_allowed("ann", state => for i in 1..total { state.recipes.insert("{i}", recipe) })
    == (total == 1_000)
}

test "a referral is never forgotten" {
  var referred = sample_state()
  referred.edit_recipe("r", recipe => recipe.was_referred = true)
  expect not is_allowed(
    "erin",
    state => state.edit_recipe("r", recipe => recipe.was_referred = false),
    referred,
  )
  expect not is_allowed(
    "rita",
    state => state.edit_recipe("r", recipe => recipe.status = :referred),
  )
}

test "history is only added to" {
  var before = sample_state()
  entry = Entry { step: :submitted, by: "ann", at: Moment.epoch(), note: "" }
  before.history.insert(("r", "1"), entry)
  expect not is_allowed("erin", state => state.history.remove(("r", "1")), before)
  expect not is_allowed(
    "erin",
    state => state.history.put(("r", "1"), Entry { ..entry, by: "bo" }),
    before,
  )
}

fn State.release(edit self, id: Str) { @edit_recipe(id, recipe => recipe.status = :released) }

test "a recipe is edited only while it's returned, and then reviewed again" {
  (from, to) = (each(Status.all), each(Status.in_review, :returned, :released))
  var before = sample_state()
  before.edit_recipe("r", recipe => recipe.status = from)
  allowed = is_allowed(
    "ann",
    state => state.edit_recipe("r", recipe => {
      recipe.draft.title = "New"
      recipe.revision += 1
      recipe.status = to
      recipe.was_referred = true
    }),
    before,
  )

  expect allowed == (from is :returned and to is :in_review)
}

test "each edit makes a new revision" {
  (title, revision) = (each("manual: lamp on", "New"), each(0..3))
  var before = sample_state()
  before.edit_recipe("r", recipe => recipe.status = :returned)
  var recipe = Recipe { ..by_ann("manual: lamp on"), revision }
  recipe.draft.title = title
  expect is_allowed("ann", state => state.recipes.put("r", recipe), before)
    == (revision == 2 or (revision == 1 and title != "New"))
}

test "a recipe is released by a reviewer, or by the engineer if it needs one" {
  who = each("ann", "bo", "rita", "erin", "boss")
  expect is_allowed(who, state => state.release("r")) == (who is "rita" | "erin")

  var chained = sample_state(), referred = sample_state(), own = sample_state()
  chained.recipes.insert("s", by_ann("light rises: door unlocked"))
  expect is_allowed(who, state => {
    state.release("r")
    state.release("s")
  }, chained) == (who == "erin")

  chained.release("s")
  expect is_allowed(who, state => state.release("r"), chained) == (who == "erin")

  referred.edit_recipe("r", recipe => recipe.was_referred = true)
  expect is_allowed(who, state => state.release("r"), referred) == (who == "erin")
  referred.referred_as.insert(("r", "1"), referred.snapshot("r"))
  referred.recipes.insert("copy", by_ann("manual: lamp on, lamp on"))
  expect is_allowed(who, state => state.release("copy"), referred) == (who == "erin")

  own.edit_recipe("r", recipe => recipe.author = who)
  expect not is_allowed(who, state => state.release("r"), own)
}

const a_mark = Mark { by: "rita", at: Moment.epoch(), note: "They clash." }

fn State.mark_both(edit self) {
  for key in [("r", "s"), ("s", "r")] { @mark_one_way(key) }
}

fn State.mark_one_way(edit self, key: Pair) {
  @marks.put(key, a_mark)
  @marked_as.put(key, @snapshot(recipe_of(key)))
}

fn State.lift_all(edit self) {
  @marks.clear()
  @marked_as.clear()
}

fn two_recipes() -> State {
  var state = sample_state()
  state.recipes.insert("s", by_ann("manual: lamp off"))
  state
}

test "no recipe is released beside one that it's incompatible with" {
  var state = two_recipes()
  state.release("r")
  expect is_allowed("erin", next => next.mark_both(), state)
  expect not is_allowed("erin", next => next.mark_one_way(("r", "s")), state)
  expect not is_allowed("erin", next => next.mark_one_way(("s", "s")), state)

  var marked = copy state
  marked.mark_both()
  expect not is_allowed("erin", next => next.release("s"), marked)
  marked.recipes.insert("copy", by_ann("manual: lamp off, lamp off"))
  expect not is_allowed("erin", next => next.release("copy"), marked)
  state.release("s")
  expect not is_allowed("erin", next => next.mark_both(), state)
}

test "a mark is made by a reviewer, and lifted by the engineer" {
  who = each("ann", "rita", "erin", "boss")
  var state = two_recipes()
  expect is_allowed(who, next => next.mark_both(), state) == (who is "rita" | "erin")
  state.mark_both()
  expect is_allowed(who, next => next.lift_all(), state) == (who == "erin")
}

test "a mark keeps its recipes as they stood, until it's lifted" {
  var state = two_recipes()
  key: Pair = ("r", "s")
  other = Snapshot { draft: draft("manual: bell on") }
  expect not is_allowed("erin", next => next.marked_as.put(key, next.snapshot("r")), state)
  is_missing = each(true, false)
  expect not is_allowed("erin", next => {
    next.mark_both()
    if is_missing { next.marked_as.remove(key) } else { next.marked_as.put(key, other) }
  }, state)

  state.mark_both()
  state.edit_recipe("r", recipe => recipe.draft = other.draft)
  expect not is_allowed("erin", next => next.marked_as.put(key, other), state)
  expect not is_allowed("erin", next => next.marked_as.clear(), state)
  expect not is_allowed("erin", next => next.marks.clear(), state)
}

test "a referral keeps its recipe as it stood, for good" {
  var state = sample_state()
  key: EntryKey = ("r", "1")
  other = Snapshot { draft: draft("manual: bell on") }
  entry = Entry {
    step: each(Step.referred, :returned),
    by: "rita",
    at: Moment.epoch(),
    note: "Hot",
  }

  expect is_allowed("rita", next => next.history.insert(key, entry)) == (entry.step is :returned)
  for snapshot in [state.snapshot("r"), other] {
    expect is_allowed("rita", next => {
      next.history.insert(key, entry)
      next.referred_as.insert(key, snapshot)
    }) == (entry.step is :referred and snapshot != other)
  }

  state.history.insert(key, entry)
  state.referred_as.insert(key, state.snapshot("r"))
  state.edit_recipe("r", recipe => recipe.draft = other.draft)
  expect not is_allowed("erin", next => next.referred_as.put(key, other), state)
  expect not is_allowed("erin", next => next.referred_as.clear(), state)
}

test "a recipe leaves the catalog when the effects of its actions change" {
  var state = sample_state()
  changed = samples.devices()[each("bell", "vacuum", "heater")]
  expect is_allowed("erin", next => next.devices.put("lamp", changed), state)
  state.release("r")
  expect not is_allowed("erin", next => next.devices.put("lamp", changed), state)
}

test "a recipe leaves the catalog when its effects are felt in other rooms" {
  var state = sample_state()
  state.recipes.insert("s", by_ann("manual: lamp on@den"))
  (name, spill) = (each("den", "hall"), each("light attic", "motion attic"))
  expect is_allowed("erin", next => next.rooms.put(name, samples.room([spill])), state)
  state.release("s")
  expect is_allowed("erin", next => next.rooms.put(name, samples.room([spill])), state)
    == (name != "den" or spill != "light attic")
}

test "the catalog has at most 5,000 recipes" {
  size = each(4_999, 5_000)
  var state = sample_state()
  released = Recipe { ..by_ann("manual: bell on"), status: :released }
  for i in 0..size { state.recipes.insert("{i}", released) }
  expect is_allowed("erin", next => next.release("r"), state) == (size < 5_000)
}
