// These tests break each rule in `State.rules` on purpose. The routes never do, so nothing else
// would notice if a rule were weakened or removed.

const lamp_on = Draft {
  title: "Lamp on",
  trigger: :manual,
  actions: [home.Setting { device: "lamp", state: "on" }],
}

// Returns whether the rules let `user_id` make this edit, when Ann has one recipe.
fn is_allowed(user_id: Str, make_edit: fn(edit State)) -> Bool {
  var before = State {}
  before.recipes.insert("r", Recipe { author: "ann", draft: lamp_on })
  var after = copy before, tx = saved_state.fake_tx(user_id, Moment.epoch())
  make_edit(edit after)
  saved_state.run_rules(before, after, edit tx)
  tx.broken_rule is none
}

fn State.edit_recipe(edit self, id: Str, change: fn(edit Recipe)) {
  expect @recipes.update(id, change)
}

test "only its author writes a recipe, and nobody removes it" {
  expect is_allowed("ann", state => state.edit_recipe("r", recipe => recipe.draft.title = "New"))
  expect not is_allowed("bo", state => state.edit_recipe("r", recipe => recipe.draft.title = "New"))
  expect not is_allowed("bo", state => state.edit_recipe("r", recipe => recipe.author = "bo"))
  expect not is_allowed("ann", state => state.recipes.remove("r"))

  anns = Recipe { author: "ann", draft: lamp_on }
  expect not is_allowed("bo", state => state.recipes.insert("s", anns))
}
