// Finds the stored recipes that have a chain to a lock or heater, and those that gain one.
part of state

fn State.reaches_sensitive_device(self, id: Str, recipe: Recipe) -> Bool {
  claim if @recipes.row(id) == recipe { result == @has_chain(id) }

  (behavior, catalog, layout) = (@behavior(id, recipe.draft), @catalog_without(id), @layout())
  proof if @recipes.row(id) == recipe { the_search_agrees(self, behavior, catalog, layout) }
  tracing.reaches_sensitive_device(behavior, catalog, layout)
}

fn State.behaviors(self, ids: [Text]) -> List<Behavior> {
  claim every recipe in result { @describes(recipe) and ids.has(recipe.id) }
  claim every id in ids {
    any recipe in result { recipe.id == id }
  }

  ids.map(id => @behavior(id, @recipes.get(id)?.draft else panic("it was just listed")))
}

// Every recipe that has a chain to a lock or heater, among the catalog's and these waiting ones.
pub fn State.ids_with_chains(self, waiting: [Text]) -> Set<Text> {
  claim every id: Text {
    result.has(id) == ((@is_in_catalog(id) or waiting.has(id)) and @has_chain(id))
  }

  (catalog, others, layout) = (@catalog(), @behaviors(waiting), @layout())
  prove every recipe in catalog + others {
    has_sensitive_chain(recipe, catalog, layout) == @has_chain(recipe.id)
  } by {
    the_search_agrees(self, recipe, catalog, layout)
  }

  found = tracing.recipes_with_chains(catalog, others, layout)
  prove every recipe in found {
    (@is_in_catalog(recipe.id) or waiting.has(recipe.id)) and @has_chain(recipe.id)
  }

  prove every id: Text {
    if (@is_in_catalog(id) or waiting.has(id)) and @has_chain(id) {
      any recipe in found { recipe.id == id }
    }
  }

  Set.of(found.map(recipe => recipe.id))
}

// The recipes that were in the catalog with no chain to a lock or heater, and now have one.
pub fn State.gained_chains(self, before: State) -> List<Text> {
  claim every id: Text { result.has(id) == @gives_chain(before, id) }

  had_chains = before.ids_with_chains(waiting: [])
  have_chains = @ids_with_chains(waiting: [])
  have_chains.keys().filter(id => before.is_released(id) and not had_chains.has(id))
}

// Tells each recipe's history that it gained a chain when `approved` was released.
pub fn State.record_gains(edit self, edit tx: Tx, ids: [Text], approved: Str) {
  claim every id in ids { @records_gain(old self, id, tx.user_id) }

  // It changes no entry, and adds no other kind. The rules on history and referrals need both.
  claim every key: EntryKey {
    if (old self).history.row(key) is some(entry) { @history.row(key) == entry }
  }

  claim every key: EntryKey {
    if @history.row(key) is some(entry) {
      entry.step is :gained_chain or (old self).history.row(key) == entry
    }
  }

  note = "Now reaches a lock or heater through {approved}."
  for id in ids {
    invariant every key: EntryKey {
      if (old self).history.row(key) is some(entry) { @history.row(key) == entry }
    }

    @record(edit tx, id, :gained_chain, note)
  }
}
