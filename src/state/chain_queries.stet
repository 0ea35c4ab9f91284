// Finds the stored recipes that have a chain to a lock or heater, and those that gain one.
part of state

fn State.reaches_sensitive_device(self, id: Str, recipe: Recipe) -> Bool {
  claim if @recipes.row(id) == recipe { result == @has_chain(id) }

  (behavior, catalog, layout) = (@behavior(id, recipe.draft), @catalog_without(id), @layout())
  proof if @recipes.row(id) == recipe { the_search_agrees(self, behavior, catalog, layout) }
  tracing.reaches_sensitive_device(behavior, catalog, layout)
}

fn State.released_with_chains(self) -> Set<Text> {
  claim every id: Text { result.has(id) == (@is_in_catalog(id) and @has_chain(id)) }

  (catalog, layout) = (@catalog(), @layout())
  prove every recipe in catalog {
    has_sensitive_chain(recipe, catalog, layout) == @has_chain(recipe.id)
  } by {
    the_search_agrees(self, recipe, catalog, layout)
  }

  Set.of(tracing.with_sensitive_chains(catalog, layout).map(recipe => recipe.id))
}

fn State.behaviors(self, ids: [Text]) -> List<Behavior> {
  claim every recipe in result { @describes(recipe) and ids.has(recipe.id) }
  claim every id in ids {
    any recipe in result { recipe.id == id }
  }

  ids.map(id => @behavior(id, @recipes.get(id)?.draft else panic("it was just listed")))
}

// Those of these recipes that have a chain to a lock or heater.
pub fn State.with_chains(self, ids: [Text]) -> Set<Text> {
  claim every id: Text { result.has(id) == (ids.has(id) and @has_chain(id)) }

  if ids.is_empty() { return Set() }
  (recipes, catalog, layout) = (@behaviors(ids), @catalog(), @layout())
  prove every recipe in recipes {
    has_sensitive_chain(recipe, catalog, layout) == @has_chain(recipe.id)
  } by {
    the_search_agrees(self, recipe, catalog, layout)
  }

  found = tracing.with_chains_through(recipes, catalog, layout)
  prove every recipe in found { ids.has(recipe.id) and @has_chain(recipe.id) }
  prove every id in ids {
    if @has_chain(id) {
      any recipe in found { recipe.id == id }
    }
  }

  Set.of(found.map(recipe => recipe.id))
}

// The recipes that were in the catalog with no chain to a lock or heater, and now have one.
pub fn State.gained_chains(self, before: State) -> List<Text> {
  claim every id: Text { result.has(id) == @gives_chain(before, id) }

  had_chains = before.released_with_chains()
  @released_with_chains().keys().filter(id => before.is_released(id) and not had_chains.has(id))
}

// Tells each recipe's history that it gained a chain when `approved` was released.
pub fn State.record_gains(edit self, edit tx: Tx, ids: [Text], approved: Str) {
  claim every id in ids { @records_gain(old self, id, tx.user_id) }
  claim every key: EntryKey {
    if (old self).history.row(key) is some(entry) { @history.row(key) == entry }
  }

  claim every key: EntryKey {
    if @history.row(key) is some(entry) {
      entry.step is :gained_chain or (old self).history.row(key) == entry
    }
  }

  note = "Now reaches a lock or heater through {approved}."
  for id in ids {
    invariant every key: EntryKey {
      if (old self).history.row(key) is some(entry) { @history.row(key) == entry }
    }

    invariant every key: EntryKey {
      if @history.row(key) is some(entry) {
        entry.step is :gained_chain or (old self).history.row(key) == entry
      }
    }

    @record(edit tx, id, :gained_chain, note)
  }
}
