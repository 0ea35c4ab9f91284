// What a chain is in terms of the stored rows alone, so that claims can compare two states.
part of state

// One of the recipe's actions could cause the event, going by the stored devices.
spec fn State.could_cause(self, id: Str, event: Event) -> Bool {
  @recipes.contents().get(id) is some(recipe) and any action in recipe.draft.actions {
    match event {
      :device(setting) => setting == action
      :environment(change) => change.room == action.room and @has_effect(action, change.effect())
      :time(_) | :manual => false
    }
  }
}

spec fn State.has_effect(self, action: Setting, effect: Effect) -> Bool {
  @devices.contents().get(action.device) is some(device)
    and device.states.get(action.state) is some(effects)
    and effects.has(effect)
}

pub spec fn State.spills(self, from: Name, quantity: Quantity, to: Name) -> Bool {
  @rooms.contents().get(from) is some(room) and room.spills.has(Spill { quantity, room: to })
}

// The event sets off the trigger, going by the stored rooms. It doesn't ask layout.stet, or a
// mistake there would change the rules along with the code.
spec fn State.carries(self, event: Event, trigger: Event) -> Bool {
  match (event, trigger) {
    (:device(done), :device(heard)) => done.device == heard.device
      and done.state == heard.state
      and (done.room is none or heard.room is none or done.room == heard.room)
    (:environment(made), :environment(heard)) => made.quantity == heard.quantity
      and made.direction == heard.direction
      and match (made.room, heard.room) {
        (some(from), some(to)) => from == to or @spills(from, made.quantity, to)
        else => true
      }
    else => false
  }
}

spec fn State.could_set_off(self, id: Str, trigger: Event) -> Bool {
  any event: Event { @could_cause(id, event) and @carries(event, trigger) }
}

spec fn State.commands_lock_or_heater(self, id: Str) -> Bool {
  @recipes.contents().get(id) is some(recipe) and any action in recipe.draft.actions {
    @devices.contents().get(action.device)?.kind is some(:lock | :heater)
  }
}

pub spec fn State.is_in_catalog(self, id: Str) -> Bool {
  @recipes.contents().get(id) is some(recipe) and recipe.status is :released
}

pub spec fn State.adds_to_catalog(self, before: State, id: Str) -> Bool {
  @is_in_catalog(id) and not before.is_in_catalog(id)
}

// The first recipe could set off the second, which is in the catalog.
spec fn State.links(self, from: Str, to: Str) -> Bool {
  @recipes.contents().get(to) is some(next)
    and next.status is :released
    and @could_set_off(from, next.draft.trigger)
}

spec data Way { ids: List<Text> }

spec fn State.is_sensitive_way(self, way: Way) -> Bool {
  way.ids.size > 0
    and (every at in 1..way.ids.size { @links(way.ids[at - 1], way.ids[at]) })
    and @commands_lock_or_heater(way.ids[way.ids.size - 1])
}

// The recipe has a possible chain to a lock or heater, of any length.
pub spec fn State.has_chain(self, id: Str) -> Bool {
  any way: Way { @is_sensitive_way(way) and way.ids[0] == id }
}

// ## The search finds just these chains

// The behavior has the recipe's stored trigger, and does just what the recipe's actions do.
pub spec fn State.describes(self, behavior: Behavior) -> Bool {
  @recipes.contents().get(behavior.id)?.draft.trigger == behavior.trigger
    and commands_lock_or_heater(behavior) == @commands_lock_or_heater(behavior.id)
    and every event: Event { causes(behavior, event) == @could_cause(behavior.id, event) }
}

pub spec fn State.has_layout(self, layout: Layout) -> Bool {
  every event: Event, trigger: Event { layout.carries(event, trigger) == @carries(event, trigger) }
}

pub spec fn State.is_catalog_without(self, id: Str, catalog: [Behavior]) -> Bool {
  (every other in catalog { @describes(other) and @is_in_catalog(other.id) })
    and every other: Text {
      if other != id and @is_in_catalog(other) {
        any entry in catalog { entry.id == other }
      }
    }
}

pub proof fn the_search_agrees(
  state: State,
  recipe: Behavior,
  catalog: [Behavior],
  layout: Layout,
) {
  require state.describes(recipe) and state.is_catalog_without(recipe.id, catalog)
  require state.has_layout(layout)
  claim has_sensitive_chain(recipe, catalog, layout) == state.has_chain(recipe.id)

  prove every chain: Chain {
    if is_chain(recipe, chain, catalog, layout) and commands_lock_or_heater(last(recipe, chain)) {
      state.has_chain(recipe.id)
    }
  } by {
    a_traced_chain_is_stored(0, chain, state, recipe, catalog, layout)
  }

  prove every way: Way {
    if state.is_sensitive_way(way) and way.ids[0] == recipe.id {
      has_sensitive_chain(recipe, catalog, layout)
    }
  } by {
    a_stored_chain_is_traced(0, way, recipe, state, recipe, catalog, layout)
  }
}

proof fn a_traced_chain_is_stored(
  count: Int,
  chain: Chain,
  state: State,
  recipe: Behavior,
  catalog: [Behavior],
  layout: Layout,
) {
  require state.describes(recipe) and state.is_catalog_without(recipe.id, catalog)
  require state.has_layout(layout)
  require is_chain(recipe, chain, catalog, layout) and commands_lock_or_heater(last(recipe, chain))
  require 0 <= count <= chain.recipes.size
  claim state.has_chain(along(count, recipe, chain).id)
  decreases chain.recipes.size - count

  here = along(count, recipe, chain)
  if count == chain.recipes.size {
    prove state.is_sensitive_way(Way { ids: [here.id] })
  } else {
    a_traced_chain_is_stored(count + 1, chain, state, recipe, catalog, layout)
    next = chain.recipes[count]
    a_link_extends_a_chain(state, here.id, next.id)
  }
}

// A way may come back to the recipe, which isn't in `catalog`. The rest of it is then a chain.
proof fn a_stored_chain_is_traced(
  at: Int,
  way: Way,
  here: Behavior,
  state: State,
  recipe: Behavior,
  catalog: [Behavior],
  layout: Layout,
) {
  require state.describes(recipe) and state.is_catalog_without(recipe.id, catalog)
  require state.has_layout(layout)
  require state.is_sensitive_way(way) and 0 <= at < way.ids.size
  require state.describes(here) and here.id == way.ids[at]
  claim has_sensitive_chain(here, catalog, layout) or has_sensitive_chain(recipe, catalog, layout)
  decreases way.ids.size - at

  if at == way.ids.size - 1 {
    prove is_chain(here, Chain { recipes: [] }, catalog, layout)
  } else if way.ids[at + 1] == recipe.id {
    a_stored_chain_is_traced(at + 1, way, recipe, state, recipe, catalog, layout)
  } else {
    if catalog.first_where(entry => entry.id == way.ids[at + 1]) is some(next) {
      a_stored_chain_is_traced(at + 1, way, next, state, recipe, catalog, layout)
      prove every rest: Chain {
        if is_chain(next, rest, catalog, layout) and commands_lock_or_heater(last(next, rest)) {
          has_sensitive_chain(here, catalog, layout)
        }
      } by {
        prove is_chain(here, Chain { recipes: [next] + rest.recipes }, catalog, layout)
      }
    }
  }
}

proof fn a_link_extends_a_chain(state: State, from: Text, to: Text) {
  require state.links(from, to) and state.has_chain(to)
  claim state.has_chain(from)

  prove every way: Way {
    if state.is_sensitive_way(way) and way.ids[0] == to { state.has_chain(from) }
  } by {
    prove state.is_sensitive_way(Way { ids: [from] + way.ids })
  }
}

// Whether a recipe has a chain depends on no other recipe that's outside the catalog.
pub proof fn only_the_catalog_is_traced(a: State, b: State, id: Str, hidden: Str) {
  require identical(a.devices, b.devices) and identical(a.rooms, b.rooms)
  require every other: Text {
    if other != hidden {
      a.recipes.contents().get(other) == b.recipes.contents().get(other)
    }
  }

  require id != hidden and not a.is_in_catalog(hidden)
  claim if a.has_chain(id) { b.has_chain(id) }

  prove every way: Way {
    if a.is_sensitive_way(way) and way.ids[0] == id { b.is_sensitive_way(way) }
  } by {
    prove every other in way.ids { other != hidden }
  }
}

// ## Changes that add a chain

// The recipe was in the catalog with no chain, and is there now with one.
pub spec fn State.gives_chain(self, before: State, id: Str) -> Bool {
  before.is_in_catalog(id) and not before.has_chain(id) and @is_in_catalog(id) and @has_chain(id)
}

// The recipe's history has a new `gained_chain` entry by this person.
pub spec fn State.records_gain(self, before: State, id: Str, by: Str) -> Bool {
  any key: EntryKey {
    recipe_of(key) == id
      and before.history.contents().get(key) is none
      and @history.contents().get(key) is some(entry)
      and entry.step is :gained_chain
      and entry.by == by
  }
}

// ## Changes that add no chain

// Every recipe in the catalog that has a chain was already there, and already had one.
pub spec fn State.adds_no_chain_to(self, before: State) -> Bool {
  every id: Text {
    if @is_in_catalog(id) and @has_chain(id) { before.is_in_catalog(id) and before.has_chain(id) }
  }
}

// The recipe is written as it was, and its actions have the kinds and effects that they had, which
// spill where they did.
pub spec fn State.acts_as_in(self, before: State, id: Str) -> Bool {
  @recipes.contents().get(id) is some(recipe)
    and before.recipes.contents().get(id)?.draft == recipe.draft
    and every action in recipe.draft.actions {
      @devices.contents().get(action.device)?.kind
          == before.devices.contents().get(action.device)?.kind
        and every effect: Effect {
          @has_effect(action, effect) == before.has_effect(action, effect)
        }
        and every effect: Effect, to: Name {
          if @has_effect(action, effect) and action.room is some(from) {
            @spills(from, effect.quantity, to) == before.spills(from, effect.quantity, to)
          }
        }
    }
}

// Whatever is in the catalog acts as it did, and whatever is new there had no chain.
pub spec fn State.adds_only_harmless_recipes_to(self, before: State) -> Bool {
  every id: Text {
    if @is_in_catalog(id) {
      @acts_as_in(before, id) and (before.is_in_catalog(id) or not before.has_chain(id))
    }
  }
}

// Releasing a recipe that has no chain to a lock or heater doesn't give one to any other recipe. So
// a reviewer's approval can't leave an older recipe in need of the engineer.
pub proof fn a_harmless_recipe_adds_no_chain(before: State, after: State) {
  claim if after.adds_only_harmless_recipes_to(before) { after.adds_no_chain_to(before) }

  prove every way: Way {
    if after.adds_only_harmless_recipes_to(before)
        and after.is_sensitive_way(way)
        and after.is_in_catalog(way.ids[0]) {
      before.has_chain(way.ids[0])
    }
  } by {
    the_chain_was_there(0, way, before, after)
  }
}

proof fn the_chain_was_there(at: Int, way: Way, before: State, after: State) {
  require after.adds_only_harmless_recipes_to(before)
  require after.is_sensitive_way(way)
    and 0 <= at < way.ids.size
    and after.is_in_catalog(way.ids[at])
  claim before.has_chain(way.ids[at])
  decreases way.ids.size - at

  here = way.ids[at]
  if at == way.ids.size - 1 {
    prove before.is_sensitive_way(Way { ids: [here] })
  } else {
    next = way.ids[at + 1]
    the_chain_was_there(at + 1, way, before, after)
    a_link_extends_a_chain(before, here, next)
  }
}
