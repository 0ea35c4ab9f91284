// What a chain of recipes is, in the terms of the spec, and the lemmas that tie the search to it.
part of tracing

pub spec fn causes(recipe: Behavior, event: Event) -> Bool {
  any command in recipe.commands {
    match event {
      :device(setting) => setting == command.setting
      :environment(change) =>
        change.room == command.setting.room and command.effects.has(change.effect())
      :time(_) | :manual => false
    }
  }
}

pub spec fn commands_lock_or_heater(recipe: Behavior) -> Bool {
  any command in recipe.commands { command.kind is :lock or command.kind is :heater }
}

// The recipes that follow a first one, which may be any number or none.
pub spec data Chain { recipes: List<Behavior> }

// The recipe that's `count` links along the chain.
pub spec fn along(count: Int, first: Behavior, chain: Chain) -> Behavior {
  chain.recipes.get(count - 1) else first
}

pub spec fn last(first: Behavior, chain: Chain) -> Behavior {
  along(chain.recipes.size, first, chain)
}

// Each recipe in the chain is in the catalog, and could be triggered by the one before it.
pub spec fn is_chain(first: Behavior, chain: Chain, catalog: [Behavior]) -> Bool {
  every at, next in chain.recipes {
    catalog.has(next) and causes(along(at, first, chain), next.trigger)
  }
}

pub spec fn leads_to(recipe: Behavior, event: Event, catalog: [Behavior]) -> Bool {
  any chain: Chain {
    is_chain(recipe, chain, catalog) and causes(last(recipe, chain), event)
  }
}

pub spec fn has_sensitive_chain(recipe: Behavior, catalog: [Behavior]) -> Bool {
  any chain: Chain {
    is_chain(recipe, chain, catalog) and commands_lock_or_heater(last(recipe, chain))
  }
}

pub spec fn has_loop(recipe: Behavior, catalog: [Behavior]) -> Bool {
  leads_to(recipe, recipe.trigger, catalog)
}

// A sensitive chain is empty, or is a chain to some trigger with that trigger's recipe on its end.
pub proof fn a_sensitive_chain_has_an_end(recipe: Behavior, catalog: [Behavior]) {
  claim has_sensitive_chain(recipe, catalog)
    == (commands_lock_or_heater(recipe) or any end in catalog {
      commands_lock_or_heater(end) and leads_to(recipe, end.trigger, catalog)
    })

  prove is_chain(recipe, Chain { recipes: [] }, catalog)
  prove every chain: Chain {
    if is_chain(recipe, chain, catalog) and chain.recipes.size > 0 {
      leads_to(recipe, last(recipe, chain).trigger, catalog)
    }
  } by {
    prove is_chain(recipe, Chain { recipes: chain.recipes[..chain.recipes.size - 1] }, catalog)
  }

  prove every other in catalog, chain: Chain {
    if commands_lock_or_heater(other)
        and is_chain(recipe, chain, catalog)
        and causes(last(recipe, chain), other.trigger) {
      has_sensitive_chain(recipe, catalog)
    }
  } by {
    prove is_chain(recipe, Chain { recipes: chain.recipes + [other] }, catalog)
  }
}

// The set has what the recipe causes, and what any recipe that its events trigger causes.
spec fn is_closed(events: Set<Event>, recipe: Behavior, catalog: [Behavior]) -> Bool {
  (every event: Event {
    if causes(recipe, event) { events.has(event) }
  })
    and every other in catalog {
      every event: Event {
        if events.has(other.trigger) and causes(other, event) { events.has(event) }
      }
    }
}

proof fn no_event_is_missed(
  event: Event,
  count: Int,
  chain: Chain,
  events: Set<Event>,
  recipe: Behavior,
  catalog: [Behavior],
) {
  require is_closed(events, recipe, catalog) and is_chain(recipe, chain, catalog)
  require 0 <= count <= chain.recipes.size and causes(along(count, recipe, chain), event)
  claim events.has(event)
  decreases count

  if count > 0 {
    no_event_is_missed(chain.recipes[count - 1].trigger, count - 1, chain, events, recipe, catalog)
  }
}

// Each event is caused by the recipe, or by one that an earlier event triggers.
spec fn is_grounded(events: [Event], recipe: Behavior, catalog: [Behavior]) -> Bool {
  every at, event in events {
    causes(recipe, event) or any earlier in 0..at {
      any other in catalog { other.trigger == events[earlier] and causes(other, event) }
    }
  }
}

proof fn no_event_is_made_up(events: [Event], at: Int, recipe: Behavior, catalog: [Behavior]) {
  require is_grounded(events, recipe, catalog) and 0 <= at < events.size
  claim leads_to(recipe, events[at], catalog)
  decreases at

  prove is_chain(recipe, Chain { recipes: [] }, catalog)
  prove every earlier in 0..at, other in catalog {
    if other.trigger == events[earlier] and causes(other, events[at]) {
      leads_to(recipe, events[at], catalog)
    }
  } by {
    no_event_is_made_up(events, earlier, recipe, catalog)
    prove every chain: Chain {
      if is_chain(recipe, chain, catalog) and causes(last(recipe, chain), other.trigger) {
        leads_to(recipe, events[at], catalog)
      }
    } by {
      prove is_chain(recipe, Chain { recipes: chain.recipes + [other] }, catalog)
    }
  }
}

// A chain of the catalog's recipes is also a chain in any list that has them.
pub spec fn has_chains_of(first: Behavior, catalog: [Behavior], among: [Behavior]) -> Bool {
  every chain: Chain {
    if is_chain(first, chain, catalog) { is_chain(first, chain, among) }
  }
}

// A chain never leaves the recipes that `recipe` could set off.
pub proof fn chains_stay_downstream(
  first: Behavior,
  recipe: Behavior,
  downstream: [Behavior],
  catalog: [Behavior],
) {
  require first == recipe or (catalog.has(first) and leads_to(recipe, first.trigger, catalog))
  require every other in catalog {
    if leads_to(recipe, other.trigger, catalog) { downstream.has(other) }
  }

  claim has_chains_of(first, catalog, downstream)
  claim if leads_to(first, recipe.trigger, catalog) { has_loop(recipe, catalog) }

  prove every chain: Chain {
    if is_chain(first, chain, catalog) { is_chain(first, chain, downstream) }
  } by {
    prove every at, next in chain.recipes { leads_to(recipe, next.trigger, catalog) } by {
      chains_join(next.trigger, at, first, chain, recipe, catalog)
    }
  }

  prove every chain: Chain {
    if is_chain(first, chain, catalog) and causes(last(first, chain), recipe.trigger) {
      has_loop(recipe, catalog)
    }
  } by {
    chains_join(recipe.trigger, chain.recipes.size, first, chain, recipe, catalog)
  }
}

// If `recipe` leads to `first`, it leads to all that a chain from `first` causes.
proof fn chains_join(
  event: Event,
  count: Int,
  first: Behavior,
  chain: Chain,
  recipe: Behavior,
  catalog: [Behavior],
) {
  require first == recipe or (catalog.has(first) and leads_to(recipe, first.trigger, catalog))
  require is_chain(first, chain, catalog) and 0 <= count <= chain.recipes.size
  require causes(along(count, first, chain), event)
  claim leads_to(recipe, event, catalog)
  decreases count

  source = along(count, first, chain)
  if count > 0 {
    chains_join(source.trigger, count - 1, first, chain, recipe, catalog)
  }

  prove is_chain(recipe, Chain { recipes: [] }, catalog)
  prove every way: Chain {
    if catalog.has(source)
        and is_chain(recipe, way, catalog)
        and causes(last(recipe, way), source.trigger) {
      leads_to(recipe, event, catalog)
    }
  } by {
    prove is_chain(recipe, Chain { recipes: way.recipes + [source] }, catalog)
  }
}

// `involved` has every one of the recipes that could trigger one of its own.
spec fn has_all_causes(involved: [Behavior], recipes: [Behavior]) -> Bool {
  every source in recipes, next in involved {
    if causes(source, next.trigger) { involved.has(source) }
  }
}

// A search backward from a goal finds each recipe on a chain to it.
proof fn no_recipe_is_missed(
  count: Int,
  first: Behavior,
  chain: Chain,
  goal: Behavior,
  involved: [Behavior],
  recipes: [Behavior],
) {
  require has_all_causes(involved, recipes) and involved.has(goal) and recipes.has(first)
  require is_chain(first, chain, recipes) and causes(last(first, chain), goal.trigger)
  require 0 <= count <= chain.recipes.size
  claim involved.has(along(count, first, chain))
  decreases chain.recipes.size - count

  if count < chain.recipes.size {
    no_recipe_is_missed(count + 1, first, chain, goal, involved, recipes)
  }
}

// Each event triggers a goal, or a recipe that causes an earlier event.
spec fn is_on_the_way(events: [Event], goals: [Behavior], recipes: [Behavior]) -> Bool {
  every at, event in events {
    (any goal in goals { goal.trigger == event }) or any earlier in 0..at {
      any next in recipes { causes(next, events[earlier]) and next.trigger == event }
    }
  }
}

spec fn leads_to_one_of(first: Behavior, goals: [Behavior], recipes: [Behavior]) -> Bool {
  any goal in goals { leads_to(first, goal.trigger, recipes) }
}

// A search backward from the goals finds only recipes that have a chain to one.
proof fn no_recipe_is_made_up(
  first: Behavior,
  at: Int,
  events: [Event],
  goals: [Behavior],
  recipes: [Behavior],
) {
  require is_on_the_way(events, goals, recipes) and 0 <= at < events.size
  require causes(first, events[at])
  claim leads_to_one_of(first, goals, recipes)
  decreases at

  prove is_chain(first, Chain { recipes: [] }, recipes)
  prove every earlier in 0..at, next in recipes {
    if causes(next, events[earlier]) and next.trigger == events[at] {
      leads_to_one_of(first, goals, recipes)
    }
  } by {
    no_recipe_is_made_up(next, earlier, events, goals, recipes)
    prove every goal in goals, chain: Chain {
      if is_chain(next, chain, recipes) and causes(last(next, chain), goal.trigger) {
        leads_to(first, goal.trigger, recipes)
      }
    } by {
      prove is_chain(first, Chain { recipes: [next] + chain.recipes }, recipes)
    }
  }
}
