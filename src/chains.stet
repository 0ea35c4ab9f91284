// What a chain of recipes is, in the terms of the spec, and the lemmas that tie the search to it.
part of tracing

// The event has the room of the action that causes it.
pub spec fn causes(recipe: Behavior, event: Event) -> Bool {
  any command in recipe.commands {
    match event {
      :device(setting) => setting == command.setting
      :environment(change) =>
        change.room == command.setting.room and command.effects.has(change.effect())
      :time(_) | :manual => false
    }
  }
}

// One of the recipe's actions could set off a recipe that has this trigger.
pub spec fn sets_off(recipe: Behavior, trigger: Event, layout: Layout) -> Bool {
  any event: Event { causes(recipe, event) and layout.carries(event, trigger) }
}

pub spec fn commands_lock_or_heater(recipe: Behavior) -> Bool {
  any command in recipe.commands { command.kind is :lock or command.kind is :heater }
}

// The recipes that follow a first one, which may be any number or none.
pub spec data Chain { recipes: List<Behavior> }

// The recipe that's `count` links along the chain.
pub spec fn along(count: Int, first: Behavior, chain: Chain) -> Behavior {
  chain.recipes.get(count - 1) else first
}

pub spec fn last(first: Behavior, chain: Chain) -> Behavior {
  along(chain.recipes.size, first, chain)
}

// Each recipe in the chain is in the catalog, and could be triggered by the one before it.
pub spec fn is_chain(first: Behavior, chain: Chain, catalog: [Behavior], layout: Layout) -> Bool {
  every at, next in chain.recipes {
    catalog.has(next) and sets_off(along(at, first, chain), next.trigger, layout)
  }
}

pub spec fn leads_to(
  recipe: Behavior,
  trigger: Event,
  catalog: [Behavior],
  layout: Layout,
) -> Bool {
  any chain: Chain {
    is_chain(recipe, chain, catalog, layout) and sets_off(last(recipe, chain), trigger, layout)
  }
}

pub spec fn has_sensitive_chain(recipe: Behavior, catalog: [Behavior], layout: Layout) -> Bool {
  any chain: Chain {
    is_chain(recipe, chain, catalog, layout) and commands_lock_or_heater(last(recipe, chain))
  }
}

pub spec fn has_loop(recipe: Behavior, catalog: [Behavior], layout: Layout) -> Bool {
  leads_to(recipe, recipe.trigger, catalog, layout)
}

// A sensitive chain is empty, or is a chain to some trigger with that trigger's recipe on its end.
pub proof fn a_sensitive_chain_has_an_end(recipe: Behavior, catalog: [Behavior], layout: Layout) {
  claim has_sensitive_chain(recipe, catalog, layout)
    == (commands_lock_or_heater(recipe) or any end in catalog {
      commands_lock_or_heater(end) and leads_to(recipe, end.trigger, catalog, layout)
    })

  prove is_chain(recipe, Chain { recipes: [] }, catalog, layout)
  prove every chain: Chain {
    if is_chain(recipe, chain, catalog, layout) and chain.recipes.size > 0 {
      leads_to(recipe, last(recipe, chain).trigger, catalog, layout)
    }
  } by {
    prove is_chain(
      recipe,
      Chain { recipes: chain.recipes[..chain.recipes.size - 1] },
      catalog,
      layout,
    )
  }

  prove every other in catalog, chain: Chain {
    if commands_lock_or_heater(other)
        and is_chain(recipe, chain, catalog, layout)
        and sets_off(last(recipe, chain), other.trigger, layout) {
      has_sensitive_chain(recipe, catalog, layout)
    }
  } by {
    prove is_chain(recipe, Chain { recipes: chain.recipes + [other] }, catalog, layout)
  }
}

// A sensitive chain is empty, or starts with a link to a recipe that has one.
proof fn a_sensitive_chain_has_a_start(recipe: Behavior, catalog: [Behavior], layout: Layout) {
  claim has_sensitive_chain(recipe, catalog, layout)
    == (commands_lock_or_heater(recipe) or any next in catalog {
      sets_off(recipe, next.trigger, layout) and has_sensitive_chain(next, catalog, layout)
    })

  prove is_chain(recipe, Chain { recipes: [] }, catalog, layout)
  prove every chain: Chain {
    if is_chain(recipe, chain, catalog, layout)
        and commands_lock_or_heater(last(recipe, chain))
        and chain.recipes.size > 0 {
      has_sensitive_chain(chain.recipes[0], catalog, layout)
    }
  } by {
    prove is_chain(chain.recipes[0], Chain { recipes: chain.recipes[1..] }, catalog, layout)
  }

  prove every next in catalog, rest: Chain {
    if sets_off(recipe, next.trigger, layout)
        and is_chain(next, rest, catalog, layout)
        and commands_lock_or_heater(last(next, rest)) {
      has_sensitive_chain(recipe, catalog, layout)
    }
  } by {
    prove is_chain(recipe, Chain { recipes: [next] + rest.recipes }, catalog, layout)
  }
}

// It's the trigger of the recipe, or of one in the catalog.
spec fn is_awaited(trigger: Event, recipe: Behavior, catalog: [Behavior]) -> Bool {
  trigger == recipe.trigger or any other in catalog { other.trigger == trigger }
}

// Of those, the set has each that the recipe sets off, or that a recipe which it triggers does.
spec fn is_closed(
  triggers: Set<Event>,
  recipe: Behavior,
  catalog: [Behavior],
  layout: Layout,
) -> Bool {
  every trigger: Event {
    if is_awaited(trigger, recipe, catalog)
        and (sets_off(recipe, trigger, layout) or any other in catalog {
          triggers.has(other.trigger) and sets_off(other, trigger, layout)
        }) {
      triggers.has(trigger)
    }
  }
}

proof fn no_trigger_is_missed(
  trigger: Event,
  count: Int,
  chain: Chain,
  triggers: Set<Event>,
  recipe: Behavior,
  catalog: [Behavior],
  layout: Layout,
) {
  require is_closed(triggers, recipe, catalog, layout) and is_chain(recipe, chain, catalog, layout)
  require 0 <= count <= chain.recipes.size
    and sets_off(along(count, recipe, chain), trigger, layout)
  require is_awaited(trigger, recipe, catalog)
  claim triggers.has(trigger)
  decreases count

  if count > 0 {
    no_trigger_is_missed(
      chain.recipes[count - 1].trigger,
      count - 1,
      chain,
      triggers,
      recipe,
      catalog,
      layout,
    )
  }
}

// Each trigger is set off by the recipe, or by one that has an earlier trigger.
spec fn is_grounded(
  triggers: [Event],
  recipe: Behavior,
  catalog: [Behavior],
  layout: Layout,
) -> Bool {
  every at, trigger in triggers {
    sets_off(recipe, trigger, layout) or any earlier in 0..at {
      any other in catalog {
        other.trigger == triggers[earlier] and sets_off(other, trigger, layout)
      }
    }
  }
}

proof fn no_trigger_is_made_up(
  triggers: [Event],
  at: Int,
  recipe: Behavior,
  catalog: [Behavior],
  layout: Layout,
) {
  require is_grounded(triggers, recipe, catalog, layout) and 0 <= at < triggers.size
  claim leads_to(recipe, triggers[at], catalog, layout)
  decreases at

  prove is_chain(recipe, Chain { recipes: [] }, catalog, layout)
  prove every earlier in 0..at, other in catalog {
    if other.trigger == triggers[earlier] and sets_off(other, triggers[at], layout) {
      leads_to(recipe, triggers[at], catalog, layout)
    }
  } by {
    no_trigger_is_made_up(triggers, earlier, recipe, catalog, layout)
    prove every chain: Chain {
      if is_chain(recipe, chain, catalog, layout)
          and sets_off(last(recipe, chain), other.trigger, layout) {
        leads_to(recipe, triggers[at], catalog, layout)
      }
    } by {
      prove is_chain(recipe, Chain { recipes: chain.recipes + [other] }, catalog, layout)
    }
  }
}

// A chain of the catalog's recipes is also a chain in any list that has them.
pub spec fn has_chains_of(
  first: Behavior,
  catalog: [Behavior],
  among: [Behavior],
  layout: Layout,
) -> Bool {
  every chain: Chain {
    if is_chain(first, chain, catalog, layout) { is_chain(first, chain, among, layout) }
  }
}

// A chain never leaves the recipes that `recipe` could set off.
pub proof fn chains_stay_downstream(
  first: Behavior,
  recipe: Behavior,
  downstream: [Behavior],
  catalog: [Behavior],
  layout: Layout,
) {
  require first == recipe
    or (catalog.has(first) and leads_to(recipe, first.trigger, catalog, layout))
  require every other in catalog {
    if leads_to(recipe, other.trigger, catalog, layout) { downstream.has(other) }
  }

  claim has_chains_of(first, catalog, downstream, layout)
  claim if leads_to(first, recipe.trigger, catalog, layout) { has_loop(recipe, catalog, layout) }

  prove every chain: Chain {
    if is_chain(first, chain, catalog, layout) { is_chain(first, chain, downstream, layout) }
  } by {
    prove every at, next in chain.recipes { leads_to(recipe, next.trigger, catalog, layout) } by {
      chains_join(next.trigger, at, first, chain, recipe, catalog, layout)
    }
  }

  prove every chain: Chain {
    if is_chain(first, chain, catalog, layout)
        and sets_off(last(first, chain), recipe.trigger, layout) {
      has_loop(recipe, catalog, layout)
    }
  } by {
    chains_join(recipe.trigger, chain.recipes.size, first, chain, recipe, catalog, layout)
  }
}

// If `recipe` leads to `first`, it leads to all that a chain from `first` sets off.
pub proof fn chains_join(
  trigger: Event,
  count: Int,
  first: Behavior,
  chain: Chain,
  recipe: Behavior,
  catalog: [Behavior],
  layout: Layout,
) {
  require first == recipe
    or (catalog.has(first) and leads_to(recipe, first.trigger, catalog, layout))
  require is_chain(first, chain, catalog, layout) and 0 <= count <= chain.recipes.size
  require sets_off(along(count, first, chain), trigger, layout)
  claim leads_to(recipe, trigger, catalog, layout)
  decreases count

  source = along(count, first, chain)
  if count > 0 {
    chains_join(source.trigger, count - 1, first, chain, recipe, catalog, layout)
  }

  prove is_chain(recipe, Chain { recipes: [] }, catalog, layout)
  prove every way: Chain {
    if catalog.has(source)
        and is_chain(recipe, way, catalog, layout)
        and sets_off(last(recipe, way), source.trigger, layout) {
      leads_to(recipe, trigger, catalog, layout)
    }
  } by {
    prove is_chain(recipe, Chain { recipes: way.recipes + [source] }, catalog, layout)
  }
}

// `involved` has every one of the recipes that could trigger one of its own.
spec fn has_all_causes(involved: [Behavior], recipes: [Behavior], layout: Layout) -> Bool {
  every source in recipes, next in involved {
    if sets_off(source, next.trigger, layout) { involved.has(source) }
  }
}

// A search backward from a goal finds each recipe on a chain to it.
proof fn no_recipe_is_missed(
  count: Int,
  first: Behavior,
  chain: Chain,
  goal: Behavior,
  involved: [Behavior],
  recipes: [Behavior],
  layout: Layout,
) {
  require has_all_causes(involved, recipes, layout) and involved.has(goal) and recipes.has(first)
  require is_chain(first, chain, recipes, layout)
    and sets_off(last(first, chain), goal.trigger, layout)
  require 0 <= count <= chain.recipes.size
  claim involved.has(along(count, first, chain))
  decreases chain.recipes.size - count

  if count < chain.recipes.size {
    no_recipe_is_missed(count + 1, first, chain, goal, involved, recipes, layout)
  }
}

// Each event triggers a goal, or a recipe that causes an earlier event.
spec fn is_on_the_way(
  events: [Event],
  goals: [Behavior],
  recipes: [Behavior],
  layout: Layout,
) -> Bool {
  every at, event in events {
    (any goal in goals { layout.carries(event, goal.trigger) }) or any earlier in 0..at {
      any next in recipes {
        causes(next, events[earlier]) and layout.carries(event, next.trigger)
      }
    }
  }
}

spec fn leads_to_one_of(
  first: Behavior,
  goals: [Behavior],
  recipes: [Behavior],
  layout: Layout,
) -> Bool {
  any goal in goals { leads_to(first, goal.trigger, recipes, layout) }
}

// A search backward from the goals finds only recipes that have a chain to one.
proof fn no_recipe_is_made_up(
  first: Behavior,
  at: Int,
  events: [Event],
  goals: [Behavior],
  recipes: [Behavior],
  layout: Layout,
) {
  require is_on_the_way(events, goals, recipes, layout) and 0 <= at < events.size
  require causes(first, events[at])
  claim leads_to_one_of(first, goals, recipes, layout)
  decreases at

  prove is_chain(first, Chain { recipes: [] }, recipes, layout)
  prove every earlier in 0..at, next in recipes {
    if causes(next, events[earlier]) and layout.carries(events[at], next.trigger) {
      leads_to_one_of(first, goals, recipes, layout)
    }
  } by {
    no_recipe_is_made_up(next, earlier, events, goals, recipes, layout)
    prove every goal in goals, chain: Chain {
      if is_chain(next, chain, recipes, layout)
          and sets_off(last(next, chain), goal.trigger, layout) {
        leads_to(first, goal.trigger, recipes, layout)
      }
    } by {
      prove is_chain(first, Chain { recipes: [next] + chain.recipes }, recipes, layout)
    }
  }
}
