// Follows the links from one recipe's actions to other recipes' triggers.
part chains

import graph
import ./home { Effect, Event, Kind, Setting }

// An action, with what the maker says about its device and state.
pub data Command { setting: Setting, kind: Kind, effects: List<Effect> }

// All that tracing needs to know about a recipe.
pub data Behavior { id: Text, trigger: Event, commands: List<Command> }

pub fn Command.is_sensitive(self) -> Bool { @kind is not :other }

pub fn Behavior.is_sensitive(self) -> Bool { @commands.any(command => command.is_sensitive()) }

pub fn Command.events(self) -> List<Event> {
  @effects.map(effect => Event.environment(effect.at(@setting.room))) + [Event.device(@setting)]
}

// The events that the recipe's actions could cause.
pub fn Behavior.events(self) -> List<Event> {
  claim every event: Event { result.has(event) == causes(self, event) }

  @commands.flat_map(command => command.events())
}

fn Behavior.causes_any(self, events: Set<Event>) -> Bool {
  claim result == any event: Event { causes(self, event) and events.has(event) }

  @events().any(event => events.has(event))
}

// For each event, the events that are one recipe away from it. The search runs over events and not
// over pairs of recipes, of which there may be millions.
type Steps = Map<Event, Set<Event>>

spec fn has_step(steps: Steps, from: Event, to: Event) -> Bool {
  steps.get(from) is some(next) and next.has(to)
}

fn add_steps(edit steps: Steps, from: Event, targets: [Event]) {
  claim every a: Event, b: Event {
    has_step(steps, a, b) == (has_step(old steps, a, b) or (a == from and targets.has(b)))
  }

  steps.get_or_insert(from, Set()).extend(targets)
}

fn add_steps_into(edit steps: Steps, sources: [Event], to: Event) {
  claim every a: Event, b: Event {
    has_step(steps, a, b) == (has_step(old steps, a, b) or (sources.has(a) and b == to))
  }

  for from in sources { add_steps(edit steps, from, [to]) }
}

fn follow(steps: Steps, starts: [Event]) -> Set<Event> {
  claim every start in starts { result.has(start) }
  claim every from: Event, to: Event {
    if result.has(from) and has_step(steps, from, to) { result.has(to) }
  }

  claim every at, event in result.keys() {
    starts.has(event) or any earlier in 0..at { has_step(steps, result.keys()[earlier], event) }
  }

  graph.reachable(starts, event => steps.get(event)?.keys() else [])
}

fn forward_steps(catalog: [Behavior]) -> Steps {
  claim every from: Event, to: Event {
    has_step(result, from, to)
      == any recipe in catalog { recipe.trigger == from and causes(recipe, to) }
  }

  var steps = Steps()
  for recipe in catalog { add_steps(edit steps, recipe.trigger, recipe.events()) }

  steps
}

fn backward_steps(recipes: [Behavior]) -> Steps {
  claim every from: Event, to: Event {
    has_step(result, from, to)
      == any recipe in recipes { causes(recipe, from) and recipe.trigger == to }
  }

  var steps = Steps()
  for recipe in recipes { add_steps_into(edit steps, recipe.events(), recipe.trigger) }

  steps
}

// The events that could follow when the recipe runs, directly or through the catalog's recipes.
pub fn events_after(recipe: Behavior, catalog: [Behavior]) -> Set<Event> {
  claim every event: Event { result.has(event) == leads_to(recipe, event, catalog) }

  events = follow(forward_steps(catalog), recipe.events())

  // Every chain stays inside the set, and every event in the set has a chain.
  prove every chain: Chain, event: Event {
    if is_chain(recipe, chain, catalog) and causes(last(recipe, chain), event) { events.has(event) }
  } by {
    no_event_is_missed(event, chain.recipes.size, chain, events, recipe, catalog)
  }

  prove every at in 0..events.size { leads_to(recipe, events.keys()[at], catalog) } by {
    no_event_is_made_up(events.keys(), at, recipe, catalog)
  }

  events
}

pub fn reaches_sensitive_device(recipe: Behavior, catalog: [Behavior]) -> Bool {
  claim result == has_sensitive_chain(recipe, catalog)

  events = events_after(recipe, catalog)
  proof a_sensitive_chain_has_an_end(recipe, catalog)
  recipe.is_sensitive() or catalog.any(other => other.is_sensitive() and events.has(other.trigger))
}

// The goals, and the recipes that could set one off through the others, in their given order.
pub fn leading_to(recipes: [Behavior], is_goal: fn(Behavior) -> Bool) -> List<Behavior> {
  claim every first in recipes, goal in recipes {
    if is_goal(goal) and (first == goal or leads_to(first, goal.trigger, recipes)) {
      result.has(first)
    }
  }

  claim every first in result {
    recipes.has(first)
      and (is_goal(first)
        or any goal in recipes { is_goal(goal) and leads_to(first, goal.trigger, recipes) })
  }

  goals = recipes.filter(is_goal)
  events = follow(backward_steps(recipes), goals.map(goal => goal.trigger))
  involved = recipes.filter(recipe => is_goal(recipe) or recipe.causes_any(events))

  // Whatever could trigger an involved recipe is involved too, and so is all of a chain to a goal.
  prove every goal in goals { events.has(goal.trigger) and involved.has(goal) }
  prove every next in involved { events.has(next.trigger) }
  prove every first in recipes, goal in goals, chain: Chain {
    if is_chain(first, chain, recipes) and causes(last(first, chain), goal.trigger) {
      involved.has(first)
    }
  } by {
    no_recipe_is_missed(0, first, chain, goal, involved, recipes)
  }

  // And whatever causes one of the events has a chain to a goal.
  prove is_on_the_way(events.keys(), goals, recipes)
  prove every first in recipes, at in 0..events.size {
    if causes(first, events.keys()[at]) { leads_to_one_of(first, goals, recipes) }
  } by {
    no_recipe_is_made_up(first, at, events.keys(), goals, recipes)
  }

  prove every first in involved { is_goal(first) or leads_to_one_of(first, goals, recipes) }

  involved
}

// The recipes that have a chain to a lock or heater, all found by one search.
pub fn with_sensitive_chains(catalog: [Behavior]) -> List<Behavior> {
  claim every recipe: Behavior {
    result.has(recipe) == (catalog.has(recipe) and has_sensitive_chain(recipe, catalog))
  }

  found = leading_to(catalog, recipe => recipe.is_sensitive())
  prove every recipe in catalog { found.has(recipe) == has_sensitive_chain(recipe, catalog) } by {
    a_sensitive_chain_has_an_end(recipe, catalog)
  }

  found
}
