// Follows the links from one recipe's actions to other recipes' triggers.
part chains

import ./home { Effect, Event, Kind, Setting }
import ./layout { Layout }

// An action, with what the maker says about its device and state.
pub data Command { setting: Setting, kind: Kind, effects: List<Effect> }

// All that tracing needs to know about a recipe.
pub data Behavior { id: Text, trigger: Event, commands: List<Command> }

pub fn Command.is_sensitive(self) -> Bool { @kind is not :other }

pub fn Behavior.is_sensitive(self) -> Bool { @commands.any(command => command.is_sensitive()) }

pub fn Command.events(self) -> List<Event> {
  @effects.map(effect => Event.environment(effect.at(@setting.room))) + [Event.device(@setting)]
}

// The events that the recipe's actions could cause.
pub fn Behavior.events(self) -> List<Event> {
  claim every event: Event { result.has(event) == causes(self, event) }

  @commands.flat_map(command => command.events())
}

pub fn Behavior.could_set_off(self, trigger: Event, layout: Layout) -> Bool {
  claim result == sets_off(self, trigger, layout)

  @events().any(event => layout.carries(event, trigger))
}

fn Behavior.causes_any(self, events: Set<Event>) -> Bool {
  claim result == any event: Event { causes(self, event) and events.has(event) }

  @events().any(event => events.has(event))
}

// From each trigger to the events that its recipes cause, or back. The search runs over triggers
// and events, and not over pairs of recipes, of which there may be millions.
type Steps = Map<Event, Set<Event>>

spec fn has_step(steps: Steps, from: Event, to: Event) -> Bool {
  steps.get(from) is some(next) and next.has(to)
}

fn add_steps(edit steps: Steps, from: Event, targets: [Event]) {
  claim every a: Event, b: Event {
    has_step(steps, a, b) == (has_step(old steps, a, b) or (a == from and targets.has(b)))
  }

  steps.get_or_insert(from, Set()).extend(targets)
}

fn add_steps_into(edit steps: Steps, sources: [Event], to: Event) {
  claim every a: Event, b: Event {
    has_step(steps, a, b) == (has_step(old steps, a, b) or (sources.has(a) and b == to))
  }

  for from in sources { add_steps(edit steps, from, [to]) }
}

// From the same event with no room, to each of these.
fn by_what_happens(events: [Event]) -> Steps {
  claim every from: Event, to: Event {
    has_step(result, from, to) == (events.has(to) and to.anywhere() == from)
  }

  var groups = Steps()
  for event in events { add_steps(edit groups, event.anywhere(), [event]) }

  groups
}

// A search goes forward from events to the triggers that they set off, or backward.
type Heading = forward | backward

fn Heading.links(self, from: Event, to: Event, layout: Layout) -> Bool {
  if self is :forward { layout.carries(from, to) } else { layout.carries(to, from) }
}

// Those of the grouped events that one of `sources` is linked to.
fn linked_to(sources: [Event], groups: Steps, heading: Heading, layout: Layout) -> List<Event> {
  claim every to: Event {
    result.has(to) == any from in sources {
      has_step(groups, from.anywhere(), to) and heading.links(from, to, layout)
    }
  }

  sources.flat_map(from => {
    in_any_room = groups.get(from.anywhere())?.keys() else []
    in_any_room.filter(to => heading.links(from, to, layout))
  })
}

// `triggers` is grouped by what happens.
fn Behavior.sets_off_any(self, triggers: Steps, layout: Layout) -> Bool {
  claim result == any trigger: Event {
    has_step(triggers, trigger.anywhere(), trigger) and sets_off(self, trigger, layout)
  }

  linked = linked_to(@events(), triggers, :forward, layout)
  prove every trigger: Event {
    linked.has(trigger)
      == (has_step(triggers, trigger.anywhere(), trigger) and sets_off(self, trigger, layout))
  }

  prove linked.is_empty() or linked.has(linked[0])
  not linked.is_empty()
}

// The events that are one step from this one, but for those that were `crossed` already.
fn steps_from(from: Event, steps: Steps, crossed: Set<Event>) -> List<Event> {
  claim every to: Event {
    result.has(to) == (has_step(steps, from, to) and not crossed.has(to))
  }

  next = steps.get(from)?.keys() else []
  next.filter(event => not crossed.has(event))
}

// Those that are new go at the end.
fn append(edit found: Set<Event>, events: [Event]) {
  claim every event: Event {
    found.has(event) == ((old found).has(event) or events.has(event))
  }

  claim found.size >= (old found).size and every at, event in found.keys() {
    if at < (old found).size { event == (old found).keys()[at] } else { events.has(event) }
  }

  for event in events { found.add(event) }
}

// Each is linked to a start, or to an event that's one step from an earlier one.
spec fn is_in_search_order(
  found: [Event],
  starts: [Event],
  steps: Steps,
  heading: Heading,
  layout: Layout,
) -> Bool {
  every at, to in found {
    any from: Event {
      heading.links(from, to, layout)
        and (starts.has(from) or any earlier in 0..at { has_step(steps, found[earlier], from) })
    }
  }
}

// Goes across a link and then through a recipe, in turn, and returns the `ends` of the links that
// it crossed, nearest first. It crosses from each event just once, however many recipes share it.
fn follow(
  starts: [Event],
  ends: [Event],
  steps: Steps,
  heading: Heading,
  layout: Layout,
) -> Set<Event> {
  claim every start in starts, to in ends {
    if heading.links(start, to, layout) { result.has(to) }
  }

  claim every to in ends, from: Event, next: Event {
    if result.has(from) and has_step(steps, from, next) and heading.links(next, to, layout) {
      result.has(to)
    }
  }

  claim is_in_search_order(result.keys(), starts, steps, heading, layout)

  groups = by_what_happens(ends)
  var crossed = Set.of(starts), found = Set.of(linked_to(starts, groups, heading, layout)), at = 0
  while at < found.size {
    invariant 0 <= at <= found.size and every start in starts { crossed.has(start) }
    invariant every to in ends, from: Event {
      if crossed.has(from) and heading.links(from, to, layout) { found.has(to) }
    }

    invariant every done in 0..at, to: Event {
      if has_step(steps, found.keys()[done], to) { crossed.has(to) }
    }

    invariant is_in_search_order(found.keys(), starts, steps, heading, layout)

    fresh = steps_from(found.key_at(at), steps, crossed)
    crossed.extend(fresh)
    append(edit found, linked_to(fresh, groups, heading, layout))
    at += 1
  }

  found
}

fn forward_steps(catalog: [Behavior]) -> Steps {
  claim every from: Event, to: Event {
    has_step(result, from, to)
      == any recipe in catalog { recipe.trigger == from and causes(recipe, to) }
  }

  var steps = Steps()
  for recipe in catalog { add_steps(edit steps, recipe.trigger, recipe.events()) }

  steps
}

fn backward_steps(recipes: [Behavior]) -> Steps {
  claim every from: Event, to: Event {
    has_step(result, from, to)
      == any recipe in recipes { causes(recipe, from) and recipe.trigger == to }
  }

  var steps = Steps()
  for recipe in recipes { add_steps_into(edit steps, recipe.events(), recipe.trigger) }

  steps
}

// The triggers that the recipe could set off, directly or through the catalog's recipes. It looks
// for their triggers and its own.
pub fn triggers_after(recipe: Behavior, catalog: [Behavior], layout: Layout) -> Set<Event> {
  claim result.has(recipe.trigger) == has_loop(recipe, catalog, layout)
  claim every other in catalog {
    result.has(other.trigger) == leads_to(recipe, other.trigger, catalog, layout)
  }

  wanted = catalog.map(other => other.trigger) + [recipe.trigger]
  triggers = follow(recipe.events(), wanted, forward_steps(catalog), :forward, layout)

  // Every chain stays inside the set, and every trigger in the set has a chain.
  prove is_closed(triggers, recipe, catalog, layout)
  prove every trigger in wanted, chain: Chain {
    if is_chain(recipe, chain, catalog, layout) and sets_off(last(recipe, chain), trigger, layout) {
      triggers.has(trigger)
    }
  } by {
    no_trigger_is_missed(trigger, chain.recipes.size, chain, triggers, recipe, catalog, layout)
  }

  prove every at in 0..triggers.size { leads_to(recipe, triggers.keys()[at], catalog, layout) } by {
    no_trigger_is_made_up(triggers.keys(), at, recipe, catalog, layout)
  }

  triggers
}

pub fn reaches_sensitive_device(recipe: Behavior, catalog: [Behavior], layout: Layout) -> Bool {
  claim result == has_sensitive_chain(recipe, catalog, layout)

  triggers = triggers_after(recipe, catalog, layout)
  proof a_sensitive_chain_has_an_end(recipe, catalog, layout)
  recipe.is_sensitive()
    or catalog.any(other => other.is_sensitive() and triggers.has(other.trigger))
}

// The goals, and the recipes that could set one off through the others, in their given order.
pub fn leading_to(
  recipes: [Behavior],
  layout: Layout,
  is_goal: fn(Behavior) -> Bool,
) -> List<Behavior> {
  claim every first in recipes, goal in recipes {
    if is_goal(goal) and (first == goal or leads_to(first, goal.trigger, recipes, layout)) {
      result.has(first)
    }
  }

  claim every first in result {
    recipes.has(first)
      and (is_goal(first) or any goal in recipes {
        is_goal(goal) and leads_to(first, goal.trigger, recipes, layout)
      })
  }

  goals = recipes.filter(is_goal)
  steps = backward_steps(recipes)
  (starts, ends) = (goals.map(goal => goal.trigger), steps.keys())
  events = follow(starts, ends, steps, :backward, layout)
  involved = recipes.filter(recipe => is_goal(recipe) or recipe.causes_any(events))

  // Whatever could trigger an involved recipe is involved too, and so is all of a chain to a goal.
  prove every goal in goals { involved.has(goal) and starts.has(goal.trigger) }
  prove every source in recipes, event: Event {
    if causes(source, event) { has_step(steps, event, source.trigger) and ends.has(event) }
  }

  prove every next in involved {
    starts.has(next.trigger)
      or any event: Event { events.has(event) and has_step(steps, event, next.trigger) }
  }

  prove every next in involved, source in recipes, event: Event {
    if causes(source, event) and layout.carries(event, next.trigger) { events.has(event) }
  }

  prove has_all_causes(involved, recipes, layout)
  prove every first in recipes, goal in goals, chain: Chain {
    if is_chain(first, chain, recipes, layout)
        and sets_off(last(first, chain), goal.trigger, layout) {
      involved.has(first)
    }
  } by {
    no_recipe_is_missed(0, first, chain, goal, involved, recipes, layout)
  }

  // And whatever causes one of the events has a chain to a goal.
  prove is_on_the_way(events.keys(), goals, recipes, layout)
  prove every first in recipes, at in 0..events.size {
    if causes(first, events.keys()[at]) { leads_to_one_of(first, goals, recipes, layout) }
  } by {
    no_recipe_is_made_up(first, at, events.keys(), goals, recipes, layout)
  }

  prove every first in involved {
    is_goal(first) or leads_to_one_of(first, goals, recipes, layout)
  }

  involved
}

// Every recipe that has a chain to a lock or heater, among the catalog's and the waiting ones. A
// waiting recipe is no link in another's chain, so one search of the catalog does for them all.
pub fn recipes_with_chains(
  catalog: [Behavior],
  waiting: [Behavior],
  layout: Layout,
) -> List<Behavior> {
  claim every recipe: Behavior {
    result.has(recipe)
      == ((catalog.has(recipe) or waiting.has(recipe))
        and has_sensitive_chain(recipe, catalog, layout))
  }

  var chained = leading_to(catalog, layout, recipe => recipe.is_sensitive())
  prove every recipe in catalog {
    chained.has(recipe) == has_sensitive_chain(recipe, catalog, layout)
  } by {
    a_sensitive_chain_has_an_end(recipe, catalog, layout)
  }

  if waiting.is_empty() { return chained }
  triggers = by_what_happens(chained.map(next => next.trigger))
  prove every next in chained { has_step(triggers, next.trigger.anywhere(), next.trigger) }
  prove every recipe in waiting {
    has_sensitive_chain(recipe, catalog, layout)
      == (recipe.is_sensitive() or any trigger: Event {
        has_step(triggers, trigger.anywhere(), trigger) and sets_off(recipe, trigger, layout)
      })
  } by {
    a_sensitive_chain_has_a_start(recipe, catalog, layout)
  }

  chained += waiting.filter(
    recipe => recipe.is_sensitive() or recipe.sets_off_any(triggers, layout)
  )
  chained
}
