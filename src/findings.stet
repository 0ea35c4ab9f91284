// The warnings and the links in a report, given a recipe and those that are in the catalog.
part hazards, vaguer

import json { Json }
import ./home { Event, Name, Quantity, Setting, meet }
import ./layout { Layout }
import ./tracing {
  Behavior, Chain, Command, along, causes, has_chains_of, has_loop, has_sensitive_chain, is_chain,
  last, leads_to, sets_off,
}

// An action, and the recipes that take it.
pub data Cause { device: Text, state: Text, recipes: List<Text> }

// Each of the actions could cause the event, which triggers each of the recipes. That's shorter
// than a link for every pair, and says the same. The event has the actions' room, and `also_in`
// has the rooms that it spills to, if there are any.
pub data Link {
  event: Event,
  also_in: List<Name>? = none,
  caused_by: List<Cause>,
  triggers: List<Text>,
}

pub type WarningKind = sensitive_chain | indirect_control | possible_loop | opposing_commands

// `recipes` has everyone involved, starting with the one under review. For a chain or a loop,
// `shortest` is one way through them, in the order that they'd run.
pub data Warning {
  kind: WarningKind,
  message: Text,
  recipes: List<Text>,
  links: List<Link>,
  shortest: List<Text>? = none,
}

pub Warning is Json

// `catalog` doesn't have the recipe itself.
pub fn warnings(recipe: Behavior, catalog: [Behavior], layout: Layout) -> List<Warning> {
  claim warns_of(:sensitive_chain, result) == has_sensitive_chain(recipe, catalog, layout)
  claim warns_of(:possible_loop, result) == has_loop(recipe, catalog, layout)
  claim warns_of(:opposing_commands, result)
    == (clash(recipe, recipe, layout) or any other in catalog { clash(recipe, other, layout) })

  // No recipe that's involved is left out.
  claim every other in catalog {
    if leads_to(recipe, other.trigger, catalog, layout)
        and has_sensitive_chain(other, catalog, layout) {
      names(:sensitive_chain, other, result)
    }
  }

  claim every other in catalog {
    if has_sensitive_chain(recipe, catalog, layout)
        and other.id != recipe.id
        and leads_to(other, recipe.trigger, catalog, layout) {
      names(:indirect_control, other, result)
    }
  }

  claim every other in catalog {
    if leads_to(recipe, other.trigger, catalog, layout)
        and leads_to(other, recipe.trigger, catalog, layout) {
      names(:possible_loop, other, result)
    }
  }

  claim every other in catalog {
    if clash(recipe, other, layout) { names(:opposing_commands, other, result) }
  }

  triggers = tracing.triggers_after(recipe, catalog, layout)
  downstream = set_off_by(triggers, recipe, catalog)
  proof tracing.a_sensitive_chain_has_an_end(recipe, catalog, layout)

  // A chain that starts downstream stays there, so the warnings needn't search the whole catalog.
  prove every other in downstream {
    has_chains_of(other, catalog, downstream, layout)
      and (not leads_to(other, recipe.trigger, catalog, layout)
        or has_loop(recipe, catalog, layout))
  } by {
    tracing.chains_stay_downstream(other, recipe, downstream, catalog, layout)
  }

  prove every other in downstream {
    if has_sensitive_chain(other, catalog, layout) {
      has_sensitive_chain(other, downstream, layout) and downstream.any(one => one.is_sensitive())
    }
  }

  prove every other in downstream {
    if leads_to(other, recipe.trigger, catalog, layout) {
      leads_to(other, recipe.trigger, downstream, layout) and triggers.has(recipe.trigger)
    }
  }

  var found = List<Warning>()
  if downstream.any(other => other.is_sensitive()) {
    found.push(sensitive_chain(downstream, layout))
    if indirect_control(recipe, catalog, layout) is some(warning) { found.push(warning) }
  }

  if triggers.has(recipe.trigger) { found.push(possible_loop(downstream, layout)) }
  found + oppositions(recipe, catalog, layout)
}

// The recipe, and then all that have one of the `triggers` that it could set off, nearest first.
fn set_off_by(triggers: Set<Event>, recipe: Behavior, catalog: [Behavior]) -> List<Behavior> {
  claim result.first() == recipe
  claim every other: Behavior {
    result.has(other) == (other == recipe or (catalog.has(other) and triggers.has(other.trigger)))
  }

  [recipe] + catalog
    .filter(other => triggers.has(other.trigger))
    .sorted_by(other => triggers.position(other.trigger) else panic("it was just found"))
}

// Each event that the recipe's actions could cause, with the recipes that it would trigger.
pub fn direct_links(recipe: Behavior, catalog: [Behavior], layout: Layout) -> List<Link> {
  links_from([recipe], [recipe] + catalog, layout, (_, _) => true)
}

fn sensitive_chain(downstream: [Behavior], layout: Layout) -> Warning {
  claim result.kind is :sensitive_chain
  claim every other in downstream {
    if has_sensitive_chain(other, downstream, layout) { result.recipes.has(other.id) }
  }

  involved = tracing.leading_to(downstream, layout, other => other.is_sensitive())
  prove every other in downstream {
    if has_sensitive_chain(other, downstream, layout) { involved.has(other) }
  } by {
    tracing.a_sensitive_chain_has_an_end(other, downstream, layout)
  }

  links = links_from(involved, involved, layout, (command, link) => {
    link.triggers.size > 0 or (command.is_sensitive() and link.event is :device(_))
  })

  commands = involved.flat_map(other => other.commands.filter(command => command.is_sensitive()))
  devices = Set.of(commands.map(command => command.setting.device)).keys()
  nearest = involved.first_where(other => other.is_sensitive()) else panic("the chain has an end")
  Warning {
    kind: :sensitive_chain,
    message: "This recipe could control a lock or heater: {devices.join(", ")}.",
    recipes: ids(involved),
    links,
    shortest: shortest_chain(involved, nearest, layout),
  }
}

// Releasing a recipe that has a sensitive chain gives one to each recipe that could set it off.
fn indirect_control(recipe: Behavior, catalog: [Behavior], layout: Layout) -> Warning? {
  claim if result is some(warning) { warning.kind is :indirect_control }
  claim every other in catalog {
    if other.id != recipe.id and leads_to(other, recipe.trigger, catalog, layout) {
      result is some(warning) and warning.recipes.has(other.id)
    }
  }

  everyone = [recipe] + catalog
  involved = tracing.leading_to(everyone, layout, other => other.id == recipe.id)
  prove every other in catalog { has_chains_of(other, catalog, everyone, layout) }

  if involved.size == 1 { return none }
  Warning {
    kind: :indirect_control,
    message: "Recipes in the catalog could set this one off, and so control a lock or heater.",
    recipes: ids(involved),
    links: links_among(involved, layout),
  }
}

fn possible_loop(downstream: [Behavior], layout: Layout) -> Warning {
  claim result.kind is :possible_loop
  claim every other in downstream {
    if leads_to(other, downstream[0].trigger, downstream, layout) { result.recipes.has(other.id) }
  }

  recipe = downstream[0]
  involved = tracing.leading_to(downstream, layout, other => other.id == recipe.id)
  closing = involved.first_where(other => other.could_set_off(recipe.trigger, layout))
    else panic("something closes the loop")

  Warning {
    kind: :possible_loop,
    message: "This recipe could set itself off again.",
    recipes: ids(involved),
    links: links_among(involved, layout),
    shortest: shortest_chain(involved, closing, layout) + [recipe.id],
  }
}

// What two commands can fight over.
type Subject = device(Text) | quantity(Quantity)

// A warning for each device or quantity that the recipe fights over.
fn oppositions(recipe: Behavior, catalog: [Behavior], layout: Layout) -> List<Warning> {
  claim every warning in result { warning.kind is :opposing_commands }
  claim (result.size > 0)
    == (clash(recipe, recipe, layout) or any other in catalog { clash(recipe, other, layout) })
  claim every other in catalog {
    if clash(recipe, other, layout) { names(:opposing_commands, other, result) }
  }

  subjects(recipe).filter_map(subject => opposing_commands(subject, recipe, catalog, layout))
}

fn subjects(recipe: Behavior) -> List<Subject> {
  claim every subject: Subject, other: Behavior, layout: Layout {
    if clash_over(subject, recipe, other, layout) { result.has(subject) }
  }

  events = recipe.events()
  found = events.filter_map(event => subject_of(event))

  // It has each command's device, and each effect's quantity.
  prove every command in recipe.commands {
    causes(recipe, :device(command.setting)) and found.has(:device(command.setting.device))
  }

  prove every command in recipe.commands, effect in command.effects {
    causes(recipe, :environment(effect.at(command.setting.room)))
      and found.has(:quantity(effect.quantity))
  }

  Set.of(found).keys()
}

fn subject_of(event: Event) -> Subject? {
  match event {
    :device(setting) => :device(setting.device)
    :environment(change) => :quantity(change.quantity)
    :time(_) | :manual => none
  }
}

// Two states of one device in places that meet are a fight over that device, so their effects
// aren't reported as well.
fn are_opposed(a: Command, b: Command, subject: Subject, layout: Layout) -> Bool {
  claim result == fight_over(subject, a, b, layout)

  (ours, theirs) = (a.setting, b.setting)
  match subject {
    :device(name) => ours.device == name
      and theirs.device == name
      and ours.state != theirs.state
      and meet(ours.room, theirs.room)
    :quantity(quantity) => (ours.device != theirs.device
        or (ours.state != theirs.state and not meet(ours.room, theirs.room)))
      and a.effects.any(effect => effect.quantity == quantity and b.effects.has(effect.opposite()))
      and layout.overlap(quantity, ours.room, theirs.room)
  }
}

// Any two recipes may run close together, so their triggers don't matter here.
fn opposing_commands(
  subject: Subject,
  recipe: Behavior,
  catalog: [Behavior],
  layout: Layout,
) -> Warning? {
  claim (result is not none)
    == (clash_over(subject, recipe, recipe, layout)
      or any other in catalog { clash_over(subject, recipe, other, layout) })
  claim if result is some(warning) {
    warning.kind is :opposing_commands and every other in catalog {
      if clash_over(subject, recipe, other, layout) { warning.recipes.has(other.id) }
    }
  }

  others = opponents(subject, recipe, catalog, layout)
  rivals = others.flat_map(other => other.commands)

  // Any opponent has a command that one of the recipe's opposes, so `own` won't be empty.
  prove if others.size > 0 {
    others[0].commands.size > 0 and rivals.has(others[0].commands[0])
  }

  own = opposed_by(recipe, recipe.commands + rivals, subject, layout)
  if own.commands.is_empty() { return none }
  involved = [own] + others
  Warning {
    kind: :opposing_commands,
    message: match subject {
      :device(name) => "These commands put {name} in different states."
      :quantity(quantity) => "These commands have opposite effects on {quantity.name}."
    },
    recipes: ids(involved),
    links: links_from(involved, involved, layout, (_, link) => subject_of(link.event) == subject),
  }
}

// The catalog's recipes that oppose this one, each with just the commands that do.
fn opponents(
  subject: Subject,
  recipe: Behavior,
  catalog: [Behavior],
  layout: Layout,
) -> List<Behavior> {
  claim every other in catalog {
    if clash_over(subject, recipe, other, layout) {
      any found in result { found.id == other.id }
    }
  }

  claim if result.size > 0 {
    any other in catalog { clash_over(subject, recipe, other, layout) }
  }

  claim every found in result {
    found.commands.size > 0 and every rival in found.commands {
      any command in recipe.commands { fight_over(subject, command, rival, layout) }
    }
  }

  catalog.filter_map(other => {
    opposed = opposed_by(other, recipe.commands, subject, layout)
    if opposed.commands.is_empty() { none } else { opposed }
  })
}

// The recipe with only those of its commands that one of the rivals opposes.
fn opposed_by(recipe: Behavior, rivals: [Command], subject: Subject, layout: Layout) -> Behavior {
  claim result.id == recipe.id
  claim every command: Command {
    result.commands.has(command)
      == (recipe.commands.has(command)
        and any rival in rivals { fight_over(subject, command, rival, layout) })
  }

  commands = recipe.commands.filter(
    command => rivals.any(rival => are_opposed(command, rival, subject, layout))
  )
  Behavior { id: recipe.id, trigger: recipe.trigger, commands }
}

// A chain from the first of `nearest_first` to `end`. It's found backward, by always taking the
// nearest recipe that sets off the trigger.
fn shortest_chain(nearest_first: [Behavior], end: Behavior, layout: Layout) -> List<Text> {
  var first_cause = Map<Event, Int>()
  for at, recipe in nearest_first {
    for event in recipe.events() { _ = first_cause.get_or_insert(event, at) }
  }

  // Each group keeps that order, so its first match is the nearest.
  in_any_room = first_cause.keys().group_by(event => event.anywhere())
  var chain: List<Text> = [end.id], trigger = end.trigger
  while chain[chain.size - 1] != nearest_first[0].id {
    cause = in_any_room[trigger.anywhere()].first_where(event => layout.carries(event, trigger))
      else panic("something sets it off")
    earlier = nearest_first[first_cause[cause]]
    chain.push(earlier.id)
    trigger = earlier.trigger
  }

  chain.reversed()
}

fn ids(recipes: [Behavior]) -> List<Text> {
  claim every id: Text {
    result.has(id) == any recipe in recipes { recipe.id == id }
  }

  recipes.map(recipe => recipe.id)
}

fn links_among(recipes: [Behavior], layout: Layout) -> List<Link> {
  links_from(recipes, recipes, layout, (_, link) => link.triggers.size > 0)
}

// A link for each wanted event that `sources` could cause, with the `listeners` that it triggers.
fn links_from(
  sources: [Behavior],
  listeners: [Behavior],
  layout: Layout,
  is_wanted: fn(Command, Link) -> Bool,
) -> List<Link> {
  var takers = Map<Command, List<Text>>()
  for recipe in sources {
    for command in recipe.commands {
      edit recipe_ids = takers.get_or_insert(command, [])
      if recipe_ids.last() != recipe.id { recipe_ids.push(recipe.id) }
    }
  }

  listening: Listeners = listeners
    .map(recipe => (recipe.trigger, recipe.id))
    .group_by(((trigger, _)) => trigger.anywhere())
  var links = Map<Event, Link>()
  for command, recipes in takers {
    Setting { device, state, .. } = command.setting
    for event in command.events() {
      edit link = links.get_or_insert_by(event, () => link_for(event, listening, layout))
      if is_wanted(command, link) {
        link.caused_by.push(Cause { device, state, recipes: copy recipes })
      }
    }
  }

  // These may take hundreds of megabytes, so they're moved out of the map and not copied.
  var wanted = List<Link>()
  for (_, link) in take links.into_list() {
    if link.caused_by.size > 0 { wanted.push(link) }
  }

  wanted
}

// The trigger and the id of each recipe, under the same trigger with no room.
type Listeners = Map<Event, List<(Event, Text)>>

// A link that has no causes yet.
fn link_for(event: Event, listeners: Listeners, layout: Layout) -> Link {
  var link = Link { event, caused_by: [], triggers: [] }
  rooms = layout.also_in(event)
  if rooms.size > 0 { link.also_in = rooms }
  if listeners.get(event.anywhere()) is some(in_any_room) {
    for (trigger, id) in in_any_room {
      if layout.carries(event, trigger) { link.triggers.push(id) }
    }
  }

  link
}
