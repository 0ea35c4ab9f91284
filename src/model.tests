// A slow, plain model of the warnings, which compares every pair of recipes. It's written from the
// spec, and calls none of the code that it checks.
import sim
import ./home {
  Change, Device, Direction, Effect, Event, Kind, Place, Quantity, Room, Setting, Spill,
}
import ./layout { Layout }
import ./findings { Link, Warning }
import ./samples
import ./tracing { Behavior, Command }

pub type Rooms = Map<Text, Room>

fn places_meet(a: Place, b: Place) -> Bool { Set.of([a, b].filter_map(place => place)).size < 2 }

// The place itself, and then each that it spills the quantity to.
pub fn felt_in(place: Place, quantity: Quantity, rooms: Rooms) -> List<Place> {
  var places: List<Place> = [place]
  for spill in rooms.get(place else return places)?.spills else [] {
    if spill.quantity == quantity { places.push(spill.room) }
  }

  places
}

fn is_heard(event: Event, trigger: Event, rooms: Rooms) -> Bool {
  match (event, trigger) {
    (:device(a), :device(b)) =>
      (a.device, a.state) == (b.device, b.state) and places_meet(a.room, b.room)
    (:environment(a), :environment(b)) => (a.quantity, a.direction) == (b.quantity, b.direction)
      and felt_in(a.room, a.quantity, rooms).any(place => places_meet(place, b.room))
    else => false
  }
}

fn could_trigger(a: Behavior, b: Behavior, rooms: Rooms) -> Bool {
  a.commands.any(command => events_of(command).any(event => is_heard(event, b.trigger, rooms)))
}

fn is_sensitive(recipe: Behavior) -> Bool {
  recipe.commands.any(command => [Kind.lock, :heater].has(command.kind))
}

fn event_of(command: Command, effect: Effect) -> Event {
  Effect { quantity, direction } = effect
  :environment(Change { quantity, direction, room: command.setting.room })
}

fn events_of(command: Command) -> List<Event> {
  command.effects.map(effect => event_of(command, effect)) + [Event.device(command.setting)]
}

// Each fight between two commands, as its warning's message and the events of `a` that it shows.
fn fights(a: Command, b: Command, rooms: Rooms) -> List<(Text, Event)> {
  if a.setting.device == b.setting.device {
    if a.setting.state == b.setting.state { return [] }
    if places_meet(a.setting.room, b.setting.room) {
      return [("These commands put {a.setting.device} in different states.", :device(a.setting))]
    }
  }

  contested = a.effects
    .filter(x => b.effects.any(y => x.quantity == y.quantity and x.direction != y.direction))
    .map(x => x.quantity)
    .filter(quantity => felt_in(a.setting.room, quantity, rooms).any(ours => {
      felt_in(b.setting.room, quantity, rooms).any(theirs => places_meet(ours, theirs))
    }))

  a.effects.filter(x => contested.has(x.quantity)).map(x => {
    ("These commands have opposite effects on {x.quantity.name}.", event_of(a, x))
  })
}

const no_way = 1_000

// The fewest links, of one or more, from each recipe to each, by Floyd and Warshall's method.
fn distances(recipes: [Behavior], rooms: Rooms) -> List<List<Int>> {
  var far = recipes.map(a => recipes.map(b => if could_trigger(a, b, rooms) { 1 } else { no_way }))
  for via in 0..recipes.size {
    for a in 0..recipes.size {
      for b in 0..recipes.size { far[a][b] = min(far[a][b], far[a][via] + far[via][b]) }
    }
  }

  far
}

// A recipe's action, and an event that it could cause.
pub data Act { recipe: Text, action: Setting, event: Event }

// All that a warning says, in no order. `shortest` is the number of links on its shortest way.
pub data Summary {
  recipes: Set<Text> = Set(),
  acts: Set<Act> = Set(),
  triggered: Set<(Event, Text)> = Set(),
  shortest: Int? = none,
}

// The warnings by their kind, or by their message if there can be several of that kind.
pub type Summaries = Map<Text, Summary>

// It also checks each link's `also_in`.
fn summary_of(links: [Link], rooms: Rooms) -> Summary {
  var summary = Summary {}
  for link in links {
    spilled = match link.event {
      :environment(change) => felt_in(change.room, change.quantity, rooms)[1..].filter_map(it => it)
      else => []
    }

    expect link.also_in == if spilled.is_empty() { none } else { some(spilled.sorted()) }
    for cause in link.caused_by {
      action = Setting { device: cause.device, state: cause.state, room: link.event.room() }
      for recipe in cause.recipes {
        expect summary.acts.add(Act { recipe, action, event: link.event })
      }
    }

    for id in link.triggers { expect summary.triggered.add((link.event, id)) }
  }

  summary
}

// Puts a report's warnings in the model's form. Nothing may be said twice.
pub fn summarize(warnings: [Warning], rooms: Rooms) -> Summaries {
  var found = Summaries()
  for warning in warnings {
    key = if warning.kind is :opposing_commands { warning.message } else { warning.kind.name }
    expect not found.has(key)
    found[key] = Summary {
      ..summary_of(warning.links, rooms),
      recipes: Set.of(warning.recipes),
      shortest: warning.shortest.map(way => way.size - 1),
    }
  }

  found
}

fn acts_of(recipes: [Behavior], is_shown: fn(Command, Event) -> Bool) -> List<Act> {
  recipes.flat_map(recipe => recipe.commands.flat_map(command => {
    events_of(command)
      .filter(event => is_shown(command, event))
      .map(event => Act { recipe: recipe.id, action: command.setting, event })
  }))
}

fn triggered_by(acts: [Act], recipes: [Behavior], rooms: Rooms) -> Set<(Event, Text)> {
  Set.of(acts.flat_map(act => {
    listeners = recipes.filter(recipe => is_heard(act.event, recipe.trigger, rooms))
    listeners.map(recipe => (act.event, recipe.id))
  }))
}

// A warning that names these recipes, with every link between them. If it `shows_ends`, it also has
// their commands to locks and heaters.
fn linked(named: [Behavior], rooms: Rooms, shortest: Int?, shows_ends: Bool = false) -> Summary {
  acts = acts_of(named, (command, event) => {
    named.any(recipe => is_heard(event, recipe.trigger, rooms))
      or (shows_ends and command.kind != :other and event == :device(command.setting))
  })

  recipes = Set.of(named.map(recipe => recipe.id))
  Summary { recipes, acts: Set.of(acts), triggered: triggered_by(acts, named, rooms), shortest }
}

// Both sides of every fight between a command of the first recipe and any other command.
fn expected_fights(recipes: [Behavior], rooms: Rooms) -> Summaries {
  var found = Summaries()
  for other in recipes {
    for (first, second) in [(recipes[0], other), (other, recipes[0])] {
      for a in first.commands {
        for (message, event) in second.commands.flat_map(b => fights(a, b, rooms)) {
          edit summary = found.get_or_insert(message, Summary {})
          summary.recipes.add(first.id)
          summary.acts.add(Act { recipe: first.id, action: a.setting, event })
        }
      }
    }
  }

  for _, edit summary in found {
    named = recipes.filter(recipe => summary.recipes.has(recipe.id))
    summary.triggered = triggered_by(summary.acts.keys(), named, rooms)
  }

  found
}

// The first recipe is under review, and the others are in the catalog.
pub fn expected(recipes: [Behavior], rooms: Rooms) -> Summaries {
  far = distances(recipes, rooms)
  all = List.filled_by(recipes.size, i => i)
  ends = all.filter(i => is_sensitive(recipes[i]) and (i == 0 or far[0][i] < no_way))
  feeders = all.filter(i => i == 0 or far[i][0] < no_way)
  var found = expected_fights(recipes, rooms)
  if ends.map(end => if end == 0 { 0 } else { far[0][end] }).min() is some(links) {
    on_the_way = all.filter(i => {
      i == 0 or (far[0][i] < no_way and ends.any(end => end == i or far[i][end] < no_way))
    })

    found["sensitive_chain"] =
      linked(on_the_way.map(i => recipes[i]), rooms, links, shows_ends: true)
    if feeders.size > 1 {
      found["indirect_control"] = linked(feeders.map(i => recipes[i]), rooms, none)
    }
  }

  if far[0][0] < no_way {
    on_the_loop = feeders.filter(i => far[0][i] < no_way)
    found["possible_loop"] = linked(on_the_loop.map(i => recipes[i]), rooms, far[0][0])
  }

  found
}

const settings: List<Text> = [
  "lamp on", "lamp off", "vacuum on", "vacuum off", "cooler on", "cooler off", "bell on",
  "bell off", "heater on", "door unlocked",
]

const changes: List<Text> = [
  "light rises", "light falls", "motion rises", "temperature rises", "temperature falls", "manual",
]

// Such as "@den", or "" for no room.
pub fn random_place(has_rooms: Bool) -> Text {
  if not has_rooms { return "" }
  "@{samples.room_names.get(Sim.below(4)) else return ""}"
}

// A recipe over the sample devices and rooms.
pub fn random_words(has_rooms: Bool) -> Text {
  actions = List.filled_by(1 + Sim.below(2), _ => {
    settings[Sim.below(settings.size)] + random_place(has_rooms)
  })

  triggers = settings + changes
  trigger = triggers[Sim.below(triggers.size)]
  "{trigger}{random_place(has_rooms and trigger != "manual")}: {actions.join(", ")}"
}

// One of the sample rooms, with any spills in any order.
pub fn random_room(name: Str) -> Room {
  others = samples.room_names.filter(other => other != name)
  spills = List.filled_by(Sim.below(6), _ => {
    Spill { quantity: Quantity.all[Sim.below(3)], room: others[Sim.below(2)] }
  })

  Room { spills: Set.of(spills).keys() }
}

pub fn random_rooms() -> Rooms {
  Map.of(samples.room_names, name => (name, random_room(name)))
}

fn layout_of(rooms: Rooms) -> Layout { Layout(rooms.map((name, room) => (name, room))) }

// The device with another kind, or with other effects for one state. Unlike a sample's, that state
// may affect several quantities, or one in both directions.
pub fn random_correction(device: Device) -> Device {
  var corrected = copy device
  if Sim.below(4) == 0 {
    corrected.kind = Kind.all[Sim.below(Kind.all.size)]
  } else {
    effects = List.filled_by(Sim.below(4), _ => {
      Effect { quantity: Quantity.all[Sim.below(3)], direction: Direction.all[Sim.below(2)] }
    })

    corrected.states[device.states.keys()[Sim.below(device.states.size)]] = Set.of(effects).keys()
  }

  corrected
}

type CatalogSize = Int where 0 <= it <= 24

fn random_devices(are_corrected: Bool) -> Map<Text, Device> {
  var devices = samples.devices()
  if are_corrected {
    for _, edit device in devices { device = random_correction(device) }
  }

  devices
}

fn numbered(words: [Text], devices: Map<Text, Device>) -> List<Behavior> {
  List.filled_by(words.size, i => Behavior { ..samples.behavior(words[i], devices), id: "{i}" })
}

test "the warnings agree with the model" (size: CatalogSize, are_corrected: Bool) {
  has_rooms = each(false, true)
  (devices, rooms) = (random_devices(are_corrected), random_rooms())
  recipes = numbered(List.filled_by(size + 1, _ => random_words(has_rooms)), devices)

  by_id = Map.of(recipes, recipe => (recipe.id, recipe))
  warnings = findings.warnings(recipes[0], recipes[1..], layout_of(rooms))
  expect summarize(warnings, rooms) == expected(recipes, rooms)

  own_acts = acts_of(recipes[..1], (_, _) => true)
  expect summary_of(findings.direct_links(recipes[0], recipes[1..], layout_of(rooms)), rooms)
    == Summary { acts: Set.of(own_acts), triggered: triggered_by(own_acts, recipes, rooms) }

  for warning in warnings {
    expect warning.recipes[0] == "0" and Set.of(warning.recipes).size == warning.recipes.size

    if warning.shortest is some(way) {
      end = by_id[way[way.size - 1]]
      expect way[0] == "0"
        and if warning.kind is :possible_loop { end.id == "0" } else { is_sensitive(end) }
      for i in 1..way.size {
        expect could_trigger(by_id[way[i - 1]], by_id[way[i]], rooms)
      }
    }

    // Each link is real, and is between recipes that the warning names.
    var shown = Set<(Text, Text)>(), in_links = Set<Text>()
    for link in warning.links {
      for cause in link.caused_by {
        action = Setting { device: cause.device, state: cause.state, room: link.event.room() }
        for source in cause.recipes {
          expect by_id[source].commands.any(
            command => command.setting == action and events_of(command).has(link.event)
          )
          in_links.add(source)
          for id in link.triggers { shown.add((source, id)) }
        }
      }

      expect link.triggers.all(id => is_heard(link.event, by_id[id].trigger, rooms))
      in_links.extend(link.triggers)
    }

    expect in_links == Set.of(warning.recipes)

    // No link of a chain or a loop is left out.
    if warning.kind is :opposing_commands { continue }
    for a in warning.recipes {
      for b in warning.recipes {
        expect shown.has((a, b)) == could_trigger(by_id[a], by_id[b], rooms)
      }
    }
  }
}

test "one search finds each waiting recipe that the model gives a chain" (
  size: CatalogSize,
  are_corrected: Bool,
) {
  has_rooms = each(false, true)
  (devices, rooms) = (random_devices(are_corrected), random_rooms())
  recipes = numbered(List.filled_by(size + 5, _ => random_words(has_rooms)), devices)
  (waiting, catalog) = (recipes[..5], recipes[5..])
  found = tracing.recipes_with_chains(catalog, waiting, layout_of(rooms))
  expect found.filter(recipe => waiting.has(recipe))
    == waiting.filter(recipe => expected([recipe] + catalog, rooms).has("sensitive_chain"))
}

// Each kind of warning, with each recipe that it names.
fn named_in(recipes: [Behavior], rooms: Rooms) -> Set<(Text, Text)> {
  warnings = findings.warnings(recipes[0], recipes[1..], layout_of(rooms))
  Set.of(warnings.flat_map(warning => warning.recipes.map(id => (Text(warning.kind.name), id))))
}

test "leaving rooms off drops no recipe from any kind of warning" (
  size: CatalogSize,
  are_corrected: Bool,
) {
  (devices, rooms) = (random_devices(are_corrected), random_rooms())
  placed = List.filled_by(size + 1, _ => random_words(has_rooms: true))
  vaguer = placed.map(words => words.replace("@" + samples.room_names[Sim.below(3)], ""))
  expect named_in(numbered(vaguer, devices), rooms)
    .has_all(named_in(numbered(placed, devices), rooms))
}
