// The devices and recipes that tests use.
import ./home {
  Change, Device, Direction, Draft, Effect, Event, Kind, Quantity, Room, Setting, Spill,
}
import ./layout { Layout }
import ./state { State }
import ./tracing { Behavior }

// Reads effects such as "light rises".
fn effects(listed: [Str]) -> List<Effect> {
  listed.map(words => {
    :environment(change) = event(words) else panic("an effect starts with a quantity")
    change.effect()
  })
}

// A device that's on or off, with the effects of each.
pub fn switch(on: [Str] = [], off: [Str] = [], kind: Kind = :other) -> Device {
  Device { kind, states: Map.of_pairs([("on", effects(on)), ("off", effects(off))]) }
}

fn lock() -> Device {
  Device { kind: :lock, states: Map.of_pairs([("locked", []), ("unlocked", [])]) }
}

pub fn devices() -> Map<Text, Device> {
  Map.of_pairs([
    ("heater", switch(on: ["temperature rises"], off: ["temperature falls"], kind: :heater)),
    ("cooler", switch(on: ["temperature falls"], off: ["temperature rises"])),
    ("lamp", switch(on: ["light rises"], off: ["light falls"])),
    ("vacuum", switch(on: ["motion rises"], off: ["motion falls"])),
    ("fan", switch(on: ["temperature falls"])),
    ("bell", switch()),
    ("door", lock()),
  ])
}

// For tests in which effects would only get in the way.
pub fn plain_devices() -> Map<Text, Device> {
  Map.of_pairs([("lamp", switch()), ("fan", switch()), ("bell", switch()), ("door", lock())])
}

pub const room_names: List<Text> = ["den", "hall", "attic"]

// Reads spills such as "temperature hall".
pub fn room(spills: [Str]) -> Room { Room { spills: spills.map(words => spill(words)) } }

pub fn no_rooms() -> Layout { Layout([]) }

pub fn spill(words: Str) -> Spill {
  (quantity, name) = words.cut(' ')
  Spill {
    quantity: Quantity.from_name(quantity) else panic("a spill starts with a quantity"),
    room: name else panic("a spill has two words"),
  }
}

// Reads "lamp on" or "lamp on@den".
pub fn setting(words: Str) -> Setting {
  (command, room) = words.cut('@')
  (device, state) = command.cut(' ')
  Setting { device, state: state else panic("a setting has two words"), room }
}

// Reads "lamp on", "light rises@den" or "manual".
pub fn event(words: Str) -> Event {
  if words == "manual" { return :manual }
  named = setting(words)
  quantity = Quantity.from_name(named.device) else return :device(named)
  direction = Direction.from_name(named.state) else panic("a quantity rises or falls")
  :environment(Change { quantity, direction, room: named.room })
}

// Reads "light falls: lamp on, door locked".
pub fn draft(words: Str) -> Draft {
  (trigger, rest) = words.cut(':')
  actions =
    (rest else panic("a recipe has a colon")).split(',').map(action => setting(action.trim()))
  Draft { title: words, trigger: event(trigger), actions }
}

// What such a recipe does with these devices. Its id is its words.
pub fn behavior(words: Str, known: Map<Text, Device> = devices()) -> Behavior {
  var state = State {}
  for id, device in known { state.devices.insert(id, device) }
  state.behavior(words, draft(words))
}
