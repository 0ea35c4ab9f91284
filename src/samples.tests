// The devices and recipes that tests use.
import ./home {
  Change, Device, Direction, Draft, Effect, Event, Kind, Quantity, Room, Setting, Spill,
}
import ./layout { Layout }
import ./state { State }
import ./tracing { Behavior }

// A device that's on or off, with an effect for turning it on and the opposite for turning it off.
fn switched(kind: Kind, quantity: Quantity, direction: Direction) -> Device {
  opposite: Direction = if direction is :rises { :falls } else { :rises }
  Device {
    kind,
    states: Map.of_pairs([
      ("on", [Effect { quantity, direction }]),
      ("off", [Effect { quantity, direction: opposite }]),
    ]),
  }
}

pub fn devices() -> Map<Text, Device> {
  Map.of_pairs([
    ("heater", switched(:heater, :temperature, :rises)),
    ("cooler", switched(:other, :temperature, :falls)),
    ("lamp", switched(:other, :light, :rises)),
    ("vacuum", switched(:other, :motion, :rises)),
    ("chime", Device { kind: :other, states: Map.of_pairs([("on", []), ("off", [])]) }),
    ("door", Device { kind: :lock, states: Map.of_pairs([("locked", []), ("unlocked", [])]) }),
  ])
}

// Devices whose states have no effects.
pub fn plain_devices() -> Map<Text, Device> {
  (switch, door) = (devices()["chime"], devices()["door"])
  Map.of_pairs([("lamp", switch), ("fan", switch), ("bell", switch), ("door", door)])
}

// The devices of the tests about rooms. Only the lamp has an effect when it's turned off.
pub fn room_devices() -> Map<Text, Device> {
  var known = plain_devices()
  known["lamp"] = devices()["lamp"]
  for (name, model) in [("fan", "cooler"), ("heater", "heater")] {
    var device = copy devices()[model]
    device.states["off"] = []
    known[name] = device
  }

  known
}

// Only the fan and the heater have an effect, when they're turned on.
pub fn temperature_devices() -> Map<Text, Device> {
  var known = room_devices()
  known["lamp"] = known["bell"]
  known
}

pub const room_names: List<Text> = ["den", "hall", "attic"]

// Reads spills such as "temperature hall".
pub fn room(spills: [Str]) -> Room { Room { spills: spills.map(words => spill(words)) } }

pub fn no_rooms() -> Layout { Layout([]) }

pub fn spill(words: Str) -> Spill {
  (quantity, name) = words.cut(' ')
  Spill {
    quantity: Quantity.from_name(quantity) else panic("a spill starts with a quantity"),
    room: name else panic("a spill has two words"),
  }
}

// Reads "lamp on" or "lamp on@den".
pub fn setting(words: Str) -> Setting {
  (command, room) = words.cut('@')
  (device, state) = command.cut(' ')
  Setting { device, state: state else panic("a setting has two words"), room }
}

// Reads "lamp on", "light rises@den" or "manual".
pub fn event(words: Str) -> Event {
  if words == "manual" { return :manual }
  named = setting(words)
  quantity = Quantity.from_name(named.device) else return :device(named)
  direction = Direction.from_name(named.state) else panic("a quantity rises or falls")
  :environment(Change { quantity, direction, room: named.room })
}

// Reads "light falls: lamp on, door locked".
pub fn draft(words: Str) -> Draft {
  (trigger, rest) = words.cut(':')
  actions =
    (rest else panic("a recipe has a colon")).split(',').map(action => setting(action.trim()))
  Draft { title: words, trigger: event(trigger), actions }
}

// What such a recipe does with these devices. Its id is its words.
pub fn behavior(words: Str, known: Map<Text, Device> = devices()) -> Behavior {
  var state = State {}
  for id, device in known { state.devices.insert(id, device) }
  state.behavior(words, draft(words))
}
