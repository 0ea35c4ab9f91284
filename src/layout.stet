// Where an action is felt, given the rooms' spills.
import ./home { Event, Name, Place, Quantity, Room, meet }

// For each room and quantity, the rooms that it spills to.
pub type Layout { rooms: Map<Text, Map<Quantity, Set<Name>>> }

pub fn Layout.new(rooms: [(Text, Room)]) -> Layout {
  Layout { rooms: Map.of(rooms, ((name, room)) => (name, by_quantity(room))) }
}

fn by_quantity(room: Room) -> Map<Quantity, Set<Name>> {
  Map.of(Quantity.all, quantity => (quantity, room.spills_of(quantity)))
}

pub fn Layout.spills(self, from: Str, quantity: Quantity, to: Str) -> Bool {
  @rooms.get(from) is some(room) and room.get(quantity) is some(near) and near.has(to)
}

// A change of the quantity in `source` is felt in a place that meets `place`.
fn Layout.is_felt(self, quantity: Quantity, source: Place, place: Place) -> Bool {
  meet(source, place)
    or (source is some(from) and place is some(to) and @spills(from, quantity, to))
}

// Whether an event, which has the room of the action that causes it, sets off the trigger.
pub fn Layout.carries(self, event: Event, trigger: Event) -> Bool {
  match event {
    :device(done) => trigger is :device(heard)
      and done.device == heard.device
      and done.state == heard.state
      and meet(done.room, heard.room)
    :environment(made) => trigger is :environment(heard)
      and made.effect() == heard.effect()
      and @is_felt(made.quantity, made.room, heard.room)
    :time(_) | :manual => false
  }
}

// The rooms that the event spills to, in order of name.
pub fn Layout.also_in(self, event: Event) -> List<Name> {
  claim every to: Name {
    result.has(to)
      == (event is :environment(change)
        and change.room is some(from)
        and @spills(from, change.quantity, to))
  }

  :environment(change) = event else return []
  room = @rooms.get(change.room else return []) else return []
  near = room.get(change.quantity) else return []
  near.keys().sorted()
}
