// Where an action is felt, given the rooms' spills.
import ./home { Event, Name, Place, Quantity, Room, Spill, meet }

// For each room and quantity, the rooms that it spills to.
pub type Layout { rooms: Map<Text, Map<Quantity, Set<Name>>> }

pub fn Layout.new(rooms: [(Text, Room)]) -> Layout {
  claim if every at, row in rooms {
    every earlier in 0..at { rooms[earlier].0 != row.0 }
  } {
    every from: Text, quantity: Quantity, to: Name {
      result.spills(from, quantity, to) == any row in rooms {
        row.0 == from and row.1.spills.has(Spill { quantity, room: to })
      }
    }
  }

  Layout { rooms: Map.of(rooms, ((name, room)) => (name, by_quantity(room))) }
}

fn by_quantity(room: Room) -> Map<Quantity, Set<Name>> {
  claim every quantity: Quantity, to: Name {
    result.get(quantity) is some(near)
      and near.has(to) == room.spills.has(Spill { quantity, room: to })
  }

  Map.of(Quantity.all, quantity => (quantity, room.spills_of(quantity)))
}

fn Layout.near(self, room: Str, quantity: Quantity) -> read Set<Name>? {
  (try @rooms.get(room)).get(quantity)
}

pub fn Layout.spills(self, from: Str, quantity: Quantity, to: Str) -> Bool {
  @near(from, quantity) is some(near) and near.has(to)
}

// A change of the quantity in `source` is felt in a place that meets `place`.
pub fn Layout.is_felt(self, quantity: Quantity, source: Place, place: Place) -> Bool {
  meet(source, place)
    or (source is some(from) and place is some(to) and @spills(from, quantity, to))
}

// Changes of the quantity in these two places are felt in places that meet.
pub fn Layout.overlap(self, quantity: Quantity, a: Place, b: Place) -> Bool {
  claim result == any room: Name { @is_felt(quantity, a, room) and @is_felt(quantity, b, room) }

  // If either is in every room, or they're in the same one, any room that they're in will do.
  spec some_room: Name = a else b else "any"
  prove meet(a, b) == (meet(a, some_room) and meet(b, some_room))

  (some(first), some(second)) = (a, b) else return true
  if first == second { return true }
  match (@near(first, quantity), @near(second, quantity)) {
    (some(ours), some(theirs)) => ours.has(second) or theirs.has(first) or ours.has_any(theirs)
    (some(ours), none) => ours.has(second)
    (none, some(theirs)) => theirs.has(first)
    (none, none) => false
  }
}

// Whether an event, which has the room of the action that causes it, sets off the trigger.
pub fn Layout.carries(self, event: Event, trigger: Event) -> Bool {
  match event {
    :device(done) => trigger is :device(heard)
      and done.device == heard.device
      and done.state == heard.state
      and meet(done.room, heard.room)
    :environment(made) => trigger is :environment(heard)
      and made.effect() == heard.effect()
      and @is_felt(made.quantity, made.room, heard.room)
    :time(_) | :manual => false
  }
}

// The rooms that the event spills to, in order of name.
pub fn Layout.also_in(self, event: Event) -> List<Name> {
  claim every to: Name {
    result.has(to)
      == (event is :environment(change)
        and change.room is some(from)
        and @spills(from, change.quantity, to))
  }

  :environment(change) = event else return []
  near = @near(change.room else return [], change.quantity) else return []
  near.keys().sorted()
}
