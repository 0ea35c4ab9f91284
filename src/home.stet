// What can happen in a home, and the recipes that react to it.
import json { Json }
import time

// The name of a device, a state or a room. It has one spelling, so names can be compared as text.
pub type Name = Text where is_name(it), "must be 1 to 40 lower-case letters, digits, - or _"

fn is_name(text: Str) -> Bool {
  1 <= text.size <= 40 and text.bytes.all(byte => byte is 'a'..='z' | '0'..='9' | '-' | '_')
}

pub type Quantity = temperature | light | motion
pub type Direction = rises | falls

// A change that a device makes where it is.
pub data Effect { quantity: Quantity, direction: Direction }

pub fn Effect.opposite(self) -> Effect {
  Effect { quantity: @quantity, direction: if @direction is :rises { :falls } else { :rises } }
}

pub type Kind = lock | heater | other
pub type Effects = List<Effect> where Set.of(it).size == it.size, "must not repeat an effect"
pub type States = Map<Name, Effects> where 1 <= it.size <= 50, "must have 1 to 50 states"

// A product of the maker's, with what entering each of its states may do around it.
pub data Device { kind: Kind, states: States }
pub Device is Json

pub fn Device.has_states_of(self, other: Device) -> Bool {
  other.states.all((name, _) => @states.has(name))
}

// Whether a command to enter this state means the same for both. The order of effects doesn't
// matter.
pub fn Device.acts_like(self, other: Device, state: Str) -> Bool {
  claim result
    == (@kind == other.kind
      and @states.get(state) is some(ours)
      and other.states.get(state) is some(theirs)
      and every effect: Effect { ours.has(effect) == theirs.has(effect) })

  ours = @states.get(state) else return false
  theirs = other.states.get(state) else return false
  @kind == other.kind and Set.of(ours) == Set.of(theirs)
}

// A change of this quantity is also felt in that room.
pub data Spill { quantity: Quantity, room: Name }
pub Spill is Json
pub type Spills = List<Spill> where Set.of(it).size == it.size, "must not repeat a spill"

pub data Room { spills: Spills }
pub Room is Json

// The rooms where a change of this quantity is also felt.
pub fn Room.spills_of(self, quantity: Quantity) -> Set<Name> {
  claim every name: Name {
    result.has(name) == @spills.has(Spill { quantity, room: name })
  }

  Set.of(@spills.filter(spill => spill.quantity == quantity).map(spill => spill.room))
}

// The quantities that spill to more, fewer or other rooms in `later`.
pub fn Room.changes_in(self, later: Room) -> List<Quantity> {
  claim every quantity: Quantity {
    result.has(quantity) == any spill: Spill {
      spill.quantity == quantity and @spills.has(spill) != later.spills.has(spill)
    }
  }

  removed = @spills.filter(spill => not later.spills.has(spill))
  added = later.spills.filter(spill => not @spills.has(spill))
  (removed + added).map(spill => spill.quantity)
}

// A room, or none for every room.
pub type Place = Name?

// They're the same room, or either is every room.
pub fn meet(a: Place, b: Place) -> Bool { a is none or b is none or a == b }

// A device in one of its states. As an action, it puts the device in that state.
pub data Setting { device: Name, state: Name, room: Place = none }

pub fn Setting.anywhere(self) -> Setting { Setting { ..self, room: none } }

// An effect in a place.
pub data Change { quantity: Quantity, direction: Direction, room: Place = none }

pub fn Change.effect(self) -> Effect { Effect { quantity: @quantity, direction: @direction } }

pub fn Effect.at(self, room: Place) -> Change {
  Change { quantity: @quantity, direction: @direction, room }
}

pub data Daily { at: time.TimeOfDay }

// What can trigger a recipe. Actions cause the first two kinds, and never the others.
pub type Event = device(Setting) | environment(Change) | time(Daily) | manual
pub Event is Json { tag = :member("type") }

pub fn Event.room(self) -> Place {
  match self {
    :device(setting) => setting.room
    :environment(change) => change.room
    :time(_) | :manual => none
  }
}

// The same event, with no room.
pub fn Event.anywhere(self) -> Event {
  // The claims about copies call this too, so they wouldn't see a mistake in it.
  claim match (self, result) {
    (:device(a), :device(b)) => b == Setting { ..a, room: none }
    (:environment(a), :environment(b)) => b == Change { ..a, room: none }
    (:time(_) | :manual, _) => result == self
    else => false
  }

  match self {
    :device(setting) => :device(setting.anywhere())
    :environment(change) => :environment(change.effect().at(none))
    :time(_) | :manual => self
  }
}

pub type Title = Text
  where not it.is_blank() and it.char_count() <= 120, "must be 1 to 120 characters, and not blank"

pub type Description = Text where it.char_count() <= 2_000, "must be at most 2,000 characters"
pub type Actions = List<Setting> where 1 <= it.size <= 10, "must have 1 to 10 actions"

// A recipe as its author wrote it.
pub data Draft { title: Title, description: Description = "", trigger: Event, actions: Actions }
pub Draft is Json

// An action without its room.
data Deed { device: Name, state: Name }
Deed is Ordered

fn Setting.deed(self) -> Deed { Deed { device: @device, state: @state } }

spec fn Draft.does(self, deed: Deed) -> Bool {
  any action in @actions { action.deed() == deed }
}

// They have the same trigger and the same set of actions, but for their rooms. This is for claims,
// and `matches` is what runs.
pub spec fn Draft.is_copy_of(self, other: Draft) -> Bool {
  @trigger.anywhere() == other.trigger.anywhere()
    and every deed: Deed { @does(deed) == other.does(deed) }
}

pub fn Draft.matches(self, other: Draft) -> Bool {
  claim result == @is_copy_of(other)

  @trigger.anywhere() == other.trigger.anywhere()
    and @has_actions_of(other)
    and other.has_actions_of(self)
}

fn Draft.has_actions_of(self, other: Draft) -> Bool {
  claim result == every deed: Deed { @does(deed) or not other.does(deed) }

  prove every action in other.actions { other.does(action.deed()) }
  other.actions.all(theirs => {
    @actions.any(ours => ours.device == theirs.device and ours.state == theirs.state)
  })
}

// What a draft does wherever it is, with its actions in order and each just once.
data Shape is Json { trigger: Event, actions: List<Deed> }

fn Draft.shape(self) -> Shape {
  claim result.trigger == @trigger.anywhere() and result.actions.strictly_sorted((a, b) => a < b)
  claim every deed: Deed { result.actions.has(deed) == @does(deed) }

  var actions = @actions.map(action => action.deed()).sorted()
  actions.dedup()
  Shape { trigger: @trigger.anywhere(), actions }
}

// One draft from each group of copies.
pub fn one_of_each(drafts: [Draft]) -> List<Draft> {
  claim every kept in result { drafts.has(kept) }
  claim every draft in drafts {
    any kept in result { kept.is_copy_of(draft) }
  }

  Map.of(drafts, draft => (draft.shape(), draft)).values()
}

// What the store's indexes find a recipe's copies by.
pub fn Draft.shape_key(self) -> Text { json.encode(@shape()) }

pub proof fn copies_share_a_key(a: Draft, b: Draft) {
  require a.is_copy_of(b)
  claim a.shape_key() == b.shape_key()

  same_members_sorted(a.shape().actions, b.shape().actions, (x, y) => x < y)
}

// Every device state that the recipe names, in its actions or its trigger.
pub fn Draft.settings(self) -> List<Setting> {
  if @trigger is :device(setting) { @actions + [setting] } else { @actions }
}

// Every room that the recipe names.
pub fn Draft.rooms(self) -> List<Name> {
  (@actions.map(action => action.room) + [@trigger.room()]).filter_map(place => place)
}

// Whether one of its actions would mean something else if the device `name` were `later`.
pub fn Draft.is_outdated_by_device(self, name: Str, earlier: Device, later: Device) -> Bool {
  @actions.any(action => action.device == name and not earlier.acts_like(later, action.state))
}
