// Saves the engineer's description of a device or a room. A recipe that was approved on the old one
// may now have a chain, a loop or an opponent that nobody has seen, so it goes back for review.
import error
import json { Json }
import server/http { Request, Response, Staff }
import ./access
import ./home { Device, Room }
import ./known_names
import ./state { database, State, a_harmless_recipe_adds_no_chain }

pub type Described = device(Device) | room(Room)

data Saved is Json { recalled: List<Text> }

// All of the work of `PUT /devices/:id` and `PUT /rooms/:id`.
pub fn describe(
  caller: Staff<Text>,
  request: Request,
  name: Str,
  described: Described,
) -> Response {
  note = match described {
    :device(_) => "The description of {name} has changed."
    :room(_) => "The description of room {name} has changed."
  }

  database.write(request, caller, (state, tx) => {
    access.writer(tx).require_right(:supply_effects)
    match described {
      :device(device) => check_states_stay(state, name, device)
      :room(room) => known_names.check_spills(state, name, room)
    }

    recalled = save(edit state, name, described)
    for id in recalled { state.record(edit tx, id, :recalled, note) }

    http.json_of(200, Saved { recalled })
  })
}

fn check_states_stay(state: State, name: Str, device: Device) {
  claim fails == (state.devices.row(name) is some(earlier) and not device.has_states_of(earlier))

  if state.devices.get(name) is some(earlier) and not device.has_states_of(earlier) {
    fail error.conflict(
      "a state can't be removed, since recipes may name it",
      code: "state_removed",
    )
  }
}

// It takes the place of an earlier description.
spec fn is_correction(state: State, name: Str, described: Described) -> Bool {
  match described {
    :device(_) => state.devices.has(name)
    :room(_) => state.rooms.has(name)
  }
}

spec fn outdates(state: State, name: Str, described: Described, id: Str) -> Bool {
  match described {
    :device(later) => state.devices.row(name) is some(earlier)
      and state.recipes.row(id) is some(recipe)
      and recipe.draft.is_outdated_by_device(name, earlier, later)
    :room(later) =>
      state.rooms.row(name) is some(earlier) and state.is_outdated_by_room(id, name, earlier, later)
  }
}

// Adds a device or a room, or corrects one. Returns the recipes that it recalls.
fn save(edit state: State, name: Str, described: Described) -> List<Text> {
  claim match described {
    :device(device) =>
      state.devices.row(name) == device and state.devices.differs_only_at((old state).devices, name)
    :room(room) =>
      state.rooms.row(name) == room and state.rooms.differs_only_at((old state).rooms, name)
  }

  claim every id: Text {
    result.has(id) == ((old state).is_in_catalog(id) and outdates(old state, name, described, id))
  }

  claim state.recalls_just(old state, result)

  // What stays in the catalog does what it did when it was reviewed, and gains no chain.
  claim if is_correction(old state, name, described) {
    every id: Text {
      if state.is_in_catalog(id) { state.acts_as_in(old state, id) }
    }
  }

  claim if is_correction(old state, name, described) { state.adds_no_chain_to(old state) }

  var recalled = List<Text>()
  match described {
    :device(device) => {
      if state.devices.get(name) is some(earlier) {
        recalled = state.outdated_by_device(name, earlier, device)
      }

      state.devices.put(name, device)
    }
    :room(room) => {
      if state.rooms.get(name) is some(earlier) {
        recalled = state.outdated_by_room(name, earlier, room)
      }

      state.rooms.put(name, room)
    }
  }

  state.recall(recalled)
  proof a_harmless_recipe_adds_no_chain(old state, state)
  recalled
}
