// Refuses a request that names a device, a state or a room which the engineer hasn't described.
import error
import ./home { Draft, Room }
import ./state { State }

// An action with unknown effects or spills can't be traced, so it's refused.
pub fn check_draft(state: State, draft: Draft) {
  for at, action in draft.actions {
    if not state.knows(action) { fail unknown_device("actions[{at}]") }
    if not state.knows_place(action.room) { fail unknown_room("actions[{at}].room") }
  }

  if draft.trigger is :device(setting) and not state.knows(setting) {
    fail unknown_device("trigger")
  }

  if not state.knows_place(draft.trigger.room()) { fail unknown_room("trigger.room") }
}

// `id` is the room's own name.
pub fn check_spills(state: State, id: Str, room: Room) {
  for at, spill in room.spills {
    field = "spills[{at}].room"
    if spill.room == id {
      fail error.with_field(error.bad_request("a room can't spill to itself"), field)
    }

    if not state.rooms.has(spill.room) { fail unknown_room(field) }
  }
}

fn unknown_device(field: Str) -> error.Error {
  error.with_field(error.bad_request("no such device or state", code: "unknown_device"), field)
}

fn unknown_room(field: Str) -> error.Error {
  error.with_field(error.bad_request("no such room", code: "unknown_room"), field)
}
