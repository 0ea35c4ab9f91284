// The routes for the rooms of a home and their spills.
import json { Json }
import server/http { Anyone, Request, Response, Staff }
import server/verbs { Verbs }
import ./access
import ./devices { Described }
import ./home { Name, Room, Spills }
import ./known_names
import ./paging { Listing, Wanted }
import ./state { database, Recipe, State, a_harmless_recipe_adds_no_chain }

pub fn add_routes(edit router: http.Router<Text>) {
  router.read("GET /rooms", list)

  // allow(mass-assignment): The engineer supplies all of a room.
  router.write("PUT /rooms/:id", describe)
}

data RoomView is Json { id: Text, spills: Spills }

fn list(_: Anyone, request: Request, wanted: Wanted) -> Listing<RoomView> {
  database.read(request, state => {
    page = state.rooms.all()
      .page(wanted.from, wanted.limit, (id, room) => { RoomView { id, spills: room.spills } })

    paging.listing(page)
  })
}

fn describe(caller: Staff<Text>, request: Request, id: Name, room: Room) -> Response {
  database.write(request, caller, (state, tx) => {
    access.writer(tx).require_right(:supply_effects)
    known_names.check_spills(state, id, room)
    recalled = save(edit state, id, room)
    for recipe_id in recalled {
      state.record(edit tx, recipe_id, :recalled, "The description of room {id} has changed.")
    }

    http.json_of(200, Described { recalled })
  })
}

// Adds a room or corrects one. A recipe whose effects are now felt elsewhere goes back for review,
// since it may have a chain, a loop or an opponent that nobody has seen. Returns those recipes.
fn save(edit state: State, name: Str, room: Room) -> List<Text> {
  claim state.rooms.row(name) == room and state.rooms.differs_only_at((old state).rooms, name)
  claim every id: Text {
    result.has(id)
      == ((old state).rooms.row(name) is some(earlier)
        and (old state).is_in_catalog(id)
        and (old state).is_outdated_by_room(id, name, earlier, room))
  }

  claim every id: Text {
    state.recipes.row(id)
      == if result.has(id) and (old state).recipes.row(id) is some(recipe) {
        some(Recipe { ..recipe, status: recipe.queue() })
      } else {
        (old state).recipes.row(id)
      }
  }

  // What stays in the catalog is felt where it was when it was reviewed, and gains no chain.
  claim if (old state).rooms.has(name) {
    every id: Text {
      if state.is_in_catalog(id) { state.acts_as_in(old state, id) }
    }
  }

  claim if (old state).rooms.row(name) is some(earlier) {
    every id: Text {
      not (state.is_in_catalog(id) and state.is_outdated_by_room(id, name, earlier, room))
    }
  }

  claim if (old state).rooms.has(name) { state.adds_no_chain_to(old state) }

  var recalled = List<Text>()
  if state.rooms.get(name) is some(earlier) {
    recalled = state.outdated_by_room(name, earlier, room)
  }

  state.rooms.put(name, room)
  state.recall(recalled)
  proof a_harmless_recipe_adds_no_chain(old state, state)
  recalled
}
