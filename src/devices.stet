// The routes for the maker's devices and their effects.
import error
import json { Json }
import server/http { Anyone, Request, Response, Staff }
import server/verbs { Verbs }
import ./access
import ./home { Device, Kind, Name, States }
import ./paging { Listing, Wanted }
import ./state { database, Recipe, State, a_harmless_recipe_adds_no_chain }

pub fn add_routes(edit router: http.Router<Text>) {
  router.read("GET /devices", list)

  // allow(mass-assignment): The engineer supplies all of a device.
  router.write("PUT /devices/:id", describe)
}

data DeviceView is Json { id: Text, kind: Kind, states: States }

fn list(_: Anyone, request: Request, wanted: Wanted) -> Listing<DeviceView> {
  database.read(request, state => {
    page = state.devices.all().page(wanted.from, wanted.limit, (id, device) => {
      DeviceView { id, kind: device.kind, states: device.states }
    })

    paging.listing(page)
  })
}

pub data Described is Json { recalled: List<Text> }

fn describe(caller: Staff<Text>, request: Request, id: Name, device: Device) -> Response {
  database.write(request, caller, (state, tx) => {
    access.writer(tx).require_right(:supply_effects)
    recalled = save(edit state, id, device)
    for recipe_id in recalled {
      state.record(edit tx, recipe_id, :recalled, "The description of {id} has changed.")
    }

    http.json_of(200, Described { recalled })
  })
}

// Adds a device or corrects one. A recipe that was approved on the old description goes back for
// review, since it may now have a chain or a loop that nobody has seen. Returns those recipes.
fn save(edit state: State, name: Str, device: Device) -> List<Text> {
  claim fails
    == ((old state).devices.row(name) is some(earlier) and not device.has_states_of(earlier))
  claim if succeeds { state.devices.row(name) == device }
  claim state.devices.differs_only_at((old state).devices, name)
  claim if succeeds {
    every id: Text {
      state.recipes.row(id)
        == if result.has(id) and (old state).recipes.row(id) is some(recipe) {
          some(Recipe { ..recipe, status: recipe.queue() })
        } else {
          (old state).recipes.row(id)
        }
    }
  }

  // What stays in the catalog does what it did when it was reviewed, and gains no chain.
  claim if succeeds and (old state).devices.has(name) {
    every id: Text {
      if state.is_in_catalog(id) { state.acts_as_in(old state, id) }
    }
  }

  claim if succeeds and (old state).devices.has(name) { state.adds_no_chain_to(old state) }

  var recalled = List<Text>()
  if state.devices.get(name) is some(earlier) {
    if not device.has_states_of(earlier) {
      fail error.conflict(
        "a state can't be removed, since recipes may name it",
        code: "state_removed",
      )
    }

    recalled = state.outdated_by_device(name, earlier, device)
  }

  state.devices.put(name, device)
  state.recall(recalled)
  proof a_harmless_recipe_adds_no_chain(old state, state)
  recalled
}
