// The routes for the maker's devices and their effects.
import error
import json { Json }
import server/http { Anyone, Request, Response, Staff }
import server/verbs { Verbs }
import ./access
import ./home { Device, Kind, Name, States }
import ./paging { Listing, Wanted }
import ./state { database }

pub fn add_routes(edit router: http.Router<Text>) {
  router.read("GET /devices", list)

  // allow(mass-assignment): The engineer supplies all of a device.
  router.write("PUT /devices/:id", describe)
}

data DeviceView is Json { id: Text, kind: Kind, states: States }

fn list(_: Anyone, request: Request, wanted: Wanted) -> Listing<DeviceView> {
  database.read(request, state => {
    page = state.devices.all().page(wanted.from, wanted.limit, (id, device) => {
      DeviceView { id, kind: device.kind, states: device.states }
    })

    paging.listing(page)
  })
}

data Described is Json { recalled: List<Text> }

// Adds a device or corrects one. A recipe that was approved on the old description goes back for
// review, since it may now have a chain or a loop that nobody has seen.
fn describe(caller: Staff<Text>, request: Request, id: Name, device: Device) -> Response {
  database.write(request, caller, (state, tx) => {
    access.writer(tx).require_right(:supply_effects)
    var recalled = List<Text>()
    if state.devices.get(id) is some(earlier) {
      if not device.has_states_of(earlier) {
        fail error.conflict(
          "a state can't be removed, since recipes may name it",
          code: "state_removed",
        )
      }

      recalled = state.outdated(id, earlier, device)
    }

    state.devices.put(id, device)
    for recipe_id in recalled {
      was_found = state.recipes.update(recipe_id, recipe => recipe.status = recipe.queue())
      if not was_found { panic("it was just listed") }
      state.record(edit tx, recipe_id, :recalled, "The description of {id} has changed.")
    }

    http.json_of(200, Described { recalled })
  })
}
