// The routes for the maker's devices and their effects.
import json { Json }
import server/http { Anyone, Request, Response, Staff }
import server/verbs { Verbs }
import ./descriptions
import ./home { Device, Kind, Name, States }
import ./paging { Listing, Wanted }
import ./state { database }

pub fn add_routes(edit router: http.Router<Text>) {
  router.read("GET /devices", list)

  // allow(mass-assignment): The engineer supplies all of a device.
  router.write("PUT /devices/:id", describe)
}

data DeviceView is Json { id: Text, kind: Kind, states: States }

fn list(_: Anyone, request: Request, wanted: Wanted) -> Listing<DeviceView> {
  database.read(request, state => {
    page = state.devices.all().page(wanted.from, wanted.limit, (id, device) => {
      DeviceView { id, kind: device.kind, states: device.states }
    })

    paging.listing(page)
  })
}

fn describe(caller: Staff<Text>, request: Request, id: Name, device: Device) -> Response {
  descriptions.describe(caller, request, id, :device(device))
}
