// The routes for the rooms of a home and their spills.
import json { Json }
import server/http { Anyone, Request, Response, Staff }
import server/verbs { Verbs }
import ./descriptions
import ./home { Name, Room, Spills }
import ./paging { Listing, Wanted }
import ./state { database }

pub fn add_routes(edit router: http.Router<Text>) {
  router.read("GET /rooms", list)

  // allow(mass-assignment): The engineer supplies all of a room.
  router.write("PUT /rooms/:id", describe)
}

data RoomView is Json { id: Text, spills: Spills }

fn list(_: Anyone, request: Request, wanted: Wanted) -> Listing<RoomView> {
  database.read(request, state => {
    page = state.rooms.all()
      .page(wanted.from, wanted.limit, (id, room) => { RoomView { id, spills: room.spills } })

    paging.listing(page)
  })
}

fn describe(caller: Staff<Text>, request: Request, id: Name, room: Room) -> Response {
  descriptions.describe(caller, request, id, :room(room))
}
