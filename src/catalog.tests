import server/scenarios { anonymous }
import ./scenes { approve, publish, refer, revise, send_back, submit, with_people }

with scenarios

test "the catalog has just the released recipes, without their authors" {
  with_people((ann, rita, _) => {
    (waiting, released) = (submit(ann, "manual: lamp off"), publish(ann, rita, "manual: lamp on"))
    listed = anonymous().get("/catalog")
    expect listed.int_at("items.size") == 1 and listed.text_at("items.0.id") == released
    expect not listed.contains(ann.get("/recipes/{released}").text_at("author"))
    expect anonymous().get("/catalog/{released}").text_at("recipe.title") == "manual: lamp on"
    expect anonymous().get("/catalog/{waiting}").status() == 404
    expect revise(ann, released, "manual: door unlocked").status() == 409
  })
}

test "returning or referring a released recipe takes it out of the catalog, and out of chains" {
  with_people((ann, rita, erin) => {
    unlock = publish(ann, erin, "light rises: door unlocked")
    lamp = submit(ann, "manual: lamp on")
    expect approve(rita, lamp).status() == 403

    reply = if each(true, false) { send_back(rita, unlock) } else { refer(rita, unlock) }
    expect reply.status() == 200 and anonymous().get("/catalog/{unlock}").status() == 404
    expect approve(rita, lamp).status() == 200
  })
}
