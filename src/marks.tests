import tasks
import server/scenarios
import ./scenes {
  accept, approve, hire, log_in, mark, publish, report, revise, send_back, sign_up, submit,
  with_server,
}

with scenarios

test "a mark keeps the second recipe out, whichever it is, until the engineer lifts it" {
  with_server(() => {
    (ann, rita) = (sign_up("ann"), hire("rita", :reviewer))
    (on, off) = (submit(ann, "manual: lamp on"), submit(ann, "manual: lamp off"))
    expect mark(rita, on, off).status() == 204 and mark(rita, off, on).status() == 409

    (first, second) = if each(true, false) { (on, off) } else { (off, on) }
    expect rita.get("/recipes/{second}/incompatible").text_at("items.0.other") == first
    expect approve(rita, first).status() == 200
    expect report(rita, second).text_at("blocked_by.0") == first
    expect approve(log_in("erin"), second).text_at("error") == "incompatible"

    expect send_back(rita, second).status() == 200
      and revise(ann, second, "manual: chime on").status() == 200
    expect approve(rita, second).text_at("error") == "incompatible"

    path = "/recipes/{on}/incompatible/{off}"
    expect rita.delete(path).status() == 403
    expect log_in("erin").delete(path).status() == 204
      and log_in("erin").delete(path).status() == 404
    expect approve(rita, second).status() == 200
  })
}

test "a mark takes a reviewer, and two recipes that aren't both released" {
  with_server(() => {
    (ann, rita) = (sign_up("ann"), hire("rita", :reviewer))
    (on, off) = (publish(ann, rita, "manual: lamp on"), publish(ann, rita, "manual: lamp off"))
    expect mark(rita, on, off).text_at("error") == "both_released"
    expect send_back(rita, off).status() == 200
    expect mark(rita, off, off).status() == 400 and mark(rita, off, "unknown").status() == 404
    expect mark(ann, on, off).status() == 403 and mark(log_in("boss"), on, off).status() == 403
    expect mark(rita, on, off).status() == 204
  })
}

test "of a mark and two approvals at the same time, the last is refused" {
  with_server(() => {
    (ann, rita) = (sign_up("ann"), hire("rita", :reviewer))
    ids = [submit(ann, "manual: lamp on"), submit(ann, "manual: chime on")]
    seen = ids.map(id => report(rita, id))
    replies = simulate(only: [], () => tasks.map_index(3, i => {
      if i < 2 { accept(rita, seen[i]) } else { mark(rita, ids[0], ids[1]) }
    }))

    expect replies.count(reply => reply.status() == 409) == 1
    expect replies.count(reply => reply.status() is 200 | 204) == 2
  })
}
