// What a mark or a referral covers once its recipe has been revised.
import json
import server/scenarios { TestClient, start }
import ./scenes {
  ListedCopy, accept, approve, copies_in, lift, mark, publish, refer, refusal, report, revise,
  rewrite, sign_up, submit, with_plain_devices,
}

with scenarios

test "a mark stays with its own recipe and with what that was, until it's lifted" {
  with_plain_devices((ann, rita, erin) => {
    bo = sign_up("bo")
    b = publish(ann, rita, "manual: lamp off")
    (a, f) = (submit(ann, "manual: lamp on"), submit(bo, "manual: fan on"))
    expect (if each(true, false) { mark(rita, a, b) } else { mark(rita, b, a) }).status() == 204
    rewrite(ann, rita, a, "manual: fan on")
    start([])

    c = submit(ann, "manual: lamp on")
    expect report(rita, c).json_at("blocked_by") == json.encode([b])
    expect copies_in(report(rita, c)) == [ListedCopy { id: a, status: "in_review", referrals: [] }]
    for id in [c, a] { expect refusal(approve(rita, id)) == "409 incompatible" }

    seen = report(rita, f)
    expect seen.json_at("blocked_by") == "[]" and copies_in(seen) == []
    expect accept(rita, seen).status() == 200

    expect lift(erin, a, b).status() == 204
    expect copies_in(report(rita, c)) == [] and approve(rita, c).status() == 200
  })
}

// A is referred as `lamp on`, and then revised to `fan on`. Bo's C and F are copies of those two.
fn refer_and_revise(ann: TestClient, bo: TestClient, rita: TestClient) -> (Text, Text, Text) {
  a = submit(ann, "manual: lamp on")
  expect refer(rita, a, "Overheats").status() == 200
  rewrite(ann, rita, a, "manual: fan on")
  (a, submit(bo, "manual: lamp on"), submit(bo, "manual: fan on"))
}

test "a referral stays with its own recipe and with what that was" {
  with_plain_devices((ann, rita, _) => {
    bo = sign_up("bo")
    (a, c, f) = refer_and_revise(ann, bo, rita)
    seen = report(rita, c)
    expect seen.json_at("needs_engineer") == "true" and seen.json_at("referrals") == "[]"
    expect copies_in(seen) == [ListedCopy { id: a, status: "referred", referrals: ["Overheats"] }]

    queue = rita.get("/queue")
    expect queue.text_at("items.0.id") == c and queue.json_at("items.0.needs_engineer") == "true"
    expect bo.get("/recipes/{c}").json_at("needs_engineer") == "false"
    for id in [c, a] { expect refusal(approve(rita, id)) == "403 needs_engineer" }

    uncovered = report(rita, f)
    expect uncovered.json_at("needs_engineer") == "false" and copies_in(uncovered) == []
    expect accept(rita, uncovered).status() == 200
  })
}

test "each referral is shown to just the copies that it covers, and outdates just their reports" {
  with_plain_devices((ann, rita, erin) => {
    (a, c, f) = refer_and_revise(ann, sign_up("bo"), rita)
    expect approve(erin, a).status() == 200
    (seen_c, seen_f) = (report(erin, c), report(erin, f))
    expect copies_in(seen_f) == [ListedCopy { id: a, status: "released", referrals: [] }]

    expect refer(rita, a, "Rattles").status() == 200
    expect report(erin, a).json_at("referrals") == `["Overheats","Rattles"]`
    for (id, note) in [(c, "Overheats"), (f, "Rattles")] {
      expect copies_in(report(erin, id))
        == [ListedCopy { id: a, status: "referred", referrals: [note] }]
    }

    expect accept(erin, seen_c).status() == 200
    expect refusal(accept(erin, seen_f)) == "409 report_changed"
  })
}

test "a mark that arrives after a revision is made on the new one" {
  with_plain_devices((ann, rita, _) => {
    (b, a) = (publish(ann, rita, "manual: lamp off"), submit(ann, "manual: lamp on"))
    expect rita.post("/recipes/{a}/return", `{"note":"No.","revision":null}`).status() == 200
    expect revise(ann, a, "manual: fan on").status() == 200
    expect mark(rita, a, b).status() == 204
    expect refusal(approve(rita, submit(ann, "manual: fan on"))) == "409 incompatible"
    expect approve(rita, submit(ann, "manual: lamp on")).status() == 200
  })
}
