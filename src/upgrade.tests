// Starts the server on test/old_data, which was written by the last release that didn't save what a
// recipe was when it was marked or referred. It has the plain devices, the usual boss, erin, rita
// and ann, and erin@example.com. Ann's recipes, all with a manual trigger, are:
// - A, which was referred as `lamp on` with "Overheats", returned with "Too hot", and revised to
//   `fan on`.
// - B, `lamp off`, and D, `bell off`, which are both released.
// - M, which was marked incompatible with B as `fan off`, returned, and revised to `bell off`.
import json
import server/scenarios { anonymous, start }
import ./main
import ./scenes {
  ListedCopy, approve, copies_in, give_role, lift, log_in, publish, refusal, report, rewrite,
  status_of, submit,
}

with scenarios

const old_files = embed "../test/old_data/"

data Ids { a: Text, b: Text, d: Text, m: Text }

fn with_old_data(has_faults: Bool = false, scene: fn(Ids)) {
  paths = old_files.map(file => "data/{file.0}")
  files = List.filled_by(paths.size, at => (paths[at][..], old_files[at].1))
  scenarios.run(main.main, autostart: false, files: files, () => {
    scenarios.move_clock(scenarios.day)  // The data was written in a scene, on its first morning.
    if has_faults { simulate(() => start([])) } else { start([]) }

    // A simulation's first start may return before the server listens.
    expect scenarios.becomes_true(10s, () => anonymous().get("/healthz").end is :status(200))
    own = log_in("ann").get("/recipes")
    [a, b, d, m] = List.filled_by(4, at => own.text_at("items.{at}.id")) else panic("four")
    scene(Ids { a, b, d, m })
  })
}

test "an old referral counts as made on its recipe as it stood at the upgrade" {
  with_old_data(Ids { a, .. } => {
    (ann, rita) = (log_in("ann"), log_in("rita"))
    rewrite(ann, rita, a, "manual: bell on")
    if each(false, true) { start([]) }

    seen = report(rita, submit(ann, "manual: fan on"))
    expect seen.json_at("needs_engineer") == "true"
    expect copies_in(seen) == [ListedCopy { id: a, status: "referred", referrals: ["Overheats"] }]
    for words in ["manual: lamp on", "manual: bell on"] {
      expect report(rita, submit(ann, words)).json_at("needs_engineer") == "false"
    }
  })
}

test "so does an old mark, which takes nothing out of the catalog" {
  with_old_data(Ids { b, d, m, .. } => {
    (ann, rita) = (log_in("ann"), log_in("rita"))
    rewrite(ann, rita, m, "manual: bell on")
    if each(false, true) { start([]) }

    expect refusal(approve(rita, submit(ann, "manual: bell off"))) == "409 incompatible"
    for words in ["manual: fan off", "manual: bell on"] { _ = publish(ann, rita, words) }

    // The old revision had brought B and D under the mark. They stay, but can't go back in.
    expect [b, d].all(id => status_of(ann, id) == "released")
    expect report(rita, d).json_at("blocked_by") == json.encode([b])
    rewrite(ann, rita, d, "manual: bell off")
    expect refusal(approve(rita, d)) == "409 incompatible"

    expect lift(log_in("erin"), b, m).status() == 204
    expect approve(rita, d).status() == 200
  })
}

test "a report has the returns from before the upgrade" {
  with_old_data(
    Ids { a, .. } => expect report(log_in("rita"), a).json_at("returns") == `["Too hot"]`
  )
}

test "an old account that's named by an email address can be made staff" {
  with_old_data(_ => {
    expect give_role(log_in("boss"), "erin@example.com", :engineer).status() == 204
    expect log_in("erin@example.com").get("/queue").status() == 200
  })
}

test "whatever fails as the server starts, the old marks and referrals are kept" {
  with_old_data(has_faults: true, Ids { a, m, .. } => {
    (ann, rita) = (log_in("ann"), log_in("rita"))
    for id in [a, m] { rewrite(ann, rita, id, "manual: bell on") }
    expect refusal(approve(rita, submit(ann, "manual: fan on"))) == "403 needs_engineer"
    expect refusal(approve(rita, submit(ann, "manual: bell off"))) == "409 incompatible"
    expect approve(rita, submit(ann, "manual: fan off")).status() == 200
  })
}
