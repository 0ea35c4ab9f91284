// Starts the server on test/old_data, which was written by the last release that didn't save what a
// recipe was when it was marked or referred. It has the plain devices, the usual boss, erin, rita
// and ann, and erin@example.com. Ann's recipes, all with a manual trigger, are:
// - A, which was referred as `lamp on` with "Overheats", returned with "Too hot", and revised to
//   `fan on`.
// - B, `lamp off`, and D, `bell off`, which are both released.
// - M, which was marked incompatible with B as `fan off`, returned, and revised to `bell off`.
import json
import server/scenarios { start }
import ./main
import ./scenes { ListedCopy, approve, copies_in, log_in, refusal, report, rewrite, submit }

with scenarios

const old_files = embed "../test/old_data/"

data Ids { a: Text, b: Text, d: Text, m: Text }

fn with_old_data(scene: fn(Ids)) {
  paths = old_files.map(file => "data/{file.0}")
  files = List.filled_by(paths.size, at => (paths[at][..], old_files[at].1))
  scenarios.run(main.main, autostart: false, files: files, () => {
    scenarios.move_clock(scenarios.day)  // The data was written in a scene, on its first morning.
    start([])
    own = log_in("ann").get("/recipes")
    [a, b, d, m] = List.filled_by(4, at => own.text_at("items.{at}.id")) else panic("four")
    scene(Ids { a, b, d, m })
  })
}

test "an old referral counts as made on its recipe as it stood at the upgrade" {
  with_old_data(Ids { a, .. } => {
    (ann, rita) = (log_in("ann"), log_in("rita"))
    rewrite(ann, rita, a, "manual: bell on")
    if each(false, true) { start([]) }

    seen = report(rita, submit(ann, "manual: fan on"))
    expect seen.json_at("needs_engineer") == "true"
    expect copies_in(seen) == [ListedCopy { id: a, status: "referred", referrals: ["Overheats"] }]
    for words in ["manual: lamp on", "manual: bell on"] {
      expect report(rita, submit(ann, words)).json_at("needs_engineer") == "false"
    }
  })
}

test "so does an old mark, which takes nothing out of the catalog" {
  with_old_data(Ids { b, d, m, .. } => {
    (ann, rita) = (log_in("ann"), log_in("rita"))
    rewrite(ann, rita, m, "manual: bell on")
    if each(false, true) { start([]) }

    expect refusal(approve(rita, submit(ann, "manual: bell off"))) == "409 incompatible"
    for words in ["manual: fan off", "manual: bell on"] { _ = scenes.publish(ann, rita, words) }

    // The old revision had brought B and D under the mark. They stay, but can't go back in.
    expect [b, d].all(id => scenes.status_of(ann, id) == "released")
    expect report(rita, d).json_at("blocked_by") == json.encode([b])
    rewrite(ann, rita, d, "manual: bell off")
    expect refusal(approve(rita, d)) == "409 incompatible"

    expect log_in("erin").delete("/recipes/{b}/incompatible/{m}").status() == 204
    expect approve(rita, d).status() == 200
  })
}
