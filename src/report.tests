import server/saved_state
import ./access { Role }
import ./samples

// An approver may read a report before the server is upgraded, and approve it afterwards.
test "a fingerprint stays the same from one release to the next" {
  var state = State {}, tx = saved_state.fake_tx("rita", Moment.epoch(), Role.reviewer.rank)
  for id, device in samples.devices() { state.devices.insert(id, device) }
  state.rooms.insert("den", samples.room([]))
  state.rooms.insert("hall", samples.room(["temperature den"]))
  heat = samples.draft("temperature falls@den: heater on@den")
  state.recipes.insert("h", Recipe { author: "ann", draft: heat, status: :released })
  cool = Recipe { author: "ann", draft: samples.draft("manual: fan on@hall") }
  state.recipes.insert("a", Recipe { ..cool, status: :referred, was_referred: true })
  state.record_referral(edit tx, "a", "Too cold")
  state.recipes.insert("c", cool)

  seen = report_on(state, "c", cool)
  expect seen.warnings.map(warning => warning.kind) == [:sensitive_chain, :opposing_commands]
  expect seen.copies == [ReviewedCopy { id: "a", status: :referred, referrals: ["Too cold"] }]
  expect seen.fingerprint == "9020ad2b2d30ef2528e197ee053d213e82ee81ce9b68bdedcb917570d195c778"
}
