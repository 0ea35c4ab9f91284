import ./samples { behavior }

// The hall spills these.
fn reaches(recipe: Str, catalog: [Str], spills: [Str] = []) -> Bool {
  layout = Layout([("hall", samples.room(spills)), ("attic", samples.room(["light hall"]))])
  reaches_sensitive_device(behavior(recipe), catalog.map(words => behavior(words)), layout)
}

test "any command to a lock or a heater is sensitive" {
  expect reaches("manual: " + each("door unlocked", "door locked", "heater on", "heater off"), [])
  expect not reaches("door unlocked: lamp on", [])
}

test "a chain runs through device states, temperature, light and motion" {
  catalog = [
    "temperature falls: door unlocked",
    "motion rises: cooler on",
    "light rises: vacuum on",
    "bell on: lamp on",
  ]

  expect reaches("manual: bell on", catalog)
  missing = catalog[each(0..4)]
  expect not reaches("manual: bell on", catalog.filter(words => words != missing))
}

test "an effect in the other direction, or another state, is no link" {
  expect not reaches("manual: lamp off", ["light rises: door unlocked", "lamp on: heater on"])
}

test "no action triggers a recipe that runs by hand" {
  expect not reaches("manual: lamp on", ["manual: door unlocked"])
}

test "a chain is followed out of a loop, and a loop alone isn't sensitive" {
  blinking = ["light rises: lamp off", "light falls: lamp on"]
  expect not reaches("manual: lamp on", blinking)
  expect reaches("manual: lamp on", blinking + ["lamp off: heater on"])
}

test "an action sets off a trigger only if their places meet" {
  (done, heard) = (each("@den", "@hall", ""), each("@den", "@hall", ""))
  trigger = each("lamp on", "light rises")
  expect reaches("manual: lamp on{done}", ["{trigger}{heard}: door unlocked@attic"])
    == (done == heard or done == "" or heard == "")
}

test "an action with no room acts in every room, wherever its recipe was set off" {
  expect reaches("manual: lamp on@den", ["lamp on@den: bell on", "bell on@hall: heater on@hall"])
}

test "a spill carries one quantity, one way and one step, and no device's state" {
  unlock = "light rises@den: door unlocked"
  expect reaches("manual: lamp on@hall", [unlock], ["light den"])
  expect not reaches("manual: lamp on@hall", [unlock], ["motion den"])
  expect not reaches("manual: lamp on@den", ["light rises@hall: door unlocked"], ["light den"])
  expect not reaches("manual: lamp on@attic", [unlock], ["light den"])
  expect not reaches("manual: lamp on@hall", ["lamp on@den: door unlocked"], ["light den"])

  // A recipe in the hall can take it a step further.
  expect reaches("manual: lamp on@attic", ["light rises@hall: lamp on@hall", unlock], ["light den"])
}
