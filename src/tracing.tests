import ./samples { behavior }

fn reaches(recipe: Str, catalog: [Str]) -> Bool {
  reaches_sensitive_device(behavior(recipe), catalog.map(words => behavior(words)))
}

test "any command to a lock or a heater is sensitive" {
  expect reaches("manual: " + each("door unlocked", "door locked", "heater on", "heater off"), [])
  expect not reaches("door unlocked: lamp on", [])
}

test "a chain runs through device states, temperature, light and motion" {
  catalog = [
    "temperature falls: door unlocked",
    "motion rises: cooler on",
    "light rises: vacuum on",
    "chime on: lamp on",
  ]

  expect reaches("manual: chime on", catalog)
  missing = catalog[each(0..4)]
  expect not reaches("manual: chime on", catalog.filter(words => words != missing))
}

test "an effect in the other direction, or another state, is no link" {
  expect not reaches("manual: lamp off", ["light rises: door unlocked", "lamp on: heater on"])
}

test "no action triggers a recipe that runs by hand" {
  expect not reaches("manual: lamp on", ["manual: door unlocked"])
}

test "a chain is followed out of a loop, and a loop alone isn't sensitive" {
  blinking = ["light rises: lamp off", "light falls: lamp on"]
  expect not reaches("manual: lamp on", blinking)
  expect reaches("manual: lamp on", blinking + ["lamp off: heater on"])
}
