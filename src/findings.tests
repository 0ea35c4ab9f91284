import ./samples { behavior, event, no_rooms }

// Each recipe's id is its words.
fn warning(kind: WarningKind, recipe: Str, catalog: [Str]) -> Warning? {
  warnings(behavior(recipe), catalog.map(words => behavior(words)), no_rooms())
    .first_where(it => it.kind == kind)
}

fn link(words: Str, causes: [(Str, Str)], triggers: [Str]) -> Link {
  caused_by = causes.map(((recipe, action)) => {
    setting = samples.setting(action)
    Cause { device: setting.device, state: setting.state, recipes: [recipe] }
  })

  Link { event: event(words), caused_by, triggers: triggers.map(id => Text(id)) }
}

test "a chain names its recipes and links, and leaves out a branch that goes nowhere" {
  (first, second, third) =
    ("manual: lamp on", "light rises: vacuum on", "motion rises: door unlocked")
  expect warning(:sensitive_chain, first, [third, "lamp on: bell on", second]) == Warning {
    kind: :sensitive_chain,
    message: "This recipe could control a lock or heater: door.",
    recipes: [first, second, third],
    links: [
      link("light rises", [(first, "lamp on")], [second]),
      link("motion rises", [(second, "vacuum on")], [third]),
      link("door unlocked", [(third, "door unlocked")], []),
    ],
    shortest: some([first, second, third]),
  }
}

test "a longer way to the same lock is named too" {
  (first, direct) = ("manual: lamp on", "lamp on: door unlocked")
  found = warning(:sensitive_chain, first, ["light rises: bell on", "bell on: door locked", direct])
  expect found is some(chain)
    and chain.recipes.size == 4
    and chain.shortest == some([first, direct])
}

test "a sensitive recipe's report names those that would gain control through it" {
  (far, near, last) = ("manual: lamp on", "light rises: vacuum on", "motion rises: door unlocked")
  expect warning(:indirect_control, last, [far, "manual: bell on", near])?.recipes
    == some([last, far, near])
  expect warning(:indirect_control, near, [far]) is none
}

test "a recipe can loop by itself" {
  recipe = "light rises: lamp on, lamp on"
  expect warning(:possible_loop, recipe, []) is some(found)
    and found.links == [link("light rises", [(recipe, "lamp on")], [recipe])]
    and found.shortest == some([recipe, recipe])
}

test "two recipes loop through the temperature, and one that only starts them isn't in the loop" {
  (warm, cool) = ("temperature falls: heater on", "temperature rises: cooler on")
  expect warning(:possible_loop, warm, [cool, "manual: cooler on"])?.recipes == some([warm, cool])
  expect warning(:possible_loop, "manual: cooler on", [warm, cool]) is none
}

test "two states of one device oppose each other, in one warning" {
  (on, off) = ("manual: lamp on, bell on", "door locked: lamp off")
  expect warnings(behavior(on), [behavior("manual: lamp on"), behavior(off)], no_rooms()) == [
    Warning {
      kind: :opposing_commands,
      message: "These commands put lamp in different states.",
      recipes: [on, off],
      links: [link("lamp on", [(on, "lamp on")], []), link("lamp off", [(off, "lamp off")], [])],
    },
  ]
}

test "two devices oppose each other through their effects" {
  (cool, warm) = ("manual: cooler on", "manual: heater on")
  expect warning(:opposing_commands, cool, [warm, "manual: heater off"])?.links == some([
    link("temperature falls", [(cool, "cooler on")], []),
    link("temperature rises", [(warm, "heater on")], []),
  ])
}

test "a recipe can oppose itself" {
  recipe = "manual: bell on, bell off"
  expect warning(:opposing_commands, recipe, [])?.recipes == some([recipe])
}

test "recipes that take the same action share a line of a link" {
  (a, b) = ("light rises: lamp on", "lamp on: lamp on")
  expect warning(:possible_loop, a, [b]) is some(found)
    and found.links[0].caused_by == [Cause { device: "lamp", state: "on", recipes: [a, b] }]
}

// The messages of the warnings about two actions, when the den and the hall spill these.
fn fights(ours: Str, theirs: Str, den: [Str] = [], hall: [Str] = []) -> List<Text> {
  layout = Layout([("den", samples.room(den)), ("hall", samples.room(hall))])
  warnings(behavior("manual: {ours}"), [behavior("manual: {theirs}")], layout).map(it => it.message)
}

test "opposite effects fight if they're felt in one room, even one that neither action is in" {
  over_light: List<Text> = ["These commands have opposite effects on light."]
  expect fights("lamp on@den", "lamp off@hall", ["light hall"]) == over_light
  expect fights("lamp on@den", "lamp off@hall", ["light attic"], ["light attic"]) == over_light
  expect fights("lamp on@den", "lamp off@hall", ["light attic"], ["motion attic"]) == []
  expect fights("lamp on@den", "lamp off@attic", ["light hall"], ["light attic"]) == []
}
