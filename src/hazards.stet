// What the warnings have to say, in the terms of the spec. Only claims use these.
part of report

pub spec fn warns_of(kind: WarningKind, found: [Warning]) -> Bool {
  any warning in found { warning.kind == kind }
}

// A warning of this kind names the recipe.
spec fn names(kind: WarningKind, recipe: Behavior, found: [Warning]) -> Bool {
  any warning in found { warning.kind == kind and warning.recipes.has(recipe.id) }
}

spec fn fight_over(subject: Subject, a: Command, b: Command) -> Bool {
  match subject {
    :device(name) =>
      a.setting.device == name and b.setting.device == name and a.setting.state != b.setting.state
    :quantity(quantity) => a.setting.device != b.setting.device
      and any x in a.effects, y in b.effects {
        x.quantity == quantity and y.quantity == quantity and x.direction != y.direction
      }
  }
}

spec fn clash_over(subject: Subject, recipe: Behavior, other: Behavior) -> Bool {
  any a in recipe.commands, b in other.commands { fight_over(subject, a, b) }
}

spec fn clash(recipe: Behavior, other: Behavior) -> Bool {
  any subject: Subject { clash_over(subject, recipe, other) }
}
