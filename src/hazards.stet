// What the warnings have to say, in the terms of the spec. Only claims use these.
part of findings

pub spec fn warns_of(kind: WarningKind, found: [Warning]) -> Bool {
  any warning in found { warning.kind == kind }
}

// A warning of this kind names the recipe.
spec fn names(kind: WarningKind, recipe: Behavior, found: [Warning]) -> Bool {
  any warning in found { warning.kind == kind and warning.recipes.has(recipe.id) }
}

spec fn fight_over(subject: Subject, a: Command, b: Command, layout: Layout) -> Bool {
  (ours, theirs) = (a.setting, b.setting)
  match subject {
    :device(name) => ours.device == name
      and theirs.device == name
      and ours.state != theirs.state
      and meet(ours.room, theirs.room)
    :quantity(quantity) => (ours.device != theirs.device
        or (ours.state != theirs.state and not meet(ours.room, theirs.room)))
      and (any x in a.effects, y in b.effects {
        x.quantity == quantity and y.quantity == quantity and x.direction != y.direction
      })
      and any room: Name {
        layout.is_felt(quantity, ours.room, room) and layout.is_felt(quantity, theirs.room, room)
      }
  }
}

spec fn clash_over(subject: Subject, recipe: Behavior, other: Behavior, layout: Layout) -> Bool {
  any a in recipe.commands, b in other.commands { fight_over(subject, a, b, layout) }
}

spec fn clash(recipe: Behavior, other: Behavior, layout: Layout) -> Bool {
  any subject: Subject { clash_over(subject, recipe, other, layout) }
}
