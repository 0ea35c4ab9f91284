// A new description of a device or a room *outdates* a recipe if it changes what that recipe's
// actions do, or where they're felt. A released one is then *recalled*, and goes back for review.
part of state

// The released recipes whose actions would be traced differently if this device were `later`.
pub fn State.outdated_by_device(self, name: Str, earlier: Device, later: Device) -> List<Text> {
  claim every id: Text {
    result.has(id)
      == (@recipes.row(id) is some(recipe)
        and recipe.status is :released
        and recipe.draft.is_outdated_by_device(name, earlier, later))
  }

  @released_ids_where(draft => draft.is_outdated_by_device(name, earlier, later))
}

// The released recipes whose effects would be felt elsewhere if this room were `later`.
pub fn State.outdated_by_room(self, name: Str, earlier: Room, later: Room) -> List<Text> {
  claim every id: Text {
    result.has(id) == (@is_in_catalog(id) and @is_outdated_by_room(id, name, earlier, later))
  }

  changed = earlier.changes_in(later)
  prove every id: Text {
    @is_outdated_by_room(id, name, earlier, later)
      == (@recipes.row(id) is some(recipe) and @has_effect_on(recipe.draft, name, changed))
  }

  @released_ids_where(draft => @affects(draft, name, changed))
}

fn State.released_ids_where(self, is_wanted: fn(Draft) -> Bool) -> List<Text> {
  claim every id: Text {
    result.has(id)
      == (@recipes.row(id) is some(recipe)
        and recipe.status is :released
        and is_wanted(recipe.draft))
  }

  @released().filter(((_, recipe)) => is_wanted(recipe.draft)).map(((id, _)) => id)
}

// One of its actions names the room, and has an effect on one of the quantities.
spec fn State.has_effect_on(self, draft: Draft, name: Str, quantities: [Quantity]) -> Bool {
  any action in draft.actions, effect: Effect {
    action.room is some(room)
      and room == name
      and @has_effect(action, effect)
      and quantities.has(effect.quantity)
  }
}

// One of its actions names the room, and has an effect that `later` spills to other rooms.
pub spec fn State.is_outdated_by_room(
  self,
  id: Str,
  name: Str,
  earlier: Room,
  later: Room,
) -> Bool {
  @recipes.contents().get(id) is some(recipe)
    and any action in recipe.draft.actions, effect: Effect, spill: Spill {
      action.room is some(room)
        and room == name
        and @has_effect(action, effect)
        and spill.quantity == effect.quantity
        and earlier.spills.has(spill) != later.spills.has(spill)
    }
}

fn State.affects(self, draft: Draft, room: Str, quantities: [Quantity]) -> Bool {
  claim result == @has_effect_on(draft, room, quantities)

  draft.actions.any(action => {
    action.room is some(name)
      and name == room
      and @command(action).effects.any(effect => quantities.has(effect.quantity))
  })
}

// These recipes have gone back for review, and no other has changed.
pub spec fn State.recalls_just(self, before: State, ids: [Text]) -> Bool {
  every id: Text {
    @recipes.row(id)
      == if ids.has(id) and before.recipes.row(id) is some(recipe) {
        some(Recipe { ..recipe, status: recipe.queue() })
      } else {
        before.recipes.row(id)
      }
  }
}

// Sends these recipes back for review.
pub fn State.recall(edit self, ids: [Text]) {
  claim @recalls_just(old self, ids)

  for id in ids {
    was_found = @recipes.update(id, recipe => recipe.status = recipe.queue())
    if not was_found { panic("it was just listed") }
  }
}
