// Reads the stored rows, and puts them in the form that tracing takes.
part of state

pub fn State.knows(self, setting: Setting) -> Bool {
  @devices.get(setting.device) is some(device) and device.states.has(setting.state)
}

pub fn State.knows_place(self, place: Place) -> Bool { @rooms.has(place else return true) }

pub fn State.command(self, action: Setting) -> Command {
  claim result.setting == action
  claim @devices.row(action.device) is some(device)
    and result.kind == device.kind
    and device.states.get(action.state) == result.effects

  device = @devices.get(action.device) else panic("a recipe names only known devices")
  effects = device.states.get(action.state) else panic("a recipe names only known states")
  Command { setting: action, kind: device.kind, effects }
}

pub fn State.behavior(self, id: Str, draft: Draft) -> Behavior {
  claim result.id == id and result.trigger == draft.trigger
  claim result.commands == draft.actions.map(action => @command(action))
  claim if @recipes.row(id)?.draft == draft { @describes(result) }

  Behavior { id, trigger: draft.trigger, commands: draft.actions.map(action => @command(action)) }
}

pub fn State.layout(self) -> Layout {
  claim every from: Name, quantity: Quantity, to: Name {
    result.spills(from, quantity, to) == @spills(from, quantity, to)
  }

  claim @has_layout(result)

  Layout(@rooms.all().to_list())
}

pub fn State.is_released(self, id: Str) -> Bool { @recipes.get(id)?.status == :released }

// The note of each such step in the recipe's history, oldest first.
pub fn State.notes(self, id: Str, step: Step) -> List<Text> {
  claim every key: EntryKey {
    if recipe_of(key) == id and @history.row(key) is some(entry) and entry.step == step {
      result.has(entry.note)
    }
  }

  entries = @history.all().under(id).to_list()
  entries.filter(((_, entry)) => entry.step == step).map(((_, entry)) => entry.note)
}

// Each recipe in the catalog, after its id.
fn State.released(self) -> List<(Text, Recipe)> {
  claim every (id, recipe) in result { @recipes.row(id) == recipe and recipe.status is :released }
  claim every id: Text {
    if @recipes.row(id) is some(recipe) and recipe.status is :released { result.has((id, recipe)) }
  }

  @recipes.all_with_key(it => it.status, Status.released.name).to_list()
}

fn State.catalog(self) -> List<Behavior> {
  claim every recipe in result { @describes(recipe) and @is_in_catalog(recipe.id) }
  claim every id: Text {
    if @is_in_catalog(id) {
      any recipe in result { recipe.id == id }
    }
  }

  @released().map(((id, recipe)) => @behavior(id, recipe.draft))
}

// What the recipe with this id is checked against: every other recipe in the catalog.
pub fn State.catalog_without(self, id: Str) -> List<Behavior> {
  claim every other: Text {
    if other != id and @recipes.row(other) is some(recipe) and recipe.status is :released {
      result.has(@behavior(other, recipe.draft))
    }
  }

  // Nothing else is in it, and each entry has the stored trigger and the stored effects.
  claim every other in result {
    other.id != id
      and @recipes.row(other.id) is some(recipe)
      and recipe.status is :released
      and other == @behavior(other.id, recipe.draft)
  }

  claim every at, other in result {
    every earlier in 0..at { result[earlier].id != other.id }
  }

  claim @is_catalog_without(id, result)

  others = @released().filter(((other, _)) => other != id)
  others.map(((other, recipe)) => @behavior(other, recipe.draft))
}
