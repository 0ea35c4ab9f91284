// A recipe as its author and the staff are shown it, and whether it needs the engineer.
import json { Json }
import ./access { Person, Role }
import ./home { Draft }
import ./report
import ./state { Recipe, State, Status }

// Only a read of a waiting recipe has `needs_engineer`, which `with_needs` fills in.
pub data RecipeView is Json {
  id: Text,
  author: Text,
  status: Status,
  needs_engineer: Bool? = none,
  revision: Int,
  recipe: Draft,
}

pub fn view(id: Str, recipe: Recipe) -> RecipeView {
  RecipeView {
    id,
    author: recipe.author,
    status: recipe.status,
    revision: recipe.revision,
    recipe: recipe.draft,
  }
}

// The item is a stored recipe, with the `needs_engineer` that this reader should see.
pub spec fn is_shown_to(reader: Person, state: State, item: RecipeView) -> Bool {
  is_staff = reader.rank == Role.reviewer.rank or reader.rank == Role.engineer.rank
  state.recipes.contents().get(item.id) is some(recipe)
    and item.status == recipe.status
    and match item.needs_engineer {
      none => recipe.status is :returned | :released
      some(needs) => recipe.status is :in_review | :referred
        and needs
          == (state.has_chain(item.id)
            or recipe.was_referred
            or (is_staff and state.is_under_referral(item.id)))
    }
}

// What the staff see is what the report says.
pub proof fn the_staff_see_the_report(reader: Person, state: State, item: RecipeView) {
  require is_shown_to(reader, state, item) and reader.may(:review)
  claim if item.needs_engineer is some(needs) and state.recipes.row(item.id) is some(recipe) {
    if report.report_on(state, item.id, recipe) returns current { needs == current.needs_engineer }
  }
}

// Nobody is told that a recipe with a chain to a lock or heater doesn't need the engineer.
pub proof fn no_chain_is_denied(reader: Person, state: State, item: RecipeView) {
  require is_shown_to(reader, state, item) and state.has_chain(item.id)
  claim item.needs_engineer != false
}

// Says of each waiting recipe whether it needs the engineer. It may trace the whole catalog.
pub fn with_needs(state: State, reader: Person, items: [RecipeView]) -> List<RecipeView> {
  claim result.size == items.size and every at, item in result {
    item == RecipeView { ..items[at], needs_engineer: item.needs_engineer }
  }

  claim every at, item in items {
    if state.recipes.row(item.id) is some(recipe) and item == view(item.id, recipe) {
      is_shown_to(reader, state, result[at])
    }
  }

  waiting = items.filter(item => item.status is :in_review | :referred).map(item => item.id)

  // Customers are told nothing of copies, so for them only the recipe's own referral counts.
  referred = if reader.may(:review) {
    state.ids_covered_by_referral(waiting)
  } else {
    Set.of(waiting.filter(id => state.was_referred(id)))
  }

  to_trace = waiting.filter(id => not referred.has(id))
  chained = if to_trace.is_empty() { Set<Text>() } else { state.ids_with_chains(to_trace) }
  items.map(item => {
    if item.status is :returned | :released { return item }
    RecipeView { ..item, needs_engineer: referred.has(item.id) or chained.has(item.id) }
  })
}
