// Proves that asking for a recipe by its id tells an outsider nothing about someone else's
// unreleased one, not even that it exists. Nothing calls this code.
import error
import ./access { Person, Role }
import ./catalog { Published }
import ./paging { Listing, Wanted }
import ./recipes { EntryView }
import ./state { Recipe, State, only_the_catalog_is_traced }
import ./views { RecipeView }

// Each way for a customer to ask for a recipe by its id. Add a case for each new one. `to_revise`
// is the lookup that `PUT /recipes/:id` begins with.
pub type Ask = recipe | history(Wanted) | catalog_entry | to_revise

type Outcome =
  | recipe(RecipeView)
  | history(Listing<EntryView>)
  | catalog_entry(Published)
  | to_revise(Recipe)
  | refused(error.Error)

fn answer(state: State, asker: Person, ask: Ask, id: Str) -> Outcome {
  match ask {
    :recipe => :recipe(recipes.recipe_for(state, asker, id))
    :history(wanted) => :history(recipes.history_for(state, asker, id, wanted))
    :catalog_entry => :catalog_entry(catalog.entry(state, id))
    :to_revise => :to_revise(asker.own_recipe(state, id))
  }
}

fn outcome_of(state: State, asker: Person, ask: Ask, id: Str) -> Outcome {
  answer(state, asker, ask, id) catch refusal { :refused(refusal) }
}

// The answer or the refusal is the same with the hidden recipe as without it.
pub fn a_hidden_recipe_changes_no_answer(
  edit state: State,
  asker: Person,
  ask: Ask,
  asked_id: Str,
  hidden_id: Str,
) -> ProofOnly<Bool> fails nothing {
  claim result

  // This doesn't ask access.stet, or a mistake there would change the rule along with the code.
  hidden = state.recipes.get(hidden_id) else return proof_only(true)
  is_staff = asker.rank == Role.reviewer.rank or asker.rank == Role.engineer.rank
  if is_staff or hidden.author == asker.id or hidden.status is :released { return proof_only(true) }

  with_it = outcome_of(state, asker, ask, asked_id)
  state.recipes.remove(hidden_id)
  proof if asked_id != hidden_id {
    only_the_catalog_is_traced(old state, state, asked_id, hidden_id)
    only_the_catalog_is_traced(state, old state, asked_id, hidden_id)
  }

  without_it = outcome_of(state, asker, ask, asked_id)
  proof_only(identical(with_it, without_it))
}
