// Decides whether an approval releases a recipe.
//
// An approval quotes the fingerprint of the report that its approver read. The report is made again
// in the change that releases the recipe, and changes run one at a time. So a recipe that was
// released in the meantime is either of no concern, or changes the fingerprint. A referral in
// the meantime always changes it, if it covers the recipe.
import error
import ./access { Person, Role }
import ./consent { Approval }
import ./report { Report, report_on }
import ./state { Recipe, State, a_harmless_recipe_adds_no_chain }

pub type Refusal = wrong_status | own_recipe | incompatible | report_changed | needs_engineer

// Returns why this approval can't release the recipe, or none if it can.
pub fn why_refused(
  approver: Person,
  recipe: Recipe,
  current: Report,
  fingerprint: Str,
) -> Refusal? {
  claim (result is none)
    == (recipe.status is :in_review | :referred
      and recipe.author != approver.id
      and current.blocked_by.is_empty()
      and fingerprint == current.fingerprint
      and (approver.rank == Role.engineer.rank or not current.needs_engineer))

  if not recipe.is_waiting() { return :wrong_status }
  if approver.wrote(recipe) { return :own_recipe }
  if not current.blocked_by.is_empty() { return :incompatible }
  if fingerprint != current.fingerprint { return :report_changed }
  if current.needs_engineer and not approver.may(:approve_sensitive) { return :needs_engineer }
  none
}

fn Refusal.to_error(self) -> error.Error {
  match self {
    :wrong_status => error.conflict("it isn't waiting for a decision", code: "wrong_status")
    :own_recipe => error.forbidden("nobody approves their own recipe", code: "own_recipe")
    :incompatible =>
      error.conflict("it's marked incompatible with a recipe in the catalog", code: "incompatible")
    :report_changed =>
      error.conflict("that isn't the current report, so read it again", code: "report_changed")
    :needs_engineer =>
      error.forbidden("only the safety engineer can approve this recipe", code: "needs_engineer")
  }
}

// `gained_chains` has the recipes in the catalog that it gave their first chain to a lock or
// heater.
pub data Released { recipe: Recipe, gained_chains: List<Text> }

// Puts the recipe in the catalog.
pub fn release(edit state: State, approver: Person, id: Str, sent: Approval) -> Released {
  claim if succeeds {
    (old state).recipes.row(id) is some(recipe)
      and recipe.author != approver.id
      and (approver.rank == Role.reviewer.rank or approver.rank == Role.engineer.rank)
      and sent.fingerprint == report_on(old state, id, recipe).fingerprint
      and state.recipes.row(id) == Recipe { ..recipe, status: :released }
  }

  // A reviewer never releases a recipe that a referral covers, or one that has a chain to a lock or
  // heater.
  claim if succeeds and approver.rank != Role.engineer.rank {
    not (old state).is_under_referral(id) and not (old state).has_chain(id)
  }

  // Nor does a reviewer's approval give such a chain to a recipe that's already in the catalog.
  claim if succeeds and approver.rank != Role.engineer.rank { state.adds_no_chain_to(old state) }

  claim if succeeds {
    every other: Text {
      not ((old state).are_incompatible(id, other) and (old state).is_released(other))
    }
  }

  claim if succeeds {
    every other: Text {
      result.gained_chains.has(other) == state.gives_chain(old state, other)
    }
  }

  // An approval that meets all of that is accepted, and any other changes nothing.
  claim if (old state).recipes.row(id) is some(recipe)
      and approver.may(:review)
      and why_refused(approver, recipe, report_on(old state, id, recipe), sent.fingerprint)
        is none {
    succeeds
  }

  claim if fails { identical(state, old state) }
  claim state.recipes.differs_only_at((old state).recipes, id)

  var recipe = approver.recipe_to_review(state, id)
  current = report_on(state, id, recipe)
  if why_refused(approver, recipe, current, sent.fingerprint) is some(why) { fail why.to_error() }
  before = copy state
  recipe.status = :released
  state.recipes.put(id, recipe)
  state.approvals.put(id, proof_only(sent))

  // Only a recipe that has a chain can give one, so most approvals needn't search again.
  proof a_harmless_recipe_adds_no_chain(old state, state)
  gained_chains = if current.needs_engineer { state.gained_chains(before) } else { [] }
  Released { recipe, gained_chains }
}
