// Who may do what. Handlers and rules ask here, and don't test the caller themselves.
import error
import server/http
import server/saved_state { Tx }
import ./state { Recipe, State }

// `rank` is the number that's saved with a member. A higher one doesn't include the lower ones:
// the admin appoints the safety engineer, and can't stand in for them.
pub table Role | rank: Int {
  customer     | 0
  reviewer     | 1
  engineer     | 2
  admin        | 3
}

pub type Right = review | approve_sensitive | lift_mark | supply_effects | appoint

table has_right(role: Role, right: Right) -> Bool {
  :reviewer or :engineer | :review  => true
  :engineer              | :approve_sensitive or :lift_mark or :supply_effects => true
  :admin                 | :appoint => true
  _                      | _        => false
}

// Who is asking.
pub type Person { pub readonly id: Text, pub readonly rank: Int }

pub fn reader(caller: http.SignedIn<Text>) -> Person { Person { id: caller.id, rank: caller.role } }

// Who a change is made for, which a handler can't set.
pub fn writer(tx: Tx) -> Person { Person { id: tx.user_id, rank: tx.role } }

pub fn Person.may(self, right: Right) -> Bool {
  // The store's rules and the routes both call this, so the rules' proofs wouldn't see a mistake in
  // it.
  claim result == match right {
    :review => @rank == Role.reviewer.rank or @rank == Role.engineer.rank
    :approve_sensitive | :lift_mark | :supply_effects => @rank == Role.engineer.rank
    :appoint => @rank == Role.admin.rank
  }

  Role.all.any(role => role.rank == @rank and has_right(role, right))
}

pub fn Person.require_right(self, right: Right) {
  if not @may(right) {
    fail error.forbidden("your role can't do this", code: "not_allowed")
  }
}

// The id of the account that ADMIN_NAME named at this start, if there is one. It may not be an
// admin's, since naming an account that exists doesn't change its role.
pub data NamedAdmin { id: Text? }

// The named admin may change anyone's role but their own, so there's always an admin left.
pub fn Person.overrules(self, member_id: Str, named: NamedAdmin) -> Bool {
  @may(:appoint) and named.id == @id and member_id != @id
}

pub fn Person.wrote(self, recipe: Recipe) -> Bool { recipe.author == @id }

// A recipe that the person may not read gets 404, as if it didn't exist.
pub fn Person.recipe(self, state: State, id: Str) -> Recipe {
  claim succeeds
    == (state.recipes.row(id) is some(found)
      and (found.author == @id or @rank == Role.reviewer.rank or @rank == Role.engineer.rank))
  claim if succeeds { state.recipes.row(id) == result }

  recipe = error.found(state.recipes.get(id))
  if not @wrote(recipe) and not @may(:review) { fail error.not_found() }
  recipe
}

pub fn Person.own_recipe(self, state: State, id: Str) -> Recipe {
  recipe = @recipe(state, id)
  if not @wrote(recipe) {
    fail error.forbidden("only its author can do this", code: "not_allowed")
  }

  recipe
}

pub fn Person.recipe_to_review(self, state: State, id: Str) -> Recipe {
  @require_right(:review)
  @recipe(state, id)
}
