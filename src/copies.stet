// Recipes that are copies of each other, and so share what their reviewers decided.
part of state

// They're one recipe, or copies of each other.
pub spec fn State.are_alike(self, a: Str, b: Str) -> Bool {
  @recipes.contents().get(a) is some(first)
    and @recipes.contents().get(b) is some(second)
    and first.draft.is_like(second.draft)
}

// A mark covers these two, whether it's on them or on their copies.
pub spec fn State.are_incompatible(self, id: Str, other: Str) -> Bool {
  id != other and any a: Text, b: Text {
    @marks.row((a, b)) is not none and @are_alike(id, a) and @are_alike(b, other)
  }
}
