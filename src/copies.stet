// Recipes that are copies of each other, and so share what their reviewers decided.
part of state

// They're one recipe, or copies of each other.
pub spec fn State.are_alike(self, a: Str, b: Str) -> Bool {
  @recipes.contents().get(a) is some(first)
    and @recipes.contents().get(b) is some(second)
    and first.draft.is_like(second.draft)
}

// A mark covers these two, whether it's on them or on their copies.
pub spec fn State.are_incompatible(self, id: Str, other: Str) -> Bool {
  id != other and any a: Text, b: Text {
    @marks.row((a, b)) is not none and @are_alike(id, a) and @are_alike(b, other)
  }
}

proof fn a_mark_goes_both_ways(state: State) {
  claim if state.is_valid() {
    every a: Text, b: Text {
      if state.are_incompatible(a, b) { state.are_incompatible(b, a) }
    }
  }
}

// Whether a mark covers two recipes depends only on the marks and on how recipes are written.
proof fn only_drafts_and_marks_matter(before: State, after: State) {
  claim if (every id: Text {
    after.recipes.row(id)?.draft == before.recipes.row(id)?.draft
  }) and every key: (Text, Text) { after.marks.row(key) == before.marks.row(key) } {
    every a: Text, b: Text {
      after.are_incompatible(a, b) == before.are_incompatible(a, b)
    }
  } by {
    prove every a: Text, b: Text { after.are_alike(a, b) == before.are_alike(a, b) }
  }
}

// The recipe or a copy of it was ever referred.
pub spec fn State.is_under_referral(self, id: Str) -> Bool {
  any other: Text {
    @are_alike(id, other) and @recipes.contents().get(other)?.was_referred == true
  }
}

spec fn State.revises(self, before: State, id: Str) -> Bool {
  before.recipes.contents().get(id) is some(earlier)
    and @recipes.contents().get(id)?.draft != earlier.draft
}

// Referrals leave the recipe to the engineer, and marks keep it out of the catalog, just as they
// did.
spec fn State.holds_as_in(self, before: State, id: Str) -> Bool {
  @is_under_referral(id) == before.is_under_referral(id) and every other: Text {
    (@is_in_catalog(other) and @are_incompatible(id, other))
      == (before.is_in_catalog(other) and before.are_incompatible(id, other))
  }
}

// The recipe and its copies, in order of id.
pub fn State.alike(self, id: Str) -> List<Text> {
  claim every other: Text { result.has(other) == @are_alike(id, other) }

  recipe = @recipes.get(id) else return []
  key = recipe.draft.shape_key()
  prove every draft: Draft {
    if recipe.draft.is_like(draft) and draft.shape_key() returns theirs { key == theirs }
  } by {
    home.copies_share_a_key(recipe.draft, draft)
  }

  // The proof knows that copies share a key, but not that only copies do.
  ids = @recipes.all_with_key(it => it.shape, key).keys()
  ids.filter(other => @recipes.read(other, found => recipe.draft.matches(found.draft)) == true)
}

// These recipes and their copies, in order of id. Each group of copies is looked up just once.
fn State.with_copies(self, ids: [Text]) -> List<Text> {
  claim every other: Text {
    result.has(other) == any id in ids { @are_alike(id, other) }
  }

  var found = Set<Text>()
  for at, id in ids {
    invariant every other: Text {
      found.has(other) == any done in ids[..at] { @are_alike(done, other) }
    }

    if not found.has(id) { found.extend(@alike(id)) }
  }

  found.keys().sorted()
}

pub fn State.has_referral(self, id: Str) -> Bool {
  claim result == @is_under_referral(id)

  @alike(id).any(other => @was_referred(other))
}

// Those of these recipes that are under a referral. However many of them are copies of each other,
// their group is looked up at most twice.
pub fn State.with_referrals(self, ids: [Text]) -> Set<Text> {
  claim every id: Text { result.has(id) == (ids.has(id) and @is_under_referral(id)) }

  referred = @with_copies(ids).filter(other => @was_referred(other))
  Set.of(ids).intersection(Set.of(@with_copies(referred)))
}

pub fn State.marked_with(self, id: Str) -> List<Text> {
  claim every other: Text { result.has(other) == (@marks.row((id, other)) is not none) }

  @marks.all().under(id).keys().map(key => key.1)
}

// The recipes in the catalog that a mark pairs this one with.
pub fn State.blockers(self, id: Str) -> List<Text> {
  claim every other: Text {
    result.has(other) == (@are_incompatible(id, other) and @is_in_catalog(other))
  }

  claim result.is_empty()
    == every other: Text { not (@are_incompatible(id, other) and @is_in_catalog(other)) }

  marked = @alike(id).flat_map(a => @marked_with(a))
  prove every b: Text {
    marked.has(b) == any a: Text { @are_alike(id, a) and @marks.row((a, b)) is not none }
  }

  covered = @with_copies(marked)
  prove every other: Text {
    (other != id and covered.has(other)) == @are_incompatible(id, other)
  }

  covered.filter(other => other != id and @is_released(other))
}

// Two recipes in the catalog that a mark on `a` and `b` would cover, if there are any.
pub fn State.released_pair(self, a: Str, b: Str) -> (Text, Text)? {
  claim if result is some((first, second)) {
    first != second
      and @are_alike(a, first)
      and @are_alike(b, second)
      and @is_in_catalog(first)
      and @is_in_catalog(second)
  }

  claim every first: Text, second: Text {
    if first != second
        and @are_alike(a, first)
        and @are_alike(b, second)
        and @is_in_catalog(first)
        and @is_in_catalog(second) {
      result is not none
    }
  }

  firsts = @alike(a).filter(id => @is_released(id))
  seconds = @alike(b).filter(id => @is_released(id))
  for first in firsts {
    if seconds.first_where(id => id != first) is some(second) { return (first, second) }
  }

  none
}
