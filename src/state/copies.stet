// Which recipes a mark or a referral covers: its own, through every revision, and those that are
// now copies of that one as it stood when the decision was made.
part of state

// The recipe is now a copy of this draft.
pub spec fn State.is_like(self, id: Str, draft: Draft) -> Bool {
  @recipes.contents().get(id) is some(recipe) and draft.is_like(recipe.draft)
}

// They're one recipe, or copies of each other.
pub spec fn State.are_alike(self, a: Str, b: Str) -> Bool {
  @recipes.contents().get(a) is some(first) and @is_like(b, first.draft)
}

// The recipe is now a copy of what this decision was made on.
pub spec fn State.was_judged_like(self, id: Str, judged: Snapshots, key: (Text, Text)) -> Bool {
  judged.contents().get(key) is some(snapshot) and @is_like(id, snapshot.draft)
}

// The recipe is on `a`'s side of the mark on `a` and `b`.
spec fn State.is_on_side(self, id: Str, a: Text, b: Text) -> Bool {
  (id == a and @marks.contents().get((a, b)) is not none)
    or @was_judged_like(id, @marked_as, (a, b))
}

// A mark has one of these two on each side.
pub spec fn State.are_incompatible(self, id: Str, other: Str) -> Bool {
  id != other and any a: Text, b: Text { @is_on_side(id, a, b) and @is_on_side(other, b, a) }
}

// The recipe was ever referred, or is a copy of one as it was referred.
pub spec fn State.is_under_referral(self, id: Str) -> Bool {
  @recipes.contents().get(id)?.was_referred == true
    or any key: (Text, Text) { @was_judged_like(id, @referred_as, key) }
}

spec fn State.revises(self, before: State, id: Str) -> Bool {
  before.recipes.contents().get(id) is some(earlier)
    and @recipes.contents().get(id)?.draft != earlier.draft
}

// Referrals leave the recipe to the engineer, and marks keep it out of the catalog, just as they
// did.
spec fn State.holds_as_in(self, before: State, id: Str) -> Bool {
  @is_under_referral(id) == before.is_under_referral(id) and every other: Text {
    (@is_in_catalog(other) and @are_incompatible(id, other))
      == (before.is_in_catalog(other) and before.are_incompatible(id, other))
  }
}

// The index key of the draft's copies. The proof knows that they share it, but not that only they
// do, so each row that it finds is compared too.
fn key_of(draft: Draft) -> Text {
  claim every other: Draft {
    if draft.is_like(other) and other.shape_key() returns theirs { result == theirs }
  }

  key = draft.shape_key()
  prove every other: Draft {
    if draft.is_like(other) and other.shape_key() returns theirs { key == theirs }
  } by {
    home.copies_share_a_key(draft, other)
  }

  key
}

// The recipes that are now copies of this draft, in order of id.
fn State.copies_of(self, draft: Draft) -> List<Text> {
  claim every id: Text { result.has(id) == @is_like(id, draft) }

  ids = @recipes.all_with_key(it => it.shape, key_of(draft)).keys()
  ids.filter(id => @recipes.read(id, found => draft.matches(found.draft)) == true)
}

// The same for any of these drafts. Each group of copies is looked up just once.
fn State.copies_of_any(self, drafts: [Draft]) -> List<Text> {
  claim every id: Text {
    result.has(id) == any draft in drafts { @is_like(id, draft) }
  }

  distinct = home.one_of_each(drafts)
  found = distinct.flat_map(draft => @copies_of(draft))
  prove every kept in distinct, id: Text {
    if @is_like(id, kept) { found.has(id) }
  }

  prove every draft in drafts, id: Text {
    if @is_like(id, draft) {
      any kept in distinct { @is_like(id, kept) }
    }
  }

  found
}

// The recipe and its copies, in order of id.
pub fn State.alike(self, id: Str) -> List<Text> {
  claim every other: Text { result.has(other) == @are_alike(id, other) }

  @copies_of(@recipes.get(id)?.draft else return [])
}

// The keys of the decisions that were made on a copy of this draft, in order.
fn decisions_on(draft: Draft, judged: Snapshots) -> List<(Text, Text)> {
  claim every key: (Text, Text) {
    result.has(key) == (judged.row(key) is some(snapshot) and snapshot.draft.is_like(draft))
  }

  keys = judged.all_with_key(it => it.shape, key_of(draft)).keys()
  keys.filter(key => judged.read(key, snapshot => snapshot.draft.matches(draft)) == true)
}

// The same for the recipe as it is now.
pub fn State.decisions_like(self, id: Str, judged: Snapshots) -> List<(Text, Text)> {
  claim every key: (Text, Text) { result.has(key) == @was_judged_like(id, judged, key) }

  decisions_on(@recipes.get(id)?.draft else return [], judged)
}

fn State.was_referred_like(self, draft: Draft) -> Bool {
  claim every id: Text {
    if @is_like(id, draft) {
      result == any key: (Text, Text) { @was_judged_like(id, @referred_as, key) }
    }
  }

  keys = decisions_on(draft, @referred_as)
  prove every id: Text {
    if @is_like(id, draft) and keys.size > 0 { @was_judged_like(id, @referred_as, keys[0]) }
  }

  keys.size > 0
}

pub fn State.has_referral(self, id: Str) -> Bool {
  claim result == @is_under_referral(id)

  @was_referred(id) or @decisions_like(id, @referred_as).size > 0
}

// Those of these recipes that are under a referral. However many of them are copies of each other,
// their referrals are looked up just once.
pub fn State.with_referrals(self, ids: [Text]) -> Set<Text> {
  claim every id: Text { result.has(id) == (ids.has(id) and @is_under_referral(id)) }

  drafts = home.one_of_each(ids.filter_map(id => @recipes.get(id)?.draft))
  referred = drafts.filter(draft => @was_referred_like(draft))
  covered = Set.of(@copies_of_any(referred))
  prove every id in ids {
    any draft in drafts { @is_like(id, draft) } or @recipes.row(id) is none
  }

  Set.of(ids.filter(id => @was_referred(id) or covered.has(id)))
}

// The recipes in the catalog that a mark pairs this one with, in order of id.
pub fn State.blockers(self, id: Str) -> List<Text> {
  claim every other: Text {
    result.has(other) == (@are_incompatible(id, other) and @is_in_catalog(other))
  }

  claim result.is_empty()
    == every other: Text { not (@are_incompatible(id, other) and @is_in_catalog(other)) }

  ours = @marks.all().under(id).keys() + @decisions_like(id, @marked_as)
  prove every a: Text, b: Text { ours.has((a, b)) == @is_on_side(id, a, b) }

  theirs = ours.map(key => (key.1, key.0))
  marked = theirs.filter(key => @marks.has(key)).map(key => key.0)
  drafts = theirs.filter_map(key => @marked_as.get(key)?.draft)
  covered = marked + @copies_of_any(drafts)
  prove every other: Text {
    covered.has(other) == any key in ours { @is_on_side(other, key.1, key.0) }
  }

  prove every other: Text {
    (other != id and covered.has(other)) == @are_incompatible(id, other)
  }

  others_among(covered, id).filter(other => @is_released(other))
}

// Each of these but `id`, once and in order.
pub fn others_among(ids: [Text], id: Str) -> List<Text> {
  claim every other: Text { result.has(other) == (other != id and ids.has(other)) }

  Set.of(ids).keys().filter(other => other != id).sorted()
}

// Two recipes in the catalog that a new mark on `a` and `b` would cover, if there are any.
pub fn State.released_pair(self, a: Str, b: Str) -> (Text, Text)? {
  claim if result is some((first, second)) {
    first != second
      and @are_alike(a, first)
      and @are_alike(b, second)
      and @is_in_catalog(first)
      and @is_in_catalog(second)
  }

  claim every first: Text, second: Text {
    if first != second
        and @are_alike(a, first)
        and @are_alike(b, second)
        and @is_in_catalog(first)
        and @is_in_catalog(second) {
      result is not none
    }
  }

  firsts = @alike(a).filter(id => @is_released(id))
  seconds = @alike(b).filter(id => @is_released(id))
  for first in firsts {
    if seconds.first_where(id => id != first) is some(second) { return (first, second) }
  }

  none
}
