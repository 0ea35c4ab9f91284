// A mark says that two recipes may not both be in the catalog. It has a side for each, which covers
// that recipe through every revision, and any that's now a copy of it as it stood then.
part of state

// The recipe is on `a`'s side of the mark on `a` and `b`.
spec fn State.is_on_side(self, id: Str, a: Text, b: Text) -> Bool {
  (id == a and @marks.contents().get((a, b)) is not none)
    or @is_copy_of_snapshot(id, @marked_as, (a, b))
}

// A mark has one of these two on each side.
pub spec fn State.are_incompatible(self, id: Str, other: Str) -> Bool {
  id != other and any a: Text, b: Text { @is_on_side(id, a, b) and @is_on_side(other, b, a) }
}

// Marks two recipes as they stand, and says so in their histories.
pub fn State.record_mark(edit self, edit tx: Tx, id: Str, other: Str, note: Str) {
  // The note may describe the other author's recipe, so it's kept out of the histories.
  mark = Mark { by: tx.user_id, at: tx.now, note }
  for (a, b) in [(id, other), (other, id)] {
    @marks.insert((a, b), mark)
    @marked_as.insert((a, b), @snapshot(a))
    @record(edit tx, a, :marked, "Incompatible with {b}.")
  }
}

// Removes the mark on two recipes, and says so in their histories.
pub fn State.lift_mark(edit self, edit tx: Tx, id: Str, other: Str) {
  for (a, b) in [(id, other), (other, id)] {
    @marks.remove((a, b))
    @marked_as.remove((a, b))
    @record(edit tx, a, :unmarked, "No longer incompatible with {b}.")
  }
}

// The recipes in the catalog that a mark pairs this one with, in order of id.
pub fn State.blockers(self, id: Str) -> List<Text> {
  claim every other: Text {
    result.has(other) == (@are_incompatible(id, other) and @is_in_catalog(other))
  }

  // This follows from the claim above, but `release_rules` asks `is_empty()`, and isn't proved
  // without it.
  claim result.is_empty()
    == every other: Text { not (@are_incompatible(id, other) and @is_in_catalog(other)) }

  // Each mark that covers this recipe is in `ours` with that side first, and in `theirs` with the
  // other side first.
  ours = @marks.all().under(id).keys() + @snapshots_copied_by(id, @marked_as)
  prove every a: Text, b: Text { ours.has((a, b)) == @is_on_side(id, a, b) }

  theirs = ours.map(((a, b)) => (b, a))
  marked = theirs.filter(pair => @marks.has(pair)).map(pair => recipe_of(pair))
  drafts = theirs.filter_map(pair => @marked_as.get(pair)?.draft)
  covered = marked + @copies_of_any(drafts)
  prove every other: Text {
    covered.has(other) == any (a, b) in ours { @is_on_side(other, b, a) }
  }

  prove every other: Text {
    (other != id and covered.has(other)) == @are_incompatible(id, other)
  }

  others_among(covered, id).filter(other => @is_released(other))
}

// Two recipes in the catalog that a new mark on `a` and `b` would cover, if there are any.
pub fn State.released_pair(self, a: Str, b: Str) -> Pair? {
  claim if result is some((first, second)) {
    first != second
      and @are_copies(a, first)
      and @are_copies(b, second)
      and @is_in_catalog(first)
      and @is_in_catalog(second)
  }

  claim every first: Text, second: Text {
    if first != second
        and @are_copies(a, first)
        and @are_copies(b, second)
        and @is_in_catalog(first)
        and @is_in_catalog(second) {
      result is not none
    }
  }

  firsts = @recipe_and_copies(a).filter(id => @is_released(id))
  seconds = @recipe_and_copies(b).filter(id => @is_released(id))
  for first in firsts {
    if seconds.first_where(id => id != first) is some(second) { return (first, second) }
  }

  none
}
