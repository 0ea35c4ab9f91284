// Finds a recipe's copies, among the stored recipes and among the snapshots. Two recipes are copies
// when they have the same trigger and the same set of actions, whatever their rooms.
part of state

// The recipe is now a copy of this draft.
pub spec fn State.is_copy_of(self, id: Str, draft: Draft) -> Bool {
  @recipes.contents().get(id) is some(recipe) and draft.is_copy_of(recipe.draft)
}

// They're one recipe, or copies of each other.
pub spec fn State.are_copies(self, a: Str, b: Str) -> Bool {
  @recipes.contents().get(a) is some(first) and @is_copy_of(b, first.draft)
}

// The recipe is now a copy of the snapshot that has this key.
pub spec fn State.is_copy_of_snapshot(
  self,
  id: Str,
  snapshots: Snapshots,
  key: SnapshotKey,
) -> Bool {
  snapshots.contents().get(key) is some(snapshot) and @is_copy_of(id, snapshot.draft)
}

// The index key of the draft's copies. The proof knows that they share it, but not that only they
// do, so each row that it finds is compared too.
fn key_of(draft: Draft) -> Text {
  claim every other: Draft {
    if draft.is_copy_of(other) and other.shape_key() returns theirs { result == theirs }
  }

  key = draft.shape_key()
  prove every other: Draft {
    if draft.is_copy_of(other) and other.shape_key() returns theirs { key == theirs }
  } by {
    home.copies_share_a_key(draft, other)
  }

  key
}

// The recipes that are now copies of this draft, in order of id.
fn State.copies_of(self, draft: Draft) -> List<Text> {
  claim every id: Text { result.has(id) == @is_copy_of(id, draft) }

  ids = @recipes.all_with_key(it => it.shape, key_of(draft)).keys()
  ids.filter(id => @recipes.read(id, found => draft.matches(found.draft)) == true)
}

// The same for any of these drafts. Each group of copies is looked up just once.
fn State.copies_of_any(self, drafts: [Draft]) -> List<Text> {
  claim every id: Text {
    result.has(id) == any draft in drafts { @is_copy_of(id, draft) }
  }

  distinct = home.one_of_each(drafts)
  found = distinct.flat_map(draft => @copies_of(draft))
  prove every kept in distinct, id: Text {
    if @is_copy_of(id, kept) { found.has(id) }
  }

  prove every draft in drafts, id: Text {
    if @is_copy_of(id, draft) {
      any kept in distinct { @is_copy_of(id, kept) }
    }
  }

  found
}

// The recipe and its copies, in order of id.
pub fn State.recipe_and_copies(self, id: Str) -> List<Text> {
  claim every other: Text { result.has(other) == @are_copies(id, other) }

  @copies_of(@recipes.get(id)?.draft else return [])
}

// The keys of the snapshots that are copies of this draft, in order.
fn snapshots_matching(draft: Draft, snapshots: Snapshots) -> List<SnapshotKey> {
  claim every key: SnapshotKey {
    result.has(key) == (snapshots.row(key) is some(snapshot) and snapshot.draft.is_copy_of(draft))
  }

  keys = snapshots.all_with_key(it => it.shape, key_of(draft)).keys()
  keys.filter(key => snapshots.read(key, snapshot => snapshot.draft.matches(draft)) == true)
}

// The keys of the snapshots that the recipe is now a copy of, in order.
pub fn State.snapshots_copied_by(self, id: Str, snapshots: Snapshots) -> List<SnapshotKey> {
  claim every key: SnapshotKey { result.has(key) == @is_copy_of_snapshot(id, snapshots, key) }

  snapshots_matching(@recipes.get(id)?.draft else return [], snapshots)
}

// Each of these but `id`, once and in order.
pub fn others_among(ids: [Text], id: Str) -> List<Text> {
  claim every other: Text { result.has(other) == (other != id and ids.has(other)) }

  Set.of(ids).keys().filter(other => other != id).sorted()
}
