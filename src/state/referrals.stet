// A referral leaves a recipe to the safety engineer. It covers that recipe through every revision,
// and any that's now a copy of it as it stood when it was referred.
part of state

// The recipe was ever referred, or is a copy of one as it was referred.
pub spec fn State.is_under_referral(self, id: Str) -> Bool {
  @recipes.contents().get(id)?.was_referred == true
    or any key: EntryKey { @is_copy_of_snapshot(id, @referred_as, key) }
}

// Adds the referral to the recipe's history, with a snapshot of the recipe.
pub fn State.record_referral(edit self, edit tx: Tx, id: Str, note: Str) {
  key: EntryKey = (id, tx.new_id())
  @history.insert(key, Entry { step: :referred, by: tx.user_id, at: tx.now, note })
  @referred_as.insert(key, @snapshot(id))
}

// The recipe itself was ever referred.
pub fn State.was_referred(self, id: Str) -> Bool { @recipes.get(id)?.was_referred == true }

// Some recipe was a copy of this draft when it was referred.
fn State.was_any_copy_referred(self, draft: Draft) -> Bool {
  claim every id: Text {
    if @is_copy_of(id, draft) {
      result == any key: EntryKey { @is_copy_of_snapshot(id, @referred_as, key) }
    }
  }

  keys = snapshots_matching(draft, @referred_as)
  prove every id: Text {
    if @is_copy_of(id, draft) and keys.size > 0 { @is_copy_of_snapshot(id, @referred_as, keys[0]) }
  }

  keys.size > 0
}

// By a referral of its own, or by that of a copy.
pub fn State.is_covered_by_referral(self, id: Str) -> Bool {
  claim result == @is_under_referral(id)

  @was_referred(id) or @snapshots_copied_by(id, @referred_as).size > 0
}

// The same for many recipes. However many of them are copies of each other,
// their referrals are looked up just once.
pub fn State.ids_covered_by_referral(self, ids: [Text]) -> Set<Text> {
  claim every id: Text { result.has(id) == (ids.has(id) and @is_under_referral(id)) }

  drafts = home.one_of_each(ids.filter_map(id => @recipes.get(id)?.draft))
  referred = drafts.filter(draft => @was_any_copy_referred(draft))
  covered = Set.of(@copies_of_any(referred))
  prove every id in ids {
    any draft in drafts { @is_copy_of(id, draft) } or @recipes.row(id) is none
  }

  Set.of(ids.filter(id => @was_referred(id) or covered.has(id)))
}
