// What a reviewer is told about a recipe, and the fingerprint that an approval has to quote.
import codec
import json { Json }
import sha256
import ./findings { Link, Warning, warns_of }
import ./home { Name }
import ./layout { Layout }
import ./state { EntryKey, Pair, Recipe, State, Status, others_among, recipe_of, the_search_agrees }
import ./tracing { Behavior, has_sensitive_chain }

// Another recipe that's a released copy, or was a copy when it was marked or referred. `referrals`
// has the notes of just those referrals.
pub data ReviewedCopy { id: Text, status: Status, referrals: List<Text> }

pub data Report is Json {
  id: Text,
  revision: Int,
  fingerprint: Text,
  needs_engineer: Bool,
  referrals: List<Text>,
  returns: List<Text>,
  blocked_by: List<Text>,
  copies: List<ReviewedCopy>,
  links: List<Link>,
  warnings: List<Warning>,
}

pub fn report_on(state: State, id: Str, recipe: Recipe) -> Report {
  claim result.needs_engineer
    == (state.is_under_referral(id)
      or has_sensitive_chain(
        state.behavior(id, recipe.draft),
        state.catalog_without(id),
        state.layout(),
      ))
  claim if state.recipes.row(id) == recipe {
    warns_of(:sensitive_chain, result.warnings) == state.has_chain(id)
  }

  // The warnings and `needs_engineer` are worked out separately, and always agree.
  claim result.needs_engineer
    == (state.is_under_referral(id) or warns_of(:sensitive_chain, result.warnings))

  claim result.warnings == findings.warnings(
    state.behavior(id, recipe.draft),
    state.catalog_without(id),
    state.layout(),
  )

  claim result.referrals == state.notes(id, :referred)
  claim result.returns == state.notes(id, :returned)
  claim result.blocked_by == state.blockers(id)
  claim result.copies == reviewed_copies(state, id)

  // What's hashed is a text from which the revision, referrals and warnings can be read back.
  claim result.fingerprint == codec.hex(
    sha256.sha256(
      Fingerprinted {
        revision: recipe.revision,
        referrals: result.referrals,
        referred_copies: referred_among(result.copies),
        behavior: state.behavior(id, recipe.draft),
        also_in: spills_of(state.behavior(id, recipe.draft), state.layout()),
        warnings: result.warnings,
      }.encoded()
    )
  )

  (behavior, catalog) = (state.behavior(id, recipe.draft), state.catalog_without(id))
  layout = state.layout()
  proof if state.recipes.row(id) == recipe { the_search_agrees(state, behavior, catalog, layout) }
  copies = reviewed_copies(state, id)
  agreed = Fingerprinted {
    revision: recipe.revision,
    referrals: state.notes(id, :referred),
    referred_copies: referred_among(copies),
    behavior,
    also_in: spills_of(behavior, layout),
    warnings: findings.warnings(behavior, catalog, layout),
  }

  Report {
    id,
    revision: recipe.revision,
    fingerprint: agreed.fingerprint(),
    needs_engineer: state.is_covered_by_referral(id)
      or tracing.reaches_sensitive_device(behavior, catalog, layout),
    referrals: take agreed.referrals,
    returns: state.notes(id, :returned),
    blocked_by: state.blockers(id),
    copies,
    links: findings.direct_links(behavior, catalog, layout),
    warnings: take agreed.warnings,
  }
}

fn reviewed_copies(state: State, id: Str) -> List<ReviewedCopy> {
  claim every key: EntryKey {
    if recipe_of(key) != id
        and state.is_copy_of_snapshot(id, state.referred_as, key)
        and state.history.row(key) is some(entry) {
      any listed in result {
        listed.id == recipe_of(key) and listed.referrals.has(entry.note)
      }
    }
  }

  referred: List<EntryKey> = state.snapshots_copied_by(id, state.referred_as)
  marked: List<Pair> = state.snapshots_copied_by(id, state.marked_as)
  released = state.recipe_and_copies(id).filter(other => state.is_released(other))
  others = others_among(
    released + marked.map(pair => recipe_of(pair)) + referred.map(key => recipe_of(key)),
    id,
  )
  prove every key in referred { recipe_of(key) == id or others.has(recipe_of(key)) }

  referrals_of = referred.group_by(key => recipe_of(key))
  prove every key in referred {
    referrals_of.get(recipe_of(key)) is some(keys) and keys.has(key)
  }

  others.map(other => reviewed_copy(state, other, referrals_of.get(other) else []))
}

fn reviewed_copy(state: State, id: Str, referrals: [EntryKey]) -> ReviewedCopy {
  claim result.id == id and every key in referrals {
    state.history.row(key) is some(entry) and result.referrals.has(entry.note)
  }

  status = state.recipes.get(id)?.status else panic("no recipe is ever removed")
  notes = referrals.map(key => state.history.get(key)?.note else panic("history is only added to"))
  ReviewedCopy { id, status, referrals: notes }
}

// The id and the notes of each copy with a referral that covers the recipe.
fn referred_among(copies: [ReviewedCopy]) -> List<(Text, List<Text>)> {
  claim every listed in copies {
    listed.referrals.is_empty() or result.has((listed.id, listed.referrals))
  }

  copies.filter(listed => listed.referrals.size > 0).map(listed => (listed.id, listed.referrals))
}

// For each of the recipe's events, the rooms that it spills to.
fn spills_of(behavior: Behavior, layout: Layout) -> List<List<Name>> {
  behavior.events().map(event => layout.also_in(event))
}

// What an approver agrees to. It leaves out links that are part of no warning, and all but the
// referrals of copies, so that two approvals get in each other's way only when there's something
// new to judge. It needn't have the returns, since a returned recipe comes back as a new revision.
data Fingerprinted is Json {
  revision: Int,
  referrals: List<Text>,
  referred_copies: List<(Text, List<Text>)>,
  behavior: Behavior,
  also_in: List<List<Name>>,
  warnings: List<Warning>,
}

fn Fingerprinted.fingerprint(self) -> Text { codec.hex(sha256.sha256(@encoded())) }

fn Fingerprinted.encoded(self) -> Text {
  claim json.try_decode<Fingerprinted>(result) == self

  json.encode(self)
}
