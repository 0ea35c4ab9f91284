// The stored data. The parts in state/ have the questions that are asked of it, and the rules that
// every change to it has to pass.
part state/chain_queries
part state/copies
part state/lookups
part state/marks
part state/recalls
part state/referrals
part state/rules
part state/stored_chains

import server/saved_state { Tx }
import server/store
import ./access { Person, Role }
import ./consent { Approval }
import ./home { Device, Draft, Effect, Event, Name, Place, Quantity, Room, Setting, Spill }
import ./layout { Layout }
import ./report
import ./tracing {
  Behavior, Chain, Command, along, causes, commands_lock_or_heater, has_sensitive_chain, is_chain,
  last,
}

// A recipe waits in `in_review` or `referred`. Those that are `released` make up the catalog.
pub type Status = in_review | referred | returned | released

// `was_referred` is for good, so that revising a recipe doesn't take it away from the engineer.
pub data Recipe {
  author: Text,
  draft: Draft,
  revision: Int = 1,
  status: Status = :in_review,
  was_referred: Bool = false,
}

pub fn Recipe.is_waiting(self) -> Bool { @status is :in_review | :referred }

// The status in which it waits for a decision.
pub fn Recipe.queue(self) -> Status {
  if @was_referred { :referred } else { :in_review }
}

pub data RecipeIndexes {
  author: store.Index<Text>,
  status: store.Index<Text>,
  shape: store.Index<Text>,
}

pub RecipeIndexes is store.Indexes<Text, Recipe> {
  fn add_keys(edit self, _id: Text, recipe: Recipe) {
    @author.add(recipe.author)
    @status.add(recipe.status.name)
    @shape.add(recipe.draft.shape_key())
  }
}

pub type Step =
  | submitted
  | revised
  | returned
  | referred
  | approved
  | marked
  | unmarked
  | recalled
  | gained_chain

// What the staff write on a return, a referral, an approval or a mark.
pub type Note = Text
  where not it.is_blank() and it.char_count() <= 2_000,
    "must be 1 to 2,000 characters, and not blank"

// One step in a recipe's history, which its author can read too.
pub data Entry { step: Step, by: Text, at: Moment, note: Text }

// Why two recipes may not both be in the catalog.
pub data Mark { by: Text, at: Moment, note: Text }

// A recipe as it stood when it was marked or referred.
pub data Snapshot { draft: Draft }

// The ids of two recipes.
pub type Pair = (Text, Text)

// The id of a recipe, and then that of an entry in its history. Later entries have later ids.
pub type EntryKey = (Text, Text)

// The Pair of a mark, or the EntryKey of a referral.
pub type SnapshotKey = (Text, Text)

// The id of the recipe that a key belongs to. For a Pair, that's its first.
pub fn recipe_of(key: SnapshotKey) -> Text { key.0 }

pub type Snapshots = store.Table<SnapshotKey, Snapshot, store.InMemory, SnapshotIndexes>

pub data SnapshotIndexes { shape: store.Index<Text> }

pub SnapshotIndexes is store.Indexes<SnapshotKey, Snapshot> {
  fn add_keys(edit self, _key: SnapshotKey, snapshot: Snapshot) {
    @shape.add(snapshot.draft.shape_key())
  }
}

pub type State {
  pub devices: store.Table<Text, Device> = store.Table(),
  pub rooms: store.Table<Text, Room> = store.Table(),
  pub recipes: store.Table<Text, Recipe, store.InMemory, RecipeIndexes> = store.Table(),
  pub history: store.Table<EntryKey, Entry> = store.Table(),
  pub marks: store.Table<Pair, Mark> = store.Table(),  // Each pair is here in both orders.
  pub marked_as: Snapshots = store.Table(),  // under the keys of `marks`
  pub referred_as: Snapshots = store.Table(),  // under the key of each referral in `history`

  // The approval that last released each recipe, so that the rules' proofs can see its fingerprint.
  pub approvals: store.Table<Text, ProofOnly<Approval>, store.Unsaved> = store.Table(),
}

pub State is store.Tables

pub const database = saved_state.Database<State>.new()

pub fn State.record(edit self, edit tx: Tx, id: Str, step: Step, note: Str = "") {
  @history.insert((id, tx.new_id()), Entry { step, by: tx.user_id, at: tx.now, note })
}

pub fn State.snapshot(self, id: Str) -> Snapshot {
  Snapshot { draft: @recipes.get(id)?.draft else panic("no recipe is ever removed") }
}
