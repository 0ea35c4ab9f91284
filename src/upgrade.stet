// Brings data from an earlier release up to date, before the server takes any request.
import server/rules
import ./state { database, EntryKey, recipe_of }

// One change may write 64 MiB, and a snapshot takes at most about 10 KB.
const batch_size = 1_000

// Marks and referrals were once saved without snapshots. Each counts as made on its recipe as it
// stands now. If this is cut short, the next start does the rest.
pub fn add_missing_snapshots() {
  saved = database.state()
  marks = saved.marks.all().keys().filter(key => not saved.marked_as.has(key))
  var referrals = List<EntryKey>()
  for row in saved.history.all() {
    if row.value().step is :referred and not saved.referred_as.has(row.key()) {
      referrals.push(row.key())
    }
  }

  for batch in marks.chunks(batch_size) {
    database.change(
      rules.no_caller(),
      (state, _) => for key in batch {
        if not state.marks.has(key) { panic("it was just listed") }
        state.marked_as.insert(key, state.snapshot(recipe_of(key)))
      },
    )
  }

  for batch in referrals.chunks(batch_size) {
    database.change(
      rules.no_caller(),
      (state, _) => for key in batch {
        if state.history.get(key)?.step != :referred { panic("it was just listed") }
        state.referred_as.insert(key, state.snapshot(recipe_of(key)))
      },
    )
  }
}
