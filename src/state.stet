// The stored data, and the rules that every change to it has to pass.
import server/saved_state { Tx }
import server/store
import ./home { Draft }

pub data Recipe { author: Text, draft: Draft }

pub data RecipeIndexes { author: store.Index<Text> }

pub RecipeIndexes is store.Indexes<Text, Recipe> {
  fn add_keys(edit self, _id: Text, recipe: Recipe) { @author.add(recipe.author) }
}

pub type State {
  pub recipes: store.Table<Text, Recipe, store.InMemory, RecipeIndexes> = store.Table(),
}

pub State is store.Tables

pub const database = saved_state.Database<State>.new()

pub State is saved_state.Stored {
  keeps_members = true

  fn rules(before: State, after: State, edit tx: Tx) {
    // A new table won't compile until it's listed here.
    State { recipes } = after

    by_its_author = recipes.all_changes(before.recipes, (_, was, now) => match (was, now) {
      (none, some(added)) => added.author == tx.user_id
      (some(earlier), some(later)) => later.author == earlier.author
        and (later.draft == earlier.draft or later.author == tx.user_id)
      (_, none) => false
    })

    tx.guard_rule("only its author writes a recipe, and nobody removes it", by_its_author)
  }
}
