// The saved batches. They belong to no connection, so they outlast both a reconnection and a
// restart.
import server/saved_state
import server/store
import ./name { Name }
import ./recipe { Recipe, Recipes }
import ./refusal { Refusal }

const max_batches = 100_000

// A batch has its own copy of its recipe, so that an edit to the file can't move its limit.
data Batch { recipe_name: Name, recipe: Recipe }

pub type State { batches: store.Table<Name, Batch> = store.Table(max_rows: max_batches) }

pub State is store.Tables

pub State is saved_state.Stored {
  fn rules(_before: State, _after: State, edit _tx: saved_state.Tx) {}
}

pub const database = saved_state.Database<State>.new()

// Starts a batch, unless there's one of that name already.
pub fn State.open(edit self, name: Name, recipe_name: Name, recipes: Recipes) {
  if @batches.get(name) is some(batch) {
    if batch.recipe_name != recipe_name { fail Refusal.wrong_recipe }
    return
  }

  recipe = recipes.get(recipe_name) else fail Refusal.unknown_recipe
  if @batches.size() >= max_batches { fail Refusal.too_many }
  @batches.insert(name, Batch { recipe_name, recipe })
}
