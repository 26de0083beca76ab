// The saved batches. They belong to no connection, so they outlast both a reconnection and a
// restart.
import server/saved_state
import server/store
import ./name { Name }
import ./progress { Action, Progress, Reading, Temper }
import ./recipe { Recipe, Recipes, Seconds, Segment }
import ./refusal { Refusal }

const max_batches = 100_000

// A batch has its own copy of its recipe, so that an edit to the file can't move its limit.
data Batch { recipe_name: Name, recipe: Recipe, progress: Progress }

// What a machine is told after a reading.
pub data Answer { action: Action, segment: Segment, temper: Temper, is_late: Bool }

pub type State { batches: store.Table<Name, Batch> = store.Table(max_rows: max_batches) }

pub State is store.Tables

pub State is saved_state.Stored {
  fn rules(_before: State, _after: State, edit _tx: saved_state.Tx) {}
}

pub const database = saved_state.Database<State>.new()

// Starts a batch, unless there's one of that name already. Returns its highest timestamp so far.
pub fn State.open(edit self, name: Name, recipe_name: Name, recipes: Recipes) -> Seconds? {
  if @batches.get(name) is some(batch) {
    if batch.recipe_name != recipe_name { fail Refusal.wrong_recipe }
    return batch.progress.latest
  }

  recipe = recipes.get(recipe_name) else fail Refusal.unknown_recipe
  if @batches.size() >= max_batches { fail Refusal.too_many }
  @batches.insert(name, Batch { recipe_name, recipe, progress: Progress.new() })
  none
}

pub fn State.record(edit self, name: Name, reading: Reading) -> Answer {
  batch = @batches.get(name) else fail Refusal.no_batch
  next = batch.progress.after(batch.recipe, reading)
  @batches.put(name, Batch { ..batch, progress: next })
  Answer {
    action: progress.action_toward(batch.recipe.target(next.segment), reading.celsius),
    segment: next.segment,
    temper: next.temper,
    is_late: batch.progress.is_late(reading),
  }
}

// A later batch of the same name starts from the beginning, so this can't put one in temper.
pub fn State.end(edit self, name: Name) { @batches.remove(name) }
