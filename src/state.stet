// The saved batches, and how they're opened and ended. They belong to no connection, so they
// outlast both a reconnection and a restart.
part state_looking, state_recording, state_rules

import server/saved_state
import server/store
import ./name { BatchId, Name }
import ./progress { Progress, Reading, Temper }
import ./recipe { Recipe, Recipes, Seconds, Segment }
import ./refusal { Refusal }
import ./status { Status }
import ./steering { Action, action_toward }
import ./unsaved { Pending }

const max_batches = 100_000

// A batch has its own copy of its recipe, so that an edit to the file can't move its limit.
// Those that were saved without a serial number have 0, which no new batch gets.
data Batch { recipe_name: Name, recipe: Recipe, progress: Progress, serial: Int = 0 }

// What BATCH finds. `latest` is the batch's highest timestamp so far.
pub data Opened { id: BatchId, latest: Seconds? }

pub type State {
  batches: store.Table<Name, Batch> = store.Table(max_rows: max_batches),
  last_serial: Int = 0,
}

pub State is store.Tables

pub const database = saved_state.Database<State>.new()

// Returns none if the batch has ended, even if a later one has its name.
fn State.find(self, id: BatchId) -> Batch? {
  claim result
    == (if @batches.get(id.name)?.serial == id.serial { @batches.get(id.name) } else { none })

  batch = try @batches.get(id.name)
  if batch.serial == id.serial { batch } else { none }
}

// Starts a batch, unless there's one of that name already.
pub fn State.open(edit self, name: Name, recipe_name: Name, recipes: Recipes) -> Opened {
  // Naming a batch again changes nothing about it, and a new one starts from the beginning.
  claim if (old @batches).has(name) { @batches.get(name) == (old @batches).get(name) }
  claim if not (old @batches).has(name) and @batches.get(name) is some(batch) {
    batch.progress == Progress.new()
      and batch.recipe_name == recipe_name
      and recipes.get(recipe_name) == batch.recipe
      and old @last_serial < batch.serial <= @last_serial
  }

  claim old @last_serial <= @last_serial
  claim every other: Name {
    if other != name { @batches.get(other) == (old @batches).get(other) }
  }

  // A machine can always go back to its batch, and is told where to carry on from. A new batch
  // needs only a known recipe and a free place.
  claim succeeds == (@batches.get(name)?.recipe_name == recipe_name)
  claim if succeeds { result.latest == (old @batches).get(name)?.progress.latest }
  claim if succeeds {
    result.id.name == name and @batches.get(name)?.serial == result.id.serial
  }

  claim if not (old @batches).has(name) {
    succeeds == (recipes.has(recipe_name) and (old @batches).size() < 100_000)
  }

  if @batches.get(name) is some(batch) {
    if batch.recipe_name != recipe_name { fail Refusal.wrong_recipe }
    return Opened { id: BatchId { name, serial: batch.serial }, latest: batch.progress.latest }
  }

  recipe = recipes.get(recipe_name) else fail Refusal.unknown_recipe
  if @batches.size() >= max_batches { fail Refusal.too_many }
  @last_serial += 1
  @batches.insert(name, Batch {
    recipe_name,
    recipe,
    progress: Progress.new(),
    serial: @last_serial,
  })

  Opened { id: BatchId { name, serial: @last_serial }, latest: none }
}

// A later batch of the same name starts from the beginning, so this can't put one in temper.
pub fn State.end(edit self, id: BatchId) {
  claim if (old self).find(id) is not none { not @batches.has(id.name) }
  claim every other: Name {
    if other != id.name or (old self).find(id) is none {
      @batches.get(other) == (old @batches).get(other)
    }
  }

  if @find(id) is not none { @batches.remove(id.name) }
}
