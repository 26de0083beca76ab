// The saved batches. They belong to no connection, so they outlast both a reconnection and a
// restart.
import server/saved_state
import server/store
import ./name { BatchId, Name }
import ./progress { Progress, Reading, Temper }
import ./recipe { Recipe, Recipes, Seconds, Segment }
import ./refusal { Refusal }
import ./status { Status }
import ./steering { Action, action_toward }
import ./unsaved { Pending }

const max_batches = 100_000
const max_listed = 20

// A batch has its own copy of its recipe, so that an edit to the file can't move its limit.
// Those that were saved without a serial number have 0, which no new batch gets.
data Batch { recipe_name: Name, recipe: Recipe, progress: Progress, serial: Int = 0 }

// What BATCH finds. `latest` is the batch's highest timestamp so far.
pub data Opened { id: BatchId, latest: Seconds? }

// What a machine is told after a reading.
pub data Answer { action: Action, segment: Segment, temper: Temper, is_late: Bool }

pub type State {
  batches: store.Table<Name, Batch> = store.Table(max_rows: max_batches),
  last_serial: Int = 0,
}

pub State is store.Tables

pub State is saved_state.Stored {
  // These hold for every change, including those of requests that are added later.
  fn rules(before: State, after: State, edit tx: saved_state.Tx) {
    starts_afresh = after.batches.all_changes(
      before.batches,
      (_, was, now) => was is not none
        or now is not some(batch)
        or batch.progress == Progress.new(),
    )
    kept_starts_afresh = tx.keeps_rule("a new batch starts from the beginning", starts_afresh)
    proved require kept_starts_afresh

    kept_recipe = tx.keeps_rule("a batch keeps its recipe", all_edits(before, after, keeps_recipe))
    proved require kept_recipe

    has_own_serials = before.last_serial <= after.last_serial
      and after.batches.all_changes(before.batches, (_, was, now) => match (was, now) {
        (none, some(batch)) => before.last_serial < batch.serial <= after.last_serial
        (some(old_batch), some(batch)) => batch.serial == old_batch.serial
        else => true
      })

    kept_serials = tx.keeps_rule("a batch has its own serial number", has_own_serials)
    proved require kept_serials

    kept_loss = tx.keeps_rule("a loss isn't cleared", all_edits(before, after, keeps_loss))
    proved require kept_loss

    // The readings aren't saved, so this rule can only be proved, and isn't checked as well.
    if not tx.skips_proof {
      proved require every name: Name {
        if before.batches.row(name) is some(was) and after.batches.row(name) is some(now) {
          moved_by_readings(was, now)
        }
      }
    }
  }
}

// Whether `rule` allows each change to a batch that's there both before and after.
inline fn all_edits(before: State, after: State, rule: fn(Batch, Batch) -> Bool) -> Bool {
  after.batches.all_changes(before.batches, (_, was, now) => match (was, now) {
    (some(old_batch), some(new_batch)) => rule(old_batch, new_batch)
    else => true
  })
}

fn keeps_recipe(was: Batch, now: Batch) -> Bool {
  now.recipe_name == was.recipe_name and now.recipe == was.recipe
}

// Temper takes a new reading. One change has two at most, so it can't run all three segments.
fn keeps_loss(was: Batch, now: Batch) -> Bool {
  match now.progress.temper {
    :not_yet => was.progress.temper is :not_yet
    :in_temper => was.progress.temper is :in_temper
      or (was.progress.segment is not :melt and now.progress.latest != was.progress.latest)
    :lost_overshoot | :lost_gap | :lost_cold | :lost_age => true
  }
}

// The batch is as it was, or one or two readings further on by its own recipe.
spec fn moved_by_readings(was: Batch, now: Batch) -> Bool {
  now.progress == was.progress or any first: Reading {
    next = was.progress.after(was.recipe, first)
    now.progress == next or any second: Reading { now.progress == next.after(was.recipe, second) }
  }
}

pub const database = saved_state.Database<State>.new()

// Returns none if the batch has ended, even if a later one has its name.
fn State.find(self, id: BatchId) -> Batch? {
  claim result
    == (if @batches.get(id.name)?.serial == id.serial { @batches.get(id.name) } else { none })

  batch = try @batches.get(id.name)
  if batch.serial == id.serial { batch } else { none }
}

// Starts a batch, unless there's one of that name already.
pub fn State.open(edit self, name: Name, recipe_name: Name, recipes: Recipes) -> Opened {
  // Naming a batch again changes nothing about it, and a new one starts from the beginning.
  claim if (old @batches).has(name) { @batches.get(name) == (old @batches).get(name) }
  claim if not (old @batches).has(name) and @batches.get(name) is some(batch) {
    batch.progress == Progress.new()
      and batch.recipe_name == recipe_name
      and recipes.get(recipe_name) == batch.recipe
      and old @last_serial < batch.serial <= @last_serial
  }

  claim old @last_serial <= @last_serial
  claim every other: Name {
    if other != name { @batches.get(other) == (old @batches).get(other) }
  }

  // A machine can always go back to its batch, and is told where to carry on from. A new batch
  // needs only a known recipe and a free place.
  claim succeeds == (@batches.get(name)?.recipe_name == recipe_name)
  claim if succeeds { result.latest == (old @batches).get(name)?.progress.latest }
  claim if succeeds {
    result.id.name == name and @batches.get(name)?.serial == result.id.serial
  }

  claim if not (old @batches).has(name) {
    succeeds == (recipes.has(recipe_name) and (old @batches).size() < 100_000)
  }

  if @batches.get(name) is some(batch) {
    if batch.recipe_name != recipe_name { fail Refusal.wrong_recipe }
    return Opened { id: BatchId { name, serial: batch.serial }, latest: batch.progress.latest }
  }

  recipe = recipes.get(recipe_name) else fail Refusal.unknown_recipe
  if @batches.size() >= max_batches { fail Refusal.too_many }
  @last_serial += 1
  @batches.insert(name, Batch {
    recipe_name,
    recipe,
    progress: Progress.new(),
    serial: @last_serial,
  })

  Opened { id: BatchId { name, serial: @last_serial }, latest: none }
}

// Saves `batch` under its name, as it is after the reading.
fn State.record(edit self, name: Name, batch: Batch, reading: Reading) -> Answer {
  proved require @batches.has(name)

  // A reading moves its own batch by one step, and no other batch.
  claim succeeds
  claim @batches.get(name)
    == Batch { ..batch, progress: batch.progress.after(batch.recipe, reading) }
  claim every other: Name {
    if other != name { @batches.get(other) == (old @batches).get(other) }
  }

  // The answer describes the batch as it's saved, and steers toward that segment's band and aim.
  claim if succeeds and @batches.get(name) is some(saved) {
    target = progress.target_of(saved.recipe, saved.progress.segment)
    is_under_aim = target.aim is some(aim) and aim - reading.celsius > 0.1
    is_over_aim = target.aim is some(aim) and reading.celsius - aim > 0.1
    result.segment == saved.progress.segment
      and result.temper == saved.progress.temper
      and (result.action is :heat) == (reading.celsius < target.low or is_under_aim)
      and (result.action is :cool) == (reading.celsius > target.high or is_over_aim)
  }

  claim if succeeds {
    result.is_late == (batch.progress.latest is some(at) and reading.at <= at)
  }

  // Whatever the aim, a machine is never left outside the band, or pushed out from one of its ends.
  claim if succeeds and @batches.get(name) is some(saved) {
    band = progress.target_of(saved.recipe, result.segment)
    match result.action {
      :heat => reading.celsius < band.high
      :cool => reading.celsius > band.low
      :hold => band.low <= reading.celsius <= band.high
    }
  }

  next = batch.progress.after(batch.recipe, reading)
  @batches.put(name, Batch { ..batch, progress: next })
  Answer {
    action: action_toward(batch.recipe.target(next.segment), reading.celsius),
    segment: next.segment,
    temper: next.temper,
    is_late: batch.progress.is_late(reading),
  }
}

pub fn State.is_worn_by(self, id: BatchId, reading: Reading) -> Bool {
  claim if @find(id) is some(saved) { result == saved.progress.is_worn_by(saved.recipe, reading) }

  @find(id) is some(batch) and batch.progress.is_worn_by(batch.recipe, reading)
}

pub fn State.is_overshot_by(self, id: BatchId, reading: Reading) -> Bool {
  @find(id) is some(batch) and batch.progress.is_overshot_by(batch.recipe, reading)
}

// Records a reading only if it's an overshoot, and returns whether it was.
pub fn State.record_overshoot(edit self, id: BatchId, reading: Reading) -> Bool {
  // It never reaches a later batch of that name, or any other batch.
  spec found = (old self).find(id)
  spec is_overshoot =
    found is some(was) and was.progress.segment is :rewarm and reading.celsius > was.recipe.limit
  claim succeeds and result == is_overshoot
  claim if is_overshoot and found is some(was) {
    @batches.get(id.name) == Batch { ..was, progress: was.progress.after(was.recipe, reading) }
  }

  claim every other: Name {
    if other != id.name or not is_overshoot { @batches.get(other) == (old @batches).get(other) }
  }

  batch = @find(id) else return false
  if not batch.progress.is_overshot_by(batch.recipe, reading) { return false }
  _ = @record(id.name, batch, reading)
  true
}

// Records a reading. If an unsaved one counts against the batch, that's recorded first.
pub fn State.record_with_unsaved(
  edit self,
  id: BatchId,
  reading: Reading,
  pending: Pending,
) -> Answer {
  // A reading for a batch that has ended doesn't reach a later one of that name.
  spec name = id.name
  spec found = (old self).find(id)
  claim succeeds == (found is not none)
  claim if found is none { @batches.get(name) == (old @batches).get(name) }
  claim if succeeds and found is some(before) {
    caught_up = if pending.waiting(before.progress, before.recipe) is some(waiting)
        and (waiting.at != reading.at
          or waiting.celsius != reading.celsius
          or waiting.clock_has_stopped != reading.clock_has_stopped) {
      before.progress.after(before.recipe, waiting)
    } else {
      before.progress
    }

    @batches.get(name) == Batch { ..before, progress: caught_up.after(before.recipe, reading) }
      and last State.record(
        _,
        name,
        Batch { ..before, progress: caught_up },
        reading,
      ) returned result
  }

  claim every other: Name {
    if other != name { @batches.get(other) == (old @batches).get(other) }
  }

  // An overshoot counts even if it wasn't saved at the time, whatever reading comes next.
  claim if succeeds and found is some(before) and pending.extremes is some(unsaved) {
    if before.progress.segment is :rewarm and unsaved.hottest.celsius > before.recipe.limit {
      result.temper is :lost_overshoot
    }
  }

  // So does a stopped clock, which the machine can't show again once it has reconnected.
  claim if succeeds and found is some(before) and pending.first_stopped is some(stopped) {
    if before.progress.segment is not :melt and before.progress.is_late(stopped) {
      result.temper is :lost_gap | :lost_overshoot
    }
  }

  // So does leaving the band: none of the holding time before this reading counts.
  claim if found is some(before)
      and @batches.get(name) is some(saved)
      and pending.extremes is some(unsaved) {
    band = progress.target_of(before.recipe, before.progress.segment)
    if unsaved.coolest.celsius < band.low or unsaved.hottest.celsius > band.high {
      (was, now) = (before.progress, saved.progress)
      has_ended_segment = match was.segment {
        :melt => now.segment is not :melt
        :cool => now.segment is :rewarm
        :rewarm => now.temper is :in_temper and was.temper is not :in_temper
      }

      (now.held_since is none or now.held_since == reading.at)
        and (band.hold_seconds == 0 or not has_ended_segment)
    }
  }

  // And so do age and cold time.
  claim if found is some(before) and @batches.get(name) is some(saved) {
    allows_for_wear(before, pending.latest_wearing, saved.progress)
  }

  batch = @find(id) else fail Refusal.no_batch
  caught_up = pending.catch_up(batch.progress, batch.recipe, next: reading)
  @record(id.name, Batch { ..batch, progress: caught_up }, reading)
}

// If the batch is still in temper, the unsaved reading isn't too old, and its cold time has
// counted.
spec fn allows_for_wear(saved: Batch, wearing: Reading?, now: Progress) -> Bool {
  (recipe, was) = (saved.recipe, saved.progress)
  (some(reading), some(latest)) = (wearing, was.latest) else return true
  if was.temper is not :in_temper or now.temper is not :in_temper or reading.at <= latest {
    return true
  }

  is_too_old = was.tempered_at is some(at)
    and recipe.working_seconds is some(allowed)
    and reading.at - at > allowed
  is_cold = recipe.floor is some(floor) and reading.celsius < floor
  has_counted = now.cold_time - was.cold_time >= reading.at - latest
  not is_too_old and (not is_cold or (has_counted and now.cold_time <= recipe.cold_seconds))
}

// A later batch of the same name starts from the beginning, so this can't put one in temper.
pub fn State.end(edit self, id: BatchId) {
  claim if (old self).find(id) is not none { not @batches.has(id.name) }
  claim every other: Name {
    if other != id.name or (old self).find(id) is none {
      @batches.get(other) == (old @batches).get(other)
    }
  }

  if @find(id) is not none { @batches.remove(id.name) }
}

pub fn State.id_of(self, name: Name) -> BatchId? {
  BatchId { name, serial: try @batches.get(name)?.serial }
}

// Shows the batch as it would be if the reading that's waiting had been saved.
pub fn State.status(self, id: BatchId, pending: Pending) -> Status {
  spec found = @find(id)
  claim succeeds == (found is not none)
  claim if succeeds and found is some(saved) {
    shown = match pending.waiting(saved.progress, saved.recipe) {
      some(waiting) => saved.progress.after(saved.recipe, waiting)
      none => saved.progress
    }

    result == Status(saved.recipe_name, saved.recipe, shown)
      and allows_for_wear(saved, pending.latest_wearing, result.progress)
  }

  // An overshoot counts whether it has been saved or not.
  claim if succeeds and result.progress.temper is :in_temper and found is some(saved) {
    not (pending.extremes is some(extremes) and extremes.hottest.celsius > saved.recipe.limit)
  }

  // A reading that isn't saved never puts a batch in temper.
  claim if succeeds and result.progress.temper is :in_temper {
    found?.progress.temper == Temper.in_temper
  }

  batch = @find(id) else fail Refusal.no_batch
  Status(batch.recipe_name, batch.recipe, pending.catch_up(batch.progress, batch.recipe))
}

// Returns the first names in byte order, or the first that come after `name`.
pub fn State.names_after(self, name: Name?) -> List<Name> {
  @batches.all().after(name).limit(max_listed).keys()
}
