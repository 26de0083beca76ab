// Saving a batch's readings, and working out each one's answer.
part of state

// What a machine is told after a reading.
pub data Answer { action: Action, segment: Segment, temper: Temper, is_late: Bool }

// Saves `batch` under its name, as it is after the reading.
fn State.record(edit self, name: Name, batch: Batch, reading: Reading) -> Answer {
  proved require @batches.has(name)

  // A reading moves its own batch by one step, and no other batch.
  claim succeeds
  claim @batches.get(name)
    == Batch { ..batch, progress: batch.progress.after(batch.recipe, reading) }
  claim every other: Name {
    if other != name { @batches.get(other) == (old @batches).get(other) }
  }

  // The answer describes the batch as it's saved, and steers toward that segment's band and aim.
  claim if succeeds and @batches.get(name) is some(saved) {
    target = progress.target_of(saved.recipe, saved.progress.segment)
    is_under_aim = target.aim is some(aim) and aim - reading.celsius > 0.1
    is_over_aim = target.aim is some(aim) and reading.celsius - aim > 0.1
    result.segment == saved.progress.segment
      and result.temper == saved.progress.temper
      and (result.action is :heat) == (reading.celsius < target.low or is_under_aim)
      and (result.action is :cool) == (reading.celsius > target.high or is_over_aim)
  }

  claim if succeeds {
    result.is_late == (batch.progress.latest is some(at) and reading.at <= at)
  }

  // Whatever the aim, a machine is never left outside the band, or pushed out from one of its ends.
  claim if succeeds and @batches.get(name) is some(saved) {
    band = progress.target_of(saved.recipe, result.segment)
    match result.action {
      :heat => reading.celsius < band.high
      :cool => reading.celsius > band.low
      :hold => band.low <= reading.celsius <= band.high
    }
  }

  next = batch.progress.after(batch.recipe, reading)
  @batches.put(name, Batch { ..batch, progress: next })
  Answer {
    action: action_toward(batch.recipe.target(next.segment), reading.celsius),
    segment: next.segment,
    temper: next.temper,
    is_late: batch.progress.is_late(reading),
  }
}

// Records a reading. If an unsaved one counts against the batch, that's recorded first.
pub fn State.record_with_unsaved(
  edit self,
  id: BatchId,
  reading: Reading,
  pending: Pending,
) -> Answer {
  // A reading for a batch that has ended doesn't reach a later one of that name.
  spec name = id.name
  spec found = (old self).find(id)
  claim succeeds == (found is not none)
  claim if found is none { @batches.get(name) == (old @batches).get(name) }
  claim if succeeds and found is some(before) {
    caught_up = if pending.waiting(before.progress, before.recipe) is some(waiting)
        and (waiting.at != reading.at
          or waiting.celsius != reading.celsius
          or waiting.clock_has_stopped != reading.clock_has_stopped) {
      before.progress.after(before.recipe, waiting)
    } else {
      before.progress
    }

    @batches.get(name) == Batch { ..before, progress: caught_up.after(before.recipe, reading) }
      and last State.record(
        _,
        name,
        Batch { ..before, progress: caught_up },
        reading,
      ) returned result
  }

  claim every other: Name {
    if other != name { @batches.get(other) == (old @batches).get(other) }
  }

  // An overshoot counts even if it wasn't saved at the time, whatever reading comes next.
  claim if succeeds and found is some(before) and pending.extremes is some(unsaved) {
    if before.progress.segment is :rewarm and unsaved.hottest.celsius > before.recipe.limit {
      result.temper is :lost_overshoot
    }
  }

  // So does a stopped clock, which the machine can't show again once it has reconnected.
  claim if succeeds and found is some(before) and pending.first_stopped is some(stopped) {
    if before.progress.segment is not :melt and before.progress.is_late(stopped) {
      result.temper is :lost_gap | :lost_overshoot
    }
  }

  // So does leaving the band: none of the holding time before this reading counts.
  claim if found is some(before)
      and @batches.get(name) is some(saved)
      and pending.extremes is some(unsaved) {
    band = progress.target_of(before.recipe, before.progress.segment)
    if unsaved.coolest.celsius < band.low or unsaved.hottest.celsius > band.high {
      (was, now) = (before.progress, saved.progress)
      has_ended_segment = match was.segment {
        :melt => now.segment is not :melt
        :cool => now.segment is :rewarm
        :rewarm => now.temper is :in_temper and was.temper is not :in_temper
      }

      (now.held_since is none or now.held_since == reading.at)
        and (band.hold_seconds == 0 or not has_ended_segment)
    }
  }

  // And so do age and cold time.
  claim if found is some(before) and @batches.get(name) is some(saved) {
    allows_for_wear(before, pending.latest_wearing, saved.progress)
  }

  batch = @find(id) else fail Refusal.no_batch
  caught_up = pending.catch_up(batch.progress, batch.recipe, next: reading)
  @record(id.name, Batch { ..batch, progress: caught_up }, reading)
}

// If the batch is still in temper, the unsaved reading isn't too old, and its cold time has
// counted.
spec fn allows_for_wear(saved: Batch, wearing: Reading?, now: Progress) -> Bool {
  (recipe, was) = (saved.recipe, saved.progress)
  (some(reading), some(latest)) = (wearing, was.latest) else return true
  if was.temper is not :in_temper or now.temper is not :in_temper or reading.at <= latest {
    return true
  }

  is_too_old = was.tempered_at is some(at)
    and recipe.working_seconds is some(allowed)
    and reading.at - at > allowed
  is_cold = recipe.floor is some(floor) and reading.celsius < floor
  has_counted = now.cold_time - was.cold_time >= reading.at - latest
  not is_too_old and (not is_cold or (has_counted and now.cold_time <= recipe.cold_seconds))
}

// Records a reading only if it's an overshoot, and returns whether it was.
pub fn State.record_overshoot(edit self, id: BatchId, reading: Reading) -> Bool {
  // It never reaches a later batch of that name, or any other batch.
  spec found = (old self).find(id)
  spec is_overshoot =
    found is some(was) and was.progress.segment is :rewarm and reading.celsius > was.recipe.limit
  claim succeeds and result == is_overshoot
  claim if is_overshoot and found is some(was) {
    @batches.get(id.name) == Batch { ..was, progress: was.progress.after(was.recipe, reading) }
  }

  claim every other: Name {
    if other != id.name or not is_overshoot { @batches.get(other) == (old @batches).get(other) }
  }

  batch = @find(id) else return false
  if not batch.progress.is_overshot_by(batch.recipe, reading) { return false }
  _ = @record(id.name, batch, reading)
  true
}
