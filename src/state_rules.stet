// What the store allows a change to do to the saved batches.
part of state

pub State is saved_state.Stored {
  // These hold for every change, including those of requests that are added later.
  fn rules(before: State, after: State, edit tx: saved_state.Tx) {
    starts_afresh = after.batches.all_changes(
      before.batches,
      (_, was, now) => was is not none
        or now is not some(batch)
        or batch.progress == Progress.new(),
    )
    kept_starts_afresh = tx.keeps_rule("a new batch starts from the beginning", starts_afresh)
    proved require kept_starts_afresh

    kept_recipe = tx.keeps_rule("a batch keeps its recipe", all_edits(before, after, keeps_recipe))
    proved require kept_recipe

    has_own_serials = before.last_serial <= after.last_serial
      and after.batches.all_changes(before.batches, (_, was, now) => match (was, now) {
        (none, some(batch)) => before.last_serial < batch.serial <= after.last_serial
        (some(old_batch), some(batch)) => batch.serial == old_batch.serial
        else => true
      })

    kept_serials = tx.keeps_rule("a batch has its own serial number", has_own_serials)
    proved require kept_serials

    kept_loss = tx.keeps_rule("a loss isn't cleared", all_edits(before, after, keeps_loss))
    proved require kept_loss

    // The readings aren't saved, so this rule can only be proved, and isn't checked as well.
    if not tx.skips_proof {
      proved require every name: Name {
        if before.batches.row(name) is some(was) and after.batches.row(name) is some(now) {
          moved_by_readings(was, now)
        }
      }
    }
  }
}

// Whether `rule` allows each change to a batch that's there both before and after.
inline fn all_edits(before: State, after: State, rule: fn(Batch, Batch) -> Bool) -> Bool {
  after.batches.all_changes(before.batches, (_, was, now) => match (was, now) {
    (some(old_batch), some(new_batch)) => rule(old_batch, new_batch)
    else => true
  })
}

fn keeps_recipe(was: Batch, now: Batch) -> Bool {
  now.recipe_name == was.recipe_name and now.recipe == was.recipe
}

// Temper takes a new reading. One change has two at most, so it can't run all three segments.
fn keeps_loss(was: Batch, now: Batch) -> Bool {
  match now.progress.temper {
    :not_yet => was.progress.temper is :not_yet
    :in_temper => was.progress.temper is :in_temper
      or (was.progress.segment is not :melt and now.progress.latest != was.progress.latest)
    :lost_overshoot | :lost_gap | :lost_cold | :lost_age => true
  }
}

// The batch is as it was, or one or two readings further on by its own recipe.
spec fn moved_by_readings(was: Batch, now: Batch) -> Bool {
  now.progress == was.progress or any first: Reading {
    next = was.progress.after(was.recipe, first)
    now.progress == next or any second: Reading { now.progress == next.after(was.recipe, second) }
  }
}
