// Questions about the saved batches, such as STATUS and LIST ask. None changes anything.
part of state

const max_listed = 20

pub fn State.id_of(self, name: Name) -> BatchId? {
  BatchId { name, serial: try @batches.get(name)?.serial }
}

// Shows the batch as it would be if the reading that's waiting had been saved.
pub fn State.status(self, id: BatchId, pending: Pending) -> Status {
  spec found = @find(id)
  claim succeeds == (found is not none)
  claim if succeeds and found is some(saved) {
    shown = match pending.waiting(saved.progress, saved.recipe) {
      some(waiting) => saved.progress.after(saved.recipe, waiting)
      none => saved.progress
    }

    result == Status(saved.recipe_name, saved.recipe, shown)
      and allows_for_wear(saved, pending.latest_wearing, result.progress)
  }

  // An overshoot counts whether it has been saved or not.
  claim if succeeds and result.progress.temper is :in_temper and found is some(saved) {
    not (pending.extremes is some(extremes) and extremes.hottest.celsius > saved.recipe.limit)
  }

  // A reading that isn't saved never puts a batch in temper.
  claim if succeeds and result.progress.temper is :in_temper {
    found?.progress.temper == Temper.in_temper
  }

  batch = @find(id) else fail Refusal.no_batch
  Status(batch.recipe_name, batch.recipe, pending.catch_up(batch.progress, batch.recipe))
}

// Returns the first names in byte order, or the first that come after `name`.
pub fn State.names_after(self, name: Name?) -> List<Name> {
  @batches.all().after(name).limit(max_listed).keys()
}

pub fn State.is_worn_by(self, id: BatchId, reading: Reading) -> Bool {
  claim if @find(id) is some(saved) { result == saved.progress.is_worn_by(saved.recipe, reading) }

  @find(id) is some(batch) and batch.progress.is_worn_by(batch.recipe, reading)
}

pub fn State.is_overshot_by(self, id: BatchId, reading: Reading) -> Bool {
  @find(id) is some(batch) and batch.progress.is_overshot_by(batch.recipe, reading)
}
