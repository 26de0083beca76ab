// The readings that have arrived but aren't known to be on disk, and which of them counts. A failed
// save closes the connection, so without this, reconnecting would clear an overshoot or a stopped
// clock, hide that a batch left its band, or give back some of its working life.
import ./name { BatchId }
import ./progress { Progress, Reading, target_of }
import ./recipe { Recipe, Target }

pub shared port Unsaved = Readings { batches, pending, note, mark_saved, forget }

// One batch's unsaved readings. However many there are, only those that could count are kept.
pub type Pending {
  pub readonly extremes: Extremes? = none,
  pub readonly first_stopped: Reading? = none,   // The first whose clock had stopped.
  pub readonly latest_wearing: Reading? = none,  // The latest that was cold or too old, in temper.
}
  claim if @first_stopped is some(reading) { reading.clock_has_stopped }

pub fn Pending.new() -> Pending { Pending {} }

// The one that counts against the batch, if any does. This is the list of four in NOTES.md.
pub fn Pending.waiting(self, saved: Progress, recipe: Recipe) -> Reading? {
  spec is_overshoot = saved.segment is :rewarm
    and @extremes is some(extremes)
    and extremes.hottest.celsius > recipe.limit
  claim result
    == if is_overshoot {
      @extremes?.hottest
    } else if @first_stopped is some(reading) and saved.is_late(reading) {
      @first_stopped
    } else if @latest_wearing is some(reading) and saved.is_worn_by(recipe, reading) {
      @latest_wearing
    } else {
      @extremes?.outside(target_of(recipe, saved.segment))
    }

  if @extremes?.hottest is some(reading) and saved.is_overshot_by(recipe, reading) {
    return reading
  }

  // A stopped clock's reading is always late. Testing that lets the proofs rely on it.
  if @first_stopped is some(reading) and saved.is_late(reading) { return reading }
  if @latest_wearing is some(reading) and saved.is_worn_by(recipe, reading) { return reading }
  @extremes?.outside(recipe.target(saved.segment))
}

// The progress once the waiting reading has counted. It's skipped if `next` is a copy of it, so
// that it counts only once.
pub fn Pending.catch_up(self, saved: Progress, recipe: Recipe, next: Reading? = none) -> Progress {
  waiting = @waiting(saved, recipe) else return saved
  if next is some(reading) and reading.is_copy_of(waiting) { return saved }
  saved.after(recipe, waiting)
}

fn Pending.add(edit self, reading: Reading, is_wearing: Bool) {
  @extremes = @extremes?.including(reading) else Extremes.of_one(reading)

  // A stopped clock loses the temper, and so leaves no working life to wear.
  if @first_stopped is not none { return }
  if reading.clock_has_stopped {
    @first_stopped = reading
    @latest_wearing = none
  }

  if is_wearing and (@latest_wearing is not some(kept) or kept.at < reading.at) {
    @latest_wearing = reading
  }
}

fn Pending.remove(edit self, saved: Pending, next: Reading?) {
  if saved.extremes is some(extremes) { @extremes = @extremes?.without(extremes) }
  if @first_stopped == saved.first_stopped or @first_stopped == next { @first_stopped = none }
  if @latest_wearing == saved.latest_wearing or @latest_wearing == next { @latest_wearing = none }
}

// These two stand for any number of readings. If one of those left a band, so did one of these.
pub type Extremes { pub readonly coolest: Reading, pub readonly hottest: Reading }
  claim @coolest.celsius <= @hottest.celsius

fn Extremes.of_one(reading: Reading) -> Extremes { Extremes { coolest: reading, hottest: reading } }

fn Extremes.has(self, reading: Reading) -> Bool { reading == @coolest or reading == @hottest }

fn Extremes.including(self, reading: Reading) -> Extremes {
  Extremes {
    coolest: if @coolest.celsius < reading.celsius { @coolest } else { reading },
    hottest: if @hottest.celsius > reading.celsius { @hottest } else { reading },
  }
}

fn Extremes.without(self, saved: Extremes) -> Extremes? {
  match (saved.has(@coolest), saved.has(@hottest)) {
    (true, true) => none
    (true, false) => Extremes.of_one(@hottest)
    (false, true) => Extremes.of_one(@coolest)
    (false, false) => self
  }
}

// Returns the hottest if it's above the band, or else the coolest if it's below.
fn Extremes.outside(self, target: Target) -> Reading? {
  claim if result is some(stray) {
    is_kept(self, stray) and not target.low <= stray.celsius <= target.high
  }

  if @hottest.celsius > target.high { return @hottest }
  if @coolest.celsius < target.low { return @coolest }
  none
}

spec fn is_kept(kept: Extremes?, reading: Reading) -> Bool {
  kept?.coolest == reading or kept?.hottest == reading
}

// Every batch's unsaved readings. A batch that has none has no entry.
pub type Readings { by_batch: Map<BatchId, Pending> = Map() }

pub fn Readings.new() -> Readings { Readings {} }

pub fn Readings.batches(self) -> List<BatchId> { @by_batch.keys() }

pub fn Readings.pending(self, id: BatchId) -> Pending { @by_batch.get(id) else Pending.new() }

// Notes a reading before its save is tried, and returns what's to be saved with it. In that, the
// reading may be the coolest or the hottest, but the other two are as they were before it came.
pub fn Readings.note(edit self, id: BatchId, reading: Reading, is_wearing: Bool) -> Pending {
  spec was = (old self).pending(id)
  spec earlier = was.extremes else Extremes { coolest: reading, hottest: reading }
  claim result == Pending { ..was, extremes: @pending(id).extremes }
  claim result.extremes is some(now)
    and (now.coolest == reading or now.coolest == earlier.coolest)
    and (now.hottest == reading or now.hottest == earlier.hottest)
    and now.coolest.celsius <= reading.celsius <= now.hottest.celsius
    and now.coolest.celsius <= earlier.coolest.celsius
    and now.hottest.celsius >= earlier.hottest.celsius

  claim if reading.clock_has_stopped or was.first_stopped is not none {
    @pending(id).first_stopped == (was.first_stopped else reading)
  } else {
    @pending(id).first_stopped is none
  }

  spec is_latest = was.latest_wearing is not some(kept) or reading.at > kept.at
  claim if was.first_stopped is none and reading.clock_has_stopped {
    @pending(id).latest_wearing == if is_wearing { reading } else { none }
  } else if was.first_stopped is none and is_wearing and is_latest {
    @pending(id).latest_wearing == reading
  } else {
    @pending(id).latest_wearing == was.latest_wearing
  }

  claim every other: BatchId {
    if other != id { @pending(other) == (old self).pending(other) }
  }

  before = @pending(id)
  var after = before
  after.add(reading, is_wearing)
  @by_batch[id] = after
  Pending { ..before, extremes: after.extremes }
}

// Lets go of `saved`, and of any `next` reading that was saved with it. Another connection may have
// noted a cooler, a hotter or a later one meanwhile, and that one stays.
pub fn Readings.mark_saved(edit self, id: BatchId, saved: Pending, next: Reading?) {
  spec was = (old self).pending(id)
  claim every reading: Reading {
    is_kept(@pending(id).extremes, reading)
      == (is_kept(was.extremes, reading) and not is_kept(saved.extremes, reading))
  }

  claim @pending(id).first_stopped == unless_saved(was.first_stopped, saved.first_stopped, next)
  claim @pending(id).latest_wearing == unless_saved(was.latest_wearing, saved.latest_wearing, next)
  claim every other: BatchId {
    if other != id { @pending(other) == (old self).pending(other) }
  }

  edit left = @by_batch.get(id) else return
  left.remove(saved, next)
  if left == Pending.new() { _ = @by_batch.swap_remove(id) }
}

spec fn unless_saved(kept: Reading?, saved: Reading?, next: Reading?) -> Reading? {
  if kept == saved or kept == next { none } else { kept }
}

pub fn Readings.forget(edit self, id: BatchId) {
  claim not @by_batch.has(id)
  claim every other: BatchId {
    if other != id { @pending(other) == (old self).pending(other) }
  }

  _ = @by_batch.swap_remove(id)
}
