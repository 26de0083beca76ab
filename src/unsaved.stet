// What's known of each batch's readings that have arrived but aren't known to be on disk. A failed
// save closes the connection, so without this, reconnecting would clear an overshoot that it held,
// hide that the batch left its band, or give back some of its working life.
import ./name { BatchId }
import ./progress { Reading }
import ./recipe { Target }

pub shared port Unsaved = Readings {
  batches,
  waiting,
  note,
  mark_saved,
  wearing,
  note_wearing,
  mark_wearing_saved,
  forget,
}

// These two stand for any number of readings. If one of those left a band, so did one of these.
pub type Extremes { pub readonly coolest: Reading, pub readonly hottest: Reading }
  claim @coolest.celsius <= @hottest.celsius

fn Extremes.of_one(reading: Reading) -> Extremes { Extremes { coolest: reading, hottest: reading } }

fn Extremes.has(self, reading: Reading) -> Bool { reading == @coolest or reading == @hottest }

// Returns one that's outside the band. The hottest comes first, since it may be an overshoot.
pub fn Extremes.outside(self, target: Target) -> Reading? {
  claim if result is some(stray) {
    is_kept(self, stray) and not target.low <= stray.celsius <= target.high
  }

  if @hottest.celsius > target.high { return @hottest }
  if @coolest.celsius < target.low { return @coolest }
  none
}

pub type Readings {
  extremes: Map<BatchId, Extremes> = Map(),
  // Age and cold time go by a reading's time, so the extremes can't stand for this one. A
  // stopped clock hides both, so a reading that's stuck is kept here too, ahead of any other.
  latest_wearing: Map<BatchId, Reading> = Map(),
}

pub fn Readings.new() -> Readings { Readings {} }

pub fn Readings.batches(self) -> List<BatchId> { @extremes.keys() }

pub fn Readings.waiting(self, id: BatchId) -> Extremes? { @extremes.get(id) }

// Returns the extremes of the batch's unsaved readings, counting this one.
pub fn Readings.note(edit self, id: BatchId, reading: Reading) -> Extremes {
  spec waiting = (old @extremes).get(id) else Extremes { coolest: reading, hottest: reading }
  claim result.coolest == reading or result.coolest == waiting.coolest
  claim result.hottest == reading or result.hottest == waiting.hottest
  claim result.coolest.celsius <= reading.celsius <= result.hottest.celsius
  claim result.coolest.celsius <= waiting.coolest.celsius
  claim result.hottest.celsius >= waiting.hottest.celsius
  claim @extremes.get(id) == result
  claim identical(@latest_wearing, old @latest_wearing)
  claim every other: BatchId {
    if other != id { @extremes.get(other) == (old @extremes).get(other) }
  }

  earlier = @extremes.get(id) else Extremes.of_one(reading)
  extremes = Extremes {
    coolest: if earlier.coolest.celsius < reading.celsius { earlier.coolest } else { reading },
    hottest: if earlier.hottest.celsius > reading.celsius { earlier.hottest } else { reading },
  }

  @extremes[id] = extremes
  extremes
}

// Another connection may have noted a cooler or a hotter reading meanwhile, and that one stays.
pub fn Readings.mark_saved(edit self, id: BatchId, saved: Extremes) {
  claim identical(@latest_wearing, old @latest_wearing)
  claim every reading: Reading {
    is_kept(@extremes.get(id), reading)
      == (is_kept((old @extremes).get(id), reading) and not is_kept(saved, reading))
  }

  claim every other: BatchId {
    if other != id { @extremes.get(other) == (old @extremes).get(other) }
  }

  waiting = @extremes.get(id) else return
  match (saved.has(waiting.coolest), saved.has(waiting.hottest)) {
    (true, true) => _ = @extremes.swap_remove(id)
    (true, false) => @extremes[id] = Extremes.of_one(waiting.hottest)
    (false, true) => @extremes[id] = Extremes.of_one(waiting.coolest)
    (false, false) => {}
  }
}

spec fn is_kept(kept: Extremes?, reading: Reading) -> Bool {
  kept?.coolest == reading or kept?.hottest == reading
}

pub fn Readings.wearing(self, id: BatchId) -> Reading? { @latest_wearing.get(id) }

pub fn Readings.note_wearing(edit self, id: BatchId, reading: Reading) {
  spec earlier = (old self).wearing(id)
  claim @wearing(id) == reading or @wearing(id) == earlier
  claim if reading.clock_has_stopped or earlier?.clock_has_stopped == true {
    @wearing(id)?.clock_has_stopped == true
  } else {
    @wearing(id)?.at == max(reading.at, earlier?.at else 0)
  }

  claim identical(@extremes, old @extremes)
  claim every other: BatchId {
    if other != id { @wearing(other) == (old self).wearing(other) }
  }

  if @wearing(id) is some(kept) {
    if kept.clock_has_stopped or (kept.at >= reading.at and not reading.clock_has_stopped) {
      return
    }
  }

  @latest_wearing[id] = reading
}

// Another connection may have noted a later reading meanwhile, and that one stays.
pub fn Readings.mark_wearing_saved(edit self, id: BatchId, saved: Reading) {
  claim identical(@extremes, old @extremes)
  claim every batch: BatchId {
    earlier = (old self).wearing(batch)
    if batch == id and earlier == saved {
      @wearing(batch) is none
    } else {
      @wearing(batch) == earlier
    }
  }

  if @wearing(id) == saved { _ = @latest_wearing.swap_remove(id) }
}

pub fn Readings.forget(edit self, id: BatchId) {
  claim not @extremes.has(id) and @wearing(id) is none
  claim every other: BatchId {
    if other != id { @extremes.get(other) == (old @extremes).get(other) }
  }

  claim every other: BatchId {
    if other != id { @wearing(other) == (old self).wearing(other) }
  }

  _ = @latest_wearing.swap_remove(id)
  _ = @extremes.swap_remove(id)
}
