// The hottest reading of each batch that has arrived but isn't known to be on disk. A failed save
// closes the connection, so without this, reconnecting would clear an overshoot that it held.
import ./name { Name }
import ./progress { Reading }

pub shared port Unsaved = Readings { note, mark_saved, forget }

pub type Readings { hottest: Map<Name, Reading> = Map() }

pub fn Readings.new() -> Readings { Readings {} }

// Returns the batch's hottest unsaved reading, counting this one. It has to be saved with this one.
pub fn Readings.note(edit self, name: Name, reading: Reading) -> Reading {
  // If either reading is over a limit, then so is the one that's kept.
  spec waiting = (old @hottest).get(name) else reading
  claim result == reading or result == waiting
  claim result.celsius >= reading.celsius and result.celsius >= waiting.celsius
  claim @hottest.get(name) == result
  claim every other: Name {
    if other != name { @hottest.get(other) == (old @hottest).get(other) }
  }

  if @hottest.get(name) is some(earlier) and earlier.celsius > reading.celsius { return earlier }
  @hottest[name] = reading
  reading
}

// Another connection may have noted a hotter reading meanwhile, and that one stays.
pub fn Readings.mark_saved(edit self, name: Name, reading: Reading) {
  spec waiting = (old @hottest).get(name)
  claim if waiting == reading { not @hottest.has(name) } else { @hottest.get(name) == waiting }
  claim every other: Name {
    if other != name { @hottest.get(other) == (old @hottest).get(other) }
  }

  if @hottest.get(name) == reading { _ = @hottest.swap_remove(name) }
}

pub fn Readings.forget(edit self, name: Name) {
  claim not @hottest.has(name)
  claim every other: Name {
    if other != name { @hottest.get(other) == (old @hottest).get(other) }
  }

  _ = @hottest.swap_remove(name)
}
