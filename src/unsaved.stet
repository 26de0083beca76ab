// The hottest reading of each batch that has arrived but isn't known to be on disk. A failed save
// closes the connection, so without this, reconnecting would clear an overshoot that it held.
import ./name { Name }
import ./progress { Reading }

pub shared port Unsaved = Readings { note, mark_saved, forget }

pub type Readings { hottest: Map<Name, Reading> = Map() }

pub fn Readings.new() -> Readings { Readings {} }

// Returns the batch's hottest unsaved reading, counting this one. It has to be saved with this one.
pub fn Readings.note(edit self, name: Name, reading: Reading) -> Reading {
  if @hottest.get(name) is some(earlier) and earlier.celsius > reading.celsius { return earlier }
  @hottest[name] = reading
  reading
}

// Another connection may have noted a hotter reading meanwhile, and that one stays.
pub fn Readings.mark_saved(edit self, name: Name, reading: Reading) {
  if @hottest.get(name) == reading { @forget(name) }
}

pub fn Readings.forget(edit self, name: Name) { _ = @hottest.swap_remove(name) }
