// How far a batch has got through its recipe, and what each reading does to that. Other modules
// can't write the fields, so `Progress.after` is the only way forward.
must not panic

import bytes { Bytes }
import ./recipe { Celsius, Recipe, Seconds, Segment, Target, Thousandths }

// What a working probe can report. One that's unplugged gives a number such as -127.
pub type Measured = Celsius where it >= -30

pub data Reading {
  at: Seconds,  // By the machine's clock, which may count from any moment.
  celsius: Measured,
  known: Seconds?,                  // The highest time that its own connection knew of on arrival.
  clock_has_stopped: Bool = false,  // That connection has sent this time too often in a row.
}

pub fn Reading.is_copy_of(self, other: Reading) -> Bool {
  @at == other.at and @celsius == other.celsius and @clock_has_stopped == other.clock_has_stopped
}

// A loss is reported until the batch is in temper again.
pub table Temper | word: Str {
  not_yet        | "not-yet"
  in_temper      | "in-temper"
  lost_overshoot | "lost-overshoot"
  lost_gap       | "lost-gap"
  lost_cold      | "lost-cold"
  lost_age       | "lost-age"
}

pub type Progress {
  pub readonly segment: Segment = :melt,
  pub readonly temper: Temper = :not_yet,
  pub readonly latest: Seconds? = none,  // The highest timestamp so far.
  pub readonly held_since: Seconds? = none,  // When the current stay in the band began.
  pub readonly tempered_at: Seconds? = none,  // When the batch came into temper.
  pub readonly cold_time: Seconds = 0,  // How long it has been below the floor since then.
  // A batch that was saved without these two has none until a reading sets them.
  pub readonly celsius: Celsius? = none,  // The temperature at `latest`.
  pub readonly lost_at: Seconds? = none,  // The time of the reading that caused the reported loss.
}
  claim if @temper is :in_temper { @segment is :rewarm }
  claim if @temper is not :in_temper { @tempered_at is none and @cold_time == 0 }

pub Progress is Bytes

pub fn Progress.new() -> Progress {
  claim result.segment is :melt and result.temper is :not_yet
  claim result.latest is none and result.held_since is none

  Progress {}
}

// A late reading can count against a batch, but never for it. Otherwise a machine could clear an
// overshoot by sending its earlier readings again.
pub fn Progress.is_late(self, reading: Reading) -> Bool {
  @latest is some(latest) and reading.at <= latest
}

// A time that nobody measured. A clock that stops or jumps back hides how long that was.
type Gap = short_jump_forward | long_jump_forward | jump_back | stopped_clock

const max_short_jump: Seconds = 600

fn Progress.gap_before(self, recipe: Recipe, reading: Reading) -> Gap? {
  if reading.clock_has_stopped { return :stopped_clock }

  // A late reading goes by its own connection, which may just have fallen behind another.
  if @is_late(reading) {
    behind = (try reading.known) - reading.at
    return if behind > recipe.max_gap_seconds { :jump_back } else { none }
  }

  ahead = reading.at - (try @latest)
  if ahead <= recipe.max_gap_seconds { return none }
  if ahead <= max_short_jump { :short_jump_forward } else { :long_jump_forward }
}

// A gap that doesn't lose the batch only starts the holding time again.
table loses_batch(segment: Segment, gap: Gap) -> Bool {
  :melt   | _                   => false
  :cool   | :short_jump_forward => false
  :cool   | _                   => true  // The chocolate may have set.
  :rewarm | _                   => true  // It may have overshot.
}

// The cold time that a reading adds.
fn Progress.cold_added(self, recipe: Recipe, reading: Reading) -> Thousandths {
  if @temper is not :in_temper or @is_late(reading) { return 0 }
  is_cold = recipe.floor is some(floor) and reading.celsius < floor
  if is_cold and @latest is some(latest) { reading.at - latest } else { 0 }
}

fn Progress.is_too_cold(self, recipe: Recipe, reading: Reading) -> Bool {
  added = @cold_added(recipe, reading)
  added > 0 and added > recipe.cold_seconds - @cold_time
}

fn Progress.is_too_old(self, recipe: Recipe, reading: Reading) -> Bool {
  not @is_late(reading)
    and @tempered_at is some(tempered_at)
    and recipe.working_seconds is some(working_seconds)
    and reading.at - tempered_at > working_seconds
}

// A reading wears a batch if it adds cold time, or is past the working time.
pub fn Progress.is_worn_by(self, recipe: Recipe, reading: Reading) -> Bool {
  spec is_cold = recipe.floor is some(floor) and reading.celsius < floor
  spec is_old = @tempered_at is some(at)
    and recipe.working_seconds is some(allowed)
    and reading.at - at > allowed
  claim if @latest is some(latest) {
    result == (@temper is :in_temper and reading.at > latest and (is_cold or is_old))
  }

  @cold_added(recipe, reading) > 0 or @is_too_old(recipe, reading)
}

pub fn Progress.is_overshot_by(self, recipe: Recipe, reading: Reading) -> Bool {
  @segment is :rewarm and reading.celsius > recipe.limit
}

// The first reason for which a reading loses the temper, if it has any.
fn Progress.loss(self, recipe: Recipe, reading: Reading) -> Temper? {
  if @is_overshot_by(recipe, reading) { return :lost_overshoot }
  if @gap_before(recipe, reading) is some(gap) and loses_batch(@segment, gap) { return :lost_gap }
  if @is_too_cold(recipe, reading) { return :lost_cold }
  if @is_too_old(recipe, reading) { return :lost_age }
  none
}

pub fn Progress.after(self, recipe: Recipe, reading: Reading) -> Progress {
  spec is_new = not (@latest is some(at) and reading.at <= at)
  spec has_jumped_ahead = @latest is some(at) and reading.at - at > recipe.max_gap_seconds
  spec has_jumped_back = reading.known is some(at) and at - reading.at > recipe.max_gap_seconds
  spec has_gap = reading.clock_has_stopped or has_jumped_ahead or (not is_new and has_jumped_back)
  spec is_short_jump =
    is_new and not reading.clock_has_stopped and @latest is some(at) and reading.at - at <= 600
  spec is_bad_gap = has_gap and (@segment is :rewarm or (@segment is :cool and not is_short_jump))
  spec is_overshoot = @segment is :rewarm and reading.celsius > recipe.limit
  spec is_working = @temper is :in_temper and is_new
  spec is_cold = is_working and recipe.floor is some(floor) and reading.celsius < floor
  spec cold_ms = if is_cold and @latest is some(at) { reading.at.units - at.units } else { 0 }
  spec is_too_cold = cold_ms > 0 and @cold_time.units + cold_ms > recipe.cold_seconds.units
  spec is_too_old = is_working
    and @tempered_at is some(at)
    and recipe.working_seconds is some(allowed)
    and reading.at - at > allowed
  spec is_lost = is_overshoot or is_bad_gap or is_too_cold or is_too_old

  // An overshoot always sends the batch back to the start, whatever its timestamp.
  claim if is_overshoot { result.temper is :lost_overshoot }
  claim if is_lost and not is_overshoot {
    result.temper == if has_gap { :lost_gap } else if is_too_cold { :lost_cold } else { :lost_age }
  }

  claim if is_lost { result.segment is :melt and result.held_since is none }

  // Otherwise a segment ends exactly when a new reading completes the stay in its band.
  spec wanted = target_of(recipe, @segment)
  spec is_in_band = wanted.low <= reading.celsius <= wanted.high
  spec start = if @held_since is some(at) and not has_gap { at } else { reading.at }
  spec is_held = is_new and is_in_band and reading.at - start >= wanted.hold_seconds

  claim if not is_lost {
    result.segment == if is_held { following(@segment) } else { @segment }
  }

  claim (result.temper is :in_temper)
    == (not is_lost and (@temper is :in_temper or (@segment is :rewarm and is_held)))

  // Nothing but a loss, or coming into temper, changes the word that's reported.
  claim if not is_lost and result.temper is not :in_temper { result.temper == @temper }

  // A stay goes on for just as long as the readings are in the band and leave no gap.
  spec is_staying = is_in_band and (is_new or (@held_since is not none and not has_gap))

  claim if result.segment == @segment and is_staying {
    result.held_since == start
  } else {
    result.held_since is none
  }

  claim if is_new { result.latest == reading.at } else { result.latest == @latest }
  claim if is_new { result.celsius == reading.celsius } else { result.celsius == @celsius }

  // The time of a loss is kept for as long as that loss is reported.
  claim if is_lost {
    result.lost_at == reading.at
  } else if result.temper == @temper {
    result.lost_at == @lost_at
  } else {
    result.lost_at is none
  }

  // Age and cold time start from 0 as the batch comes into temper, and none is given back.
  claim if result.temper is :in_temper {
    if @temper is :in_temper {
      result.tempered_at == @tempered_at and result.cold_time.units == @cold_time.units + cold_ms
    } else {
      result.tempered_at == reading.at and result.cold_time == 0
    }
  }

  // Chocolate that's over the limit is never called in temper.
  claim if result.temper is :in_temper { reading.celsius <= recipe.limit }

  // A late reading either loses the temper or leaves the segment and the temper as they were.
  claim if not is_new {
    (result.segment == @segment and result.temper == @temper)
      or (result.segment is :melt and result.temper is :lost_overshoot | :lost_gap)
  }

  // One that's in the band, and in order on its own connection, does no harm however late it is,
  // unless its clock has stopped.
  claim if not is_new
      and is_in_band
      and (reading.known else 0) <= reading.at
      and not reading.clock_has_stopped {
    result == self
  }

  is_late = @is_late(reading)
  seen = if is_late {
    self
  } else {
    Progress { ..self, latest: reading.at, celsius: reading.celsius }
  }

  if @loss(recipe, reading) is some(temper) {
    return Progress {
      ..seen,
      segment: :melt,
      temper,
      held_since: none,
      tempered_at: none,
      cold_time: 0,
      lost_at: reading.at,
    }
  }

  target = recipe.target(@segment)
  if not target.low <= reading.celsius <= target.high {
    return Progress {
      ..seen,
      held_since: none,
      cold_time: @cold_time + @cold_added(recipe, reading),
    }
  }

  // During a gap, the batch may have left its band.
  unbroken_since: Seconds? = if @gap_before(recipe, reading) is none { @held_since } else { none }
  if is_late { return Progress { ..seen, held_since: unbroken_since } }

  held_since = unbroken_since else reading.at
  if @temper is :in_temper or reading.at - held_since < target.hold_seconds {
    return Progress { ..seen, held_since }
  }

  match @segment {
    :melt => Progress { ..seen, segment: :cool, held_since: none }
    :cool => Progress { ..seen, segment: :rewarm, held_since: none }
    :rewarm => Progress {
      ..seen,
      temper: :in_temper,
      held_since,
      tempered_at: reading.at,
      lost_at: none,
    }
  }
}

// Of several readings that wear a batch, the latest can stand for the others.
pub proof fn the_latest_wears_most(
  start: Progress,
  recipe: Recipe,
  earlier: Reading,
  later: Reading,
) {
  require start.is_worn_by(recipe, earlier), start.is_worn_by(recipe, later), earlier.at <= later.at
  require earlier.celsius <= recipe.limit, not earlier.clock_has_stopped

  claim if start.after(recipe, later).temper is :in_temper {
    start.after(recipe, earlier).temper is :in_temper
      and start.after(recipe, earlier).cold_time <= start.after(recipe, later).cold_time
  }
}

// These two say again what the code does, so that the claims don't share its mistakes.
pub spec fn target_of(recipe: Recipe, segment: Segment) -> Target {
  if segment is :melt {
    recipe.melt
  } else if segment is :cool {
    recipe.cool
  } else {
    recipe.rewarm
  }
}

spec fn following(segment: Segment) -> Segment {
  if segment is :melt { :cool } else { :rewarm }
}
