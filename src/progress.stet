// How far a batch has got through its recipe, and what each reading does to that. Other modules
// can't write the fields, so `Progress.after` is the only way forward.
must not panic

import bytes { Bytes }
import ./recipe { Celsius, Recipe, Seconds, Segment, Target }

// `at` is by the machine's clock, which may count from any moment. `known` is the highest time that
// the reading's own connection knew of when it arrived.
pub data Reading { at: Seconds, celsius: Celsius, known: Seconds? }

// A loss is reported until the batch is in temper again.
pub table Temper | word: Str {
  not_yet        | "not-yet"
  in_temper      | "in-temper"
  lost_overshoot | "lost-overshoot"
  lost_gap       | "lost-gap"
}

pub type Action = heat | cool | hold

pub type Progress {
  pub readonly segment: Segment = :melt,
  pub readonly temper: Temper = :not_yet,
  pub readonly latest: Seconds? = none,      // The highest timestamp so far.
  pub readonly held_since: Seconds? = none,  // When the current stay in the band began.
}
  claim if @temper is :in_temper { @segment is :rewarm }

pub Progress is Bytes

pub fn Progress.new() -> Progress {
  claim result.segment is :melt and result.temper is :not_yet
  claim result.latest is none and result.held_since is none

  Progress {}
}

// A late reading can count against a batch, but never for it. Otherwise a machine could clear an
// overshoot by sending its earlier readings again.
pub fn Progress.is_late(self, reading: Reading) -> Bool {
  @latest is some(latest) and reading.at <= latest
}

// A clock that jumps back leaves a gap too, since it hides how much time has passed. That goes by
// the reading's own connection, which may just have fallen behind another.
fn Progress.is_after_gap(self, recipe: Recipe, reading: Reading) -> Bool {
  if @is_late(reading) {
    reading.known is some(known) and known - reading.at > recipe.max_gap_seconds
  } else {
    @latest is some(latest) and reading.at - latest > recipe.max_gap_seconds
  }
}

pub fn Progress.after(self, recipe: Recipe, reading: Reading) -> Progress {
  spec is_new = not (@latest is some(at) and reading.at <= at)
  spec has_jumped_ahead = @latest is some(at) and reading.at - at > recipe.max_gap_seconds
  spec has_jumped_back = reading.known is some(at) and at - reading.at > recipe.max_gap_seconds
  spec has_gap = has_jumped_ahead or (not is_new and has_jumped_back)
  spec is_overshoot = @segment is :rewarm and reading.celsius > recipe.limit
  spec is_lost = is_overshoot or (@segment is :rewarm and has_gap)

  // An overshoot always sends the batch back to the start, whatever its timestamp.
  claim if is_overshoot { result.temper is :lost_overshoot }
  claim if is_lost and not is_overshoot { result.temper is :lost_gap }
  claim if is_lost { result.segment is :melt and result.held_since is none }

  // Otherwise a segment ends exactly when a new reading completes the stay in its band.
  spec wanted = target_of(recipe, @segment)
  spec is_in_band = wanted.low <= reading.celsius <= wanted.high
  spec start = if @held_since is some(at) and not has_gap { at } else { reading.at }
  spec is_held = is_new and is_in_band and reading.at - start >= wanted.hold_seconds

  claim if not is_lost {
    result.segment == if is_held { following(@segment) } else { @segment }
  }

  claim (result.temper is :in_temper)
    == (not is_lost and (@temper is :in_temper or (@segment is :rewarm and is_held)))

  // Nothing but a loss, or coming into temper, changes the word that's reported.
  claim if not is_lost and result.temper is not :in_temper { result.temper == @temper }

  // A stay goes on for just as long as the readings are in the band and leave no gap.
  spec is_staying = is_in_band and (is_new or (@held_since is not none and not has_gap))

  claim if result.segment == @segment and is_staying {
    result.held_since == start
  } else {
    result.held_since is none
  }

  claim if is_new { result.latest == reading.at } else { result.latest == @latest }

  // Chocolate that's over the limit is never called in temper.
  claim if result.temper is :in_temper { reading.celsius <= recipe.limit }

  // A late reading either loses the temper or leaves the segment and the temper as they were.
  claim if not is_new {
    (result.segment == @segment and result.temper == @temper)
      or (result.segment is :melt and result.temper is :lost_overshoot | :lost_gap)
  }

  // One that's in the band, and in order on its own connection, does no harm however late it is.
  claim if not is_new and is_in_band and (reading.known else 0) <= reading.at { result == self }

  is_late = @is_late(reading)
  latest: Seconds? = if is_late { @latest } else { reading.at }
  if @segment is :rewarm and reading.celsius > recipe.limit {
    return Progress { segment: :melt, temper: :lost_overshoot, latest }
  }

  // During a gap, the batch may have left its band, or gone over the limit.
  is_after_gap = @is_after_gap(recipe, reading)
  if @segment is :rewarm and is_after_gap {
    return Progress { segment: :melt, temper: :lost_gap, latest }
  }

  target = recipe.target(@segment)
  if not target.low <= reading.celsius <= target.high {
    return Progress { ..self, latest, held_since: none }
  }

  unbroken_since: Seconds? = if is_after_gap { none } else { @held_since }
  if is_late { return Progress { ..self, held_since: unbroken_since } }

  held_since = unbroken_since else reading.at
  if reading.at - held_since < target.hold_seconds {
    return Progress { ..self, latest, held_since }
  }

  match @segment {
    :melt => Progress { segment: :cool, temper: @temper, latest }
    :cool => Progress { segment: :rewarm, temper: @temper, latest }
    :rewarm => Progress { segment: :rewarm, temper: :in_temper, latest, held_since }
  }
}

// These two say again what the code does, so that the claims don't share its mistakes.
pub spec fn target_of(recipe: Recipe, segment: Segment) -> Target {
  if segment is :melt {
    recipe.melt
  } else if segment is :cool {
    recipe.cool
  } else {
    recipe.rewarm
  }
}

spec fn following(segment: Segment) -> Segment {
  if segment is :melt { :cool } else { :rewarm }
}

pub fn action_toward(target: Target, celsius: Celsius) -> Action {
  if celsius < target.low { :heat } else if celsius > target.high { :cool } else { :hold }
}
