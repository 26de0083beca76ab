// What a batch's temper says about the readings that led to it. This module has only proofs. They
// speak of the readings themselves, and not of what Progress remembers about them.
import ./name { Name }
import ./progress { Progress, Reading, target_of }
import ./recipe { Recipe, Segment, Target }
import ./status { Status }

// The progress after the first `count` readings.
pub spec fn replayed(start: Progress, recipe: Recipe, readings: [Reading], count: Int) -> Progress {
  if count <= 0 or count > readings.size { return start }
  replayed(start, recipe, readings, count - 1).after(recipe, readings[count - 1])
}

// Each reading in first..end is in the segment's band, and none comes after a gap.
pub spec fn stayed(
  recipe: Recipe,
  segment: Segment,
  readings: [Reading],
  first: Int,
  end: Int,
) -> Bool {
  target = target_of(recipe, segment)
  0 <= first < end <= readings.size
    and every i in first..end { target.low <= readings[i].celsius <= target.high }
    and every i in first + 1..end { not readings[i].clock_has_stopped }
    and every i in first + 1..end {
      any earlier in first..i {
        readings[i].at - readings[earlier].at <= recipe.max_gap_seconds
      }
    }
}

// The readings in from..end finish with a stay that lasts the segment's full holding time.
pub spec fn held(
  recipe: Recipe,
  segment: Segment,
  readings: [Reading],
  from: Int,
  end: Int,
) -> Bool {
  any first in from..end {
    stayed(recipe, segment, readings, first, end)
      and readings[end - 1].at - readings[first].at >= target_of(recipe, segment).hold_seconds
  }
}

// The chocolate can't have set unseen just before reading i. Its clock hasn't stopped or jumped
// back, and has gone forward by no more than the recipe's gap or 600 seconds.
pub spec fn follows_on(recipe: Recipe, readings: [Reading], i: Int) -> Bool {
  if not 0 <= i < readings.size { return false }
  reading = readings[i]
  has_jumped_back = reading.known is some(known)
    and known - reading.at > recipe.max_gap_seconds
    and any earlier in 0..i { reading.at <= readings[earlier].at }

  not reading.clock_has_stopped and not has_jumped_back and any earlier in 0..i {
    pause = reading.at - readings[earlier].at
    pause <= recipe.max_gap_seconds or pause <= 600
  }
}

// A new batch is at the start of melting, and so is one that has just lost its temper. From there,
// whatever readings follow, it's in temper only after they have held each band in turn, have all
// followed on since melting ended, and have all been within the limit since cooling ended.
pub proof fn temper_takes_all_three_segments(start: Progress, recipe: Recipe, readings: [Reading]) {
  require start.segment is :melt and start.held_since is none

  claim if replayed(start, recipe, readings, readings.size).temper is :in_temper {
    any melted in 0..=readings.size {
      any cooled in melted..=readings.size {
        any rewarmed in cooled..=readings.size {
          held(recipe, :melt, readings, 0, melted)
            and held(recipe, :cool, readings, melted, cooled)
            and held(recipe, :rewarm, readings, cooled, rewarmed)
            and every i in melted..readings.size { follows_on(recipe, readings, i) }
            and every i in cooled..readings.size { readings[i].celsius <= recipe.limit }
        }
      }
    }
  }

  marks_are_right(start, recipe, readings, readings.size)
}

// Whatever readings follow a loss, the batch is never taken for one that nothing has happened to.
pub proof fn a_loss_stays_reported(
  start: Progress,
  recipe: Recipe,
  readings: [Reading],
  count: Int,
) {
  require start.temper is not :not_yet and start.temper is not :in_temper,
    0 <= count <= readings.size

  claim replayed(start, recipe, readings, count).temper is not :not_yet

  if count > 0 { a_loss_stays_reported(start, recipe, readings, count - 1) }
}

// The highest time of the readings in first..end, in thousandths of a second.
pub spec fn latest_ms(readings: [Reading], first: Int, end: Int) -> Int {
  if not 0 <= first < end <= readings.size { return 0 }
  max(latest_ms(readings, first, end - 1), readings[end - 1].at.units)
}

// The cold time that's added by the readings after `first`, and before `end`.
pub spec fn cold_ms(recipe: Recipe, readings: [Reading], first: Int, end: Int) -> Int {
  if first < 0 or not first + 1 < end <= readings.size { return 0 }
  reading = readings[end - 1]
  is_cold = recipe.floor is some(floor) and reading.celsius < floor
  passed = reading.at.units - latest_ms(readings, first, end - 1)
  cold_ms(recipe, readings, first, end - 1) + if is_cold and passed > 0 { passed } else { 0 }
}

// If reading `first` put a batch in temper, and it has stayed so until `end`, then those readings
// show no more age or cold time than the recipe allows, and STATUS gives exactly what's left.
pub proof fn temper_is_within_the_working_life(
  start: Progress,
  recipe_name: Name,
  recipe: Recipe,
  readings: [Reading],
  first: Int,
  end: Int,
) {
  require 0 <= first < end <= readings.size
  require replayed(start, recipe, readings, first).temper is not :in_temper
  require every count in first + 1..=end {
    replayed(start, recipe, readings, count).temper is :in_temper
  }

  spec now = replayed(start, recipe, readings, end)
  spec cold = cold_ms(recipe, readings, first, end)
  spec age = latest_ms(readings, first, end) - readings[first].at.units

  claim cold <= recipe.cold_seconds.units
  claim if recipe.working_seconds is some(allowed) {
    every i in first..end { readings[i].at - readings[first].at <= allowed }
  }

  claim if recipe.working_seconds is some(allowed) {
    age <= allowed.units
      and Status(recipe_name, recipe, now).work_left?.units == allowed.units - age
  }

  claim if recipe.floor is not none {
    Status(recipe_name, recipe, now).cold_left?.units == recipe.cold_seconds.units - cold
  }

  // These carry the proof from each reading to the next.
  claim now.tempered_at == readings[first].at and now.cold_time.units == cold
  claim now.latest?.units == latest_ms(readings, first, end)

  if end > first + 1 {
    temper_is_within_the_working_life(start, recipe_name, recipe, readings, first, end - 1)
  }
}

// Positions in the readings: where each segment last ended, where the current stay began, and which
// reading has the highest timestamp.
spec data Marks { melted: Int, cooled: Int, rewarmed: Int, stay: Int, latest: Int }

spec fn marks(start: Progress, recipe: Recipe, readings: [Reading], count: Int) -> Marks {
  if count <= 0 or count > readings.size {
    return Marks { melted: 0, cooled: 0, rewarmed: 0, stay: 0, latest: 0 }
  }

  earlier = marks(start, recipe, readings, count - 1)
  before = replayed(start, recipe, readings, count - 1)
  after = replayed(start, recipe, readings, count)
  Marks {
    melted: if before.segment is :melt { count } else { earlier.melted },
    cooled: if before.segment is :cool { count } else { earlier.cooled },
    rewarmed: if before.temper is :in_temper { earlier.rewarmed } else { count },
    stay: if after.held_since == before.held_since { earlier.stay } else { count - 1 },
    latest: if after.latest == before.latest { earlier.latest } else { count - 1 },
  }
}

proof fn marks_are_right(start: Progress, recipe: Recipe, readings: [Reading], count: Int) {
  require start.segment is :melt and start.held_since is none, 0 <= count <= readings.size

  spec now = replayed(start, recipe, readings, count)
  spec at = marks(start, recipe, readings, count)

  claim if now.held_since is some(since) {
    stayed(recipe, now.segment, readings, at.stay, count)
      and at.stay <= at.latest < count
      and since == readings[at.stay].at
      and now.latest == readings[at.latest].at
      and since <= readings[at.latest].at
      and (now.segment is not :cool or at.melted <= at.stay)
      and (now.segment is not :rewarm or at.cooled <= at.stay)
  }

  claim if now.segment is not :melt {
    0 <= at.melted <= count and held(recipe, :melt, readings, 0, at.melted)
  }

  claim every i in 0..count { now.latest is some(latest) and readings[i].at <= latest }
  claim if now.segment is not :melt {
    0 <= at.latest < count
      and now.latest == readings[at.latest].at
      and every i in at.melted..count { follows_on(recipe, readings, i) }
  }

  claim if now.segment is :rewarm {
    at.melted <= at.cooled <= count
      and held(recipe, :cool, readings, at.melted, at.cooled)
      and every i in at.cooled..count { readings[i].celsius <= recipe.limit }
  }

  claim if now.temper is :in_temper {
    at.cooled <= at.rewarmed <= count and held(recipe, :rewarm, readings, at.cooled, at.rewarmed)
  }

  if count > 0 { marks_are_right(start, recipe, readings, count - 1) }
}
