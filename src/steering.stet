// What a machine is told to do about its temperature, and the proofs that aims change nothing else.
import ./history { replayed }
import ./name { Name }
import ./progress { Progress, Reading }
import ./recipe { Celsius, Recipe, Target }
import ./status { Status }
import ./unsaved { Pending }

pub type Action = heat | cool | hold

const aim_tolerance: Celsius = 0.1

// The band comes first. An aim at one of its ends mustn't leave a bowl just outside, where no
// holding time counts.
pub fn action_toward(target: Target, celsius: Celsius) -> Action {
  if celsius < target.low { return :heat }
  if celsius > target.high { return :cool }

  aim = target.aim else return :hold
  if aim.checked_sub(aim_tolerance) is some(coolest) and celsius < coolest { return :heat }
  if aim.checked_add(aim_tolerance) is some(hottest) and celsius > hottest { return :cool }
  :hold
}

pub spec fn without_aims(recipe: Recipe) -> Recipe {
  Recipe {
    ..recipe,
    melt: Target { ..recipe.melt, aim: none },
    cool: Target { ..recipe.cool, aim: none },
    rewarm: Target { ..recipe.rewarm, aim: none },
  }
}

// Whatever readings a batch gets, its segment, temper and times are what they'd be with no aims,
// and so is all that STATUS works out from them.
pub proof fn aims_change_no_progress(
  start: Progress,
  recipe_name: Name,
  recipe: Recipe,
  readings: [Reading],
  count: Int,
) {
  spec now = replayed(start, recipe, readings, count)

  claim now == replayed(start, without_aims(recipe), readings, count)
  claim Status(recipe_name, recipe, now) == Status(recipe_name, without_aims(recipe), now)

  if count > 0 {
    aims_change_no_progress(start, recipe_name, recipe, readings, count - 1)
  }
}

// Aims don't change which unsaved readings are noted, or which one counts.
pub proof fn aims_change_no_unsaved_reading(
  saved: Progress,
  recipe: Recipe,
  reading: Reading,
  pending: Pending,
) {
  claim saved.is_worn_by(recipe, reading) == saved.is_worn_by(without_aims(recipe), reading)
  claim pending.waiting(saved, recipe) == pending.waiting(saved, without_aims(recipe))
}
