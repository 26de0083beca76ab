// What STATUS shows of a batch. Its times are as of the latest reading, and not of any clock.
import ./name { Name }
import ./progress { Progress }
import ./recipe { Recipe, Thousandths }

pub data Status {
  recipe_name: Name,
  progress: Progress,
  hold_needed: Thousandths,
  work_left: Thousandths?,
  cold_left: Thousandths?,
}

pub fn Status.new(recipe_name: Name, recipe: Recipe, progress: Progress) -> Status {
  Status {
    recipe_name,
    progress,
    hold_needed: hold_needed(recipe, progress),
    work_left: work_left(recipe, progress),
    cold_left: cold_left(recipe, progress),
  }
}

fn hold_needed(recipe: Recipe, progress: Progress) -> Thousandths {
  if progress.temper is :in_temper { return 0 }
  full_time = recipe.target(progress.segment).hold_seconds
  (some(since), some(latest)) = (progress.held_since, progress.latest) else return full_time
  full_time - (latest - since)
}

fn work_left(recipe: Recipe, progress: Progress) -> Thousandths? {
  age = (try progress.latest) - (try progress.tempered_at)
  (try recipe.working_seconds) - age
}

fn cold_left(recipe: Recipe, progress: Progress) -> Thousandths? {
  if progress.temper is not :in_temper or recipe.floor is none { return none }
  recipe.cold_seconds - progress.cold_time
}
