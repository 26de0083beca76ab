// The short recipe holds 45 to 50 for 30 s, 27 to 28 for 20 s and 31 to 32 for 10 s. Its limit
// is 33, and its readings may be 15 s apart.
import ./fixtures { cooled, melted, progress_after, short_recipe, tempered }

fn outcome(readings: Str, recipe: Recipe = short_recipe()) -> Text {
  progress = progress_after(readings, recipe)
  "{progress.segment.name} {progress.temper.word}"
}

test "a batch is in temper once all three segments have been held" {
  expect outcome("") == "melt not-yet"
  expect outcome(melted) == "cool not-yet"
  expect outcome(cooled) == "rewarm not-yet"
  expect outcome("{cooled} 70:31.5 79.999:31.5") == "rewarm not-yet"
  expect outcome(tempered) == "rewarm in-temper"
}

test "holding the working temperature doesn't skip the earlier segments" {
  expect outcome("0:31.5 10:31.5 20:31.5 30:31.5 40:31.5") == "melt not-yet"
}

test "a band includes its ends, and leaving it starts the holding time again" {
  expect outcome("0:45 10:50 20:45 30:50") == "cool not-yet"

  interrupted = "0:46 10:46 20:{each("44.9999", "50.0001")} 30:46 40:46 50:46"
  expect outcome("{interrupted} 59.999:46") == "melt not-yet"
  expect outcome("{interrupted} 60:46") == "cool not-yet"
}

test "the limit applies from rewarming on, and only above it" {
  expect outcome("{melted} 40:60") == "cool not-yet"
  expect outcome("{cooled} 70:33.0001") == "melt lost-overshoot"
  expect outcome("{tempered} 90:33.0001") == "melt lost-overshoot"
  expect outcome("{tempered} 90:33 100:20") == "rewarm in-temper"
}

test "an overshoot lasts until all three segments are run again" {
  expect outcome("{tempered} 90:34 100:31.5 110:31.5 120:31.5") == "melt lost-overshoot"

  again = "{tempered} 90:34 100:46 110:46 120:46 130:46 140:27 150:27 160:27 170:31"
  expect outcome(again) == "rewarm lost-overshoot"
  expect outcome("{again} 180:31") == "rewarm in-temper"
}

test "a late reading counts against a batch, but never for it" {
  expect outcome("{tempered} 90:34 {tempered}") == "melt lost-overshoot"
  expect outcome("{tempered} {each(75, 80)}:34") == "melt lost-overshoot"
  expect outcome("0:46 10:46 20:46 15:40 30:46") == "melt not-yet"
  expect outcome("10:40 5:46 20:46 30:46 40:46") == "melt not-yet"
  expect outcome("0:46 10:46 20:46 15:46 30:46") == "cool not-yet"
}

test "a gap starts the holding time again" {
  expect outcome("0:46 15:46 30:46") == "cool not-yet"
  expect outcome("0:46 15:46 30.001:46 45:46 60:46") == "melt not-yet"
  expect outcome("0:46 15:46 30.001:46 45:46 60:46 60.001:46") == "cool not-yet"
  expect outcome("{melted} 40:27 640:27") == "cool not-yet"
}

test "while cooling, a jump of over 600 seconds is a loss only if the recipe calls it a gap" {
  expect outcome("{melted} 40:27 9000:27") == "melt lost-gap"

  patient = Recipe { ..short_recipe(), max_gap_seconds: 1000 }
  expect outcome("{melted} 40:27 1040:27", patient) == "rewarm not-yet"
  expect outcome("{melted} 40:27 1040.001:27", patient) == "melt lost-gap"
}

test "from rewarming on, a gap loses the temper" {
  expect outcome("{cooled} 76:31.5") == "melt lost-gap"
  expect outcome("{tempered} 95:31.5") == "rewarm in-temper"
  expect outcome("{tempered} 95.001:31.5") == "melt lost-gap"
  expect outcome("{tempered} 9000000000000000:31.5") == "melt lost-gap"
  expect outcome("{tempered} 200:34") == "melt lost-overshoot"
}

test "a loss is reported in every segment of the next run, until that's over or is lost too" {
  (loss, word) = each(("200:34", "lost-overshoot"), ("200:31.5", "lost-gap"))
  melted_again = "{tempered} {loss} 210:46 220:46 230:46 240:46"
  cooled_again = "{melted_again} 250:27 260:27 270:27"
  expect outcome("{tempered} {loss} 210:46 900:46") == "melt {word}"
  expect outcome(melted_again) == "cool {word}"
  expect outcome(cooled_again) == "rewarm {word}"
  expect outcome("{cooled_again} 280:31 290:31") == "rewarm in-temper"
  expect outcome("{cooled_again} 280:34") == "melt lost-overshoot"
  expect outcome("{cooled_again} 900:31") == "melt lost-gap"
}

test "a clock that jumps back leaves a gap" {
  expect outcome("{tempered} 65:31.5") == "rewarm in-temper"
  expect outcome("{tempered} 64.999:31.5") == "melt lost-gap"
  expect outcome("0:46 10:46 20:46 1:46 30:46") == "melt not-yet"
}

fn short_lived() -> Recipe {
  Recipe { ..short_recipe(), working_seconds: 30, floor: 29, cold_seconds: 10 }
}

test "age and cold time start from 0 when the batch is next in temper" {
  (ending, word) = each(("110:28", "lost-cold"), ("111:31", "lost-age"))
  nearly =
    "{tempered} 90:28 100:31 {ending} 120:46 135:46 150:46 160:27 170:27 180:27 185:20 190:31"
  expect outcome(nearly, short_lived()) == "rewarm {word}"

  used_up = "{nearly} 200:31 210:28 220:31 230:31"
  expect outcome(used_up, short_lived()) == "rewarm in-temper"
  expect outcome("{used_up} 230.001:28", short_lived()) == "melt lost-cold"
  expect outcome("{used_up} 230.001:31", short_lived()) == "melt lost-age"
}

test "the longest times that there are don't overflow" {
  longest: Seconds = 9223372036854775.807
  endless = Recipe {
    ..short_lived(),
    max_gap_seconds: longest,
    working_seconds: longest,
    cold_seconds: longest,
  }

  readings = "{tempered} 90:20 {longest}:20"
  expect outcome(readings, endless) == "rewarm in-temper"
  expect outcome(readings, Recipe { ..endless, cold_seconds: 10 }) == "melt lost-cold"
}
