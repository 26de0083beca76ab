// The recipes and helpers that the tests share. The sample recipes are those in recipes.json, and
// aren't here.
import json
import ./progress { Progress, Reading }
import ./recipe { Celsius, Recipe, Thousandths }

// The short recipe has dark chocolate's temperatures, but is in temper after 80 seconds.
pub const short_json = """
  \{
    "melt": \{ "low": 45, "high": 50, "hold_seconds": 30 },
    "cool": \{ "low": 27, "high": 28, "hold_seconds": 20 },
    "rewarm": \{ "low": 31, "high": 32, "hold_seconds": 10 },
    "limit": 33,
    "max_gap_seconds": 15
  }
  """

// The long recipe has dark chocolate's real holding times, and the default gap of 30 seconds.
pub const long_json = """
  \{
    "melt": \{ "low": 45, "high": 50, "hold_seconds": 300 },
    "cool": \{ "low": 27, "high": 28, "hold_seconds": 120 },
    "rewarm": \{ "low": 31, "high": 32, "hold_seconds": 60 },
    "limit": 33
  }
  """

pub fn with_fields(recipe_json: Str, fields: Str) -> Text {
  recipe_json.replace(`"limit": 33`, `"limit": 33, ` + fields)
}

// Gives one segment of a recipe an aim.
pub fn with_aim(recipe_json: Str, segment: Str, aim: Str) -> Text {
  opening = "\"{segment}\": \{"
  recipe_json.replace(opening, "{opening} \"aim\": {aim},")
}

pub fn short_recipe() -> Recipe {
  json.try_decode<Recipe>(short_json) else panic("the short recipe is valid")
}

// Returns the progress after one connection's readings, which are written as "seconds:degrees".
pub fn progress_after(readings: Str, recipe: Recipe = short_recipe()) -> Progress {
  var reached = Progress.new()
  for word in readings.words() {
    (at, celsius) = word.cut(':')
    reached = reached.after(recipe, Reading {
      at: Thousandths.read(at) else panic("bad time in {word}"),
      celsius: Celsius.read(celsius else "") else panic("bad temperature in {word}"),
      known: reached.latest,
    })
  }

  reached
}

// These readings take the short recipe to the end of each segment.
pub const melted = "0:46 10:46 20:46 30:46"
pub const cooled = "{melted} 40:27.5 50:27.5 60:27.5"
pub const tempered = "{cooled} 70:31.5 80:31.5"
