// The recipes and helpers that the tests share.
import json
import ./recipe { Recipe, Seconds, Thousandths }

pub const dark_json = """
  \{
    "melt": \{ "low": 45, "high": 50, "hold_seconds": 30 },
    "cool": \{ "low": 27, "high": 28, "hold_seconds": 20 },
    "rewarm": \{ "low": 31, "high": 32, "hold_seconds": 10 },
    "limit": 33,
    "max_gap_seconds": 15
  }
  """

// Dark chocolate with its real holding times, and the default gap of 30 seconds.
pub const long_dark_json = """
  \{
    "melt": \{ "low": 45, "high": 50, "hold_seconds": 300 },
    "cool": \{ "low": 27, "high": 28, "hold_seconds": 120 },
    "rewarm": \{ "low": 31, "high": 32, "hold_seconds": 60 },
    "limit": 33
  }
  """

pub fn with_fields(recipe_json: Str, fields: Str) -> Text {
  recipe_json.replace(`"limit": 33`, `"limit": 33, ` + fields)
}

// Gives one segment of a recipe an aim.
pub fn with_aim(recipe_json: Str, segment: Str, aim: Str) -> Text {
  opening = "\"{segment}\": \{"
  recipe_json.replace(opening, "{opening} \"aim\": {aim},")
}

pub fn dark() -> Recipe {
  json.try_decode<Recipe>(dark_json) else panic("the sample is valid")
}

pub fn parse_seconds(text: Str) -> Seconds? { Seconds.of(try Thousandths.read(text)) }
