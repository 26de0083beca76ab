// The recipes that the scenes give the server. Each is in the file under its case's name.
import ../fixtures { long_json, short_json, with_aim, with_fields }

// The columns are the times at which the segments end, with a reading every 10 seconds from 0.
pub table TestRecipe | melted: Int | cooled: Int | tempered: Int {
  short              | 30          | 60          | 80
  short_life         | 30          | 60          | 80
  long               | 300         | 430         | 500
  bar                | 300         | 430         | 500
  strict             | 300         | 430         | 500
  dark               | 300         | 430         | 500
}

pub fn TestRecipe.json(self) -> Text {
  match self {
    :short => short_json
    :short_life => with_fields(short_json, `"working_seconds": 45, "floor": 29, "cold_seconds": 10`)
    :long => long_json
    :bar => with_fields(long_json, `"working_seconds": 120, "floor": 29, "cold_seconds": 20`)
    :strict => with_fields(long_json, `"floor": 29`)
    :dark => sample_dark_json()
  }
}

// The same as the dark recipe of recipes.json.
fn sample_dark_json() -> Text {
  var dark = with_fields(long_json, `"working_seconds": 14400, "floor": 29, "cold_seconds": 300`)
  dark = with_aim(dark, "melt", "47.5")
  dark = with_aim(dark, "cool", "27.5")
  with_aim(dark, "rewarm", "31.5")
}

// Takes each recipe's name and its JSON.
pub fn recipes_file(recipes: List<(Text, Text)>) -> Text {
  "\{" + recipes.map(((name, json)) => "\"{name}\": {json}").join(", ") + "}"
}
