import ./fixtures { short_json, with_aim, with_fields }

fn complaint(recipe_json: Str) -> Text {
  _ = json.decode<Recipe>(recipe_json) catch e { return "{e}" }
  "none"
}

fn edited(part: Str, replacement: Str) -> Text { short_json.replace(part, replacement) }

test "a recipe that can't temper is refused, with the reason" {
  expect complaint(edited(`"low": 45`, `"low": 51`)).contains("low can't be above high")
  expect complaint(edited(`"high": 28`, `"high": 32.5`))
    .contains("cool can't be warmer than rewarm")
  expect complaint(edited(`27, "high": 28`, `31.5, "high": 32`)).contains("cool can't be warmer")
  expect complaint(edited(`"limit": 33`, `"limit": 31.9`))
    .contains("below the top of rewarm's band")
  expect complaint(edited(`"limit": 33`, `"limit": 45`)).contains("must be below melt's band")
  expect complaint(edited(`"hold_seconds": 20`, `"hold_seconds": -1`)).contains("cool.hold_seconds")
  expect complaint(edited(`_seconds": 15`, `_seconds": 0`))
    .contains("max_gap_seconds must be above 0")
}

test "a recipe's numbers aren't rounded" {
  expect complaint(edited(`"limit": 33`, `"limit": 33.00001`)).contains("limit")
  expect complaint(edited(`"hold_seconds": 20`, `"hold_seconds": 20.0001`))
    .contains("cool.hold_seconds")
}

test "the limit may be the top of the working band, and the two lower bands may overlap" {
  expect complaint(edited(`"limit": 33`, `"limit": 32`)) == "none"
  expect complaint(edited(`"high": 28`, `"high": 31.5`)) == "none"
}

test "readings may be 30 seconds apart, unless the recipe says otherwise" {
  expect json.decode<Recipe>(short_json).max_gap_seconds == 15

  without_gap = short_json.replace(",\n  \"max_gap_seconds\": 15", "")
  expect json.decode<Recipe>(without_gap).max_gap_seconds == 30
}

test "a working life that makes no sense is refused, with the reason" {
  expect complaint(with_fields(short_json, `"working_seconds": 0`))
    .contains("working_seconds must be above 0")
  expect complaint(with_fields(short_json, `"working_seconds": -1`)).contains("working_seconds")
  expect complaint(with_fields(short_json, `"floor": 31.0001`))
    .contains("the floor can't be above rewarm.low")
  expect complaint(with_fields(short_json, `"floor": 29, "cold_seconds": -0.001`))
    .contains("cold_seconds")
  expect complaint(with_fields(short_json, `"cold_seconds": 0.001`))
    .contains("cold_seconds needs a floor")
}

test "each part of a working life may be left out" {
  fields = each(`"working_seconds": 0.001`, `"floor": 31`, `"floor": -5`, `"cold_seconds": 0`)
  expect complaint(with_fields(short_json, fields)) == "none"

  plain = json.decode<Recipe>(short_json)
  expect plain.working_seconds is none and plain.floor is none and plain.cold_seconds == 0
}

test "an aim that's outside its own band, or has too many decimals, is refused" {
  (segment, aim) = each(
    ("melt", "44.9999"),
    ("melt", "50.0001"),
    ("cool", "26.9999"),
    ("cool", "28.0001"),
    ("rewarm", "30.9999"),
    ("rewarm", "32.0001"),
  )
  expect complaint(with_aim(short_json, segment, aim))
    .contains("the aim can't be below low or above high")
  expect complaint(with_aim(short_json, "cool", "27.50001")).contains("cool.aim")
}

test "an aim may be anywhere in its band, and each may be left out" {
  expect complaint(with_aim(short_json, "cool", each("27", "27.5001", "28"))) == "none"

  part = json.decode<Recipe>(with_aim(short_json, "rewarm", "31.7"))
  expect part.melt.aim is none and part.cool.aim is none and part.rewarm.aim == 31.7
}
