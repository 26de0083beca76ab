import ./samples { dark_json, with_aim }

fn complaint(part: Str, replacement: Str) -> Text {
  _ = json.decode<Recipe>(dark_json.replace(part, replacement)) catch e { return "{e}" }
  "none"
}

test "a recipe that can't temper is refused, with the reason" {
  expect complaint(`"low": 45`, `"low": 51`).contains("low can't be above high")
  expect complaint(`"high": 28`, `"high": 32.5`).contains("cool can't be warmer than rewarm")
  expect complaint(`27, "high": 28`, `31.5, "high": 32`).contains("cool can't be warmer")
  expect complaint(`"limit": 33`, `"limit": 31.9`).contains("below the top of rewarm's band")
  expect complaint(`"limit": 33`, `"limit": 45`).contains("must be below melt's band")
  expect complaint(`"hold_seconds": 20`, `"hold_seconds": -1`).contains("cool.hold_seconds")
  expect complaint(`_seconds": 15`, `_seconds": 0`).contains("max_gap_seconds must be above 0")
}

test "a recipe's numbers aren't rounded" {
  expect complaint(`"limit": 33`, `"limit": 33.00001`).contains("limit")
  expect complaint(`"hold_seconds": 20`, `"hold_seconds": 20.0001`).contains("cool.hold_seconds")
}

test "the limit may be the top of the working band, and the two lower bands may overlap" {
  expect complaint(`"limit": 33`, `"limit": 32`) == "none"
  expect complaint(`"high": 28`, `"high": 31.5`) == "none"
}

test "readings may be 30 seconds apart, unless the recipe says otherwise" {
  expect json.decode<Recipe>(dark_json).max_gap_seconds == 15

  without_gap = dark_json.replace(",\n  \"max_gap_seconds\": 15", "")
  expect json.decode<Recipe>(without_gap).max_gap_seconds == 30
}

fn complaint_with(fields: Str) -> Text { complaint(`"limit": 33`, `"limit": 33, ` + fields) }

test "a working life that makes no sense is refused, with the reason" {
  expect complaint_with(`"working_seconds": 0`).contains("working_seconds must be above 0")
  expect complaint_with(`"working_seconds": -1`).contains("working_seconds")
  expect complaint_with(`"floor": 31.0001`).contains("the floor can't be above rewarm.low")
  expect complaint_with(`"floor": 29, "cold_seconds": -0.001`).contains("cold_seconds")
  expect complaint_with(`"cold_seconds": 0.001`).contains("cold_seconds needs a floor")
}

test "each part of a working life may be left out" {
  fields = each(`"working_seconds": 0.001`, `"floor": 31`, `"floor": -5`, `"cold_seconds": 0`)
  expect complaint_with(fields) == "none"

  plain = json.decode<Recipe>(dark_json)
  expect plain.working_seconds is none and plain.floor is none and plain.cold_seconds == 0
}

fn complaint_about_aim(segment: Str, aim: Str) -> Text {
  complaint(dark_json, with_aim(dark_json, segment, aim))
}

test "an aim that's outside its own band, or has too many decimals, is refused" {
  (segment, aim) = each(
    ("melt", "44.9999"),
    ("melt", "50.0001"),
    ("cool", "26.9999"),
    ("cool", "28.0001"),
    ("rewarm", "30.9999"),
    ("rewarm", "32.0001"),
  )
  expect complaint_about_aim(segment, aim).contains("the aim can't be below low or above high")
  expect complaint_about_aim("cool", "27.50001").contains("cool.aim")
}

test "an aim may be anywhere in its band, and each may be left out" {
  expect complaint_about_aim("cool", each("27", "27.5001", "28")) == "none"

  part = json.decode<Recipe>(with_aim(dark_json, "rewarm", "31.7"))
  expect part.melt.aim is none and part.cool.aim is none and part.rewarm.aim == 31.7
}
