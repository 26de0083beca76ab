import ./samples { dark }

test "a batch keeps the recipe that it started with, whatever happens to the file" {
  var state = State {}
  expect state.open("b", "dark", Map.of_pairs([("dark", dark())])) is none

  hotter = Recipe { ..dark(), melt: recipe.Target { low: 55, high: 58, hold_seconds: 1 } }
  expect state.open("b", "dark", Map.of_pairs([("dark", hotter)])) is none
  expect state.open("b", "dark", Map()) is none
  expect state.record("b", Reading { at: 0, celsius: 46 }).action == :hold
}
