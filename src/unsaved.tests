test "a hotter reading is kept when a cooler one's save ends" {
  var readings = Readings.new()
  warm = Reading { at: 1, celsius: 31 }
  hot = Reading { at: 2, celsius: 34 }
  expect readings.note("b", warm) == warm
  expect readings.note("b", hot) == hot
  expect readings.note("other", warm) == warm

  readings.mark_saved("b", warm)
  expect readings.note("b", warm) == hot
  readings.mark_saved("b", hot)
  expect readings.note("b", warm) == warm
}
