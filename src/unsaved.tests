test "a hotter or a cooler reading is kept when another one's save ends" {
  var readings = Readings.new()
  warm = Reading { at: 1, celsius: 31 }
  hot = Reading { at: 2, celsius: 34 }
  cold = Reading { at: 2, celsius: 20 }
  both = each(Extremes { coolest: warm, hottest: hot }, Extremes { coolest: cold, hottest: warm })
  expect readings.note("b", warm) == Extremes.of_one(warm)
  expect readings.note("b", if both.has(hot) { hot } else { cold }) == both
  expect readings.note("other", warm) == Extremes.of_one(warm)

  readings.mark_saved("b", Extremes.of_one(warm))
  expect readings.note("b", warm) == both
  readings.mark_saved("b", both)
  expect readings.note("b", warm) == Extremes.of_one(warm)
}
