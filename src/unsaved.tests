test "a hotter or a cooler reading is kept when another one's save ends" {
  var readings = Readings.new()
  batch = BatchId { name: "b", serial: 1 }
  warm = Reading { at: 1, celsius: 31, known: none }
  hot = Reading { at: 2, celsius: 34, known: none }
  cold = Reading { at: 2, celsius: 20, known: none }
  both = each(Extremes { coolest: warm, hottest: hot }, Extremes { coolest: cold, hottest: warm })
  expect readings.note(batch, warm) == Extremes.of_one(warm)
  expect readings.note(batch, if both.has(hot) { hot } else { cold }) == both
  expect readings.note(BatchId { name: "b", serial: 2 }, warm) == Extremes.of_one(warm)

  readings.mark_saved(batch, Extremes.of_one(warm))
  expect readings.note(batch, warm) == both
  readings.mark_saved(batch, both)
  expect readings.note(batch, warm) == Extremes.of_one(warm)
}
