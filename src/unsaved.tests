const batch = BatchId { name: "b", serial: 1 }

test "a hotter or a cooler reading is kept when another one's save ends" {
  var readings = Readings.new()
  warm = Reading { at: 1, celsius: 31, known: none }
  hot = Reading { at: 2, celsius: 34, known: none }
  cold = Reading { at: 2, celsius: 20, known: none }
  both = each(Extremes { coolest: warm, hottest: hot }, Extremes { coolest: cold, hottest: warm })
  only_warm = Pending { extremes: Extremes.of_one(warm) }
  expect readings.note(batch, warm, false) == only_warm
  expect readings.note(batch, if both.has(hot) { hot } else { cold }, false).extremes == both
  expect readings.note(BatchId { name: "b", serial: 2 }, warm, false) == only_warm

  readings.mark_saved(batch, only_warm, warm)
  expect readings.note(batch, warm, false).extremes == both
  readings.mark_saved(batch, Pending { extremes: both }, warm)
  expect readings.note(batch, warm, false) == only_warm
}

test "a later cold reading, or a stopped clock, is kept until its own save ends" {
  var readings = Readings.new()
  first = Reading { at: 1, celsius: 20, known: none }
  second = Reading { at: 2, celsius: 20, known: none, clock_has_stopped: each(true, false) }
  with_first = readings.note(batch, first, true)
  with_second = readings.note(batch, second, not second.clock_has_stopped)
  expect with_second.latest_wearing == first and with_second.first_stopped is none

  readings.mark_saved(batch, with_first, first)
  left = readings.pending(batch)
  expect (if second.clock_has_stopped { left.first_stopped } else { left.latest_wearing }) == second

  readings.mark_saved(batch, with_second, second)
  expect readings.batches().is_empty()
}
