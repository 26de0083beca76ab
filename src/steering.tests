import ./fixtures { short_recipe }

test "the machine is steered toward the band" {
  expect action_toward(short_recipe().cool, 26.9999) == :heat
  expect action_toward(short_recipe().cool, each(27, 28)) == :hold
  expect action_toward(short_recipe().cool, 28.0001) == :cool
}

fn cooling_to(aim: Celsius) -> Target { Target { ..short_recipe().cool, aim } }

test "a machine holds only within a tenth of a degree of the aim" {
  expect action_toward(cooling_to(27.5), each(20, 27, 27.3999)) == :heat
  expect action_toward(cooling_to(27.5), each(27.4, 27.5, 27.6)) == :hold
  expect action_toward(cooling_to(27.5), each(27.6001, 28, 40)) == :cool
}

test "a machine never holds outside the band, however near the aim is" {
  expect action_toward(cooling_to(each(27, 27.05)), 26.9999) == :heat
  expect action_toward(cooling_to(27), each(27, 27.1)) == :hold
  expect action_toward(cooling_to(28), each(27.9, 28)) == :hold
  expect action_toward(cooling_to(each(27.95, 28)), 28.0001) == :cool
}

test "the furthest aims and temperatures that there are don't overflow" {
  lowest: Celsius = -922337203685477.5808
  highest: Celsius = 922337203685477.5807
  widest = Target { low: lowest, high: highest, hold_seconds: 1 }
  expect action_toward(Target { ..widest, aim: lowest }, lowest) == :hold
  expect action_toward(Target { ..widest, aim: lowest }, highest) == :cool
  expect action_toward(Target { ..widest, aim: highest }, lowest) == :heat
  expect action_toward(Target { ..widest, aim: highest }, highest) == :hold
}
