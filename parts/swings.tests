import ./units { max_value }

fn middles(values: [Value]) -> List<Int> {
  var swings = Swings(0)
  values.filter_map(value => swings.add(Reading { time: 0s, value }, 15)?.middle)
}

test "a free swing gives its middle at every turn" {
  expect middles([900, 1800, 900, 1350, 1125, 1200]) == [1200, 1200, 1200]
}

test "noise within the tolerance isn't a turn" {
  expect middles([900, 885, 1800, 1785, 1800, 900, 915]) == []
  expect middles([900, 885, 1800, 1785, 1800, 900, 916]) == [1200]
}

test "a swing that doesn't shrink has no middle" {
  expect middles([500, 0, 500, -100, 900, 0]) == []
}

test "a swing whose troughs are cut off gives its middle from three peaks" {
  trough = each(0, 15)
  expect middles([1700, trough, 900, 0, 500, 0]).last() == 100
}

test "peaks that head far below the sensor's cutoff were pushed, so only the last two count" {
  expect middles([1700, 0, 1100, 0, 550, 0]).last() == 366
}

test "a peak is found between its readings" {
  [before, at, after] = [-12, -4, 8].map(ms => Reading { time: 1ms * ms, value: 1000 - ms * ms })
    else panic("there are three")
  expect (Turn { at, before, after }.peak_above(100) - 900.0).abs() < 1e-9
}

test "the largest swing doesn't overflow" {
  expect middles([-max_value, max_value, -max_value / 2, 0]) == [max_value / 7 + 1]
}
