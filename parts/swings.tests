import ./units { max_value }

fn middles(values: [Value]) -> List<Int> {
  var swings = Swings(0)
  values.filter_map(value => swings.add(value, 15)?.middle)
}

test "a free swing gives its middle at every turn" {
  expect middles([900, 1800, 900, 1350, 1125, 1200]) == [1200, 1200, 1200]
}

test "noise within the tolerance isn't a turn" {
  expect middles([900, 885, 1800, 1785, 1800, 900, 915]) == []
  expect middles([900, 885, 1800, 1785, 1800, 900, 916]) == [1200]
}

test "a swing that doesn't shrink has no middle" {
  expect middles([500, 0, 500, -100, 900, 0]) == []
}

test "the largest swing doesn't overflow" {
  expect middles([-max_value, max_value, -max_value / 2, 0]) == [max_value / 7 + 1]
}
