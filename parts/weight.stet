import ./units { Step, max_value }

// A weight as a display shows it.
pub data Weight {
  steps: Int,
  amount: Int,  // The same weight in the unit of the readings.
}

// A reading, less the zero point and a container.
pub type Net = Int where -8 * max_value <= it <= 8 * max_value

// Rounds to the nearest step. A tie goes away from zero, so that a loss mirrors a gain.
pub fn rounded(net: Net, step: Step) -> Weight {
  claim is_nearest(result, net, step)
  claim if 2 * (result.amount - net).abs() == step { result.amount.abs() > net.abs() }

  whole = (2 * net.abs() + step) / (2 * step)
  steps = if net < 0 { -whole } else { whole }
  Weight { steps, amount: steps * step }
}

pub spec fn is_nearest(weight: Weight, net: Int, step: Int) -> Bool {
  weight.amount == weight.steps * step and -step <= 2 * (weight.amount - net) <= step
}
