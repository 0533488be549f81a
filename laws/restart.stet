// What's carried over a restart.
part of proved

pub type Comparison = same | different | not_comparable

// A load reads the same after a restart. This takes a scale in any state, starts another from its
// correction and container, and feeds that any readings. It compares their weights, unless they
// then have different corrections or readings.
pub fn compare_after_restart(before: Scale, readings: [(Duration, Value)]) -> Comparison {
  // Nor is a correction that a scale has given ever refused, with the same settings.
  claim succeeds and result != :different

  var after = Scale.with_correction(before.settings, before.correction())
  after.set_container(before.container)
  if after.zero != before.zero { return :different }

  for (time, value) in readings { _ = make(edit after, :feed(time, value)) }
  if after.correction() != before.correction() or not have_same_readings(after, before) {
    return :not_comparable
  }

  if after.weight() == before.weight() { :same } else { :different }
}

// Whether both are steady with the same mean, or both unsteady with the same latest reading.
fn have_same_readings(one: Scale, other: Scale) -> Bool {
  one.rest()?.level == other.rest()?.level
    and (one.is_steady() or one.latest?.value == other.latest?.value)
}
