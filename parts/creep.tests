type Millis = Int where 0 <= it <= 3000

test "no more than five marks are kept, however the readings are timed" (
  interval: Millis,
  gaps: List<Millis>,
) {
  settings = Settings { ..Settings(10, 15), drift_interval: 1ms * interval }
  var creep = Creep(), time = 0s
  for gap in gaps {
    for _ in 0..20 {
      time += 100us * gap
      window = Summary { low: 0, high: 20, level: 10, slope: 0, middle: time }
      creep.watch(time, window, false, settings)
      expect creep.marks.size <= 5
    }
  }
}
