import settle { Settings }

test "the defaults are those in README.md, with halves rounded up" {
  expect Settings(5, 7) == Settings {
    step: 5,
    tolerance: 7,
    window: 500ms,
    max_slope: 4,
    min_change: 12,
    debounce: 200ms,
    zero: 0,
    zero_limit: 50,
    zero_band: 5,
    max_drift: 3,
    drift_interval: 1s,
    zero_at_start: false,
    recovery_wait: none,
  }
}

expect Settings(5, 2).min_change == 10
