// A load is reported at most once, and never if it was captured.
part of proved

// What the readings have shown since the last event.
type Progress = nothing | came | went

// This makes any calls on a new scale, with any saved correction that's accepted, and returns
// whether every report was of a load of its own:
// - The load arrived after the last capture, and after the load that was last reported.
// - It arrived at least `debounce` before its report.
// - Since the last event, the readings have shown a load, and then fallen to empty or come to rest.
//
// Loads are told apart by when they arrived, so it skips a reading that's no later than the last.
pub fn is_each_report_new(settings: Settings, correction: Int, calls: [Call]) -> Bool {
  claim if succeeds { result }

  var scale = Scale.with_correction(settings, correction), progress = Progress.nothing
  var now: Duration? = none, done_until: Duration? = none
  for call in calls {
    invariant scale.latest?.time == now
    invariant scale.is_done_with_loads_until(done_until)
    invariant if progress == :nothing { scale.loads.unsettled is none }
    invariant if progress != :went { not scale.loads.has_seen_unsettled_fall() }

    :feed(time, value) = call else {
      _ = make(edit scale, call)
      continue
    }

    if now is some(last) and time <= last { continue }
    now = time

    net = value - scale.zero - scale.container
    event = scale.feed(time, value) catch _ { return false }
    if progress == :nothing and net - settings.tolerance >= settings.min_change {
      progress = :came
    } else if progress == :came and (net < settings.min_change or scale.is_steady()) {
      progress = :went
    }

    match event else continue {
      :captured(_) => done_until = time
      :missed(missed) => {
        if progress != :went or time - missed.arrived < settings.debounce { return false }
        if done_until is some(done) and missed.arrived <= done { return false }
        done_until = missed.arrived
      }
    }

    progress = :nothing
  }

  true
}

// A load is reported only if it was there without a break for readings at three different times.
// This makes any calls on a new scale, with any saved correction that's accepted and any times, and
// returns whether that was so since the event before each report.
pub fn is_each_report_read_thrice(settings: Settings, correction: Int, calls: [Call]) -> Bool {
  claim if succeeds { result }

  var scale = Scale.with_correction(settings, correction)
  var now: Duration? = none, times = 0, was_there = false
  for call in calls {
    invariant scale.latest?.time == now and has_run_for_at_most(scale, times)
    invariant was_there or not scale.loads.is_due_a_report()

    :feed(time, value) = call else {
      _ = make(edit scale, call)
      continue
    }

    is_empty = value - scale.zero - scale.container < settings.min_change
    event = scale.feed(time, value) catch _ { continue }
    times = if is_empty { 0 } else if now == time { max(times, 1) } else { min(times + 1, 3) }
    now = time
    if times == 3 { was_there = true }
    if event is some(:missed(_)) and not was_there { return false }
    if event is not none { was_there = false }
  }

  true
}

// Whether the scale's own run of loaded readings takes in no more different times than this, up
// to 3.
spec fn has_run_for_at_most(scale: Scale, times: Int) -> Bool {
  (second, third) = (scale.earlier_times.second, scale.earlier_times.third)
  0 <= times <= 3
    and (if second is some(time) { scale.latest is some(next) and time < next.time })
    and (if third is some(time) { second is some(next) and time < next })
    and if scale.loads.presence.run is some(run) and not run.is_empty {
      times >= 1
        and (if second is some(time) and run.since <= time { times >= 2 })
        and if third is some(time) and run.since <= time { times >= 3 }
    }
}
