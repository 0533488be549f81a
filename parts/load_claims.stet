// What `Loads.watch` claims, and the terms that claims about loads are written in. In each claim,
// `self` is the state after the sample, and `before` is the state before it.
part of loads

// What stands behind the promises of `Scale.feed`

// A load that comes to rest is captured, unless it's drift, it's no real change from the load
// that's held, or a lighter container may have uncovered it.
spec fn Loads.captures_a_steady_load(
  self,
  before: Loads,
  sample: Sample,
  change: Change?,
  settings: Settings,
) -> Bool {
  base = before.pile.hidden_up_to(sample.base)
  if sample.rest is some(rest)
      and not before.is_drifting()
      and (if before.held is some(held) { rest.low - held >= settings.min_change })
      and min(sample.reading.value, rest.level) - base >= settings.min_change {
    change is some(:settled(_))
  }
}

spec fn is_a_load_at_rest(rest: Summary, sample: Sample, settings: Settings) -> Bool {
  sample.rest?.level == rest.level and rest.level - sample.base >= settings.min_change
}

// An empty pan lets go of its load, unless that's creeping under the container.
spec fn Loads.lets_go_when_empty(self, before: Loads, sample: Sample, settings: Settings) -> Bool {
  value = sample.reading.value
  if zone_of(value, sample.base, settings) == :empty and @has_lasted(sample, settings) {
    @unsettled is none
      and (@holds_nothing_but(value, settings)
        or (@held == before.held and @creep.is_hidden_by(sample.base)))
  }
}

// What's captured is remembered, nothing else takes memory, and nothing that's remembered is above
// a pan at rest.
spec fn Loads.remembers_only_captures(
  self,
  before: Loads,
  sample: Sample,
  change: Change?,
  settings: Settings,
) -> Bool {
  @pile.is_spaced(settings)
    and (if sample.rest is some(rest) { @pile.has_nothing_above(rest.high) })
    and if change is some(:settled(_)) {
      @held == sample.reading.value
        and @pile.spans(sample.base, sample.reading.value)
        and @pile.size() <= before.pile.size() + 1
    } else {
      @pile.size() <= before.pile.size()
    }
}

spec fn Loads.has_lasted(self, sample: Sample, settings: Settings) -> Bool {
  @presence.run is some(run)
    and (sample.rest is not none or sample.reading.time - run.since >= settings.debounce)
}

// Whether the last capture has been let go of, or only noise sets it apart from this reading.
pub spec fn Loads.holds_nothing_but(self, value: Int, settings: Settings) -> Bool {
  if @held is some(held) { (held - value).abs() <= settings.tolerance }
}

// Facts about creep and drift, for laws/creep.stet and laws/drift.stet

// Only a capture begins creep, and readings that aren't steady never move the load that's held.
spec fn Loads.has_creep_facts(
  self,
  before: Loads,
  sample: Sample,
  change: Change?,
  settings: Settings,
) -> Bool {
  @holds_a_creeping_load(before, sample, change, settings)
    and @creep.has_marks_of(before.creep)
    and (if sample.rest is none { @held is none or @held == before.held })
    and if change is some(:settled(_)) and before.creep.phase == :landing {
      @creep.phase == :creeping(sample.base)
    } else {
      @creep.phase == before.creep.phase
    }
}

// A creeping load that's held inside the window is neither captured nor let go of.
spec fn Loads.holds_a_creeping_load(
  self,
  before: Loads,
  sample: Sample,
  change: Change?,
  settings: Settings,
) -> Bool {
  if before.held is some(held)
      and before.creep.goes_on_at(sample.reading.value, sample.base, settings)
      and (if sample.rest is some(rest) { rest.low <= held <= rest.high }) {
    change is not some(:settled(_)) and (@held == held or @held == sample.reading.value)
  }
}

// Drift is never captured, and is watched for afresh from each capture.
spec fn Loads.has_drift_facts(
  self,
  before: Loads,
  sample: Sample,
  change: Change?,
  settings: Settings,
) -> Bool {
  if change is some(:settled(rest)) {
    not before.is_drifting()
      and sample.rest == rest
      and @drift
        == if settings.max_drift > 0 {
          Drift(sample.reading, rest, sample.base, settings)
        } else {
          none
        }
  } else {
    @drift == before.drift
  }
}

// Facts about what a container hides, for laws/containers.stet

// What may have been hidden or lifted is settled at rest.
spec fn Loads.has_container_facts(
  self,
  before: Loads,
  sample: Sample,
  change: Change?,
  settings: Settings,
) -> Bool {
  @pile.cover
      == (if sample.rest is none { max(before.pile.cover, sample.base) } else { sample.base })
    and (if sample.rest is not none {
      @presence.fell_at is none and @pile.presence.fell_at is none
    })
    and @still_knows_a_box(before, sample, change, settings)
}

// A box that stays is remembered, and isn't captured again if it would be known.
spec fn Loads.still_knows_a_box(
  self,
  before: Loads,
  sample: Sample,
  change: Change?,
  settings: Settings,
) -> Bool {
  value = sample.reading.value
  every bottom: Int {
    every low: Int {
      if before.remembers(bottom, low)
          and sample.shows(bottom, low, settings)
          and (if before.drift is some(drift) { drift.low <= value <= drift.high })
          and (sample.base >= low or value - sample.base >= settings.min_change) {
        high = low + settings.tolerance
        was_known = sample.base >= low or before.would_know(low, high)
        @remembers(bottom, low)
          and (if was_known and (sample.rest is none or value <= high) {
            @would_know(low, high) and change is not some(:settled(_))
          })
      }
    }
  }
}

// Whether a captured box that lies between these levels is in the pile, and can only seem to have
// left while a container hides it.
pub spec fn Loads.remembers(self, bottom: Int, top: Int) -> Bool {
  @pile.keeps(bottom, top) and (@presence.fell_at is none or @pile.cover >= top)
}

// Whether such a box would be known if it came to rest between these readings.
pub spec fn Loads.would_know(self, low: Int, high: Int) -> Bool {
  @pile.cover >= low
    or (@held is some(held)
      and low <= held <= high
      and if @drift is some(drift) { drift.low <= high and low <= drift.high })
}

// Facts about noticing a load, for laws/next_load.stet

// A load is found when it has outlasted the debounce, and is kept until there's an event.
spec fn Loads.has_next_load_facts(
  self,
  before: Loads,
  sample: Sample,
  earlier: EarlierTimes,
  change: Change?,
  settings: Settings,
) -> Bool {
  zone = zone_of(sample.reading.value, sample.base, settings)
  is_ready = before.pile.cover == sample.base
    and before.holds_no_load(sample.base, settings)
    and not before.creep.is_creeping()
  is_found = is_ready
    and @drift is none
    and zone == :heavy
    and @has_lasted(sample, settings)
    and @has_three_times(earlier)
  @presence.run == continued(before.presence.run, sample, settings)
    and (if is_ready and change is not some(:settled(_)) {
      @holds_no_load(sample.base, settings)
        and (zone != :heavy or sample.rest is none or @is_drifting())
    })
    and if change is none and (before.is_due_a_report() or is_found) { @is_due_a_report() }
}

spec fn Loads.has_three_times(self, earlier: EarlierTimes) -> Bool {
  @presence.run is some(run) and has_three_times(run, earlier)
}

// Whether the readings have all been empty, or all not, since this time, or earlier.
pub spec fn Loads.has_run(
  self,
  is_empty: Bool,
  since: Duration,
  base: Base,
  settings: Settings,
) -> Bool {
  @presence.run is some(run)
    and run.is_empty == is_empty
    and run.since <= since
    and (zone_of(run.low, base, settings) == :empty) == is_empty
    and (zone_of(run.peak, base, settings) == :empty) == is_empty
}

// Whether the last capture has been let go of, or is too light to count as a load.
pub spec fn Loads.holds_no_load(self, base: Int, settings: Settings) -> Bool {
  if @held is some(held) { held - base < settings.min_change }
}

pub spec fn Loads.is_due_a_report(self) -> Bool {
  @unsettled is some(unsettled) and unsettled.is_due_a_report
}

// Facts about missed loads, for laws/reports.stet

// An event leaves no load to report, and one is reported only once it has been read at three times.
spec fn Loads.has_report_facts(
  self,
  before: Loads,
  sample: Sample,
  earlier: EarlierTimes,
  change: Change?,
  settings: Settings,
) -> Bool {
  time = sample.reading.time
  (if change is not none { @unsettled is none })
    and (if change is some(:left_early(_)) or @is_due_a_report() {
      before.is_due_a_report() or @has_three_times(earlier)
    })
    and (if before.has_nothing_after(time, settings) { @has_nothing_after(time, settings) })
    and @reports_only_after_a_fall(before, sample, change, settings)
    and @is_done_after_an_event(before, time, change)
}

// A load that's reported has shown a clear load, and then fallen to empty or come to rest.
spec fn Loads.reports_only_after_a_fall(
  self,
  before: Loads,
  sample: Sample,
  change: Change?,
  settings: Settings,
) -> Bool {
  zone = zone_of(sample.reading.value, sample.base, settings)
  (if @unsettled is not none { before.unsettled is not none or zone == :heavy })
    and if change is some(:left_early(_)) or @has_seen_unsettled_fall() {
      before.unsettled is not none
        and (before.has_seen_unsettled_fall() or zone == :empty or sample.rest is not none)
    }
}

// It arrived after all that has had an event.
spec fn Loads.is_done_after_an_event(self, before: Loads, time: Duration, change: Change?) -> Bool {
  is_later = if before.unsettled is some(load) { load.since < time } else { true }
  (if change is some(:left_early(load)) { before.unsettled?.since == load.since })
    and (if change is some(:settled(_)) { @is_done_until(time) })
    and (if is_later and before.is_done_until(none) {
      @is_done_until(none) and if change is some(:left_early(load)) { @is_done_until(load.since) }
    })
    and every done: Duration {
      if is_later and done < time and before.is_done_until(done) { @is_done_until(done) }
    }
}

// Whether no run of readings began after this time, and any unsettled load had outlasted the
// debounce by then.
pub spec fn Loads.has_nothing_after(self, time: Duration, settings: Settings) -> Bool {
  (if @presence.run is some(run) { run.since <= time })
    and if @unsettled is some(unsettled) { time - unsettled.since >= settings.debounce }
}

// Whether no load that arrived by this time can still be reported, and the same will be so of an
// unsettled load once it has been.
pub spec fn Loads.is_done_until(self, done: Duration?) -> Bool {
  (if @unsettled is some(unsettled) and @has_been_loaded_since(unsettled.since) {
    @presence.fell_at is none
  })
    and if done is some(time) {
      (if @unsettled is some(unsettled) { time < unsettled.since })
        and if @has_been_loaded_since(time) {
          @presence.fell_at is none
            and @held is some(held)
            and @presence.run is some(run)
            and held >= run.low
        }
    }
}

spec fn Loads.has_been_loaded_since(self, time: Duration) -> Bool {
  @presence.run is some(run) and not run.is_empty and run.since <= time
}

pub spec fn Loads.has_seen_unsettled_fall(self) -> Bool {
  @unsettled is not none and @presence.fell_at is not none
}
