// No load goes unnoticed once the pan has been seen to be bare.
part of proved

// A load is captured if it comes to rest, and reported if it leaves first. This takes a scale in
// any state, and any readings that begin with a steady one. It returns whether that was so of each
// load that isn't zeroed away, up to any correction of drift.
//
// A load has come if a reading is at least `min_change` plus the tolerance, and none has been empty
// for `debounce`, or at the last three different times. It has gone once they've all been empty for
// that long. Steady readings needn't wait. Before it comes, the pan has to be bare in the same way,
// and more than the tolerance short of `min_change`.
//
// A container that has only just been tared may still be creeping, and a slow change then passes
// for its creep. So until the next jump, no load counts, and the pan is bare only if it's steady.
// Nor does a captured container's drift count, and no report is due while that's watched for.
pub fn is_each_load_noticed(
  edit scale: Scale,
  first: (Duration, Value),
  readings: [(Duration, Value)],
) -> Bool {
  claim if succeeds { result }

  before = ZeroPoint.of(scale)
  _ = scale.feed(first.0, first.1)
  if not scale.is_steady() or has_drifted(scale, before) { return true }

  var onlooker = if has_zeroed_itself(scale, before) {
    Onlooker.of_zeroed(scale)
  } else {
    Onlooker { awaits_jump: scale.loads.creep.is_hidden_by(scale.zero + scale.container) }
  }

  onlooker.is_content_with_all(edit scale, readings)
}

// The same is so from a press of the zero key, on a scale in any state.
pub fn is_each_load_noticed_after_key(edit scale: Scale, readings: [(Duration, Value)]) -> Bool {
  claim if succeeds { result }

  scale.set_zero()
  var onlooker = Onlooker.of_zeroed(scale)
  onlooker.is_content_with_all(edit scale, readings)
}

type Stage = unknown | bare | loaded

// Someone who sees only the readings, whether they're steady or jump, and the events.
type Onlooker {
  stage: Stage = :unknown,
  is_empty: Bool? = none,
  since: Duration = 0s,

  // The latest reading's time, and how many different ones there have been from `since`, up to 3.
  now: Duration = 0s,
  times: Int = 0,

  awaits_jump: Bool = false,
}

// A pan that has been zeroed is bare at once, unless a container below 0 makes it weigh something.
fn Onlooker.of_zeroed(scale: Scale) -> Onlooker {
  Onlooker { stage: if scale.container >= 0 { :bare } else { :unknown } }
}

fn Onlooker.is_content_with_all(
  edit self,
  edit scale: Scale,
  readings: [(Duration, Value)],
) -> Bool {
  proved require @agrees_with(scale)

  claim if succeeds { result }

  for (time, value) in readings {
    // What the onlooker has seen always fits what the scale holds.
    invariant @agrees_with(scale)

    before = ZeroPoint.of(scale)
    if not @is_content_with(edit scale, time, value) { return false }
    if has_drifted(scale, before) { break }
  }

  true
}

// Feeds a reading, and returns false if that should have given an event and didn't.
fn Onlooker.is_content_with(edit self, edit scale: Scale, time: Duration, value: Value) -> Bool {
  proved require @agrees_with(scale)

  claim if succeeds {
    result and (has_drifted(scale, ZeroPoint.of(old scale)) or @agrees_with(scale))
  }

  settings = scale.settings
  net = value - scale.zero - scale.container
  before = ZeroPoint.of(scale)
  event = scale.feed(time, value)
  if has_zeroed_itself(scale, before) {
    self = Onlooker.of_zeroed(scale)
    return true
  }

  is_captured = event is some(:captured(_))
  if scale.window.summary() is some(now) and now.high - now.low >= settings.min_change {
    @awaits_jump = false
  }

  // These steps keep the proof quick.
  spec creep = scale.loads.creep
  prove @awaits_jump or not creep.is_hidden_by((old scale).zero + scale.container)
  prove if @stage != :unknown and not is_captured { @awaits_jump or not creep.is_creeping() }

  zone = zone_for(net, settings)
  is_empty = zone == :empty
  if @is_empty != is_empty {
    @since = time
    @times = 1
  } else if time > @now and @times < 3 {
    @times += 1
  }

  @is_empty = is_empty
  @now = time

  // So do these.
  spec base = (old scale).zero + scale.container
  prove @has_counted_times_of(scale)
  prove scale.loads.has_run(is_empty, @since, base, settings)

  if @stage != :unknown and zone == :heavy and scale.is_steady() {
    @stage = :unknown
    return is_captured or @awaits_jump or scale.loads.is_drifting()
  }

  // A container that has drifted into view is no longer a bare pan.
  if scale.loads.is_drifting()
      and scale.window.summary() is some(now)
      and zone_for(net - (value - now.low), settings) != :empty {
    @stage = :unknown
  }

  if is_captured { @stage = :unknown }
  if event is some(:missed(_)) and @stage == :loaded { @stage = :bare }
  if not scale.is_steady() and (@awaits_jump or time - @since < settings.debounce) { return true }

  match zone {
    :empty if @stage == :loaded => return false
    :empty => if net + settings.tolerance < settings.min_change { @stage = :bare }
    :light => if scale.is_steady() { @stage = :unknown }
    :heavy => if @stage == :bare
        and event is none
        and @times == 3
        and not @awaits_jump
        and scale.loads.drift is none {
      @stage = :loaded
    }
  }

  true
}

// This is kept apart from the code's `zone_of`, so that a slip there can't change the law too.
fn zone_for(net: Int, settings: Settings) -> Zone {
  if net < settings.min_change { return :empty }
  if net - settings.min_change >= settings.tolerance { :heavy } else { :light }
}

spec fn Onlooker.agrees_with(self, scale: Scale) -> Bool {
  loads = scale.loads
  base = scale.zero + scale.container
  scale.latest is not none
    and loads.pile.cover == base
    and (if @is_empty is some(is_empty) { loads.has_run(is_empty, @since, base, scale.settings) })
    and (@stage == :unknown or loads.holds_no_load(base, scale.settings))
    and (@stage != :loaded or loads.is_due_a_report())
    and (if @stage != :unknown and loads.drift is some(drift) {
      drift.low - base < scale.settings.min_change
    })
    and (@is_empty is none or @has_counted_times_of(scale))
    and if @awaits_jump {
      @stage != :loaded
    } else {
      not loads.creep.is_hidden_by(base)
        and (@stage == :unknown or not loads.creep.is_creeping() or reads_empty(scale))
    }
}

spec fn Onlooker.has_counted_times_of(self, scale: Scale) -> Bool {
  scale.latest?.time == @now
    and @since <= @now
    and (if @times >= 2 { scale.earlier_times.second is some(time) and @since <= time })
    and if @times >= 3 { scale.earlier_times.third is some(time) and @since <= time }
}

spec fn reads_empty(scale: Scale) -> Bool {
  scale.latest is some(latest)
    and latest.value - scale.zero - scale.container < scale.settings.min_change
}
