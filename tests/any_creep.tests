// Creep of any size and speed, on the simulated spring, judged by what was really put on it.
import settle { Event, Settings }
import ./rig { Rig }
import ./signals { creeping }

// What the load is put on.
type Ground = bare_pan | tared_box | captured_load

// A load that lands at `landed`, and then creeps by `amount`, with a time constant in seconds.
data Creeper { landed: Duration, start: Int, amount: Int, lag: F64 }

fn Creeper.level(self, time: Duration) -> Int {
  creeping(@start, @start + @amount, @lag, time - @landed)
}

type Setup = usual | any_interval | any_settings

// Noise that makes a jump allows another capture. So all but the usual setup leave room for it, as
// README.md advises.
fn draw_rig(seed: u64, setup: Setup) -> Rig {
  var rig = match setup {
    :usual => return Rig.without_drift(seed)
    :any_interval => Rig { ..Rig(seed), drift_per_second: 0.0 }
    :any_settings => Rig.with_any_settings(seed)
  }

  settings = rig.scale.settings
  rig.use_settings(Settings { ..settings, min_change: 2 * settings.min_change })
  rig
}

// Puts down a load that will creep up or down by as much as 40 times the lightest load.
fn Rig.land(edit self, ground: Ground) -> Creeper {
  under = @start(has_box: ground != :bare_pan, is_tared: ground == :tared_box)
  _ = @bear(under, 1ms * @rng.below(2000))

  amount = @scale.settings.min_change * @rng.between(-40, 40)
  Creeper {
    landed: @time,
    start: under + @any_weight() + max(-amount, 0),
    amount,
    lag: 1.0 + 19.0 * @rng.float(),
  }
}

fn Rig.bear_creep(edit self, load: Creeper, length: Duration) -> List<Event> {
  end = @time + length
  var events = List<Event>()
  while @time < end { events += @bear(load.level(@time), @interval) }
  events
}

// Returns at the reading that captures the load, which has to be the first steady one.
fn Rig.await_capture(edit self, load: Creeper) {
  expect @bear_creep(load, 100ms) == []
  loop {
    events = @bear(load.level(@time), 1ms)
    if @scale.is_steady() {
      expect events is [:captured(_)]
      return
    }

    expect events == []
  }
}

test "a load that lands and creeps is captured once, as soon as it's steady" (
  seed: u64,
  setup: Setup,
  ground: Ground,
) {
  var rig = draw_rig(seed, setup)
  load = rig.land(ground)
  rig.await_capture(load)
  expect rig.bear_creep(load, 80s) == []

  // None of what it crept is taken for something new.
  level = load.level(rig.time)
  rig.knock(rig.rng.between(-level, level))
  expect rig.bear(level, rig.time_to_settle()) == []
  rig.tare(level)
  expect rig.bear(level, 2s) == []
  rig.scale.set_container(0)
  expect rig.bear(level, 2s) + rig.bear(0, rig.time_to_settle()) == []
}

test "what's put on a creeping load is captured once, as a new total" (
  seed: u64,
  setup: Setup,
  ground: Ground,
) {
  var rig = draw_rig(seed, setup)
  load = rig.land(ground)
  rig.await_capture(load)
  expect rig.bear_creep(load, 1ms * rig.rng.below(10_000)) == []

  total = Creeper { ..load, start: load.start + rig.any_weight() }
  rig.await_capture(total)
  settings = rig.scale.settings
  expect rig.scale.weight() is some(shown)
    and (shown.amount + rig.scale.container - total.level(rig.time)).abs() <= settings.min_change
  expect rig.bear_creep(total, 40s) == []
}

test "a load that's seen to creep isn't captured again, however the container is changed" (
  seed: u64,
  ground: Ground,
) {
  // With a tolerance under `max_drift`, a container's drift can pass for contents.
  var rig = draw_rig(seed, each(:usual, :any_interval))
  landed = rig.land(ground)

  // This takes seconds to slow down enough for its capture.
  load = Creeper { ..landed, amount: 60 * rig.scale.settings.min_change, lag: 10.0 }
  rig.await_capture(load)
  for _ in 0..5 {
    level = load.level(rig.time)
    rig.scale.set_container(rig.rng.choice([0, level / 2, level, 2 * level]) else panic("it has 4"))
    expect rig.bear_creep(load, 1ms * rig.rng.below(10_000)) == []
  }

  rig.scale.set_container(0)
  expect rig.bear_creep(load, 10s) + rig.bear(0, rig.time_to_settle()) == []
}

test "a slow pour that starts from standing still is captured as it goes" (
  seed: u64,
  ground: Ground,
) {
  var rig = draw_rig(seed, :usual)
  under = rig.start(has_box: ground != :bare_pan, is_tared: ground == :tared_box, pause: 1s)

  // Up to half of this may be followed as drift.
  time_per_unit = 1ms * rig.rng.between(75, 100)
  var events = List<Event>()
  start = rig.time
  while rig.time - start < time_per_unit * 300 {
    events += rig.bear(under + (rig.time - start) / time_per_unit, rig.interval)
  }

  expect events.size >= 4 and events.all(event => event is :captured(_))
}
