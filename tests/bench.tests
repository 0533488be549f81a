// A scale with a sensor that's read every 10 ms, for tests to put loads on.
import settle { Scale, Settings }

pub const interval = 10ms

// A step of 10 and a tolerance of 15.
pub fn usual() -> Settings { Settings(10, 15) }

pub data Bench { scale: Scale, time: Duration = 0s }

pub fn Bench.new(settings: Settings = usual()) -> Bench { Bench { scale: Scale(settings) } }

pub fn Bench.feed(edit self, value: Int) {
  @scale.feed(@time, value)
  @time += interval
}

// Feeds a signal, which is given the time since this call began.
pub fn Bench.play(edit self, length: Duration, signal: fn(Duration) -> Int) {
  for at in 0..length / interval { @feed(signal(interval * at)) }
}

pub fn Bench.hold(edit self, value: Int, length: Duration = 1s) { @play(length, _ => value) }
