// Sums up the latest readings, in a fixed amount of memory however fast they come.
//
// The readings are gathered in slices. A slice is closed by the first reading that comes a quarter
// of the window's length after its start, or later, and that reading opens the next. The window is
// four closed slices and the open one. So it covers at least its length and at least five readings,
// and a silence, however long, fills no more than a quarter of it.
import ./settings { Settings }
import ./units { Period, Value, max_value }

const slice_count = 5

// What a full window says about its readings.
pub data Summary {
  low: Value,
  high: Value,
  level: Value,  // The mean, to the nearest unit.
  slope: Int,    // How far the readings rise or fall across the window, rounded up.

  // The mean of the readings' times, which is when a creeping load was at that level.
  middle: Duration,
} where low <= level <= high

// As much of a reading as the mean bears out. The rest may be noise, or the start of a load.
pub fn Summary.borne_out(self, value: Value) -> Value { min(value, @level) }

// Whether the readings spread so far that a load may have come, gone or been knocked.
pub fn Summary.is_jump(self, settings: Settings) -> Bool { @high - @low >= settings.min_change }

// The longest Duration, in microseconds.
const max_micros = 1 << 60

type Slice { start: Duration, low: Value, high: Value, sum: i128, micros_sum: i128, count: Size }
  claim @count >= 1 and @low <= @high and @low * @count <= @sum <= @high * @count
  claim -max_micros * @count <= @micros_sum <= max_micros * @count

fn Slice.of(time: Duration, value: Value) -> Slice {
  Slice { start: time, low: value, high: value, sum: value, micros_sum: time.micros(), count: 1 }
}

fn Slice.join(self, later: Slice) -> Slice {
  Slice {
    start: @start,
    low: min(@low, later.low),
    high: max(@high, later.high),
    sum: @sum + later.sum,
    micros_sum: @micros_sum + later.micros_sum,
    count: Size.of(@count + later.count) else panic("a window has fewer than 2^56 readings"),
  }
}

// The mean to the nearest unit, with a tie going up.
fn Slice.mean(self) -> Value {
  claim never panics
  claim @low <= result <= @high
  claim -@count < 2 * (result * @count - @sum) <= @count

  Int((2 * @sum + @count).floor_div(2 * @count))
}

fn Slice.mean_time(self) -> Duration {
  claim never panics

  1us * Int(@micros_sum.floor_div(@count))
}

// With a coarse sensor, a slope that came from whole means would be mostly rounding.
fn Slice.mean_in_thousandths(self) -> i128 {
  claim 1000 * @low <= result <= 1000 * @high

  (1000 * @sum).floor_div(@count)
}

pub type Window { pub readonly length: Period, slices: List<Slice> = [] }
  claim @slices.size <= slice_count
  claim every at in 1..@slices.size {
    (@slices[at].start.micros() - @slices[at - 1].start.micros()) * 4 >= @length.micros()
  }

pub fn Window.new(length: Period) -> Window { Window { length } }

// Adds a reading, which mustn't be older than the last.
pub fn Window.add(edit self, time: Duration, value: Value) {
  reading = Slice.of(time, value)
  if edit @slices.last() is some(open) and (time - open.start) * 4 < @length {
    open = open.join(reading)
    return
  }

  if @slices.size == slice_count { @slices.remove(0) }
  @slices.push(reading)
}

// The lowest reading, even before the window is full.
pub fn Window.lowest(self) -> Value {
  proved require not @is_empty()

  var lowest = @slices[0].low
  for slice in @slices { lowest = min(lowest, slice.low) }
  lowest
}

// A level that no reading has been below since this time, if the window goes back that far.
pub fn Window.sustained_since(self, time: Duration) -> Value? {
  var lowest: Value = max_value
  for slice in reverse @slices {
    lowest = min(lowest, slice.low)
    if slice.start <= time { return lowest }
  }

  none
}

// Returns none until the window is full.
pub fn Window.summary(self) -> Summary? {
  claim (result is none) == (@slices.size < slice_count)
  claim if result is some(summary) {
    summary.slope <= 2 * (summary.high - summary.low)
      and (any slice in @slices { slice.low == summary.low })
      and (any slice in @slices { slice.high == summary.high })
      and every slice in @slices { summary.low <= slice.low and slice.high <= summary.high }
  }

  [first, second, third, fourth, open] = @slices else return none
  older = first.join(second)
  newer = third.join(fourth)
  whole = older.join(newer).join(open)

  // The middles of the two halves are half a window apart. The open slice is left out, since it may
  // be a single noisy reading.
  thousandths = 2 * (newer.mean_in_thousandths() - older.mean_in_thousandths()).abs()
  Summary {
    low: whole.low,
    high: whole.high,
    level: whole.mean(),
    slope: whole_units(thousandths),
    middle: whole.mean_time(),
  }
}

// Rounds up.
fn whole_units(thousandths: i128) -> Int {
  proved require 0 <= thousandths <= 4000 * max_value

  claim never panics

  Int((thousandths + 999) / 1000)
}

pub spec fn Window.after(self, time: Duration, value: Value) -> Window {
  var window = self
  window.add(time, value)
  window
}

// Whether a reading is counted in a slice, or else is from before a full window began.
pub spec fn Window.accounts_for(self, time: Duration, value: Int) -> Bool {
  (@slices.size == slice_count and time <= @slices[0].start) or any at, slice in @slices {
    slice.low <= value <= slice.high and (at == @slices.size - 1 or time <= @slices[at + 1].start)
  }
}

pub spec fn Window.has_nothing_after(self, time: Duration) -> Bool {
  every slice in @slices { slice.start <= time }
}

pub spec fn Window.ends_with(self, value: Int) -> Bool {
  @slices.last() is some(open) and open.low <= value <= open.high
}

pub spec fn Window.is_full(self) -> Bool { @slices.size == slice_count }

pub spec fn Window.is_empty(self) -> Bool { @slices.size == 0 }

// Whether slices have been opened on time from `start` until `now`, for readings that were at most
// `gap` apart, and have held only readings between `low` and `high`.
pub spec fn Window.is_renewed_since(
  self,
  start: Duration,
  now: Duration,
  gap: Duration,
  low: Int,
  high: Int,
) -> Bool {
  @slices.size > 0
    and (@slices.size == slice_count or @slices[0].start <= start)
    and 4 * (now.micros() - @slices[@slices.size - 1].start.micros()) <= @length.micros()
    and (every slice in @slices {
      slice.start <= start or low <= slice.low <= slice.high <= high
    })
    and every at in 1..@slices.size {
      waited = @slices[at].start.micros() - max(@slices[at - 1].start.micros(), start.micros())
      4 * (waited - gap.micros()) <= @length.micros()
    }
}

// The readings that a slice stands for.
pub spec data Quarter { start: Duration, values: List<Int> }

// Whether the slices are the last of these, summed up.
pub spec fn Window.sums_up(self, quarters: [Quarter]) -> Bool {
  @slices.size == min(quarters.size, slice_count)
    and every at, slice in @slices { slice.sums_up(quarters[quarters.size - @slices.size + at]) }
}

spec fn Slice.sums_up(self, quarter: Quarter) -> Bool {
  @start == quarter.start
    and @count == quarter.values.size
    and @sum == quarter.values.sum()
    and quarter.values.has(@low)
    and quarter.values.has(@high)
    and every value in quarter.values { @low <= value <= @high }
}
