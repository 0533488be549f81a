# settle
Put a parcel on a scale, and the number swings before it means anything. This package takes the timed readings of any such sensor, and decides when they've come to rest. It captures one value per load, reports loads that were taken off too soon, takes off containers, and corrects slow drift of the zero point.

Add it to your program with `stet add DIR lab/settle`, where DIR is this folder.

```stet
import lab/settle { Scale, Settings }

fn main() {
  // The readings are in tenths of a gram. Show whole grams, and allow 1.5 g of wobble.
  var scale = Scale(Settings(step: 10, tolerance: 15))

  readings = [0, 9100, 14_200, 11_800, 12_410, 12_338, 12_343, 12_341, 12_339, 12_342, 12_340, 3]
  for at, value in readings {
    match scale.feed(200ms * at, value) else continue {
      :captured(weight) => Console.print("{weight.steps} g")
      :missed(_) => Console.print("That was too quick. Please weigh it again.")
    }
  }
}
```
That prints `1234 g`, once. demo/main.stet is a longer program, with a simulated sensor.

Readings are whole numbers in one unit of your choice, up to 10^17 either way, and a load makes them rise. If your sensor gives floats, scale them to a unit well below the step, and round. Time is a Duration from any start, such as `Clock.monotonic() - started`. The package reads no clock itself, so a sensor that falls silent keeps its last state. Each reading takes constant time, and memory doesn't grow, apart from two numbers for each captured load that's now lying on one that a container hid.

| Call | What it does |
|-|-|
| `feed(time, value)` | Takes a reading, and returns `:captured(weight)`, `:missed(load)` or none. It fails, and changes nothing, if the value is out of range or the time is before the last. |
| `weight()` | What a display should show now, as `steps` and as an `amount` in the readings' unit. |
| `is_steady()` | Whether the readings are at rest. |
| `tare()` | Takes what's on the sensor as the container. It fails unless the readings are steady. |
| `set_container(amount)` | Sets a known container, or clears it with 0. What that uncovers is captured only if it never has been, or has left the pan since. |
| `correction()` | How far the zero point has been moved. At `zero_limit`, it's time to clean or calibrate. |

## Settings
Set the tolerance a little above the noise, from its lowest reading to its highest. The rest have defaults, which you can change, as in `Settings { ..Settings(10, 15), zero: 80_000, zero_limit: 200 }`.

| Setting | Default | What it means |
|-|-|-|
| `window` | 500 ms | Steady readings have stayed within the tolerance for at least this long, and for at least five readings. A silence counts for no more than a quarter of it. |
| `max_slope` | half the tolerance | They also rise or fall by no more than this across the window. |
| `min_change` | a step, plus the tolerance or another step if that's more | The lightest load. A captured load is captured again, as a new total, if all of a steady window is this far from it. If it has become the container, its contents only have to be this heavy, and more than the tolerance from it. It must be at least the tolerance plus a step. |
| `debounce` | 200 ms | A load has come or gone once the readings have said so for this long, or are steady. Make it longer than half a swing of your sensor. A swinging pan needs more than this between loads, as below. |
| `zero` | 0 | What the bare sensor reads. |
| `zero_limit` | 10 steps | The zero point is never corrected by more than this. 0 turns correction off. |
| `zero_band` | a step | A steady level this near the zero point is drift. It must be less than `min_change`. |
| `max_drift`, `drift_interval` | half a step, 1 s | How fast the zero point, and a captured load, may drift. Lower the rate if you add material more slowly than this. |

Halves are rounded up. Settings that break a "must" are a mistake in the calling program, and panic.

## Between loads
A load has left once the readings have been empty for `debounce`, or are steady and empty. Empty means less than `min_change` above the zero point and the container.

**If the pan is still swinging, its load has left once the readings have fallen to empty, haven't been back up to the load for `debounce`, and swing about an empty level.** That level is worked out from the last three turning points, and also counts as empty if it's less than a hundredth of the swing. A knocked load swings back past its own level every time, so it's kept.

**Leave the pan bare for 0.5 s between loads.** That's with the default settings, a reading every 10 ms, and a pan that swings four to seven times a second and loses nine tenths of its swing in half a second.
- A slower pan needs two whole swings, and one that doesn't swing needs just over `debounce`.
- With a reading every 11 to 20 ms, add two swings. With fewer still, the turning points may be misread, so wait until the swing has shrunk below `min_change`, and then for `debounce` and two readings.
- A large swing can hide a light load. If a load weighs less than a tenth of the one before it, add 0.5 s for each whole factor of ten. Without that it's still captured if it stays, but may not be reported if it's snatched.
- If a load was pressed down as it was lifted, add the time that the swing takes to shrink to its weight.

Readings can't settle every case. If a load that hasn't been captured yet is struck or pressed with some 50 times its weight or more, that may be reported as a missed load of its own. And a parcel that's left behind by one that much heavier may count as a new load, so it's reported if it leaves before it settles. If the readings are more than 25 ms apart, a knock can pass for a load that has left. That's rare while there are three readings to a swing, and happens to one knock in 50 or more when there's about one.

## What's proved
- **An undisturbed load is captured at most once.** That covers any readings that stay within one tolerance of each other, whatever came before them, and however the container is changed meanwhile (proved.stet).
- **A value is captured only while the scale is steady,** and then any two readings in the last `window` of time are within the tolerance (proved.stet).
- **A captured value is a whole number of steps,** at least one. It's the nearest to the window's level, less the zero point and the container. That the level is the mean of the right readings is only tested.
- A steady reading that's at least `min_change` above the zero point and the container is captured, unless the scale is still holding an earlier capture, or a lighter container has uncovered one since it was last steady. That a scale at rest becomes steady, and lets go of a load that has left, is only tested.
- **The zero point moves only while the scale is steady and its level is within `zero_band`,** and then only toward that level, by at most `max_drift`.
- **The zero point is never further than `zero_limit` from the one that you gave.**
- Only a reading that's out of range or out of order is refused, and it changes nothing. No arithmetic overflows.

## What's only tested
The slope, reports of missed loads, the time between loads, what counts as a real change, the container that `tare` finds, what's captured when a container is cleared after its box was filled or disturbed, the pace of drift correction, and that a load isn't captured again when it's knocked or drifts further than the tolerance. The tests compare the window with one that keeps every reading, and run shifts of parcels over a simulated spring with noise and drift, and rushes of them that leave it no time to stop. Changes of container are compared with a model that knows each item on the pan.

The rules for settings, and that a window has fewer than 2^56 readings, are checked at run time.
