# settle
Put a parcel on a scale, and the number swings before it means anything. This package is for programs that read such a sensor. You give it each reading and its time, and it tells you when a load has come to rest and what it weighs, once for each load. It also reports loads that were taken off too soon, subtracts containers, and corrects slow drift of the zero point.

## Weighing parcels
Add the package to your program with `stet add DIR lab/settle`, where DIR is this folder. Then make a `Scale`, and feed it every reading.

```stet
import lab/settle { Scale, Settings }

fn main() {
  // The readings are in tenths of a gram. Show whole grams, and allow 1.5 g of wobble.
  var scale = Scale(Settings(step: 10, tolerance: 15))

  // One parcel swings, comes to rest and is lifted. The next is snatched while it still swings.
  readings = [
    0, 9100, 14_200, 11_800, 12_410, 12_338, 12_343, 12_341, 12_339, 12_342, 3, -2, 1,
    6100, 9200, 7400, 2, -1, 0,
  ]

  for at, value in readings {
    match scale.feed(200ms * at, value) else continue {
      :captured(weight) => Console.print("{weight.steps} g")
      :missed(_) => Console.print("That was too quick. Please weigh it again.")
    }
  }
}
```
It prints:
```text
1234 g
That was too quick. Please weigh it again.
```
To use your own sensor:
1. Give its readings as whole numbers in one unit, which a load makes rise. If it gives floats, scale them to a unit well below the step, and round.
2. Give each reading's time as a Duration from any start, such as `Clock.monotonic() - started`.
3. Set `step` to the smallest change that your display shows, and `tolerance` a little above the noise, from its lowest reading to its highest. If the bare sensor doesn't read 0, set `zero` too.
4. Leave the pan bare for a moment between parcels. [Limits](#limits) says how long, and what readings can't tell.

demo/main.stet is a longer program, with a container, the zero key and a simulated sensor.

## How far you can rely on it
The compiler has proved these rules, for any settings:
- A weight is captured only while the readings are steady. It's their mean, less the zero point and the container, to the nearest whole step.
- A load is captured at most once while its readings stay within the tolerance of each other, unless it's zeroed away.
- The zero point moves only while the readings are steady and near zero, and its total correction never exceeds your limit.

Under further conditions, it's also proved that a load which drifts or creeps is captured at most once, and that a load on a bare pan is captured or else reported.

Whatever depends on how a pan swings is only tested, on a simulated spring. That includes telling one parcel from the next while the pan still moves, and that a knock gives no second event. What's captured when loads are stacked or uncovered is mostly only tested too. [What's proved](#whats-proved) and [What's only tested](#whats-only-tested) give the details.

## Calls
| Call | What it does |
|-|-|
| `feed(time, value)` | Takes a reading, and returns `:captured(weight)`, `:missed(load)` or none. It fails, and changes nothing, if the value is more than 10^17 from 0 or the time is before the last. |
| `weight()` | Returns what a display should show now, as `steps` and as an `amount` in the readings' unit. |
| `is_steady()` | Says whether the readings are at rest. |
| `tare()` | Takes what's on the sensor as the container, or clears the container if the sensor is bare. It fails unless the readings are steady. |
| `set_container(amount)` | Sets a known container, or clears it with 0. What that uncovers is captured only if it never has been, or has left the pan since. |
| `set_zero()` | Is the zero key. It takes what's on the sensor as bare pan, and clears the container. It fails as `:unsteady`, or else `:out_of_range`, and then changes nothing. |
| `zero_state()` | Returns what a display's lamps should show. |
| `correction()` | Returns how far the zero point has been moved. At `zero_limit`, it's time to clean or calibrate. |
| `Scale.with_correction(settings, saved)` | Makes a new scale that starts from a saved correction. |

The package reads no clock, so a sensor that falls silent keeps its last state. Memory doesn't grow, apart from two numbers for each captured load that's lying on one that a container hid. A reading takes constant time, apart from looking through those when they're uncovered or lifted.

## Settings
All but the step and the tolerance have defaults, which you can change, as in `Settings { ..Settings(10, 15), zero: 80_000, zero_limit: 200 }`.

| Setting | Default | What it means |
|-|-|-|
| `window` | 500 ms | Steady readings have stayed within the tolerance for at least this long, and for at least five readings. A silence counts for no more than a quarter of it. Make it at least one swing of your sensor. |
| `max_slope` | half the tolerance | Steady readings rise or fall by no more than this across the window. |
| `min_change` | a step, plus the tolerance or another step if that's more | This is the lightest load. A captured load is captured again, as a new total, if all of a steady window is this far from it, unless that's creep or drift. If it has become the container, its contents only have to be this heavy, and more than the tolerance from it. It must be at least the tolerance plus a step. |
| `debounce` | 200 ms | A load has come or gone once the readings have said so for this long, or are steady. Make it longer than half a swing of your sensor. |
| `zero` | 0 | This is what the bare sensor reads. |
| `zero_limit` | 10 steps | The zero point is never corrected by more than this. That goes for drift, zeroing and a saved correction together, and 0 turns correction off. |
| `zero_band` | a step | A steady level this near the zero point is drift. It must be less than `min_change`. |
| `max_drift`, `drift_interval` | half a step, 1 s | The zero point, and a captured load, may drift this fast. Lower the rate if you add material more slowly than this. |
| `zero_at_start` | false | If this is on, the scale zeroes once at the start. |
| `recovery_wait` | none | The scale waits this long before zeroing a pan that reads below zero. With none, it never does. |

Halves in the defaults are rounded up. Settings that break a "must" are a mistake in the calling program, and panic.

## How loads are told apart
These words are used from here on.
- The *base* is the zero point plus the container.
- A reading is *empty* if it's less than `min_change` above the base, and shows a *clear load* if it's at least `min_change` plus the tolerance above it.
- A *jump* is when the readings in the window spread by at least `min_change`. The start of the readings counts as one.
- The readings have *stood still* once they're steady, and their mean has moved by no more than half of `max_drift` over at least `drift_interval`. With the defaults, that's within 2 s of when they stop. A silence doesn't hasten it, since the mean time of the window's readings has to have moved on by the interval too, less an eighth of the window or half the interval, whichever is shorter.

### Coming and going
A load has left once the readings have been empty for `debounce`, or are steady and empty, however slowly they got there.

If the pan is still swinging, its load has left once the readings have fallen to empty, haven't been back up to the load for `debounce`, and swing about an empty level. That level is worked out from the last three turning points, or from the last three peaks if the sensor cuts off the troughs. It also counts as empty if it's less than a hundredth of the swing. A knocked load swings back past its own level every time, so it's kept.

A load that leaves before it settles is reported as missed. But a few readings can catch an empty pan's swing at its peaks, so the load has to have been there without a break for readings at three or more different times, as well as for `debounce`.

### Creep
Some loads go on creeping after they're steady enough to capture. **After a jump, a load is captured at most once, until there's another jump or the readings have stood still.**
- It's still first captured as soon as it's steady. The lower `max_slope` is, the nearer that is to its final weight.
- Later changes are measured from where it had crept to when it was last steady, and all that it crept counts as captured.
- Something that's put on it and makes a jump is captured as a new total.

### Drift
**A load that drifts within `max_drift` with no jump is captured once,** however far it goes, and however far apart or unsteady its readings are. That goes for a tared container too. Readings are a pour, and so a real change, once they've outrun that rate by more than the noise. The noise is taken to be the tolerance, or twice as far as the readings have been seen to go back, up to `min_change`.

## The zero point
While a bare pan is steady and within `zero_band`, the zero point follows it at the rate of `max_drift`, however far apart the readings are. It never outruns that rate by more than one interval's worth.

### Zeroing
Drift is followed only inside `zero_band`, so a bare pan that's outside it has to be *zeroed*. That puts the zero point at a steady window's mean, all at once. The mean has to be *in range*, which is no further than `zero_limit` from the `zero` that you gave. What lies on the pan then counts as bare pan, and is neither captured nor reported. Drift is followed from there, under the same limit.
- **The key,** `set_zero()`, zeroes and clears the container.
- **At the start,** with `zero_at_start`, the scale zeroes once, at the first steady reading that allows it. A heavier load before that is captured. A tare or any other zeroing that succeeds first calls this off.
- **Recovery from below zero,** with a `recovery_wait`, begins its wait at a steady reading whose mean is more than `zero_band` below the zero point. A jump calls it off, as does a steady reading that isn't that low. Once it's over, the scale zeroes at the first steady reading that allows it.

The two automatic ways keep the container, and pass over a level that's at least halfway from the zero point to it. They act before that reading's event is decided. A load that came and left too soon is still reported, if it had kept up a clear load above the new zero point and the container.

`zero_state()` ignores the container, and gives the first of these that applies.

| State | When |
|-|-|
| `:unsteady` | The readings aren't steady. |
| `:at_zero` | The mean is no more than a quarter of a step from the zero point. |
| `:low` | It's more than `zero_band` below the zero point, and in range. |
| `:too_low` | It's that low and out of range, as when the pan is missing. |
| `:off_zero` | Otherwise. |

### Restarting
The package stores nothing. To carry the zero point over a restart, save `correction()`, and give it to `Scale.with_correction`.

**Don't save it whenever it changes.** Noise can change it every second or two, which wears out flash memory. Look at it every ten minutes or so, after the zero key and at shutdown, and save it only if it has moved by half a step.

```stet
import io
import lab/settle { Scale, Settings }

data NotANumber {}

// `saved` begins as the new scale's correction.
fn save_correction(scale: Scale, edit saved: Int) {
  if 2 * (scale.correction() - saved).abs() < scale.settings.step { return }
  io.save("correction.txt", "{scale.correction()}")
  saved = scale.correction()
}

fn start_scale(settings: Settings) -> Scale {
  text = io.read_text("correction.txt") catch e {
    if e.reason is :missing { return Scale(settings) }
    fail e
  }

  saved = text.trim().to_int() else fail NotANumber {}
  Scale.with_correction(settings, saved)
}
```
The zero point begins at `zero` plus the saved correction, which may be negative. Weights, events and `zero_state()` go by that from the first reading, and drift and zeroing move it on from there. A correction of 0 is the same as none.
- **It counts toward `zero_limit`,** which is still measured from the `zero` that you gave. One that's over the limit, as it may be if you've lowered that, fails as `:over_limit`. One that would put the zero point more than 10^17 from 0 fails as `:out_of_range`. To go on without it, catch the failure and use `Scale(settings)`.
- **Nothing else is carried over,** so set any container before the first reading.
- A correction counts from `zero`, so discard it when you calibrate and change that.

## Limits
### The time between loads
**Leave the pan bare for 0.5 s between loads.** That's with the default settings, a reading every 10 ms, and a pan that swings four to seven times a second and loses nine tenths of its swing in half a second.
- **Leave 0.8 s if the sensor can't follow the swing below zero,** as when its readings stop at the bare pan, or a little below it.
- A slower pan needs two whole swings, or four with such a sensor. One that doesn't swing needs just over `debounce` from when its readings have fallen to empty.
- With a reading every 11 to 20 ms, add two swings.
- With fewer still, or a pan that rings with a faster vibration as it swings, the turning points may be misread. So wait until the swing has shrunk below `min_change`, and then for `debounce` and two readings. With the pan above and a load of 500 times `min_change`, that's 1.6 s.
- A large swing can hide a light load. If a load weighs less than a tenth of the one before it, add 0.5 s for each whole factor of ten. Without that it's still captured if it stays, but may not be reported if it's snatched.
- If a load was pressed down as it was lifted, add the time that the swing takes to shrink to its weight.
- A container that's set in the least gap between two loads may hide the second. That may then be taken for the first, and not be captured when it's uncovered.

### Slow and batched sensors
Two kinds of sensor can give a false report when a parcel is lifted, unless they have a longer `debounce`.
- **Readings that are more than three quarters of a swing apart,** which is 107 ms for a pan that swings seven times a second. Make `debounce` as long as the heaviest load's swing takes to shrink below `min_change`. With the pan above and a load of 500 times `min_change`, that's 1.4 s. A load that stays for less than that isn't reported.
- **Times that are stamped in batches less than half a swing apart.** Make `debounce` half a swing plus the time between batches, which is at most 250 ms for the pan above.

Sparse readings have other limits too.
- If their times are more than 25 ms apart, a knock can pass for a load that has left. That's rare while there are three readings to a swing, and happens to a few knocks in a hundred when there are one or two.
- With few readings in a window, noise now and then passes for a slope, so a scale at rest may be unsteady for a moment and refuse to tare.
- A change during a silence that makes a jump may be captured as a new total, since the parcel may have been swapped. That goes for drift too, if the readings are so far apart that it makes a jump by itself.

### Swings, knocks and light loads
- A swing that's longer than `window` may be captured at its turning points.
- A hard knock on a pan that's already swinging, or one that's followed by a short silence, can pass for a load that has left or come. That may give a false report or a second capture, or have a tared box captured when it's uncovered.
- If a load that hasn't been captured yet is struck or pressed with some 50 times its weight or more, that may be reported as a missed load of its own. Some 20 times can do that if the sensor cuts off the troughs and is read less often than every 10 ms. And a parcel that's left behind by one that much heavier may count as a new load, so it's reported if it leaves before it settles.
- A parcel that's snatched from on top of a captured load isn't reported, since it can't be told from a hand that presses on the load.
- A load whose mean wavers across `min_change` counts as empty part of the time. So a knock or a press can give it a second event, and it may be taken for one like it that has just left.

### Creep, drift and pours
- **A slow pour that begins before the readings have stood still passes for creep,** and isn't captured, however much is poured. With a high `min_change`, so may a parcel that's put down by hand. Pause before you pour, or shorten `drift_interval` so that they stand still sooner, and lower `max_drift` in proportion.
- **A knock or noise can make a jump,** and so allow another capture of a load that's creeping. Against noise, raise `min_change`, or lower `max_slope` so that the first capture waits until the creep adds less to the spread. That matters most if the tolerance is several steps, or the window has few readings. With a step of 10, a tolerance of 15, a reading every 100 ms and a noise of 3 either way, it happens to about 2 in 10,000 loads that creep up to 2000 with a time constant of 20 s.
- A change that begins from standing still with no jump is taken for a pour, even if it's creep. It's captured again and again if it's faster than `max_drift`, so a light load that only creeps may be captured twice, short of its weight. Where the mean is noisy, a creep that's only a little faster than that can seem to stand still.
- A creep that's faster than `max_drift`, and ends while the readings are unsteady, may be captured again.
- If the sensor creeps back after a load is lifted, the bare pan may be captured.
- Creep in the other direction counts against a change until that's steady. So a light parcel on a load that's creeping down may be captured late, or not at all.
- Noise that's wider than the tolerance can make drift seem faster than it is, so that it's captured as a pour. That's rare unless the noise is a slow sway, or a hum that the times of the readings turn into one.

### Containers
- `tare` leaves what's within `zero_band` to drift correction, which takes a second or two, unless `max_drift` is 0.
- A container that was tared while the zero point was wrong needs taring again, since its weight includes the error.
- If a container is tared before the readings have stood still, a slow rise is taken for its creep if the mean has moved by more than half of `max_drift` since the jump, so a slow pour that begins then isn't captured. Otherwise the rise is taken for contents, so a container that's tared before its creep shows may give one false capture.
- The first capture of a slow pour into a tared container may wait until it has outrun drift.
- A tared container that drifts by `min_change` may be captured as contents if it has been touched, or filled and emptied.
- If a tared container has crept up by `min_change` and back down with no jump, it has to be steady again before it's filled. Until then, contents that weigh what it had crept pass for that creep, and any that are snatched aren't reported.
- Under the container, the scale sees something leave only if the pan comes to rest without it, or if all that was captured leaves with it. So a tray in a box that's swapped for another any faster is taken to have stayed. So is a box that's swapped quickly, if what was lifted weighs some 50 times as much as the old box or the new one.
- Setting a heavier container drops the report of a load that wasn't clearly heavier still, since that load may have been the container. It may also drop that of one that has only just come, which is in its first 0.4 s or so with the defaults, or of any load if `debounce` is longer than `window`. Zeroing that raises the zero point may do the same.

### Zeroing and restarts
- A bare pan that leaves `zero_band` while it's unsteady isn't followed, and has to be zeroed.
- **With `zero_at_start`, a load that's in range at the start is zeroed away.** The pan reads low once that's taken off, until the key or recovery zeroes it again. That zeroing also takes the place of a saved correction, and may come long after the start, as when a hopper runs nearly empty. Leave it off if a light load may be on the pan.
- The automatic ways keep a container that's below 0, so the bare pan then shows a weight. That isn't captured, so the next load is captured as a new total, and isn't reported if it's snatched. If such a container is set after the zeroing, the bare pan is captured.
- Until it's zeroed, a bare pan that reads `min_change` or more is a load. One that's snatched from it before it settles is timed from when the pan first read that much, and may need a quarter of the window longer than `debounce` to be reported.
- **A load that's on the pan at a restart is captured,** even if it was before, so take care not to bill it twice.

## What's proved
These hold for any settings and any saved correction.

### Rest
- **A scale is steady exactly when the spread and the slope of its latest readings are small.** The readings are cut into groups of at least a quarter of the window, and the last five groups count. The slope compares the means of the first two and the next two, so readings at very uneven times can understate it.
- When it's steady, any two readings in the last `window` of time are within the tolerance.
- **A scale at rest becomes steady,** whatever came before. That takes at most a window and a quarter, plus four gaps between readings. It's proved for readings that spread by no more than the tolerance, and no more than half of `max_slope`. More noise than that is only tested.

### Captures
- **A value is captured only while the scale is steady.** It's the window's mean, less the base, to the nearest whole step. That mean is at least `min_change` above the base, so a capture is at least one step.
- **An undisturbed load is captured at most once, while its readings stay within one tolerance of each other.** That's whatever came before, and however the container is changed. If the load is zeroed away, it holds for as long as those readings count as empty.
- **So is one that drifts within `max_drift` with no jump.** It's proved for readings of which no two differ by more than the tolerance plus what the rate allows between them, with `max_drift` and `drift_interval` above 0. The count ends if the load is zeroed, or comes to rest as an empty pan.
- **After a jump, a load is captured at most once,** until another jump or standing still. That the window's mean time is right, which is what keeps a silence from passing for standing still, is only tested. The count also starts again if a reading is empty, if the key zeroes the scale, or if the base is raised above what it was at the capture.
- **Something that's put on a creeping load is captured as soon as it's steady.** It's proved for readings that go straight to `min_change` plus the tolerance above the highest since the capture, and stay at least that high. The proof stops if the container changes, the zero point moves or the addition is zeroed.
- **A captured box that stays on the pan isn't captured again,** however it's filled and the container is changed.
  - The exception is unstacking. If something rests on the box and is taken off while no container hides the box, the box may be captured as what's left. Drift that takes the whole window above the box counts as something on it.
  - The box alone has to read at least `min_change`, and within one tolerance.
  - The proof stops if the scale is zeroed, or if the box seems to have left. It seems to if the pan rests or drifts below it, or if even one reading is as low as an empty pan, as in a hard knock. While a container hides the box, that means empty as it was before the box came.
- **A steady load is captured** if the reading and the mean are both at least `min_change` above the base. That leaves out a reading that zeroes it, a scale that's still holding an earlier capture or following its drift, and one where a lighter container has uncovered a capture since it was last steady. A pan that's steady and empty lets go of its capture, unless that's within the tolerance of the reading.
- **Once the pan has been bare, a clear load is captured if it comes to rest, and reported if it stays and then leaves first.**
  - *Bare* means more than the tolerance short of `min_change`, with readings that are steady or have been empty for `debounce`. A pan that's zeroed is bare at once, unless the container is below 0.
  - A load has *stayed* if `debounce` and readings at three different times pass with no empty one, and one then shows a clear load. Its report comes no later than when the readings are next steady and empty, or have been empty for `debounce`.
  - A container that has only just been tared is covered too, for a load that makes a jump. If the container is still creeping, then until that jump, the pan counts as bare only once it's steady.
  - The scale may also be watching an earlier capture for drift, such as a tared container, which it does only from a steady reading until a jump. Meanwhile no report is promised, nor the capture of a rise that it takes for drift.
  - The proof starts at any steady reading or any zeroing, and stops if the container changes or drift moves the zero point. It leaves out a load that first rests at less than a clear load, and one that's waiting for its report when the scale zeroes.

### Missed loads
- **A load is reported at most once, and a captured one isn't.** Loads are told apart by when they arrived, so it's proved for readings whose times all differ, with any changes of container. That a knock or a swing doesn't pass for a new load is only tested.
  - A reported load arrived after the last capture, later than the last reported load did, and at least `debounce` before its report.
  - Since the last event, the readings have shown a clear load, and then fallen to empty or come to rest.
- **A load is reported only if readings at three different times have shown a load without a break,** the last of them since the event before. That's so even if some readings have equal times. That none of the three was just a box or dirt that stayed is only tested.
- A report that's due is kept if the container is made lighter or set to the same weight.
- A heavier container or zeroing doesn't drop it either, if the scale has seen the readings stay a clear load above the new container and zero point. Seeing that is only tested, and has a limit that's given above.

### The zero point and the container
- **However the zero point moves, the scale is steady, and it's never further than `zero_limit` from the one that you gave.** No change of container moves it.
- **The scale never raises it by itself, except as drift,** or once if `zero_at_start` is on.
- **Apart from zeroing, it moves only while the mean is within `zero_band`,** and nearer to the zero point than to any container. Between any two readings, it never outruns `max_drift` by more than one interval's worth.
- **It keeps up with that rate.** At a steady reading with no event, once an interval has ended, it moves as far toward the mean as the limit allows, up to `max_drift` for each interval that has. Time is lost only if the reading before was due to move it too, and wasn't steady or had an event.
- **The key succeeds, and a reading zeroes the scale, just when the rules above say.** The zero point is then the mean, and no earlier capture is remembered. A key that fails says why, and changes nothing.
- A reading that zeroes captures nothing, and leaves no report for later.
- `zero_state` is as its table says.
- `tare` takes the window's mean, less the zero point, as the container, and the display then shows 0. Within `zero_band`, it clears the container instead, if `zero_limit` leaves room to correct the display to 0. If `max_drift` is 0, it clears the container just when that alone shows 0, so the display is always 0 at once.

### Restarting
- **`weight()` is the same after a restart,** given the same settings, container, correction and readings. The readings are the same if both scales are steady with the same mean, or both unsteady with the same latest reading. The events needn't be the same.
- A correction is refused just when the rules above say, and never if a scale with the same settings gave it.
- A scale that starts from a saved correction gives that number back. It begins just like one whose `zero` has the correction added, except that its limit is still measured from your `zero`. With a correction of 0, it's identical to `Scale(settings)`.

### Memory and errors
- The memory of captured loads is a list of ranges of weight, in order and at least `min_change` apart. Only a capture adds one, and none is above a pan at rest.
- Only a reading that's out of range or out of order is refused, and it changes nothing. No arithmetic overflows.

## What's only tested
- Whatever depends on how a pan swings. That's the time between loads, the `debounce` for slow and batched sensors, that a knock or a bounce gives no second event, and that a box is remembered through a swing that reaches the bare level.
- That a load which a container always hid is captured when it's uncovered, and what's captured when one load is stacked on another or taken off it.
- That the readings are seen to stand still, so that a slow pour is then captured. That lighter changes are measured from where a load had crept to, that all it crept counts as captured, and what happens when it's tared as it creeps.
- That the events are the same at any `zero`, the same after zeroing as on a pan that was always bare, and the same from a saved correction as with the sum given as `zero`.
- That a drifting load isn't captured again under noise that's wider than the tolerance, or when it's knocked, and that a faster pour still is.
- That a load is still captured or reported when the container changes while the pan swings.
- Loads that are lighter than a clear load, beyond what's said above, the peak and the exact arrival in a report, and the default settings.

The tests run shifts and rushes of parcels over a simulated spring with noise, which swings three to seven times a second. They draw steps from 1 to 640, tolerances of up to four steps, windows of 0.2 to 1.5 s, and loads from `min_change` to some 2000 times that. On the spring, drift and readings every 4 to 100 ms are drawn only with a step of 10 and a tolerance of 15, and knocks only up to 25 ms. Rushes are also drawn with readings that stop at or below the bare pan. A ring, of up to 30% at 12 to 30 Hz, is drawn only for parcels that come to rest. Creep is drawn up and down, with time constants of 1 to 20 s, and with `min_change` doubled unless the settings are the usual ones and the readings 10 ms apart. Without the spring, a load's drift is drawn with readings every 5 ms to 1.5 s, creep with silences of up to 1.5 s, and lifting with readings or batches up to 1 s apart. The zero is drawn far from 0, on either side. The rate of drift is drawn too, and the other settings are changed only in examples. Changes of container are compared with a model that knows each item on the pan, at any weights that noise can't move across `min_change`.

The rules for settings, and that a window has fewer than 2^56 readings, are checked at run time.

## Finding your way in the code
- settle.stet has all that a program can call. Start at `Scale.feed`, which takes each reading through the private modules in parts/.
- claims/promises.stet spells out what `feed` promises about one reading.
- laws/ has the laws about many calls, which proved.stet gathers. claims/facts.stet has what they need to know about `feed`.
- tests/ has a file for each topic. Their helpers are in bench.tests, signals.tests and rig.tests, which has the simulated spring.
- NOTES.md has the rules that must always hold, and the finer ones that this page leaves out.
