# Notes

## Rules that must always hold
README.md defines the words that these use, and gives their limits.

1. A load that nobody disturbs is captured at most once, even if it creeps or drifts.
   - After a jump, it's captured at most once until there's another jump or the readings have stood still. Readings that go on creeping haven't stood still, whether or not some are missing.
   - Drift within `max_drift` with no jump is never captured, however far apart or unsteady the readings are. They're a pour once they've outrun that rate by more than the noise that has been seen.
   - Something that's put on such a load is captured, as a new total. Changes are measured from where the load had drifted to, or had crept to when it was last steady, and all that it crept counts as captured.
   - The rule for creep never delays a load's first capture, even in a tared container, or any capture of a pour that starts from standing still and makes no jump.
2. A value is captured only when the readings have stopped swinging, and creep by no more than `max_slope`. It's a whole number of display steps, the nearest to what lies on the sensor, less its container.
3. The zero point moves only while the readings are steady and near zero. That means within `zero_band` for drift, and in range for zeroing.
   - However it moves, it's never corrected by more than `zero_limit`. The total correction is the distance from the `zero` that was given, so drift that comes and goes doesn't use up the limit. A saved correction counts toward it, and one that's over it is refused.
   - While the readings are steady and within the band, it keeps up with the rate that's allowed, and it never outruns that by more than one interval's worth.
   - Apart from once at the start, the scale never raises it by itself, except as drift.
   - Only the zero key moves it under a tared container, even an empty one.
4. A load that's taken off before it settles is reported, once, if it was there without a break for `debounce` and for readings at three or more different times. A load that was captured isn't reported.
5. A load that follows another after the time that README.md gives is captured or reported in its own right, even if the pan is still swinging. That goes for the contents of a tared container too, and for a sensor that can't read below zero.
6. A load that's only knocked, or that bounces as it lands, is captured once and is never reported as missed.
7. Changing the container never captures anything that was captured before and has stayed on the pan.
8. What the bare sensor reads makes no difference to the events, if it's given as `zero` or has been zeroed. What's zeroed is neither captured nor reported, and the next load is captured or reported once, at its own weight.
9. A load reads the same after a restart as it did before, given the same readings, container and correction. The new scale's zero point begins at `zero` plus the saved correction, and nothing else is carried over.
10. With `max_drift` at 0, a tare that succeeds brings the display to 0 at once. It clears the container if that alone does so, and otherwise takes what's on the pan as the container.

## Other rules
- A load that's already on the sensor when the readings begin is captured, unless it's zeroed at the start.
- Taking a parcel off a stack captures what's left.
- A weight that's exactly between two steps is rounded away from zero. The mean is first rounded to a whole unit, and zeroing and `zero_state` go by that mean too.
- A weight below zero, as when a tared container is lifted, is shown but never captured.
- A load is reported as missed only if it reads as a clear load at some time after it has outlasted `debounce`. Noise could make a lighter one seem to come and go.
- Every part of a captured total counts as captured. So a box that was only weighed full isn't captured when it's emptied under its container and then uncovered.
- A hidden load that lies on a captured one is captured as a new total when it's uncovered.
- An unsettled load keeps its report under a heavier container if the window has shown a clear load above that for `debounce`, which takes up to a quarter of the window longer. Otherwise it's found again once the readings have been above the new container for `debounce`, and may then be timed from the change.
- Drift beyond `zero_limit` isn't hidden. It shows as weight, and is captured once it amounts to a load.
- Drift is followed at the first steady reading in each `drift_interval`, by `max_drift` for each interval that has ended since the reading before. If that has had to wait for the readings to be steady, or for an event, the intervals start again from there. Zeroing doesn't restart them.
- Recovery's wait runs while the mean is out of range, or is taken for the container. It can still be called off once it's over. Any zeroing ends it, and a tare doesn't.
- The key keeps the report of a load that has left, as the automatic ways do. A report that comes before the zeroing has its peak from the old zero point.
