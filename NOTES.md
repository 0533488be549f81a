# Notes

## Rules that must always hold
Each rule's limits are listed under it.

1. A load that nobody disturbs is captured at most once, even if it creeps. That includes one that drifts within `max_drift` with no jump, however far apart or unsteady its readings are. After a jump, a load is captured at most once until there's another jump or the readings have stood still, as README.md defines those. Readings that go on creeping haven't stood still, whether or not some are missing.
   - Noise can make a jump, alone or with the creep, and so allow another capture. Asking more of a jump would lose the lightest parcel that's put on a creeping load.
   - Once the readings have stood still, a change that's faster than `max_drift` is a real one. So a light load that only creeps may be captured twice.
   - A creep that's faster than `max_drift`, and ends while the readings are unsteady, may be captured again.
   - Readings are a pour once they've outrun `max_drift` by more than the noise that has been seen. Noise that's wider than the tolerance can make drift seem faster than it is, mostly if it's a slow sway.
   - A load that comes to rest as an empty pan has left, however slowly it got there.
   - A change during a silence that makes a jump may be captured as a new total, since the parcel may have been swapped.
   - A restart forgets what was captured, so a load that's still on the pan is captured again.
2. A value is captured only when the readings have stopped swinging, and creep by no more than `max_slope`.
   - A swing that's much longer than the window may be captured at its turning points.
3. A captured value is a whole number of display steps, the nearest to what lies on the sensor, less its container.
   - A tared container that's within `zero_band` is taken off as drift, which takes a second or two.
   - A sensor that creeps back after a load is lifted may have the bare pan captured.
4. The zero point moves only while the readings are steady and near zero. That means within `zero_band` for drift, and in range for zeroing. Only the zero key moves it under a tared container, even an empty one. While they're steady and within the band, it keeps up with the rate that I allowed, and it never outruns that by more than one interval's worth.
   - A bare pan that leaves the band while it's unsteady loses its zero point.
5. However the zero point moves, it's never corrected by more than my limit. The total correction is the distance from the zero point that I gave, so drift that comes and goes doesn't use up the limit. A saved correction counts toward it, and one that's over it is refused.
6. A load that's taken off before it settles is reported, once, and a load that was captured isn't.
   - It's reported only if it was there without a break for readings at three or more different times.
   - A slow or batched sensor can still take a swing for a load, unless it has the `debounce` that README.md gives.
   - A parcel that's snatched from on top of a captured load isn't reported, since it can't be told from a hand that presses on the load.
   - A heavier container may drop the report of a load that has only just come, or that wasn't clearly heavier still, since that load may be the container. So may zeroing that raises the zero point. If `debounce` is longer than the window, either may drop any load's report.
   - A load whose mean wavers across `min_change` may be reported after its capture, if a press outlasts `debounce`.
7. A load that follows another after the time that README.md gives is captured or reported in its own right, even if the pan is still swinging. That goes for the contents of a tared container too, and for a sensor that can't read below zero.
   - That time is longer for such a sensor, or if the readings are more than 10 ms apart. Past 20 ms, or if the pan rings, the swing has to die down first.
   - A load whose mean wavers across `min_change` may be taken for one like it that has just left. So may a load that's hidden by a container that was set in the gap.
   - If a tared container has crept up by `min_change` and back down with no jump, it has to be steady again first. Until then, contents that weigh what it had crept pass for that creep, and any that are snatched aren't reported.
8. A load that's only knocked, or that bounces as it lands, is captured once and is never reported as missed.
   - A knock is a jump, so a load that's still creeping may be captured once more.
   - A hard knock in mid-swing, or one that's followed by a short silence, may give a false report or a second capture.
   - A blow or a press of some 50 times a load's weight or more, before its capture, may be reported as a missed load. That's some 20 times if the sensor can't read below zero and its readings are more than 10 ms apart.
   - A load whose mean wavers across `min_change` may get a second event if it's touched.
   - If the readings' times are more than 25 ms apart, a knock may pass for a load that has left.
9. Changing the container never captures anything that was captured before and has stayed on the pan.
   - A hard knock in mid-swing may make a tared box seem to have left, so that it's captured when it's uncovered.
10. Something that's put on a creeping load is captured, as a new total. Changes are measured from where the load had drifted to, or had crept to when it was last steady, and all that it crept counts as captured.
    - A slow pour that begins before the readings have stood still passes for creep, however much is poured. With a high `min_change`, so may a parcel that's put down by hand.
    - Creep in the other direction counts against a change until that's steady, and can hide a light one.
11. The rule for creep never delays a load's first capture, even in a tared container, or any capture of a pour that starts from standing still and makes no jump.
    - If a container is tared before the readings have stood still, a slow rise is taken for its creep if the mean has moved by more than half of `max_drift` since the last jump. So a slow pour that begins then isn't captured.
    - Otherwise the rise is taken for contents, so a container that's tared before its creep shows may give one false capture.
    - A pour is drift until it has outrun `max_drift` by more than the noise. So the first capture of a slow one in a tared container may wait for that.
12. What the bare sensor reads makes no difference to the events, if I've given it as `zero`.
13. Apart from once at the start, the scale never raises its zero point by itself, except as drift.
14. What's zeroed counts as bare pan, and is neither captured nor reported. The next load is captured or reported once, at its own weight, as on any bare pan.
    - A load that's in range at the start is zeroed away.
    - A container that was tared while the zero point was wrong needs taring again.
    - The automatic ways keep a container that's below 0, so with one of −300 the bare pan shows 300. That isn't captured, so the next load is captured as a new total, and isn't reported if it's snatched. If such a container is set after the zeroing, the bare pan is captured.
15. A load reads the same after a restart as it did before, given the same readings, container and correction. The new scale's zero point begins at `zero` plus the saved correction, and nothing else is carried over.
    - Zeroing at the start, if it's on, happens once more on the new scale, and may change the correction, even long after the start.
16. With `max_drift` at 0, a tare that succeeds brings the display to 0 at once. It clears the container if that alone does so, and otherwise takes what's on the pan as the container.

## Other rules
- A parcel that's stacked on another is captured as a new total. Taking one off again captures what's left.
- A weight that's exactly between two steps is rounded away from zero. The mean is first rounded to a whole unit.
- A load that's taken off too gently for a jump has still left, so the next one has its own capture.
- A tared container that drifts by `min_change` may be captured as contents if it has been touched, or filled and emptied.
- A load that's already on the sensor when the readings begin is captured, unless it's zeroed at the start.
- A load is reported as missed only if it reads at least `min_change` plus the tolerance at some time after it has outlasted `debounce`. Noise could make a lighter one seem to come and go.
- With few readings in a window, noise now and then passes for a slope, so a scale at rest may be unsteady for a moment and refuse to tare.
- Drift beyond the limit isn't hidden. It shows as weight, and is captured once it amounts to a load.
- Changing the container never moves the zero point.
- Zeroing and the state of the zero point go by the mean, rounded to a whole unit.
- Recovery's wait runs while the mean is out of range, or is taken for the container. It can still be called off once it's over. Any zeroing ends it, and a tare doesn't.
- The key keeps the report of a load that has left, as the automatic ways do. A report that comes before the zeroing has its peak from the old zero point.
- Drift is followed at the first steady reading in each `drift_interval`, by `max_drift` for each interval that has ended since the reading before. If that has had to wait for the readings to be steady, or for an event, the intervals start again from there.
- Zeroing doesn't change when drift is next followed.
- A level that's at least halfway from the zero point to the container is taken for the container. It isn't followed as drift, and only the key zeroes it.
- Every part of a captured total counts as captured. So a box that was only weighed full isn't captured when it's emptied under its container and then uncovered.
- A hidden load that lies on a captured one is captured as a new total when it's uncovered.
- Under the container, the scale sees something leave only if the pan comes to rest without it, or if all that was captured leaves with it. A tray in a box that's swapped for another any faster is taken to have stayed, as is a box that's swapped quickly, if what was lifted weighs some 50 times as much as the old box or the new one.
- Setting a heavier container drops the report of an unsettled load, since that may have been the container. It's kept if the window has shown a clear load above the new container for `debounce`, which takes up to a quarter of the window longer. Otherwise the load is found again once the readings have been above the new container for `debounce`, and may then be timed from the change.
- A weight below zero, as when a tared container is lifted, is shown but never captured.
