# Notes

## Open questions
- **Is a load that creeps undisturbed?** We take any change that's faster than `max_drift` for a real one, so that a slow pour is captured. With the defaults, a slope of three times that can be steady, so a load that takes a minute to creep to its weight is captured several times, against rule 1. Nor is drift followed while the sensor is silent or unsteady. Following any steady slope would stop the first, but a slow pour would then go uncaptured.
- **Should a parcel that's snatched from on top of a captured load be reported?** It isn't, against rule 6, since it can't be told from a hand that presses on the load. Reporting it would report every press that outlasts `debounce`.
- **May a hard knock in mid-swing pass for a load that has left or come?** It can keep the readings on one side for longer than `debounce`, or make them turn as a bare pan's would. About 1 in 100 such knocks then gives a report, or gets a load or a tared box captured again, against rules 8 and 9. Waiting for a second swing to agree would need a longer time between loads.
- **May a heavier container drop the report of a load that has only just come?** It does, against rule 6, if it's set in the load's first 0.4 s or so and the load then leaves within `debounce`. Keeping every report would report a box that's set as the container while it swings.
- **May a very hard blow pass for a load?** If a parcel is struck or pressed with some 50 times its weight or more before it's captured, the readings can look like a heavy load that was snatched. We then report one, against rule 8, and still capture the parcel once. Ruling that out would need a longer time between loads.
- **Should a load whose mean wavers across `min_change` count as a load?** It's empty part of the time. It's captured at most once if it's left alone. But a press that outlasts `debounce` may be reported as a missed load, and a press or a knock may get it captured again, against rules 6 and 8. A second one that follows quickly may be taken for the first, against rule 7. Treating it as a load for good would hide the missed loads on a pan with that much dirt on it.
- **Is a slow sensor worth a better rule for swings?** If the readings are more than 20 ms apart, a heavy load's swing has to die down before the next load, which can take 2 s, and past 25 ms a knock can break rule 8. Doing better would need a setting for how fast the pan swings.

## Rules that must always hold
1. A load that nobody disturbs is captured at most once.
2. A value is captured only when the readings have stopped swinging and creeping.
3. A captured value is a whole number of display steps, the nearest to what lies on the sensor, less its container.
4. The zero point moves only while the readings are steady and near zero. It doesn't move under a tared container, even an empty one.
5. The zero point is never corrected by more than my limit. The total correction is the distance from the zero point that I gave, so drift that comes and goes doesn't use up the limit.
6. A load that's taken off before it settles is reported, once, and a load that was captured isn't.
7. A load that follows another after the time that README.md gives is captured or reported in its own right, even if the pan is still swinging. That goes for the contents of a tared container too.
8. A load that's only knocked, or that bounces as it lands, is captured once and is never reported as missed.
9. Changing the container never captures anything that was captured before and has stayed on the pan.

## Other rules
- A parcel that's stacked on another is captured as a new total. Taking one off again captures what's left.
- A weight that's exactly between two steps is rounded away from zero. The mean is first rounded to a whole unit.
- A load that's already on the sensor when the readings begin is captured.
- A load is reported as missed only if it reads at least `min_change` plus the tolerance at some time after it has outlasted `debounce`. Noise could make a lighter one seem to come and go.
- With few readings in a window, noise now and then passes for a slope, so a scale at rest may be unsteady for a moment and refuse to tare.
- Drift beyond the limit isn't hidden. It shows as weight, and is captured once it amounts to a load.
- Changing the container never moves the zero point.
- A level that's at least halfway from the zero point to the container is taken for the container, and not for drift.
- Every part of a captured total counts as captured. So a box that was only weighed full isn't captured when it's emptied under its container and then uncovered.
- A hidden load that lies on a captured one is captured as a new total when it's uncovered.
- Under the container, the scale sees something leave only if the pan comes to rest without it, or if all that was captured leaves with it. A tray in a box that's swapped for another any faster is taken to have stayed, as is a box that's swapped quickly, if what was lifted weighs some 50 times as much as the old box or the new one.
- Setting a heavier container drops the report of an unsettled load, since that may have been the container. It's kept if the window has shown a clear load above the new container for `debounce`, which takes up to a quarter of the window longer. Otherwise the load is found again once the readings have been above the new container for `debounce`, and may then be timed from the change.
- A weight below zero, as when a tared container is lifted, is shown but never captured.
