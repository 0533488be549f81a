# Notes

## Open questions
- **Is the "total correction" a distance or a sum?** We take it as the distance from the zero point that the user gave, as trade scales do. Drift that comes and goes with the room's temperature doesn't use up the limit.
- **Is a container with nothing in it "near zero"?** We say no. The zero point moves only while the sensor itself is bare, so drift isn't corrected while a tared container stands on it.
- **Is a second parcel on top of the first a new load?** We say yes, and capture the total. Taking one off again captures what's left.

## Rules that must always hold
1. A load that nobody disturbs is captured at most once.
2. A value is captured only when the readings have stopped swinging and creeping.
3. A captured value is a whole number of display steps, the nearest to what lies on the sensor, less its container.
4. The zero point moves only while the readings are steady and near zero.
5. The zero point is never corrected by more than my limit.
6. A load that's taken off before it settles is reported, once, and a load that was captured isn't.

## Other rules
- A weight that's exactly between two steps is rounded away from zero. The mean is first rounded to a whole unit.
- A load that's already on the sensor when the readings begin is captured.
- A load that's lighter than `min_change` plus the tolerance isn't reported as missed, since noise could make it seem to come and go.
- While a captured load is on the sensor, something that's added and taken off again before it settles isn't reported. It can't be told from a hand that presses on the load.
- Drift beyond the limit isn't hidden. It shows as weight, and is captured once it amounts to a load.
- Changing the container never captures a load again, and never moves the zero point.
- Setting a heavier container drops the report of an unsettled load that's already on its way off, since that may have been the container.
- A weight below zero, as when a tared container is lifted, is shown but never captured.
