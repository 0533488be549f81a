# Reviews

## 2027-01-08, of c791176
I drove the package from a separate program. Unless a case says otherwise, the settings are `Settings(10, 15)`, there's a reading every 10 ms with no noise, the pan first reads 0 for 2 s, and captures are in steps.

These turned up nothing that README.md doesn't allow:
- 6,000 rushes of loads from 100 to 1,000,000, with gaps of 0.5 to 0.8 s, on pans of 4 to 7 Hz, down to the least damping that README.md names.
- 2,400 shifts that mix parcels lowered by hand, knocks, tares, the key, both automatic ways of zeroing, and restarts.
- Both of README.md's programs, with a saved file that's missing, empty, garbled or over the limit. Corrections at the limit and past it.
- Readings at 10^17 either way, a million readings with one time, and 80,000 loads stacked on hidden ones. Time grew in proportion.

### Bugs, worst first
**1. With a `debounce` that's longer than the window, a load that was taken off too soon can go unreported, however long it was there.** Setting `window: 150ms` alone is enough. So is `debounce: 650ms` alone, for a slow pan. Below, "restless" is 7900 and 8100 in turn, for 10 s.
- *Input, with a container:* `window: 150ms`. The pan reads 100 once, is restless, and reads 0 for 0.1 s. The container is set to 300, and the pan reads 0 for 2 s.
- *Input, with zeroing:* `window: 150ms` and `zero_at_start: true`. From the start, the pan reads 40 once, is restless, and reads 40 for 2 s.
- *Right answer:* one missed load in each, by rule 6. A heavier container may only drop the report of a load that "has only just come". After zeroing, a load "is still reported, if it had kept up `min_change` plus the tolerance above the new zero point and the container".
- *What it did:* no event in either. With the default window, or one of 170 ms, they give missed loads with peaks of 780 and 806. A parcel of 8000 that swings on a spring for 1 s is lost in the same way.

**2. An undisturbed load that drifts more slowly than `max_drift` can be captured again and again.** I saw it where the drift is near or over `max_slope`, and where noise keeps the scale unsteady for a while. The defaults allow that if the tolerance is well under a step, or the readings are 300 ms or more apart.
- *Input:* `Settings(100, 15)`, whose `max_drift` is 50 a second. The pan reads 10,000 for 3 s, rises by 20 a second for 15 s, and reads 10,300 for 3 s.
- *Right answer:* one capture, of 100. SPEC.md captures an undisturbed load at most once, and rule 1 only excepts a change that's *faster* than `max_drift`. README.md gives that setting as how fast "a captured load may drift".
- *What it did:* captured 100 and 103. With noise of 4 either way and a rise that lasts 120 s, each of 20 runs had five to seven captures.
- *With the usual settings too:* read every 300 ms, 1000 for 9 s and then a rise of 4.5 a second for 120 s gives 100 and 132. Read every 10 ms, 1000 for 3 s, a rise of 1 a second for 30 s under a hum of +9 and −9 in turn, and 1030 for 3 s gives 100 and 103.

**3. With `max_drift: 0`, taring a light container succeeds and never takes it off.** That's a natural setting for someone who wants the zero key without drift correction.
- *Input:* `max_drift: 0`. The pan reads 10 for 2 s, is tared, and reads 10 for 60 s and then 1010 for 2 s.
- *Right answer:* a display of 0 and a capture of 100, as with `zero_limit: 0`. `tare` says that it clears the container "only if correcting that will bring the display to 0".
- *What it did:* the display stayed at 1, and it captured 101. With `zero_band: 20` and a container of 20, it's out by two steps.

### For the owner to decide
I saw each of these, and each could hurt a user. The first three aren't plain from README.md or NOTES.md.
- **A slow swing is captured at its turning points.** With `debounce: 2400ms`, a load that reads 5000 × (1 − e^(−t / 8 s) × cos(2πt / 4 s)) was captured seven times, from 491 to 511. With `window: 4s` it was captured once, as 500. README.md ties `debounce` to the length of a swing, but not `window`.
- **Lifting a load that crept can capture the bare pan.** If the sensor comes back as it crept, by 2000 × e^(−t / 8 s), there's a capture of 12 with nothing on it.
- **A container of one step is taken off only as drift,** which takes a second or two. After 10 for 0.6 s and a tare, 1010 is captured as 101.
- **A slow pour that begins too soon is never captured, however much is poured.** After 1000 for 1 s, a rise of 20 a second to 2000 leaves only the capture of 100. A box that reads 300 × (1 − e^(−t / 0.3 s)), is tared at 1.9 s and is then filled with 1000 at 10 a second has no capture of its contents.
- **A light load that only creeps is captured twice, at the wrong weight.** 200 × (1 − e^(−t / 8 s)) makes no jump. It's captured as 8 and 12, and never as 20.
- **Zeroing at the start can replace a good saved correction long after the start.** With 40 saved, a hopper read 5040 for a minute and then ran down to 90. That was zeroed, and 1040 was captured as 95. With −100 saved, a load of 200, which is twice `zero_limit`, is zeroed away.
- **A restart captures the load on the pan again,** so a program that bills by capture bills twice.
- **With a container of −300 and zeroing at the start,** a parcel of 1000 that's snatched after 0.4 s has no event.
- Earlier tickets accepted these. A parcel that's snatched from on top of a captured one has no event, and nor has one that leaves after 0.22 s as a heavier container is set. A change of 30 during a silence is a new total. A press gave a second event to 33 of 300 loads of just `min_change`, and a press of 100 times the weight to 4 of 300 loads that hadn't settled. Knocks in mid-swing, and knocks on a sensor that's read every 100 ms, gave no false event in 300 tries each.
