# Reviews

## 2027-01-08, of c791176
I drove the package from a separate program. Unless a case says otherwise, the settings are `Settings(10, 15)`, there's a reading every 10 ms with no noise, the pan first reads 0 for 2 s, and captures are in steps.

These turned up nothing that README.md doesn't allow:
- 6,000 rushes of loads from 100 to 1,000,000, with gaps of 0.5 to 0.8 s, on pans of 4 to 7 Hz, down to the least damping that README.md names.
- 2,400 shifts that mix parcels lowered by hand, knocks, tares, the key, both automatic ways of zeroing, and restarts.
- Both of README.md's programs, with a saved file that's missing, empty, garbled or over the limit. Corrections at the limit and past it.
- Readings at 10^17 either way, a million readings with one time, and 80,000 loads stacked on hidden ones. Time grew in proportion.

### Bugs, worst first
**1. With a `debounce` that's longer than the window, a load that was taken off too soon can go unreported, however long it was there.** Setting `window: 150ms` alone is enough. So is `debounce: 650ms` alone, for a slow pan. Below, "restless" is 7900 and 8100 in turn, for 10 s.
- *Input, with a container:* `window: 150ms`. The pan reads 100 once, is restless, and reads 0 for 0.1 s. The container is set to 300, and the pan reads 0 for 2 s.
- *Input, with zeroing:* `window: 150ms` and `zero_at_start: true`. From the start, the pan reads 40 once, is restless, and reads 40 for 2 s.
- *Right answer:* one missed load in each, by rule 6. A heavier container may only drop the report of a load that "has only just come". After zeroing, a load "is still reported, if it had kept up `min_change` plus the tolerance above the new zero point and the container".
- *What it did:* no event in either. With the default window, or one of 170 ms, they give missed loads with peaks of 780 and 806. A parcel of 8000 that swings on a spring for 1 s is lost in the same way.

**2. An undisturbed load that drifts more slowly than `max_drift` can be captured again and again.** I saw it where the drift is near or over `max_slope`, and where noise keeps the scale unsteady for a while. The defaults allow that if the tolerance is well under a step, or the readings are 300 ms or more apart.
- *Input:* `Settings(100, 15)`, whose `max_drift` is 50 a second. The pan reads 10,000 for 3 s, rises by 20 a second for 15 s, and reads 10,300 for 3 s.
- *Right answer:* one capture, of 100. SPEC.md captures an undisturbed load at most once, and rule 1 only excepts a change that's *faster* than `max_drift`. README.md gives that setting as how fast "a captured load may drift".
- *What it did:* captured 100 and 103. With noise of 4 either way and a rise that lasts 120 s, each of 20 runs had five to seven captures.
- *With the usual settings too:* read every 300 ms, 1000 for 9 s and then a rise of 4.5 a second for 120 s gives 100 and 132. Read every 10 ms, 1000 for 3 s, a rise of 1 a second for 30 s under a hum of +9 and −9 in turn, and 1030 for 3 s gives 100 and 103.

**3. With `max_drift: 0`, taring a light container succeeds and never takes it off.** That's a natural setting for someone who wants the zero key without drift correction.
- *Input:* `max_drift: 0`. The pan reads 10 for 2 s, is tared, and reads 10 for 60 s and then 1010 for 2 s.
- *Right answer:* a display of 0 and a capture of 100, as with `zero_limit: 0`. `tare` says that it clears the container "only if correcting that will bring the display to 0".
- *What it did:* the display stayed at 1, and it captured 101. With `zero_band: 20` and a container of 20, it's out by two steps.

### For the owner to decide
I saw each of these, and each could hurt a user. The first three aren't plain from README.md or NOTES.md.
- **A slow swing is captured at its turning points.** With `debounce: 2400ms`, a load that reads 5000 × (1 − e^(−t / 8 s) × cos(2πt / 4 s)) was captured seven times, from 491 to 511. With `window: 4s` it was captured once, as 500. README.md ties `debounce` to the length of a swing, but not `window`.
- **Lifting a load that crept can capture the bare pan.** If the sensor comes back as it crept, by 2000 × e^(−t / 8 s), there's a capture of 12 with nothing on it.
- **A container of one step is taken off only as drift,** which takes a second or two. After 10 for 0.6 s and a tare, 1010 is captured as 101.
- **A slow pour that begins too soon is never captured, however much is poured.** After 1000 for 1 s, a rise of 20 a second to 2000 leaves only the capture of 100. A box that reads 300 × (1 − e^(−t / 0.3 s)), is tared at 1.9 s and is then filled with 1000 at 10 a second has no capture of its contents.
- **A light load that only creeps is captured twice, at the wrong weight.** 200 × (1 − e^(−t / 8 s)) makes no jump. It's captured as 8 and 12, and never as 20.
- **Zeroing at the start can replace a good saved correction long after the start.** With 40 saved, a hopper read 5040 for a minute and then ran down to 90. That was zeroed, and 1040 was captured as 95. With −100 saved, a load of 200, which is twice `zero_limit`, is zeroed away.
- **A restart captures the load on the pan again,** so a program that bills by capture bills twice.
- **With a container of −300 and zeroing at the start,** a parcel of 1000 that's snatched after 0.4 s has no event.
- Earlier tickets accepted these. A parcel that's snatched from on top of a captured one has no event, and nor has one that leaves after 0.22 s as a heavier container is set. A change of 30 during a silence is a new total. A press gave a second event to 33 of 300 loads of just `min_change`, and a press of 100 times the weight to 4 of 300 loads that hadn't settled. Knocks in mid-swing, and knocks on a sensor that's read every 100 ms, gave no false event in 300 tries each.

## 2027-01-08, a second review, of b9b2aa3
I looked where the first review didn't: sensors that aren't an ideal spring read at even times, silences, and containers that change in mid-swing. The conventions are the same as above, and the bugs' numbers go on from there. A "swing from A to B" reads B + (A − B) × e^(−5t) × cos(8πt), rounded, for 3 s unless a time is given. That's the pan that README.md describes.

These turned up nothing that README.md doesn't allow:
- 16,000 loads whose container changed up to three times as they landed, were knocked, were emptied or were lifted, and 3,000 whose container changed as they drifted or crept.
- 6,000 rushes with a container set at any moment of the gap, where every parcel was well above every container.
- Rushes read 1,000 and 5,000 times a second, and ones whose times were rounded down to 16 or 50 ms.

### Bugs, worst first
**4. If the sensor can't read far below zero, or the pan rings a little, parcels that follow after README.md's gap vanish with no event.**
- *Input:* three times, a swing from 0 to 12,340, and one from 12,340 to 0 for 0.8 s. Any reading below 0 is given as 0, as by an unsigned converter.
- *Right answer:* three captures of 1234, by rule 7. README.md asks for 0.5 s with this pan, and doesn't say that the sensor has to follow the swing below zero.
- *What it did:* captured only the first. That's so for gaps of 0.5 to 1.2 s. With `zero: 500`, so that there's 500 of room below the bare pan, it's still so at 0.5 s. Reports are lost too: swings to 5000, to 0 for 0.8 s, to 8000 for 0.6 s and to 0 give the capture of 500 and no missed load.
- *With a ring:* leave the readings unclipped, use 0.97 cos(8πt) + 0.03 cos(32πt) for the cosine, and make the gap 0.6 s. Again only the first is captured. On drawn pans with a ring of 5% at 12 to 30 Hz and gaps of 0.5 s, 12 of 150 rushes lost parcels.

**5. If readings come some 200 ms apart, or in batches, lifting a captured parcel can report a missed load.** Nothing is knocked, and no other load comes. README.md's first program reads every 200 ms.
- *Input:* a reading every 200 ms. The pan reads 0 for 3 s, swings to 12,340 for 6 s, and swings to 0 for 6 s.
- *Right answer:* one capture, of 1234, and nothing else, by rule 6. `debounce` is longer than half a swing, as README.md asks. Its limits for slow sensors are only about knocks and the gap between loads.
- *What it did:* captured 1234, and then reported a missed load with a peak of 8. On drawn pans of 4 to 7 Hz, that happened to 11 of 300 parcels, and to 8 of 300 at 125 ms. It never did at 100 ms or less, or at 200 ms with `debounce: 400ms`.
- *In batches:* read every 10 ms, but round each time down to 250 ms, as when a program polls a buffer and stamps what it finds. `feed` allows equal times. The same input, with swings of 5 s, gives the capture and four missed loads, with peaks of 360, 103, 30 and 9. On drawn pans, 141 of 200 parcels had a false report. With batches of 100 ms, 2 of 200 did.

**6. After one silence of about a second, a creeping load that nobody touches is captured again and again.**
- *Input:* the pan reads 1000 + 8t, at t seconds after the load is put down, for 64 s. There are no readings from t = 3 to t = 4.
- *Right answer:* one capture, of 100, as it gives without the silence. SPEC.md captures an undisturbed load at most once. Rule 1 lets a change during a silence be a new total, but that change is only 8. The readings never stop rising, and in that second they rise by over three times the 2.5 that standing still allows, though the window's mean doesn't show it yet.
- *What it did:* eight captures, from 100 to 146, one about every 8 s. Silences of 0.8 and 1.2 s do the same, and so does a creep downward. With noise of 3 either way, it happened in 64 of 100 runs. A creep of 5000 − 600 × e^(−t / 60 s) with that silence is captured four times, and once without it.

**7. If the container is set in the gap between two loads, the second can be taken for the first and never captured.**
- *Input:* a swing from 0 to 3000, and one from 3000 to 0 for 0.5 s. At 0.3 s into that, the container is set to 3000. Then there's a swing from 0 to 2000, the container is cleared, and the pan reads 2000 for 5 s.
- *Right answer:* captures of 300 and 200. The pan was bare for README.md's 0.5 s (rule 7), and a load that a container hid is captured when it's uncovered.
- *What it did:* captured 300, and had no event for the second load, even when that was lifted. It's so if the container is set from 0.19 to 0.38 s into the gap. At any other moment, or with a gap of 0.6 to 0.8 s, both are captured.

**More of bug 2: it reaches the bare pan too.** Read every 300 ms, a bare pan reads 0 for 3 s and then drifts up by 4.8 a second for 18 s, which is within `max_drift` and `zero_limit`. It's captured as 3, and the correction stops at 41 of the 86. Read every 10 ms, all of it is corrected with no event.

### For the owner to decide
- **A creep that ends under a hum is captured twice.** 2000 × (1 − e^(−t / 8 s)), with a hum of +9 and −9 in turn from 24 s to 60 s, is captured as 188 and 200. There's no jump. Rule 10 measures from where the load was last steady, so it allows this, but rule 1 doesn't list it as a limit.
- **A heavier container drops the report of any load that weighed less than it, however long that was there.** The pan reads 1900 and 2100 in turn for 10 s, and 0 for 0.1 s, and the container is set to 3000. There's no event. The other rules in NOTES.md allow that, but rule 6 and README.md's limits say only a load that "has only just come".
- **With a high `min_change`, a parcel that's put down by hand makes no jump, and can pass for creep.** With 500, the pan rises to 1000 over 1 s, rests for 1 s, and rises to 1700 over 1 s. The total is never captured. README.md suggests raising `min_change`, and says that what's put on a load makes a jump.
- **A short silence just after a knock can give a second event,** on a sensor that's otherwise read every 10 ms. A silence of 0.2 s after a knock of ten times the weight did so in 29 of 300 tries.
