# Reviews

## 2027-01-09, at 73be682
One bug was found. Everything ran through uncommitted callers. Examples use the simulator, seed 0, a new driver and the default range, unless they say otherwise. A strength is that of a surface's unattenuated echo.

### Tried
- The demo, and all three ways to measure from a project that adds the package as README.md says.
- Surfaces at 0, 100 and 120 m, a range of one millimeter, two surfaces in one place, equal echoes that cancel, and series of up to 20 rounds.
- Random scenes with good and barely usable references: a still leaf, one that blows in or out at any shot, one that flutters, one that moves along the beam, and a slip. Each kind had 9 million ordinary measurements, 9 million series and 300,000 past a leaf. A still leaf, or one slip, never gave a wrong distance. The slowest answer past a leaf took 49 ms.
- Every gap up to 95 m between a wall and an equally bright leaf that hides it partway through a measurement. That shows the bug below.
- 32 million series with a leaf blowing in and out 5 to 33 cm from the wall. No mean was a blend.
- Six million faint lone surfaces from 120 m to 10 km, past a leaf, some with a slip. All were refused.
- A detector that's more sensitive to finer tones, at the limits of noise, drift and gain. No still leaf gave a blend. One 50.1 mm from the wall pulled a weak round 21 mm, where README.md allows for 20, which is still too little for a series to blend.

### Bug: a leaf that blows in during a measurement gives a distance where nothing is
**Input.** A wall is at 50,600 mm, with a reflectance of 0.3. After the third shot, a leaf at 29,180 mm with a reflectance of 0.1 takes the whole beam, and stays. Nothing slips. (Wrap the simulator, and change its `scene` when `shots` is 3, as `Changing` does in tests/series.tests.)

**Right answer.** A refusal, or a distance within 25 mm of 50,600 or 29,180. Rule 3 in NOTES.md promises that for one leaf and a wall, in all three ways to measure. Unlike rule 10, it doesn't ask for a still leaf, and the series already applies it to a leaf that hides the wall. README.md only admits a wrong distance from a moving leaf when measuring past one.

**What it did.** It was 68 mm short of the wall, with no warning. For seeds 0 to 199, 195 were 66 to 68 mm short.

| Call | Answer |
|-|-|
| `measure()` | 50,532, in 12 shots |
| `measure_past_leaf()` | `lone(50532)` |
| `measure_series(5, Range { nearest: 40_000 })` | a mean of 50,532 from one distance, with a spread of 0 |

If the leaf is there first, and leaves after the third shot, `measure()` gives 29,247, which is 67 mm behind it.

It's rare. The two have to be within a few percent of equally bright, and at certain gaps, such as 21.27 to 21.44 m, or about 28.1 m if they're faint. A leaf that comes and goes within one measurement adds others, such as 42.7 and 65.8 m. It happened in 18 of 3 million random scenes with a leaf within 10% as bright as the wall. The worst was 91 mm out.

### For the owner to decide
README.md or NOTES.md names or leaves open each of these gaps. Each was seen, and could put a wrong point on a map.

1. **Past a leaf, wind gives wrong distances far more often than README.md's 40 in a million.** That figure is for a leaf moving along the beam at 0.3 m a second. With about half of the leaves within a meter of the wall, it was 400 to 2,100 in a million when the leaf's share of the beam changed, and about 800 at speeds from 0.025 to 1 m a second. Echoes of 608 from 11,970 mm and 601 from 11,940 mm, which become 468 and 690 after shot 13, give a target of about 12,005. One faint wall at 5,839 mm was put at 19,918. Should rule 3 except a moving leaf here, and README.md give these rates?
2. **Past a leaf, a wall beyond 120 m or two slips can invent a target,** where README.md's table has no wrong answers. Both examples have an internal path of strength 360. Echoes of 815 from 30,551 mm and 136 from 910,074 mm give 70,024 behind a leaf, as 9 in a million such scenes gave a wrong target. A lone echo of 148 from 31,383 mm, with 27 MHz slipped by 63,995 and 920 MHz by 58,573, gives 96,197 behind a leaf.
3. **A series can book a leaf although it saw the wall.** Rounds on the wall at 42,000 mm and on leaves at 36,000 and 30,000 give 36,000 from three. Nineteen rounds on a leaf at 41,700 and one on the wall give 41,715, and the reverse gives 41,985. Only the spread shows it. Should a wide spread be refused?
4. **A small spread doesn't mean that a series is right.** A leaf at 1,500 mm (reflectance 0.2) on a tenth of the beam, before a wall at 42,000, gives 1,500 from five, with a spread of 0. An echo of 11,894 from 45,990 mm, with 1.2 MHz slipped by 11,353 and 10 MHz by 29,794, gives 67,343 with a spread of 1, and `measure` gives 67,342.
5. **The farther of two leaves is given as the target.** Leaves at 3,000 and 4,000 mm (reflectance 0.2), each on a quarter of the beam, before a wall at 42,000, give 4,000 behind a leaf at 3,000.
6. **A device that leaves out `starts` gives wrong distances after a restart.** With a delay that's 60 mm longer, a series on the wall at 42,000 gives 42,060 from five, with a spread of 0.

## 2027-01-09, at 945f147
This looked where the review above didn't, and found one more bug. That review's bug and gaps are still open. Everything ran through uncommitted callers, and the examples have the same defaults.

### Tried
- One surface alone in the beam that moves, fades or flickers, in 24 million ordinary measurements and 480,000 past a leaf. No ordinary distance was wrong. Past a leaf, it shows the bug below.
- A provider that panics, a signal during a series, and a wall seen at a slant. See the gaps below.
- Every gap and many ratios for a still leaf, solved for those that noise comes nearest to hiding. Those were then run at the limits of noise, drift and gain. The only blend was 25.05 mm from each of two surfaces, on a detector that's 40% more sensitive at 920 MHz, which is too slight to count.
- How much brighter a leaf has to be to hide the wall. README.md's 20 to 30 times for a strong echo holds at nearly every gap, but 15 is enough at a few, such as 66.8 m.
- Faint lone surfaces from 120 m to 30 km, and strong ones out to 12 km with a slip chosen to bring them into range. None passed for a wall.
- Two million series on a lone wall with one slip. No mean was over 14 mm out, though 130 were refused as `leaf_in_beam` with no leaf there.
- Shots and time. A change in brightness never cost over four shots. Past a leaf, two bright and about equal echoes took up to 30, where README.md says sixteen and a few more. A search for the slowest still pair reached 28 ms.

### Bug: past a leaf, one surface that sways or fades gives a target where nothing is
**Input.** The only thing in the beam is a leaf's edge, with the sky behind it: `Surface { millimeters: 12_100.0, reflectance: 0.2, share: 0.02 }`. It comes 6 mm nearer before each shot, which is 0.3 m a second. Nothing slips. Call `measure_past_leaf()`. (`Wind` in bench/past_leaf.stet moves a surface like that, but skips the scene's first.)

**Right answer.** A refusal, or a `lone` or `shared` distance of about 12,050. Rule 11 in NOTES.md says that a lone surface is never said to be behind a leaf, or put over 25 mm out. Unlike rule 10, it doesn't ask for a still one. README.md does admit that a moving leaf can pass for a pair, but it puts that at up to 40 in a million, and only measures it with a wall behind the leaf.

**What it did.** It gave a target of 76,865 behind a leaf at 12,040, so 65 m from anything. Of seeds 0 to 199, 22 gave that target, to within 4 mm. `Range { nearest: 20_000 }` doesn't help, though it gives `too_near` if the leaf holds still. `measure()` refuses it as `disagreement`.

A wall that holds still can do it too, if its echo fades. Put one alone at 46,000 mm, with a reflectance of 0.05, and multiply its `share` by 0.97 before each shot. Seed 0 gives 46,001 behind a leaf at 31,745, and seed 38 gives a target of 60,256 behind a leaf at 45,999. Of 200 seeds, 17 invent a leaf, and 9 more invent a target.

The moving leaf needs an echo of up to about 300, or 1,000 with a barely usable reference. For each strength there's a band of speeds, between 0.2 and 0.7 m a second, at which up to one measurement in seven is wrong. Over random strengths and a good reference, a lone surface gave a wrong target in 28 of 60,000 scenes when it moved at up to 1 m a second, and in 42 when its brightness flickered by up to half. The worst seen was 81 m out.

### For the owner to decide
1. **The laser stays on if the instrument's provider panics.** In a program like README.md's first, a provider that panics at its fourth shot gets `laser_on` and never `laser_off`, and the program exits with 101. With the `with` inside `tasks.isolated`, the program even carries on with the laser lit, and logs that the cleanup wasn't run. SIGINT and SIGTERM during a series leave it on too. README.md only says "provided that its calls return", and rule 5 has no exception. A comment in rangefinder.stet and the test "the laser is off after a panic in the provider" both say that a panic is covered, but that test's provider is outside the task that panics. Should README.md warn that a real device needs its own cutoff?
2. **Past a leaf, a wall seen at a steep slant is said to be behind a leaf.** Spread the beam evenly over 41 surfaces from 41,950 to 42,050 mm, each with a reflectance of 0.3. That gives 42,029 behind a leaf at 41,972, and all 200 seeds give the same to within 2 mm, though the beam's middle is at 42,000 and there's no leaf. It was seen for depths from 80 to 150 mm, with the target up to 39 mm past the middle. Those of 60 mm, and of 200 mm or more, were refused. Is such a wall a lone surface under rule 11?
