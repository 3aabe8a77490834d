# Measured limits
This page says what the driver costs, what it can't notice, and how often it's wrong. All of it was measured on simulated instruments. [README.md](README.md) explains the terms, and says what's proved. A frequency is the same thing as a tone.

## Shots and time
A clear, strong echo takes five shots. It takes at least six tones if an echo or a reference is weak, and doubt or a hint of a leaf can take all eight. So does an echo so faint that noise could hide a leaf. Then it has to be usable at all eight tones, and none is outvoted. With a good reference that's an echo under about 110 at the finest main tone, and with a barely usable one, under about 160.

Whenever a distance takes more than five tones, one more shot reads 1.2 MHz again. Each stale reference takes one more, and a big change in brightness takes one to four.

A measurement that looks for a pair takes ten shots, or eighteen with new references. It takes more if the attenuation has to change, and two bright and about equal echoes can take about thirty. The search usually takes under a millisecond, and the longest of 2.4 million took 62 ms. That was timed in an optimized build, and depends on the processor, so time it on yours.

A series of five rounds on a clear, strong wall takes 25 shots, or 30 with new references.

## What it can't notice
### In any measurement
- If one echo is much brighter than the other, you can get the brighter surface's distance, even if that's the leaf. That takes about 20 to 30 times as bright if it's strong, 10 times if it's barely usable, and 7 times if the reference is barely usable too. At a few gaps, such as 66.8 m, a leaf that's only 15 times as bright hides a strong wall. A near leaf is very bright, so give `nearest` whenever you can.
- A leaf within about 4 cm of the wall can give a distance between the two. In 20 million faint scenes with a leaf within 10 cm of the wall, no answer was over 18 mm from a real surface.
- Two frequencies that slip at once can agree on a wrong distance, about 17 times in a million, or 26 with a faint wall and a barely usable reference. An echo of 11,894 from 45,990 mm, with 1.2 MHz slipped by 11,353 steps and 10 MHz by 29,794, gives 67,342.
- A leaf that comes and goes between the two readings of 1.2 MHz isn't noticed by them, and five tones that agree aren't read again. One that hides the wall and is within 10% as bright gave a wrong distance 8 times in a million. That takes certain gaps, such as 42.7 or 65.8 m.
- Several leaves and a wall can look like one surface at every tone that's read, or at all but one. So can a leaf together with a slipped frequency, or with a wall past 120 m. No set of tones rules that out, and measuring the same scene again could give the same wrong answer. It didn't happen in 100 million scenes each of two leaves and a faint wall, two leaves and a barely usable reference, a leaf and a slip, and a leaf and a far wall.
- The tones nearly repeat, so a surface past 120 m can pass for one in range. None did in 100 million scenes out to 1 km with a slip. With no slip, the nearest that did in a sweep out to 300 km was a faint echo from 180 km. No faint surface passed in a search out to 30 km, nor a strong one out to 12 km with a slip that was chosen to bring it into range.
- A detector that's more sensitive to finer tones, unlike the simulator's, lets a leaf pull a little harder. At the instrument's limits, one 50.1 mm from the wall pulled a weak round by 21 mm, where a series allows for 20, though no series blended. With 40% more sensitivity at 920 MHz, one distance was 25.05 mm from each of two surfaces.
- A device that doesn't count its starts gives wrong distances after a restart. With a delay that's 60 mm longer, a series on a wall at 42,000 mm gives 42,060, with a spread of 0.

### Past a leaf
- Three surfaces, or a leaf with a slip, can pass for a pair, and no rule can always tell. In a million scenes, that gave a wrong distance about 45 to 190 times for three surfaces, and 65 times for a leaf with a slip.
- Reading two tones again only catches a change that shows in those two shots. In a million scenes, a distance was still wrong up to 10 times for a leaf that moves, 15 for one that flickers, 65 for one that comes and goes, and 340 for one close to the wall whose share of the beam changes. **One faint surface that flickers was put behind a leaf 540 times,** and in half of those the target was where nothing is. A moving leaf was itself given as the target up to 40 times.
- **A steeply slanted wall can pass for a pair,** mostly if it's 80 to 150 mm deep in the beam. It's then said to be behind a leaf, with the target about 30 to 40 mm past the beam's middle. That was 18% of the walls up to 300 mm deep. One that's spread from 41,950 to 42,050 mm gives 42,029 behind a leaf at 41,972. In a sweep of such walls, those that were 60 mm deep, or 200 mm or more, were refused.
- Two slips can pass for a pair. With a faint wall and a barely usable reference, that gave a wrong distance about 120 times in a million, and the target can be tens of meters out. An echo of 148 from 31,383 mm, with an internal path of 360, gives 96,197 if 27 MHz slips by 63,995 steps and 920 MHz by 58,573.
- So can a leaf and a wall past 120 m, about 5 to 10 times in a million with such a wall and reference. Echoes of 815 from 30,551 mm and 136 from 910,074 mm give a target of 70,024. Six million faint lone surfaces from 120 m to 10 km were all refused.
- If two leaves are much brighter than the wall, they're a pair, and the farther leaf is given as the target. That was 4 to 8% of the scenes with two leaves. Both distances are real, and only `nearest` can catch it. Leaves at 3,000 and 4,000 mm, each on a quarter of the beam, before a wall at 42,000, give 4,000 behind a leaf at 3,000.
- Two about equal echoes 60.5 m apart cancel at the first tone. That's refused as `too_faint`, like the sky.

### In a series
- If a leaf hides the wall in every round that gives a distance, you get the leaf's, as you would from one measurement.
- Rounds on a leaf within 50 mm of the wall can move the mean by up to 15 mm without a refusal. The spread shows it, so read that before you book the mean.
- **A small spread doesn't show that a series is right,** since every round can make the same mistake. A leaf at 1,500 mm on a tenth of the beam, before a wall at 42,000, gives the leaf's distance from all five rounds, with a spread of 1 mm at most. The two slips above give their wrong distance just as steadily.
- A slip can pass for a leaf. Of two million series on a lone wall with one slip, 130 were refused as `leaf_in_beam`, and no mean was over 14 mm out.

## Ordinary measurements of random scenes
bench/main.stet measures as many random scenes of each kind as you ask for, in 1 to 4 µs each, including the simulator. These are for ten million:

| Scene | Mean shots | Within 5 mm of a surface | Within 25 mm | Farther | Refused |
|-|-:|-:|-:|-:|-:|
| A clear wall, of any usable brightness | 6.3 | 9,999,473 | 0 | 0 | 527 |
| One frequency slips | 8.3 | 9,845,279 | 9,587 | 0 | 145,134 |
| Two slip at once | 5.4 | 366,480 | 2,838 | 173 | 9,630,509 |
| Two slip, with a faint wall and a barely usable reference | 6.5 | 648,812 | 47,662 | 262 | 9,303,264 |
| A leaf, from 1/100 to 100 times as bright as the wall | 4.4 | 1,881,775 | 402 | 0 | 8,117,823 |
| The same, within 0.5 m of the wall | 5.4 | 2,426,077 | 15,293 | 0 | 7,558,630 |
| A leaf, a faint wall and a barely usable reference | 5.3 | 3,978,826 | 2,006 | 0 | 6,019,168 |
| Two leaves | 4.0 | 849,413 | 134 | 0 | 9,150,453 |
| Two leaves and a faint wall | 3.5 | 1,060,178 | 375 | 0 | 8,939,447 |
| Two leaves and a barely usable reference | 5.0 | 2,076,834 | 902 | 0 | 7,922,264 |
| A leaf and a slip | 4.7 | 1,738,975 | 1,593 | 0 | 8,259,432 |
| A surface from 100 m to 1 km away | 5.2 | 0 | 0 | 0 | 10,000,000 |
| One from 120 m to 1 km, and a slip | 5.0 | 0 | 0 | 0 | 10,000,000 |
| One from 120 m to 1 km, and a leaf | 4.0 | 196,218 | 2 | 0 | 9,803,780 |
| One from 1 to 20 km | 4.2 | 0 | 0 | 0 | 10,000,000 |

## Random scenes past a leaf
bench/past_leaf.stet measures the same kinds of scene past a leaf, and these are for 200,000. An answer is wrong if any distance in it is over 25 mm from every surface, or from anywhere that a moving leaf was during the shots.

| Scene | Lone | Behind a leaf | Shared | Refused | The target is a leaf | Wrong target | Only the leaf is wrong | Wrong lone or shared |
|-|-:|-:|-:|-:|-:|-:|-:|-:|
| One frequency slips | 197,049 | 0 | 95 | 2,856 | 0 | 0 | 0 | 0 |
| Two slip at once | 7,399 | 0 | 33 | 192,562 | 0 | 0 | 0 | 6 |
| Two slip, with a faint wall and a barely usable reference | 13,837 | 0 | 602 | 185,531 | 0 | 17 | 4 | 9 |
| A leaf, from 1/100 to 100 times as bright as the wall | 37,845 | 97,425 | 64,318 | 412 | 0 | 0 | 0 | 0 |
| The same, within 0.5 m of the wall | 49,000 | 88,387 | 60,793 | 1,820 | 0 | 0 | 0 | 0 |
| A leaf, a faint wall and a barely usable reference | 79,846 | 76,744 | 41,137 | 2,273 | 0 | 0 | 0 | 0 |
| Two leaves | 16,980 | 32,221 | 44,390 | 98,031 | 8,369 | 1 | 8 | 0 |
| Two leaves and a faint wall | 21,165 | 41,460 | 45,965 | 82,964 | 8,421 | 1 | 24 | 0 |
| Two leaves and a barely usable reference | 41,564 | 41,866 | 36,027 | 65,441 | 15,064 | 20 | 18 | 0 |
| A leaf and a slip | 35,065 | 1,857 | 1,260 | 161,805 | 0 | 4 | 9 | 0 |
| A leaf, and a wall from 120 m to 1 km away | 3,918 | 0 | 2,324 | 193,758 | 0 | 0 | 0 | 0 |
| The same, with a faint wall and a barely usable reference | 8,103 | 0 | 1,999 | 189,897 | 0 | 0 | 1 | 0 |
| A slanted wall, up to 300 mm deep in the beam, judged by its middle | 22,029 | 4,140 | 12,362 | 129,407 | 0 | 27,825 | 4,237 | 0 |

These scenes change during the measurement. Every reference is stale, except in the first, so they have the longest to do so. A lone answer is what an ordinary measurement gives.

| Scene | Lone | Behind a leaf | Shared | Refused | The target is a leaf | Wrong target | Only the leaf is wrong | Wrong lone or shared |
|-|-:|-:|-:|-:|-:|-:|-:|-:|
| A leaf moving along the beam at 0.3 m a second | 22,669 | 13,266 | 30,513 | 133,552 | 0 | 0 | 0 | 0 |
| The same, with every reference stale | 21,512 | 3,838 | 30,067 | 144,581 | 2 | 0 | 0 | 0 |
| A leaf within 0.5 m of the wall, at up to 1 m a second | 28,578 | 6,324 | 22,112 | 142,976 | 8 | 2 | 0 | 0 |
| One faint surface alone, at up to 1 m a second | 42,103 | 0 | 623 | 157,274 | 0 | 0 | 0 | 0 |
| A leaf that flickers, losing up to half its brightness | 25,392 | 30,015 | 36,739 | 107,851 | 0 | 0 | 3 | 0 |
| The same, within 0.5 m of the wall | 30,354 | 27,738 | 35,577 | 106,331 | 0 | 0 | 0 | 0 |
| One faint surface alone that flickers that way | 46,654 | 0 | 42,113 | 111,125 | 0 | 54 | 54 | 0 |
| A leaf on half of the beam, which takes up to a quarter more or gives it back | 14,567 | 12,713 | 14,465 | 158,242 | 0 | 3 | 10 | 0 |
| The same, within 0.5 m of the wall | 20,327 | 14,647 | 15,096 | 149,860 | 2 | 28 | 40 | 0 |
| A leaf that enters or leaves the beam, once or twice | 68,692 | 2,111 | 13,896 | 115,288 | 0 | 1 | 12 | 0 |
| The same, within 0.5 m of the wall | 71,789 | 1,918 | 13,285 | 113,001 | 0 | 0 | 7 | 0 |
| One that hides the wall when it does, and is within 10% as bright | 95,272 | 0 | 329 | 104,398 | 0 | 0 | 0 | 1 |
| The same, within 0.5 m of the wall | 112,160 | 0 | 3,949 | 83,891 | 0 | 0 | 0 | 0 |

With a wall at 10 to 60 m, a leaf on 1 to 10% of the beam gave the wall's distance in 97% of 2,000 scenes, and one on 10 to 50% did in 85%.

## Telling two surfaces apart
bench/resolution.stet measures how close and how unequal two surfaces can be. Each cell is the percentage of 1,000 scenes in which both were placed, when the brighter echo has a strength of 2,000, and then of 300.

| Gap | Equally bright | 2 to 1 | 3 to 1 | 5 to 1 | 8 to 1 | 9.5 to 1 | 10.5 to 1 |
|-|-:|-:|-:|-:|-:|-:|-:|
| 20 to 30 mm | 0, 0 | 0, 0 | 0, 0 | 0, 0 | 0, 0 | 0, 0 | 0, 0 |
| 30 to 40 mm | 27, 0 | 9, 0 | 0, 0 | 0, 0 | 0, 0 | 0, 0 | 0, 0 |
| 40 to 60 mm | 100, 65 | 94, 37 | 63, 0 | 21, 0 | 0, 0 | 0, 0 | 0, 0 |
| 60 to 80 mm | 100, 100 | 100, 100 | 100, 84 | 99, 0 | 42, 0 | 7, 0 | 0, 0 |
| 80 to 120 mm | 100, 100 | 100, 100 | 100, 100 | 100, 82 | 100, 8 | 99, 0 | 0, 0 |
| 120 to 300 mm | 100, 100 | 100, 100 | 100, 100 | 100, 100 | 100, 98 | 100, 51 | 0, 3 |
| 0.3 to 50 m | 100, 100 | 100, 99 | 100, 98 | 99, 90 | 98, 54 | 96, 35 | 0, 1 |
