# Notes

## Open questions
- **Has a tone changed if noise alone saturates it?** A tone that now saturates has changed, but a still scene never has, and noise and gain can saturate an echo that was 3,995 or more. Rule 14 is taken to win, so just such an echo is read once more, a step higher, and judged by that. If there's no higher step, it's `too_bright`.

## Rules that must always hold
These hold for all three ways to measure: the ordinary one, past a leaf, and a series.

1. I get a distance only when exactly one candidate in range agrees with every accepted frequency. Past a leaf, a candidate can be a pair of surfaces that fits all eight. In a series, that goes for each distance in the mean.
2. For a lone surface within 120 m, one bad frequency never gives me a distance that's over 25 mm from the truth.
3. When one leaf shares the beam with a wall within 120 m, and no frequency has slipped, I get a refusal or one real surface, and not a blend of the leaf and the wall. One real surface means within 25 mm of one. If the scene changes during a measurement, I'm promised no more than that tones are read again, as below.
4. A saturated sample never contributes to a distance.
5. The laser is off after every answer or refusal. After a panic, it's only off if the panic ends just an isolated task, and the instrument's provider is outside that task. The driver can't turn it off after any other panic, or when a signal such as SIGINT or SIGTERM ends the program, so a device needs its own cutoff.
6. A stale internal reference is measured again before it's used.
7. No laser shot is spent once the answer is known. The shots that read a tone again count as needed.
8. A reference from another start of the device than its echo's never contributes to a distance.
9. No distance rests on fewer than five frequencies, or on a reference under 256.
10. Past a leaf, with one still leaf and a wall within 120 m, and no slip, every distance is within 25 mm of a real surface. Behind a leaf, the target is the wall, and the leaf is the leaf.
11. A lone surface within 120 m is never said to be behind a leaf, or put over 25 mm out, even with one bad frequency. If it changes during a measurement, I'm promised no more than that tones are read again, as below.
12. A series of one round gives the ordinary measurement's distance or refusal, in the same shots.
13. A series never takes more rounds than I asked for.
14. A scene that holds still, within the instrument's limits, is never judged to have changed.
15. A series never gives a spread over 50 mm.
16. With no noise or drift, a lone wall's distance is within 0.6 mm.

## Other rules
- A distance is the nearest millimeter, with a half going up, to the middle of the distances that every accepted reading allows before any rounding. One that's measured just under zero is 0.
- At most one frequency is outvoted. That takes five that agree, and none is left out if either of two could be the bad one.
- An ordinary measurement only notices a leaf, and never sees through it.
- An ordinary measurement refuses uneven brightness at once. It's never outvoted, since the odd tone may be the one glimpse of the wall.
- All eight tones are read if the brightnesses only agree by using over half of the noise limit, or if the readings disagree and an echo's or a reference's strength was under 512.
- If the noise limit leaves room for the brightness to be a fifth less at one tone than at another, all eight tones are read and none is outvoted, so a slip ends in `ambiguous`. Rule 3 needs that.
- A narrow range saves no shots. All 120 m are searched anyway, so that a leaf outside the range can't pass for a surface inside it.
- The range is compared with the measured distance, so a surface at its very edge may be refused.
- An echo with a strength under 100 isn't used in an ordinary measurement. If that happens at any tone that's read, the measurement is refused. After the first tone, it may still take a shot for its reference, to tell `too_faint` from `leaf_in_beam`.
- A reference is judged at each tone that's read, so one that's only under 256 at a fine tone is still refused.
- A restart between two tones doesn't end a measurement, since each echo is corrected by a reference from its own start.
- A refusal isn't retried, though a series goes on to its next round. The attenuation and any usable references are kept for the next measurement.

## Other rules for reading a tone again
- If a distance took more than the five main tones, 1.2 MHz is read again before the range is applied. If it has changed, that's refused as `leaf_in_beam` at once, past a leaf too.
- A tone is read again at the attenuation that it had, with a fresh reference, and however faint it has become. Anything that stops that reading is refused with its own reason. The attenuation that's kept doesn't move.
- It has changed if it now saturates, or no one echo could have given both readings, within the noise, drift and gain that README.md allows. Each reading may have the whole drift. A reference's noise only counts if the two have different references.

## Other rules past a leaf
- It begins as an ordinary measurement, and ends as one, in the same shots, unless that would be refused for uneven brightness, `disagreement` or `ambiguous`. Then it reads the tones that are left, and only judges once it has all eight.
- Before it looks for a pair, it reads 1.2 MHz and then 246 MHz again, stopping if one has changed. If so, two placed surfaces are refused as `leaf_in_beam`, whatever the range. A shared answer or another refusal stays. The search only uses the first readings.
- From that point an echo under 100 still counts, including the one that showed the leaf. An echo that's weak one step after it saturated is refused at once, as is anything else that stops a reading, each with its own reason.
- A wall that's slanted in the beam isn't a lone surface, so it may be taken for a pair.
- A pair is two still surfaces within 120 m, each of any brightness. It fits if it could have given all eight tones' lags and strengths, within the noise, drift and gain that README.md allows. No tone is outvoted.
- A surface is placed at a distance only if some pair fits, and every pair that fits has that surface within 25 mm of it. One that seems under a tenth as bright as the other is never placed.
- If both are placed, the answer is the farther, behind a leaf at the nearer. If only the brighter is, it's shared. Otherwise it's the refusal that the ordinary measurement would have given.
- A pair isn't placed if a lone surface with one bad frequency could have given the same samples. It's shared if the distance is right either way, and otherwise refused.
- The range applies only to the target, or to the one distance of a lone or shared answer. The other surface is never given in its place.
- A shared distance needs every fitting pair's brighter surface to be within 25 mm of it. So if two are about equally bright and only one can be placed, it's refused.
- The distances, and how bright each surface seems, are those of a least-squares fit that starts from a fitting pair.
- The answer comes within a tenth of a second of the last shot. To keep to that, a surface is left unplaced if the search runs out of time, or if a rival pair is too near the edge of fitting to tell.

## Other rules for a series
- It has 1 to 20 rounds. Each is an ordinary measurement with the same range, attenuation and references, one straight after another.
- It gives the mean of the rounds' distances, to the nearest millimeter with a half going up, how many there were, and the largest less the smallest.
- A refused round is skipped, and isn't made up for. If every round was refused, the reason is the last one's.
- `instrument_fault` or `bad_reference` ends it at once with that reason, even if earlier rounds gave distances.
- As soon as two rounds' distances are over 50 mm apart, it ends as `leaf_in_beam`. The wall's rounds aren't picked out.
- The mean has to be within 15 mm of some round's distance, or 5 mm if that round had a weak echo or reference. Otherwise it's refused as `leaf_in_beam`. Rule 3 needs that, since a leaf that goes unnoticed can already put a round up to 10 mm from its surface, or 20 mm if it's weak.
- The mean is only judged after the last round, since any round can move the mean or end the series.
