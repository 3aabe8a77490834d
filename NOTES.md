# Notes
README.md explains the terms. A frequency is the same thing as a tone.

## Rules that must always hold
These hold for all three ways to measure: the ordinary one, past a leaf, and a series.

1. I get a distance only when exactly one candidate in range agrees with every accepted frequency, and there are at least five of those. Past a leaf, a candidate can be a pair of surfaces that fits all eight. In a series, that goes for each distance in the mean.
2. A lone surface within 120 m is never put over 25 mm out, or said to be behind a leaf, even with one bad frequency. With no noise or drift, a lone wall's distance is within 0.6 mm.
3. When one leaf shares the beam with a wall within 120 m, and no frequency has slipped, I get a refusal or distances that are each within 25 mm of a real surface, and never a blend of the two. Behind a leaf, the target is the wall, and the leaf is the leaf.
4. A scene that holds still, within the instrument's limits, is never judged to have changed. If one does change during a measurement, rules 2 and 3 promise me no more than that tones are read again.
5. A saturated sample never contributes to a distance.
6. Nor does a reference that's under 256, stale, or from another start of the device than its echo's. One that's stale, or from another start, is measured again before it's used.
7. The laser is off after every answer or refusal. After a panic, it's only off if the panic ends just an isolated task, and the instrument's provider is outside that task. The driver can't turn it off after any other panic, or when a signal such as SIGINT or SIGTERM ends the program, so a device needs its own cutoff.
8. No laser shot is spent once the answer is known. The shots that read a tone again count as needed.
9. A series never takes more rounds than I asked for, or gives a spread over 50 mm.
10. A series of one round gives the ordinary measurement's distance or refusal, in the same shots.

## Other rules
- What was measured is the middle of the distances that every accepted reading allows, before any rounding. A distance that's measured just under zero is 0.
- Outvoting a frequency takes five that agree, and none is left out if either of two could be the bad one.
- An ordinary measurement refuses uneven brightness at once. It's never outvoted, since the odd tone may be the one glimpse of the wall.
- All eight tones are read if the brightnesses only agree by using over half of the noise limit, or if the readings disagree and one of them is weak.
- If the noise limit leaves room for the brightness to be a fifth less at one tone than at another, all eight tones are read and none is outvoted, so a slip ends in `ambiguous`. Rule 3 needs that.
- A narrow range saves no shots. All 120 m are searched anyway, so that a leaf outside the range can't pass for a surface inside it.
- The range is compared with the measured distance, so a surface at its very edge may be refused.
- An ordinary measurement is refused if an echo is under 100 at any tone that's read. After the first tone, it may still take a shot for that echo's reference, to tell `too_faint` from `leaf_in_beam`.
- A reference is judged at each tone that's read, so one that's only under 256 at a fine tone is still refused.
- A restart between two tones doesn't end a measurement, since each echo is corrected by a reference from its own start.
- A refusal isn't retried, though a series goes on to its next round. The attenuation and any usable references are kept for the next measurement.

## Other rules for reading a tone again
- A tone is read again however faint it has become, and the attenuation that's kept doesn't move. Anything that stops that reading is refused with its own reason.
- An echo that noise alone could have saturated is read once more, a step higher, or is `too_bright` if there's no higher step. With the gain's error, that's one whose strength was 3,995 or more. Rule 4 needs that.
- Two readings differ if no one echo could have given both, within the instrument's limits. Each may have the whole drift. A reference's noise only counts if the two have different references.

## Other rules past a leaf
- If a settled distance's 1.2 MHz has changed, that's refused as `leaf_in_beam` at once, and no pair is looked for.
- Once an ordinary measurement would have been refused for uneven brightness, `disagreement` or `ambiguous`, an echo under 100 still counts, including the one that showed the leaf. An echo that's weak one step after it saturated is refused at once, as is anything else that stops a reading, each with its own reason.
- A pair is two still surfaces within 120 m, each of any brightness. It fits if it could have given all eight tones' lags and strengths, within the instrument's limits. No tone is outvoted, and only each tone's first reading is used.
- A wall that's slanted in the beam isn't a lone surface under rule 2.
- A shared distance needs every fitting pair's brighter surface to be within 25 mm of it. So if two are about equally bright and only one can be placed, it's refused.
- The distances, and how bright each surface seems, are those of a least-squares fit that starts from a fitting pair.
- A surface is left unplaced if the search runs out of time, or if a rival pair is too near the edge of fitting to tell.
