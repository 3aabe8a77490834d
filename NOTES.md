# Notes

## Open questions
- **Is rule 3's wall within 120 m, as rule 2's surface is?** It's taken to be, since a far wall behind a very faint leaf is as good as a lone far surface. README.md has what was measured for a wall beyond that.

## Rules that must always hold
1. I get a distance only when exactly one candidate in range agrees with every accepted frequency.
2. For a lone surface within 120 m, one bad frequency never gives me a distance that's over 25 mm from the truth.
3. When one leaf shares the beam with a wall within 120 m, and no frequency has slipped, I get a refusal or one real surface, and not a blend of the leaf and the wall. One real surface means within 25 mm of one.
4. A saturated sample never contributes to a distance.
5. The laser is off after every outcome.
6. A stale internal reference is measured again before it's used.
7. No laser shot is spent once the answer is known.
8. A reference from another start of the device than its echo's never contributes to a distance.
9. No distance rests on fewer than five frequencies, or on a reference under 256.

## Other rules
- At most one frequency is outvoted. That takes five that agree, and none is left out if either of two could be the bad one.
- A leaf is only noticed, and never seen through.
- Uneven brightness is refused at once. It's never outvoted, since the odd tone may be the one glimpse of the wall.
- All eight tones are read if the brightnesses only agree by using over half of the noise limit, or if the readings disagree and an echo's or a reference's strength was under 512.
- If the noise limit leaves room for the brightness to be a fifth less at one tone than at another, all eight tones are read and none is outvoted, so a slip ends in `ambiguous`. Rule 3 needs that.
- A narrow range saves no shots. All 120 m are searched anyway, so that a leaf outside the range can't pass for a surface inside it.
- The range is compared with the measured distance, so a surface at its very edge may be refused.
- An echo with a strength under 100 isn't used. If that happens at any tone that's read, the measurement is refused. After the first tone, it may still take a shot for its reference, to tell `too_faint` from `leaf_in_beam`.
- A reference is judged at each tone that's read, so one that's only under 256 at a fine tone is still refused.
- A restart between two tones doesn't end a measurement, since each echo is corrected by a reference from its own start.
- A refusal isn't retried. The attenuation and any usable references are kept for the next measurement.
