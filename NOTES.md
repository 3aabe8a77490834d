# Notes

## Open questions
- **Rule 3 isn't kept in full. Is what's left acceptable?** It's still the aim, and README.md has the rates.
  - Two faint surfaces 20 mm apart differ from one wall between them by less than the noise, at every tone, so no driver could refuse them and still measure that wall. "One real surface" is taken to mean within 25 mm of one, as in rule 2.
- **May a frequency that disagrees be left out?** SPEC.md adds frequencies when they disagree, which only helps if one can then go unaccepted. One is left out, if it alone explains the disagreement. Two are never left out, so that ends in a refusal at once.
- **Should a leaf be seen through, or only noticed?** It's noticed, and the measurement is refused. Two surfaces are two candidates, and the driver can't know which one the surveyor means.
- **What is the instrument?** SPEC.md gives no numbers. Its frequencies, range, noise and drift are this project's own choices, and README.md lists them.

## Rules that must always hold
1. I get a distance only when exactly one candidate in range agrees with every accepted frequency.
2. For a lone surface within 120 m, one bad frequency never gives me a distance that's over 25 mm from the truth.
3. When a leaf shares the beam, I get a refusal or one real surface, and not a blend of the leaf and the wall. The first open question says where the driver falls short of this.
4. A saturated sample never contributes to a distance.
5. The laser is off after every outcome.
6. A stale internal reference is measured again before it's used.
7. No laser shot is spent once the answer is known.
8. A reference from another start of the device than its echo's never contributes to a distance.
9. No distance rests on fewer than five frequencies, or on a reference under 256.

## Other rules
- It takes five agreeing frequencies to outvote one, and none is left out if either of two could be the bad one.
- Uneven brightness is refused at once. It's never outvoted, since the odd tone may be the one glimpse of the wall.
- All eight tones are read if the brightnesses only agree by using over half of the noise limit, or if the readings disagree and an echo's or a reference's strength was under 512.
- A narrow range saves no shots. All 120 m are searched anyway, so that a leaf outside the range can't pass for a surface inside it.
- The range is compared with the measured distance, so a surface at its very edge may be refused.
- An echo with a strength under 100 isn't used. If that happens at any tone that's read, the measurement is refused. After the first tone, it may still take a shot for its reference, to tell `too_faint` from `leaf_in_beam`.
- A reference is judged at each tone that's read, so one that's only under 256 at a fine tone is still refused.
- A restart between two tones doesn't end a measurement, since each echo is corrected by a reference from its own start.
- A refusal isn't retried. The attenuation and any usable references are kept for the next measurement.
