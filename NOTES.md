# Notes

## Open questions
- **May a frequency that disagrees be left out?** SPEC.md adds frequencies when they disagree, which only helps if one can then go unaccepted. One is left out, if it alone explains the disagreement. Two are never left out, so that ends in a refusal at once.
- **Should a leaf be seen through, or only noticed?** It's noticed, and the measurement is refused. Two surfaces are two candidates, and the driver can't know which one the surveyor means.
- **What is the instrument?** SPEC.md gives no numbers. Its frequencies, range, noise and drift are this project's own choices, and README.md lists them.

## Rules that must always hold
1. I get a distance only when exactly one candidate in range agrees with every accepted frequency.
2. One bad frequency never gives me a distance that's far from the truth.
3. When a leaf shares the beam, I get a refusal or one real surface, and not a blend of the leaf and the wall.
4. A saturated sample never contributes to a distance.
5. The laser is off after every outcome.
6. A stale internal reference is measured again before it's used.
7. No laser shot is spent once the answer is known.

## Other rules
- It takes five agreeing frequencies to outvote one, and none is left out if either of two could be the bad one.
- Uneven brightness is refused at once. It's never outvoted, since the odd tone may be the one glimpse of the wall.
- A narrow range saves no shots. All 120 m are searched anyway, so that a leaf outside the range can't pass for a surface inside it.
- The range is compared with the measured distance, so a surface at its very edge may be refused.
- An echo with a strength under 100 isn't used. If that happens at any tone that's read, the measurement is refused.
- A refusal isn't retried. The attenuation and any usable references are kept for the next measurement.
