# Notes

## Open questions
SPEC.md is silent on these. Each is followed by what the service does today.

- **Does measuring a listed lens again, with a sound gauge, clear it?** No. The doubtful measurement stays in the register, and so the lens stays listed.
- **What about a calibration that's entered late, when the gauge has been used since?** It's refused, since it would change what those uses relied on. It has to be dated after the last of them.
- **Does a drift have a direction?** No. A lens near either limit is listed, so a wrong sign can't hide one.
- **How do uncertainties accumulate?** By the root of the sum of their squares, as independent errors do. A drift is a bias, so it's added in full on top.
- **Which of a master's calibrations does a measurement rely on?** The one in force when the master was used for the check, since that's when its error was passed on. The check outlasts that calibration.

## Rules that must always hold
1. Every measurement can be traced, through ever better gauges, to a certified reference.
2. A measurement relies on the calibrations in force when it was taken, and later ones never repair it.
3. Uncertainty never shrinks down a chain.
4. A lens that passed is listed if the drift could put it outside its limits, and not otherwise.
5. A lens is listed only once.
6. Nobody can change or remove a calibration or a measurement once it's recorded.
