# Notes

## Open questions
None.

## Rules that must always hold
1. Every measurement can be traced, through ever better gauges, to a certified reference.
2. A measurement relies on the calibrations in force when it was taken, as the register had them when it was recorded. It keeps them, and later ones never repair it.
3. Uncertainty never shrinks down a chain: a check's total is at least the root of the sum of squares, rounded up.
4. A lens that passed is listed if a drift could put it outside its limits by any chain that judges it, and not otherwise.
5. A lens is listed only once.
6. Nobody can change or remove a calibration or a measurement once it's recorded.
7. Entering a calibration, late or not, never takes a measurement off a list.
8. A lens is cleared or released only while every one of its doubts is answered, by a retest that's safely inside the limits or a release that's large enough.
9. No retest or decision takes a lens off an unfiltered list, and each listed lens is counted under exactly one status.
10. Nobody can change or remove a decision or its withdrawal.
11. No gauge is used past its calibration's `valid_until` without an extension on record, and never more than 30 days past it.
12. Nobody can change or remove an extension.
13. A lens whose latest measurement of any feature is outside its limits is `failed` or `scrapped`.
14. A lens has the same status everywhere.

## Other rules
- An extension counts only from its `granted_at`. So if a check ran out on 1 March and is extended on 5 March, a reading or a check dated 3 March gets 409 `not_calibrated`, until an extension that covers that day is entered.
- An extension isn't refused for being granted before its calibration began or after it ran out, or because that has been replaced.
- A stored extension that was granted at or after its own `valid_until` covers nothing, and stands in the way of no other, but counts toward `extended_until`. The database still takes one from another program.
- An extension isn't a calibration, so it ends no drift. A drift reaches what was measured or checked under it.
- A measurement's chain shows each calibration's `extended_until` as it is now, even if the extension came after the measurement.
- A retest can be doubtful too. It's then a doubt of its own, and a release of one doesn't answer the other.
- A doubt may be released whatever its status, and more than once. The largest release that stands counts.
- A stored release that names another lens than its measurement's releases nothing. It's still listed under the lens that it names, and can be withdrawn.
- A release outlasts its doubt. If the measurement stops being doubtful and later is again, the release still counts.
- Features are compared exactly, so a failure under a misspelled feature is only undone by a later pass under that same spelling. If the feature or serial number was stored with a hidden character, `POST /measurements` can't record that pass.
- A list's `?status=not_listed` gets 400, and an empty `?status=` filters nothing.
- A lens that was recorded with a hidden character can be scrapped, and asked about, like any other.
- A drift has no direction. A lens near either limit is listed, so a wrong sign can't hide one.
- Uncertainties accumulate by the root of the sum of their squares, as independent errors do. A drift is a bias, so it's added in full on top.
- A measurement relies on the calibration that a master had when it was used for the check, since that's when its error was passed on. The check outlasts that calibration.
- A calibration is in force from `valid_from` until just before `valid_until`, and from each extension's `granted_at` until just before that one's `valid_until`. It's never in force before its `valid_from`, or from the gauge's next calibration on, so an older one never comes back into force.
- A calibration dated exactly at a drift's `found_at` ends that drift, and a use exactly at its `since` is affected.
- A value on a limit passes. So a lens whose margin equals the uncertainty plus the drift isn't listed.
- A measurement that failed is never doubtful, but its lens is still listed if another of its measurements is.
- A narrow pass that no drift reaches isn't listed.
- One drift's list has the measurements that it reaches by a chain that makes them doubtful. That chain is judged by all the drifts that reach it.
- A measurement that's entered after a late calibration, and taken at or after its date, is judged by that one and not by the one that it replaced.
- A gauge's chain `at` a time shows a late calibration from its date on, even where a measurement of that time keeps the older one.
- Each page of a list shows the register as it is then. So a lens that becomes doubtful during a reading is left for the next one, if its page has gone by.
- A withdrawn report can't be restored, and asking for its checks or lenses gets 409. Report the drift again instead.
- A check's two gauges must have the same unit. Units are never converted.
- Another program that adds calibrations or measurements has to do so in a serializable transaction, and add each gauge's calibrations in order of date. It may store a larger total than the service would, and the lists then use that. Its extensions have to end after the calibration's own `valid_until`, and within 30 days of it, but may come in any order. The database refuses NaN, an infinite time, one from the year 20000 on, and a reading, limit, drift, `up_to` or own uncertainty that's over 100,000,000 either side of zero.
- Times are kept to the microsecond, and any further digits are dropped.
- A time that's sent to be recorded has to be in the years 0000 to 9999 in UTC. One outside them that's already stored, or that another program adds, comes back with a sign and a six-digit year.
- Nothing may be dated more than a minute in the future, apart from `valid_until`.
- Names, units, features and serial numbers have 1 to 100 characters, with no space at either end, and are compared exactly. So two that only look alike aren't the same. No two gauges have the same name, and a gauge can't be edited.
- A number that's sent has at most six decimal places, and is at most 100,000,000 either side of zero. An uncertainty or a drift is above zero.
