# Notes

## Open questions
None.

## Rules that must always hold
1. Every measurement can be traced, through ever better gauges, to a certified reference.
2. A measurement relies on the calibrations in force when it was taken, as the register had them when it was recorded. It keeps them, and later ones never repair it.
3. No gauge is used past its calibration's `valid_until` without an extension on record, and never more than 30 days past it.
4. Uncertainty never shrinks down a chain: a check's total is at least the root of the sum of squares, rounded up.
5. A lens that passed is listed, exactly once, if a drift could put it outside its limits by any chain that judges it, and not otherwise.
6. No calibration, retest or decision ever takes a lens, or any of its doubts, off an unfiltered list.
7. A lens is cleared or released only while every one of its doubts is answered, by a retest that's safely inside the limits or a release that's large enough.
8. A lens whose latest measurement of any feature is outside its limits is `failed` or `scrapped`.
9. A lens has the same status everywhere, and a summary counts each listed lens under exactly that one.
10. Nobody can change or remove a calibration, an extension, a measurement, a report of drift, a decision or a withdrawal once it's recorded.

## Other rules

### Calibrations
- A calibration is never in force before its `valid_from`, or from its gauge's next calibration on, so an older one never comes back. In between, it's in force until just before its `valid_until`, and then only while an extension covers it. So if a check ran out on 1 March and its extension was granted on 5 March, a reading or a check dated 3 March gets 409 `not_calibrated`.
- An extension is taken even if it was granted before its calibration began or after it ran out, or that calibration has been replaced.
- A check relies on the calibration that its master had when the check was made, and outlasts that calibration.
- A check's two gauges must have the same unit. Units are never converted.
- From its date on, a late calibration is the one that a gauge's chain `at` a time shows. A measurement that's entered after it, and taken at or after its date, is judged by it and not by the one that it replaced.
- `extended_until` is shown as it is now, even in the chain of a measurement that came before the extension.

### Drifts and lists
- A use exactly at a drift's `since` is affected.
- A value on a limit passes.
- One drift's list has the measurements that it reaches by a chain that makes them doubtful. That chain is judged by all the drifts that reach it.
- Each page of a list shows the register as it is then. So a lens that becomes doubtful during a reading is left for the next one, if its page has gone by.
- A list's `?status=not_listed` gets 400, and an empty `?status=` filters nothing.
- A withdrawn report can't be restored, and asking for its checks, lenses or summary gets 409 `withdrawn`. Report the drift again instead.

### Retests and releases
- A retest can be doubtful too. It's then a doubt of its own, and a release of one doesn't answer the other.
- A doubt may be released whatever its status, and more than once. The largest release that stands counts, even if the measurement stops being doubtful and later is again.

### What may be sent
- A gauge's name, a unit, a certificate, a feature and a serial number have 1 to 100 characters, with no space at either end, and are compared exactly. No two gauges have the same name. An account's name has 1 to 100 characters of any kind but NUL.
- A failure under a misspelled feature is only undone by a later pass under that same spelling. If the feature or serial number was stored with a hidden character, `POST /measurements` can't record that pass.
- A number has at most six decimal places, and is at most 100,000,000 either side of zero. An uncertainty or a drift is above zero.
- A time that's to be recorded has to be in the years 0000 to 9999 in UTC, and at most a minute in the future unless it's a `valid_until`. It's kept to the microsecond, and any further digits are dropped.

### Rows from another program or an earlier version
- Another program that adds calibrations or measurements has to do so in a serializable transaction, and add each gauge's calibrations in order of date. It may store a larger total than the service would, and the lists then use that.
- Its extensions have to end after the calibration's own `valid_until`, and within 30 days of it, but may come in any order. One that was granted at or after its own end covers nothing, and stands in the way of no other, but counts toward `extended_until`.
- The database refuses NaN, an infinite time, one from the year 20000 on, and a reading, limit, drift, `up_to` or own uncertainty that's over 100,000,000 either side of zero. A stored time outside the years 0000 to 9999 comes back with a sign and a six-digit year.
- A stored release that names another lens than its measurement's releases nothing. It's listed under the lens that it names, and can be withdrawn.
