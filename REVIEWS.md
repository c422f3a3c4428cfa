# Reviews

## 2027-01-08, at 7381561
One minor bug, which takes another program writing to the database. None was found through the routes alone.

### Bug: an imported release gives a lens two statuses
- **Input:** Lenses X and Y have one open doubt each, measurements 1 and 2. Another program adds a release of Y's measurement with the wrong serial number, and the database accepts it:

      insert into decision (action, lens, measurement_id, up_to, reason, recorded_by)
      values ('release', 'X', 2, 1, 'r', 1);

- **Right answer:** The row is refused, or else Y has the same status everywhere. By README.md a status comes from the lens's doubts and the releases that stand, whatever else is on the page.
- **What it did:** `/doubtful-lenses` shows Y as `released`. Paged with `?limit=1` it shows Y as `open`, and so does `/lens-status?lens=Y`.

### For the owner to decide
Each of these follows README.md or NOTES.md, and was seen. Dates are in 2026.

1. **`cleared` doesn't mean that a lens is good.** A lens whose doubtful thickness was retested safely, and whose diameter measured 2.5 against limits of 1.99 to 2.01, gets `cleared` from `/lens-status`. README.md only warns of this for `not_listed`. A lens that failed and has no doubt can't be scrapped either (409 `not_listed`).
2. **A later pass erases a failed retest.** A lens was `failed` at 2.5 against those limits, and `cleared` once it read 2.0 the next day, with no decision by the quality manager.
3. **A mistyped `granted_at` can be beyond repair.** A check ran out on 1 March, and was extended to 31 March with `granted_at` typed as 5 March. A reading of 3 March gets 409 `not_calibrated`, though the check shows `extended_until` 31 March. Entering it again with the true date, 25 February, gets 409 `not_later`. Worse, one that's typed as granted on 20 April, after its own end, gets 201, covers nothing, and uses up all 30 days. This bears on the open question in NOTES.md.
4. **A backlog of late checks can leave the recall without its list.** Five gauges had 5,500 lenses, 5,500 daily checks that were each entered 200 behind, and a drift reported at every tenth check. `/doubtful-lenses` gets 507, and so did its summary, which was tried after one more report. `/lens-status` still answers.
5. **A true check can be impossible to enter.** Under an extension, a gauge measured on 20 March. Its check of 8 March, which was due on the 18th, then gets 409 `backdated`, so that check's chain never judges the readings in between.
6. **Serial numbers that look the same can be two lenses.** With `é` encoded in two ways, one was `open` and the other, which had the retest, `not_listed`.

### What was tried
- 60 random histories of 500 steps over HTTP, against a model written for this review, with late calibrations, extensions, drifts, retests, decisions and withdrawals, to the microsecond. Every refusal, list, filter, summary and status agreed.
- Extensions at the edges of 30 days and of the years 0000 and 9999, odd reasons and ids, the order of refusals, each role, and reused keys. Odd numbers, cursors and serial numbers. Nine ways to change or remove an extension in SQL, which all failed.
- Two copies of the server with 32 callers, racing extensions and then 8,000 mixed requests. A kill during 3,000 retried writes lost and doubled nothing. An upgrade from 464dd1e kept the list and the keys, and the old version then refused to start.
- 400,000 calibrations (5 s for a list), 100,000 lenses with 50 measurements each (15 s for a summary), and 200,000 lenses under a year of late checks (14 s). Twenty summaries at once held a reading up for 3 s.
