# Reviews

## 2027-01-08, at 7381561
One minor bug, which takes another program writing to the database. None was found through the routes alone.

### Bug: an imported release gives a lens two statuses
- **Input:** Lenses X and Y have one open doubt each, measurements 1 and 2. Another program adds a release of Y's measurement with the wrong serial number, and the database accepts it:

      insert into decision (action, lens, measurement_id, up_to, reason, recorded_by)
      values ('release', 'X', 2, 1, 'r', 1);

- **Right answer:** The row is refused, or else Y has the same status everywhere. By README.md a status comes from the lens's doubts and the releases that stand, whatever else is on the page.
- **What it did:** `/doubtful-lenses` shows Y as `released`. Paged with `?limit=1` it shows Y as `open`, and so does `/lens-status?lens=Y`.

### For the owner to decide
Each of these follows README.md or NOTES.md, and was seen. Dates are in 2026.

1. **`cleared` doesn't mean that a lens is good.** A lens whose doubtful thickness was retested safely, and whose diameter measured 2.5 against limits of 1.99 to 2.01, gets `cleared` from `/lens-status`. README.md only warns of this for `not_listed`. A lens that failed and has no doubt can't be scrapped either (409 `not_listed`).
2. **A later pass erases a failed retest.** A lens was `failed` at 2.5 against those limits, and `cleared` once it read 2.0 the next day, with no decision by the quality manager.
3. **A mistyped `granted_at` can be beyond repair.** A check ran out on 1 March, and was extended to 31 March with `granted_at` typed as 5 March. A reading of 3 March gets 409 `not_calibrated`, though the check shows `extended_until` 31 March. Entering it again with the true date, 25 February, gets 409 `not_later`. Worse, one that's typed as granted on 20 April, after its own end, gets 201, covers nothing, and uses up all 30 days. This bears on the open question in NOTES.md.
4. **A backlog of late checks can leave the recall without its list.** Five gauges had 5,500 lenses, 5,500 daily checks that were each entered 200 behind, and a drift reported at every tenth check. `/doubtful-lenses` gets 507, and so did its summary, which was tried after one more report. `/lens-status` still answers.
5. **A true check can be impossible to enter.** Under an extension, a gauge measured on 20 March. Its check of 8 March, which was due on the 18th, then gets 409 `backdated`, so that check's chain never judges the readings in between.
6. **Serial numbers that look the same can be two lenses.** With `é` encoded in two ways, one was `open` and the other, which had the retest, `not_listed`.

### What was tried
- 60 random histories of 500 steps over HTTP, against a model written for this review, with late calibrations, extensions, drifts, retests, decisions and withdrawals, to the microsecond. Every refusal, list, filter, summary and status agreed.
- Extensions at the edges of 30 days and of the years 0000 and 9999, odd reasons and ids, the order of refusals, each role, and reused keys. Odd numbers, cursors and serial numbers. Nine ways to change or remove an extension in SQL, which all failed.
- Two copies of the server with 32 callers, racing extensions and then 8,000 mixed requests. A kill during 3,000 retried writes lost and doubled nothing. An upgrade from 464dd1e kept the list and the keys, and the old version then refused to start.
- 400,000 calibrations (5 s for a list), 100,000 lenses with 50 measurements each (15 s for a summary), and 200,000 lenses under a year of late checks (14 s). Twenty summaries at once held a reading up for 3 s.

## 2027-01-09, at 8f8561e
The code is as it was at the last review, whose findings aren't repeated here. Three more bugs: one at a large size, and two minor ones that take another program writing to the database. No wrong answer was found through the routes alone.

### Bug 1: after a year of late checks, a recall can't be counted or filtered
- **Input:** Twenty gauges are checked against one reference on 1 January 2026, until 2028. They measure 150,000 lenses once each, spread evenly over the gauges and the year, at 2.009 against limits of 1.99 to 2.01. Then that year's checks are entered at once, one for each gauge every 8 hours. The reference has one drift, of 0.002, for all of 2026. The rows were loaded in SQL and analyzed, and the routes would accept each of them.
- **Right answer:** 150,000 `open` lenses and none `failed`, in seconds. That took 1.1 s and 1.3 s when the same checks were entered on time. README.md says that late checks "cost little, even a year of them at once", and that a summary of a million lenses fits in the time limit.
- **What it did:** `/drifts/1/summary` and `/drifts/1/lenses?status=failed&limit=1` each got 504 after 30 s. With 100,000 lenses each took 23 s. An unfiltered page still took 0.6 s.

### Bug 2: an imported lens can be listed, but not scrapped or looked up
- **Input:** Another program adds a doubtful measurement whose serial number has a trailing space, `'L-1 '`. The database accepts that, and also an empty one and one of 9,000 characters.
- **Right answer:** The row is refused, since by NOTES.md a serial number has 1 to 100 characters and no space at either end. Or else the lens can be scrapped and asked about, like any other that's listed.
- **What it did:** `/doubtful-lenses` shows it as `open`. A scrap, `/lens-status` and `/measurements?lens=` each get 400 with the space. Without it, the first two get 404 and the last is empty. A release gets 201, so that's the only decision that can be made.

### Bug 3: another program can edit a gauge that's in use
- **Input:** Gauge 1 is a certified reference in mm, and gauge 2 has been checked against it and has measured lenses. Then:

      with old as (delete from gauge where id = 1 returning id)
      insert into gauge select id, 'A', 'in', 50 from old;

- **Right answer:** It's refused, as an `update` of the gauge is, and as the same statement on a measurement is. By NOTES.md a gauge can't be edited, and a chain leads through ever better gauges of one unit.
- **What it did:** It was accepted. `/gauges` shows gauge 1 at tier 50 in inches, and it's still the top of the chain for tier 1's measurements in mm. The next check against it gets 409 `master_not_better`.

### For the owner to decide
Each of these was seen, and none goes against README.md or NOTES.md. The first three matter most.

1. **A released lens stays `released` when it fails again, unless that counts as a retest.** A reading of 2.5, against limits of 1.99 to 2.01, changed nothing when it had the same `taken_at` as the doubtful one, as happens if only dates are typed. Nor did it a day later with an upper limit of 2.02, or with the invisible U+FE0F after the feature's name, which is accepted.
2. **A mistaken check or measurement can't be withdrawn, and can hide a doubt.** A check that's entered for the wrong gauge cuts that gauge off from its old master's drift, so its next narrow pass was `not_listed`. A good reading that's typed under the wrong serial number `cleared` that lens.
3. **Correcting a drift can lose a lens that's known to be bad.** A lens with a margin of 0.002 was `failed` by a retest at 2.5. Its drift of 0.002 was withdrawn and reported again as 0.001. It was then `not_listed`, and a scrap got 409.
4. **An admin can decide in the quality manager's name.** An admin issued a token for that account and released a doubt. The decision's `recorded_by` is the quality manager's.
5. **A write is only safe to retry for a day,** which README.md doesn't say. With its stored key aged by 25 hours in SQL, a retry recorded a measurement twice. The lens then stayed `open` after the first was released.
6. **`/healthz` says `ok` while the database can't be reached,** and readings and `/lens-status` get 503.

### What was tried
- Late checks on a gauge with 500,000 measurements while it took up to 100 readings a second, on one copy of the server and across two. Every write got 201, and a check took half a second at most.
- `pg_dump` and a restore, which kept the lists, tokens and keys, and still refused a delete. Another schema, and connection settings for another time zone or encoding, which the server refuses at startup. Connections that were killed, refused or left hanging: it recovered, and a retry was recorded once.
- Replaced tokens and retries across two copies, and one key from two accounts. Paging one at a time through 25 awkward serial numbers, with and without a filter. Leap seconds, offsets, exponents, repeated fields and NULs.
- All 1,001 pages of 100,001 lenses (47 s, each lens once), and their summary before Postgres had analyzed them (4 s). One lens with a million measurements (1 s). 66,000 checks with 6,600 reports (2 s for a summary). A year of late checks on 20 gauges, with 2,200 reports and 22,000 lenses (19 s).
