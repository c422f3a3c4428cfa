# Calibration Chain Register

A lens factory measures its lenses with gauges. Each gauge is checked against a better one, in a chain that ends at a certified reference. When one of them turns out to have drifted, some lenses that passed may really be outside their limits.

This register tells the quality manager which ones. Technicians record the checks, and inspectors record their measurements. When a drift is reported, the register follows it down the chains, and lists each lens that passed too narrowly to be trusted. It then keeps track of the recall, as those lenses are measured again, scrapped or released.

It's an HTTP service that keeps its data in Postgres.

## Running a recall
You need Stet, Postgres 14 or later, `jq`, `openssl`, and `curl` 7.82 or later. Run these commands in bash, from the top of the project. They expect an empty register.

### 1. Start the server
```sh
stet build
export ADMIN_TOKEN=$(openssl rand -hex 16)
kit/bin/with-database tmp/main &
until curl -s 127.0.0.1:8080/healthz > /dev/null; do sleep 1; done
```
That uses a development database, which is kept between runs. Set `DATABASE_URL` to use one of your own, and `HOST` or `PORT` to listen elsewhere. The server won't start without an `ADMIN_TOKEN` of at least 16 bytes.

### 2. Add a technician, an inspector and a quality manager
`api` sends a request with someone's token, and posts a body if it's given one.
```sh
api() { curl -s -w '\n' "127.0.0.1:8080$2" -H "Authorization: Bearer $1" ${3:+--json "$3"}; }
hire() {
  id=$(api $ADMIN_TOKEN /accounts "{\"name\": \"$1\", \"role\": \"$2\"}" | jq .id)
  api $ADMIN_TOKEN /accounts/$id/token '{}' | jq -r .token
}
tess=$(hire Tess technician); ivan=$(hire Ivan inspector); quinn=$(hire Quinn quality_manager)
```

### 3. Record a chain, and measure some lenses
Tess registers a certified set of gauge blocks, and checks a micrometer against it. Ivan then measures four lenses, which have to be between 1.99 and 2.01 mm thick. They all pass, but three of them by only 0.001.
```sh
api $tess /gauges '{"name": "gauge blocks", "unit": "mm", "tier": 0}'
api $tess /gauges '{"name": "micrometer", "unit": "mm", "tier": 1}'
api $tess /gauges/1/certificates '{"certificate": "NPL-4711", "uncertainty": 0.0003,
  "valid_from": "2026-01-01T00:00:00Z", "valid_until": "2028-01-01T00:00:00Z"}'
api $tess /gauges/2/checks '{"master_id": 1, "uncertainty": 0.0004,
  "valid_from": "2026-06-01T08:00:00Z", "valid_until": "2026-12-01T00:00:00Z"}'

measure() {
  api $ivan /measurements "{\"lens\": \"$1\", \"feature\": \"thickness\", \"gauge_id\": 2,
    \"taken_at\": \"$2T10:00:00Z\", \"value\": $3, \"lower_limit\": 1.99, \"upper_limit\": 2.01}"
}
measure L-1001 2026-06-02 2.009
measure L-1002 2026-06-02 2.009
measure L-1003 2026-06-02 2.009
measure L-1004 2026-06-02 2.000
```

### 4. Report a drift, and list the doubtful lenses
In July, Tess finds that the gauge blocks have been off by up to 0.002 all year.
```sh
api $tess /drifts '{"gauge_id": 1, "amount": 0.002,
  "since": "2026-01-01T00:00:00Z", "found_at": "2026-07-01T00:00:00Z"}'
api $quinn /drifts/1/lenses | jq -r '.items[] | "\(.lens) \(.status)"'
```
The micrometer's uncertainty is 0.0005, so with the drift a reading may be off by 0.0025. The three narrow passes are now in doubt, and L-1004 isn't. The full reply also gives each measurement, with its margin, uncertainty and drift.
```text
L-1001 open
L-1002 open
L-1003 open
```

### 5. Measure them again
The gauge blocks are certified again, and the micrometer is checked against them, so it can be trusted once more. Ivan retests two of the lenses.
```sh
api $tess /gauges/1/certificates '{"certificate": "NPL-4712", "uncertainty": 0.0003,
  "valid_from": "2026-07-02T00:00:00Z", "valid_until": "2028-01-01T00:00:00Z"}'
api $tess /gauges/2/checks '{"master_id": 1, "uncertainty": 0.0004,
  "valid_from": "2026-07-03T08:00:00Z", "valid_until": "2026-12-01T00:00:00Z"}'
measure L-1001 2026-07-04 2.008
measure L-1002 2026-07-04 2.011
api $quinn /drifts/1/lenses | jq -r '.items[] | "\(.lens) \(.status)"'
```
One is safely inside its limits, and the other is too thick.
```text
L-1001 cleared
L-1002 failed
L-1003 open
```

### 6. Decide about the rest
Quinn scraps L-1002. The customer accepts L-1003 as it is, so Quinn releases its doubt, which is measurement 3.
```sh
api $quinn /decisions '{"action": "scrap", "lens": "L-1002", "reason": "Too thick"}'
api $quinn /decisions '{"action": "release", "measurement_id": 3, "up_to": 0.0025,
  "reason": "The customer accepts it"}'
api $quinn /drifts/1/summary
api $ivan '/lens-status?lens=L-1003'
```
Nothing is left open or failed, and Ivan is told that L-1003 has been released.
```text
{"lenses":3,"open":0,"failed":0,"cleared":1,"released":1,"scrapped":1}
{"lens":"L-1003","status":"released"}
```
When you've finished, `kill $!` stops the server.

## What's proved, and what's only tested
The compiler proves the register's calculations for every input. But a proof can't see into SQL, so no rule is proved all the way from request to reply. Each proof takes the rows that were loaded as given, and covers every call that returns. For every rule, it's only tested that the queries load the right rows and save the values that were checked, that each route hands those rows to the proved code and replies with its answer, and that a valid request is accepted.

The numbers below are those of the rules in NOTES.md.

### Proved
- **Chains (1).** A chain goes from each calibration to its master's, until one has no master.
- **What's in force (2).** A calibration is in force exactly when it has begun, hasn't been replaced, and is either in date or covered by an extension. An extension changes nothing before it was granted.
- **Late calibrations (2).** A `backdated` calibration is never saved. Any other leaves alone what was in force before its date, and what earlier checks relied on. It also covers every measurement already taken since its date.
- **Extensions (3).** An extension is only saved if it adds time, and ends at most 30 days after the calibration's own due date. So however many there are, they keep it in force no longer than that. One that adds time is never judged `not_later`.
- **Uncertainty (4).** A check's total is the root of the sum of squares, rounded up. It's above the master's, and at least the check's own.
- **Doubt (5).** A chain makes a pass doubtful exactly when a drift reaches it, and its margin is under the uncertainty plus the drift. That catches every lens that the drifts could put outside its limits, if the uncertainties and reports are true. One such chain is enough, and the figures come from the worst, or on a tie the earliest.
- **Lists (5).** For each calibration that a list's drifts were found to reach, the list works out exactly the dates and margins that are doubtful. A lens appears once on a page, and only with doubts of its own.
- **Retests and decisions (6, 7).** None of them takes a doubt away, or changes its figures. A doubt is only cleared or released if its retest is safe by every chain that judges it, or a release covers it. That release has to name both its measurement and its lens. A lens is only cleared or released if each of its doubts is.
- **Failures (8).** A lens is `failed` or `scrapped` if the latest measurement of one of its features has a negative margin, whatever its doubts and releases. A lens with no doubt is only `failed` for that reason.
- **Summaries (9).** A summary's five counts add up to its `lenses`.

### Checked as it runs
The server checks that each measurement that SQL picked for a page is doubtful by one of its chains, and that the page has every lens and doubt that was picked.

The database refuses these, whichever program writes to it:
- a calibration that's backdated, or doesn't lead through better gauges to a certificate (1, 2)
- a measurement or a check that's tied to a calibration that wasn't in force (2, 3)
- an extension that ends over 30 days past the due date (3)
- a total uncertainty that's under the root of the sum of squares (4)
- a release whose lens isn't its measurement's (9)
- any update, delete or truncate of what's recorded, apart from gauges and accounts (10)

It also fills in which measurements a calibration was late for (`late_for` and `late_until`), whatever the writer gives, and the lists rely on that.

### Only tested
- **No doubtful lens is left off a list (5).** It's SQL that follows a drift down to the calibrations, finds when each was in use, works out the margins, and finds the measurements and the chains that judge them.
- A lens is kept off a second page, and is judged by the same chains wherever it falls in a long list (5).
- A measurement's own chain still judges it after a late calibration (2).
- No calibration, retest or decision takes a lens off a list (6). The tests read every list before and after each, in random histories.
- A failed retest overrides a release, and an answered doubt does get its status (7).
- A margin is negative exactly when the value is outside its limits, and a `failed` lens can be scrapped (8).
- `/lens-status`, pages of any size, filters and summaries agree, and filtered pages are full (9).
- `extended_until` is the latest due date.
- Each role is kept to its own routes, and account 1 to `ADMIN_TOKEN`.
- The right decisions, characters and years are refused, and the database takes just the serial numbers that can be looked up and scrapped.

The tests also try each of the database's checks with plain statements. They include races, retries, and random histories that are compared with a plain model, to the microsecond and the millionth.

## Routes
| Route | Who | What it does |
|-|-|-|
| `POST /accounts` | admin | Adds an `inspector`, `technician`, `quality_manager` or `admin` |
| `GET /accounts` | admin | Lists every account by `id`, with its `name` and `role` |
| `POST /accounts/:id/token` | admin | Issues a token for any account but 1, and ends the last one that was issued |
| `POST /gauges` | technician | Registers a gauge |
| `POST /gauges/:id/certificates` | technician | Records a reference's certificate |
| `POST /gauges/:id/checks` | technician | Records a check, which was made at `valid_from` |
| `POST /drifts` | technician | Reports a drift |
| `POST /measurements` | inspector | Records a measurement |
| `GET /drifts/:id/lenses?status=` | quality manager | Lists the doubtful lenses that a drift reaches, and why. `status` keeps only those that have it |
| `GET /doubtful-lenses?status=` | quality manager | The same, for all drifts |
| `GET /drifts/:id/summary`, `/doubtful-lenses/summary` | quality manager | Counts that list's lenses by status |
| `POST /drifts/:id/withdrawal` | quality manager | Withdraws a mistaken report, given a `reason` |
| `POST /decisions` | quality manager | Scraps a lens or releases a doubt, given a `reason` |
| `POST /decisions/:id/withdrawal` | quality manager | Withdraws a decision, given a `reason` |
| `POST /calibrations/:id/extensions` | quality manager | Extends a certificate or a check, given `granted_at`, the new `valid_until` and a `reason` |
| `GET /lens-status?lens=` | any account | Gives a lens's status, or `not_listed` if it has no doubt, and isn't `failed` or `scrapped` |
| `GET /gauges`, `/gauges/:id/calibrations`, `/calibrations/:id/extensions`, `/measurements?lens=`, `/drifts`, `/decisions?lens=` | any account | Lists what's recorded |
| `GET /gauges/:id/chain?at=`, `/measurements/:id/chain` | any account | Traces it up to a certificate. `at` defaults to now |
| `GET /drifts/:id/checks` | any account | Lists the checks that a drift reaches |
| `GET /healthz` | anyone | Says `ok` once the server is listening. It doesn't try the database |

A list returns up to 100 `items`, or fewer with `?limit=`. If there are more, pass its `next` as `?after=`.

Send an `Idempotency-Key` header to make a write safe to retry. A key lasts a day, so a retry after that is recorded again. Issuing a token ignores the key, and gives a new token each time.

Only `ADMIN_TOKEN` signs in as account 1, so changing that setting shuts out whoever had it. Issuing a token for account 1 gets 409 `built_in`, and one that an earlier version issued gets 401. To shut anyone else out, find their account in `GET /accounts` and issue it a new token.

## The finer rules
NOTES.md has the rules that must always hold, and the details that aren't given here.

### Gauges and calibrations
Each gauge has a tier, from 0 to 99. Tier 0 is a reference, which has a certificate. Any other gauge is checked against a *master* of a lower tier. Certificates and checks are both *calibrations*. A check's total uncertainty is √(master's total² + its own²), rounded up.

A measurement is tied for good to the calibration that its gauge had when it was taken, of those entered so far. Its *margin* is its distance from the nearer limit.

A calibration may be entered *late*, at its true date, after measurements that were taken since. It gets 409 `backdated` unless `valid_from` is after the gauge's latest calibration and its latest use as a master, and `valid_until` is after its latest measurement.

A measurement is *judged* by its own chain, as if no late calibration had been entered. It's also judged by the chain of each calibration of its gauge that's entered after it and dated at or before its `taken_at`.

### Drifts and doubts
A drift says that a gauge was off by up to some amount, either way, from `since` until its first calibration at or after `found_at`. It reaches all that the gauge measured or checked in that time, and all that relied on those checks. The drifts of different gauges in a chain add up. Of overlapping reports on one gauge, the largest counts.

A measurement is a *doubt* if a drift reaches it by a chain that judges it, and 0 ≤ margin < uncertainty + drift by that chain alone. Its lens is then doubtful, even if another of its measurements failed.

Each doubt appears once, with the same figures in every list. Of the chains that make it doubtful, those come from the one with the largest uncertainty plus drift, or on a tie the earliest. The doubt's `calibration_id` is the first calibration of that chain.

### Retests, decisions and statuses
A doubt's *retest*, its `retest_id`, is the latest-taken measurement with the same lens, feature, unit and limits, if that was taken after the doubtful one. On a tie it's the last entered.

A *decision* scraps a doubtful or `failed` lens, or releases one doubt so long as its uncertainty plus drift is at most `up_to`. It stands until it's withdrawn. A decision gets the first of these that applies: 400 for a bad field, 404 for an unknown measurement or lens, 409 `scrapped` if a scrap of that lens stands, 409 `not_listed` if the lens to scrap is neither doubtful nor `failed` now, or the measurement to release isn't doubtful, and 409 `too_small` if `up_to` doesn't cover the doubt.

Retests and decisions take nothing off a list. They give each doubt a `status`, which is worked out afresh at each request, so a later drift or late check can undo it. It's the first of these that fits:

| Status | When |
|-|-|
| `failed` | Its retest is outside the limits |
| `cleared` | Its retest's margin is at least the retest's own uncertainty plus drift, by every chain that judges it, even one that no drift reaches |
| `released` | A release of it stands, whose `up_to` is at least its uncertainty plus drift |
| `open` | Otherwise |

A lens is `scrapped` if a scrap of it stands. Otherwise it's `failed` while the latest measurement of any of its features is outside that measurement's limits. That's the latest taken, or on a tie the last entered, whatever its unit and limits, so a later pass undoes it. Otherwise the lens has the first of `failed`, `open`, `released` and `cleared` that any of its doubts has, including those that one drift's list doesn't show. A `failed` lens with no doubt is in no list or summary, even with `?status=failed`.

### Extensions
An extension lets a gauge go on being used under a calibration, on lenses and as a master. It runs from `granted_at` until just before its new `valid_until`, or the gauge's next calibration. It changes no uncertainty and no other due date, and ends no drift. Wherever the calibration is shown, it gains `extended_until`, its latest due date.

To go on with the example, the micrometer's second check, which is calibration 4, runs out on 1 December. So the first of these readings gets 409 `not_calibrated`, and the second is recorded:

```sh
measure L-1005 2026-12-03 2.000
api $quinn /calibrations/4/extensions '{"granted_at": "2026-11-28T09:00:00Z",
  "valid_until": "2026-12-10T00:00:00Z", "reason": "The lab is booked until the 9th"}'
measure L-1005 2026-12-03 2.000
api $ivan '/gauges/2/chain?at=2026-12-03T10:00:00Z'
api $ivan /calibrations/4/extensions
```

The chain shows the check with its `valid_until` of 1 December, and an `extended_until` of 10 December. Had the extension only been granted on 5 December, the reading would still be refused, since it was taken before that.

An extension gets 400 for a bad field, with `empty_period` if its `valid_until` isn't after its `granted_at`, and then 404 for an unknown calibration. It gets 409 `not_later` if it adds no time, because all of its period is before the calibration's own `valid_until` or covered by its other extensions. So a `granted_at` that was typed too late is mended by sending the extension again. It gets 409 `too_long` if it ends more than 30 days (720 hours) after the calibration's own `valid_until`.

### Serial numbers
Serial numbers are compared exactly, so two that differ by case, or by how an accent is encoded, are two lenses. A new serial number or feature gets 400 if it holds a control character, any space but the ordinary one, or any of U+00AD, U+200B–U+200F, U+202A–U+202E, U+2060–U+206F and U+FEFF. A lens that was already recorded with one stays listed, and can be looked up and scrapped.

The database refuses another program's measurement whose serial number is empty, has over 100 characters, or has a space of any kind at either end. One that's already stored stays listed and counted, and its doubts can be released. But that lens can't be scrapped, even if it has failed, or measured again, and `?lens=` can't find it in `/lens-status`, `/measurements` or `/decisions`. If a page ends on a serial number of over about 24,000 bytes, its `next` gets 414, so read that page with another `?limit=`.

## What it doesn't guard against
- `/healthz` doesn't try the database, so it says `ok` while other requests get 503.
- No route edits a gauge, and the database refuses to update one. But another program can replace a gauge, by deleting and inserting it in one statement. Its chains are then left as they were, even if its tier or unit has changed.
- An account's name may have a space at either end, and two accounts may have the same name.
- An admin can issue a token for anyone else's account, and so decide in the quality manager's name.
- A mistaken check or measurement can't be withdrawn, and can hide a doubt. For example, a good reading under the wrong serial number can clear that lens.
- The database's checks hold for any program that writes to it, but the tables' owner could drop them, and that's the role that the server connects as.

## Upgrading
The server brings its database up to date when it starts. A new check in the database applies to new writes, so upgrading doesn't check the rows that are already there.

A version from before extensions would leave doubtful lenses off its lists. So stop any such copy before you upgrade. It won't start on an upgraded database.

## Timings
Each page of doubtful lenses works out its whole list afresh. On four cores, a page took 0.2 s when the drifts reached 20,000 calibrations, 1.4 s for 100,000 and 4 s for 400,000. Add about 1 s for each million doubtful measurements. Many overlapping reports cost more: 5 s for 66,000 calibrations, with 165 such reports on each gauge.

A summary judges every measurement of its lenses, and so does a filtered page, until it's full. For a recall of 20,000 lenses, that took 0.6 s when each had one measurement and a retest, and 2 s with 50 measurements each. A summary of a million lenses took 8 to 15 s, and one of 400,000 lenses that each relied on a different calibration took 14 s.

A year of late checks that's entered at once costs little by itself. With 150,000 lenses, and 22,000 such checks on 20 gauges, a page took 0.7 s, a summary 1 s, and a filter that found nothing 1.4 s. But late checks multiply the cost of reports on their own gauge. With 110 reports on each of those gauges, a page and a summary each took 7 s. It's worst if the checks also stay far behind the measurements. With 5,500 checks and a report at every tenth, a page took 0.2 s when each was entered 7 checks behind, and 1 s at 30 behind. At 200 behind, the list and its summary ran out of memory and got 507.

Extensions cost little. A page took 0.3 s when the drifts reached 20,000 checks that had all been extended. A use past a due date reads all of that calibration's extensions, and so does a new extension, which took 0.04 s for 100,000.

A request is stopped after 30 s. Lists share the server's 16 connections to the database, so that many at once hold up the inspectors.

## Changing it
AGENTS.md says where things are. `stet prove --thorough` and `stet test --thorough --scripts` run every proof and test.
