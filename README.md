# Calibration Chain Register

An HTTP service on Postgres. It traces a lens factory's gauges back to reference standards, and when one turns out to have drifted, lists the lenses that passed too narrowly to be trusted.

- Each **gauge** has a tier, from 0 to 99. Tier 0 is a reference, which has a certificate. Any other is checked against a *master* of a lower tier.
- A **check**'s total uncertainty is √(master's total² + its own²), rounded up.
- A **measurement** is tied for good to the calibration that its gauge had when it was taken. Its *margin* is its distance from the nearer limit.
- A **drift** says that a gauge was off by up to some amount, either way, from `since` until its first calibration at or after `found_at`. It reaches all that the gauge measured or checked in that time, and all that relied on those checks. The drifts of different gauges in a chain add up, and of overlapping reports on one gauge, the largest counts.
- A lens is **doubtful** if a drift reaches one of its measurements, and 0 ≤ margin < uncertainty + drift.

NOTES.md has the finer rules, and the questions that the spec leaves open.

## Running it
Postgres 14 or later has to be installed. This runs the server on a development database, or on the one in `DATABASE_URL` if that's set. `HOST` and `PORT` default to 127.0.0.1 and 8080.

    stet build
    export ADMIN_TOKEN=$(openssl rand -hex 16)
    kit/bin/with-database tmp/main &

Once it's listening, this records a chain and a lens, and then finds that the reference had drifted:

    api() { curl -s "127.0.0.1:8080$2" -H "Authorization: Bearer $1" ${3:+--json "$3"}; }
    hire() {
      id=$(api $ADMIN_TOKEN /accounts "{\"name\": \"$1\", \"role\": \"$2\"}" | jq .id)
      api $ADMIN_TOKEN /accounts/$id/token '{}' | jq -r .token
    }
    tess=$(hire Tess technician); ivan=$(hire Ivan inspector); quinn=$(hire Quinn quality_manager)

    api $tess /gauges '{"name": "gauge blocks", "unit": "mm", "tier": 0}'
    api $tess /gauges '{"name": "micrometer", "unit": "mm", "tier": 1}'
    api $tess /gauges/1/certificates '{"certificate": "NPL-4711", "uncertainty": 0.0003,
      "valid_from": "2026-01-01T00:00:00Z", "valid_until": "2028-01-01T00:00:00Z"}'
    api $tess /gauges/2/checks '{"master_id": 1, "uncertainty": 0.0004,
      "valid_from": "2026-06-01T08:00:00Z", "valid_until": "2026-12-01T00:00:00Z"}'
    api $ivan /measurements '{"lens": "L-1001", "feature": "thickness", "gauge_id": 2,
      "taken_at": "2026-06-02T10:00:00Z", "value": 2.009, "lower_limit": 1.99, "upper_limit": 2.01}'
    api $tess /drifts '{"gauge_id": 1, "amount": 0.002,
      "since": "2026-01-01T00:00:00Z", "found_at": "2026-07-01T00:00:00Z"}'
    api $quinn /drifts/1/lenses

The last reply lists L-1001, with its margin of 0.001, uncertainty of 0.0005 and drift of 0.002.

## Routes
| Route | Who | What it does |
|-|-|-|
| `POST /accounts` | admin | Adds an `inspector`, `technician`, `quality_manager` or `admin` |
| `POST /accounts/:id/token` | admin | Issues a token, and ends the account's last one |
| `POST /gauges` | technician | Registers a gauge |
| `POST /gauges/:id/certificates` | technician | Records a reference's certificate |
| `POST /gauges/:id/checks` | technician | Records a check, which was made at `valid_from` |
| `POST /drifts` | technician | Reports a drift |
| `POST /measurements` | inspector | Records a measurement |
| `GET /drifts/:id/lenses` | quality manager | Lists the doubtful lenses that a drift reaches, and why |
| `GET /doubtful-lenses` | quality manager | The same, for all drifts |
| `POST /drifts/:id/withdrawal` | quality manager | Withdraws a mistaken report, given a `reason` |
| `GET /gauges`, `/gauges/:id/calibrations`, `/measurements?lens=`, `/drifts` | any account | Lists what's recorded |
| `GET /gauges/:id/chain?at=`, `/measurements/:id/chain` | any account | Traces it up to a certificate. `at` defaults to now |
| `GET /drifts/:id/checks` | any account | Lists the checks that a drift reaches |
| `GET /healthz` | anyone | Says whether the server is ready |

A list returns up to 100 `items`, or `?limit=`. If there are more, pass its `next` as `?after=`. Send an `Idempotency-Key` header to make a write safe to retry.

## What's proved, and what's tested
These are proved, for every call that returns:
- The total uncertainty that's worked out for a check is the root of the sum of squares, rounded up. It's above the master's, and at least the check's own.
- Given a chain and its drifts, the margins that count as too narrow are exactly those under the uncertainty plus the drift. They include every reading whose lens the reported drifts could put outside its limits, and none that no drift reaches.
- Each doubtful measurement that was found for a page has its lens on that page exactly once.
- A calibration is only taken to be in force within its period.

The SQL around those is only tested: finding a gauge's latest calibration, a chain and its drifts, working out margins and picking the narrow ones, and keeping a lens off a second page. So are the roles, and the refusal of backdated calibrations, which is what stops a later one from repairing a measurement. The tests include races, retries, and random histories that are compared with a plain model.

The database checks on each write that a chain leads through better gauges to a certificate, that its uncertainty doesn't shrink, and that no calibration, measurement or report is changed or removed.

A page of doubtful lenses takes time in proportion to the calibrations that its drifts reach. On four cores, that was 0.5 s for 20,000, 3 s for 100,000 (with a million measurements), and 10 s for 400,000. A request is stopped after 30 s.
