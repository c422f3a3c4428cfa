# From a drift to a status

Nothing is stored about doubt. Each request works it out afresh, in two passes. The first **picks** a list's lenses, and the second **judges** them. `list_lenses` in [../doubtful_lenses.stet](../doubtful_lenses.stet) runs both. `/lens-status` and a decision already know their lens, so they only judge.

There are two because a register may have millions of measurements. Only SQL can search them all, and only Stet code can be proved. Both passes are proved against one rule, `is_too_narrow` in [chain_drift.stet](chain_drift.stet): a drift reaches the chain, and the margin is under its uncertainty plus drift.

## 1. Picking: which lenses are on the list?
This goes down from the drifts.

1. `reach` in [../drifts.stet](../drifts.stet) follows the reports down the checks, in SQL, to each calibration that they spoil.
2. [guard_bands.stet](guard_bands.stet) turns each such calibration's chain into `GuardBand`s, which say "from this date on, a margin under this width is doubtful".
3. [search.stet](search.stet) has SQL find the measurements in those bands. A `Match` is a lens and the ids of those measurements, with no figures.

## 2. Judging: what are a lens's doubts, and its status?
This goes up from all of a lens's measurements, and counts every drift. `judge` in [lenses.stet](lenses.stet) runs it.

1. [bounds_cache.stet](bounds_cache.stet) loads the `ErrorBounds` of each calibration that those measurements rely on.
2. [doubt.stet](doubt.stet) makes a `Doubt` of each pass that's narrower than its bounds. Its status comes from its retest ([retests.stet](retests.stet)) and its releases ([standing_decisions.stet](standing_decisions.stet)).
3. [failures.stet](failures.stet) finds the lenses that are out of limits. Like a retest, that goes by [latest.stet](latest.stet).
4. [lenses.stet](lenses.stet) gives each lens a status from its doubts, failures and scraps. [status.stet](status.stet) says which status wins.

Each of these types is built from the one above it:

| Type | Covers | Answers |
|-|-|-|
| `JudgingChain` | One chain | How much had it drifted at this time? |
| `WorstByDate` | Many chains | Which had the worst figures at this time? |
| `ErrorBounds` | One calibration, by its own chain and those of late ones | Is this measurement doubtful, and how far off may it be? |
| `BoundsCache` | One request | Which calibrations' bounds are loaded already? |

## Where they meet
`show_only` in ../doubtful_lenses.stet leaves each judged lens with the doubts that were picked, since one drift's list shows only those that it reaches. It panics if the first pass picked something that the second finds sound. Nothing at run time would notice a lens that the first pass missed, so [the random histories](../tests/random_histories.tests) test for that.
