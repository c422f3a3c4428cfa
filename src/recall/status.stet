// How far a doubt, or a lens, has been settled.
import json { Json }
import ../quantities { Quantity }

pub type DoubtStatus = failed | cleared | released | open
pub DoubtStatus is Json

pub type LensStatus = scrapped | failed | open | released | cleared
pub LensStatus is Json

// What a later measurement found. `error` is its largest uncertainty plus drift, by any chain.
pub data Retest { margin: Quantity, error: Quantity }

// `error` is the doubt's uncertainty plus drift.
pub fn of_doubt(error: Quantity, retest: Retest?, released_up_to: Quantity?) -> DoubtStatus {
  if retest is some(found) {
    if found.margin < 0 { return :failed }
    if found.margin >= found.error { return :cleared }
  }

  if released_up_to is some(up_to) and up_to >= error { :released } else { :open }
}

// A lens is out of limits if the latest measurement of any of its features is. `doubts` has all of
// the lens's, whichever drifts reach them. With none, it only has a status if it's scrapped or out
// of limits.
pub fn of_lens(is_scrapped: Bool, is_out_of_limits: Bool, doubts: [DoubtStatus]) -> LensStatus? {
  claim (result == some(:scrapped)) == is_scrapped
  claim (result is none) == (not is_scrapped and not is_out_of_limits and doubts.is_empty())
  claim if is_out_of_limits and not is_scrapped { result == some(:failed) }

  // Otherwise it has the status of its least settled doubt.
  claim if not is_scrapped and not is_out_of_limits {
    (result == some(:failed)) == doubts.has(:failed)
      and (result == some(:open)) == (doubts.has(:open) and not doubts.has(:failed))
      and (result == some(:cleared)) == (doubts.size > 0 and doubts.all(each => each == :cleared))
  }

  if is_scrapped { return :scrapped }
  if is_out_of_limits or doubts.has(:failed) { return :failed }
  if doubts.has(:open) { return :open }
  if doubts.has(:released) { return :released }
  if doubts.has(:cleared) { :cleared } else { none }
}

// How many of a list's lenses have each status.
pub data Summary is Json {
  lenses: Int,
  open: Int,
  failed: Int,
  cleared: Int,
  released: Int,
  scrapped: Int,
}

pub fn summarize(statuses: [LensStatus]) -> Summary {
  // Each lens is counted under exactly one status.
  claim result.lenses == statuses.size
  claim result.lenses
    == result.open + result.failed + result.cleared + result.released + result.scrapped

  Summary {
    lenses: statuses.size,
    open: statuses.count(each => each == :open),
    failed: statuses.count(each => each == :failed),
    cleared: statuses.count(each => each == :cleared),
    released: statuses.count(each => each == :released),
    scrapped: statuses.count(each => each == :scrapped),
  }
}
