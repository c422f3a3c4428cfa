// Judges particular lenses, each by all of its measurements and decisions.
import json { Json }
import server/db { Tx }
import ../access
import ../measurements { Measurement }
import ./bounds_cache { BoundsCache }
import ./doubt { Doubt }
import ./error_bounds { BoundsById }
import ./failures
import ./standing_decisions { StandingDecisions }
import ./status { LensStatus }

pub data DoubtfulLens is Json { lens: Text, status: LensStatus, doubts: List<Doubt> }

// A lens may be scrapped or failed with no doubt to be listed for.
pub fn status_of(edit tx: Tx, lens: Text) -> LensStatus? {
  found = load_facts_of_one(edit tx, lens)
  found.status_of(lens, found.doubts)
}

pub fn doubts_of(edit tx: Tx, lens: Text) -> List<Doubt> { load_facts_of_one(edit tx, lens).doubts }

// Returns those of the lenses that are doubtful, in order, each with all of its doubts.
pub fn judge(edit tx: Tx, serials: [Text], edit cache: BoundsCache) -> List<DoubtfulLens> {
  group_by_lens(load_facts(edit tx, serials, edit cache))
}

// All that the statuses of some lenses depend on.
data LensFacts { doubts: List<Doubt>, out_of_limits: Set<Text>, decided: StandingDecisions }

// Every route takes a lens's status from here. `doubts` are those of that lens.
fn LensFacts.status_of(self, lens: Text, doubts: [Doubt]) -> LensStatus? {
  status.of_lens(
    @decided.scrapped.has(lens),
    @out_of_limits.has(lens),
    doubts.map(each => each.status),
  )
}

fn load_facts_of_one(edit tx: Tx, lens: Text) -> LensFacts {
  var cache = BoundsCache(edit tx)
  load_facts(edit tx, [lens], edit cache)
}

fn load_facts(edit tx: Tx, serials: [Text], edit cache: BoundsCache) -> LensFacts {
  rows = access.measurements().where("lens = any({serials})")
  history = tx.all<Measurement>("select * from {rows} order by lens, id")
  cache.load(edit tx, rows, history)
  facts_in(history, cache.bounds, standing_decisions.for_lenses(edit tx, serials))
}

fn facts_in(
  history: [Measurement],
  bounds: BoundsById,
  take decided: StandingDecisions,
) -> LensFacts {
  // A lens that's known to be bad never looks fit to ship, whatever its doubts and releases.
  claim every last in history {
    if last.margin < 0 and failures.is_alone_latest(last, history) {
      every doubts: List<Doubt> {
        result.status_of(last.lens, doubts) is some(:failed | :scrapped)
      }
    }
  }

  // Nothing else fails a lens, apart from a doubt's retest.
  claim every lens: Text {
    if result.status_of(lens, []) is some(:failed) { failures.is_out_of_limits(lens, history) }
  }

  doubts = doubt.doubts_in(history, bounds, decided)
  LensFacts { doubts, out_of_limits: failures.lenses_out_of_limits(history), decided }
}

fn group_by_lens(found: LensFacts) -> List<DoubtfulLens> {
  // Each doubtful measurement's lens is listed, and no lens is listed twice.
  claim every each in found.doubts {
    any listed in result { listed.lens == each.measurement.lens }
  }

  claim every i in 0..result.size {
    every j in 0..i { result[i].lens != result[j].lens }
  }

  // A lens has all of its own doubts and no others, and isn't listed without one.
  claim every listed in result {
    listed.doubts.size > 0
      and listed.doubts == found.doubts.filter(each => each.measurement.lens == listed.lens)
  }

  // Its status comes from all of those, so it's only cleared or released while each of them is.
  claim every listed in result {
    some(listed.status) == status.of_lens(
      found.decided.scrapped.has(listed.lens),
      found.out_of_limits.has(listed.lens),
      listed.doubts.map(each => each.status),
    )
  }

  claim every listed in result {
    if listed.status is :cleared | :released {
      every each in listed.doubts { each.status is :cleared | :released }
    }
  }

  groups = found.doubts.group_by(each => each.measurement.lens)
  groups.entry_list().map(group => DoubtfulLens {
    lens: group.key,
    status: found.status_of(group.key, group.value) else panic("a lens with a doubt has a status"),
    doubts: group.value,
  })
}
