// A slow, plain register to compare the server with. It shares no code with the server, and stores
// no links or totals: every answer is worked out afresh from the dates. Times are ticks, and
// amounts are millionths.

// Gauges 1 and 2 are references, 3 and 4 are the next tier, and so on.
pub const gauge_count = 8
pub fn tier_of(gauge: Int) -> Int { (gauge - 1) / 2 }

pub data Check { gauge: Int, master: Int?, uncertainty: Int, from: Int, until: Int }
pub data Extension { check: Check, granted: Int, until: Int }

pub data Reading {
  lens: Text,
  gauge: Int,
  value: Int,
  lower: Int,
  upper: Int,
  on: Int,
  feature: Text = "thickness",
}

pub data Finding { gauge: Int, amount: Int, since: Int, found: Int }
pub type Decision = scrap(Text) | release(Int, Int)  // A lens, or a reading's id and `up_to`.

// The keys are the ids that the server gave, in the order of entry.
pub data Model {
  checks: Map<Int, Check> = Map(),
  readings: Map<Int, Reading> = Map(),
  findings: Map<Int, Finding> = Map(),
  checks_before: Map<Int, Int> = Map(),   // How many had been entered before each reading.
  decisions: Map<Int, Decision> = Map(),  // Those that stand.
  in_inches: Set<Int> = Set(),            // The other gauges are in mm.
  extensions: List<Extension> = [],
}

pub fn Model.record(edit self, id: Int, reading: Reading) {
  @readings[id] = reading
  @checks_before[id] = @checks.size
}

// Returns the register as if only the first `count` checks had been entered.
fn Model.with_first(self, count: Int) -> Model {
  checks = Map.of(@checks.entry_list()[..count], entry => (entry.key, entry.value))
  Model { checks, findings: @findings, extensions: @extensions }
}

pub fn Model.when_recorded(self, reading: Int) -> Model { @with_first(@checks_before[reading]) }

// Returns a register for each chain that judges a reading: the one that it was recorded in, and the
// one just after each later check of its gauge that's dated at or before it.
fn Model.judges(self, id: Int) -> List<Model> {
  reading = @readings[id]
  var judges: List<Model> = [@when_recorded(id)]
  for i, check in @checks.values() {
    if i >= @checks_before[id] and check.gauge == reading.gauge and check.from <= reading.on {
      judges.push(@with_first(i + 1))
    }
  }

  judges
}

fn Model.latest(self, gauge: Int, on: Int) -> Check? {
  begun = @checks.values().filter(check => check.gauge == gauge and check.from <= on)
  begun.max_by(check => check.from)
}

// Returns a check's due date, counting only the extensions that had been granted by some tick.
pub fn Model.due(self, check: Check, by: Int = Int.max_value()) -> Int {
  granted = @extensions.filter(each => each.check == check and each.granted <= by)
  granted.map(each => each.until).max() else check.until
}

pub fn Model.in_force(self, gauge: Int, on: Int) -> Check? {
  latest = try @latest(gauge, on)
  if on < @due(latest, by: on) { latest } else { none }
}

// Whether a check is in date at a tick, or one of its extensions covers that.
fn Model.is_covered(self, check: Check, on: Int) -> Bool {
  on < check.until
    or @extensions.any(each => each.check == check and each.granted <= on < each.until)
}

// Returns the status and code that an extension gets, if it's refused.
pub fn Model.extension_refusal(self, new: Extension, ticks_in_30_days: Int) -> Text? {
  if new.until <= new.granted { return "400 empty_period" }

  var adds_time = false
  for on in new.granted..new.until {
    if not @is_covered(new.check, on) { adds_time = true }
  }

  if not adds_time { return "409 not_later" }
  if new.until > new.check.until + ticks_in_30_days { "409 too_long" } else { none }
}

pub fn Model.accepts(self, new: Check) -> Bool {
  if new.master is some(master) and @in_force(master, new.from) is none { return false }
  @checks.all(
    (_, check) => check.from < new.from or (check.gauge != new.gauge and check.master != new.gauge)
  ) and @readings.all((_, reading) => reading.on < new.until or reading.gauge != new.gauge)
}

pub fn Model.uncertainty(self, gauge: Int, on: Int) -> Int {
  check = @in_force(gauge, on) else panic("what was in force has changed")
  master = check.master else return check.uncertainty
  sum = @uncertainty(master, check.from).pow(2) + check.uncertainty.pow(2)
  (sum - 1).isqrt() + 1
}

// Returns the gauge, date and total uncertainty of each calibration that a use relies on.
pub fn Model.chain(self, gauge: Int, on: Int) -> List<(Int, Int, Int)> {
  check = @in_force(gauge, on) else panic("what was in force has changed")
  link: List<(Int, Int, Int)> = [(gauge, check.from, @uncertainty(gauge, on))]
  if check.master is some(master) { link + @chain(master, check.from) } else { link }
}

// Whether a finding affects one use of a gauge, directly or through its masters.
fn Model.reaches(self, finding: Finding, gauge: Int, on: Int) -> Bool {
  if gauge == finding.gauge {
    is_mended =
      @checks.any((_, check) => check.gauge == gauge and finding.found <= check.from <= on)
    return finding.since <= on and not is_mended
  }

  check = @latest(gauge, on) else panic("the gauge had been checked")
  check.master is some(master) and @reaches(finding, master, check.from)
}

pub fn Model.affected_checks(self, finding: Finding) -> List<Int> {
  @checks.filter_map((id, check) => {
    if check.master is some(master) and @reaches(finding, master, check.from) {
      some(id)
    } else {
      none
    }
  })
}

// Returns when a check expired for good, or was replaced.
pub fn Model.end_of(self, check: Check) -> Int {
  var on = check.from
  while on < @due(check) and @latest(check.gauge, on) == some(check) { on += 1 }
  on
}

// Returns the last tick before that, or at which a check has a reading to judge.
pub fn Model.last_use(self, check: Check) -> Int {
  var last = @end_of(check) - 1
  for id, reading in @readings {
    if reading.gauge != check.gauge or reading.on <= last { continue }
    if @judges(id).any(judge => judge.in_force(reading.gauge, reading.on) == some(check)) {
      last = reading.on
    }
  }

  last
}

// Returns the ticks of the readings of a check's gauge that were entered before the check.
pub fn Model.read_before(self, check: Check) -> List<Int> {
  @readings.filter_map((id, reading) => {
    is_earlier = not @checks.values()[..@checks_before[id]].has(check)
    if reading.gauge == check.gauge and is_earlier { some(reading.on) } else { none }
  })
}

// Returns the checks under which one of `causes` could reach a use.
pub fn Model.spoiled_checks(self, causes: [Finding]) -> List<Int> {
  var spoiled = List<Int>()
  for i, entry in @checks.entry_list() {
    (judge, last_use) = (@with_first(i + 1), @last_use(entry.value))
    if causes.any(cause => judge.reaches(cause, entry.value.gauge, last_use)) {
      spoiled.push(entry.key)
    }
  }

  spoiled
}

pub fn Model.drift(self, gauge: Int, on: Int) -> Int {
  reaching = @findings.values().filter(finding => @reaches(finding, gauge, on))
  var drift = 0
  for drifted in 1..=gauge_count {
    amounts = reaching.filter(finding => finding.gauge == drifted).map(finding => finding.amount)
    drift += amounts.max() else 0
  }

  drift
}

// Returns how far a reading may be off by this register's chain.
fn Model.error(self, reading: Reading) -> Int {
  @uncertainty(reading.gauge, reading.on) + @drift(reading.gauge, reading.on)
}

fn Model.distrusts(self, reading: Reading) -> Bool {
  (least, most) = (reading.value - @error(reading), reading.value + @error(reading))
  @drift(reading.gauge, reading.on) > 0
    and reading.allows(reading.value)
    and not (reading.allows(least) and reading.allows(most))
}

// A lens, a reading's id, and the uncertainty, drift and first check of the chain that's shown.
pub type Doubt = (Text, Int, Int, Int, Int)

// Returns each reading that one of `causes` reaches by a chain that makes it doubtful.
pub fn Model.doubts(self, causes: [Finding]) -> List<Doubt> {
  var doubts = List<Doubt>()
  for id, reading in @readings {
    (gauge, on) = (reading.gauge, reading.on)
    against = @judges(id).filter(judge => judge.distrusts(reading))
    if not against.any(judge => causes.any(cause => judge.reaches(cause, gauge, on))) { continue }

    var shown = 0
    for i, judge in against {
      if judge.error(reading) > against[shown].error(reading) { shown = i }
    }

    judge = against[shown]
    [check] = @checks.keys().filter(key => judge.in_force(gauge, on) == some(@checks[key]))
      else panic("no two checks are alike")
    doubts.push((reading.lens, id, judge.uncertainty(gauge, on), judge.drift(gauge, on), check))
  }

  doubts.sorted()
}

fn Reading.allows(self, value: Int) -> Bool { @lower <= value <= @upper }

// ## Closing a recall

pub fn Model.retest(self, id: Int) -> Int? {
  doubtful = @readings[id]
  var retest: Int? = none
  for other, reading in @readings {
    is_alike = reading.lens == doubtful.lens
      and reading.feature == doubtful.feature
      and @in_inches.has(reading.gauge) == @in_inches.has(doubtful.gauge)
      and (reading.lower, reading.upper) == (doubtful.lower, doubtful.upper)
    is_latest = retest is not some(best) or reading.on >= @readings[best].on
    if is_alike and reading.on > doubtful.on and is_latest { retest = other }
  }

  retest
}

// Returns a doubtful reading's uncertainty plus drift.
pub fn Model.doubt_size(self, id: Int) -> Int? {
  reading = @readings[id]
  @judges(id).filter(judge => judge.distrusts(reading)).map(judge => judge.error(reading)).max()
}

// Returns none if the reading isn't doubtful.
pub fn Model.doubt_status(self, id: Int) -> Text? {
  size = try @doubt_size(id)
  if @retest(id) is some(later) {
    retest = @readings[later]
    if not retest.allows(retest.value) { return "failed" }
    is_safe = @judges(later).all(judge => {
      retest.allows(retest.value - judge.error(retest))
        and retest.allows(retest.value + judge.error(retest))
    })

    if is_safe { return "cleared" }
  }

  is_released = @decisions.any(
    (_, made) => made is :release(reading, up_to) and reading == id and up_to >= size
  )
  if is_released { "released" } else { "open" }
}

fn Model.is_scrapped(self, lens: Str) -> Bool { @decisions.values().has(:scrap(lens)) }

// Whether the latest reading of any of a lens's features is outside that reading's limits.
fn Model.is_known_bad(self, lens: Str) -> Bool {
  @readings.any((id, reading) => {
    is_superseded = @readings.any((other_id, other) => {
      (other.lens, other.feature) == (reading.lens, reading.feature)
        and (other.on > reading.on or (other.on == reading.on and other_id > id))
    })

    reading.lens == lens and not is_superseded and not reading.allows(reading.value)
  })
}

pub fn Model.lens_status(self, lens: Str) -> Text {
  if @is_scrapped(lens) { return "scrapped" }
  if @is_known_bad(lens) { return "failed" }
  ids = @readings.keys().filter(id => @readings[id].lens == lens)
  statuses = ids.filter_map(id => @doubt_status(id))
  for status in ["failed", "open", "released", "cleared"] {
    if statuses.has(status) { return status }
  }

  "not_listed"
}

// Returns the code of the 409 that a decision about a measured lens gets, if it's refused.
pub fn Model.refusal(self, decision: Decision) -> Text? {
  match decision {
    :scrap(lens) => {
      if @is_scrapped(lens) { return "scrapped" }
      if @lens_status(lens) == "not_listed" { "not_listed" } else { none }
    }
    :release(id, up_to) => {
      if @is_scrapped(@readings[id].lens) { return "scrapped" }
      size = @doubt_size(id) else return "not_listed"
      if up_to < size { "too_small" } else { none }
    }
  }
}
