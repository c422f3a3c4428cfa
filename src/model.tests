// A slow, plain register to compare the server with. It shares no code with the server, and stores
// no links or totals: every answer is worked out afresh from the dates. Times are ticks, and
// amounts are millionths.

// Gauges 1 and 2 are references, 3 and 4 are the next tier, and so on.
pub const gauge_count = 8
pub fn tier_of(gauge: Int) -> Int { (gauge - 1) / 2 }

pub data Check { gauge: Int, master: Int?, uncertainty: Int, from: Int, until: Int }
pub data Reading { lens: Text, gauge: Int, value: Int, lower: Int, upper: Int, on: Int }
pub data Finding { gauge: Int, amount: Int, since: Int, found: Int }

// The keys are the ids that the server gave.
pub data Model {
  checks: Map<Int, Check> = Map(),
  readings: Map<Int, Reading> = Map(),
  findings: Map<Int, Finding> = Map(),
}

pub fn Model.in_force(self, gauge: Int, on: Int) -> Check? {
  begun = @checks.values().filter(check => check.gauge == gauge and check.from <= on)
  latest = try begun.max_by(check => check.from)
  if on < latest.until { latest } else { none }
}

pub fn Model.accepts(self, new: Check) -> Bool {
  if new.master is some(master) and @in_force(master, new.from) is none { return false }
  @checks.all(
    (_, check) => check.from < new.from or (check.gauge != new.gauge and check.master != new.gauge)
  ) and @readings.all((_, reading) => reading.on < new.from or reading.gauge != new.gauge)
}

pub fn Model.uncertainty(self, gauge: Int, on: Int) -> Int {
  check = @in_force(gauge, on) else panic("what was in force has changed")
  master = check.master else return check.uncertainty
  sum = @uncertainty(master, check.from).pow(2) + check.uncertainty.pow(2)
  (sum - 1).isqrt() + 1
}

// Returns the gauge, date and total uncertainty of each calibration that a use relies on.
pub fn Model.chain(self, gauge: Int, on: Int) -> List<(Int, Int, Int)> {
  check = @in_force(gauge, on) else panic("what was in force has changed")
  link: List<(Int, Int, Int)> = [(gauge, check.from, @uncertainty(gauge, on))]
  if check.master is some(master) { link + @chain(master, check.from) } else { link }
}

// Whether a finding affects one use of a gauge, directly or through its masters.
fn Model.reaches(self, finding: Finding, gauge: Int, on: Int) -> Bool {
  if gauge == finding.gauge {
    is_mended =
      @checks.any((_, check) => check.gauge == gauge and finding.found <= check.from <= on)
    return finding.since <= on and not is_mended
  }

  check = @in_force(gauge, on) else panic("what was in force has changed")
  check.master is some(master) and @reaches(finding, master, check.from)
}

pub fn Model.affected_checks(self, finding: Finding) -> List<Int> {
  @checks.filter_map((id, check) => {
    if check.master is some(master) and @reaches(finding, master, check.from) {
      some(id)
    } else {
      none
    }
  })
}

// Returns when a check expired or was replaced.
pub fn Model.end_of(self, check: Check) -> Int {
  var on = check.from
  while @in_force(check.gauge, on) == some(check) { on += 1 }
  on
}

// Returns the checks under which one of `causes` could reach a use.
pub fn Model.spoiled_checks(self, causes: [Finding]) -> List<Int> {
  @checks.filter_map((id, check) => {
    last_use = @end_of(check) - 1
    if causes.any(cause => @reaches(cause, check.gauge, last_use)) { some(id) } else { none }
  })
}

pub fn Model.drift(self, gauge: Int, on: Int) -> Int {
  reaching = @findings.values().filter(finding => @reaches(finding, gauge, on))
  var drift = 0
  for drifted in 1..=gauge_count {
    amounts = reaching.filter(finding => finding.gauge == drifted).map(finding => finding.amount)
    drift += amounts.max() else 0
  }

  drift
}

// Returns the lens, id, uncertainty and drift of each doubtful reading that one of `causes`
// reaches.
pub fn Model.doubts(self, causes: [Finding]) -> List<(Text, Int, Int, Int)> {
  var doubts = List<(Text, Int, Int, Int)>()
  for id, reading in @readings {
    if not causes.any(cause => @reaches(cause, reading.gauge, reading.on)) { continue }

    drift = @drift(reading.gauge, reading.on)
    uncertainty = @uncertainty(reading.gauge, reading.on)
    (least, most) = (reading.value - uncertainty - drift, reading.value + uncertainty + drift)
    if reading.allows(reading.value) and not (reading.allows(least) and reading.allows(most)) {
      doubts.push((reading.lens, id, uncertainty, drift))
    }
  }

  doubts.sorted()
}

fn Reading.allows(self, value: Int) -> Bool { @lower <= value <= @upper }
