// A slow, plain register to compare the server with. It shares no code with the server, and stores
// no links or totals: every answer is worked out afresh from the dates. Times are days, and amounts
// are millionths.

// Gauges 1 and 2 are references, 3 and 4 are the next tier, and so on.
pub const gauge_count = 8
pub fn tier_of(gauge: Int) -> Int { (gauge - 1) / 2 }

pub data Check { gauge: Int, master: Int?, uncertainty: Int, from: Int, until: Int }
pub data Reading { lens: Text, gauge: Int, value: Int, on: Int }
pub data Finding { gauge: Int, amount: Int, since: Int, found: Int }

// The keys are the ids that the server gave.
pub data Model {
  checks: Map<Int, Check> = Map(),
  readings: Map<Int, Reading> = Map(),
  findings: Map<Int, Finding> = Map(),
}

pub fn Model.in_force(self, gauge: Int, on: Int) -> Check? {
  begun = @checks.values().filter(check => check.gauge == gauge and check.from <= on)
  latest = try begun.max_by(check => check.from)
  if on < latest.until { latest } else { none }
}

pub fn Model.accepts(self, new: Check) -> Bool {
  if new.master is some(master) and @in_force(master, new.from) is none { return false }
  @checks.all(
    (_, check) => check.from < new.from or (check.gauge != new.gauge and check.master != new.gauge)
  ) and @readings.all((_, reading) => reading.on < new.from or reading.gauge != new.gauge)
}

fn Model.uncertainty(self, gauge: Int, on: Int) -> Int {
  check = @in_force(gauge, on) else panic("what was in force has changed")
  master = check.master else return check.uncertainty
  sum = @uncertainty(master, check.from).pow(2) + check.uncertainty.pow(2)
  (sum - 1).isqrt() + 1
}

// Whether a finding affects the use of a gauge on a day, directly or through its masters.
fn Model.reaches(self, finding: Finding, gauge: Int, on: Int) -> Bool {
  if gauge == finding.gauge {
    is_mended =
      @checks.any((_, check) => check.gauge == gauge and finding.found <= check.from <= on)
    return finding.since <= on and not is_mended
  }

  check = @in_force(gauge, on) else panic("what was in force has changed")
  check.master is some(master) and @reaches(finding, master, check.from)
}

pub fn Model.affected_checks(self, finding: Finding) -> List<Int> {
  @checks.filter_map((id, check) => {
    if check.master is some(master) and @reaches(finding, master, check.from) {
      some(id)
    } else {
      none
    }
  })
}

// Returns the lens, id, uncertainty and drift of each doubtful reading that one of `causes`
// reaches.
pub fn Model.doubts(self, causes: [Finding]) -> List<(Text, Int, Int, Int)> {
  var doubts = List<(Text, Int, Int, Int)>()
  for id, reading in @readings {
    reaching = @findings.values().filter(finding => @reaches(finding, reading.gauge, reading.on))
    if not reaching.any(finding => causes.has(finding)) { continue }

    var drift = 0
    for gauge in 1..=gauge_count {
      amounts = reaching.filter(finding => finding.gauge == gauge).map(finding => finding.amount)
      drift += amounts.max() else 0
    }

    uncertainty = @uncertainty(reading.gauge, reading.on)
    (least, most) = (reading.value - uncertainty - drift, reading.value + uncertainty + drift)
    if is_within_limits(reading.value)
        and not (is_within_limits(least) and is_within_limits(most)) {
      doubts.push((reading.lens, id, uncertainty, drift))
    }
  }

  doubts.sorted()
}

fn is_within_limits(value: Int) -> Bool { 9_000_000 <= value <= 11_000_000 }
