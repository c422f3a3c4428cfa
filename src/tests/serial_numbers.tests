// Which serial numbers the routes and the database take, and that no two get mixed up.
import keys { KeyChecks }
import server/scenarios
import /src/main { server_keys, with_server }
import ./helpers/factory { Factory, created, day, master }
import ./helpers/statements { bad_serials, new_measurement, outcome, save }

with scenarios
with Keys, KeyChecks = server_keys()

test "an invisible character doesn't make one lens into two" {
  with_server(() => {
    plant = Factory.with_chain()
    for lens in ["L-2", "Lé 2", "日本-2"] { _ = created(plant.measure(lens, 10, on: day(5))) }
    for lens in ["\u{feff}L-2", "L-2\u{200b}", "L\n2", "L\u{a0}2", "L-2 ", ""] {
      expect plant.measure(lens, 10, on: day(5)).status() == 400
    }
  })
}

// The first and last of each run of controls, unusual spaces and invisible characters.
const hidden_runs: List<(u32, u32)> = [
  (0x0000, 0x001f),
  (0x007f, 0x00a0),
  (0x00ad, 0x00ad),
  (0x1680, 0x1680),
  (0x2000, 0x200f),
  (0x2028, 0x202f),
  (0x205f, 0x206f),
  (0x3000, 0x3000),
  (0xfeff, 0xfeff),
]

test "a serial number or a feature can't hold any hidden character, but may hold those beside it" {
  with_server(() => {
    plant = Factory.with_chain()
    for (first, last) in hidden_runs {
      for code in max(first, 1) - 1..=last + 1 {
        name = "L{Char.of(code) else panic("none of these is a surrogate")}2"
        status = if first <= code <= last { 400 } else { 201 }
        expect (code, plant.measure(name, 10, on: day(5)).status()) == (code, status)
        expect (code, plant.measure("A", 10, on: day(5), feature: name).status()) == (code, status)
      }
    }
  })
}

test "serial numbers that look alike, or like SQL, are each listed once" {
  with_server(() => {
    plant = Factory.with_chain()
    serials: List<Text> = [
      "a",
      "A",
      "a,b",
      "NULL",
      `{a}`,
      `"`,
      `\`,
      "'",
      "%",
      "\u{e9}",
      "e\u{301}",
      "\u{1f50d}".repeat(100),
    ]
    for lens in serials + serials { _ = created(plant.measure(lens, 10.95, on: day(5))) }
    _ = created(plant.report_drift(master, 0.1, since: day(0), found: day(10)))

    lenses = plant.read_list("/doubtful-lenses")
    expect lenses.map(listed => listed.lens) == serials.sorted()
    expect lenses.all(listed => listed.doubts.size == 2)
    expect plant.read_list("/doubtful-lenses", status: "open") == lenses
  })
}

test "a serial number that was recorded with a hidden character is still listed, and found" {
  with_server(() => {
    plant = Factory.with_chain()
    serials: List<Text> = ["L\n2", "L-2", "L-2\u{200b}", "L\u{a0}2", "\u{feff}L-2"]
    for lens in serials { save(new_measurement(lens, feature: lens)) }

    _ = created(plant.report_drift(master, 0.1, since: day(0), found: day(10)))
    expect plant.read_list("/doubtful-lenses").map(listed => listed.lens) == serials
    for lens in serials {
      found = plant.manager.get("/measurements?lens={lens.percent_encode()}")
      expect found.int_at("items.size") == 1 and found.text_at("items.0.lens") == lens
      expect plant.lens_status(lens) == "open"
      _ = created(plant.scrap(lens))
      expect plant.lens_status(lens) == "scrapped"
    }
  })
}

test "no statement adds a lens that can't be looked up or scrapped" {
  with_server(() => {
    plant = Factory.with_chain()
    _ = created(plant.report_drift(master, 0.1, since: day(0), found: day(10)))
    for lens in bad_serials {
      expect (lens, outcome(new_measurement(lens))) == (lens, "error 23514")
    }

    longest = "\u{e9}".repeat(100)
    expect outcome(new_measurement(longest)) == "saved"
    expect plant.lens_status(longest) == "open"
    _ = created(plant.scrap(longest))
  })
}

// Imports a doubtful lens, which has to be refused just if the routes would refuse its name.
fn Factory.expect_same_verdict(self, lens: Str) {
  is_saved = outcome(new_measurement(lens)) == "saved"
  answers = [@inspector.get("/lens-status?lens={lens.percent_encode()}"), @scrap(lens)]
  expect (lens, answers.map(reply => reply.status()))
    == (lens, if is_saved { [200, 201] } else { [400, 400] })
}

test "the database takes just the serial numbers that can be looked up and scrapped" {
  set_time_limit(120s)
  with_server(() => {
    plant = Factory.with_chain()
    _ = created(plant.report_drift(master, 0.1, since: day(0), found: day(10)))
    for (first, last) in hidden_runs + [(0x180e, 0x180e), (0xfffe, 0xffff)] {
      for code in max(first, 1) - 1..=last + 1 {
        c = Char.of(code) else panic("none of these is a surrogate")
        for lens in ["{c}", "{c}L", "L{c}", "L{c}2"] { plant.expect_same_verdict(lens) }
      }
    }

    for letter in ["x", "\u{e9}", "日", "\u{1f50d}", "e\u{301}"] {
      for count in [0, 50, 51, 100, 101] { plant.expect_same_verdict(letter.repeat(count)) }
    }
  })
}

test "the database and the routes agree on any serial number" (lens: Text) {
  with_server(() => {
    plant = Factory.with_chain()
    _ = created(plant.report_drift(master, 0.1, since: day(0), found: day(10)))
    plant.expect_same_verdict(lens)
  })
}
