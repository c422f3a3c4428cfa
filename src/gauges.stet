// The routes for gauges, which include the reference standards.
import error
import json { Json }
import sql { Row }
import server/db { Page, Tx }
import server/http { Created, SignedIn }
import server/verbs { Verbs }
import ./access { GaugeId, Technician }
import ./inputs { Label, Paging }

pub fn add_routes(edit router: http.Router<Text>) {
  router.change("POST /gauges", add_gauge)
  router.read("GET /gauges", list_gauges)
}

// A gauge's rank. The lower tier is the better one, and a reference standard has tier 0.
pub type Tier = Int where 0 <= it <= 99

pub data Gauge is Json, Row { id: GaugeId, name: Text, unit: Text, tier: Tier }

pub fn Gauge.is_reference(self) -> Bool { @tier == 0 }

// Tiers fall all the way up a chain, so no gauge can be traced back to itself.
pub fn Gauge.is_better_than(self, other: Gauge) -> Bool { @tier < other.tier }

// Fails with 404 if there's no such gauge.
pub fn find(edit tx: Tx, id: GaugeId) -> Gauge { error.found(tx.find<Gauge>(access.gauges(), id)) }

data NewGauge is Json { name: Label, unit: Label, tier: Tier }

fn add_gauge(technician: Technician, edit tx: Tx, new: NewGauge) -> Created<Gauge> {
  added = tx.execute_one<Gauge>("""
    insert into {access.gauges_to_write(technician)} (name, unit, tier)
    values ({new.name}, {new.unit}, {new.tier})
    on conflict (name) do nothing returning *
    """)
  Created(added else fail error.conflict("Another gauge has that name.", code: "name_taken"))
}

fn list_gauges(_: SignedIn<Text>, paging: Paging) -> Page<Gauge> {
  db.page<Gauge>(access.gauges(), "id", paging.page())
}
