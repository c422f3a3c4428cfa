// The route by which anyone asks about one lens.
import json { Json }
import server/db { Tx }
import server/http { SignedIn }
import server/verbs { Verbs }
import ./inputs { Label }
import ./measurements
import ./recall/lenses
import ./recall/limits

pub fn add_routes(edit router: http.Router<Text>) {
  router.with(limits.for_judging(), group => group.query("GET /lens-status", show_status))
}

data OneLens is http.Query { lens: Label }
data StatusOfLens is Json { lens: Text, status: Text }

fn show_status(_: SignedIn<Text>, edit tx: Tx, wanted: OneLens) -> StatusOfLens {
  measurements.check_measured(edit tx, wanted.lens)
  found = lenses.status_of(edit tx, wanted.lens)
  StatusOfLens { lens: wanted.lens, status: found?.name else "not_listed" }
}
