// Reads the scraps and releases that count toward a status.
import sql { Row }
import server/db { Tx }
import ../access { MeasurementId }
import ../quantities { StatedError }

// The decisions that haven't been withdrawn.
pub fn rows() -> sql.Rows<access.Decisions> {
  access.decisions().where("""
    not exists (
      select 1 from {access.decision_withdrawals()}
      where decision_withdrawal.decision_id = decision.id)
    """)
}

// What the decisions that stand come to. A measurement has the largest of its releases. They're
// filed by lens too, since an earlier version took ones that name the wrong lens.
pub data StandingDecisions {
  scrapped: Set<Text>,
  released: Map<(Text, MeasurementId), StatedError>,
}

data Release is Row { lens: Text, measurement_id: MeasurementId, up_to: StatedError }

pub fn for_lenses(edit tx: Tx, serials: [Text]) -> StandingDecisions {
  of_lenses = rows().where("lens = any({serials})")
  scrapped = tx.all<Text>("select lens from {of_lenses} where action = 'scrap'")
  releases = tx.all<Release>("""
    select lens, measurement_id, max(up_to) as up_to from {of_lenses} where action = 'release'
    group by lens, measurement_id
    """)
  StandingDecisions {
    scrapped: Set.of(scrapped),
    released: Map.of(releases, each => ((each.lens, each.measurement_id), each.up_to)),
  }
}
