// The routes for the quality manager's decisions, which scrap a lens or release one of its doubts.
import error
import format
import json { Json }
import sql { Row }
import server/db { Page, Tx }
import server/http { Created, SignedIn }
import server/row
import server/verbs { Verbs }
import ./access { DecisionId, MeasurementId, QualityManager }
import ./inputs { Label, NewWithdrawal, Paging, Reason }
import ./measurements
import ./quantities { StatedError }
import ./recall/lenses
import ./recall/limits
import ./recall/standing_decisions

pub fn add_routes(edit router: http.Router<Text>) {
  router.with(limits.for_judging(), group => group.change("POST /decisions", add_decision))
  router.read("GET /decisions", list_decisions)
  router.change("POST /decisions/:id/withdrawal", withdraw)
}

type Action = scrap | release
Action is Json
Action is Row

data Decision is Json, Row {
  id: DecisionId,
  action: Action,
  lens: Text,
  measurement_id: MeasurementId?,
  up_to: StatedError?,
  reason: Text,
  recorded_by: Int,
  recorded_at: Moment,
}

// ## Deciding

type NewDecision = scrap(NewScrap) | release(NewRelease)
NewDecision is Json { tag = :member("action") }

data NewScrap { lens: Label, reason: Reason }
data NewRelease { measurement_id: MeasurementId, up_to: StatedError, reason: Reason }

fn add_decision(by: QualityManager, edit tx: Tx, new: NewDecision) -> Created<Decision> {
  match new {
    :scrap(wanted) => Created(scrap(edit tx, by, wanted))
    :release(wanted) => Created(release(edit tx, by, wanted))
  }
}

fn scrap(edit tx: Tx, by: QualityManager, new: NewScrap) -> Decision {
  measurements.check_measured(edit tx, new.lens)
  refuse_scrapped(edit tx, new.lens)
  if lenses.status_of(edit tx, new.lens) is none {
    fail error.conflict("That lens isn't doubtful.", code: "not_listed")
  }

  row.required(tx.execute_one<Decision>("""
    insert into {access.decisions_to_write(by)} (action, lens, reason, recorded_by)
    values ('scrap', {new.lens}, {new.reason}, {by.account_id})
    returning *
    """))
}

fn release(edit tx: Tx, by: QualityManager, new: NewRelease) -> Decision {
  measurement = measurements.find(edit tx, new.measurement_id)
  refuse_scrapped(edit tx, measurement.lens)
  doubts = lenses.doubts_of(edit tx, measurement.lens)
  released = doubts.first_where(each => each.measurement.id == measurement.id)
    else fail error.conflict("That measurement isn't doubtful.", code: "not_listed")
  if new.up_to < released.uncertainty + released.drift {
    fail error.conflict("up_to is below the doubt's uncertainty plus drift.", code: "too_small")
  }

  row.required(tx.execute_one<Decision>("""
    insert into {access.decisions_to_write(by)}
      (action, lens, measurement_id, up_to, reason, recorded_by)
    values
      ('release', {measurement.lens}, {measurement.id}, {new.up_to}, {new.reason}, {by.account_id})
    returning *
    """))
}

fn refuse_scrapped(edit tx: Tx, lens: Text) {
  if standing_decisions.for_lenses(edit tx, [lens]).scrapped.has(lens) {
    fail error.conflict("That lens has been scrapped.", code: "scrapped")
  }
}

// A withdrawn decision no longer counts, but it stays on record.
fn withdraw(by: QualityManager, edit tx: Tx, id: DecisionId, withdrawal: NewWithdrawal) {
  _ = error.found(tx.find<Decision>(access.decisions(), id))
  if tx.find<Decision>(standing_decisions.rows(), id) is none {
    fail error.conflict("That decision has been withdrawn.", code: "withdrawn")
  }

  tx.execute("""
    insert into {access.decision_withdrawals_to_write(by)}
      (decision_id, withdrawn_because, withdrawn_by)
    values ({id}, {withdrawal.reason}, {by.account_id})
    """)
}

// ## Reading

data ShownDecision is Json, Row {
  decision: format.Flat<Decision>,
  withdrawn_because: Text?,
  withdrawn_by: Int?,
  withdrawn_at: Moment?,
}

data Filter is http.Query { lens: Label? = none }

fn list_decisions(_: SignedIn<Text>, filter: Filter, paging: Paging) -> Page<ShownDecision> {
  var rows: sql.Rows<ShownDecision> = """
    select decision.*, withdrawn_because, withdrawn_by, withdrawn_at
    from {access.decisions()}
    left join {access.decision_withdrawals()} on decision_withdrawal.decision_id = decision.id
    """
  if filter.lens is some(lens) { rows = rows.where("lens = {lens}") }
  db.page<ShownDecision>(rows, "id", paging.page())
}
