// The routes that list truckers' credits and debts, and cancel advances.
import error
import format { Flat }
import json { Json }
import sql { Row }
import server/db { Page, Tx }
import server/http { Created }
import server/row
import server/verbs { Verbs }
import ./access { Bearer, Engineer }
import ./api { Added, Paging, Reason }
import ./books
import ./rules/ledger { Balance }

pub fn add_routes(edit router: http.Router<Bearer>) {
  router.read("GET /adjustments", list_adjustments)
  router.change("POST /advances/:id/cancel", cancel_advance)
}

data Record is Json, Row { balance: Flat<Balance>, cancelled_by: Int?, cancel_reason: Text? }

fn records(engineer: Engineer) -> sql.Rows<Record> {
  """
    select * from {books.balances(engineer)}
    left join {access.cancellations(engineer)} on advance_id = id
    """
}

data Filter is http.Query { trucker_id: Int? }

fn list_adjustments(engineer: Engineer, filter: Filter, paging: Paging) -> Page<Record> {
  var rows = records(engineer)
  if filter.trucker_id is some(trucker_id) { rows = rows.where("trucker_id = {trucker_id}") }
  db.page<Record>(rows, "id", paging.page())
}

data Cancelling is Json { reason: Reason }

// Sheets are final, so what they recovered of the advance is given back as a credit.
fn cancel_advance(engineer: Engineer, edit tx: Tx, id: Int, cancelling: Cancelling) {
  record = error.found(tx.find<Record>(records(engineer).where("kind = 'advance'"), id))
  if record.cancelled_by is not none {
    fail error.conflict("that advance is already cancelled", code: "already_cancelled")
  }

  balance = record.balance.value
  advance = balance.adjustment.value
  recovered_kes = balance.open_kes - advance.amount_kes
  var refund_id: Int? = none
  if recovered_kes > 0 {
    refund_id = row.required(tx.execute_one<Int>("""
      insert into {access.adjustments(engineer)} (trucker_id, kind, reason, amount_kes, made_by)
      values ({advance.trucker_id}, 'refund', {cancelling.reason}, {recovered_kes},
        {engineer.id.account_id})
      returning id
      """))
  }

  tx.execute("""
    insert into {access.cancellations(engineer)}
      (advance_id, refund_id, cancel_reason, cancelled_by)
    values ({id}, {refund_id}, {cancelling.reason}, {engineer.id.account_id})
    """)
}
