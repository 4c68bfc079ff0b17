// The routes that list truckers' credits and debts, and record advances.
import json { Json }
import time { Date }
import server/db { Page, Tx }
import server/http { Created }
import server/verbs { Verbs }
import ./access { Bearer, Engineer }
import ./api { Added, Paging, Reason }
import ./books
import ./rules/ledger { Balance }
import ./rules/units { Kes }

pub fn add_routes(edit router: http.Router<Bearer>) {
  router.read("GET /adjustments", list_adjustments)
  router.change("POST /advances", add_advance)
}

data Filter is http.Query { trucker_id: Int? }

fn list_adjustments(engineer: Engineer, filter: Filter, paging: Paging) -> Page<Balance> {
  var rows = books.balances(engineer)
  if filter.trucker_id is some(trucker_id) { rows = rows.where("trucker_id = {trucker_id}") }
  db.page<Balance>(rows, "id", paging.page())
}

type Advanced = Kes where 0 < it <= 10_000_000
data NewAdvance is Json { trucker_id: Int, day: Date, reason: Reason, amount_kes: Advanced }

fn add_advance(engineer: Engineer, edit tx: Tx, new: NewAdvance) -> Created<Added> {
  api.created(tx.execute_one<Added>("""
    insert into {access.adjustments(engineer)} (trucker_id, kind, reason, amount_kes, day, made_by)
    values ({new.trucker_id}, 'advance', {new.reason}, {-Kes(new.amount_kes)}, {new.day},
      {engineer.id.account_id})
    returning id
    """))
}
