// The routes by which the engineer says where a paid load was really tipped. The receipt and the
// sheet are final, so only corrections go by an amendment.
import error
import json { Json }
import sql { Row }
import server/db { Page, Tx }
import server/http { Created }
import server/verbs { Verbs }
import ./access { Bearer, Engineer }
import ./api { Added, Paging, Reason }
import ./rules/pay { Stretch }
import ./rules/units { Metres }

pub fn add_routes(edit router: http.Router<Bearer>) {
  router.read("GET /amendments", list_amendments)
  router.change("POST /amendments", add_amendment)
}

data Amendment is Json, Row {
  id: Int,
  receipt_id: Int,
  chainage_m: Metres,
  reason: Text,
  made_by: Int,
}

fn list_amendments(engineer: Engineer, paging: Paging) -> Page<Amendment> {
  db.page<Amendment>(access.amendments(engineer), "id", paging.page())
}

data NewAmendment is Json { receipt_id: Int, chainage_m: Metres, reason: Reason }

fn add_amendment(engineer: Engineer, edit tx: Tx, new: NewAmendment) -> Created<Added> {
  paid_against = tx.one<Stretch>("""
    select stretch.* from {access.stretches(engineer)}
    join {access.paid_loads(engineer)} on stretch_id = stretch.id
    where receipt_id = {new.receipt_id}
    """)
    else fail error.conflict("that receipt is unpaid or unknown", code: "not_paid")
  if not paid_against.covers(new.chainage_m) {
    fail error.conflict(
      "that chainage isn't on the stretch that the load was paid against",
      code: "other_stretch",
    )
  }

  api.created(tx.execute_one<Added>("""
    insert into {access.amendments(engineer)} (receipt_id, chainage_m, reason, made_by)
    values ({new.receipt_id}, {new.chainage_m}, {new.reason}, {engineer.id.account_id})
    returning id
    """))
}
