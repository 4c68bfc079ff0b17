// The routes that add and cancel advances.
import error
import json { Json }
import sql { Row }
import time { Date }
import server/db { Tx }
import server/http { Created, Reply }
import server/repeats
import server/row
import server/verbs { Verbs }
import ./access { Bearer, Engineer }
import ./adjustments { Record }
import ./api { Added, Reason }
import ./rules/units { Kes }

pub fn add_routes(edit router: http.Router<Bearer>) {
  add_keyed_route(edit router)
  router.change("POST /advances/:id/cancel", cancel_advance)
}

// ## Adding

type Advanced = Kes where 0 < it <= 10_000_000
data NewAdvance is Json, Row { trucker_id: Int, day: Date, reason: Reason, amount_kes: Advanced }
data Inputs { new: NewAdvance }

const route = http.plan<http.Writes, Bearer, Engineer>("POST /advances", [], http.taken_by<Inputs>)

// The library forgets an idempotency key after a day, so an advance's is also kept in a table of
// its own, for good. This is `router.change`, with a look at the kept keys first. Inside a change
// it would come too late, since the library may have let another write have the key.
fn add_keyed_route(edit router: http.Router<Bearer>) {
  router.writes(route, call => {
    library_key = repeats.key_sent(call)
    key = call.request.header_bytes("idempotency-key")
    new = call.inputs<Inputs>().new
    if key is some(sent) and made_under(call.verified(), sent) is some(first) {
      if first.advance != new { return key_reused(call.request) }
      return Created(Added { id: first.id }).respond().as_repeat()
    }

    verbs.change_once<http.Router<Bearer>, Engineer, Inputs, Created<Added>>(
      call,
      library_key,
      :optional,
      (engineer, tx) => add_advance(engineer, edit tx, new, key),
    )
  })
}

// This is the library's refusal, as it is for any other write.
fn key_reused(request: http.Request) -> http.Response {
  refusal = error.conflict("this key was already used for a different request", code: "key_reused")
  api.errors(request, refusal).header("x-key-conflict", "key_reused")
}

data Made is Row { id: Int, advance: NewAdvance }

fn made_under(engineer: Engineer, key: [u8]) -> Made? {
  db.one<Made>("""
    select id, trucker_id, day, reason, -amount_kes as amount_kes
    from {access.advance_keys(engineer)} join {access.adjustments(engineer)} on id = advance_id
    where account_id = {engineer.id.account_id} and key_hash = sha256({key}) and day is not null
    """)
}

fn add_advance(engineer: Engineer, edit tx: Tx, new: NewAdvance, key: List<u8>?) -> Created<Added> {
  id = row.required(tx.execute_one<Int>("""
    insert into {access.adjustments(engineer)} (trucker_id, kind, reason, amount_kes, day, made_by)
    values ({new.trucker_id}, 'advance', {new.reason}, {-Kes(new.amount_kes)}, {new.day},
      {engineer.id.account_id})
    returning id
    """))
  if key is some(sent) {
    tx.execute("""
      insert into {access.advance_keys(engineer)} (account_id, key_hash, advance_id)
      values ({engineer.id.account_id}, sha256({sent}), {id})
      """)
  }

  Created(Added { id })
}

// ## Cancelling

data Cancelling is Json { reason: Reason }

// Sheets are final, so what they recovered of the advance is given back as a credit.
fn cancel_advance(engineer: Engineer, edit tx: Tx, id: Int, cancelling: Cancelling) {
  advances = adjustments.records(engineer).where("kind = 'advance'")
  record = error.found(tx.find<Record>(advances, id))
  if record.cancelled_by is not none {
    fail error.conflict("that advance is already cancelled", code: "already_cancelled")
  }

  balance = record.balance.value
  advance = balance.adjustment.value
  recovered_kes = balance.open_kes - advance.amount_kes
  var refund_id: Int? = none
  if recovered_kes > 0 {
    refund_id = row.required(tx.execute_one<Int>("""
      insert into {access.adjustments(engineer)} (trucker_id, kind, reason, amount_kes, made_by)
      values ({advance.trucker_id}, 'refund', {cancelling.reason}, {recovered_kes},
        {engineer.id.account_id})
      returning id
      """))
  }

  tx.execute("""
    insert into {access.cancellations(engineer)}
      (advance_id, refund_id, cancel_reason, cancelled_by)
    values ({id}, {refund_id}, {cancelling.reason}, {engineer.id.account_id})
    """)
}
