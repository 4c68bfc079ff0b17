// The routes for gravel pits, the days that they are closed, and authorizations to haul from them.
import error
import format { Flat }
import json { Json }
import sql { Row }
import time { Date }
import server/db { Page, Tx }
import server/http { Created, SignedIn }
import server/verbs { Verbs }
import ./access { Bearer, Engineer }
import ./api { Added, Paging, Reason }
import ./rules/haul { Authorization, Closure, Pit }
import ./rules/units { Metres, Name }

pub fn add_routes(edit router: http.Router<Bearer>) {
  router.read("GET /pits", list_pits)
  router.change("POST /pits", add_pit)
  router.change("PATCH /pits/:id", change_pit)

  router.read("GET /closures", list_closures)
  router.change("POST /closures", add_closure)
  router.change("DELETE /closures/:id", remove_closure)

  router.read("GET /authorizations", list_authorizations)
  router.change("POST /authorizations", authorize)
  router.change("POST /authorizations/:id/withdraw", withdraw)
}

// ## Pits

fn list_pits(caller: SignedIn<Bearer>, paging: Paging) -> Page<Pit> {
  db.page<Pit>(access.visible_pits(caller), "id", paging.page())
}

data PitDetails is Json, Row {
  name: Name,
  chainage_m: Metres,
  track_m: Metres,
  approved_from: Date?,
}

data StoredPit is Row { id: Int, details: PitDetails }

fn add_pit(engineer: Engineer, edit tx: Tx, new: PitDetails) -> Created<Added> {
  api.created(tx.execute_one<Added>("""
    insert into {access.pits(engineer)} (name, chainage_m, track_m, approved_from)
    values ({new.name}, {new.chainage_m}, {new.track_m}, {new.approved_from}) returning id
    """))
}

fn change_pit(engineer: Engineer, edit tx: Tx, id: Int, patch: http.Patch<PitDetails>) {
  pits = access.pits(engineer)
  pit = error.found(tx.find<StoredPit>(pits, id))
  tx.save(pits, pit, StoredPit { id, details: patch.applied_to(pit.details) })
}

// ## Closures

fn list_closures(engineer: Engineer, paging: Paging) -> Page<Closure> {
  db.page<Closure>(access.closures(engineer), "id", paging.page())
}

data NewClosure is Json { pit_id: Int, first_day: Date, last_day: Date? }
  where first_day <= (last_day else first_day), "last_day can't be before first_day"

fn add_closure(engineer: Engineer, edit tx: Tx, new: NewClosure) -> Created<Added> {
  api.created(tx.execute_one<Added>("""
    insert into {access.closures(engineer)} (pit_id, first_day, last_day)
    values ({new.pit_id}, {new.first_day}, {new.last_day}) returning id
    """))
}

fn remove_closure(engineer: Engineer, edit tx: Tx, id: Int) {
  tx.must_change("delete from {access.closures(engineer)} where id = {id}")
}

// ## Authorizations

data AuthorizationRecord is Json, Row {
  authorization: Flat<Authorization>,
  reason: Text,
  granted_by: Int,
  withdrawn_by: Int?,
}

fn list_authorizations(engineer: Engineer, paging: Paging) -> Page<AuthorizationRecord> {
  db.page<AuthorizationRecord>(access.authorizations(engineer), "id", paging.page())
}

data NewAuthorization is Json {
  pit_id: Int,
  stretch_id: Int,
  first_day: Date,
  last_day: Date,
  reason: Reason,
} where first_day <= last_day, "last_day can't be before first_day"

fn authorize(engineer: Engineer, edit tx: Tx, new: NewAuthorization) -> Created<Added> {
  api.created(tx.execute_one<Added>("""
    insert into {access.authorizations(engineer)}
      (pit_id, stretch_id, first_day, last_day, reason, granted_by)
    values ({new.pit_id}, {new.stretch_id}, {new.first_day}, {new.last_day}, {new.reason},
      {engineer.id.account_id})
    returning id
    """))
}

// The row is kept, since loads may already have been paid under it.
fn withdraw(engineer: Engineer, edit tx: Tx, id: Int) {
  tx.must_change("""
    update {access.authorizations(engineer)} set withdrawn_by = {engineer.id.account_id}
    where id = {id} and withdrawn_by is null
    """)
}
