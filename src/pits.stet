// The routes for gravel pits.
import error
import json { Json }
import sql { Row }
import time { Date }
import server/db { Page, Tx }
import server/http { Created, SignedIn }
import server/verbs { Verbs }
import ./access { Engineer }
import ./api { Added, Paging }
import ./rules/haul { Pit }
import ./rules/units { Metres, Name }

pub fn add_routes(edit router: http.Router<Text>) {
  router.read("GET /pits", list_pits)
  router.change("POST /pits", add_pit)
  router.change("PATCH /pits/:id", change_pit)
}

fn list_pits(caller: SignedIn<Text>, paging: Paging) -> Page<Pit> {
  db.page<Pit>(access.visible_pits(caller), "id", paging.page())
}

data PitDetails is Json, Row {
  name: Name,
  chainage_m: Metres,
  track_m: Metres,
  approved_from: Date?,
}

data StoredPit is Row { id: Int, details: PitDetails }

fn add_pit(engineer: Engineer, edit tx: Tx, new: PitDetails) -> Created<Added> {
  api.created(tx.execute_one<Added>("""
    insert into {access.pits(engineer)} (name, chainage_m, track_m, approved_from)
    values ({new.name}, {new.chainage_m}, {new.track_m}, {new.approved_from}) returning id
    """))
}

fn change_pit(engineer: Engineer, edit tx: Tx, id: Int, patch: http.Patch<PitDetails>) {
  pits = access.pits(engineer)
  pit = error.found(tx.find<StoredPit>(pits, id))
  tx.save(pits, pit, StoredPit { id, details: patch.applied_to(pit.details) })
}
