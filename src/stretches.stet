// The routes for the road's stretches, and the gravel that is ordered for each.
import error
import json { Json }
import sql { Row }
import server/db { Page, Tx }
import server/http { Created, SignedIn }
import server/verbs { Verbs }
import ./access { Bearer, Engineer }
import ./api { Added, Paging }
import ./rules/pay { Stretch }
import ./rules/units { Metres, Name, Order }

pub fn add_routes(edit router: http.Router<Bearer>) {
  router.read("GET /stretches", list_stretches)
  router.change("POST /stretches", add_stretch)
  router.change("PATCH /stretches/:id", change_stretch)
}

fn list_stretches(caller: SignedIn<Bearer>, paging: Paging) -> Page<Stretch> {
  db.page<Stretch>(access.visible_stretches(caller), "from_m, id", paging.page())
}

data StretchDetails is Json, Row { name: Name, from_m: Metres, to_m: Metres, ordered_m3: Order }
  where from_m < to_m, "from_m must be less than to_m"

data StoredStretch is Row { id: Int, details: StretchDetails }

fn add_stretch(engineer: Engineer, edit tx: Tx, new: StretchDetails) -> Created<Added> {
  api.created(tx.execute_one<Added>("""
    insert into {access.stretches(engineer)} (name, from_m, to_m, ordered_m3)
    values ({new.name}, {new.from_m}, {new.to_m}, {new.ordered_m3}) returning id
    """))
}

fn change_stretch(engineer: Engineer, edit tx: Tx, id: Int, patch: http.Patch<StretchDetails>) {
  stretches = access.stretches(engineer)
  stretch = error.found(tx.find<StoredStretch>(stretches, id))
  tx.save(stretches, stretch, StoredStretch { id, details: patch.applied_to(stretch.details) })
}
