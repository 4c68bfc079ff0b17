// The routes for truckers, who are paid, and the trucks that they own.
import error
import json { Json }
import sql { Row }
import server/db { Page, Tx }
import server/http { Created }
import server/verbs { Verbs }
import ./access { Engineer }
import ./api { Added, Paging }
import ./rules/plates { Truck }
import ./rules/units { Capacity, Name }

pub fn add_routes(edit router: http.Router<Text>) {
  router.read("GET /truckers", list_truckers)
  router.change("POST /truckers", add_trucker)
  router.change("PATCH /truckers/:id", rename_trucker)

  router.read("GET /trucks", list_trucks)
  router.change("POST /trucks", add_truck)
  router.change("PATCH /trucks/:id", change_truck)
}

// ## Truckers

data Trucker is Json, Row { id: Int, name: Text }
data TruckerDetails is Json { name: Name }

fn list_truckers(engineer: Engineer, paging: Paging) -> Page<Trucker> {
  db.page<Trucker>(access.truckers(engineer), "id", paging.page())
}

fn add_trucker(engineer: Engineer, edit tx: Tx, new: TruckerDetails) -> Created<Added> {
  api.created(tx.execute_one<Added>("""
    insert into {access.truckers(engineer)} (name) values ({new.name}) returning id
    """))
}

fn rename_trucker(engineer: Engineer, edit tx: Tx, id: Int, new: TruckerDetails) {
  tx.must_change("update {access.truckers(engineer)} set name = {new.name} where id = {id}")
}

// ## Trucks

fn list_trucks(engineer: Engineer, paging: Paging) -> Page<Truck> {
  db.page<Truck>(access.trucks(engineer), "id", paging.page())
}

// With fewer, a plate that is mostly smudged would be just one slip away from this one.
type Plate = Text
  where it.size <= 40 and plates.key(it).size >= 3,
    "must have 3 or more letters and digits, in 40 bytes"

data TruckDetails is Json, Row { plate: Plate, trucker_id: Int, capacity_m3: Capacity }
data StoredTruck is Row { id: Int, details: TruckDetails, plate_key: List<u8> }

fn add_truck(engineer: Engineer, edit tx: Tx, new: TruckDetails) -> Created<Added> {
  api.created(tx.execute_one<Added>("""
    insert into {access.trucks(engineer)} (plate, plate_key, trucker_id, capacity_m3)
    values ({new.plate}, {plates.key(new.plate)}, {new.trucker_id}, {new.capacity_m3}) returning id
    """))
}

fn change_truck(engineer: Engineer, edit tx: Tx, id: Int, patch: http.Patch<TruckDetails>) {
  trucks = access.trucks(engineer)
  truck = error.found(tx.find<StoredTruck>(trucks, id))
  details = patch.applied_to(truck.details)
  tx.save(trucks, truck, StoredTruck { id, plate_key: plates.key(details.plate), details })
}
