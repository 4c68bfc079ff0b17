// The routes for truckers, who are paid, and the trucks that they own.
import error
import format { Flat }
import json { Json }
import sql { Row }
import time { Date }
import server/db { Page, Tx }
import server/http { Created }
import server/verbs { Verbs }
import ./access { Bearer, Engineer }
import ./adjustments
import ./api { Added, Paging }
import ./rules/ownership { Sale }
import ./rules/plates { Truck }
import ./rules/units { Capacity, Kes, Name }

pub fn add_routes(edit router: http.Router<Bearer>) {
  router.read("GET /truckers", list_truckers)
  router.change("POST /truckers", add_trucker)
  router.change("PATCH /truckers/:id", rename_trucker)

  router.query("GET /trucks", list_trucks)
  router.change("POST /trucks", add_truck)
  router.change("PATCH /trucks/:id", change_truck)
}

// ## Truckers

data Trucker is Json, Row { id: Int, name: Text, owing_kes: Kes }
data TruckerDetails is Json { name: Name }

fn list_truckers(engineer: Engineer, paging: Paging) -> Page<Trucker> {
  rows: sql.Rows<Trucker> = """
    select id, name, (
      select coalesce(sum(greatest(-open_kes, 0)), 0) from {adjustments.records(engineer)}
      where trucker_id = trucker.id) as owing_kes
    from {access.truckers(engineer)}
    """
  db.page<Trucker>(rows, "id", paging.page())
}

fn add_trucker(engineer: Engineer, edit tx: Tx, new: TruckerDetails) -> Created<Added> {
  api.created(tx.execute_one<Added>("""
    insert into {access.truckers(engineer)} (name) values ({new.name}) returning id
    """))
}

fn rename_trucker(engineer: Engineer, edit tx: Tx, id: Int, new: TruckerDetails) {
  tx.must_change("update {access.truckers(engineer)} set name = {new.name} where id = {id}")
}

// ## Trucks

// A truck, with one of its owners.
pub data TruckView is Json { id: Int, plate: Text, trucker_id: Int, capacity_m3: Capacity }

pub fn TruckView.new(truck: Truck, trucker_id: Int) -> TruckView {
  TruckView { id: truck.id, plate: truck.plate, trucker_id, capacity_m3: truck.capacity_m3 }
}

data Owner is Json { trucker_id: Int, owned_from: Date? = none }
data TruckRecord is Json { truck: Flat<TruckView>, owners: List<Owner> }

// `sales` is in order of time.
fn TruckRecord.new(truck: Truck, sales: [Sale]) -> TruckRecord {
  var owners: List<Owner> = [Owner { trucker_id: truck.first_trucker_id }]
  for sale in sales.filter(each => each.truck_id == truck.id) {
    owners.push(Owner { trucker_id: sale.trucker_id, owned_from: sale.owned_from })
  }

  TruckRecord { truck: Flat(TruckView(truck, owners[owners.size - 1].trucker_id)), owners }
}

fn list_trucks(engineer: Engineer, edit tx: Tx, paging: Paging) -> Page<TruckRecord> {
  page = tx.page<Truck>(access.trucks(engineer), "id", paging.page())
  ids = page.items.map(truck => truck.id)
  sales = tx.all<Sale>("""
    select * from {access.sales(engineer)} where truck_id = any({ids}) order by owned_from
    """)

  Page { items: page.items.map(truck => TruckRecord(truck, sales)), next: page.next }
}

// With fewer, a plate that is mostly smudged would be just one slip away from this one.
type Plate = Text
  where it.size <= 40 and plates.key(it).size >= 3,
    "must have 3 or more letters and digits, in 40 bytes"

data NewTruck is Json { plate: Plate, trucker_id: Int, capacity_m3: Capacity }

fn add_truck(engineer: Engineer, edit tx: Tx, new: NewTruck) -> Created<Added> {
  api.created(tx.execute_one<Added>("""
    insert into {access.trucks(engineer)} (plate, plate_key, first_trucker_id, capacity_m3)
    values ({new.plate}, {plates.key(new.plate)}, {new.trucker_id}, {new.capacity_m3}) returning id
    """))
}

// What a change of owner does with those that are dated after it.
type LaterOwners = keep | replace

data TruckChanges {
  plate: Plate?,
  capacity_m3: Capacity?,
  trucker_id: Int?,
  owned_from: Date?,
  later_owners: LaterOwners?,
}
  where (trucker_id is none) == (owned_from is none), "trucker_id and owned_from go together",
    later_owners is none or trucker_id is not none, "later_owners needs trucker_id"

TruckChanges is Json { null_is_none = false }

data StoredTruck is Row { id: Int, plate: Plate, plate_key: List<u8>, capacity_m3: Capacity }

fn change_truck(engineer: Engineer, edit tx: Tx, id: Int, body: http.Later<TruckChanges>) {
  trucks = access.trucks(engineer)
  truck = error.found(tx.find<StoredTruck>(trucks, id))
  changes = body.read()
  (plate, capacity_m3) =
    (changes.plate else truck.plate, changes.capacity_m3 else truck.capacity_m3)
  tx.save(trucks, truck, StoredTruck { id, plate, plate_key: plates.key(plate), capacity_m3 })

  if changes.trucker_id is some(trucker_id) and changes.owned_from is some(owned_from) {
    add_sale(engineer, edit tx, Sale { truck_id: id, trucker_id, owned_from }, changes.later_owners)
  }
}

fn add_sale(engineer: Engineer, edit tx: Tx, sale: Sale, later_owners: LaterOwners?) {
  sales = access.sales(engineer)
  later = sales.where("truck_id = {sale.truck_id} and owned_from > {sale.owned_from}")
  match later_owners {
    some(:keep) => {}
    some(:replace) => tx.execute("delete from {later}")
    none => if tx.one<Date>("select owned_from from {later} order by 1 limit 1") is some(day) {
      fail error.conflict(
        "that truck has a later owner from {spelled(day)}, so later_owners must be keep or replace",
        code: "has_later_owners",
      )
    }
  }

  tx.execute("""
    delete from {sales} where truck_id = {sale.truck_id} and owned_from = {sale.owned_from}
    """)
  tx.insert(sales, sale)
}

// An error's message can't have a Date or any text in it, only numbers.
fn spelled(day: Date) -> error.Sentence {
  year: error.Sentence = "{two_digits(day.year / 100)}{two_digits(day.year % 100)}"
  "{year}-{two_digits(day.month)}-{two_digits(day.day)}"
}

fn two_digits(number: Int) -> error.Sentence { "{number / 10}{number % 10}" }
