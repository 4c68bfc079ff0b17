// The requests that clerks and engineers make in many scenes. An engineer's come from the admin.
import csv
import json
import server/scenarios { Reply, TestClient }
import ./replies { Sheet, Shillings, column, listed, rows_in }
import ./server { add, add_account, engineer }

// The job is in March 2026, so each helper that takes a day takes one of that month, such as "02".
pub fn march(day: Str) -> Text { "2026-03-{day}" }

// ## Entering the books

pub data Clerks { pit: TestClient, road: TestClient }

pub fn add_clerks() -> Clerks {
  Clerks { pit: add_account("akinyi", :pit_clerk), road: add_account("barasa", :road_clerk) }
}

// `at` is a day of the month and a time in Kenya, such as "08T14:30".
fn Clerks.written_time(self, at: Str) -> Text { "{march(at)}:00+03:00" }

pub fn Clerks.ticket(self, serial: Str, plate: Str, at: Str, pit_id: Int = 1) -> Reply {
  paper = json.object().put("serial", serial).put("plate", plate).put("pit_id", pit_id)
  @pit.post("/tickets", paper.put("left_at", @written_time(at)).finish())
}

pub fn Clerks.receipt(self, serial: Str, plate: Str, at: Str, chainage_m: Int = 6000) -> Reply {
  paper = json.object().put("serial", serial).put("plate", plate).put("chainage_m", chainage_m)
  @road.post("/receipts", paper.put("tipped_at", @written_time(at)).finish())
}

// Enters both papers of a load from Kambi.
pub fn Clerks.haul(self, serial: Str, plate: Str, left: Str, tipped: Str, chainage_m: Int = 6000) {
  expect @ticket(serial, plate, left).status() == 201
  expect @receipt(serial, plate, tipped, chainage_m).status() == 201
}

// Enters a load that leaves on the hour, such as "02T10", and is tipped 20 minutes later.
pub fn Clerks.haul_at(self, hour: Str, plate: Str = "KDA 123B") {
  @haul("{plate} {hour}", plate, "{hour}:00", "{hour}:20")
}

pub fn void(path: Str) -> Reply { engineer().post("{path}/void", `{"reason":"Miscopied"}`) }

pub fn pair_by_hand(ticket_id: Int, receipt_id: Int, truck_id: Int = 1) -> Reply {
  ids = json.object().put("ticket_id", ticket_id).put("receipt_id", receipt_id)
  engineer().post("/hand-pairs", ids.put("truck_id", truck_id).put("reason", "Puncture").finish())
}

// ## Changing the terms

pub fn set_rate(first_day: Str, per_load_kes: Int, per_km_kes: Int) {
  body = json.object().put("per_load_kes", per_load_kes).put("per_km_kes", per_km_kes).finish()
  expect engineer().put("/rates/{march(first_day)}", body).status() == 204
}

// Authorizes Kambi for Soko, on that day alone.
pub fn authorize_kambi(day: Str) {
  days = json.object().put("first_day", march(day)).put("last_day", march(day))
  add("/authorizations", days.put("pit_id", 1).put("stretch_id", 1).put("reason", "Flood").finish())
}

pub fn sell(truck_id: Int, trucker_id: Int, day: Str, later_owners: Str? = none) -> Reply {
  var sale = json.object().put("trucker_id", trucker_id).put("owned_from", march(day))
  if later_owners is some(choice) { sale = sale.put("later_owners", choice) }
  engineer().patch("/trucks/{truck_id}", sale.finish())
}

pub fn owners_json() -> Text { engineer().get("/trucks").json_at("items.0.owners") }

// ## Advances and corrections

pub fn advance_body(trucker_id: Int, amount_kes: Str, day: Str) -> Text {
  "\{\"trucker_id\":{trucker_id},\"day\":\"2026-03-{day}\",\"reason\":\"Fuel\","
    + "\"amount_kes\":{amount_kes}}"
}

pub fn advance(trucker_id: Int, amount_kes: Int, day: Str) {
  add("/advances", advance_body(trucker_id, "{amount_kes}", day))
}

pub fn cancel(id: Int) -> Reply {
  engineer().post("/advances/{id}/cancel", `{"reason":"Wrong man"}`)
}

// Each adjustment's kind, amount and open part.
pub fn balances() -> Text {
  rows_in(engineer().get("/adjustments"), "items", ["kind", "amount_kes", "open_kes"])
}

// What each trucker owes now.
pub fn owing() -> Text { column("/truckers", "owing_kes") }

pub fn correct(
  from: Str,
  through: Str,
  expected_total_kes: Int? = none,
  reason: Str = "Back pay",
) -> Reply {
  days = json.object().put("from", march(from)).put("through", march(through))
  body = days.put("reason", reason).put("expected_total_kes", expected_total_kes)
  engineer().post("/corrections", body.finish())
}

pub const any_day: Str = `{"from":"0001-01-01","through":"9999-12-31","reason":"Back pay"}`

pub fn preview_corrections(from: Str, through: Str) -> Reply {
  engineer().get("/corrections/preview?from=2026-03-{from}&through=2026-03-{through}")
}

// Each correction's ticket, trucker and amount.
pub fn corrections_in(reply: Reply) -> Text {
  rows_in(reply, "items", ["ticket_id", "trucker_id", "amount_kes"])
}

pub fn amend(receipt_id: Int, chainage_m: Int) -> Reply {
  body = json.object().put("receipt_id", receipt_id).put("chainage_m", chainage_m)
  engineer().post("/amendments", body.put("reason", "Mistyped").finish())
}

// ## Pay runs

// Asks for a pay run through that day. It sends only the expected figures that it's given.
pub fn pay_run(
  through: Str = "31",
  total_kes: Shillings? = none,
  loads_kes: Shillings? = none,
  by: TestClient? = none,
) -> Reply {
  var body = json.object().put("through", march(through))
  if total_kes is some(expected) { body = body.put("expected_total_kes", expected) }
  if loads_kes is some(expected) { body = body.put("expected_loads_kes", expected) }
  (by else engineer()).post("/sheets", body.finish())
}

pub fn preview_pay(through: Str = "31") -> Reply {
  engineer().get("/sheets/preview?through={march(through)}")
}

// The trucker and the total of each sheet in a pay run or its preview.
pub fn totals_in(run: Reply) -> Text {
  totals = List.filled_by(run.int_at("items.size"), i => {
    "{run.int_at("items.{i}.trucker_id")}: {run.json_at("items.{i}.total_kes")}"
  })

  totals.join(", ")
}

pub const owing_fields: [Str] = ["trucker_id", "total_kes", "owing_kes"]

// Previews a run through that day and then makes it. Returns each sheet's trucker, its total and
// what is still owing, which have to be the same wherever they are shown.
pub fn preview_and_pay(day: Str) -> Text {
  owed_before = owing()
  preview = preview_pay(day)
  expect owing() == owed_before

  run = pay_run(day)
  figures = rows_in(run, "items", owing_fields)
  expect rows_in(preview, "items", owing_fields) == figures
  expect run.body.count("owing_kes") == run.int_at("items.size")

  issued = listed<Sheet>("/sheets")
  for sheet in json.decode<List<Sheet>>(run.json_at("items")) {
    expect json.decode<Sheet>(engineer().get("/sheets/{sheet.id}").body) == sheet
    expect issued.has(sheet)
  }

  figures
}

pub const portion_fields: [Str] = ["id", "settled_kes", "carried_kes"]

// The id of each adjustment on that sheet, with what it settles and what it carries.
pub fn portions_on(sheet_id: Int) -> Text {
  rows_in(engineer().get("/sheets/{sheet_id}"), "adjustments", portion_fields)
}

// A sheet's CSV, without the row of titles.
pub fn printed(sheet_id: Int) -> List<Text> {
  csv.rows(engineer().get("/sheets/{sheet_id}/csv").body, ',')[1..].map(cells => cells.join(","))
}
