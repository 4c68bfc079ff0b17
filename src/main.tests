// Scenes that drive the whole server.
import json
import tasks
import server/access_test { Customer }
import server/scenarios { Reply, TestClient, anonymous, set_peer, wait }
import server/two_worlds
import ./scenes/helpers/drawn { MarchDay, RowId, TruckId }
import ./scenes/helpers/job {
  add_shule, near_mto, set_up_job, set_up_paid_loads, set_up_three_loads,
}
import ./scenes/helpers/replies {
  Adjustment, Owner, Portion, Rate, Sheet, Shillings, Trucker, column, conflict_of, ids_in, listed,
  rows_in,
}
import ./scenes/helpers/requests {
  Clerks, advance, advance_body, amend, any_day, authorize_kambi, balances, cancel, correct,
  corrections_in, pair_by_hand, pay_run, portions_on, preview_corrections, printed, sell, set_rate,
  totals_in, void,
}
import ./scenes/helpers/server { add, add_account, engineer, with_server }

with scenarios

// ## Corrections

test "a backdated rate is paid when the engineer asks, and recovered if it is removed" {
  with_server(() => {
    clerks = set_up_paid_loads(["02", "03", "04"])
    views = ["/sheets/1", "/sheets/1/csv"]
    issued = views.map(path => engineer().get(path).body)
    set_rate("03", 500, 95)
    expect conflict_of(pay_run()) == "nothing_due"

    raised = correct("02", "04")
    expect raised.status() == 201 and corrections_in(raised) == "2 1 80.00,3 1 80.00"
    expect raised.json_at("total_kes") == "160.00" and raised.json_at("held") == "[]"
    expect raised.json_at("items") == engineer().get("/adjustments").json_at("items")
    expect raised.json_at("items.0")
      == `{"id":1,"trucker_id":1,"kind":"correction","reason":"Back pay","amount_kes":80.00,`
        + `"ticket_id":2,"ticket_serial":"KDA 123B 03T08","distance_m":8000,`
        + `"per_load_kes":500.00,"per_km_kes":95.00,"open_kes":80.00}`
    expect conflict_of(correct("02", "04")) == "nothing_due"

    expect totals_in(pay_run("02")) == "1: 160.00" and column("/sheets/2", "ticket_id") == ""
    expect engineer().get("/sheets/2").json_at("loads_kes") == "0.00"
    expect printed(2)[0]
      == "Otieno,correction,KDA 123B 03T08,Back pay,,,,,,,,8000,500.00,95.00,80.00"
    expect views.map(path => engineer().get(path).body) == issued

    expect engineer().delete("/rates/2026-03-03").status() == 204
    expect corrections_in(correct("02", "04")) == "2 1 -80.00,3 1 -80.00"
    expect conflict_of(pay_run()) == "nothing_due" and cancel(3).status() == 404
    clerks.haul_at("05T08")
    expect totals_in(pay_run("05")) == "1: 1020.00"
    expect views.map(path => engineer().get(path).body) == issued
  })
}

test "a sale that is entered late moves a paid load to the buyer" {
  with_server(() => {
    _ = set_up_paid_loads(["02", "04"])
    expect sell(1, 2, "04").status() == 204
    moved = correct("02", "04")
    expect corrections_in(moved) == "2 1 -1180.00,2 2 1180.00"
    expect moved.json_at("total_kes") == "0.00" and totals_in(pay_run("04")) == "2: 1180.00"

    set_rate("02", 500, 95)
    expect corrections_in(correct("02", "04")) == "1 1 80.00,2 2 80.00"
    expect totals_in(pay_run("04")) == "1: 0.00, 2: 80.00"
    expect portions_on(3) == "1 -80.00 -1100.00,3 80.00 0.00"
  })
}

test "a correction follows a new pit and an authorization, and leaves the order alone" {
  with_server(() => {
    clerks = set_up_job()
    clerks.haul("midnight", "KDA 123B", "02T23:50", "03T00:10")
    clerks.haul_at("03T08")
    expect totals_in(pay_run("03")) == "1: 2360.00"

    add("/pits", `{"name":"Kona","chainage_m":5000,"track_m":500,"approved_from":"2026-03-03"}`)
    cut = correct("02", "03")
    expect corrections_in(cut) == "2 1 -552.50" and cut.int_at("items.0.distance_m") == 1500
    expect column("/reports/gravel-needed", "needed_m3") == "1786.00"

    authorize_kambi("03")
    expect corrections_in(correct("02", "03")) == "2 1 552.50"
    expect totals_in(pay_run("03")) == "1: 0.00"
      and portions_on(2) == "1 -552.50 0.00,2 552.50 0.00"
    expect column("/reports/gravel-needed", "needed_m3") == "1786.00"
  })
}

test "a load that would now be held isn't corrected, and a preview or a wrong total saves nothing" {
  with_server(() => {
    _ = set_up_paid_loads(["02", "03"])
    expect preview_corrections("02", "03").body == `{"items":[],"total_kes":0.00,"held":[]}`
    add("/closures", `{"pit_id":1,"first_day":"2026-03-03","last_day":"2026-03-03"}`)
    set_rate("02", 600, 85)
    preview = preview_corrections("02", "03")
    expect corrections_in(preview) == "1 1 100.00" and preview.json_at("total_kes") == "100.00"
    expect preview.json_at("held") == `[{"ticket_id":2,"held_for":"pit_not_authorized"}]`
    expect conflict_of(correct("02", "03", 200)) == "total_changed" and balances() == ""
    expect conflict_of(correct("03", "03")) == "nothing_due"

    made = correct("02", "03", 100)
    expect made.status() == 201 and made.json_at("held") == preview.json_at("held")
    expect engineer().delete("/closures/1").status() == 204
    expect conflict_of(correct("02", "02")) == "nothing_due"
    expect corrections_in(correct("03", "03")) == "2 1 100.00"
  })
}

test "a remeasured track reprices a load by its ticket's day, even if its order is filled" {
  with_server(() => {
    // The road clerk's watch is slow, so this trip starts on the day before its ticket's.
    set_up_job().haul("1", "KDA 123B", "03T00:01", "02T23:59")
    expect totals_in(pay_run("03")) == "1: 1180.00"
    expect engineer().patch("/stretches/1", `{"ordered_m3":1}`).status() == 204
    expect engineer().patch("/pits/1", `{"track_m":2001}`).status() == 204
    expect conflict_of(correct("02", "02")) == "nothing_due"
    expect corrections_in(correct("03", "03")) == "1 1 0.09"
  })
}

test "only an engineer may list adjustments, add or cancel an advance, or correct a load" {
  with_server(() => {
    clerks = set_up_paid_loads(["02"])
    for clerk in [clerks.pit, clerks.road] {
      for path in ["/adjustments", "/corrections/preview?from=2026-03-02&through=2026-03-02"] {
        expect clerk.get(path).status() == 403
      }

      for path in ["/advances", "/advances/1/cancel", "/corrections"] {
        expect clerk.post(path, any_day).status() == 403
      }
    }
  })
}

// ## Amendments

// Each correction's amount, and the distance behind it.
fn repriced(reply: Reply) -> Text { rows_in(reply, "items", ["amount_kes", "distance_m"]) }

test "a paid receipt's chainage is amended, and the money moves when its day is corrected" {
  with_server(() => {
    clerks = set_up_job()
    clerks.haul("1", "KDA 123B", "02T08:00", "02T08:20", 16_000)
    expect totals_in(pay_run("02")) == "1: 2030.00"
    views = ["/sheets/1", "/sheets/1/csv", "/receipts", "/reports/gravel-needed"]
    issued = views.map(path => engineer().get(path).body)

    amended = amend(1, 6000)
    expect amended.status() == 201 and amended.int_at("id") == 1
    expect balances() == "" and conflict_of(pay_run()) == "nothing_due"
    expect repriced(correct("02", "02")) == "-850.00 8000"
    expect conflict_of(correct("02", "02")) == "nothing_due"
    expect views.map(path => engineer().get(path).body) == issued

    clerks.haul_at("03T08")
    expect totals_in(pay_run("03")) == "1: 330.00"
  })
}

test "the latest amendment counts, and all are listed in pages, oldest first" {
  with_server(() => {
    _ = set_up_paid_loads(["02"])
    expect amend(1, 16_000).status() == 201 and amend(1, 15_000).status() == 201
    expect repriced(correct("02", "02")) == "765.00 17000"
    expect amend(1, 6000).status() == 201 and repriced(correct("02", "02")) == "-765.00 8000"

    reply = engineer().get("/amendments")
    expect rows_in(reply, "items", ["chainage_m", "made_by"]) == "16000 1,15000 1,6000 1"
    expect reply.json_at("items.0")
      == `{"id":1,"receipt_id":1,"chainage_m":16000,"reason":"Mistyped","made_by":1}`
    next = engineer().get("/amendments?limit=2").text_at("next")
    expect column("/amendments?after={next}", "id") == "3"
  })
}

test "only an engineer amends, only a paid receipt, and only within its stretch as that lies now" {
  with_server(() => {
    clerks = set_up_paid_loads(["02"])
    clerks.haul_at("03T08")
    add_shule()
    for outside in [20_000, 4999] { expect conflict_of(amend(1, outside)) == "other_stretch" }
    for unpaid in [2, 99] { expect conflict_of(amend(unpaid, 6000)) == "not_paid" }

    body = `{"receipt_id":1,"chainage_m":7000,"reason":"Mistyped"}`
    expect engineer().post("/amendments", body.replace("Mistyped", " ")).status() == 400
    for clerk in [clerks.pit, clerks.road] {
      expect clerk.get("/amendments").status() == 403
      expect clerk.post("/amendments", body).status() == 403
    }

    expect column("/amendments", "id") == ""
    expect engineer().patch("/stretches/1", `{"from_m":4999,"to_m":7000}`).status() == 204
    expect conflict_of(amend(1, 7000)) == "other_stretch"
    expect amend(1, 4999).status() == 201 and amend(1, 6999).status() == 201
  })
}

fn add_mawe() {
  add("/pits", `{"name":"Mawe","chainage_m":20000,"track_m":0,"approved_from":"2026-03-02"}`)
}

test "an amendment can change a load's nearest pit" {
  with_server(() => {
    clerks = set_up_job()
    add_mawe()
    clerks.haul_at("02T08")
    expect totals_in(pay_run("02")) == "1: 1180.00" and amend(1, 16_000).status() == 201
    expect repriced(preview_corrections("02", "02")) == "-340.00 4000"
  })
}

test "when a load is amended twice during a correction, the one that is listed last counts" {
  delay = each(0..6) * 700ms
  with_server(() => {
    _ = set_up_paid_loads(["02"])
    set_rate("02", 600, 85)
    set_peer("sql", :slow(250ms))
    statuses = tasks.map_index(3, i => {
      if i == 0 { return correct("02", "02").status() }
      wait(delay)
      amend(1, 6000 + i * 1000).status()
    })

    expect statuses == [201, 201, 201]
    _ = correct("02", "02")
    expect "{column("/amendments", "chainage_m")}: {given_kes()}" is "7000,8000: 1450.00"
      | "8000,7000: 1365.00"
  })
}

type Kilometre = Int where 5 <= it <= 19
type LoadId = Int where 1 <= it <= 2
type Mending = amend(LoadId, Kilometre) | correct(LoadId) | pay
type Mendings = List<Mending> where it.size <= 6

// What the first trucker has been given so far, on sheets or in open adjustments.
fn given_kes() -> Shillings {
  listed<Sheet>("/sheets").sum(sheet => sheet.total_kes)
    + listed<Adjustment>("/adjustments").sum(each => each.open_kes)
}

// What a load that is tipped there earns, from the nearer of Kambi and Mawe.
fn worth_at(km: Int) -> Shillings { Shillings(1) * (500 + 85 * min(km + 2, 20 - km)) }

test "however chainages are mistyped, a load earns its worth once it is amended and corrected" (
  typed: [Kilometre; 2],
  mendings: Mendings,
) {
  set_time_limit(2m)
  with_server(() => {
    clerks = set_up_job()
    add_mawe()

    // The first load is of the 2nd, and the second of the 3rd. No receipt has its ticket's id.
    for day in ["03", "02"] {
      expect clerks.ticket(day, "KDA 123B", "{day}T08:00").status() == 201
    }

    for at, day in ["02", "03"] {
      expect clerks.receipt(day, "KDA 123B", "{day}T08:40", typed[at] * 1000).status() == 201
    }

    expect pay_run().status() == 201
    views = ["/sheets/1", "/sheets/1/csv", "/receipts", "/reports/gravel-needed"]
    issued = views.map(path => engineer().get(path).body)

    var tipped_at = typed, paid_for = typed
    for mending in mendings + [Mending.correct(1), :correct(2)] {
      match mending {
        :amend(id, km) => {
          expect amend(id, km * 1000).status() == 201
          tipped_at[id - 1] = km
        }
        :correct(id) => {
          expect correct("0{id + 1}", "0{id + 1}").status() is 201 | 409
          paid_for[id - 1] = tipped_at[id - 1]
        }
        :pay => expect pay_run().status() is 201 | 409
      }

      expect given_kes() == paid_for.sum(km => worth_at(km))
    }

    expect views.map(path => engineer().get(path).body) == issued
  })
}

// ## Adjustments under any mix of work

test "when two engineers correct the same loads at once, each is corrected once" {
  with_server(() => {
    _ = set_up_paid_loads(["02", "03"])
    set_rate("02", 500, 95)
    statuses = tasks.map_index(2, _ => correct("02", "03").status())
    expect statuses.sorted() == [201, 409] and column("/adjustments", "amount_kes") == "80.00,80.00"
  })
}

// Sends a write twice at once under one key, and expects both to get the same good reply.
fn send_twice(key: Str, send: concurrent fn(TestClient) -> Reply) {
  retrying = engineer().with_header("idempotency-key", key)
  replies = tasks.map_index(2, _ => send(retrying))
  expect replies.all(reply => reply.status() < 300) and replies[0].body == replies[1].body
}

test "an advance, a cancellation and a correction that are retried are each done once" {
  with_server(() => {
    set_up_job().haul_at("02T08")
    send_twice("advance", sender => sender.post("/advances", advance_body(1, "5000", "02")))
    send_twice("pay", sender => pay_run(by: sender))
    set_rate("02", 500, 95)
    send_twice("cancel", sender => sender.post("/advances/1/cancel", `{"reason":"Wrong man"}`))
    send_twice("correct", sender => sender.post("/corrections", any_day))
    expect balances() == "advance -5000.00 0.00,refund 1180.00 1180.00,correction 80.00 80.00"
  })
}

type Hundreds = Int where 1 <= it <= 20

type Change =
  | advance(TruckId, Hundreds, MarchDay)
  | cancel(RowId)
  | rate(Hundreds, MarchDay)
  | sell(TruckId, MarchDay)
  | correct(MarchDay)
  | pay(MarchDay)

type Changes = List<[Change; 2]> where it.size <= 5

fn make(change: Change) {
  match change {
    :advance(trucker_id, hundreds, day) => advance(trucker_id, hundreds * 100, "0{day}")
    :cancel(id) => expect cancel(id).status() is 204 | 404 | 409
    :rate(hundreds, day) => set_rate("0{day}", hundreds * 100, 85)
    :sell(trucker_id, day) => expect sell(1, trucker_id, "0{day}", "replace").status() == 204
    :correct(day) => expect correct("02", "0{day}").status() is 201 | 409
    :pay(day) => expect pay_run("0{day}").status() is 201 | 409
  }
}

test "whatever engineers do at once, each trucker ends up with their loads' worth, less advances" (
  rounds: Changes,
) {
  set_time_limit(5m)
  with_server(() => {
    clerks = set_up_paid_loads(["02", "03"])
    for day in ["04", "05", "06"] { clerks.haul_at("{day}T08") }
    for changes in rounds + [[Change.pay(6), :correct(6)], [Change.correct(6), :pay(6)]] {
      _ = tasks.map_index(2, i => make(changes[i]))
    }

    (sheets, adjustments) = (listed<Sheet>("/sheets"), listed<Adjustment>("/adjustments"))
    portions = sheets.flat_map(sheet => listed<Portion>("/sheets/{sheet.id}", "adjustments"))
    expect sheets.all(sheet => sheet.total_kes >= 0)
    for made in adjustments.filter(each => each.cancelled_by is none) {
      settled = portions.filter(each => each.id == made.id).sum(each => each.settled_kes)
      expect min(made.amount_kes, 0) <= settled <= max(made.amount_kes, 0)
      expect made.open_kes == made.amount_kes - settled
    }

    // This goes by the rates and owners as they ended up, and by no correction or refund.
    var earned: [Shillings; 3] = [0; 3]
    (rates, sales) = (listed<Rate>("/rates"), listed<Owner>("/trucks", "items.0.owners"))
    for day in 2..=6 {
      rate = rates.last_where(each => each.first_day <= "2026-03-0{day}") else panic("no rate")
      owner = sales.last_where(each => (each.owned_from else "") <= "2026-03-0{day}")
        else panic("no owner")
      earned[owner.trucker_id] += rate.per_load_kes + 680
    }

    truckers = listed<Trucker>("/truckers")
    for id in 1..=2 {
      own = adjustments.filter(each => each.trucker_id == id)
      advances = own.filter(each => each.kind == "advance" and each.cancelled_by is none)
      received = sheets.filter(sheet => sheet.trucker_id == id).sum(sheet => sheet.total_kes)
      expect received + own.sum(each => each.open_kes)
        == earned[id] + advances.sum(each => each.amount_kes)

      debts = own.filter(each => each.amount_kes < 0)
      expect truckers[id - 1].owing_kes == -debts.sum(each => each.open_kes)
    }
  })
}

// ## Any mix of work

type Hour = Int where 7 <= it <= 11
type Volume = Int where 0 <= it <= 40
data Paper { truck_id: TruckId, hour: Hour }

type Action =
  | ticket(Paper)
  | receipt(Paper)
  | void_ticket(RowId)
  | void_receipt(RowId)
  | pair(RowId, RowId, TruckId)
  | unpair(RowId)
  | move_pit
  | order(Volume)
  | pay

type Rounds = List<[Action; 2]> where it.size <= 6

fn Clerks.act(self, action: Action) -> Reply {
  plates = ["KDA 123B", "KCX 508J"]
  match action {
    :ticket(Paper { truck_id, hour }) =>
      @ticket("{truck_id}-{hour}", plates[truck_id - 1], "08T{hour.zero_pad(2)}:00")
    :receipt(Paper { truck_id, hour }) =>
      @receipt("{truck_id}-{hour}", plates[truck_id - 1], "08T{hour.zero_pad(2)}:40", near_mto)
    :void_ticket(id) => void("/tickets/{id}")
    :void_receipt(id) => void("/receipts/{id}")
    :pair(ticket_id, receipt_id, truck_id) => pair_by_hand(ticket_id, receipt_id, truck_id)
    :unpair(id) => engineer().delete("/hand-pairs/{id}")
    :move_pit => engineer().patch("/pits/1", `{"name":"Mbali","track_m":50000}`)
    :order(volume) => {
      changes = json.object().put("name", "Soko {volume}").put("ordered_m3", volume)
      engineer().patch("/stretches/1", changes.finish())
    }
    :pay => pay_run()
  }
}

// What the replies so far have promised: the papers that stand, and each sheet as it was issued.
data Promised { tickets: List<Int>, receipts: List<Int>, sheets: Map<Text, Text> = Map() }

fn Promised.note(edit self, action: Action, reply: Reply) {
  expect reply.status() is 201 | 204 | 404 | 409
  if reply.status() >= 400 { return }

  match action {
    :ticket(_) => @tickets.push(reply.int_at("id"))
    :receipt(_) => @receipts.push(reply.int_at("id"))
    :void_ticket(voided) => @tickets.retain(id => id != voided)
    :void_receipt(voided) => @receipts.retain(id => id != voided)
    :pay => for id in ids_in(reply, "id") {
      @sheets["/sheets/{id}"] = engineer().get("/sheets/{id}").body
    }
    :pair(_, _, _) | :unpair(_) | :move_pit | :order(_) => {}
  }
}

fn Promised.audit(self) {
  for (paper, report, standing) in [
    ("ticket", "never-arrived", @tickets),
    ("receipt", "unpaired-receipts", @receipts),
  ] {
    var found = ids_in(engineer().get("/loads"), "{paper}.id")
    found += ids_in(engineer().get("/reports/{report}"), "{paper}.id")
    for path, issued in @sheets {
      sheet = engineer().get(path)
      expect sheet.body == issued
      found += ids_in(sheet, "{paper}_id")
    }

    expect found.sorted() == standing.sorted()
  }
}

test "whatever people do at once, each paper is in one place and no sheet changes" (
  rounds: Rounds,
) {
  set_time_limit(5m)
  with_server(() => {
    clerks = set_up_three_loads()
    var promised = Promised { tickets: [1, 2, 3], receipts: [1, 2, 3] }
    for actions in rounds + [[Action.pay, :pay]] {
      for at, reply in tasks.map_index(2, i => clerks.act(actions[i])) {
        promised.note(actions[at], reply)
      }

      promised.audit()
    }

    expect column("/loads?status=payable", "ticket.id") == ""
  })
}

fn with_key_if(has_key: Bool, client: TestClient, key: Str) -> TestClient {
  if has_key { client.with_header("idempotency-key", key) } else { client }
}

data Entering { is_ticket: Bool, paper: Paper, has_key: Bool }
type Shift = List<Entering> where 1 <= it.size <= 4

test "nothing that the clerks enter makes a pay run start again" (shift: Shift, has_key: Bool) {
  set_time_limit(2m)
  with_server(() => {
    clerks = set_up_three_loads()
    payer = with_key_if(has_key, engineer(), "march")
    set_peer("sql", :slow(250ms))
    (reply, _) = tasks.all(
      () => pay_run(by: payer),
      () => {
        for at, Entering { is_ticket, paper, has_key: is_keyed } in shift {
          entering = Clerks {
            pit: with_key_if(is_keyed, clerks.pit, "{at}"),
            road: with_key_if(is_keyed, clerks.road, "{at}"),
          }

          action: Action = if is_ticket { :ticket(paper) } else { :receipt(paper) }
          is_repeat =
            shift[..at].any(earlier => earlier.is_ticket == is_ticket and earlier.paper == paper)
          expect entering.act(action).status() == if is_repeat { 409 } else { 201 }
        }
      },
    )

    expect reply.status() == 201 and ids_in(reply, "id") == [1, 2]
  })
}

// ## Every route

// Gives each route something to show or to change.
fn with_job_under_way(scene: fn()) {
  with_server(() => {
    clerks = set_up_three_loads()
    expect pay_run("08").status() == 201
    add("/closures", `{"pit_id":2,"first_day":"2026-03-20"}`)
    authorize_kambi("10")
    for day in ["10", "11"] { clerks.haul(day, "smudged", "{day}T08:00", "{day}T08:40") }
    advance(1, 500, "02")
    expect pair_by_hand(4, 4).status() == 201
    set_rate("02", 600, 85)
    scene()
  })
}

fn set_up_crew(name: Str) -> Customer {
  (pit, road) = (add_account("{name}-pit", :pit_clerk), add_account("{name}-road", :road_clerk))
  (lead, sale) = (add_account(name, :engineer), `{"trucker_id":1,"owned_from":"2026-03-20"}`)
  expect lead.patch("/trucks/2", sale).status() == 204
  amendment = `{"receipt_id":1,"chainage_m":18000,"reason":"Mistyped"}`
  expect lead.post("/amendments", amendment).status() == 201
  ticket_id = Clerks { pit, road }.ticket(name, "smudged", "12T08:00").int_at("id")
  expect lead.post("/tickets/{ticket_id}/void", `{"reason":"Miscopied"}`).status() == 204
  from_m = 1000 * Int(name[0])  // Each crew's stretch is clear of the others.
  stretch = json.object().put("name", name).put("from_m", from_m).put("to_m", from_m + 500)
  expect lead.post("/stretches", stretch.put("ordered_m3", 10).finish()).status() == 201
  Customer {
    people: [lead, pit, road],
    refused: [
      (pit, "GET /* except /tickets /pits /stretches /healthz"),
      (pit, "POST PUT PATCH DELETE /* except /tickets"),
      (road, "GET /* except /receipts /pits /stretches /healthz"),
      (road, "POST PUT PATCH DELETE /* except /receipts"),
    ],
  }
}

// This finds each route by itself, including any that are added later.
test "a clerk can only keep their own book, and look up pits and stretches" {
  set_time_limit(5m)

  // One crew's correction leaves the other none to make, so a scene above tests who may send it.
  access_test.run(with_job_under_way, set_up_crew, [:shared("/*"), :untested("POST /corrections")])
}

// ## Each book is hidden from the other clerk

test "no reply to a road clerk depends on a ticket" {
  set_time_limit(5m)
  two_worlds.run(with_server, worlds => {
    clerks = set_up_job()
    _ = worlds.secretly(
      owner: clerks.pit,
      outsiders: [clerks.road, anonymous()],
      () => clerks.ticket("7", "KDA 123B", "08T08:00"),
    )
    _ = clerks.receipt("7", "KDA 123B", "08T08:40")
  })
}

test "no reply to a pit clerk depends on a receipt" {
  set_time_limit(5m)
  two_worlds.run(with_server, worlds => {
    clerks = set_up_job()
    _ = worlds.secretly(
      owner: clerks.road,
      outsiders: [clerks.pit, anonymous()],
      () => clerks.receipt("7", "KDA 123B", "08T08:40"),
    )
    _ = clerks.ticket("7", "KDA 123B", "08T08:00")
  })
}
