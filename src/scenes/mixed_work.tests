// Several kinds of work at once, and what has to hold however they are mixed.
import json
import tasks
import server/scenarios { Reply, TestClient, set_peer }
import ./helpers/drawn { MarchDay, RowId, TruckId }
import ./helpers/job { near_mto, set_up_job, set_up_paid_loads, set_up_three_loads }
import ./helpers/replies {
  Adjustment, Owner, Portion, Rate, Sheet, Shillings, Trucker, column, ids_in, listed,
}
import ./helpers/requests {
  Clerks, advance, advance_body, any_day, balances, cancel, correct, pair_by_hand, pay_run, sell,
  set_rate, void,
}
import ./helpers/server { engineer, with_server }

with scenarios

// ## Papers and pay runs

type Hour = Int where 7 <= it <= 11
type Volume = Int where 0 <= it <= 40
data Paper { truck_id: TruckId, hour: Hour }

type Action =
  | ticket(Paper)
  | receipt(Paper)
  | void_ticket(RowId)
  | void_receipt(RowId)
  | pair(RowId, RowId, TruckId)
  | unpair(RowId)
  | move_pit
  | order(Volume)
  | pay

type Rounds = List<[Action; 2]> where it.size <= 6

fn Clerks.act(self, action: Action) -> Reply {
  plates = ["KDA 123B", "KCX 508J"]
  match action {
    :ticket(Paper { truck_id, hour }) =>
      @ticket("{truck_id}-{hour}", plates[truck_id - 1], "08T{hour.zero_pad(2)}:00")
    :receipt(Paper { truck_id, hour }) =>
      @receipt("{truck_id}-{hour}", plates[truck_id - 1], "08T{hour.zero_pad(2)}:40", near_mto)
    :void_ticket(id) => void("/tickets/{id}")
    :void_receipt(id) => void("/receipts/{id}")
    :pair(ticket_id, receipt_id, truck_id) => pair_by_hand(ticket_id, receipt_id, truck_id)
    :unpair(id) => engineer().delete("/hand-pairs/{id}")
    :move_pit => engineer().patch("/pits/1", `{"name":"Mbali","track_m":50000}`)
    :order(volume) => {
      changes = json.object().put("name", "Soko {volume}").put("ordered_m3", volume)
      engineer().patch("/stretches/1", changes.finish())
    }
    :pay => pay_run()
  }
}

// What the replies so far have promised: the papers that stand, and each sheet as it was issued.
data Promised { tickets: List<Int>, receipts: List<Int>, sheets: Map<Text, Text> = Map() }

fn Promised.note(edit self, action: Action, reply: Reply) {
  expect reply.status() is 201 | 204 | 404 | 409
  if reply.status() >= 400 { return }

  match action {
    :ticket(_) => @tickets.push(reply.int_at("id"))
    :receipt(_) => @receipts.push(reply.int_at("id"))
    :void_ticket(voided) => @tickets.retain(id => id != voided)
    :void_receipt(voided) => @receipts.retain(id => id != voided)
    :pay => for id in ids_in(reply, "id") {
      @sheets["/sheets/{id}"] = engineer().get("/sheets/{id}").body
    }
    :pair(_, _, _) | :unpair(_) | :move_pit | :order(_) => {}
  }
}

fn Promised.audit(self) {
  for (paper, report, standing) in [
    ("ticket", "never-arrived", @tickets),
    ("receipt", "unpaired-receipts", @receipts),
  ] {
    var found = ids_in(engineer().get("/loads"), "{paper}.id")
    found += ids_in(engineer().get("/reports/{report}"), "{paper}.id")
    for path, issued in @sheets {
      sheet = engineer().get(path)
      expect sheet.body == issued
      found += ids_in(sheet, "{paper}_id")
    }

    expect found.sorted() == standing.sorted()
  }
}

test "whatever people do at once, each paper is in one place and no sheet changes" (
  rounds: Rounds,
) {
  set_time_limit(5m)
  with_server(() => {
    clerks = set_up_three_loads()
    var promised = Promised { tickets: [1, 2, 3], receipts: [1, 2, 3] }
    for actions in rounds + [[Action.pay, :pay]] {
      for at, reply in tasks.map_index(2, i => clerks.act(actions[i])) {
        promised.note(actions[at], reply)
      }

      promised.audit()
    }

    expect column("/loads?status=payable", "ticket.id") == ""
  })
}

fn with_key_if(has_key: Bool, client: TestClient, key: Str) -> TestClient {
  if has_key { client.with_header("idempotency-key", key) } else { client }
}

data Entering { is_ticket: Bool, paper: Paper, has_key: Bool }
type Shift = List<Entering> where 1 <= it.size <= 4

test "nothing that the clerks enter makes a pay run start again" (shift: Shift, has_key: Bool) {
  set_time_limit(2m)
  with_server(() => {
    clerks = set_up_three_loads()
    payer = with_key_if(has_key, engineer(), "march")
    set_peer("sql", :slow(250ms))
    (reply, _) = tasks.all(
      () => pay_run(by: payer),
      () => {
        for at, Entering { is_ticket, paper, has_key: is_keyed } in shift {
          entering = Clerks {
            pit: with_key_if(is_keyed, clerks.pit, "{at}"),
            road: with_key_if(is_keyed, clerks.road, "{at}"),
          }

          action: Action = if is_ticket { :ticket(paper) } else { :receipt(paper) }
          is_repeat =
            shift[..at].any(earlier => earlier.is_ticket == is_ticket and earlier.paper == paper)
          expect entering.act(action).status() == if is_repeat { 409 } else { 201 }
        }
      },
    )

    expect reply.status() == 201 and ids_in(reply, "id") == [1, 2]
  })
}

// ## Adjustments

// Sends a write twice at once under one key, and expects both to get the same good reply.
fn send_twice(key: Str, send: concurrent fn(TestClient) -> Reply) {
  retrying = engineer().with_header("idempotency-key", key)
  replies = tasks.map_index(2, _ => send(retrying))
  expect replies.all(reply => reply.status() < 300) and replies[0].body == replies[1].body
}

test "an advance, a cancellation and a correction that are retried are each done once" {
  with_server(() => {
    set_up_job().haul_at("02T08")
    send_twice("advance", sender => sender.post("/advances", advance_body(1, "5000", "02")))
    send_twice("pay", sender => pay_run(by: sender))
    set_rate("02", 500, 95)
    send_twice("cancel", sender => sender.post("/advances/1/cancel", `{"reason":"Wrong man"}`))
    send_twice("correct", sender => sender.post("/corrections", any_day))
    expect balances() == "advance -5000.00 0.00,refund 1180.00 1180.00,correction 80.00 80.00"
  })
}

type Hundreds = Int where 1 <= it <= 20

type Change =
  | advance(TruckId, Hundreds, MarchDay)
  | cancel(RowId)
  | rate(Hundreds, MarchDay)
  | sell(TruckId, MarchDay)
  | correct(MarchDay)
  | pay(MarchDay)

type Changes = List<[Change; 2]> where it.size <= 5

fn make(change: Change) {
  match change {
    :advance(trucker_id, hundreds, day) => advance(trucker_id, hundreds * 100, "0{day}")
    :cancel(id) => expect cancel(id).status() is 204 | 404 | 409
    :rate(hundreds, day) => set_rate("0{day}", hundreds * 100, 85)
    :sell(trucker_id, day) => expect sell(1, trucker_id, "0{day}", "replace").status() == 204
    :correct(day) => expect correct("02", "0{day}").status() is 201 | 409
    :pay(day) => expect pay_run("0{day}").status() is 201 | 409
  }
}

test "whatever engineers do at once, each trucker ends up with their loads' worth, less advances" (
  rounds: Changes,
) {
  set_time_limit(5m)
  with_server(() => {
    clerks = set_up_paid_loads(["02", "03"])
    for day in ["04", "05", "06"] { clerks.haul_at("{day}T08") }
    for changes in rounds + [[Change.pay(6), :correct(6)], [Change.correct(6), :pay(6)]] {
      _ = tasks.map_index(2, i => make(changes[i]))
    }

    (sheets, adjustments) = (listed<Sheet>("/sheets"), listed<Adjustment>("/adjustments"))
    portions = sheets.flat_map(sheet => listed<Portion>("/sheets/{sheet.id}", "adjustments"))
    expect sheets.all(sheet => sheet.total_kes >= 0)
    for made in adjustments.filter(each => each.cancelled_by is none) {
      settled = portions.filter(each => each.id == made.id).sum(each => each.settled_kes)
      expect min(made.amount_kes, 0) <= settled <= max(made.amount_kes, 0)
      expect made.open_kes == made.amount_kes - settled
    }

    // This goes by the rates and owners as they ended up, and by no correction or refund.
    var earned: [Shillings; 3] = [0; 3]
    (rates, sales) = (listed<Rate>("/rates"), listed<Owner>("/trucks", "items.0.owners"))
    for day in 2..=6 {
      rate = rates.last_where(each => each.first_day <= "2026-03-0{day}") else panic("no rate")
      owner = sales.last_where(each => (each.owned_from else "") <= "2026-03-0{day}")
        else panic("no owner")
      earned[owner.trucker_id] += rate.per_load_kes + 680
    }

    truckers = listed<Trucker>("/truckers")
    for id in 1..=2 {
      own = adjustments.filter(each => each.trucker_id == id)
      advances = own.filter(each => each.kind == "advance" and each.cancelled_by is none)
      received = sheets.filter(sheet => sheet.trucker_id == id).sum(sheet => sheet.total_kes)
      expect received + own.sum(each => each.open_kes)
        == earned[id] + advances.sum(each => each.amount_kes)

      debts = own.filter(each => each.amount_kes < 0)
      expect truckers[id - 1].owing_kes == -debts.sum(each => each.open_kes)
    }
  })
}
