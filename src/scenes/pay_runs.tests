// Previewing pay runs and making them.
import json
import tasks
import server/scenarios { set_peer }
import ./helpers/drawn { TruckId }
import ./helpers/job { add_shule, set_up_job, set_up_paid_loads, set_up_three_loads }
import ./helpers/replies { Shillings, column, conflict_of, ids_in, rows_in }
import ./helpers/requests {
  advance, correct, pair_by_hand, pay_run, portion_fields, portions_on, preview_pay, set_rate,
  totals_in, void,
}
import ./helpers/server { add_account, engineer, with_server }

with scenarios

// ## Paying loads

test "sheets are issued as previewed, and each load is paid once" {
  with_server(() => {
    _ = set_up_three_loads()
    expect totals_in(preview_pay("09")) == "1: 1510.00, 2: 755.00"
    expect pay_run("08", total_kes: 755).text_at("code") == "total_changed"
    expect pay_run("08", total_kes: 1510).status() == 201
    expect column("/loads", "ticket.serial") == "3"

    expect pay_run().json_at("items")
      == `[{"id":3,"trucker_id":1,"loads":1,"loads_kes":755.00,"adjustments":[],`
        + `"total_kes":755.00,"owing_kes":0.00}]`
    expect pay_run().text_at("code") == "nothing_due"
    expect column("/sheets?trucker_id=1", "id") == "3,1"
    expect column("/sheets/2", "plate") == "KCX 508J"
      and column("/sheets/2", "paid_from_pit") == "Mto"
  })
}

test "a paid load isn't paid again under new serials, or by hand, and it uses up its order" {
  with_server(() => {
    clerks = set_up_job()
    add_shule()
    clerks.haul("1", "KCX 508J", "08T08:00", "08T08:40", 20_000)
    expect pair_by_hand(1, 1, truck_id: 2).status() == 201 and pay_run().status() == 201
    expect engineer().delete("/hand-pairs/1").status() == 409

    clerks.haul("2", "KCX 508J", "08T08:05", "08T08:45")
    clerks.haul("3", "KDA 123B", "07T08:00", "07T08:40", 20_000)
    expect pair_by_hand(2, 2, truck_id: 2).text_at("code") == "overlapping_trip"
    expect pair_by_hand(1, 2).text_at("code") == "not_open"
    expect pair_by_hand(2, 1).text_at("code") == "not_open"
    expect column("/loads", "held_for") == "order_filled"
    expect pay_run().text_at("code") == "nothing_due"
  })
}

// ## Settling adjustments

test "an advance waits for its day, and what a sheet can't recover is carried" {
  with_server(() => {
    clerks = set_up_job()
    advance(1, 500, "09")
    advance(1, 3000, "02")
    advance(2, 1000, "02")
    for hour in ["02T08", "03T08"] { clerks.haul_at(hour) }
    preview = preview_pay("03")
    expect preview.json_at("loads_kes") == "2360.00" and preview.json_at("total_kes") == "0.00"
    expect totals_in(pay_run("03")) == "1: 0.00"

    first = engineer().get("/sheets/1")
    expect first.json_at("loads_kes") == "2360.00" and first.json_at("total_kes") == "0.00"
    expect first.json_at("adjustments") == preview.json_at("items.0.adjustments")
    expect first.json_at("adjustments")
      == `[{"id":2,"trucker_id":1,"kind":"advance","reason":"Fuel","amount_kes":-3000.00,`
        + `"day":"2026-03-02","settled_kes":-2360.00,"carried_kes":-640.00}]`

    clerks.haul_at("04T08")
    expect totals_in(pay_run("04")) == "1: 540.00"
    expect column("/adjustments", "open_kes") == "-500.00,0.00,-1000.00"
    expect column("/sheets", "loads_kes") == "1180.00,2360.00"
    expect engineer().get("/sheets/1").body == first.body
    expect pay_run().text_at("code") == "nothing_due"
  })
}

test "debts are recovered in order of id, and the expected total is what the trucker receives" {
  with_server(() => {
    clerks = set_up_job()
    advance(1, 1000, "03")
    advance(1, 700, "02")
    clerks.haul_at("03T08")
    stale = pay_run("03", total_kes: 1180)
    expect stale.status() == 409 and stale.text_at("code") == "total_changed"
    expect column("/adjustments", "open_kes") == "-1000.00,-700.00"

    issued = pay_run("03", total_kes: 0)
    expect issued.status() == 201 and portions_on(1) == "1 -1000.00 0.00,2 -180.00 -520.00"
    expect rows_in(issued, "items.0.adjustments", portion_fields) == portions_on(1)
  })
}

// ## Holding a run to its preview

test "a pay run is refused if its loads aren't those that were expected, though its total is" {
  with_server(() => {
    clerks = set_up_job()
    advance(1, 5000, "02")
    clerks.haul_at("02T08")
    preview = preview_pay("02")
    expect preview.json_at("total_kes") == "0.00" and preview.json_at("loads_kes") == "1180.00"

    clerks.haul("unseen", "KDA 123B", "02T10:00", "02T10:40", 16_000)
    for (total_kes, loads_kes) in [(0, 1180), (1, 3210)] {
      expect conflict_of(pay_run("02", Shillings(total_kes), Shillings(loads_kes)))
        == "total_changed"
      expect column("/sheets", "id") == ""
    }

    expect rows_in(pay_run("02", total_kes: 0, loads_kes: 3210), "items", ["loads", "owing_kes"])
      == "2 1790.00"
    expect conflict_of(pay_run("02", total_kes: 1, loads_kes: 3210)) == "nothing_due"
  })
}

type Meanwhile = load(TruckId) | advance(TruckId) | void_load | new_rate
type Meanwhiles = List<Meanwhile> where it.size <= 3
data Figures is json.Json { total_kes: Shillings, loads_kes: Shillings }

fn previewed() -> Figures { json.decode<Figures>(preview_pay("02").body) }

test "whatever happens after a preview, a run is made just if the figures it gives still hold" (
  is_in_debt: Bool,
  meanwhiles: Meanwhiles,
  gives_total: Bool,
  gives_loads: Bool,
) {
  set_time_limit(2m)
  with_server(() => {
    clerks = set_up_job()
    for hour in ["02T07", "02T08"] { clerks.haul_at(hour) }
    if is_in_debt { advance(1, 9000, "02") }
    seen = previewed()

    for at, meanwhile in meanwhiles {
      match meanwhile {
        :load(truck_id) => clerks.haul_at("02T1{at}", ["KDA 123B", "KCX 508J"][truck_id - 1])
        :advance(trucker_id) => advance(trucker_id, 1180, "02")
        :void_load => _ = void("/tickets/1")
        :new_rate => set_rate("02", 600, 85)
      }
    }

    now = previewed()
    run = pay_run(
      "02",
      total_kes: if gives_total { seen.total_kes } else { none },
      loads_kes: if gives_loads { seen.loads_kes } else { none },
    )

    if (gives_total and now.total_kes != seen.total_kes)
        or (gives_loads and now.loads_kes != seen.loads_kes) {
      expect conflict_of(run) == "total_changed" and column("/sheets", "id") == ""
    } else {
      expect run.status() == 201 and json.decode<Figures>(run.body) == now
    }
  })
}

// ## Races and retries

test "when two engineers issue sheets at once, each load is paid once" {
  with_server(() => {
    _ = set_up_three_loads()
    engineers = [engineer(), add_account("wanjiru", :engineer)]
    statuses = tasks.map_index(2, i => pay_run(by: engineers[i]).status())
    expect statuses.sorted() == [201, 409]
    expect column("/sheets", "total_kes") == "755.00,1510.00"
  })
}

test "a ticket that is voided during a pay run ends up void or paid, but not both" {
  with_server(() => {
    set_up_job().haul("1", "KDA 123B", "08T08:00", "08T08:40")
    statuses =
      tasks.map_index(2, i => if i == 0 { pay_run().status() } else { void("/tickets/1").status() })

    expect statuses == [201, 409] or statuses == [409, 204]
  })
}

test "a slow pay run finishes while a clerk goes on entering receipts" {
  with_server(() => {
    clerks = set_up_three_loads()
    set_peer("sql", :slow(250ms))
    (reply, _) = tasks.all(
      () => pay_run(),
      () => {
        for n in 0..30 {
          expect clerks.receipt("N{n}", "smudged", "20T08:40").status() == 201
        }
      },
    )

    // A pay run that had to start again would have used up some ids.
    expect reply.status() == 201 and ids_in(reply, "id") == [1, 2]
  })
}

test "a pay run that is retried after any fault pays each load once" {
  set_time_limit(5m)
  with_server(() => {
    _ = set_up_three_loads()
    retrying = engineer().with_header("idempotency-key", "march")
    _ = simulate(() => pay_run(by: retrying))
    expect pay_run(by: retrying).json_at("total_kes") == "2265.00"
    expect column("/sheets", "total_kes") == "755.00,1510.00"
  })
}

test "a pay run that is retried after any fault settles each adjustment once" {
  set_time_limit(5m)
  with_server(() => {
    _ = set_up_paid_loads(["02"])
    advance(1, 50, "02")
    set_rate("02", 500, 95)
    expect correct("02", "02").status() == 201
    retrying = engineer().with_header("idempotency-key", "march")
    _ = simulate(() => pay_run(by: retrying))
    expect pay_run(by: retrying).json_at("total_kes") == "30.00"
    expect column("/sheets", "total_kes") == "30.00,1180.00"
    expect column("/adjustments", "open_kes") == "0.00,0.00"
  })
}
