// What a trucker still owes, as `owing_kes` gives it.
import tasks
import server/scenarios { set_peer, wait }
import ./helpers/job { set_up_job, set_up_paid_loads }
import ./helpers/replies { column, ids_in, rows_in }
import ./helpers/requests {
  advance, advance_body, cancel, correct, corrections_in, owing, owing_fields, pay_run, portions_on,
  preview_and_pay, printed, set_rate,
}
import ./helpers/server { add, engineer, with_server }

with scenarios

test "a trucker owes all of their own open debts, even advances that wait" {
  with_server(() => {
    clerks = set_up_job()
    advance(1, 500, "09")
    advance(1, 3000, "02")
    advance(1, 200, "02")
    advance(2, 1000, "02")
    for hour in ["02T08", "03T08"] { clerks.haul_at(hour) }
    expect owing() == "3700.00,1000.00"

    expect preview_and_pay("03") == "1 0.00 1340.00"
    expect owing() == "1340.00,1000.00"
    expect engineer()
      .get("/sheets/1/csv").body
      .ends_with("\r\nTotal,,,,,,,,,,,,,,0.00\r\nStill owing,,,,1340.00,,,,,,,,,,\r\n")

    next = engineer().get("/truckers?limit=1").text_at("next")
    expect engineer().get("/truckers?after={next}").json_at("items")
      == `[{"id":2,"name":"Wanjiru","owing_kes":1000.00}]`
  })
}

test "a trucker with no debt, or one that is all recovered, owes nothing" {
  with_server(() => {
    set_up_job().haul_at("02T08")
    expect owing() == "0.00,0.00"
    advance(1, 1000, "02")
    expect preview_and_pay("02") == "1 180.00 0.00"
    expect printed(1).last() == "Total,,,,,,,,,,,,,,180.00"
    expect owing() == "0.00,0.00"
  })
}

test "a trucker owes the corrections that no sheet has reached" {
  with_server(() => {
    clerks = set_up_paid_loads(["02", "03", "04"])
    set_rate("02", 400, 85)
    expect corrections_in(correct("02", "04")) == "1 1 -100.00,2 1 -100.00,3 1 -100.00"
    expect owing() == "300.00,0.00"

    set_rate("05", 70, 10)
    clerks.haul_at("05T08")
    expect preview_and_pay("05") == "1 0.00 150.00"
    expect portions_on(2) == "1 -100.00 0.00,2 -50.00 -50.00"
    expect owing() == "150.00,0.00"
  })
}

test "a cancelled advance isn't owed" {
  with_server(() => {
    set_up_job().haul_at("02T08")
    advance(1, 5000, "02")
    add("/advances", advance_body(1, "300.50", "09"))
    expect cancel(1).status() == 204 and owing() == "300.50,0.00"
    expect preview_and_pay("02") == "1 1180.00 300.50"
    expect printed(1)[0].starts_with("Otieno,KDA 123B,")
    expect printed(1)[1..] == ["Total,,,,,,,,,,,,,,1180.00", "Still owing,,,,300.50,,,,,,,,,,"]
  })
}

test "a credit doesn't lessen what is owed until a sheet uses it" {
  with_server(() => {
    _ = set_up_paid_loads(["02"])
    advance(1, 700, "02")
    set_rate("02", 600, 85)
    expect corrections_in(correct("02", "02")) == "1 1 100.00"
    expect owing() == "700.00,0.00"

    expect preview_and_pay("02") == "1 0.00 600.00" and column("/sheets/2", "ticket_id") == ""
    expect owing() == "600.00,0.00"
  })
}

test "a sheet keeps what was owing when it was issued" {
  with_server(() => {
    clerks = set_up_job()
    advance(1, 3000, "02")
    clerks.haul_at("02T08")
    expect preview_and_pay("02") == "1 0.00 1820.00"
    views = ["/sheets/1", "/sheets/1/csv"]
    issued = views.map(path => engineer().get(path).body)

    advance(1, 50, "02")
    clerks.haul_at("03T08")
    expect preview_and_pay("03") == "1 0.00 690.00"
    expect cancel(1).status() == 204 and owing() == "50.00,0.00"
    expect preview_and_pay("03") == "1 2310.00 0.00"
    expect column("/sheets", "owing_kes") == "0.00,690.00,1820.00"
    expect views.map(path => engineer().get(path).body) == issued
  })
}

test "an advance that is made during a pay run is both recovered and counted, or neither" {
  delay = each(0..10) * 700ms
  with_server(() => {
    set_up_job().haul_at("02T08")
    set_peer("sql", :slow(250ms))
    (run, _) = tasks.all(
      () => {
        wait(2s)
        pay_run()
      },
      () => {
        wait(delay)
        advance(1, 1500, "02")
      },
    )

    outcome = "{rows_in(run, "items", owing_fields)}, now {owing()}"
    expect outcome is "1 0.00 320.00, now 320.00,0.00" | "1 1180.00 0.00, now 1500.00,0.00"
  })
}

test "looking up what is owed shows no half-made pay run, and doesn't make it start again" {
  with_server(() => {
    clerks = set_up_job()
    clerks.haul_at("02T08")
    for amount_kes in [1000, 700] { advance(1, amount_kes, "02") }
    set_peer("sql", :slow(250ms))
    (run, _) = tasks.all(
      () => pay_run(),
      () => {
        for n in 0..15 {
          expect clerks.receipt("N{n}", "smudged", "20T08:40").status() == 201
          expect owing() is "1700.00,0.00" | "520.00,0.00"
        }
      },
    )

    expect ids_in(run, "id") == [1] and owing() == "520.00,0.00"
  })
}
