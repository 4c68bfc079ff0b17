// Repricing loads that are already paid.
import tasks
import server/scenarios
import ./helpers/job { set_up_job, set_up_paid_loads }
import ./helpers/replies { column, conflict_of }
import ./helpers/requests {
  any_day, authorize_kambi, balances, cancel, correct, corrections_in, pay_run, portions_on,
  preview_corrections, printed, sell, set_rate, totals_in,
}
import ./helpers/server { add, engineer, with_server }

with scenarios

test "a backdated rate is paid when the engineer asks, and recovered if it is removed" {
  with_server(() => {
    clerks = set_up_paid_loads(["02", "03", "04"])
    views = ["/sheets/1", "/sheets/1/csv"]
    issued = views.map(path => engineer().get(path).body)
    set_rate("03", 500, 95)
    expect conflict_of(pay_run()) == "nothing_due"

    raised = correct("02", "04")
    expect raised.status() == 201 and corrections_in(raised) == "2 1 80.00,3 1 80.00"
    expect raised.json_at("total_kes") == "160.00" and raised.json_at("held") == "[]"
    expect raised.json_at("items") == engineer().get("/adjustments").json_at("items")
    expect raised.json_at("items.0")
      == `{"id":1,"trucker_id":1,"kind":"correction","reason":"Back pay","amount_kes":80.00,`
        + `"ticket_id":2,"ticket_serial":"KDA 123B 03T08","distance_m":8000,`
        + `"per_load_kes":500.00,"per_km_kes":95.00,"open_kes":80.00}`
    expect conflict_of(correct("02", "04")) == "nothing_due"

    expect totals_in(pay_run("02")) == "1: 160.00" and column("/sheets/2", "ticket_id") == ""
    expect engineer().get("/sheets/2").json_at("loads_kes") == "0.00"
    expect printed(2)[0]
      == "Otieno,correction,KDA 123B 03T08,Back pay,,,,,,,,8000,500.00,95.00,80.00"
    expect views.map(path => engineer().get(path).body) == issued

    expect engineer().delete("/rates/2026-03-03").status() == 204
    expect corrections_in(correct("02", "04")) == "2 1 -80.00,3 1 -80.00"
    expect conflict_of(pay_run()) == "nothing_due" and cancel(3).status() == 404
    clerks.haul_at("05T08")
    expect totals_in(pay_run("05")) == "1: 1020.00"
    expect views.map(path => engineer().get(path).body) == issued
  })
}

test "a sale that is entered late moves a paid load to the buyer" {
  with_server(() => {
    _ = set_up_paid_loads(["02", "04"])
    expect sell(1, 2, "04").status() == 204
    moved = correct("02", "04")
    expect corrections_in(moved) == "2 1 -1180.00,2 2 1180.00"
    expect moved.json_at("total_kes") == "0.00" and totals_in(pay_run("04")) == "2: 1180.00"

    set_rate("02", 500, 95)
    expect corrections_in(correct("02", "04")) == "1 1 80.00,2 2 80.00"
    expect totals_in(pay_run("04")) == "1: 0.00, 2: 80.00"
    expect portions_on(3) == "1 -80.00 -1100.00,3 80.00 0.00"
  })
}

test "a correction follows a new pit and an authorization, and leaves the order alone" {
  with_server(() => {
    clerks = set_up_job()
    clerks.haul("midnight", "KDA 123B", "02T23:50", "03T00:10")
    clerks.haul_at("03T08")
    expect totals_in(pay_run("03")) == "1: 2360.00"

    add("/pits", `{"name":"Kona","chainage_m":5000,"track_m":500,"approved_from":"2026-03-03"}`)
    cut = correct("02", "03")
    expect corrections_in(cut) == "2 1 -552.50" and cut.int_at("items.0.distance_m") == 1500
    expect column("/reports/gravel-needed", "needed_m3") == "1786.00"

    authorize_kambi("03")
    expect corrections_in(correct("02", "03")) == "2 1 552.50"
    expect totals_in(pay_run("03")) == "1: 0.00"
      and portions_on(2) == "1 -552.50 0.00,2 552.50 0.00"
    expect column("/reports/gravel-needed", "needed_m3") == "1786.00"
  })
}

test "a load that would now be held isn't corrected, and a preview or a wrong total saves nothing" {
  with_server(() => {
    _ = set_up_paid_loads(["02", "03"])
    expect preview_corrections("02", "03").body == `{"items":[],"total_kes":0.00,"held":[]}`
    add("/closures", `{"pit_id":1,"first_day":"2026-03-03","last_day":"2026-03-03"}`)
    set_rate("02", 600, 85)
    preview = preview_corrections("02", "03")
    expect corrections_in(preview) == "1 1 100.00" and preview.json_at("total_kes") == "100.00"
    expect preview.json_at("held") == `[{"ticket_id":2,"held_for":"pit_not_authorized"}]`
    expect conflict_of(correct("02", "03", 200)) == "total_changed" and balances() == ""
    expect conflict_of(correct("03", "03")) == "nothing_due"

    made = correct("02", "03", 100)
    expect made.status() == 201 and made.json_at("held") == preview.json_at("held")
    expect engineer().delete("/closures/1").status() == 204
    expect conflict_of(correct("02", "02")) == "nothing_due"
    expect corrections_in(correct("03", "03")) == "2 1 100.00"
  })
}

test "a remeasured track reprices a load by its ticket's day, even if its order is filled" {
  with_server(() => {
    // The road clerk's watch is slow, so this trip starts on the day before its ticket's.
    set_up_job().haul("1", "KDA 123B", "03T00:01", "02T23:59")
    expect totals_in(pay_run("03")) == "1: 1180.00"
    expect engineer().patch("/stretches/1", `{"ordered_m3":1}`).status() == 204
    expect engineer().patch("/pits/1", `{"track_m":2001}`).status() == 204
    expect conflict_of(correct("02", "02")) == "nothing_due"
    expect corrections_in(correct("03", "03")) == "1 1 0.09"
  })
}

test "only an engineer may list adjustments, add or cancel an advance, or correct a load" {
  with_server(() => {
    clerks = set_up_paid_loads(["02"])
    for clerk in [clerks.pit, clerks.road] {
      for path in ["/adjustments", "/corrections/preview?from=2026-03-02&through=2026-03-02"] {
        expect clerk.get(path).status() == 403
      }

      for path in ["/advances", "/advances/1/cancel", "/corrections"] {
        expect clerk.post(path, any_day).status() == 403
      }
    }
  })
}

test "when two engineers correct the same loads at once, each is corrected once" {
  with_server(() => {
    _ = set_up_paid_loads(["02", "03"])
    set_rate("02", 500, 95)
    statuses = tasks.map_index(2, _ => correct("02", "03").status())
    expect statuses.sorted() == [201, 409] and column("/adjustments", "amount_kes") == "80.00,80.00"
  })
}
