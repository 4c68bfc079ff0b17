// The loads that are still unpaid, and the reports of what is missing.
import server/scenarios { wait }
import ./helpers/job { add_mto, add_shule, near_mto, set_up_job, set_up_three_loads }
import ./helpers/replies { column }
import ./helpers/requests { authorize_kambi, pay_run, totals_in, void }
import ./helpers/server { add, engineer, with_server }

with scenarios

// ## Loads

test "distance follows closures and authorizations, even ones that are entered afterward" {
  with_server(() => {
    clerks = set_up_job()
    add_mto()
    for day in ["08", "09", "10"] {
      clerks.haul(day, "KDA 123B", "{day}T08:00", "{day}T08:40", near_mto)
    }

    expect column("/loads", "payment.amount_kes") == "755.00,755.00,755.00"

    add("/closures", `{"pit_id":2,"first_day":"2026-03-09","last_day":"2026-03-09"}`)
    authorize_kambi("10")
    expect column("/loads", "payment.amount_kes") == "755.00,2200.00,2200.00"

    expect engineer().post("/authorizations/1/withdraw", "").status() == 204
    expect column("/loads", "payment.haul.pit_id") == "2,1,2"
    expect column("/loads?from=2026-03-09&through=2026-03-09", "ticket.serial") == "09"
  })
}

test "a late ticket or a voided one changes the pairs" {
  with_server(() => {
    clerks = set_up_job()
    clerks.haul("1", "KDA 123B", "08T08:00", "08T09:40", near_mto)
    expect column("/loads", "ticket.serial") == "1"
    expect clerks.ticket("2", "KDA 128B", "08T09:00").status() == 201
    expect column("/loads", "ticket.serial") == "2"
    expect void("/tickets/2").status() == 204
    expect column("/loads", "ticket.serial") == "1"
    expect void("/receipts/1").status() == 204
    expect column("/loads", "ticket.serial") == ""
  })
}

test "a load that a fast watch cost is paid once the receipts are entered without the error" {
  with_server(() => {
    clerks = set_up_job()
    for at, (left, tipped) in [("08:00", "08:31"), ("08:30", "09:01"), ("09:00", "09:31")] {
      clerks.haul("{at + 1}", "KDA 123B", "02T{left}", "02T{tipped}")
    }

    expect engineer().get("/loads").int_at("items.size") == 2
    for at, tipped in ["08:21", "08:51", "09:21"] {
      expect void("/receipts/{at + 1}").status() == 204
      expect clerks.receipt("{at + 1}", "KDA 123B", "02T{tipped}").status() == 201
    }

    expect totals_in(pay_run("02")) == "1: 3540.00"
  })
}

test "a load beyond the order is held until the order is raised" {
  with_server(() => {
    clerks = set_up_job()
    add_shule()
    clerks.haul("1", "KCX 508J", "08T08:00", "08T08:40", 20_000)
    clerks.haul("2", "KDA 123B", "08T08:10", "08T08:50", 20_000)
    expect column("/loads?status=held", "held_for") == "order_filled"
    expect column("/loads?trucker_id=2", "status") == "payable"
    expect engineer().patch("/stretches/2", `{"ordered_m3":19}`).status() == 204
    expect column("/loads", "status") == "payable,payable"
  })
}

// ## Reports

test "papers that aren't part of a load are reported, with the reason" {
  with_server(() => {
    clerks = set_up_three_loads()
    expect pay_run("08").status() == 201
    clerks.haul("copy", "KDA 123B", "08T08:00", "08T08:40", near_mto)
    clerks.haul("stranger", "KBX 441T", "10T08:00", "10T08:40")
    expect clerks.ticket("lost", "KDA 123B", "11T08:00").status() == 201

    expect column("/reports/never-arrived", "ticket.serial") == "copy,stranger,lost"
    expect column("/reports/never-arrived", "reason") == "overlapping_trip,unknown_truck,no_match"
    expect column("/reports/unpaired-receipts", "receipt.serial") == "copy,stranger"

    add("/trucks", `{"plate":"KBX 441T","trucker_id":2,"capacity_m3":7}`)
    expect column("/reports/never-arrived?from=2026-03-09", "ticket.serial") == "lost"
    expect column("/reports/unpaired-receipts?from=2026-03-09", "receipt.serial") == ""
  })
}

// The far end of Shule is 23 km from Kambi, which may take 178 minutes.
test "a truck that may still be on its way isn't reported" {
  with_server(() => {
    clerks = set_up_job()
    add_shule()
    paper = `{"serial":"1","plate":"KDA 123B","pit_id":1,"left_at":"2027-03-01T09:05:00+03:00"}`
    expect clerks.pit.post("/tickets", paper).status() == 201
    expect column("/reports/never-arrived", "ticket.serial") == ""
    wait(5m)
    expect column("/reports/never-arrived", "ticket.serial") == "1"
  })
}

test "a stretch needs gravel until paired loads fill its order, whether paid, payable or held" {
  with_server(() => {
    clerks = set_up_three_loads()
    add_shule()
    expect column("/reports/gravel-needed", "needed_m3") == "1774.00,10.00"
    expect pay_run("08").status() == 201
    expect engineer().delete("/rates/2026-03-02").status() == 204
    expect clerks.receipt("4", "KCX 508J", "10T08:40", 20_000).status() == 201
    expect column("/reports/gravel-needed", "needed_m3") == "1774.00,10.00"
    expect column("/reports/gravel-needed", "paid_m3") == "19.00,0.00"
    expect column("/reports/gravel-needed", "unpaired_receipts") == "0,1"

    expect clerks.ticket("4", "KCX 508J", "10T08:00").status() == 201
    expect column("/reports/gravel-needed", "stretch.name") == "Soko"
  })
}
