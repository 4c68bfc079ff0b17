// Papers that the engineer pairs by hand.
import tasks
import server/scenarios
import ./helpers/job { set_up_job }
import ./helpers/replies { column }
import ./helpers/requests { Clerks, pair_by_hand, pay_run, totals_in, void }
import ./helpers/server { engineer, with_server }

with scenarios

// ## Making and removing a pair

test "the engineer pairs a delayed load, and can take that back" {
  with_server(() => {
    set_up_job().haul("1", "KDA 123B", "08T08:00", "08T15:00")
    expect column("/loads", "paired_by") == ""
    expect pair_by_hand(1, 1).status() == 201
    expect column("/loads", "paired_by") == "engineer"
      and column("/hand-pairs", "reason") == "Puncture"
    expect void("/tickets/1").status() == 409 and void("/receipts/1").status() == 409
    expect engineer().delete("/hand-pairs/1").status() == 204
    expect column("/loads", "paired_by") == ""
  })
}

test "not even the engineer can reuse a paper, or overlap two trips" {
  with_server(() => {
    clerks = set_up_job()
    clerks.haul("1", "KDA 123B", "08T08:00", "08T15:00")
    clerks.haul("2", "smudged", "08T09:00", "08T16:00")
    clerks.haul("3", "smudged", "09T09:00", "09T08:49")
    statuses = tasks.map_index(2, _ => pair_by_hand(1, 1).status())
    expect statuses.sorted() == [201, 409]
    expect pair_by_hand(2, 1).text_at("code") == "already_paired"
    expect pair_by_hand(1, 2).text_at("code") == "already_paired"
    expect pair_by_hand(2, 2).text_at("code") == "overlapping_trip"
    expect pair_by_hand(3, 3).text_at("code") == "backwards"
    expect pair_by_hand(2, 2, truck_id: 9).text_at("code") == "unknown_truck"
    expect void("/receipts/3").status() == 204 and pair_by_hand(2, 3).text_at("code") == "not_open"
    expect pair_by_hand(2, 2, truck_id: 2).status() == 201
  })
}

test "a receipt that is voided as it is paired by hand ends up one or the other" {
  with_server(() => {
    set_up_job().haul("1", "KDA 123B", "08T08:00", "08T15:00")
    statuses = tasks.map_index(2, i => {
      if i == 0 { pair_by_hand(1, 1).status() } else { void("/receipts/1").status() }
    })

    expect statuses == [201, 409] or statuses == [409, 204]
    expect engineer().get("/loads").status() == 200
  })
}

// ## Pairs that block other loads

fn Clerks.misdate_receipt(self) { @haul("1", "KDA 123B", "02T08:00", "03T08:20") }

fn Clerks.haul_in_between(self) {
  for hour in ["02T10", "02T12", "02T14"] { @haul_at(hour) }
}

test "a hand pair that would block other loads is refused, and names their papers" {
  with_server(() => {
    clerks = set_up_job()
    clerks.misdate_receipt()
    clerks.haul_in_between()
    refusal = pair_by_hand(1, 1)
    expect refusal.status() == 409 and refusal.text_at("code") == "blocks_other_loads"
    expect refusal.text_at("error") == "that pair would block tickets 2, 3, 4 and receipts 2, 3, 4"
    expect column("/hand-pairs", "id") == ""
    expect totals_in(pay_run("03")) == "1: 3540.00"
  })
}

// The hand pair comes first, and the loads that it blocks are entered afterward.
fn set_up_blocked_loads() {
  clerks = set_up_job()
  clerks.misdate_receipt()
  expect pair_by_hand(1, 1).status() == 201
  clerks.haul_in_between()
  clerks.haul_at("02T10", "KCX 508J")
}

test "a hand pair that blocks loads which are entered later is held, until it is removed" {
  with_server(() => {
    set_up_blocked_loads()
    expect column("/loads?status=held", "held_for") == "blocks_other_loads"
    for report in ["/reports/never-arrived", "/reports/unpaired-receipts"] {
      expect column(report, "reason") == "overlapping_trip,overlapping_trip,overlapping_trip"
    }

    expect totals_in(pay_run("03")) == "2: 1180.00"
    expect engineer().delete("/hand-pairs/1").status() == 204
    expect totals_in(pay_run("03")) == "1: 3540.00"
  })
}

test "a hand pair is held until enough papers are voided that it blocks none" {
  with_server(() => {
    set_up_blocked_loads()
    expect void("/tickets/2").status() == 204 and void("/tickets/3").status() == 204
    expect column("/loads?status=held", "held_for") == "blocks_other_loads"
    expect void("/receipts/4").status() == 204
    expect column("/loads?status=payable&trucker_id=1", "payment.amount_kes") == "1180.00"
  })
}

test "a hand pair doesn't block two papers that couldn't be one load" {
  with_server(() => {
    clerks = set_up_job()
    for hour in ["02T08", "02T09"] { clerks.haul_at(hour) }
    expect pair_by_hand(1, 2).status() == 201 and column("/loads", "status") == "payable"
    expect column("/reports/never-arrived", "reason") == "no_match"
    expect column("/reports/unpaired-receipts", "reason") == "no_match"
  })
}
