// The rules that the database keeps by itself, whichever route writes to it.
import server/scenarios
import ./helpers/job { set_up_job, set_up_paid_loads, set_up_three_loads }
import ./helpers/requests { advance, amend, cancel, pay_run, totals_in }
import ./helpers/server { refusal_of, with_server }

with scenarios

// ## Roles

test "the database itself keeps each account to its own role's work" {
  with_server(() => {
    _ = set_up_three_loads()
    for author in [1, 3] {
      expect refusal_of("update ticket set entered_by = {author}").contains("by_pit_clerk")
    }

    for author in [1, 2] {
      expect refusal_of("update receipt set entered_by = {author}").contains("by_road_clerk")
    }

    expect refusal_of("update account set role = 'road_clerk' where id = 2")
      .contains("by_pit_clerk")
    expect refusal_of("""
      insert into sheet (trucker_id, trucker_name, through, loads, loads_kes, total_kes, issued_by)
      values (1, 'Me', '2026-03-08', 0, 0, 0, 2)
      """)
      .contains("sheet_is_by_engineer")
  })
}

// ## Sheets

// Pays a copy of the first load, on a sheet that it adds if need be. The copy earns nothing, so
// that the sheet still adds up.
fn refusal_of_line(ticket_id: Int, receipt_id: Int, later_by: Duration, sheet_id: Int = 9) -> Text {
  refusal_of("""
    with issued as (
      insert into sheet (id, trucker_id, trucker_name, through, loads, loads_kes, total_kes,
        issued_by)
      values ({sheet_id}, 1, 'Me', '2026-03-08', 1, 0, 0, 1) on conflict do nothing)
    insert into paid_load
    select {ticket_id}, {receipt_id}, truck_id, starts_at + {later_by}, ends_at + {later_by},
      {sheet_id}, trucker_id, plate, paired_by, stretch_id, volume_m3, paid_pit_id, null,
      0, 0, 0, 0, loaded_at_pit, paid_from_pit, stretch, chainage_m
    from paid_load where ticket_id = 1
    """)
}

test "the database itself refuses to pay twice, or to alter a sheet" {
  with_server(() => {
    _ = set_up_three_loads()
    expect pay_run("08").status() == 201
    expect refusal_of_line(1, 3, 24h).contains("paid_load_pkey")
    expect refusal_of_line(3, 1, 24h).contains("paid_load_receipt_id_key")
    expect refusal_of_line(3, 3, 40m).contains("trips_are_apart")
    expect refusal_of("update sheet set trucker_name = 'Me'").contains("sheet_is_final")
    expect refusal_of("update paid_load set plate = 'X'").contains("paid_load_is_final")
    expect refusal_of("delete from paid_load").contains("paid_load_is_kept")
    expect refusal_of("""
      insert into sheet (trucker_id, trucker_name, through, loads, loads_kes, total_kes, issued_by)
      values (1, 'Me', '2026-03-08', 0, 5000, 5000, 1)
      """)
      .contains("sheet_adds_up")
    expect refusal_of_line(3, 3, 41m, sheet_id: 1).contains("sheet_gains_no_line")
    expect refusal_of_line(3, 3, 41m) == "it was accepted"
  })
}

// ## Adjustments

test "the database itself keeps an adjustment as an engineer made it" {
  with_server(() => {
    _ = set_up_job()
    advance(1, 500, "02")
    expect refusal_of("update adjustment set reason = 'Gift'").contains("adjustment_is_final")
    expect refusal_of("delete from adjustment").contains("adjustment_is_kept")
    expect refusal_of("""
      insert into adjustment (trucker_id, kind, reason, amount_kes, made_by)
      values (1, 'refund', 'Gift', 500, 2)
      """)
      .contains("adjustment_is_by_engineer")
  })
}

// Settles part of an adjustment for the first trucker, on a sheet that it adds if need be. That
// sheet pays their open credit too, which is the second adjustment.
fn refusal_of_portion(
  id: Int,
  settled: Int,
  carried: Int,
  total: Int,
  sheet_id: Int = 9,
  credit: Int = 900,
) -> Text {
  refusal_of("""
    with issued as (
      insert into sheet (id, trucker_id, trucker_name, through, loads, loads_kes, portions,
        total_kes, issued_by)
      values ({sheet_id}, 1, 'Me', '2026-03-02', 0, 0, 2, {total}::int, 1) on conflict do nothing)
    insert into settled_portion
    values (2, {sheet_id}, 1, {credit}::int, 0),
      ({id}, {sheet_id}, 1, {settled}::int, {carried}::int)
    """)
}

test "the database itself refuses to settle too much, or to take a sheet below zero" {
  with_server(() => {
    set_up_job().haul_at("02T08")
    advance(1, 1500, "02")
    expect totals_in(pay_run("02")) == "1: 0.00"
    expect refusal_of("""
      insert into adjustment (trucker_id, kind, reason, amount_kes, made_by)
      values (1, 'refund', 'Gift', 900, 1)
      """)
      == "it was accepted"
    advance(1, 1000, "02")
    advance(2, 100, "02")

    expect refusal_of_portion(1, -321, 1, 579).contains("portion_is_within_amount")
    expect refusal_of_portion(1, 1, -321, 901).contains("portion_is_within_amount")
    expect refusal_of_portion(1, -500, -1000, 400).contains("portion_carries_the_rest")
    expect refusal_of_portion(3, -1000, 0, -100).contains("sheet_is_not_negative")
    expect refusal_of_portion(4, -100, 0, 800).contains("trucker_id_adjustment_id_fkey")
    expect refusal_of_portion(1, -320, 0, 900).contains("sheet_adds_up")
    expect refusal_of_portion(3, -900, -100, 0, sheet_id: 1).contains("sheet_gains_no_portion")
    expect refusal_of("update settled_portion set carried_kes = 0").contains("portion_is_final")
    expect refusal_of("delete from settled_portion").contains("portion_is_kept")
    expect refusal_of("""
      insert into sheet (trucker_id, trucker_name, through, loads, loads_kes, total_kes, issued_by)
      values (1, 'Me', '2026-03-02', 0, 0, 0, 1)
      """)
      .contains("sheet_adds_up")
    expect refusal_of_portion(1, -320, 0, 580) == "it was accepted"
  })
}

test "the database itself ties a refund to what was recovered" {
  with_server(() => {
    set_up_job().haul_at("02T08")
    advance(1, 2080, "02")
    expect totals_in(pay_run("02")) == "1: 0.00"
    expect refusal_of("insert into cancellation values (1, null, 'Keep it', 1)")
      .contains("refund_is_what_was_recovered")

    expect cancel(1).status() == 204
    expect refusal_of_portion(1, -900, 0, 280, credit: 1180)
      .contains("refund_is_what_was_recovered")
    expect refusal_of("update cancellation set cancelled_by = 2").contains("cancellation_is_final")
    expect refusal_of("delete from cancellation").contains("cancellation_is_kept")
  })
}

// ## Amendments

test "the database itself keeps an amendment as an engineer made it, for a paid receipt" {
  with_server(() => {
    set_up_paid_loads(["02"]).haul_at("03T08")
    expect amend(1, 7000).status() == 201
    expect refusal_of("update amendment set chainage_m = 8000").contains("amendment_is_final")
    expect refusal_of("delete from amendment").contains("amendment_is_kept")
    for (receipt_id, made_by, rule) in [(1, 3, "is_by_engineer"), (2, 1, "receipt_id_fkey")] {
      expect refusal_of("""
        insert into amendment (receipt_id, chainage_m, reason, made_by)
        values ({receipt_id}, 8000, 'Mistyped', {made_by})
        """)
        .contains(rule)
    }
  })
}
