// Databases that older releases wrote.
import json
import sql
import server/db { Schema }
import server/scenarios
import ../database
import ./helpers/drawn { RowId }
import ./helpers/job { near_mto }
import ./helpers/replies { column, ids_in }
import ./helpers/requests {
  add_clerks, advance, amend, any_day, cancel, corrections_in, owing, owners_json, pay_run,
  portions_on, preview_and_pay, preview_pay, printed, set_rate, void,
}
import ./helpers/server { engineer, refusal_of, with_database, with_token }

with scenarios

// How many of the migrations each older release had. New ones only go at the end.
table Release  | migrations: Int {
  first        | 25
  before_owing | 52
}

// Starts today's server on a database in which that release left these rows.
fn after_upgrade_from(release: Release, rows: [Sql], scene: fn()) {
  with_database(database.Migrations.steps[..release.migrations], rows, scene)
}

// The first release let in three spellings of one load's serials,
const first_release_rows: Sql = """
  insert into account (name, role) values ('a', 'pit_clerk'), ('b', 'road_clerk');
  insert into pit (name, chainage_m, track_m) values ('Kambi', 0, 2000), ('Mto', 20000, 1000);
  insert into stretch (name, from_m, to_m, ordered_m3) values ('Soko', 17000, 19000, 100);
  insert into trucker (name) values ('Otieno');
  insert into truck (plate, plate_key, trucker_id, capacity_m3) values ('KDA', 'KDA', 1, 7);
  insert into ticket (serial, plate, pit_id, left_at, entered_by)
    select serial, 'KDA', 1, timestamptz '2026-03-29 12:00+03' - n * interval '1 day', 2
    from unnest(array['D1', 'd1', 'D1 ']) with ordinality as spelled (serial, n);
  insert into receipt (serial, plate, chainage_m, tipped_at, entered_by)
    select serial, plate, 18000, left_at + interval '40 minutes', 3 from ticket order by id
  """

// and paid the last two.
const first_release_sheet: Sql = """
  with issued as (
    insert into sheet (trucker_id, trucker_name, through, total_kes, issued_by)
    values (1, 'Otieno', '2026-03-27', 1510, 1))
  insert into paid_load
    select id, id, 1, left_at, left_at + interval '40 minutes', 1, 1, plate, 'plate', 1, 7, 2, null,
      3000, 500, 85, 755
    from ticket where id > 1
  """

fn with_first_release_sheet(scene: fn()) {
  after_upgrade_from(:first, [first_release_rows, first_release_sheet], scene)
}

test "an upgrade keeps the papers that were entered twice, and lets no more in" {
  with_first_release_sheet(() => {
    clerks = add_clerks()
    expect column("/tickets?serial=D1", "serial") == "D1 ,d1,D1"
    expect void("/tickets/1").status() == 204 and void("/receipts/1").status() == 204
    expect void("/tickets/3").status() == 409 and void("/receipts/3").status() == 409
    expect clerks.ticket("D1", "KDA", "08T08:00").text_at("code") == "serial_taken"
    expect clerks.receipt("D1", "KDA", "08T08:40").text_at("code") == "serial_taken"
  })
}

// Makes the first release's loads payable.
fn set_up_terms() {
  set_rate("02", 500, 85)
  expect engineer().patch("/pits/2", `{"approved_from":"2026-03-02"}`).status() == 204
}

test "a load that an upgrade finds under another spelling isn't paid again" {
  with_first_release_sheet(() => {
    set_up_terms()
    add_clerks().haul("D2", "KDA", "08T08:00", "08T08:40", near_mto)
    for paper in ["ticket", "receipt"] {
      for refusal in [pay_run(), preview_pay()] {
        expect refusal.status() == 409 and refusal.text_at("code") == "repeated_paper"
        expect refusal.contains("{paper} 1 has the same serial as {paper} 2")
      }

      expect void("/{paper}s/1").status() == 204
    }

    expect pay_run().json_at("total_kes") == "755.00"
  })
}

type Tidying = void_ticket(RowId) | void_receipt(RowId) | enter_again | pay
type Tidyings = List<Tidying> where it.size <= 8

test "however old repeats are tidied up, their load is paid exactly once" (steps: Tidyings) {
  set_time_limit(2m)
  after_upgrade_from(:first, [first_release_rows], () => {
    set_up_terms()
    clerks = add_clerks()
    for step in steps + [Tidying.pay] {
      match step {
        :void_ticket(id) => _ = void("/tickets/{id}")
        :void_receipt(id) => _ = void("/receipts/{id}")
        :enter_again => {
          _ = clerks.ticket("D-1", "KDA", "08T08:00")
          _ = clerks.receipt("D-1", "KDA", "08T08:40", near_mto)
        }
        :pay => _ = pay_run()
      }
    }

    // If it's still unpaid, the engineer starts again from the paper books.
    if column("/sheets", "id") == "" {
      for book in ["/tickets", "/receipts"] {
        for id in ids_in(engineer().get(book), "id") { _ = void("{book}/{id}") }
      }

      clerks.haul("D1", "KDA", "08T08:00", "08T08:40", near_mto)
      expect pay_run().status() == 201
    }

    expect column("/sheets", "total_kes") == "755.00"
  })
}

test "a truck from before an upgrade has its owner alone, who is owed for its loads" {
  with_first_release_sheet(() => {
    expect owners_json() == `[{"trucker_id":1}]` and column("/loads", "truck.trucker_id") == "1"
  })
}

test "a load that was paid before an upgrade can be corrected and amended" {
  with_first_release_sheet(() => {
    set_up_terms()
    set_rate("02", 600, 85)
    expect corrections_in(engineer().post("/corrections", any_day)) == "2 1 100.00,3 1 100.00"
    expect amend(3, 17_000).status() == 201
    expect corrections_in(engineer().post("/corrections", any_day)) == "3 1 85.00"
  })
}

const spare_admin_token: Sql = "update account set token_hash = sha256('spare') where id = 1"

test "an upgrade ends a token that was made in the admin's name" {
  after_upgrade_from(:first, [spare_admin_token], () => {
    expect with_token("wanjiru", "spare").get("/pits").status() == 401
    expect refusal_of("update account set token_hash = 'x'").contains("admin_has_no_token")
  })
}

test "a sheet from before an upgrade keeps its names from then on" {
  with_first_release_sheet(() => {
    for path in ["/pits/1", "/pits/2", "/stretches/1"] {
      expect engineer().patch(path, json.object().put("name", path).finish()).status() == 204
    }

    expect column("/sheets/1", "loaded_at_pit") == "Kambi,Kambi"
    expect column("/sheets/1", "paid_from_pit") == "Mto,Mto"
    expect column("/sheets/1", "stretch") == "Soko,Soko"
    expect column("/sheets/1", "chainage_m") == "18000,18000"
    expect column("/sheets", "loads_kes") == "1510.00" and portions_on(1) == ""
    expect engineer().patch("/stretches/1", `{"to_m":18000}`).status() == 409
  })
}

// The release before sheets had `owing_kes` recovered 100 of an advance of 700, from a credit.
const part_recovered_advance: Sql = """
  insert into trucker (name) values ('Otieno');
  insert into adjustment (trucker_id, kind, reason, amount_kes, day, made_by)
    values (1, 'advance', 'Fuel', -700, '2026-03-02', 1), (1, 'refund', 'Tyre', 100, null, 1);
  with issued as (
    insert into sheet (trucker_id, trucker_name, through, loads, loads_kes, portions, total_kes,
      issued_by)
    values (1, 'Otieno', '2026-03-02', 0, 0, 2, 0, 1))
  insert into settled_portion values (1, 1, 1, -100, -600), (2, 1, 1, 100, 0)
  """

test "a sheet from before an upgrade gains no figure for what is owing, but its debts count" {
  after_upgrade_from(:before_owing, [part_recovered_advance], () => {
    for path in ["/sheets", "/sheets/1"] {
      reply = engineer().get(path)
      expect reply.contains(`"total_kes":0.00`) and not reply.contains("owing_kes")
    }

    expect printed(1).last() == "Total,,,,,,,,,,,,,,0.00"
    expect owing() == "600.00"

    advance(1, 250, "02")
    expect cancel(1).status() == 204 and preview_and_pay("02") == "1 0.00 150.00"
  })
}
