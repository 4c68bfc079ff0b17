// Sheets that have been issued.
import csv
import json
import server/scenarios { kill, start }
import ./helpers/job { add_mto, near_mto, set_up_job, set_up_three_loads }
import ./helpers/requests {
  advance, advance_body, amend, authorize_kambi, correct, pay_run, printed, set_rate, totals_in,
  void,
}
import ./helpers/server { add, engineer, with_server }

with scenarios

// ## The CSV

test "a sheet downloads with Kenyan times and its total, and no cell is a formula" {
  with_server(() => {
    set_up_job().haul("=A1", "KDA 123B", "08T08:00", "08T08:40", near_mto)
    add_mto()
    expect pay_run().status() == 201
    rows = csv.rows(engineer().get("/sheets/1/csv").body, ',')
    expect rows[1..].map(cells => cells.join(",")) == [
      "Otieno,KDA 123B,'=A1,'=A1,2026-03-08 08:00,2026-03-08 08:40,Soko,18000,7.00,"
        + "Kambi,Mto,3000,500.00,85.00,755.00",
      "Total,,,,,,,,,,,,,,755.00",
    ]
    expect engineer().get("/sheets/2/csv").status() == 404
  })
}

test "a spreadsheet doesn't turn any name on a sheet into a date" {
  with_server(() => {
    set_up_job().haul("1-2", "KDA 123B", "08T08:00", "08T08:40", near_mto)
    add_mto()
    for at, path in ["/truckers/1", "/stretches/1", "/pits/1", "/pits/2"] {
      renamed = json.object().put("name", "{at + 3}-12").finish()
      expect engineer().patch(path, renamed).status() == 204
    }

    expect pay_run().status() == 201
    expect csv.rows(engineer().get("/sheets/1/csv").body, ',')[1].join(",")
      == "'3-12,KDA 123B,'1-2,'1-2,2026-03-08 08:00,2026-03-08 08:40,'4-12,18000,7.00,"
        + "'5-12,'6-12,3000,500.00,85.00,755.00"
  })
}

test "a sheet's CSV has a row for each adjustment, and no reason is a formula" {
  with_server(() => {
    set_up_job().haul_at("02T08")
    add("/advances", advance_body(1, "1000", "02").replace("Fuel", "=A1"))
    advance(1, 700, "02")
    expect totals_in(pay_run("02")) == "1: 0.00"
    expect printed(1)[1..] == [
      "Otieno,advance,,'=A1,,,,,,,,,,,-1000.00",
      "Otieno,advance,,Fuel,carried -520.00,,,,,,,,,,-180.00",
      "Total,,,,,,,,,,,,,,0.00",
      "Still owing,,,,520.00,,,,,,,,,,",
    ]
  })
}

// Each row of a sheet's CSV, as its filled cells with their columns' titles.
fn cells_by_title(sheet_id: Int) -> List<List<Text>> {
  rows = csv.rows(engineer().get("/sheets/{sheet_id}/csv").body, ',')
  titles = rows[0]
  rows[1..].map(cells => {
    expect cells.size == titles.size
    List
      .filled_by(cells.size, at => "{titles[at]}: {cells[at]}")
      .filter(cell => not cell.ends_with(": "))
  })
}

test "every kind of row in a sheet's CSV has each figure under the right title" {
  with_server(() => {
    clerks = set_up_job()
    clerks.haul("P1", "KDA 123B", "02T08:00", "02T08:20", 16_000)
    expect pay_run("02").status() == 201 and amend(1, 6000).status() == 201
    expect correct("02", "02", reason: "Mistyped").json_at("total_kes") == "-850.00"
    set_rate("03", 70, 10)
    expect clerks.ticket("P2", "KDA 123B", "03T08:00").status() == 201
    expect clerks.receipt("R2", "KDA 123B", "03T08:20").status() == 201
    expect pay_run("03").status() == 201

    expect cells_by_title(2) == [
      [
        "Trucker: Otieno",
        "Truck: KDA 123B",
        "Ticket: P2",
        "Receipt: R2",
        "Left: 2026-03-03 08:00",
        "Tipped: 2026-03-03 08:20",
        "Stretch: Soko",
        "Chainage m: 6000",
        "Volume m3: 7.00",
        "Loaded at: Kambi",
        "Paid from: Kambi",
        "Distance m: 8000",
        "KES per load: 70.00",
        "KES per km: 10.00",
        "Amount KES: 150.00",
      ],
      [
        "Trucker: Otieno",
        "Truck: correction",
        "Ticket: P1",
        "Receipt: Mistyped",
        "Left: carried -700.00",
        "Distance m: 8000",
        "KES per load: 500.00",
        "KES per km: 85.00",
        "Amount KES: -150.00",
      ],
      ["Trucker: Total", "Amount KES: 0.00"],
      ["Trucker: Still owing", "Left: 700.00"],
    ]
  })
}

// ## Sheets are final

test "later changes leave a sheet as it was, or are refused" {
  with_server(() => {
    _ = set_up_three_loads()
    expect pay_run().status() == 201
    views = ["/sheets", "/sheets/1", "/sheets/1/csv"]
    issued = views.map(path => engineer().get(path).body)

    set_rate("02", 900, 200)
    add("/closures", `{"pit_id":2,"first_day":"2026-03-02"}`)
    sold = `{"plate":"KDZ 001A","trucker_id":2,"owned_from":"2026-03-02","capacity_m3":9}`
    expect engineer().patch("/trucks/1", sold).status() == 204
    expect engineer().patch("/truckers/1", `{"name":"Otieno and Sons"}`).status() == 204
    expect engineer().patch("/pits/1", `{"name":"Kambi Juu","track_m":9000}`).status() == 204
    expect engineer().patch("/pits/2", `{"name":"Kambi","chainage_m":0}`).status() == 204
    expect engineer().patch("/stretches/1", `{"name":"Soko Kuu"}`).status() == 204
    authorize_kambi("08")
    expect void("/tickets/1").status() == 409 and void("/receipts/1").status() == 409
    expect engineer().patch("/stretches/1", `{"to_m":18000}`).status() == 409
    expect engineer().patch("/stretches/1", `{"from_m":18001}`).status() == 409
    expect engineer().patch("/stretches/1", `{"ordered_m3":14}`).status() == 409
    expect engineer().patch("/stretches/1", `{"from_m":18000,"ordered_m3":26}`).status() == 204

    kill()
    start([])
    expect views.map(path => engineer().get(path).body) == issued
  })
}
