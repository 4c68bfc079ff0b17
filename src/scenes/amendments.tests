// Putting right the chainage of a paid receipt.
import tasks
import server/scenarios { Reply, set_peer, wait }
import ./helpers/job { add_shule, set_up_job, set_up_paid_loads }
import ./helpers/replies { Adjustment, Sheet, Shillings, column, conflict_of, listed, rows_in }
import ./helpers/requests {
  amend, authorize_kambi, balances, correct, pay_run, preview_corrections, sell, set_rate,
  totals_in,
}
import ./helpers/server { add, engineer, with_server }

with scenarios

// Each correction's amount, and the distance behind it.
fn repriced(reply: Reply) -> Text { rows_in(reply, "items", ["amount_kes", "distance_m"]) }

test "a paid receipt's chainage is amended, and the money moves when its day is corrected" {
  with_server(() => {
    clerks = set_up_job()
    clerks.haul("1", "KDA 123B", "02T08:00", "02T08:20", 16_000)
    expect totals_in(pay_run("02")) == "1: 2030.00"
    views = ["/sheets/1", "/sheets/1/csv", "/receipts", "/reports/gravel-needed"]
    issued = views.map(path => engineer().get(path).body)

    amended = amend(1, 6000)
    expect amended.status() == 201 and amended.int_at("id") == 1
    expect balances() == "" and conflict_of(pay_run()) == "nothing_due"
    expect repriced(correct("02", "02")) == "-850.00 8000"
    expect conflict_of(correct("02", "02")) == "nothing_due"
    expect views.map(path => engineer().get(path).body) == issued

    clerks.haul_at("03T08")
    expect totals_in(pay_run("03")) == "1: 330.00"
  })
}

test "the latest amendment counts, and all are listed in pages, oldest first" {
  with_server(() => {
    _ = set_up_paid_loads(["02"])
    expect amend(1, 16_000).status() == 201 and amend(1, 15_000).status() == 201
    expect repriced(correct("02", "02")) == "765.00 17000"
    expect amend(1, 6000).status() == 201 and repriced(correct("02", "02")) == "-765.00 8000"

    reply = engineer().get("/amendments")
    expect rows_in(reply, "items", ["chainage_m", "made_by"]) == "16000 1,15000 1,6000 1"
    expect reply.json_at("items.0")
      == `{"id":1,"receipt_id":1,"chainage_m":16000,"reason":"Mistyped","made_by":1}`
    next = engineer().get("/amendments?limit=2").text_at("next")
    expect column("/amendments?after={next}", "id") == "3"
  })
}

test "only an engineer amends, only a paid receipt, and only within its stretch as that lies now" {
  with_server(() => {
    clerks = set_up_paid_loads(["02"])
    clerks.haul_at("03T08")
    add_shule()
    for outside in [20_000, 4999] { expect conflict_of(amend(1, outside)) == "other_stretch" }
    for unpaid in [2, 99] { expect conflict_of(amend(unpaid, 6000)) == "not_paid" }

    body = `{"receipt_id":1,"chainage_m":7000,"reason":"Mistyped"}`
    expect engineer().post("/amendments", body.replace("Mistyped", " ")).status() == 400
    for clerk in [clerks.pit, clerks.road] {
      expect clerk.get("/amendments").status() == 403
      expect clerk.post("/amendments", body).status() == 403
    }

    expect column("/amendments", "id") == ""
    expect engineer().patch("/stretches/1", `{"from_m":4999,"to_m":7000}`).status() == 204
    expect conflict_of(amend(1, 7000)) == "other_stretch"
    expect amend(1, 4999).status() == 201 and amend(1, 6999).status() == 201
  })
}

test "a stretch may be moved off an amended chainage, and corrections go on using that" {
  with_server(() => {
    _ = set_up_paid_loads(["02"])
    expect amend(1, 16_000).status() == 201
    expect engineer().patch("/stretches/1", `{"from_m":7000}`).status() == 409
    expect engineer().patch("/stretches/1", `{"to_m":10000}`).status() == 204
    expect repriced(correct("02", "02")) == "850.00 18000"
    expect conflict_of(amend(1, 16_000)) == "other_stretch"
  })
}

fn add_mawe() {
  add("/pits", `{"name":"Mawe","chainage_m":20000,"track_m":0,"approved_from":"2026-03-02"}`)
}

test "an amendment can change a load's nearest pit" {
  with_server(() => {
    clerks = set_up_job()
    add_mawe()
    clerks.haul_at("02T08")
    expect totals_in(pay_run("02")) == "1: 1180.00" and amend(1, 16_000).status() == 201
    expect repriced(preview_corrections("02", "02")) == "-340.00 4000"
  })
}

test "one correction follows an amendment, a sale and an authorization together" {
  with_server(() => {
    clerks = set_up_job()
    add_mawe()
    clerks.haul_at("02T08")
    expect totals_in(pay_run("02")) == "1: 1180.00" and amend(1, 16_000).status() == 201
    expect sell(1, 2, "02").status() == 204
    authorize_kambi("02")

    made = correct("02", "02")
    expect rows_in(made, "items", ["trucker_id", "amount_kes", "distance_m"])
      == "1 -1180.00 18000,2 2030.00 18000"
    expect made.json_at("total_kes") == "850.00"
  })
}

// What the first trucker has been given so far, on sheets or in open adjustments.
fn given_kes() -> Shillings {
  listed<Sheet>("/sheets").sum(sheet => sheet.total_kes)
    + listed<Adjustment>("/adjustments").sum(each => each.open_kes)
}

test "when a load is amended twice during a correction, the one that is listed last counts" {
  delay = each(0..6) * 700ms
  with_server(() => {
    _ = set_up_paid_loads(["02"])
    set_rate("02", 600, 85)
    set_peer("sql", :slow(250ms))
    statuses = tasks.map_index(3, i => {
      if i == 0 { return correct("02", "02").status() }
      wait(delay)
      amend(1, 6000 + i * 1000).status()
    })

    expect statuses == [201, 201, 201]
    _ = correct("02", "02")
    expect "{column("/amendments", "chainage_m")}: {given_kes()}" is "7000,8000: 1450.00"
      | "8000,7000: 1365.00"
  })
}

type Kilometre = Int where 5 <= it <= 19
type LoadId = Int where 1 <= it <= 2
type Mending = amend(LoadId, Kilometre) | correct(LoadId) | pay
type Mendings = List<Mending> where it.size <= 6

// What a load that is tipped there earns, from the nearer of Kambi and Mawe.
fn worth_at(km: Int) -> Shillings { Shillings(1) * (500 + 85 * min(km + 2, 20 - km)) }

test "however chainages are mistyped, a load earns its worth once it is amended and corrected" (
  typed: [Kilometre; 2],
  mendings: Mendings,
) {
  set_time_limit(2m)
  with_server(() => {
    clerks = set_up_job()
    add_mawe()

    // The first load is of the 2nd, and the second of the 3rd. No receipt has its ticket's id.
    for day in ["03", "02"] {
      expect clerks.ticket(day, "KDA 123B", "{day}T08:00").status() == 201
    }

    for at, day in ["02", "03"] {
      expect clerks.receipt(day, "KDA 123B", "{day}T08:40", typed[at] * 1000).status() == 201
    }

    expect pay_run().status() == 201
    views = ["/sheets/1", "/sheets/1/csv", "/receipts", "/reports/gravel-needed"]
    issued = views.map(path => engineer().get(path).body)

    var tipped_at = typed, paid_for = typed
    for mending in mendings + [Mending.correct(1), :correct(2)] {
      match mending {
        :amend(id, km) => {
          expect amend(id, km * 1000).status() == 201
          tipped_at[id - 1] = km
        }
        :correct(id) => {
          expect correct("0{id + 1}", "0{id + 1}").status() is 201 | 409
          paid_for[id - 1] = tipped_at[id - 1]
        }
        :pay => expect pay_run().status() is 201 | 409
      }

      expect given_kes() == paid_for.sum(km => worth_at(km))
    }

    expect views.map(path => engineer().get(path).body) == issued
  })
}
