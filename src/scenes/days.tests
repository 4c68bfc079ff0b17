// The routes that take a range of days, as `from` and `through`.
import json
import server/scenarios { served_routes }
import ./helpers/job { set_up_job, set_up_paid_loads }
import ./helpers/replies { column, conflict_of }
import ./helpers/requests { correct, pay_run, preview_corrections, void }
import ./helpers/server { engineer, with_server }

with scenarios

test "a ticket goes by the day that it left, and a load or a receipt by the day that it tipped" {
  with_server(() => {
    clerks = set_up_job()
    expect clerks.ticket("1", "KDA 123B", "02T23:50").status() == 201
    expect column("/reports/never-arrived?through=2026-03-02", "ticket.id") == "1"
    expect column("/reports/never-arrived?from=2026-03-03", "ticket.id") == ""

    expect clerks.receipt("1", "KDA 123B", "03T00:10").status() == 201
    expect column("/loads?from=2026-03-03", "ticket.id") == "1"
    expect column("/loads?through=2026-03-02", "ticket.id") == ""
    expect conflict_of(pay_run("02")) == "nothing_due"

    expect void("/tickets/1").status() == 204
    expect column("/reports/unpaired-receipts?from=2026-03-03", "receipt.id") == "1"
    expect column("/reports/unpaired-receipts?through=2026-03-02", "receipt.id") == ""
  })
}

test "a correction needs both of its days in order" {
  with_server(() => {
    _ = set_up_paid_loads(["02"])
    expect correct("03", "02").status() == 400 and preview_corrections("03", "02").status() == 400
    for only in ["from", "through"] {
      body = json.object().put(only, "2026-03-02").put("reason", "Back pay").finish()
      expect engineer().post("/corrections", body).status() == 400
      expect engineer().get("/corrections/preview?{only}=2026-03-02").status() == 400
    }
  })
}

const filtered_by_days: [Str] = ["/loads", "/reports/never-arrived", "/reports/unpaired-receipts"]

test "days in the wrong order are refused in plain words, and a report may leave either out" {
  with_server(() => {
    _ = set_up_job()
    for path in filtered_by_days + ["/corrections/preview"] {
      refusal = engineer().get("{path}?from=2026-03-03&through=2026-03-02")
      expect refusal.status() == 400 and refusal.text_at("error") == "from can't be after through"
      expect engineer().get("{path}?from=2026-03-02&through=2026-03-02").status() == 200
    }

    for path in filtered_by_days {
      for query in [
        "", "?from=2026-03-03", "?through=2026-03-02", "?from=9999-12-31", "?through=0000-01-01",
      ] {
        expect engineer().get(path + query).status() == 200
      }
    }
  })
}

test "a clerk's role is refused ahead of reversed days, and so is any other bad field" {
  with_server(() => {
    clerks = set_up_job()
    query = "from=2026-03-03&through=2026-03-02"
    body = `{"from":"2026-03-03","through":"2026-03-02","reason":"Back pay"}`
    refusal = engineer().post("/corrections", body)
    expect refusal.status() == 400 and refusal.body == `{"error":"from can't be after through"}`

    for clerk in [clerks.pit, clerks.road] {
      expect clerk.post("/corrections", body).status() == 403
      for path in filtered_by_days + ["/corrections/preview"] {
        expect clerk.get("{path}?{query}").status() == 403
      }
    }

    expect correct("03", "02", reason: " ").text_at("field") == "reason"
    no_reason = `{"from":"2026-03-03","through":"2026-03-02"}`
    expect engineer().post("/corrections", no_reason).text_at("field") == "reason"
    expect engineer().get("/loads?{query}&status=lost").text_at("field") == "status"
  })
}

test "a correction's reversed days are refused ahead of a key that was already used" {
  with_server(() => {
    sender = engineer().with_header("idempotency-key", "k")
    expect sender.post("/truckers", `{"name":"Kamau"}`).status() == 201
    body = `{"from":"2026-03-03","through":"2026-03-02","reason":"Back pay"}`
    expect sender.post("/corrections", body).text_at("error") == "from can't be after through"
  })
}

// In order of time.
const some_days: [Str] = ["0001-01-01", "2025-12-31", "2026-03-02", "2026-03-03", "9999-12-31"]

// This finds each route by itself, including any that are added later.
test "every route that reads two days refuses them just if they are reversed" {
  with_server(() => {
    _ = set_up_paid_loads(["02"])
    reads = served_routes().filter(((method, _)) => method == "GET").map(((_, path)) => path)
    by_days = reads.filter(path => {
      engineer().get("{path}?from=never&through=2026-03-02").contains(`"field":"from"`)
    })

    expect by_days.size >= 4
    for path in by_days {
      for first, from in some_days {
        for last, through in some_days {
          reply = engineer().get("{path}?from={from}&through={through}")
          if first <= last {
            expect reply.status() == 200
          } else {
            expect reply.status() == 400 and reply.body == `{"error":"from can't be after through"}`
          }
        }
      }
    }
  })
}
