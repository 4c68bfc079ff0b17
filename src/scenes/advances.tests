// Adding advances, resending them and cancelling them.
import tasks
import server/scenarios { Reply, TestClient, move_clock, set_peer, start, wait }
import ./helpers/job { set_up_job }
import ./helpers/replies { Adjustment, column, conflict_of, listed }
import ./helpers/requests {
  advance, advance_body, balances, cancel, owing, pay_run, preview_and_pay, printed, totals_in,
}
import ./helpers/server { add_account, engineer, refusal_of, with_server }

with scenarios

// ## Adding

test "an advance is a debt, and adjustments are listed in pages, oldest first" {
  with_server(() => {
    _ = set_up_job()
    expect engineer().post("/advances", advance_body(1, "0.01", "09")).int_at("id") == 1
    advance(2, 10_000_000, "02")
    advance(1, 3000, "02")
    expect engineer().get("/adjustments").json_at("items.0")
      == `{"id":1,"trucker_id":1,"kind":"advance","reason":"Fuel","amount_kes":-0.01,`
        + `"day":"2026-03-09","open_kes":-0.01}`
    expect column("/adjustments", "open_kes") == "-0.01,-10000000.00,-3000.00"
    expect column("/adjustments?trucker_id=1", "id") == "1,3"

    next = engineer().get("/adjustments?limit=2").text_at("next")
    expect column("/adjustments?after={next}", "id") == "3"
  })
}

test "an advance needs an amount in range, a real trucker, a day and a reason" {
  with_server(() => {
    _ = set_up_job()
    for amount_kes in ["0", "-5", "1.005", "10000000.01"] {
      expect engineer().post("/advances", advance_body(1, amount_kes, "02")).status() == 400
    }

    good = advance_body(1, "500", "02")
    expect engineer().post("/advances", good.replace("Fuel", " ")).status() == 400
    expect engineer().post("/advances", good.replace("2026", "0000")).status() == 400
    expect engineer().post("/advances", advance_body(9, "500", "02")).status() == 409
    expect column("/adjustments", "id") == ""
  })
}

// ## Resending under a key

fn send_advance(sender: TestClient, key: Str, amount_kes: Int) -> Reply {
  sender.with_header("idempotency-key", key)
    .post("/advances", advance_body(1, "{amount_kes}", "02"))
}

test "an advance that is resent under its key is made once, however late" {
  with_server(() => {
    clerks = set_up_job()
    for delay in [0s, 25h, 365 * 24h] {
      move_clock(delay)
      if delay > 25h { start([]) }
      reply = send_advance(engineer(), "fuel-17", 500)
      expect reply.status() == 201 and reply.body == `{"id":1}`
    }

    expect conflict_of(send_advance(engineer(), "fuel-17", 600)) == "key_reused"
    clerks.haul_at("02T08")
    expect totals_in(pay_run("02")) == "1: 680.00"
    expect send_advance(engineer(), "fuel-18", 500).int_at("id") == 2 and owing() == "500.00,0.00"
  })
}

table Lateness | hours: Int {
  at_once      | 0
  overnight    | 13
  next_day     | 25
  next_year    | 8760
}

type Sender = Int where 0 <= it <= 1
type Fuel = Int where 500 <= it <= 501
data Sending { lateness: Lateness, sender: Sender, amount_kes: Fuel, is_cancelled: Bool }
type Sendings = List<Sending> where 2 <= it.size <= 6

test "whatever advances an account sends under a key, and however late, it makes just the first" (
  sendings: Sendings,
) {
  set_time_limit(2m)
  with_server(() => {
    _ = set_up_job()
    senders = [engineer(), add_account("wanjiru", :engineer)]

    // The amount and the reply of each sender's first advance.
    var firsts = Map<Int, (Int, Text)>()
    for Sending { lateness, sender, amount_kes, is_cancelled } in sendings {
      move_clock(lateness.hours * 1h)
      for reply in tasks.map_index(2, _ => send_advance(senders[sender], "fuel", amount_kes)) {
        (first_kes, first_reply) = firsts.get_or_insert(sender, (amount_kes, reply.body))
        if amount_kes == first_kes {
          expect reply.status() == 201 and reply.body == first_reply
          if is_cancelled { expect cancel(reply.int_at("id")).status() is 204 | 409 }
        } else {
          expect conflict_of(reply) == "key_reused"
        }
      }

      expect listed<Adjustment>("/adjustments").size == firsts.size
    }
  })
}

test "an advance keeps its key after another write has used it, and however it is spelled" {
  with_server(() => {
    _ = set_up_job()
    (sender, usual) = (engineer().with_header("idempotency-key", "k"), advance_body(1, "500", "02"))
    expect sender.post("/advances", usual).int_at("id") == 1
    expect conflict_of(sender.post("/truckers", `{"name":"Kamau"}`)) == "key_reused"
    move_clock(25h)
    expect sender.post("/advances", usual.replace("500", " 500.00")).int_at("id") == 1
    expect sender.post("/advances", usual).int_at("id") == 1
    expect sender.post("/truckers", `{"name":"Kamau"}`).status() == 201
    expect sender.post("/advances", usual).int_at("id") == 1

    for (part, other) in [(":1", ":2"), ("-02", "-03"), ("Fuel", "fuel"), ("500", "500.01")] {
      refusal = sender.post("/advances", usual.replace(part, other))
      expect conflict_of(refusal) == "key_reused"
        and refusal.header("x-key-conflict") == "key_reused"
    }

    expect column("/adjustments", "id") == "1"
  })
}

test "a key is an advance's only once that is made, and may be long" {
  with_server(() => {
    _ = set_up_job()
    key = List.filled_by(2000, n => "{n * n}").join("")
    sender = engineer().with_header("idempotency-key", key)
    expect sender.post("/advances", advance_body(9, "500", "02")).status() == 409
    expect sender.post("/truckers", `{"name":"Kamau"}`).status() == 201
    expect conflict_of(send_advance(engineer(), key, 500)) == "key_reused"

    for _ in 0..2 {
      move_clock(25h)
      expect send_advance(engineer(), key, 500).status() == 201 and owing() == "500.00,0.00,0.00"
    }
  })
}

test "an advance that is resent a day after any fault is made once" {
  set_time_limit(5m)
  with_server(() => {
    _ = set_up_job()
    _ = simulate(() => send_advance(engineer(), "fuel", 500))
    move_clock(25h)
    expect send_advance(engineer(), "fuel", 500).status() == 201 and owing() == "500.00,0.00"
  })
}

test "a key that an older build left with the library alone still lasts its day" {
  with_server(() => {
    _ = set_up_job()
    expect send_advance(engineer(), "fuel", 500).int_at("id") == 1
    expect refusal_of("delete from advance_key") == "it was accepted"
    move_clock(23h)
    expect send_advance(engineer(), "fuel", 500).int_at("id") == 1
    expect conflict_of(send_advance(engineer(), "fuel", 600)) == "key_reused"
  })
}

// ## Cancelling

test "cancelling an advance refunds what was recovered of it, once" {
  with_server(() => {
    set_up_job().haul_at("02T08")
    advance(1, 5000, "02")
    expect totals_in(pay_run("02")) == "1: 0.00"
    first = engineer().get("/sheets/1").body

    expect engineer().post("/advances/1/cancel", `{}`).status() == 400
    expect cancel(1).status() == 204
    expect balances() == "advance -5000.00 0.00,refund 1180.00 1180.00"
    expect engineer().get("/adjustments").text_at("items.0.cancel_reason") == "Wrong man"
    expect cancel(1).status() == 409 and cancel(2).status() == 404 and cancel(9).status() == 404

    advance(1, 500, "02")
    expect totals_in(pay_run("02")) == "1: 680.00"
    expect printed(2) == [
      "Otieno,refund,,Wrong man,,,,,,,,,,,1180.00",
      "Otieno,advance,,Fuel,,,,,,,,,,,-500.00",
      "Total,,,,,,,,,,,,,,680.00",
    ]
    expect engineer().get("/sheets/1").body == first
  })
}

test "an advance can be cancelled when none of it was recovered, or all of it" {
  with_server(() => {
    set_up_job().haul_at("02T08")
    for amount_kes in [300, 400] { advance(1, amount_kes, "02") }
    expect cancel(1).status() == 204 and cancel(1).text_at("code") == "already_cancelled"
    expect totals_in(pay_run("02")) == "1: 780.00" and cancel(2).status() == 204
    expect balances() == "advance -300.00 0.00,advance -400.00 0.00,refund 400.00 400.00"
    expect totals_in(pay_run("01")) == "1: 400.00"
  })
}

test "a repayment in cash is recorded by cancelling the advance and entering a smaller one" {
  with_server(() => {
    set_up_job().haul_at("02T08")
    advance(1, 3000, "02")
    expect preview_and_pay("02") == "1 0.00 1820.00"

    expect cancel(1).status() == 204
    advance(1, 2000, "02")
    expect owing() == "2000.00,0.00"
    expect preview_and_pay("02") == "1 0.00 820.00" and column("/sheets/2", "ticket_id") == ""
  })
}

test "an advance that is cancelled twice during a pay run costs the trucker nothing" {
  delay = each(0..8) * 700ms
  with_server(() => {
    set_up_job().haul_at("02T08")
    advance(1, 500, "02")
    set_peer("sql", :slow(250ms))
    statuses = tasks.map_index(3, i => {
      if i == 0 { return pay_run().status() }
      wait(delay)
      cancel(1).status()
    })

    expect statuses.sorted() == [201, 204, 409]
    _ = pay_run()
    expect column("/sheets", "total_kes") is "1180.00" | "500.00,680.00"
  })
}
