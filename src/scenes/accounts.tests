// Accounts, and the tokens that sign them in.
import sql
import tasks
import server/db { Schema }
import server/scenarios { Reply, TestClient, anonymous, set_peer, wait }
import server/test_db
import ../access { Role }
import ../database
import ./helpers/requests { add_clerks }
import ./helpers/server { add_account, engineer, with_database, with_server, with_token }

with scenarios

test "only the engineer hands out tokens, and a replaced or revoked one stops working" {
  with_server(() => {
    (akinyi, barasa) = (add_account("akinyi", :pit_clerk), add_account("barasa", :road_clerk))
    expect akinyi.get("/pits").status() == 200 and anonymous().get("/pits").status() == 401
    expect akinyi.post("/accounts/3/token", "").status() == 403
    expect engineer().get("/accounts").text_at("items.2.role") == "road_clerk"

    expect engineer().post("/accounts/2/token", "").status() == 201
    expect akinyi.get("/pits").status() == 401 and barasa.get("/pits").status() == 200
    expect engineer().delete("/accounts/3/token").status() == 204
    expect barasa.get("/pits").status() == 401
  })
}

test "an engineer can't keep a spare token in the admin's name" {
  with_server(() => {
    wanjiru = add_account("wanjiru", :engineer)
    expect wanjiru.post("/accounts/1/token", "").status() == 409
    expect wanjiru.delete("/accounts/1/token").text_at("code") == "admin_token"
  })
}

type AccountId = Int where 1 <= it <= 4
data TokenChange { id: AccountId, is_replaced: Bool }
type TokenChanges = List<TokenChange> where it.size <= 5

test "once any account's token is replaced or revoked, none of its earlier ones works" (
  changes: TokenChanges,
) {
  with_server(() => {
    var holders = [engineer()] + Role.all.map(role => add_account(role.name, role))
    for TokenChange { id, is_replaced } in changes {
      reply =
        engineer().call(if is_replaced { "POST" } else { "DELETE" }, "/accounts/{id}/token", "")
      if reply.status() >= 400 {
        expect id == 1
        continue
      }

      expect holders[id - 1].get("/pits").status() == 401
      if is_replaced {
        holders[id - 1] = with_token("new", reply.text_at("token"))
        expect holders[id - 1].get("/pits").status() == 200
      }
    }
  })
}

// An engineer starts to ask for a token, and finishes asking just after their own is revoked.
fn ask_for_token_while_leaving(id: Int, takes: Duration) -> Reply {
  leaver = add_account("wanjiru", :engineer).with_slow_body(takes)
  _ = add_clerks()
  (reply, _) = tasks.all(
    () => leaver.post("/accounts/{id}/token", `{}`),
    () => {
      wait(100ms)
      expect engineer().delete("/accounts/2/token").status() == 204
    },
  )

  reply
}

test "an engineer who is revoked can't give themselves another token" {
  with_server(() => { expect ask_for_token_while_leaving(2, 500ms).status() == 401 })
}

test "no request gets anyone's token after its sender is revoked" {
  (id, takes) = (each(1..=4), each(200ms, 900ms, 5s))
  with_server(() => {
    expect not ask_for_token_while_leaving(id, takes).body.contains(`"token":`)
    expect test_db.rows("select id from account where id = 2 and token_hash is not null").is_empty()
  })
}

test "a request for a token gets 401 if its own is replaced before it is finished" {
  id = each(5, 4)
  with_server(() => {
    _ = add_clerks()
    (leaked, other) = (add_account("wanjiru", :engineer), add_account("kamau", :engineer))
    (reply, replaced) = tasks.all(
      () => leaked.with_slow_body(500ms).post("/accounts/{id}/token", `{}`),
      () => {
        wait(100ms)
        engineer().post("/accounts/4/token", "")
      },
    )

    expect reply.status() == 401 and other.get("/pits").status() == 200
    expect with_token("new", replaced.text_at("token")).get("/pits").status() == 200
  })
}

fn token_hashes() -> List<List<Text?>> {
  test_db.rows("select token_hash::text from account order by id")
}

// Account 2 asks for a token, and `ends_after` that, the admin replaces or revokes its own.
// Nobody's token may change once the admin has been answered.
fn ask_for_token_as_own_ends(
  asker: TestClient,
  id: Int,
  method: Str,
  ends_after: Duration,
) -> Reply {
  (reply, at_end) = tasks.all(
    () => asker.post("/accounts/{id}/token", `{}`),
    () => {
      wait(ends_after)
      expect engineer().call(method, "/accounts/2/token", "").status() < 300
      token_hashes()
    },
  )

  expect token_hashes() == at_end
  reply
}

test "a token that ends while its request is being sent makes no other, for any account" {
  (method, id, takes) = (each("POST", "DELETE"), each(1, 2, 3, 9), each(200ms, 900ms, 5s))
  with_server(() => {
    asker = add_account("wanjiru", :engineer).with_slow_body(takes)
    _ = add_clerks()

    // After some 2 s the library signs the caller in again, and drops the request with its own 503.
    status = if takes > 2s { 503 } else { 401 }
    expect ask_for_token_as_own_ends(asker, id, method, 100ms).status() == status
  })
}

test "a token that ends while its request waits for the database makes no other afterward" {
  (method, id, ends_after) = (each("POST", "DELETE"), each(2, 3), each(0..12) * 100ms)
  with_server(() => {
    asker = add_account("wanjiru", :engineer)
    _ = add_clerks()
    set_peer("sql", :slow(250ms))
    expect ask_for_token_as_own_ends(asker, id, method, ends_after).status() is 201 | 401
  })
}

// In a small table, Postgres would notice the race by chance, since all of its rows share a page.
const many_accounts: Sql = """
  insert into account (name, role, token_hash)
    select n, 'engineer', sha256(n::text::bytea) from generate_series(2, 2000) n
  """

// Keeps others from changing an account, for as long as these statements take.
fn hold_account(id: Int) {
  with db.Pool = db.new_pool(), db.Db = test_db.of_scene() {
    db.transaction(tx => {
      for _ in 0..32 {
        _ = tx.one<Int>("select id from account where id = {id} for key share")
      }
    })
  }
}

test "a token that ends while its request waits for another account makes no other afterward" {
  method = each("POST", "DELETE")
  with_database(database.Migrations.steps, [many_accounts], () => {
    asker = with_token("wanjiru", "2")
    set_peer("sql", :slow(250ms))
    (_, reply) = tasks.all(
      () => hold_account(2000),
      () => {
        wait(3s)
        ask_for_token_as_own_ends(asker, 2000, method, 2s)
      },
    )

    expect reply.status() == 201
  })
}

test "a write that is retried with the account's next token is done once" {
  with_server(() => {
    first = add_account("wanjiru", :engineer).with_header("idempotency-key", "otieno")
    expect first.post("/truckers", `{"name":"Otieno"}`).status() == 201
    next = with_token("new", engineer().post("/accounts/2/token", "").text_at("token"))
    retried = next.with_header("idempotency-key", "otieno").post("/truckers", `{"name":"Otieno"}`)
    expect retried.status() == 201 and retried.int_at("id") == 1
  })
}
