// Runs the real server beside an empty database, on a simulated network and clock, and signs in to
// it. The clock starts on 2027-03-01, just after noon in Kenya.
import json
import sql
import server/db { Schema }
import server/scenarios { TestClient, as_user }
import server/test_db
import ../../access { Role }
import ../../database
import ../../main

const admin_token: Str = "the admin's token for tests"

// Starts the server on a database that has had these migrations, and then these rows.
pub fn with_database(migrations: [db.Step], rows: [Sql], scene: fn()) {
  test_db.run(main.main, migrations, settings: ["ADMIN_TOKEN={admin_token}"], inserts: rows, scene)
}

pub fn with_server(scene: fn()) { with_database(database.Migrations.steps, [], scene) }

pub fn with_token(name: Str, token: Str) -> TestClient {
  as_user(name).with_header("authorization", "Bearer {token}")
}

pub fn engineer() -> TestClient { with_token("admin", admin_token) }

// Adds a row as the engineer.
pub fn add(path: Str, body: Str) { expect engineer().post(path, body).status() == 201 }

pub fn add_account(name: Str, role: Role) -> TestClient {
  body = json.object().put("name", name).put("role", role).finish()
  id = engineer().post("/accounts", body).int_at("id")
  with_token(name, engineer().post("/accounts/{id}/token", "").text_at("token"))
}

// Sends a statement straight to the database, as a faulty route might, and returns the refusal.
pub fn refusal_of(statement: sql.Statement) -> Text {
  with db.Pool = db.new_pool(), db.Db = test_db.of_scene() {
    _ = db.execute(statement) catch e { return e.operator_message() }
  }

  "it was accepted"
}
