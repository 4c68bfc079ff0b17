// Reads the server's replies, in forms that are short to compare.
import json
import server/scenarios { Reply }
import ./server { engineer }

// ## Any reply

pub fn conflict_of(reply: Reply) -> Text {
  expect reply.status() == 409
  reply.text_at("code")
}

// Some fields of each item in one of a reply's lists, with spaces between fields.
pub fn rows_in(reply: Reply, list: Str, fields: [Str]) -> Text {
  rows = List.filled_by(reply.int_at("{list}.size"), i => {
    fields.map(field => reply.json_at("{list}.{i}.{field}").replace(`"`, "")).join(" ")
  })

  rows.join(",")
}

// One field of each item that the engineer gets from `path`, with commas between.
pub fn column(path: Str, field: Str) -> Text { rows_in(engineer().get(path), "items", [field]) }

pub fn ids_in(reply: Reply, field: Str) -> List<Int> {
  List.filled_by(reply.int_at("items.size"), i => reply.int_at("items.{i}.{field}"))
}

// One of the lists in what the engineer gets from `path`.
pub fn listed<T: json.Json + Owned>(path: Str, list: Str = "items") -> List<T> {
  json.decode<List<T>>(engineer().get(path).json_at(list))
}

// ## Records

pub type Shillings = Decimal(2)

// What the tests read of each kind of record. A reply that lacks a required field fails its test.
pub data Trucker is json.Json { owing_kes: Shillings }
pub data Owner is json.Json { trucker_id: Int, owned_from: Text? }  // A first owner has no day.
pub data Rate is json.Json { first_day: Text, per_load_kes: Shillings }

pub data Sheet is json.Json {
  id: Int,
  trucker_id: Int,
  total_kes: Shillings,
  owing_kes: Shillings?,
}

pub data Portion is json.Json { id: Int, settled_kes: Shillings }

pub data Adjustment is json.Json {
  id: Int,
  trucker_id: Int,
  kind: Text,
  amount_kes: Shillings,
  open_kes: Shillings,
  cancelled_by: Int?,
}
