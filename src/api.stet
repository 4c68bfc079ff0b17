// The inputs and replies that many routes share.
import error
import json { Json }
import sql { Row }
import server/http { Created }
import server/owned
import server/row
import ./rules/units { Kes }

// Reads a list's `after` and `limit` from the query string.
pub type Paging = owned.Wanted<200>

// A list that is worked out for the request, and so has no pages.
pub data Report<T> { items: List<T> }
pub Report<T: Json> is Json

// Why the engineer made an exception, for whoever audits the job.
pub type Reason = Text
  where not it.is_blank() and it.char_count() <= 1000, "must have 1 to 1000 characters"

// Sheets and corrections are final, so the engineer can insist on any sum that they previewed, such
// as a run's total or what its loads come to. Each is refused in the same words.
pub fn check_expected(sum_kes: Kes, expected_kes: Kes?) {
  if expected_kes is some(expected) and sum_kes != expected {
    fail error.conflict("the total isn't the one that was expected", code: "total_changed")
  }
}

pub data Added is Json, Row { id: Int }

// The reply to an `insert … returning id`.
pub fn created(take inserted: Added?) -> Created<Added> { Created(row.required(inserted)) }

// The library says "it already exists" whichever key refused a row. These keys need more.
fn explain_duplicate(key: Str) -> error.Error? {
  match key {
    "ticket_entered_once" | "ticket_key_entered_once" | "receipt_entered_once"
      | "receipt_key_entered_once" =>
        error.conflict("that serial is already entered", code: "serial_taken")
    "truck_plate_key_key" => error.conflict("that plate is already registered", code: "plate_taken")
    "stretches_are_apart" =>
      error.conflict("it would overlap another stretch", code: "stretch_overlaps")
    else => none
  }
}

pub fn errors(request: http.Request, failure: error.Error) -> http.Response {
  if failure.cause is :duplicate(key) and explain_duplicate(key) is some(explained) {
    return http.json_errors(request, explained)
  }

  http.json_errors(request, failure)
}
