// The routes that show the payment sheets which have been issued.
import error
import format { Flat }
import json { Json }
import sql { Row }
import time { Date }
import server/db { Page, Tx }
import server/http
import server/verbs { Verbs }
import ./access { Bearer, Engineer }
import ./api { Paging }
import ./rules/ledger { Portion }
import ./rules/payroll { Line }
import ./rules/units { Kes }
import ./sheet_csv

pub fn add_routes(edit router: http.Router<Bearer>) {
  router.read("GET /sheets", list_sheets)
  router.query("GET /sheets/:id", show_sheet)
  router.query("GET /sheets/:id/csv", download_sheet)
}

pub data Heading is Json, Row {
  id: Int,
  trucker_id: Int,
  trucker_name: Text,
  through: Date,
  loads_kes: Kes,
  total_kes: Kes,
  owing_kes: Kes?,  // A sheet that an older build issued has none.
  issued_by: Int,
  issued_at: Moment,
}

data Filter is http.Query { trucker_id: Int? }

fn list_sheets(engineer: Engineer, filter: Filter, paging: Paging) -> Page<Heading> {
  var rows = access.sheets(engineer)
  if filter.trucker_id is some(trucker_id) { rows = rows.where("trucker_id = {trucker_id}") }
  db.page<Heading>(rows, "id desc", paging.page())
}

// A line, with what a trucker needs to check it against their own copies of the papers.
pub data Entry is Json, Row {
  ticket_serial: Text,
  receipt_serial: Text,
  left_at: Moment,
  tipped_at: Moment,
  line: Flat<Line>,
}

pub data Sheet is Json { heading: Flat<Heading>, items: List<Entry>, adjustments: List<Portion> }

// This only reads rows that the database keeps final, so a sheet always shows the same.
fn show_sheet(engineer: Engineer, edit tx: Tx, id: Int) -> Sheet {
  heading = error.found(tx.find<Heading>(access.sheets(engineer), id))
  items = tx.all<Entry>("""
    select paid_load.*, ticket.serial as ticket_serial, receipt.serial as receipt_serial,
      ticket.left_at, receipt.tipped_at
    from {access.paid_loads(engineer)}
    join {access.tickets(engineer)} on ticket.id = paid_load.ticket_id
    join {access.receipts(engineer)} on receipt.id = paid_load.receipt_id
    where paid_load.sheet_id = {id}
    order by receipt.tipped_at, receipt.id
    """)
  adjustments = tx.all<Portion>("""
    select adjustment.*, settled_kes, carried_kes from {access.portions(engineer)}
    join {access.adjustments(engineer)} on adjustment.id = adjustment_id
    where sheet_id = {id} order by adjustment.id
    """)

  Sheet { heading: Flat(heading), items, adjustments }
}

fn download_sheet(engineer: Engineer, edit tx: Tx, id: Int) -> http.Response {
  sheet_csv.download(show_sheet(engineer, edit tx, id))
}
