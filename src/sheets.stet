// The routes that show the payment sheets which have been issued.
import csv
import error
import format { Flat }
import json { Json }
import sql { Row }
import time { Date }
import server/db { Page, Tx }
import server/http
import server/sheets as downloads
import server/verbs { Verbs }
import ./access { Bearer, Engineer }
import ./api { Paging }
import ./rules/ledger { Portion }
import ./rules/payroll { Line }
import ./rules/travel
import ./rules/units { Kes }

pub fn add_routes(edit router: http.Router<Bearer>) {
  router.read("GET /sheets", list_sheets)
  router.query("GET /sheets/:id", show_sheet)
  router.query("GET /sheets/:id/csv", download_sheet)
}

// ## Showing

data Heading is Json, Row {
  id: Int,
  trucker_id: Int,
  trucker_name: Text,
  through: Date,
  loads_kes: Kes,
  total_kes: Kes,
  owing_kes: Kes?,  // A sheet that an older build issued has none.
  issued_by: Int,
  issued_at: Moment,
}

data Filter is http.Query { trucker_id: Int? }

fn list_sheets(engineer: Engineer, filter: Filter, paging: Paging) -> Page<Heading> {
  var rows = access.sheets(engineer)
  if filter.trucker_id is some(trucker_id) { rows = rows.where("trucker_id = {trucker_id}") }
  db.page<Heading>(rows, "id desc", paging.page())
}

// A line, with what a trucker needs to check it against their own copies of the papers.
data Entry is Json, Row {
  ticket_serial: Text,
  receipt_serial: Text,
  left_at: Moment,
  tipped_at: Moment,
  line: Flat<Line>,
}

data Sheet is Json { heading: Flat<Heading>, items: List<Entry>, adjustments: List<Portion> }

// This only reads rows that the database keeps final, so a sheet always shows the same.
fn show_sheet(engineer: Engineer, edit tx: Tx, id: Int) -> Sheet {
  heading = error.found(tx.find<Heading>(access.sheets(engineer), id))
  items = tx.all<Entry>("""
    select paid_load.*, ticket.serial as ticket_serial, receipt.serial as receipt_serial,
      ticket.left_at, receipt.tipped_at
    from {access.paid_loads(engineer)}
    join {access.tickets(engineer)} on ticket.id = paid_load.ticket_id
    join {access.receipts(engineer)} on receipt.id = paid_load.receipt_id
    where paid_load.sheet_id = {id}
    order by receipt.tipped_at, receipt.id
    """)
  adjustments = tx.all<Portion>("""
    select adjustment.*, settled_kes, carried_kes from {access.portions(engineer)}
    join {access.adjustments(engineer)} on adjustment.id = adjustment_id
    where sheet_id = {id} order by adjustment.id
    """)

  Sheet { heading: Flat(heading), items, adjustments }
}

// ## Printing

// Without :words, a spreadsheet would turn text such as 0042 or 3-12 into a number or a date.
const columns: List<(Text, csv.ColumnFormat)> = [
  ("Trucker", :words),
  ("Truck", :words),
  ("Ticket", :words),
  ("Receipt", :words),
  ("Left", :general),
  ("Tipped", :general),
  ("Stretch", :words),
  ("Chainage m", :general),
  ("Volume m3", :general),
  ("Loaded at", :words),
  ("Paid from", :words),
  ("Distance m", :general),
  ("KES per load", :general),
  ("KES per km", :general),
  ("Amount KES", :general),
]

fn Entry.cells(self, trucker_name: Str) -> List<Text> {
  line = @line.value
  [
    trucker_name,
    line.plate,
    @ticket_serial,
    @receipt_serial,
    travel.local_text(@left_at),
    travel.local_text(@tipped_at),
    line.stretch,
    "{line.chainage_m}",
    "{line.volume_m3}",
    line.loaded_at_pit,
    line.paid_from_pit,
    "{line.distance_m}",
    "{line.per_load_kes}",
    "{line.per_km_kes}",
    "{line.amount_kes}",
  ]
}

// An adjustment has a load's columns, so that every sheet has the same. Its kind goes under Truck,
// its reason under Receipt and anything carried under Left.
fn portion_cells(portion: Portion, trucker_name: Str) -> List<Text> {
  adjustment = portion.adjustment.value
  var cells = List.filled(columns.size, Text(""))
  cells[0] = trucker_name
  cells[1] = adjustment.kind.name
  cells[2] = adjustment.ticket_serial else ""
  cells[3] = adjustment.reason
  if portion.carried_kes != 0 { cells[4] = "carried {portion.carried_kes}" }
  if adjustment.distance_m is some(distance_m) { cells[11] = "{distance_m}" }
  if adjustment.per_load_kes is some(per_load_kes) { cells[12] = "{per_load_kes}" }
  if adjustment.per_km_kes is some(per_km_kes) { cells[13] = "{per_km_kes}" }
  cells[columns.size - 1] = "{portion.settled_kes}"
  cells
}

fn summary_cells(label: Str, amount_kes: Kes, column: Int) -> List<Text> {
  var cells = List.filled(columns.size, Text(""))
  cells[0] = label
  cells[column] = "{amount_kes}"
  cells
}

fn download_sheet(engineer: Engineer, edit tx: Tx, id: Int) -> http.Response {
  sheet = show_sheet(engineer, edit tx, id)
  heading = sheet.heading.value

  var out = csv.Writer.for_people(',', columns.map(((_, kind)) => kind))
  out.write_row(columns.map(((title, _)) => title))
  for entry in sheet.items { out.write_row(entry.cells(heading.trucker_name)) }
  for portion in sheet.adjustments { out.write_row(portion_cells(portion, heading.trucker_name)) }

  out.write_row(summary_cells("Total", heading.total_kes, columns.size - 1))

  // This goes under Left, like what is carried, so that the last column still adds up.
  if heading.owing_kes is some(owing_kes) and owing_kes > 0 {
    out.write_row(summary_cells("Still owing", owing_kes, 4))
  }

  downloads.download("sheet-{id}.csv", out)
}
