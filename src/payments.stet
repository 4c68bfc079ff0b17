// The routes that preview, issue and show truckers' payment sheets.
import csv
import error
import format { Flat }
import json { Json }
import sql { Row }
import time { Date }
import server/db { Page, Tx }
import server/http { Created }
import server/row
import server/row_ids
import server/sheets
import server/verbs { Verbs }
import ./access { Bearer, Engineer }
import ./api { Paging }
import ./books
import ./papers
import ./rules/ledger { Portion }
import ./rules/payroll { Draft, Line }
import ./rules/travel
import ./rules/units { Kes }

pub fn add_routes(edit router: http.Router<Bearer>) {
  router.query("GET /sheets/preview", preview_sheets)
  router.change("POST /sheets", issue_sheets)
  router.read("GET /sheets", list_sheets)
  router.query("GET /sheets/:id", show_sheet)
  router.query("GET /sheets/:id/csv", download_sheet)
}

// ## Issuing

// A sheet has an id once it is issued.
data SheetTotal is Json {
  id: Int?,
  trucker_id: Int,
  loads: Int,
  loads_kes: Kes,
  adjustments: List<Portion>,
  total_kes: Kes,
  owing_kes: Kes,
}

// An adjustment is never deleted, so a repeated reply may show its text.
SheetTotal is row_ids.Searchable { skip adjustments }

data PayRun is Json { items: List<SheetTotal>, loads_kes: Kes, total_kes: Kes }

fn SheetTotal.new(draft: Draft, id: Int? = none) -> SheetTotal {
  SheetTotal {
    id,
    trucker_id: draft.trucker_id,
    loads: draft.lines.size,
    loads_kes: draft.loads_kes(),
    adjustments: draft.portions,
    total_kes: draft.total_kes(),
    owing_kes: draft.owing_kes,
  }
}

fn PayRun.new(take items: List<SheetTotal>) -> PayRun {
  PayRun {
    loads_kes: items.sum(sheet => sheet.loads_kes),
    total_kes: items.sum(sheet => sheet.total_kes),
    items,
  }
}

data Cutoff is http.Query { through: Date }

fn preview_sheets(engineer: Engineer, edit tx: Tx, cutoff: Cutoff) -> PayRun {
  papers.check_no_repeats(engineer, edit tx)
  balances = books.open_balances(engineer, edit tx)
  drafts = payroll.drafts(books.fetch(engineer, edit tx), balances, cutoff.through)
  PayRun(drafts.map(draft => SheetTotal(draft)))
}

data NewPayRun is Json { through: Date, expected_total_kes: Kes?, expected_loads_kes: Kes? }

fn issue_sheets(engineer: Engineer, edit tx: Tx, new: NewPayRun) -> Created<PayRun> {
  // It drafts from the books and balances that it read, through the day that was asked for,
  claim before payroll.drafts(_, open, _) {
    last books.open_balances returned fetched and identical(fetched[..], open)
  }

  claim before payroll.drafts(current, _, through) {
    through == new.through and last books.fetch returned fetched and identical(fetched, current)
  }

  // and saves all of those drafts, and nothing else.
  claim before save(_, _, draft, through) {
    through == new.through and last payroll.drafts returned due and due.has(draft)
  }

  claim if succeeds {
    last payroll.drafts returned due and every owed in due { save(draft: owed) returned _ }
  }

  // It saves none unless they come to each figure that was expected.
  claim before save(_, _, _, _) {
    last payroll.drafts returned due
      and (new.expected_total_kes is none
        or new.expected_total_kes == due.sum(each => each.total_kes()))
      and (new.expected_loads_kes is none
        or new.expected_loads_kes == due.sum(each => each.loads_kes()))
  }

  papers.check_no_repeats(engineer, edit tx)
  balances = books.open_balances(engineer, edit tx)
  drafts = payroll.drafts(books.fetch(engineer, edit tx), balances, new.through)
  if drafts.is_empty() {
    fail error.conflict("no load or credit is payable", code: "nothing_due")
  }

  api.check_total(drafts.sum(draft => draft.total_kes()), new.expected_total_kes)
  api.check_total(drafts.sum(draft => draft.loads_kes()), new.expected_loads_kes)

  var issued = List<SheetTotal>()
  for draft in drafts {
    issued.push(SheetTotal(draft, save(engineer, edit tx, draft, new.through)))
  }

  Created(PayRun(issued))
}

data PaidLoad is Row { sheet_id: Int, line: Line }

data SavedPortion is Row {
  sheet_id: Int,
  trucker_id: Int,
  adjustment_id: Int,
  settled_kes: Kes,
  carried_kes: Kes,
}

fn save(engineer: Engineer, edit tx: Tx, draft: Draft, through: Date) -> Int {
  name = row.required(
    tx.one<Text>("select name from {access.truckers(engineer)} where id = {draft.trucker_id}")
  )
  sheet_id = row.required(tx.execute_one<Int>("""
    insert into {access.sheets(engineer)}
      (trucker_id, trucker_name, through, loads, loads_kes, portions, total_kes, owing_kes,
        issued_by)
    values ({draft.trucker_id}, {name}, {through}, {draft.lines.size}, {draft.loads_kes()},
      {draft.portions.size}, {draft.total_kes()}, {draft.owing_kes}, {engineer.id.account_id})
    returning id
    """))

  _ = tx.insert_all(
    access.paid_loads(engineer),
    draft.lines.map(line => PaidLoad { sheet_id, line }),
  )
  _ = tx.insert_all(
    access.portions(engineer),
    draft.portions.map(portion => SavedPortion {
      sheet_id,
      trucker_id: draft.trucker_id,
      adjustment_id: portion.adjustment.value.id,
      settled_kes: portion.settled_kes,
      carried_kes: portion.carried_kes,
    }),
  )
  sheet_id
}

// ## Showing

data Heading is Json, Row {
  id: Int,
  trucker_id: Int,
  trucker_name: Text,
  through: Date,
  loads_kes: Kes,
  total_kes: Kes,
  owing_kes: Kes?,  // A sheet that an older build issued has none.
  issued_by: Int,
  issued_at: Moment,
}

data Filter is http.Query { trucker_id: Int? }

fn list_sheets(engineer: Engineer, filter: Filter, paging: Paging) -> Page<Heading> {
  var rows = access.sheets(engineer)
  if filter.trucker_id is some(trucker_id) { rows = rows.where("trucker_id = {trucker_id}") }
  db.page<Heading>(rows, "id desc", paging.page())
}

// A line, with what a trucker needs to check it against their own copies of the papers.
data Entry is Json, Row {
  ticket_serial: Text,
  receipt_serial: Text,
  left_at: Moment,
  tipped_at: Moment,
  line: Flat<Line>,
}

data Sheet is Json { heading: Flat<Heading>, items: List<Entry>, adjustments: List<Portion> }

// This only reads rows that the database keeps final, so a sheet always shows the same.
fn show_sheet(engineer: Engineer, edit tx: Tx, id: Int) -> Sheet {
  heading = error.found(tx.find<Heading>(access.sheets(engineer), id))
  items = tx.all<Entry>("""
    select paid_load.*, ticket.serial as ticket_serial, receipt.serial as receipt_serial,
      ticket.left_at, receipt.tipped_at
    from {access.paid_loads(engineer)}
    join {access.tickets(engineer)} on ticket.id = paid_load.ticket_id
    join {access.receipts(engineer)} on receipt.id = paid_load.receipt_id
    where paid_load.sheet_id = {id}
    order by receipt.tipped_at, receipt.id
    """)
  adjustments = tx.all<Portion>("""
    select adjustment.*, settled_kes, carried_kes from {access.portions(engineer)}
    join {access.adjustments(engineer)} on adjustment.id = adjustment_id
    where sheet_id = {id} order by adjustment.id
    """)

  Sheet { heading: Flat(heading), items, adjustments }
}

// ## Printing

// Without :words, a spreadsheet would turn text such as 0042 or 3-12 into a number or a date.
const columns: List<(Text, csv.ColumnFormat)> = [
  ("Trucker", :words),
  ("Truck", :words),
  ("Ticket", :words),
  ("Receipt", :words),
  ("Left", :general),
  ("Tipped", :general),
  ("Stretch", :words),
  ("Chainage m", :general),
  ("Volume m3", :general),
  ("Loaded at", :words),
  ("Paid from", :words),
  ("Distance m", :general),
  ("KES per load", :general),
  ("KES per km", :general),
  ("Amount KES", :general),
]

fn Entry.cells(self, trucker_name: Str) -> List<Text> {
  line = @line.value
  [
    trucker_name,
    line.plate,
    @ticket_serial,
    @receipt_serial,
    travel.local_text(@left_at),
    travel.local_text(@tipped_at),
    line.stretch,
    "{line.chainage_m}",
    "{line.volume_m3}",
    line.loaded_at_pit,
    line.paid_from_pit,
    "{line.distance_m}",
    "{line.per_load_kes}",
    "{line.per_km_kes}",
    "{line.amount_kes}",
  ]
}

// An adjustment has a load's columns, so that every sheet has the same. Its kind goes under Truck,
// its reason under Receipt and anything carried under Left.
fn portion_cells(portion: Portion, trucker_name: Str) -> List<Text> {
  adjustment = portion.adjustment.value
  var cells = List.filled(columns.size, Text(""))
  cells[0] = trucker_name
  cells[1] = adjustment.kind.name
  cells[2] = adjustment.ticket_serial else ""
  cells[3] = adjustment.reason
  if portion.carried_kes != 0 { cells[4] = "carried {portion.carried_kes}" }
  if adjustment.distance_m is some(distance_m) { cells[11] = "{distance_m}" }
  if adjustment.per_load_kes is some(per_load_kes) { cells[12] = "{per_load_kes}" }
  if adjustment.per_km_kes is some(per_km_kes) { cells[13] = "{per_km_kes}" }
  cells[columns.size - 1] = "{portion.settled_kes}"
  cells
}

fn summary_cells(label: Str, amount_kes: Kes, column: Int) -> List<Text> {
  var cells = List.filled(columns.size, Text(""))
  cells[0] = label
  cells[column] = "{amount_kes}"
  cells
}

fn download_sheet(engineer: Engineer, edit tx: Tx, id: Int) -> http.Response {
  sheet = show_sheet(engineer, edit tx, id)
  heading = sheet.heading.value

  var out = csv.Writer.for_people(',', columns.map(((_, kind)) => kind))
  out.write_row(columns.map(((title, _)) => title))
  for entry in sheet.items { out.write_row(entry.cells(heading.trucker_name)) }
  for portion in sheet.adjustments { out.write_row(portion_cells(portion, heading.trucker_name)) }

  out.write_row(summary_cells("Total", heading.total_kes, columns.size - 1))

  // This goes under Left, like what is carried, so that the last column still adds up.
  if heading.owing_kes is some(owing_kes) and owing_kes > 0 {
    out.write_row(summary_cells("Still owing", owing_kes, 4))
  }

  sheets.download("sheet-{id}.csv", out)
}
