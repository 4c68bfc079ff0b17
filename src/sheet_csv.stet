// Prints an issued sheet as CSV.
import csv
import server/http
import server/sheets as downloads
import ./rules/ledger { Portion }
import ./rules/travel
import ./rules/units { Kes }
import ./sheets { Entry, Sheet }

// Every row has these columns, in this order. Without :words, a spreadsheet would turn text such as
// 0042 or 3-12 into a number or a date.
table Column | title: Str     | format: csv.ColumnFormat {
  trucker    | "Trucker"      | :words
  truck      | "Truck"        | :words
  ticket     | "Ticket"       | :words
  receipt    | "Receipt"      | :words
  left       | "Left"         | :general
  tipped     | "Tipped"       | :general
  stretch    | "Stretch"      | :words
  chainage   | "Chainage m"   | :general
  volume     | "Volume m3"    | :general
  loaded_at  | "Loaded at"    | :words
  paid_from  | "Paid from"    | :words
  distance   | "Distance m"   | :general
  per_load   | "KES per load" | :general
  per_km     | "KES per km"   | :general
  amount     | "Amount KES"   | :general
}

fn load_cell(column: Column, entry: Entry, trucker_name: Str) -> Text {
  line = entry.line.value
  match column {
    :trucker => trucker_name
    :truck => line.plate
    :ticket => entry.ticket_serial
    :receipt => entry.receipt_serial
    :left => travel.local_text(entry.left_at)
    :tipped => travel.local_text(entry.tipped_at)
    :stretch => line.stretch
    :chainage => "{line.chainage_m}"
    :volume => "{line.volume_m3}"
    :loaded_at => line.loaded_at_pit
    :paid_from => line.paid_from_pit
    :distance => "{line.distance_m}"
    :per_load => "{line.per_load_kes}"
    :per_km => "{line.per_km_kes}"
    :amount => "{line.amount_kes}"
  }
}

// An adjustment borrows a load's columns, so that every sheet has the same.
fn adjustment_cell(column: Column, portion: Portion, trucker_name: Str) -> Text {
  adjustment = portion.adjustment.value
  match column {
    :trucker => trucker_name
    :truck => adjustment.kind.name
    :ticket => adjustment.ticket_serial else ""
    :receipt => adjustment.reason
    :left => if portion.carried_kes != 0 { "carried {portion.carried_kes}" } else { "" }
    :tipped | :stretch | :chainage | :volume | :loaded_at | :paid_from => ""
    :distance => figure_or_blank(adjustment.distance_m)
    :per_load => figure_or_blank(adjustment.per_load_kes)
    :per_km => figure_or_blank(adjustment.per_km_kes)
    :amount => "{portion.settled_kes}"
  }
}

fn figure_or_blank<T: Shown>(figure: T?) -> Text {
  if figure is some(known) { "{known}" } else { "" }
}

fn summary_cell(column: Column, label: Str, amount_kes: Kes, under: Column) -> Text {
  if column == under { "{amount_kes}" } else if column is :trucker { label } else { "" }
}

fn add_row(edit out: csv.Writer, cell: fn(Column) -> Text) { out.write_row(Column.all.map(cell)) }

pub fn download(sheet: Sheet) -> http.Response {
  heading = sheet.heading.value
  var out = csv.Writer.for_people(',', Column.all.map(column => column.format))
  add_row(edit out, column => column.title)
  for entry in sheet.items {
    add_row(edit out, column => load_cell(column, entry, heading.trucker_name))
  }

  for portion in sheet.adjustments {
    add_row(edit out, column => adjustment_cell(column, portion, heading.trucker_name))
  }

  add_row(edit out, column => summary_cell(column, "Total", heading.total_kes, under: :amount))

  // This goes under Left, like what is carried, so that the amounts still add up to the total.
  if heading.owing_kes is some(owing_kes) and owing_kes > 0 {
    add_row(edit out, column => summary_cell(column, "Still owing", owing_kes, under: :left))
  }

  downloads.download("sheet-{heading.id}.csv", out)
}
