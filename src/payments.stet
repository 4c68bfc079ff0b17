// The routes that preview a pay run, and make one by issuing truckers' payment sheets.
import error
import json { Json }
import sql { Row }
import time { Date }
import server/db { Tx }
import server/http { Created }
import server/row
import server/row_ids
import server/verbs { Verbs }
import ./access { Bearer, Engineer }
import ./api
import ./books
import ./papers
import ./rules/ledger { Portion }
import ./rules/payroll { Draft, Line }
import ./rules/units { Kes }

pub fn add_routes(edit router: http.Router<Bearer>) {
  router.query("GET /sheets/preview", preview_sheets)
  router.change("POST /sheets", issue_sheets)
}

// A sheet has an id once it is issued.
data SheetTotal is Json {
  id: Int?,
  trucker_id: Int,
  loads: Int,
  loads_kes: Kes,
  adjustments: List<Portion>,
  total_kes: Kes,
  owing_kes: Kes,
}

// An adjustment is never deleted, so a repeated reply may show its text.
SheetTotal is row_ids.Searchable { skip adjustments }

data PayRun is Json { items: List<SheetTotal>, loads_kes: Kes, total_kes: Kes }

fn SheetTotal.new(draft: Draft, id: Int? = none) -> SheetTotal {
  SheetTotal {
    id,
    trucker_id: draft.trucker_id,
    loads: draft.lines.size,
    loads_kes: draft.loads_kes(),
    adjustments: draft.portions,
    total_kes: draft.total_kes(),
    owing_kes: draft.owing_kes,
  }
}

fn PayRun.new(take items: List<SheetTotal>) -> PayRun {
  PayRun {
    loads_kes: items.sum(sheet => sheet.loads_kes),
    total_kes: items.sum(sheet => sheet.total_kes),
    items,
  }
}

data Cutoff is http.Query { through: Date }

fn preview_sheets(engineer: Engineer, edit tx: Tx, cutoff: Cutoff) -> PayRun {
  papers.check_no_repeats(engineer, edit tx)
  balances = books.open_balances(engineer, edit tx)
  drafts = payroll.drafts(books.fetch(engineer, edit tx), balances, cutoff.through)
  PayRun(drafts.map(draft => SheetTotal(draft)))
}

data NewPayRun is Json { through: Date, expected_total_kes: Kes?, expected_loads_kes: Kes? }

fn issue_sheets(engineer: Engineer, edit tx: Tx, new: NewPayRun) -> Created<PayRun> {
  // It drafts from the books and balances that it read, through the day that was asked for,
  claim before payroll.drafts(_, open, _) {
    last books.open_balances returned fetched and identical(fetched[..], open)
  }

  claim before payroll.drafts(current, _, through) {
    through == new.through and last books.fetch returned fetched and identical(fetched, current)
  }

  // and saves all of those drafts, and nothing else.
  claim before save(_, _, draft, through) {
    through == new.through and last payroll.drafts returned due and due.has(draft)
  }

  claim if succeeds {
    last payroll.drafts returned due and every owed in due { save(draft: owed) returned _ }
  }

  // It saves none unless they come to each figure that was expected.
  claim before save(_, _, _, _) {
    last payroll.drafts returned due
      and (new.expected_total_kes is none
        or new.expected_total_kes == due.sum(each => each.total_kes()))
      and (new.expected_loads_kes is none
        or new.expected_loads_kes == due.sum(each => each.loads_kes()))
  }

  papers.check_no_repeats(engineer, edit tx)
  balances = books.open_balances(engineer, edit tx)
  drafts = payroll.drafts(books.fetch(engineer, edit tx), balances, new.through)
  if drafts.is_empty() {
    fail error.conflict("no load or credit is payable", code: "nothing_due")
  }

  api.check_expected(drafts.sum(draft => draft.total_kes()), new.expected_total_kes)
  api.check_expected(drafts.sum(draft => draft.loads_kes()), new.expected_loads_kes)

  var issued = List<SheetTotal>()
  for draft in drafts {
    issued.push(SheetTotal(draft, save(engineer, edit tx, draft, new.through)))
  }

  Created(PayRun(issued))
}

data SavedLine is Row { sheet_id: Int, line: Line }

data SavedPortion is Row {
  sheet_id: Int,
  trucker_id: Int,
  adjustment_id: Int,
  settled_kes: Kes,
  carried_kes: Kes,
}

fn save(engineer: Engineer, edit tx: Tx, draft: Draft, through: Date) -> Int {
  name = row.required(
    tx.one<Text>("select name from {access.truckers(engineer)} where id = {draft.trucker_id}")
  )
  sheet_id = row.required(tx.execute_one<Int>("""
    insert into {access.sheets(engineer)}
      (trucker_id, trucker_name, through, loads, loads_kes, portions, total_kes, owing_kes,
        issued_by)
    values ({draft.trucker_id}, {name}, {through}, {draft.lines.size}, {draft.loads_kes()},
      {draft.portions.size}, {draft.total_kes()}, {draft.owing_kes}, {engineer.id.account_id})
    returning id
    """))

  _ = tx.insert_all(
    access.paid_loads(engineer),
    draft.lines.map(line => SavedLine { sheet_id, line }),
  )
  _ = tx.insert_all(
    access.portions(engineer),
    draft.portions.map(portion => SavedPortion {
      sheet_id,
      trucker_id: draft.trucker_id,
      adjustment_id: portion.adjustment.value.id,
      settled_kes: portion.settled_kes,
      carried_kes: portion.carried_kes,
    }),
  )
  sheet_id
}
