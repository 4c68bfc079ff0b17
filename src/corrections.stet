// The routes by which the engineer reprices loads that are already paid.
import error
import format { Flat }
import json { Json }
import sql { Row }
import time { Date }
import server/db { Tx }
import server/http { Created }
import server/row
import server/row_ids
import server/verbs { Verbs }
import ./access { Bearer, Engineer }
import ./adjustments
import ./api { Reason }
import ./books
import ./day_ranges { Days, DaysQuery }
import ./rules/ledger { Balance, Kind }
import ./rules/repricing { Correction, Held }
import ./rules/units { Kes }

pub fn add_routes(edit router: http.Router<Bearer>) {
  router.query("GET /corrections/preview", preview_corrections)
  router.change("POST /corrections", add_corrections)
}

// A correction as it would be listed, but for its id and reason.
data Proposed is Json { kind: Kind = :correction, correction: Flat<Correction>, open_kes: Kes }
data Preview is Json { items: List<Proposed>, total_kes: Kes, held: List<Held> }

fn preview_corrections(engineer: Engineer, edit tx: Tx, asked: DaysQuery) -> Preview {
  days = asked.checked()
  due = books.fetch_paid(engineer, edit tx).reprice(days.from, days.through)
  Preview {
    items: due.corrections.map(each => Proposed {
      open_kes: each.amount_kes,
      correction: Flat(each),
    }),
    total_kes: due.total_kes(),
    held: due.held,
  }
}

data NewCorrections { days: Days, reason: Reason, expected_total_kes: Kes? }
data SentCorrections is Json { from: Date, through: Date, reason: Reason, expected_total_kes: Kes? }

// The days are checked as the body is read, after each field. A `Flat<Days>` would change which of
// two faults is reported.
NewCorrections is StandIn {
  rejection = day_ranges.reversed

  fn from_stand_in(take sent: SentCorrections) -> NewCorrections? {
    days = try Days.between(sent.from, sent.through)
    NewCorrections { days, reason: sent.reason, expected_total_kes: sent.expected_total_kes }
  }

  fn stand_in(self) -> SentCorrections {
    SentCorrections {
      from: @days.from,
      through: @days.through,
      reason: @reason,
      expected_total_kes: @expected_total_kes,
    }
  }
}

NewCorrections is Json

data Corrected is Json { items: List<Balance>, total_kes: Kes, held: List<Held> }

// An adjustment is never deleted, so a repeated reply may show its text.
Corrected is row_ids.Searchable { skip items }

fn add_corrections(engineer: Engineer, edit tx: Tx, new: NewCorrections) -> Created<Corrected> {
  // It reprices the books that it read, for the days that were asked for,
  claim before repricing.PaidBooks.reprice(current, from, through) {
    from == new.days.from
      and through == new.days.through
      and last books.fetch_paid returned fetched
      and identical(fetched, current)
  }

  // and saves just those corrections, once.
  claim before save(_, _, corrections, _) {
    last repricing.PaidBooks.reprice returned repriced and repriced.corrections == corrections
  }

  claim if succeeds { save.calls.size == 1 }

  due = books.fetch_paid(engineer, edit tx).reprice(new.days.from, new.days.through)
  if due.corrections.is_empty() {
    fail error.conflict("no paid load needs correcting", code: "nothing_due")
  }

  api.check_expected(due.total_kes(), new.expected_total_kes)
  items = save(engineer, edit tx, due.corrections, new.reason)
  Created(Corrected { items, total_kes: due.total_kes(), held: due.held })
}

data SavedCorrection is Row {
  kind: Kind = :correction,
  correction: Correction,
  reason: Text,
  made_by: Int,
}

fn save(engineer: Engineer, edit tx: Tx, corrections: [Correction], reason: Str) -> List<Balance> {
  saved = access.adjustments(engineer)
  last_id = row.required(tx.one<Int>("select coalesce(max(id), 0) from {saved}"))
  made_by = engineer.id.account_id
  _ = tx.insert_all(saved, corrections.map(correction => SavedCorrection {
    correction,
    reason,
    made_by,
  }))

  // A transaction doesn't see what others add meanwhile, so these rows are just its own.
  tx.all<Balance>("select * from {adjustments.records(engineer)} where id > {last_id} order by id")
}
