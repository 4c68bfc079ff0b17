// The routes that tell the engineer what is missing.
import server/db { Tx }
import server/http
import server/verbs { Verbs }
import ./access { Bearer, Engineer }
import ./api { Report }
import ./books
import ./day_ranges { DaysFilter }
import ./rules/shortfalls { Progress }
import ./rules/unpaired { UnpairedReceipt, UnpairedTicket }

pub fn add_routes(edit router: http.Router<Bearer>) {
  router.query("GET /reports/never-arrived", never_arrived)
  router.query("GET /reports/unpaired-receipts", unpaired_receipts)
  router.query("GET /reports/gravel-needed", gravel_needed)
}

fn never_arrived(engineer: Engineer, edit tx: Tx, asked: DaysFilter) -> Report<UnpairedTicket> {
  days = asked.checked()
  (current, now) = (books.fetch(engineer, edit tx), Clock.now())
  items = current.settle().unpaired_tickets.filter(left => {
    days.include(left.ticket.left_at) and shortfalls.is_overdue(left.ticket, current.terms, now)
  })

  Report { items }
}

fn unpaired_receipts(
  engineer: Engineer,
  edit tx: Tx,
  asked: DaysFilter,
) -> Report<UnpairedReceipt> {
  days = asked.checked()
  settled = books.fetch(engineer, edit tx).settle()
  Report { items: settled.unpaired_receipts.filter(left => days.include(left.receipt.tipped_at)) }
}

fn gravel_needed(engineer: Engineer, edit tx: Tx) -> Report<Progress> {
  current = books.fetch(engineer, edit tx)
  settled = current.settle()
  stretches = current.terms.stretches.map(stretch => shortfalls.progress(stretch, current, settled))
  Report { items: stretches.filter(stretch => stretch.needed_m3 > 0) }
}
