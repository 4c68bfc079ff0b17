// The routes for the loads that aren't paid yet.
import json { Json }
import server/db { Tx }
import server/http
import server/verbs { Verbs }
import ./access { Bearer, Engineer }
import ./api { Report }
import ./books
import ./day_ranges { DaysFilter }
import ./fleet { TruckView }
import ./rules/pay { Hold, JudgedLoad, Payment, Terms }
import ./rules/travel { PairedBy, Receipt, Ticket }

pub fn add_routes(edit router: http.Router<Bearer>) { router.query("GET /loads", list_loads) }

type Status = payable | held

data LoadView is Json {
  status: Status,
  ticket: Ticket,
  receipt: Receipt,
  truck: TruckView,
  paired_by: PairedBy,
  payment: Payment? = none,
  held_for: Hold? = none,
}

fn view(judged: JudgedLoad, terms: Terms) -> LoadView {
  load = judged.load
  shown = LoadView {
    status: :payable,
    ticket: load.ticket,
    receipt: load.receipt,
    truck: TruckView(load.truck, terms.payee(load)),
    paired_by: load.paired_by,
  }

  match judged.verdict {
    :payable(payment) => LoadView { ..shown, payment }
    :held(hold) => LoadView { ..shown, status: :held, held_for: hold }
  }
}

data Filter is http.Query { status: Status?, trucker_id: Int? }

fn Filter.matches(self, load: LoadView) -> Bool {
  (@status is none or @status == load.status)
    and (@trucker_id is none or @trucker_id == load.truck.trucker_id)
}

fn list_loads(
  engineer: Engineer,
  edit tx: Tx,
  asked: DaysFilter,
  filter: Filter,
) -> Report<LoadView> {
  days = asked.checked()
  current = books.fetch(engineer, edit tx)
  var items = current.settle().loads.map(judged => view(judged, current.terms))
  items.retain(load => days.include(load.receipt.tipped_at) and filter.matches(load))
  Report { items }
}
