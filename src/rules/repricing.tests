import ./haul { Closure, Sources }
import ./ownership { Sale }
import ./pay { Rate }
import ./samples { february, kambi, minute, trucks }

// The second trucker's load from Kambi, which is worth 2,200 shillings.
fn paid_load(ticket_id: Int, at: Int = 0) -> PaidLoad {
  PaidLoad {
    ticket_id,
    ticket_serial: "T{ticket_id}",
    pit_id: 1,
    left_at: minute(at),
    truck_id: 3,
    stretch_id: 1,
    chainage_m: 18_000,
  }
}

// Each load's line gave the second trucker 2,000. There are no stretches, as orders play no part.
fn books_with(loads: [PaidLoad]) -> PaidBooks {
  terms = Terms {
    sources: Sources { pits: [kambi()], closures: [], authorizations: [] },
    stretches: [],
    rates: [Rate { first_day: february(1), per_load_kes: 500, per_km_kes: 85 }],
  }

  shares = loads.map(load => Share { ticket_id: load.ticket_id, trucker_id: 2, amount_kes: 2000 })
  PaidBooks { terms, trucks: trucks(), loads, shares }
}

// The ticket, trucker and amount of each correction for the 8th.
fn PaidBooks.due(self) -> List<(Int, Int, Kes)> {
  @reprice(february(8), february(8)).corrections
    .map(each => (each.ticket_id, each.trucker_id, each.amount_kes))
}

test "corrections cover the loads that left on those days in Kenya, in order of ticket" {
  (first, last) = (-8 * 60, 16 * 60 - 1)
  loads = [paid_load(4, first - 1), paid_load(3, first), paid_load(2, last), paid_load(1, last + 1)]
  expect books_with(loads).due() == [(2, 2, 200), (3, 2, 200)]
}

test "the day's owner is made up to the load's worth, and anyone else down to nothing" {
  var books = books_with([paid_load(1)])
  books.terms.sales = [Sale { truck_id: 3, trucker_id: 1, owned_from: february(8) }]
  for (trucker_id, amount_kes) in [(3, 50), (2, 100), (4, 70), (4, -70)] {
    books.shares.push(Share { ticket_id: 1, trucker_id, amount_kes: Kes(1) * amount_kes })
  }

  expect books.due() == [(1, 1, 2200), (1, 2, -2100), (1, 3, -50)]
}

test "a load with no rate or no pit gets no correction, even if its truck was sold" {
  var books = books_with([paid_load(1)])
  books.terms.sales = [Sale { truck_id: 3, trucker_id: 1, owned_from: february(8) }]
  books.terms.rates = []
  expect books.reprice(february(8), february(8))
    == Repricing { held: [Held { ticket_id: 1, held_for: :no_rate }] }

  books.terms.sources.closures = [
    Closure { id: 1, pit_id: 1, first_day: february(8), last_day: none },
  ]
  expect books.reprice(february(8), february(8))
    == Repricing { held: [Held { ticket_id: 1, held_for: :pit_not_authorized }] }
}
