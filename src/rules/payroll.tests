import ./haul { Sources }
import ./pairing { Papers }
import ./pay { Rate, Stretch, Terms }
import ./samples { february, kambi, mto, receipt, ticket, trucks }
import ./settlement { Paid }

// Each load at the 18th kilometre earns 755 shillings.
fn books_with(papers: Papers) -> Books {
  terms = Terms {
    sources: Sources { pits: [kambi(), mto()], closures: [], authorizations: [] },
    stretches: [Stretch { id: 1, name: "Soko", from_m: 17_000, to_m: 19_000, ordered_m3: 30 }],
    rates: [Rate { first_day: february(1), per_load_kes: 500, per_km_kes: 85 }],
  }

  Books { terms, trucks: trucks(), papers, paid: Paid {} }
}

test "each owner's sheet has their payable loads that were tipped by the day" {
  books = books_with(Papers {
    tickets: [
      ticket(1, 0),
      ticket(2, 0, "KDA 123B"),
      ticket(3, 0, "KDA 124B"),
      ticket(4, 200),
      ticket(5, 920),
    ],
    receipts: [
      receipt(1, 40),
      receipt(2, 41, "KDA 123B"),
      receipt(3, 42, "KDA 124B"),
      receipt(4, 240, chainage_m: 16_000),  // No stretch is there.
      receipt(5, 960),                      // This is midnight.
    ],
  })

  expect drafts(books, february(7)).is_empty()
  expect drafts(books, february(8)).map(draft => (draft.trucker_id, draft.total_kes()))
    == [(1, 1510), (2, 755)]
  expect drafts(books, february(9)).map(draft => draft.lines.size) == [2, 2]
}

// Changes the books as issuing the sheets does, and returns their lines.
fn issue(edit books: Books, through: Date) -> List<Line> {
  lines = drafts(books, through).flat_map(draft => draft.lines)
  for line in lines {
    trip = line.trip.value
    books.papers.tickets.retain(paper => paper.id != trip.ticket_id)
    books.papers.receipts.retain(paper => paper.id != trip.receipt_id)
    books.paid.trips.push(trip)
    books.paid.volumes.get_or_insert(line.stretch_id, 0) += line.volume_m3
  }

  lines
}

type TruckChoice = Int where 0 <= it <= 2
type Slot = Int where 0 <= it <= 20
data Journey { truck: TruckChoice, leaves: Slot, takes: Slot, misses_stretch: Bool }

// The journeys are spread around midnight, and often overlap or overfill the order.
test "paying day by day pays the same loads as paying once, and never pays again" (
  journeys: List<Journey>,
) {
  var papers = Papers { tickets: [], receipts: [] }
  for id, journey in journeys {
    (plate, left) = (trucks()[journey.truck].plate, 600 + journey.leaves * 30)
    chainage_m = if journey.misses_stretch { 16_000 } else { 18_000 }
    papers.tickets.push(ticket(id, left, plate))
    papers.receipts.push(receipt(id, left + journey.takes * 10, plate, chainage_m))
  }

  var at_once = books_with(papers), by_day = books_with(papers)
  together = issue(edit at_once, february(9))
  first = issue(edit by_day, february(8))
  apart = first + issue(edit by_day, february(9))
  expect apart.sorted_by(line => line.trip.value.ticket_id)
    == together.sorted_by(line => line.trip.value.ticket_id)
  expect drafts(by_day, february(9)).is_empty()
}
