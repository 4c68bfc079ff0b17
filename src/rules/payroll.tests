import ./haul { Sources }
import ./paperwork { HandPair, Papers }
import ./pay { Rate, Stretch, Terms }
import ./samples { balance, february, kambi, mto, receipt, ticket, trucks }
import ./settlement { Paid, Settlement }
import ./travel { Load, Receipt, Ticket }

// Each load at the 18th kilometre earns 755 shillings.
fn books_with(papers: Papers) -> Books {
  terms = Terms {
    sources: Sources { pits: [kambi(), mto()], closures: [], authorizations: [] },
    stretches: [Stretch { id: 1, name: "Soko", from_m: 17_000, to_m: 19_000, ordered_m3: 30 }],
    rates: [Rate { first_day: february(1), per_load_kes: 500, per_km_kes: 85 }],
  }

  Books { terms, trucks: trucks(), papers, paid: Paid {} }
}

test "each owner's sheet has their payable loads that were tipped by the day" {
  books = books_with(Papers {
    tickets: [
      ticket(1, 0),
      ticket(2, 0, "KDA 123B"),
      ticket(3, 0, "KDA 124B"),
      ticket(4, 200),
      ticket(5, 920),
    ],
    receipts: [
      receipt(1, 40),
      receipt(2, 41, "KDA 123B"),
      receipt(3, 42, "KDA 124B"),
      receipt(4, 240, chainage_m: 16_000),  // No stretch is there.
      receipt(5, 960),                      // This is midnight.
    ],
  })

  expect drafts(books, [], february(7)).is_empty()
  expect drafts(books, [], february(8)).map(draft => (draft.trucker_id, draft.total_kes()))
    == [(1, 1510), (2, 755)]
  expect drafts(books, [], february(9)).map(draft => draft.lines.size) == [2, 2]
}

test "a load or a credit makes a sheet, and debts alone don't" {
  books = books_with(Papers { tickets: [ticket(1, 0)], receipts: [receipt(1, 40)] })
  balances = [balance(1, -800, 2), balance(2, -5, 3), balance(3, 30, 4), balance(4, 10, 1)]
  expect drafts(books, balances, february(8)).map(draft => (draft.trucker_id, draft.total_kes()))
    == [(1, 10), (2, 0), (4, 30)]
}

test "each sheet has what its own trucker would still owe, however far it reaches" {
  books = books_with(Papers { tickets: [ticket(1, 0)], receipts: [receipt(1, 40)] })
  var balances: List<Balance> = [
    balance(1, -20, 1),
    balance(2, -800, 2),
    balance(3, -5, 3),
    balance(4, -7, 2),
    balance(5, 30, 1),
    balance(6, -100, 1),
  ]
  balances[5].adjustment.value.day = february(9)

  // The first trucker is paid, though their last debt waits for its day.
  expect drafts(books, balances, february(8)).map(draft => (draft.total_kes(), draft.owing_kes))
    == [(10, 100), (0, 52)]
  expect drafts(books, balances, february(9)).map(draft => (draft.total_kes(), draft.owing_kes))
    == [(0, 90), (0, 52)]
}

// Changes the books as issuing the sheets does, and returns their lines.
fn issue(edit books: Books, through: Date) -> List<Line> {
  lines = drafts(books, [], through).flat_map(draft => draft.lines)
  for line in lines {
    trip = line.trip.value
    books.papers.tickets.retain(paper => paper.id != trip.ticket_id)
    books.papers.receipts.retain(paper => paper.id != trip.receipt_id)
    books.paid.trips.push(trip)
    books.paid.volumes.get_or_insert(line.stretch_id, 0) += line.volume_m3
  }

  lines
}

type TruckChoice = Int where 0 <= it <= 2
type Slot = Int where 0 <= it <= 20
data Journey { truck: TruckChoice, leaves: Slot, takes: Slot, misses_stretch: Bool }

// The journeys are spread around midnight, and often overlap or overfill the order.
test "paying day by day pays the same loads as paying once, and never pays again" (
  journeys: List<Journey>,
) {
  var papers = Papers { tickets: [], receipts: [] }
  for id, journey in journeys {
    (plate, left) = (trucks()[journey.truck].plate, 600 + journey.leaves * 30)
    chainage_m = if journey.misses_stretch { 16_000 } else { 18_000 }
    papers.tickets.push(ticket(id, left, plate))
    papers.receipts.push(receipt(id, left + journey.takes * 10, plate, chainage_m))
  }

  var at_once = books_with(papers), by_day = books_with(papers)
  together = issue(edit at_once, february(9))
  first = issue(edit by_day, february(8))
  apart = first + issue(edit by_day, february(9))
  expect apart.sorted_by(line => line.trip.value.ticket_id)
    == together.sorted_by(line => line.trip.value.ticket_id)
  expect drafts(by_day, [], february(9)).is_empty()
}

// ## Hand pairs that block other papers

// The third truck's plate, a slip for it, the first truck's, and a slip that fits two trucks.
const written_plates: List<Text> = ["KCS 905M", "KCS 906M", "KDA 123B", "KDA 127B"]
type PlateChoice = Int where 0 <= it <= 3
type Copies = Int where 0 <= it <= 7
data Written { plate: PlateChoice, slot: Slot, copies: Copies }

// If it has a `hand_pair`, its first ticket and receipt are paired by hand for that truck.
data Trail { ticket: Written, receipt: Written, is_near: Bool, hand_pair: TruckChoice? }

fn books_of(trails: [Trail]) -> Books {
  var papers = Papers { tickets: [], receipts: [] }
  for Trail { ticket: left, receipt: tipped, is_near, hand_pair } in trails {
    (ticket_id, receipt_id) = (papers.tickets.size, papers.receipts.size)
    for n in 0..left.copies {
      papers.tickets.push(ticket(ticket_id + n, left.slot * 20, written_plates[left.plate]))
    }

    (at, plate) = (left.slot * 20 + tipped.slot * 10 - 5, written_plates[tipped.plate])
    for n in 0..tipped.copies {
      papers.receipts.push(receipt(receipt_id + n, at, plate, if is_near { 0 } else { 18_000 }))
    }

    if hand_pair is some(truck) and left.copies > 0 and tipped.copies > 0 {
      papers.hand_pairs.push(HandPair { ticket_id, receipt_id, truck_id: truck + 1 })
    }
  }

  var books = books_with(papers)
  books.terms.stretches[0].from_m = 0
  books.terms.stretches[0].ordered_m3 = 1_000_000
  books
}

// The ids of each ticket and receipt that this hand pair blocks, by trying them all.
fn blocked_slowly(by_hand: Load, papers: Papers, settled: Settlement) -> List<(Int, Int)> {
  // If both clerks wrote the slip, a plausible time apart, it was another truck.
  var strange_tickets = Set<Int>(), strange_receipts = Set<Int>()
  for left in papers.tickets.filter(paper => paper.plate == "KCS 906M") {
    for tipped in papers.receipts.filter(paper => paper.plate == "KCS 906M") {
      is_ruled =
        papers.hand_pairs.any(pair => pair.ticket_id == left.id or pair.receipt_id == tipped.id)
      if not is_ruled and travel.is_plausible(left, kambi(), tipped) {
        strange_tickets.add(left.id)
        strange_receipts.add(tipped.id)
      }
    }
  }

  (own, plate) = (by_hand.trip(), by_hand.truck.plate)
  spellings: List<Text> = if plate == "KCS 905M" { [plate, "KCS 906M"] } else { [plate] }
  var blocked = List<(Int, Int)>()
  for left in settled.unpaired_tickets.map(unpaired => unpaired.ticket) {
    for tipped in settled.unpaired_receipts.map(unpaired => unpaired.receipt) {
      if strange_tickets.has(left.id) or strange_receipts.has(tipped.id) { continue }
      if not spellings.has(left.plate) or not spellings.has(tipped.plate) { continue }
      if left.plate != plate and tipped.plate != plate { continue }
      if not travel.is_plausible(left, kambi(), tipped) { continue }

      other = Load { ..by_hand, ticket: left, receipt: tipped }.trip()
      if other.starts_at <= own.ends_at and own.starts_at <= other.ends_at {
        blocked.push((left.id, tipped.id))
      }
    }
  }

  blocked
}

test "a load is paid unless it's a hand pair that blocks two other papers" (trails: List<Trail>) {
  books = books_of(trails)
  settled = books.settle()
  paid = drafts(books, [], february(9)).flat_map(draft => draft.lines)
  for load in settled.loads.map(judged => judged.load) {
    is_blocking =
      load.paired_by is :engineer and not blocked_slowly(load, books.papers, settled).is_empty()
    expect paid.any(line => line.trip.value == load.trip()) == not is_blocking
  }
}

test "a hand pair names just the papers that it blocks, and they are reported as overlapping" (
  trails: List<Trail>,
) {
  books = books_of(trails)
  settled = books.settle()
  for load in settled.loads.map(judged => judged.load).filter(load => load.paired_by is :engineer) {
    blocked = blocked_slowly(load, books.papers, settled)
    (tickets, receipts) = (Set.of(blocked.map(ids => ids.0)), Set.of(blocked.map(ids => ids.1)))
    expect Set.of(load.blocked.map(trip => trip.ticket_id)) == tickets
    expect Set.of(load.blocked.map(trip => trip.receipt_id)) == receipts
    for left in settled.unpaired_tickets {
      if tickets.has(left.ticket.id) { expect left.reason == :overlapping_trip }
    }

    for left in settled.unpaired_receipts {
      if receipts.has(left.receipt.id) { expect left.reason == :overlapping_trip }
    }
  }
}

test "a hand pair is held for what it blocks, ahead of any other reason" {
  // Nothing is ordered at the 16th kilometre.
  papers = Papers {
    tickets: [ticket(1, 0), ticket(2, 200)],
    receipts: [receipt(1, 400, chainage_m: 16_000), receipt(2, 240)],
    hand_pairs: [HandPair { ticket_id: 1, receipt_id: 1, truck_id: 3 }],
  }

  expect books_with(papers).settle().loads.map(judged => judged.verdict)
    == [:held(:blocks_other_loads)]
}
