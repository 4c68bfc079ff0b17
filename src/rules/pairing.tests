import tasks
import ./paperwork { HandPair }
import ./samples { kambi, minute, receipt, ticket, trucks }
import ./travel { Receipt, Ticket }
import ./trips { Trip }
import ./unpaired { WhyUnpaired }

fn paired(tickets: [Ticket], receipts: [Receipt], hand_pairs: [HandPair] = []) -> Pairing {
  var logbook = Logbook()
  pair(edit logbook, Papers { tickets, receipts, hand_pairs }, trucks(), [kambi()])
}

fn Pairing.ids(self) -> List<(Int, Int)> {
  @loads.map(load => (load.ticket.id, load.receipt.id)).sorted()
}

fn Pairing.tickets_left(self) -> List<(Int, WhyUnpaired)> {
  @unpaired_tickets.map(left => (left.ticket.id, left.reason))
}

fn Pairing.receipts_left(self) -> List<(Int, WhyUnpaired)> {
  @unpaired_receipts.map(left => (left.receipt.id, left.reason))
}

test "each truck's papers pair up, even if one truck overtakes another" {
  pairing = paired(
    [ticket(1, 90), ticket(2, 5, "KDA 123B"), ticket(3, 0)],
    [receipt(1, 130), receipt(2, 50), receipt(3, 40, "kda123b")],
  )
  expect pairing.ids() == [(1, 1), (2, 3), (3, 2)]
  expect pairing.loads.sorted_by(load => load.ticket.id).map(load => load.truck.id) == [3, 1, 3]
}

test "if a truck left twice and tipped once, the first load never arrived" {
  (left_again, tipped) = each((60, 100), (25, 50))
  pairing = paired([ticket(1, 0), ticket(2, left_again)], [receipt(1, tipped)])
  expect pairing.ids() == [(2, 1)] and pairing.tickets_left() == [(1, :no_match)]
}

test "a lost load doesn't take the next one's receipt, though a slow watch dates that too early" {
  pairing = paired([ticket(1, 0), ticket(2, 25)], [receipt(1, 24, chainage_m: 0)])
  expect pairing.ids() == [(2, 1)] and pairing.tickets_left() == [(1, :no_match)]
}

test "the right load of a shuttle is missed, though a watch is wrong" {
  (error, lost) = (each(-10..=10), each(0..5))
  tickets = List.filled_by(5, i => ticket(i, i * 25))
  receipts = List.filled_by(5, i => receipt(i, i * 25 + 4 + error, chainage_m: 0))
  pairing = paired(tickets, receipts.filter(paper => paper.id != lost))
  expect pairing.tickets_left() == [(lost, :no_match)]
}

test "a receipt with the right plate beats one with a slip, if their times are close" {
  pairing = paired([ticket(1, 0)], [receipt(1, 40, "KCS 906M"), receipt(2, 55)])
  expect pairing.ids() == [(1, 2)]
}

test "a shuttle's loads stay in step when a watch is wrong" {
  error = each(-10..=10)
  tickets = List.filled_by(5, i => ticket(i, i * 15))
  receipts = List.filled_by(5, i => receipt(i, i * 15 + 4 + error, chainage_m: 0))
  expect paired(tickets, receipts).ids() == [(0, 0), (1, 1), (2, 2), (3, 3), (4, 4)]
}

test "one clerk may slip, but not both" {
  (at_pit, at_road) = each(("KCS 906M", "KCS 905M"), ("KCS 905M", "KCS 906M"))
  pairing = paired([ticket(1, 0, at_pit)], [receipt(1, 40, at_road)])
  expect pairing.loads.map(load => load.paired_by) == [:misread_plate]
  expect paired([ticket(1, 0, "KCS 906M")], [receipt(1, 40, "KCS 906M")]).loads.is_empty()
}

test "a truck doesn't get the receipt of one with a similar plate" {
  pairing =
    paired([ticket(1, 0, "KDA 123B")], [receipt(1, 40, "KDA 124B"), receipt(2, 40, "KDA 127B")])
  expect pairing.receipts_left() == [(1, :no_match), (2, :unknown_truck)]
}

test "a lost load isn't paid with the receipt of an unregistered truck that both clerks saw" {
  pairing = paired([ticket(1, 0), ticket(2, 5, "KCS 906M")], [receipt(1, 45, "KCS 906M")])
  expect pairing.ids() == []
  expect pairing.tickets_left() == [(1, :no_match), (2, :unknown_truck)]
  expect pairing.receipts_left() == [(1, :unknown_truck)]
}

test "the same slip in both books is forgiven, if those two papers aren't one load" {
  tickets = [ticket(1, 0, "KCS 906M"), ticket(2, 120)]
  expect paired(tickets, [receipt(1, 40), receipt(2, 161, "KCS 906M")]).ids() == [(1, 1), (2, 2)]

  receipts = [receipt(1, 40), receipt(2, 160, "KCS 906M")]
  by_hand = HandPair { ticket_id: 1, receipt_id: 1, truck_id: 3 }
  expect paired(tickets, receipts).ids() == []
  expect paired(tickets, receipts, [by_hand]).ids() == [(1, 1), (2, 2)]
}

test "a load that is written twice in both books is one load" {
  pairing = paired([ticket(1, 0), ticket(2, 0)], [receipt(1, 40), receipt(2, 41)])
  expect pairing.ids() == [(1, 1)]
  expect pairing.tickets_left() == [(2, :overlapping_trip)]
  expect pairing.receipts_left() == [(2, :overlapping_trip)]
}

test "a trip that is already paid keeps its truck busy" {
  var logbook = Logbook()
  paid = Trip {
    ticket_id: 9,
    receipt_id: 9,
    truck_id: 3,
    starts_at: minute(30),
    ends_at: minute(70),
  }

  expect logbook.credit(paid)
  papers = Papers { tickets: [ticket(1, 0)], receipts: [receipt(1, 40)] }
  expect pair(edit logbook, papers, trucks(), [kambi()]).tickets_left() == [(1, :overlapping_trip)]
}

test "a likelier ticket is passed over if its trip would overlap a paid one" {
  var logbook = Logbook()
  paid = Trip {
    ticket_id: 9,
    receipt_id: 9,
    truck_id: 3,
    starts_at: minute(-30),
    ends_at: minute(5),
  }

  expect logbook.credit(paid)
  papers = Papers { tickets: [ticket(1, 0), ticket(2, 20)], receipts: [receipt(1, 40)] }
  expect pair(edit logbook, papers, trucks(), [kambi()]).ids() == [(2, 1)]
}

test "the engineer's pair comes first, whatever its plates and times" {
  by_hand = HandPair { ticket_id: 1, receipt_id: 2, truck_id: 3 }
  pairing = paired([ticket(1, 0)], [receipt(1, 40), receipt(2, 400, "smudged")], [by_hand])
  expect pairing.ids() == [(1, 2)] and pairing.loads[0].paired_by == :engineer
  expect pairing.receipts_left() == [(1, :no_match)]
}

test "a thousand copies of a load's papers are one load, and take little memory" {
  ids = tasks.isolated(limits: tasks.Limits { memory: 64 << 20 }, () => {
    tickets = List.filled_by(1000, id => ticket(id, 0))
    paired(tickets, List.filled_by(1000, id => receipt(id, 40))).ids()
  })

  expect ids.size == 1
}

test "copies of a ticket that leaves no time for the next trip don't hide one that does" {
  tickets = List.filled_by(10, id => ticket(id, 70)) + [ticket(10, 0), ticket(11, 90)]
  expect paired(tickets, [receipt(1, 80), receipt(2, 120)]).ids() == [(10, 1), (11, 2)]
}

test "a hand pair blocks a ticket that is too far back to be tried with its receipt" {
  // The receipt's five latest tickets are all used by nearer loads, and leave after the hand pair.
  tickets = [ticket(0, 0), ticket(9, -200)] + List.filled_by(5, i => ticket(i + 1, 20 + i * 20))
  receipts = [receipt(0, 150), receipt(9, 5, "smudged")]
    + List.filled_by(5, i => receipt(i + 1, 24 + i * 20, chainage_m: 0))
  pairing = paired(tickets, receipts, [HandPair { ticket_id: 9, receipt_id: 9, truck_id: 3 }])
  expect pairing.loads.flat_map(load => load.blocked).any(trip => trip.ticket_id == 0)
  expect pairing.tickets_left() == [(0, :overlapping_trip)]
  expect pairing.receipts_left() == [(0, :overlapping_trip)]
}

// Few plates and a short morning, so that papers often compete.
const written_plates: List<Text> = ["KCS 905M", "KDA 123B", "KCS 906M", "KDA 127B"]
type PlateChoice = Int where 0 <= it <= 3
type Slot = Int where 0 <= it <= 40
data Entry { is_ticket: Bool, plate: PlateChoice, slot: Slot }

fn written_up(entries: [Entry]) -> (List<Ticket>, List<Receipt>) {
  var tickets = List<Ticket>(), receipts = List<Receipt>()
  for entry in entries {
    (at, plate) = (entry.slot * 10, written_plates[entry.plate])
    if entry.is_ticket {
      tickets.push(ticket(tickets.size, at, plate))
    } else {
      receipts.push(receipt(receipts.size, at, plate))
    }
  }

  (tickets, receipts)
}

test "every paper is accounted for once, and no clear pair is missed" (entries: List<Entry>) {
  (tickets, receipts) = written_up(entries)
  pairing = paired(tickets, receipts)
  ticket_ids = pairing.ids().map(ids => ids.0) + pairing.tickets_left().map(left => left.0)
  receipt_ids = pairing.ids().map(ids => ids.1) + pairing.receipts_left().map(left => left.0)
  expect ticket_ids.sorted() == tickets.map(paper => paper.id)
  expect receipt_ids.sorted() == receipts.map(paper => paper.id)

  for load in pairing.loads {
    expect 10m <= load.receipt.tipped_at - load.ticket.left_at <= 160m
    expect load.truck.plate == load.ticket.plate or load.truck.plate == load.receipt.plate
    expect load.ticket.plate[..6] == load.receipt.plate[..6]
  }

  for left in pairing.unpaired_tickets.map(each => each.ticket) {
    if not trucks().any(truck => truck.plate == left.plate) { continue }
    for tipped in pairing.unpaired_receipts.map(each => each.receipt) {
      if tipped.plate != left.plate or not (10m <= tipped.tipped_at - left.left_at <= 160m) {
        continue
      }

      // The truck must have been on another trip. The 20 km take at least 20 minutes.
      arrival = max(tipped.tipped_at, left.left_at + 20m)
      own = pairing.loads.filter(load => load.truck.plate == left.plate).map(load => load.trip())
      expect own.any(trip => trip.starts_at <= arrival and left.left_at <= trip.ends_at)
    }
  }
}

// Each is one slip away from a registered plate.
const unregistered_plates: List<Text> = ["KCS 907M", "KCS 950M", "KCS 905", "KDA 123C"]
type DriveMinutes = Int where 10 <= it <= 160
data Visit { plate: PlateChoice, slot: Slot, takes: DriveMinutes }

test "an unregistered truck's loads make no difference to anyone else's" (
  entries: List<Entry>,
  visits: List<Visit>,
) {
  (tickets, receipts) = written_up(entries)
  var more_tickets = List<Ticket>(), more_receipts = List<Receipt>()
  for at, visit in visits {
    (id, left, plate) = (entries.size + at, visit.slot * 10, unregistered_plates[visit.plate])
    more_tickets.push(ticket(id, left, plate))
    more_receipts.push(receipt(id, left + visit.takes, plate.lower_ascii()))
  }

  expect paired(tickets + more_tickets, receipts + more_receipts).ids()
    == paired(tickets, receipts).ids()
}
