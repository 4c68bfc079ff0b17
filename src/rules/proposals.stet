// The loads that the papers could be. They may share papers or overlap, and pairing.stet chooses
// among them.
import ./haul { Distance, Pit }
import ./itinerary { Candidate }
import ./lookup { Lookup }
import ./paperwork { Papers, is_on_record }
import ./plates { Reading, is_plate_of }
import ./travel { Load, Receipt, Ticket }

// The load is on record, with this lookup's truck and pit.
spec fn is_backed(load: Load, papers: Papers, lookup: Lookup) -> Bool {
  is_on_record(load, papers, [load.truck], [load.pit])
    and lookup.trucks.get(load.truck.id) == load.truck
    and lookup.pits.get(load.pit.id) == load.pit
}

// ## By hand

pub fn by_hand(papers: Papers, lookup: Lookup) -> List<Load> {
  claim every load in result {
    is_backed(load, papers, lookup) and load.paired_by is :engineer
  }

  papers.hand_pairs.map(pair => {
    ticket = papers.tickets.first_where(paper => paper.id == pair.ticket_id)
      else panic("a hand pair's ticket is missing")
    receipt = papers.receipts.first_where(paper => paper.id == pair.receipt_id)
      else panic("a hand pair's receipt is missing")
    (truck, pit) = (lookup.truck(pair.truck_id), lookup.pit(ticket.pit_id))
    Load { ticket, receipt, truck, pit, paired_by: :engineer }
  })
}

// ## By plate and travel time

// It isn't a hand pair, and so isn't marked as blocking either.
spec fn is_paired_by_service(load: Load) -> Bool {
  load.paired_by != :engineer and load.blocked.is_empty()
}

data Departure { ticket: Ticket, pit: Pit, is_exact: Bool }

// A receipt's own ticket is among its truck's last few, so earlier ones aren't tried. Their trips
// would only take up more of its time. That isn't so of a trip that was too quick, which ends after
// its receipt, so the limit applies to those and to the rest separately.
const max_tickets_tried = 5

// The loads that this receipt could be part of. One paper has to have the plate right, since two
// clerks who both miss it have probably seen an unregistered truck.
fn proposed_for(
  receipt: Receipt,
  reading: Reading,
  departures: [Departure],
  lookup: Lookup,
) -> List<Candidate> {
  claim result.size <= 2 * max_tickets_tried
  claim every candidate in result {
    load = candidate.load
    departures.any(
      left => left.ticket == load.ticket
        and left.pit == load.pit
        and (left.is_exact or reading.is_exact)
    )
      and load.receipt == receipt
      and lookup.trucks.get(reading.truck_id) == load.truck
      and is_paired_by_service(load)
      and travel.is_plausible(load.ticket, load.pit, receipt)
  }

  latest = departures.last_where(left => left.ticket.left_at <= receipt.tipped_at)
  var proposed = List<Candidate>(), too_quick = 0
  for left in reverse departures {
    if proposed.size - too_quick == max_tickets_tried { break }
    if not left.is_exact and not reading.is_exact { continue }
    if not travel.is_plausible(left.ticket, left.pit, receipt) { continue }
    if travel.is_too_quick(left.ticket, left.pit, receipt) {
      if too_quick == max_tickets_tried { continue }
      too_quick += 1
    }

    load = Load {
      ticket: left.ticket,
      receipt,
      truck: lookup.truck(reading.truck_id),
      pit: left.pit,
      paired_by: if left.is_exact and reading.is_exact { :plate } else { :misread_plate },
    }

    left_again = latest is some(next) and left.ticket.left_at < next.ticket.left_at
    proposed.push(Candidate { load, left_again })
  }

  proposed.reverse()  // A tie goes to the earlier ticket.
  proposed
}

// Narrows a truck's departures, which are in order of time, to the few that are worth comparing.
fn around(receipt: Receipt, departures: [Departure], lookup: Lookup) -> [Departure] {
  claim every left in result { departures.has(left) }

  var furthest_m: Distance = 0
  for _, pit in lookup.pits {
    furthest_m = max(furthest_m, pit.distance_to(receipt.chainage_m))
  }

  tipped_at = receipt.tipped_at
  start = departures.partition_point(left => left.ticket.due_by(furthest_m) < tipped_at)
  end = departures.partition_point(left => left.ticket.left_at <= tipped_at + travel.watch_error)
  departures[start..end]
}

// Every load that the papers could be, apart from those that are paired by hand.
pub fn by_plate(papers: Papers, lookup: Lookup) -> List<Candidate> {
  claim every candidate in result {
    is_backed(candidate.load, papers, lookup) and is_paired_by_service(candidate.load)
  }

  // However the papers are bunched in time, the candidates only grow in step with them.
  claim result.size <= 10 * papers.receipts.size

  taken = papers.paired_by_hand()
  var by_truck = Map<Int, List<Departure>>()
  for ticket in papers.tickets.sorted_by(paper => paper.left_at) {
    invariant every id, departures in by_truck {
      every left in departures {
        papers.tickets.has(left.ticket)
          and lookup.pits.get(left.ticket.pit_id) == left.pit
          and if left.is_exact {
            lookup.trucks.get(id) is some(truck) and is_plate_of(left.ticket.plate, truck)
          }
      }
    }

    if taken.tickets.has(ticket.id) { continue }
    reading = lookup.read_ticket(ticket) else continue
    departure = Departure { ticket, pit: lookup.pit(ticket.pit_id), is_exact: reading.is_exact }
    by_truck.get_or_insert(reading.truck_id, []).push(departure)
  }

  var proposed = List<Candidate>()
  for receipt in papers.receipts {
    if taken.receipts.has(receipt.id) { continue }
    reading = lookup.read_receipt(receipt) else continue
    departures = by_truck.get(reading.truck_id) else continue
    proposed.append(proposed_for(receipt, reading, around(receipt, departures, lookup), lookup))
  }

  proposed
}
