// Pairs tickets with receipts. The result is never stored until it is paid, so a book that is
// entered late, or a paper that is voided, corrects the pairs by itself.
import json { Json }
import ./blocking { is_rightly_marked }
import ./haul { Distance, Pit }
import ./itinerary { Candidate }
import ./lookup { Lookup }
import ./paperwork { PaperIds, Papers, is_on_record, receipts_left, tickets_left }
import ./plates { Reading, Truck, is_plate_of }
import ./travel { Load, Receipt, Ticket }
import ./trips { Logbook, Trip }

pub type WhyUnpaired = unknown_truck | overlapping_trip | no_match
pub WhyUnpaired is Json

pub data UnpairedTicket is Json { ticket: Ticket, reason: WhyUnpaired }
pub data UnpairedReceipt is Json { receipt: Receipt, reason: WhyUnpaired }

pub data Pairing {
  loads: List<Load>,
  unpaired_tickets: List<UnpairedTicket>,
  unpaired_receipts: List<UnpairedReceipt>,
}

spec fn is_backed(load: Load, papers: Papers, lookup: Lookup) -> Bool {
  is_on_record(load, papers, [load.truck], [load.pit])
    and lookup.trucks.get(load.truck.id) == load.truck
    and lookup.pits.get(load.pit.id) == load.pit
}

fn proposed_by_engineer(papers: Papers, lookup: Lookup) -> List<Load> {
  claim every load in result {
    is_backed(load, papers, lookup) and load.paired_by is :engineer
  }

  papers.hand_pairs.map(pair => {
    ticket = papers.tickets.first_where(paper => paper.id == pair.ticket_id)
      else panic("a hand pair's ticket is missing")
    receipt = papers.receipts.first_where(paper => paper.id == pair.receipt_id)
      else panic("a hand pair's receipt is missing")
    (truck, pit) = (lookup.truck(pair.truck_id), lookup.pit(ticket.pit_id))
    Load { ticket, receipt, truck, pit, paired_by: :engineer }
  })
}

spec fn is_found(load: Load) -> Bool { load.paired_by != :engineer and load.blocked.is_empty() }

data Departure { ticket: Ticket, pit: Pit, is_exact: Bool }

// A receipt's own ticket is among its truck's last few, so earlier ones aren't tried. Their trips
// would only take up more of its time. That isn't so of a trip that was too quick, which ends after
// its receipt, so the limit applies to those and to the rest separately.
const max_tickets_tried = 5

// The loads that this receipt could be part of. One paper has to have the plate right, since two
// clerks who both miss it have probably seen an unregistered truck.
fn proposed_for(
  receipt: Receipt,
  reading: Reading,
  departures: [Departure],
  lookup: Lookup,
) -> List<Candidate> {
  claim result.size <= 2 * max_tickets_tried
  claim every candidate in result {
    load = candidate.load
    departures.any(
      left => left.ticket == load.ticket
        and left.pit == load.pit
        and (left.is_exact or reading.is_exact)
    )
      and load.receipt == receipt
      and lookup.trucks.get(reading.truck_id) == load.truck
      and is_found(load)
      and travel.is_plausible(load.ticket, load.pit, receipt)
  }

  latest = departures.last_where(left => left.ticket.left_at <= receipt.tipped_at)
  var proposed = List<Candidate>(), too_quick = 0
  for left in reverse departures {
    if proposed.size - too_quick == max_tickets_tried { break }
    if not left.is_exact and not reading.is_exact { continue }
    if not travel.is_plausible(left.ticket, left.pit, receipt) { continue }
    if travel.is_too_quick(left.ticket, left.pit, receipt) {
      if too_quick == max_tickets_tried { continue }
      too_quick += 1
    }

    load = Load {
      ticket: left.ticket,
      receipt,
      truck: lookup.truck(reading.truck_id),
      pit: left.pit,
      paired_by: if left.is_exact and reading.is_exact { :plate } else { :misread_plate },
    }

    left_again = latest is some(next) and left.ticket.left_at < next.ticket.left_at
    proposed.push(Candidate { load, left_again })
  }

  proposed.reverse()  // A tie goes to the earlier ticket.
  proposed
}

// Narrows a truck's departures, which are in order of time, to the few that are worth comparing.
fn around(receipt: Receipt, departures: [Departure], lookup: Lookup) -> [Departure] {
  claim every left in result { departures.has(left) }

  var furthest_m: Distance = 0
  for _, pit in lookup.pits {
    furthest_m = max(furthest_m, pit.distance_to(receipt.chainage_m))
  }

  tipped_at = receipt.tipped_at
  start = departures.partition_point(left => left.ticket.due_by(furthest_m) < tipped_at)
  end = departures.partition_point(left => left.ticket.left_at <= tipped_at + travel.watch_error)
  departures[start..end]
}

// Every load that the papers could be, apart from those that are paired by hand.
fn proposed_by_plate(papers: Papers, lookup: Lookup) -> List<Candidate> {
  claim every candidate in result {
    is_backed(candidate.load, papers, lookup) and is_found(candidate.load)
  }

  // However the papers are bunched in time, the candidates only grow in step with them.
  claim result.size <= 10 * papers.receipts.size

  taken = papers.paired_by_hand()
  var by_truck = Map<Int, List<Departure>>()
  for ticket in papers.tickets.sorted_by(paper => paper.left_at) {
    invariant every id, departures in by_truck {
      every left in departures {
        papers.tickets.has(left.ticket)
          and lookup.pits.get(left.ticket.pit_id) == left.pit
          and if left.is_exact {
            lookup.trucks.get(id) is some(truck) and is_plate_of(left.ticket.plate, truck)
          }
      }
    }

    if taken.tickets.has(ticket.id) { continue }
    reading = lookup.read_ticket(ticket) else continue
    departure = Departure { ticket, pit: lookup.pit(ticket.pit_id), is_exact: reading.is_exact }
    by_truck.get_or_insert(reading.truck_id, []).push(departure)
  }

  var proposed = List<Candidate>()
  for receipt in papers.receipts {
    if taken.receipts.has(receipt.id) { continue }
    reading = lookup.read_receipt(receipt) else continue
    departures = by_truck.get(reading.truck_id) else continue
    proposed.append(proposed_for(receipt, reading, around(receipt, departures, lookup), lookup))
  }

  proposed
}

// Each truck's likeliest loads, in the time that the logbook leaves it.
fn likeliest(proposed: [Candidate], logbook: Logbook) -> List<Load> {
  claim every load in result { proposed.any(candidate => candidate.load == load) }

  var by_truck = Map<Int, List<Candidate>>()
  for candidate in proposed {
    invariant every _, own in by_truck { own.all(kept => proposed.has(kept)) }

    if logbook.is_truck_busy(candidate.load.trip()) { continue }
    by_truck.get_or_insert(candidate.load.truck.id, []).push(candidate)
  }

  var chosen = List<Load>()
  for _, candidates in by_truck { chosen.append(itinerary.likeliest(candidates)) }
  chosen
}

// Keeps each load whose trip the logbook accepts. So a mistake in proposing or choosing loads can't
// use a paper twice, or overlap two trips.
fn credit_in_order(edit logbook: Logbook, proposed: [Load]) -> List<Load> {
  claim logbook.trips == old logbook.trips + result.map(load => load.trip())
  claim every load in result { proposed.has(load) }

  var loads = List<Load>()
  for load in proposed {
    if logbook.credit(load.trip()) { loads.push(load) }
  }

  loads
}

fn why_unpaired(reading: Reading?, overlaps: Bool) -> WhyUnpaired {
  if overlaps { return :overlapping_trip }
  if reading is none { :unknown_truck } else { :no_match }
}

// `logbook` comes with the trips that are already paid, and gains one for each load.
pub fn pair(edit logbook: Logbook, papers: Papers, trucks: [Truck], pits: [Pit]) -> Pairing {
  claim logbook.trips == old logbook.trips + result.loads.map(load => load.trip())
  claim every load in result.loads { is_on_record(load, papers, trucks, pits) }
  claim result.unpaired_tickets.map(left => left.ticket) == tickets_left(papers, logbook.trips)
  claim result.unpaired_receipts.map(left => left.receipt) == receipts_left(papers, logbook.trips)
  claim every load in result.loads {
    is_rightly_marked(
      load,
      result.unpaired_tickets.map(left => left.ticket),
      result.unpaired_receipts.map(left => left.receipt),
      trucks,
      pits,
    )
  }

  lookup = Lookup(papers, trucks, pits)
  by_hand = proposed_by_engineer(papers, lookup)
  by_plate = proposed_by_plate(papers, lookup)
  ruled = credit_in_order(edit logbook, by_hand)
  chosen = likeliest(by_plate, logbook)
  found = credit_in_order(edit logbook, chosen)

  tickets = papers.tickets.filter(ticket => not logbook.has_ticket(ticket.id))
  receipts = papers.receipts.filter(receipt => not logbook.has_receipt(receipt.id))
  marked = blocking.mark(ruled, tickets, receipts, lookup)
  prove every load in marked { is_rightly_marked(load, tickets, receipts, trucks, pits) } by {
    blocking.mark_is_right(lookup, load, tickets, receipts, trucks, pits)
  }

  prove every load in found { is_rightly_marked(load, tickets, receipts, trucks, pits) }

  // If both of a proposal's papers are still free, it can only have been left for an overlap.
  proposed = by_hand.map(load => load.trip()) + by_plate.map(candidate => candidate.load.trip())
  var overlapping = PaperIds {}
  for trip in proposed + marked.flat_map(load => load.blocked) {
    if logbook.has_ticket(trip.ticket_id) or logbook.has_receipt(trip.receipt_id) { continue }
    overlapping.tickets.add(trip.ticket_id)
    overlapping.receipts.add(trip.receipt_id)
  }

  Pairing {
    loads: marked + found,
    unpaired_tickets: tickets.map(ticket => UnpairedTicket {
      ticket,
      reason: why_unpaired(lookup.read_ticket(ticket), overlapping.tickets.has(ticket.id)),
    }),
    unpaired_receipts: receipts.map(receipt => UnpairedReceipt {
      receipt,
      reason: why_unpaired(lookup.read_receipt(receipt), overlapping.receipts.has(receipt.id)),
    }),
  }
}
