// Pairs tickets with receipts. The result is never stored until it is paid, so a book that is
// entered late, or a paper that is voided, corrects the pairs by itself.
import ./blocking { is_rightly_marked }
import ./haul { Pit }
import ./itinerary { Candidate }
import ./lookup { Lookup }
import ./paperwork { Papers, is_on_record, receipts_left, tickets_left }
import ./plates { Truck }
import ./proposals
import ./travel { Load }
import ./trips { Logbook }
import ./unpaired { UnpairedReceipt, UnpairedTicket }

pub data Pairing {
  loads: List<Load>,
  unpaired_tickets: List<UnpairedTicket>,
  unpaired_receipts: List<UnpairedReceipt>,
}

// Each truck's likeliest loads, in the time that the logbook leaves it.
fn likeliest(proposed: [Candidate], logbook: Logbook) -> List<Load> {
  claim every load in result { proposed.any(candidate => candidate.load == load) }

  var by_truck = Map<Int, List<Candidate>>()
  for candidate in proposed {
    invariant every _, own in by_truck { own.all(kept => proposed.has(kept)) }

    if logbook.is_truck_busy(candidate.load.trip()) { continue }
    by_truck.get_or_insert(candidate.load.truck.id, []).push(candidate)
  }

  var chosen = List<Load>()
  for _, candidates in by_truck { chosen.append(itinerary.likeliest(candidates)) }
  chosen
}

// Keeps each load whose trip the logbook accepts. So a mistake in proposing or choosing loads can't
// use a paper twice, or overlap two trips.
fn credit_in_order(edit logbook: Logbook, proposed: [Load]) -> List<Load> {
  claim logbook.trips == old logbook.trips + result.map(load => load.trip())
  claim every load in result { proposed.has(load) }

  var loads = List<Load>()
  for load in proposed {
    if logbook.credit(load.trip()) { loads.push(load) }
  }

  loads
}

// `logbook` comes with the trips that are already paid, and gains one for each load.
pub fn pair(edit logbook: Logbook, papers: Papers, trucks: [Truck], pits: [Pit]) -> Pairing {
  claim logbook.trips == old logbook.trips + result.loads.map(load => load.trip())
  claim every load in result.loads { is_on_record(load, papers, trucks, pits) }
  claim result.unpaired_tickets.map(left => left.ticket) == tickets_left(papers, logbook.trips)
  claim result.unpaired_receipts.map(left => left.receipt) == receipts_left(papers, logbook.trips)
  claim every load in result.loads {
    is_rightly_marked(
      load,
      result.unpaired_tickets.map(left => left.ticket),
      result.unpaired_receipts.map(left => left.receipt),
      trucks,
      pits,
    )
  }

  lookup = Lookup(papers, trucks, pits)
  proposed_by_hand = proposals.by_hand(papers, lookup)
  candidates = proposals.by_plate(papers, lookup)

  // Hand pairs come first, and the service's own pairs get the time that those leave.
  by_hand = credit_in_order(edit logbook, proposed_by_hand)
  chosen = likeliest(candidates, logbook)
  by_plate = credit_in_order(edit logbook, chosen)

  tickets = papers.tickets.filter(ticket => not logbook.has_ticket(ticket.id))
  receipts = papers.receipts.filter(receipt => not logbook.has_receipt(receipt.id))
  marked = blocking.mark(by_hand, tickets, receipts, lookup)
  prove every load in marked { is_rightly_marked(load, tickets, receipts, trucks, pits) } by {
    blocking.mark_is_right(lookup, load, tickets, receipts, trucks, pits)
  }

  prove every load in by_plate { is_rightly_marked(load, tickets, receipts, trucks, pits) }

  possible = proposed_by_hand.map(load => load.trip())
    + candidates.map(candidate => candidate.load.trip())
    + marked.flat_map(load => load.blocked)
  overlapping = unpaired.overlapping(possible, logbook)
  Pairing {
    loads: marked + by_plate,
    unpaired_tickets: unpaired.explain_tickets(tickets, overlapping, lookup),
    unpaired_receipts: unpaired.explain_receipts(receipts, overlapping, lookup),
  }
}
