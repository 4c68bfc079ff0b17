// The loads that a hand pair shuts out, by taking up their truck's time (rule 8 in NOTES.md).
//
// Once the papers are paired, `mark` notes in each hand pair's `blocked` the trips that it shuts
// out. A marked load is held, a new pair that would be marked is refused, and the papers of those
// trips are reported as `overlapping_trip`.
part proofs/blocking

import ./haul { Pit }
import ./lookup { Lookup }
import ./plates { Reading, Truck, is_plate_of }
import ./travel { Load, Receipt, Ticket }
import ./trips { Trip }

// ## What makes a mark right

// The papers are a plausible time apart, and one truck couldn't make both their trip and this one.
spec fn would_overlap(trip: Trip, ticket: Ticket, pit: Pit, receipt: Receipt) -> Bool {
  driven_by = ticket.left_at + 60ms * pit.distance_to(receipt.chainage_m)
  travel.is_plausible(ticket, pit, receipt)
    and (ticket.left_at <= trip.ends_at or receipt.tipped_at <= trip.ends_at)
    and (trip.starts_at <= receipt.tipped_at or trip.starts_at <= driven_by)
}

spec fn is_plate_of_only(written: Str, truck: Truck, trucks: [Truck]) -> Bool {
  is_plate_of(written, truck) and every other in trucks {
    if is_plate_of(written, other) { other.id == truck.id }
  }
}

// The engineer paired this load, and it leaves no time for two of these papers, which both have its
// truck's plate.
pub spec fn blocks_clear_pair(
  load: Load,
  tickets: [Ticket],
  receipts: [Receipt],
  trucks: [Truck],
  pits: [Pit],
) -> Bool {
  load.paired_by is :engineer and any ticket in tickets {
    is_plate_of_only(ticket.plate, load.truck, trucks) and any receipt in receipts {
      is_plate_of_only(receipt.plate, load.truck, trucks)
        and pits.any(pit => pit.id == ticket.pit_id)
        and every pit in pits {
          if pit.id == ticket.pit_id { would_overlap(load.trip(), ticket, pit, receipt) }
        }
    }
  }
}

// Like `blocks_clear_pair`, but only one of the two papers needs to have the plate.
spec fn blocks_likely_pair(
  load: Load,
  tickets: [Ticket],
  receipts: [Receipt],
  pits: [Pit],
) -> Bool {
  load.paired_by is :engineer and any ticket in tickets {
    any receipt in receipts {
      (is_plate_of(ticket.plate, load.truck) or is_plate_of(receipt.plate, load.truck))
        and any pit in pits {
          pit.id == ticket.pit_id and would_overlap(load.trip(), ticket, pit, receipt)
        }
    }
  }
}

// The load is marked as blocking if it clearly is, and only if it may be.
pub spec fn is_rightly_marked(
  load: Load,
  tickets: [Ticket],
  receipts: [Receipt],
  trucks: [Truck],
  pits: [Pit],
) -> Bool {
  if load.blocked.is_empty() {
    not blocks_clear_pair(load, tickets, receipts, trucks, pits)
  } else {
    blocks_likely_pair(load, tickets, receipts, pits)
  }
}

// ## The trips that unpaired papers could make

// Papers that are left unpaired, each with the truck that its plate is read as.
data LooseTicket { ticket: Ticket, pit: Pit, reading: Reading }
data LooseReceipt { receipt: Receipt, reading: Reading }

// If both are read as the trip's truck's, the papers are a load that would overlap it.
spec fn clashes(trip: Trip, left: LooseTicket, tipped: LooseReceipt) -> Bool {
  (left.reading.is_exact or tipped.reading.is_exact)
    and would_overlap(trip, left.ticket, left.pit, tipped.receipt)
}

spec fn blocks_any(trip: Trip, tickets: [LooseTicket], receipts: [LooseReceipt]) -> Bool {
  any left in tickets {
    left.reading.truck_id == trip.truck_id and any tipped in receipts {
      tipped.reading.truck_id == trip.truck_id and clashes(trip, left, tipped)
    }
  }
}

// Any trip of this truck's overlaps one of `missed` just if it blocks two of the papers.
spec fn stand_for(
  missed: [Trip],
  truck_id: Int,
  tickets: [LooseTicket],
  receipts: [LooseReceipt],
) -> Bool {
  every own: Trip {
    if own.truck_id == truck_id and own.starts_at <= own.ends_at {
      missed.any(trip => trip.overlaps(own)) == blocks_any(own, tickets, receipts)
    }
  }
}

fn possible_trip(left: LooseTicket, tipped: LooseReceipt) -> Trip? {
  if not left.reading.is_exact and not tipped.reading.is_exact { return none }
  if not travel.is_plausible(left.ticket, left.pit, tipped.receipt) { return none }
  travel.trip_of(left.ticket, left.pit, tipped.receipt, left.reading.truck_id)
}

// If the trips all cover one time, as those with one paper do, then whatever overlaps any of them
// overlaps the first to start or the last to end.
fn outermost(trips: [Trip]) -> List<Trip> {
  claim every trip in result { trips.has(trip) }
  claim every trip in trips {
    result.any(outer => outer.starts_at <= trip.starts_at)
      and result.any(outer => trip.ends_at <= outer.ends_at)
  }

  first = trips.min_by(trip => trip.starts_at) else return []
  last = trips.max_by(trip => trip.ends_at) else return []
  [first, last]
}

fn trips_of_ticket(left: LooseTicket, receipts: [LooseReceipt]) -> List<Trip> {
  claim every own: Trip {
    if own.starts_at <= own.ends_at {
      result.any(trip => trip.overlaps(own))
        == any tipped in receipts { clashes(own, left, tipped) }
    }
  }

  outermost(receipts.filter_map(tipped => possible_trip(left, tipped)))
}

fn trips_of_receipt(tipped: LooseReceipt, tickets: [LooseTicket]) -> List<Trip> {
  claim every own: Trip {
    if own.starts_at <= own.ends_at {
      result.any(trip => trip.overlaps(own)) == any left in tickets { clashes(own, left, tipped) }
    }
  }

  outermost(tickets.filter_map(left => possible_trip(left, tipped)))
}

// The outermost trips that each of this truck's papers could be part of. Unlike pairing, this tries
// every ticket with every receipt, since a pair that it overlooked could be shut out for good.
fn missed_trips(truck_id: Int, tickets: [LooseTicket], receipts: [LooseReceipt]) -> List<Trip> {
  claim stand_for(result, truck_id, tickets, receipts)

  own_tickets = tickets.filter(left => left.reading.truck_id == truck_id)
  own_receipts = receipts.filter(tipped => tipped.reading.truck_id == truck_id)
  own_tickets.flat_map(left => trips_of_ticket(left, own_receipts))
    + own_receipts.flat_map(tipped => trips_of_receipt(tipped, own_tickets))
}

// ## Marking hand pairs

fn mark_among(by_hand: [Load], tickets: [LooseTicket], receipts: [LooseReceipt]) -> List<Load> {
  claim result.size == by_hand.size
  claim every at, load in result { load == Load { ..by_hand[at], blocked: load.blocked } }
  claim every load in result {
    load.blocked.is_empty() == not blocks_any(load.trip(), tickets, receipts)
  }

  var missed = Map<Int, List<Trip>>(), marked = List<Load>()
  for load in by_hand {
    invariant every id, trips in missed { stand_for(trips, id, tickets, receipts) }

    (id, own) = (load.truck.id, load.trip())
    trips = missed.get_or_insert_by(id, () => missed_trips(id, tickets, receipts))
    marked.push(Load { ..load, blocked: trips.filter(trip => trip.overlaps(own)) })
  }

  marked
}

// Returns the hand pairs' loads, each with trips that it shuts out among these unpaired papers.
// Each paper that a load blocks is in at least one of them.
pub fn mark(by_hand: [Load], tickets: [Ticket], receipts: [Receipt], lookup: Lookup) -> List<Load> {
  claim result.map(load => load.trip()) == by_hand.map(load => load.trip())
  claim every load in result {
    by_hand.any(own => load == Load { ..own, blocked: load.blocked })
  }

  claim every load in result { is_marked_by(lookup, load, tickets, receipts) }

  loose_tickets = tickets.filter_map(ticket => {
    reading = try lookup.read_ticket(ticket)
    LooseTicket { ticket, pit: lookup.pit(ticket.pit_id), reading }
  })

  loose_receipts = receipts.filter_map(receipt => {
    reading = try lookup.read_receipt(receipt)
    LooseReceipt { receipt, reading }
  })

  mark_among(by_hand, loose_tickets, loose_receipts)
}
