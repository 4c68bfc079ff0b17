// The loads that a hand pair shuts out, by taking up their truck's time.
import ./haul { Pit }
import ./plates { Reading }
import ./travel { Load, Receipt, Ticket }
import ./trips { Trip }

// The papers are a plausible time apart, and one truck couldn't make both their trip and this one.
pub spec fn would_overlap(trip: Trip, ticket: Ticket, pit: Pit, receipt: Receipt) -> Bool {
  driven_by = ticket.left_at + 60ms * pit.distance_to(receipt.chainage_m)
  travel.is_plausible(ticket, pit, receipt)
    and (ticket.left_at <= trip.ends_at or receipt.tipped_at <= trip.ends_at)
    and (trip.starts_at <= receipt.tipped_at or trip.starts_at <= driven_by)
}

// Papers that are left unpaired, each with the truck that its plate is read as.
pub data LooseTicket { ticket: Ticket, pit: Pit, reading: Reading }
pub data LooseReceipt { receipt: Receipt, reading: Reading }

// By their plates and travel time, the papers are a load of this one's truck, at the same time.
pub spec fn blocks(load: Load, left: LooseTicket, tipped: LooseReceipt) -> Bool {
  left.reading.truck_id == load.truck.id
    and tipped.reading.truck_id == load.truck.id
    and (left.reading.is_exact or tipped.reading.is_exact)
    and would_overlap(load.trip(), left.ticket, left.pit, tipped.receipt)
}

fn possible_trip(left: LooseTicket, tipped: LooseReceipt, truck_id: Int) -> Trip? {
  if not left.reading.is_exact and not tipped.reading.is_exact { return none }
  if not travel.is_plausible(left.ticket, left.pit, tipped.receipt) { return none }
  travel.trip_of(left.ticket, left.pit, tipped.receipt, truck_id)
}

// Trips that share a paper all cover its time. So whatever overlaps one of them overlaps the first
// to start or the last to end.
fn outermost(trips: [Trip]) -> List<Trip> {
  first = trips.min_by(trip => trip.starts_at) else return []
  last = trips.max_by(trip => trip.ends_at) else return []
  [first, last]
}

// The outermost trips that each of this truck's papers could be part of. Unlike pairing, this tries
// every ticket with every receipt, since a pair that it overlooked could be shut out for good.
fn missed_trips(truck_id: Int, tickets: [LooseTicket], receipts: [LooseReceipt]) -> List<Trip> {
  own_tickets = tickets.filter(left => left.reading.truck_id == truck_id)
  own_receipts = receipts.filter(tipped => tipped.reading.truck_id == truck_id)
  of_tickets = own_tickets.flat_map(left => {
    outermost(own_receipts.filter_map(tipped => possible_trip(left, tipped, truck_id)))
  })

  of_receipts = own_receipts.flat_map(tipped => {
    outermost(own_tickets.filter_map(left => possible_trip(left, tipped, truck_id)))
  })

  of_tickets + of_receipts
}

// Returns the same loads, each with the trips that it blocks.
pub fn mark(by_hand: [Load], tickets: [LooseTicket], receipts: [LooseReceipt]) -> List<Load> {
  var missed = Map<Int, List<Trip>>(), marked = List<Load>()
  for load in by_hand {
    (id, own) = (load.truck.id, load.trip())
    trips = missed.get_or_insert_by(id, () => missed_trips(id, tickets, receipts))
    marked.push(Load { ..load, blocked: trips.filter(trip => trip.overlaps(own)) })
  }

  marked
}
