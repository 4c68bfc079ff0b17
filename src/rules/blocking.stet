// The loads that a hand pair shuts out, by taking up their truck's time.
import ./haul { Pit }
import ./travel { Receipt, Ticket }
import ./trips { Trip }

// The papers are a plausible time apart, and one truck couldn't make both their trip and this one.
pub spec fn would_overlap(trip: Trip, ticket: Ticket, pit: Pit, receipt: Receipt) -> Bool {
  driven_by = ticket.left_at + 60ms * pit.distance_to(receipt.chainage_m)
  travel.is_plausible(ticket, pit, receipt)
    and (ticket.left_at <= trip.ends_at or receipt.tipped_at <= trip.ends_at)
    and (trip.starts_at <= receipt.tipped_at or trip.starts_at <= driven_by)
}
