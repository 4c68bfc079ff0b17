// Why a paper is part of no load.
import json { Json }
import ./lookup { Lookup }
import ./paperwork { PaperIds }
import ./plates { Reading }
import ./travel { Receipt, Ticket }
import ./trips { Logbook, Trip }

pub type WhyUnpaired = unknown_truck | overlapping_trip | no_match
pub WhyUnpaired is Json

pub data UnpairedTicket is Json { ticket: Ticket, reason: WhyUnpaired }
pub data UnpairedReceipt is Json { receipt: Receipt, reason: WhyUnpaired }

// If both of a possible trip's papers are still free, it can only have been left for an overlap.
pub fn overlapping(possible: [Trip], logbook: Logbook) -> PaperIds {
  var ids = PaperIds {}
  for trip in possible {
    if logbook.has_ticket(trip.ticket_id) or logbook.has_receipt(trip.receipt_id) { continue }
    ids.tickets.add(trip.ticket_id)
    ids.receipts.add(trip.receipt_id)
  }

  ids
}

// Reading a plate may search every truck, so it's left until it is needed.
fn why_unpaired(overlaps: Bool, read_plate: fn() -> Reading?) -> WhyUnpaired {
  if overlaps { return :overlapping_trip }
  if read_plate() is none { :unknown_truck } else { :no_match }
}

pub fn explain_tickets(
  tickets: [Ticket],
  overlaps: PaperIds,
  lookup: Lookup,
) -> List<UnpairedTicket> {
  claim result.map(left => left.ticket) == tickets

  tickets.map(ticket => UnpairedTicket {
    ticket,
    reason: why_unpaired(overlaps.tickets.has(ticket.id), () => lookup.read_ticket(ticket)),
  })
}

pub fn explain_receipts(
  receipts: [Receipt],
  overlaps: PaperIds,
  lookup: Lookup,
) -> List<UnpairedReceipt> {
  claim result.map(left => left.receipt) == receipts

  receipts.map(receipt => UnpairedReceipt {
    receipt,
    reason: why_unpaired(overlaps.receipts.has(receipt.id), () => lookup.read_receipt(receipt)),
  })
}
