// The papers that pairing starts from, and what has to be true of whatever it makes of them.
import json { Json }
import sql { Row }
import ./haul { Pit }
import ./plates { Truck, is_plate_of }
import ./travel { Load, Receipt, Ticket }
import ./trips { Trip }

// The engineer's ruling that two papers are one load, whatever their plates and times say.
pub data HandPair is Json, Row { ticket_id: Int, receipt_id: Int, truck_id: Int }

// The papers that are neither paid nor void, and the engineer's rulings about them.
pub data Papers { tickets: List<Ticket>, receipts: List<Receipt>, hand_pairs: List<HandPair> = [] }

pub data PaperIds { tickets: Set<Int> = Set(), receipts: Set<Int> = Set() }

pub fn Papers.paired_by_hand(self) -> PaperIds {
  PaperIds {
    tickets: Set.of(@hand_pairs.map(pair => pair.ticket_id)),
    receipts: Set.of(@hand_pairs.map(pair => pair.receipt_id)),
  }
}

// ## What makes a pairing right

// The load is made of these records, and its pit is its ticket's. Either the engineer paired it, or
// its travel time is plausible and one of its papers has its truck's plate.
pub spec fn is_on_record(load: Load, papers: Papers, trucks: [Truck], pits: [Pit]) -> Bool {
  ruling = HandPair {
    ticket_id: load.ticket.id,
    receipt_id: load.receipt.id,
    truck_id: load.truck.id,
  }

  papers.tickets.has(load.ticket)
    and papers.receipts.has(load.receipt)
    and trucks.has(load.truck)
    and pits.has(load.pit)
    and load.pit.id == load.ticket.pit_id
    and if load.paired_by is :engineer {
      papers.hand_pairs.has(ruling)
    } else {
      travel.is_plausible(load.ticket, load.pit, load.receipt)
        and (is_plate_of(load.ticket.plate, load.truck)
          or is_plate_of(load.receipt.plate, load.truck))
    }
}

pub spec fn tickets_left(papers: Papers, used: [Trip]) -> [Ticket] {
  papers.tickets.filter(ticket => not used.any(trip => trip.ticket_id == ticket.id))
}

pub spec fn receipts_left(papers: Papers, used: [Trip]) -> [Receipt] {
  papers.receipts.filter(receipt => not used.any(trip => trip.receipt_id == receipt.id))
}
