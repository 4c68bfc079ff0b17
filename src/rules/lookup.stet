// Finds the truck and the pit that a paper names.
import ./haul { Pit }
import ./paperwork { PaperIds, Papers }
import ./plates { Reading, Register, Truck }
import ./travel { Receipt, Ticket }

// The database's foreign keys ensure that the ids which rows refer to are here.
pub type Lookup {
  pub readonly register: Register,
  pub readonly trucks: Map<Int, Truck>,
  pub readonly pits: Map<Int, Pit>,
  strangers: PaperIds = PaperIds {},
}
  claim every id, truck in @trucks { truck.id == id }
  claim every id, pit in @pits { pit.id == id }
  claim every key, id in @register.truck_ids {
    @trucks.get(id) is some(truck) and plates.key(truck.plate) == key
  }
  claim every _, truck in @trucks { @register.has(truck.plate) }

pub fn Lookup.new(papers: Papers, trucks: [Truck], pits: [Pit]) -> Lookup {
  claim every _, truck in result.trucks { trucks.has(truck) }
  claim every _, pit in result.pits { pits.has(pit) }

  by_id = Map.of(trucks, truck => (truck.id, truck))
  var made = Lookup {
    register: Register(by_id.values()),
    trucks: by_id,
    pits: Map.of(pits, pit => (pit.id, pit)),
  }

  made.strangers = strangers_among(papers, made)
  made
}

pub fn Lookup.truck(self, id: Int) -> Truck { @trucks.get(id) else panic("a truck is missing") }

pub fn Lookup.pit(self, id: Int) -> read Pit {
  @pits.get(id) else panic("a ticket's pit is missing")
}

fn Lookup.is_plausible(self, ticket: Ticket, receipt: Receipt) -> Bool {
  travel.is_plausible(ticket, @pit(ticket.pit_id), receipt)
}

// ## Reading plates

// If both clerks wrote the same unregistered plate, a plausible time apart, they have probably seen
// another truck, which is called a stranger.
fn strangers_among(papers: Papers, known: Lookup) -> PaperIds {
  by_hand = papers.paired_by_hand()
  tickets_by_plate = papers.tickets
    .filter(paper => not known.register.has(paper.plate) and not by_hand.tickets.has(paper.id))
    .group_by(paper => plates.key(paper.plate))
  receipts_by_plate = papers.receipts
    .filter(paper => not known.register.has(paper.plate) and not by_hand.receipts.has(paper.id))
    .group_by(paper => plates.key(paper.plate))

  var found = PaperIds {}
  for plate, tickets in tickets_by_plate {
    receipts = receipts_by_plate.get(plate) else continue
    for ticket in tickets {
      if receipts.any(receipt => known.is_plausible(ticket, receipt)) {
        found.tickets.add(ticket.id)
      }
    }

    for receipt in receipts {
      if tickets.any(ticket => known.is_plausible(ticket, receipt)) {
        found.receipts.add(receipt.id)
      }
    }
  }

  found
}

// A stranger's plate is no slip, however near it is to a registered one.
fn Lookup.reading_of(self, plate: Str, is_stranger: Bool) -> Reading? {
  if is_stranger and not @register.has(plate) { none } else { @register.identify(plate) }
}

pub fn Lookup.read_ticket(self, ticket: Ticket) -> Reading? {
  @reading_of(ticket.plate, @strangers.tickets.has(ticket.id))
}

pub fn Lookup.read_receipt(self, receipt: Receipt) -> Reading? {
  @reading_of(receipt.plate, @strangers.receipts.has(receipt.id))
}
