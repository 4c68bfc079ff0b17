// Puts the rules together: from the papers and the engineer's terms to what is owed for each load.
import ./blocking
import ./pairing
import ./paperwork { Papers }
import ./pay { JudgedLoad, Terms }
import ./plates { Truck }
import ./trips { Logbook, Trip }
import ./units { CubicMetres }
import ./unpaired { UnpairedReceipt, UnpairedTicket }

// What is on the sheets that have been issued. `volumes` is by stretch.
pub data Paid { trips: List<Trip> = [], volumes: Map<Int, CubicMetres> = Map() }

pub data Books { terms: Terms, trucks: List<Truck>, papers: Papers, paid: Paid }

pub data Settlement {
  loads: List<JudgedLoad>,
  unpaired_tickets: List<UnpairedTicket>,
  unpaired_receipts: List<UnpairedReceipt>,
}

pub fn Books.settle(self) -> Settlement {
  spec credited = @paid.trips + result.loads.map(judged => judged.load.trip())
  claim trips.are_all_separate(credited)

  // No paper goes missing: those that are part of no load, and only those, are listed as unpaired.
  claim result.unpaired_tickets.map(left => left.ticket)
    == paperwork.tickets_left(@papers, credited)
  claim result.unpaired_receipts.map(left => left.receipt)
    == paperwork.receipts_left(@papers, credited)

  claim every judged in result.loads {
    paperwork.is_on_record(judged.load, @papers, @trucks, @terms.sources.pits)
  }

  spec tickets = result.unpaired_tickets.map(left => left.ticket)
  spec receipts = result.unpaired_receipts.map(left => left.receipt)
  claim every judged in result.loads {
    blocking.is_rightly_marked(judged.load, tickets, receipts, @trucks, @terms.sources.pits)
  }

  claim pay.are_rightly_judged(result.loads, @terms, @paid.volumes)

  var logbook = Logbook()
  for trip in @paid.trips {
    if not logbook.credit(trip) { panic("the database keeps paid trips apart") }
  }

  paired = pairing.pair(edit logbook, @papers, @trucks, @terms.sources.pits)
  loads = @terms.judge_all(paired.loads, @paid.volumes)

  // The logbook holds the paid trips and then the loads', which judging only reorders.
  prove identical(logbook.trips, @paid.trips + paired.loads.map(load => load.trip()))
  prove is_permutation(
    loads.map(judged => judged.load.trip()),
    paired.loads.map(load => load.trip()),
  ) by {
    permutation_map(loads.map(judged => judged.load), paired.loads, load => load.trip())
    prove identical(
      loads.map(judged => judged.load.trip()),
      loads.map(judged => judged.load).map(load => load.trip()),
    )
  }

  proof same_papers_are_left(
    @papers,
    logbook.trips,
    @paid.trips + loads.map(judged => judged.load.trip()),
  )

  Settlement {
    loads,
    unpaired_tickets: paired.unpaired_tickets,
    unpaired_receipts: paired.unpaired_receipts,
  }
}

proof fn same_papers_are_left(papers: Papers, used: [Trip], reordered: [Trip]) {
  require is_permutation(used, reordered)
  claim paperwork.tickets_left(papers, used) == paperwork.tickets_left(papers, reordered)
  claim paperwork.receipts_left(papers, used) == paperwork.receipts_left(papers, reordered)

  prove every id: Int {
    used.any(trip => trip.ticket_id == id) == reordered.any(trip => trip.ticket_id == id)
  }

  prove every id: Int {
    used.any(trip => trip.receipt_id == id) == reordered.any(trip => trip.receipt_id == id)
  }
}
