// Puts the rules together: from the papers and the engineer's terms to what is owed for each load.
import ./pairing { Papers, UnpairedReceipt, UnpairedTicket }
import ./pay { JudgedLoad, Terms }
import ./plates { Truck }
import ./trips { Logbook, Trip }
import ./units { CubicMetres }

// What is on the sheets that have been issued. `volumes` is by stretch.
pub data Paid { trips: List<Trip> = [], volumes: Map<Int, CubicMetres> = Map() }

pub data Books { terms: Terms, trucks: List<Truck>, papers: Papers, paid: Paid }

pub data Settlement {
  loads: List<JudgedLoad>,
  unpaired_tickets: List<UnpairedTicket>,
  unpaired_receipts: List<UnpairedReceipt>,
}

pub fn Books.settle(self) -> Settlement {
  claim trips.are_all_separate(@paid.trips + result.loads.map(judged => judged.load.trip()))

  var logbook = Logbook()
  for trip in @paid.trips {
    if not logbook.credit(trip) { panic("the database keeps paid trips apart") }
  }

  paired = pairing.pair(edit logbook, @papers, @trucks, @terms.sources.pits)
  loads = @terms.judge_all(paired.loads, @paid.volumes)

  // The logbook holds the paid trips and then the loads', which judging only reorders.
  prove identical(logbook.trips, @paid.trips + paired.loads.map(load => load.trip()))

  Settlement {
    loads,
    unpaired_tickets: paired.unpaired_tickets,
    unpaired_receipts: paired.unpaired_receipts,
  }
}
