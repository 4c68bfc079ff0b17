// The gravel that is missing: loads that never arrived, and orders that aren't filled.
import json { Json }
import ./pay { Stretch, Terms }
import ./settlement { Books, Settlement }
import ./travel { Ticket }
import ./units { CubicMetres }

// A ticket doesn't say where its truck is going, so it's overdue once the truck could have reached
// the far end of any stretch.
pub fn is_overdue(ticket: Ticket, terms: Terms, now: Moment) -> Bool {
  // No load is called lost while its truck could still be on the way to some stretch.
  claim if result
      and terms.sources.pits.first_where(each => each.id == ticket.pit_id) is some(own) {
    every stretch in terms.stretches {
      every chainage_m in stretch.from_m..stretch.to_m {
        ticket.due_by(own.distance_to(chainage_m)) < now
      }
    }
  }

  // Nor is a loss hidden once the truck has had time to reach the road, and both ends of each.
  claim if not result
      and terms.sources.pits.first_where(each => each.id == ticket.pit_id) is some(own) {
    now <= ticket.due_by(own.track_m) or any stretch in terms.stretches {
      now <= ticket.due_by(own.distance_to(stretch.from_m))
        or now <= ticket.due_by(own.distance_to(stretch.to_m))
    }
  }

  pit = terms.sources.pits.first_where(each => each.id == ticket.pit_id)
    else panic("a ticket's pit is missing")
  now > ticket.due_by(pit.track_m) and terms.stretches.all(stretch => {
    now > ticket.due_by(max(pit.distance_to(stretch.from_m), pit.distance_to(stretch.to_m)))
  })
}

// A held load counts as delivered, since its gravel is on the road. A receipt with no ticket
// doesn't, but the engineer should look into those before sending more.
pub data Progress is Json {
  stretch: Stretch,
  paid_m3: CubicMetres,
  delivered_m3: CubicMetres,
  needed_m3: CubicMetres,
  unpaired_receipts: Int,
}

pub fn progress(stretch: Stretch, books: Books, settled: Settlement) -> Progress {
  claim result.delivered_m3.units
    == (books.paid.volumes.get(stretch.id) else 0).units + settled.loads.sum(judged => {
      if pay.was_tipped_on(judged.load, stretch) { judged.load.truck.capacity_m3.units } else { 0 }
    })

  claim result.needed_m3.units == max(stretch.ordered_m3.units - result.delivered_m3.units, 0)

  paid_m3 = books.paid.volumes.get(stretch.id) else 0
  var delivered_m3 = paid_m3
  for judged in settled.loads {
    if stretch.covers(judged.load.receipt.chainage_m) {
      delivered_m3 += judged.load.truck.capacity_m3
    }
  }

  Progress {
    stretch,
    paid_m3,
    delivered_m3,
    needed_m3: max(stretch.ordered_m3 - delivered_m3, 0),
    unpaired_receipts: settled.unpaired_receipts.count(
      left => stretch.covers(left.receipt.chainage_m)
    ),
  }
}
