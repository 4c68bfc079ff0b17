// The trips that trucks are credited with. A load can only be paid if its trip is in a Logbook.
import sql { Row }

// A pit ticket and a roadside receipt that together keep a truck busy from `starts_at` through
// `ends_at`.
pub data Trip is Row {
  ticket_id: Int,
  receipt_id: Int,
  truck_id: Int,
  starts_at: Moment,
  ends_at: Moment,
}

// Both may be paid: they share no paper, and if they share a truck, one ends before the other
// starts.
pub spec fn are_separate(a: Trip, b: Trip) -> Bool {
  a.ticket_id != b.ticket_id
    and a.receipt_id != b.receipt_id
    and (a.truck_id != b.truck_id or a.ends_at < b.starts_at or b.ends_at < a.starts_at)
}

pub spec fn are_all_separate(trips: [Trip]) -> Bool {
  every j in 0..trips.size {
    every i in 0..j { are_separate(trips[i], trips[j]) }
  }
}

pub fn Trip.overlaps(self, other: Trip) -> Bool {
  @starts_at <= other.ends_at and other.starts_at <= @ends_at
}

pub type Logbook {
  pub readonly trips: List<Trip> = [],

  // These are indexes of `trips`.
  ticket_ids: Set<Int> = Set(),
  receipt_ids: Set<Int> = Set(),
  by_truck: Map<Int, List<Trip>> = Map(),
}
  claim are_all_separate(@trips)
  claim every trip in @trips {
    @ticket_ids.has(trip.ticket_id)
      and @receipt_ids.has(trip.receipt_id)
      and @by_truck.get(trip.truck_id) is some(own)
      and own.has(trip)
  }
  claim every id in @ticket_ids { @trips.any(trip => trip.ticket_id == id) }
  claim every id in @receipt_ids { @trips.any(trip => trip.receipt_id == id) }
  claim every id, own in @by_truck { own.all(trip => trip.truck_id == id and @trips.has(trip)) }

pub fn Logbook.new() -> Logbook { Logbook {} }

pub fn Logbook.has_ticket(self, id: Int) -> Bool { @ticket_ids.has(id) }
pub fn Logbook.has_receipt(self, id: Int) -> Bool { @receipt_ids.has(id) }

pub fn Logbook.is_truck_busy(self, trip: Trip) -> Bool {
  own = @by_truck.get(trip.truck_id) else return false
  own.any(other => other.overlaps(trip))
}

// Adds the trip, or returns false if one of its papers is used or its truck is busy.
pub fn Logbook.credit(edit self, trip: Trip) -> Bool {
  claim result == every earlier in old @trips { are_separate(earlier, trip) }
  claim @trips == if result { old @trips + [trip] } else { old @trips }

  if @has_ticket(trip.ticket_id) or @has_receipt(trip.receipt_id) or @is_truck_busy(trip) {
    return false
  }

  @trips.push(trip)
  @ticket_ids.add(trip.ticket_id)
  @receipt_ids.add(trip.receipt_id)
  @by_truck.get_or_insert(trip.truck_id, []).push(trip)
  true
}
