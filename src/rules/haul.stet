// Which pit a load's distance is paid from.
import json { Json }
import sql { Row }
import time { Date }
import ./units { Metres }

// The pit's track is `track_m` long, and meets the road at `chainage_m`.
pub data Pit is Json, Row {
  id: Int,
  name: Text,
  chainage_m: Metres,
  track_m: Metres,
  approved_from: Date?,
}

// A pit is open on every day that none of its closures covers. A closure may have no end.
pub data Closure is Json, Row { id: Int, pit_id: Int, first_day: Date, last_day: Date? }

// The engineer's permission to haul from one pit to one stretch, and be paid for the whole way.
pub data Authorization is Json, Row {
  id: Int,
  pit_id: Int,
  stretch_id: Int,
  first_day: Date,
  last_day: Date,
}

pub data Sources { pits: List<Pit>, closures: List<Closure>, authorizations: List<Authorization> }

// A load that left `pit` on `day`, and was tipped at `chainage_m`.
pub data Delivery { pit: Pit, day: Date, stretch_id: Int, chainage_m: Metres }

// The longest track, and then the longest road.
pub type Distance = Int where 0 <= it <= 2_000_000

// The distance that is paid for, and the pit that it is measured from.
pub data Haul { pit_id: Int, distance_m: Distance, authorization_id: Int? = none }

pub fn Pit.distance_to(self, chainage_m: Metres) -> Distance {
  claim result == @track_m + max(chainage_m, @chainage_m) - min(chainage_m, @chainage_m)

  @track_m + (chainage_m - @chainage_m).abs()
}

spec fn is_approved_and_open(pit: Pit, closures: [Closure], day: Date) -> Bool {
  pit.approved_from is some(approved) and approved <= day and every closure in closures {
    closure.pit_id != pit.id
      or day < closure.first_day
      or (closure.last_day is some(last) and last < day)
  }
}

spec fn authorizes(permit: Authorization, delivery: Delivery) -> Bool {
  permit.pit_id == delivery.pit.id
    and permit.stretch_id == delivery.stretch_id
    and permit.first_day <= delivery.day <= permit.last_day
}

fn Closure.covers(self, day: Date) -> Bool {
  if @last_day is some(last) { @first_day <= day <= last } else { @first_day <= day }
}

fn Sources.is_usable(self, pit: Pit, day: Date) -> Bool {
  claim result == is_approved_and_open(pit, @closures, day)

  approved = pit.approved_from else return false
  approved <= day and not @closures.any(closure => closure.pit_id == pit.id and closure.covers(day))
}

fn Authorization.covers(self, delivery: Delivery) -> Bool {
  @pit_id == delivery.pit.id
    and @stretch_id == delivery.stretch_id
    and @first_day <= delivery.day <= @last_day
}

// Returns none if the load needs an authorization, because no approved pit was open within the
// distance that the truck drove.
pub fn Sources.paid_haul(self, delivery: Delivery) -> Haul? {
  spec driven_m = delivery.pit.distance_to(delivery.chainage_m)
  spec is_authorized = any permit in @authorizations { authorizes(permit, delivery) }

  // Nobody is paid for more distance than they drove.
  claim if result is some(haul) { haul.distance_m <= driven_m }

  // An authorized load is paid from its own pit.
  claim if is_authorized {
    result is some(haul) and haul.pit_id == delivery.pit.id and haul.distance_m == driven_m
  }

  // Any other is paid from an approved pit that was open,
  claim if not is_authorized and result is some(haul) {
    any pit in @pits {
      is_approved_and_open(pit, @closures, delivery.day)
        and haul.pit_id == pit.id
        and haul.distance_m == pit.distance_to(delivery.chainage_m)
    }
  }

  // and no such pit is nearer. It goes unpaid only if they are all further than the truck drove.
  claim every pit in @pits {
    if not is_authorized and is_approved_and_open(pit, @closures, delivery.day) {
      if result is some(haul) {
        haul.distance_m <= pit.distance_to(delivery.chainage_m)
      } else {
        driven_m < pit.distance_to(delivery.chainage_m)
      }
    }
  }

  driven = Haul {
    pit_id: delivery.pit.id,
    distance_m: delivery.pit.distance_to(delivery.chainage_m),
  }

  if @authorizations.first_where(permit => permit.covers(delivery)) is some(permit) {
    return Haul { ..driven, authorization_id: permit.id }
  }

  usable = @pits.filter(pit => @is_usable(pit, delivery.day))
  nearest = try usable.min_by(pit => pit.distance_to(delivery.chainage_m))
  distance_m = nearest.distance_to(delivery.chainage_m)
  if distance_m > driven.distance_m { return none }
  Haul { pit_id: nearest.id, distance_m }
}
