// Which pit a load's distance is paid from.
import json { Json }
import sql { Row }
import time { Date }
import ./units { Metres }

// The pit's track is `track_m` long, and meets the road at `chainage_m`.
pub data Pit is Json, Row {
  id: Int,
  name: Text,
  chainage_m: Metres,
  track_m: Metres,
  approved_from: Date?,
}

// A pit is open on every day that none of its closures covers. A closure may have no end.
pub data Closure is Json, Row { id: Int, pit_id: Int, first_day: Date, last_day: Date? }

// The engineer's permission to haul from one pit to one stretch, and be paid for the whole way.
pub data Authorization is Json, Row {
  id: Int,
  pit_id: Int,
  stretch_id: Int,
  first_day: Date,
  last_day: Date,
}

pub data Sources { pits: List<Pit>, closures: List<Closure>, authorizations: List<Authorization> }

// A load that left `pit` on `day`, and was tipped at `chainage_m`.
pub data Delivery { pit: Pit, day: Date, stretch_id: Int, chainage_m: Metres }

// The longest track, and then the longest road.
pub type Distance = Int where 0 <= it <= 2_000_000

// The distance that is paid for, and the pit that it is measured from.
pub data Haul { pit_id: Int, distance_m: Distance, authorization_id: Int? = none }

pub fn Pit.distance_to(self, chainage_m: Metres) -> Distance {
  claim result == @track_m + max(chainage_m, @chainage_m) - min(chainage_m, @chainage_m)

  @track_m + (chainage_m - @chainage_m).abs()
}

spec fn is_approved_and_open(pit: Pit, closures: [Closure], day: Date) -> Bool {
  pit.approved_from is some(approved) and approved <= day and every closure in closures {
    closure.pit_id != pit.id
      or day < closure.first_day
      or (closure.last_day is some(last) and last < day)
  }
}

spec fn authorizes(permit: Authorization, delivery: Delivery) -> Bool {
  permit.pit_id == delivery.pit.id
    and permit.stretch_id == delivery.stretch_id
    and permit.first_day <= delivery.day <= permit.last_day
}

spec fn is_authorized(delivery: Delivery, sources: Sources) -> Bool {
  any permit in sources.authorizations { authorizes(permit, delivery) }
}

spec fn has_open_pit_within(distance_m: Int, delivery: Delivery, sources: Sources) -> Bool {
  any pit in sources.pits {
    is_approved_and_open(pit, sources.closures, delivery.day)
      and pit.distance_to(delivery.chainage_m) <= distance_m
  }
}

fn Closure.covers(self, day: Date) -> Bool {
  if @last_day is some(last) { @first_day <= day <= last } else { @first_day <= day }
}

fn Sources.is_usable(self, pit: Pit, day: Date) -> Bool {
  claim result == is_approved_and_open(pit, @closures, day)

  approved = pit.approved_from else return false
  approved <= day and not @closures.any(closure => closure.pit_id == pit.id and closure.covers(day))
}

fn Authorization.covers(self, delivery: Delivery) -> Bool {
  @pit_id == delivery.pit.id
    and @stretch_id == delivery.stretch_id
    and @first_day <= delivery.day <= @last_day
}

// An authorized load is paid from its own pit. Any other is paid from an approved pit that was
// open, and no such pit is nearer.
pub spec fn is_right_haul(haul: Haul, delivery: Delivery, sources: Sources) -> Bool {
  (day, chainage_m) = (delivery.day, delivery.chainage_m)
  if is_authorized(delivery, sources) {
    haul.pit_id == delivery.pit.id
      and haul.distance_m == delivery.pit.distance_to(chainage_m)
      and any permit in sources.authorizations {
        authorizes(permit, delivery) and haul.authorization_id == permit.id
      }
  } else {
    is_from_open_pit = any pit in sources.pits {
      is_approved_and_open(pit, sources.closures, day)
        and haul.pit_id == pit.id
        and haul.distance_m == pit.distance_to(chainage_m)
    }

    is_from_open_pit
      and not has_open_pit_within(haul.distance_m - 1, delivery, sources)
      and haul.authorization_id is none
  }
}

// The load isn't authorized, and no approved pit was open within the distance that it was driven.
pub spec fn needs_authorization(delivery: Delivery, sources: Sources) -> Bool {
  driven_m = delivery.pit.distance_to(delivery.chainage_m)
  not is_authorized(delivery, sources) and not has_open_pit_within(driven_m, delivery, sources)
}

pub fn Sources.paid_haul(self, delivery: Delivery) -> Haul? {
  claim if result is some(haul) { is_right_haul(haul, delivery, self) }
  claim (result is none) == needs_authorization(delivery, self)

  // Nobody is paid for more distance than they drove.
  claim if result is some(haul) {
    haul.distance_m <= delivery.pit.distance_to(delivery.chainage_m)
  }

  driven = Haul {
    pit_id: delivery.pit.id,
    distance_m: delivery.pit.distance_to(delivery.chainage_m),
  }

  if @authorizations.first_where(permit => permit.covers(delivery)) is some(permit) {
    return Haul { ..driven, authorization_id: permit.id }
  }

  usable = @pits.filter(pit => @is_usable(pit, delivery.day))
  nearest = try usable.min_by(pit => pit.distance_to(delivery.chainage_m))
  distance_m = nearest.distance_to(delivery.chainage_m)
  if distance_m > driven.distance_m { return none }
  Haul { pit_id: nearest.id, distance_m }
}
