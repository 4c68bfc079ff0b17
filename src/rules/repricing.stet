// The corrections that bring paid loads to what they are worth under today's terms.
import json { Json }
import sql { Row }
import time { Date }
import ./haul { Delivery }
import ./ownership
import ./pay { Hold, Payment, Terms, Verdict }
import ./plates { Truck }
import ./travel
import ./units { Kes, Metres }

// A load as it was paid, but with its latest amendment's chainage. `pit_id` is the ticket's.
pub data PaidLoad is Row {
  ticket_id: Int,
  ticket_serial: Text,
  pit_id: Int,
  left_at: Moment,
  truck_id: Int,
  stretch_id: Int,
  chainage_m: Metres,
}

// What a sheet's line or an earlier correction gave a trucker for a load, settled or not.
pub data Share is Row { ticket_id: Int, trucker_id: Int, amount_kes: Kes }

pub data PaidBooks { terms: Terms, trucks: List<Truck>, loads: List<PaidLoad>, shares: List<Share> }

// The distance and the prices are those that gave the load's worth.
pub data Correction is Json, Row {
  trucker_id: Int,
  amount_kes: Kes,
  ticket_id: Int,
  ticket_serial: Text,
  distance_m: Int,
  per_load_kes: Kes,
  per_km_kes: Kes,
}

pub data Held is Json { ticket_id: Int, held_for: Hold }
pub data Repricing { corrections: List<Correction> = [], held: List<Held> = [] }

pub fn Repricing.total_kes(self) -> Kes { @corrections.sum(correction => correction.amount_kes) }

// ## What makes corrections right

spec fn left_within(load: PaidLoad, from: Date, through: Date) -> Bool {
  from <= travel.local_day(load.left_at) <= through
}

// Amounts in specs are in cents.
spec fn given(shares: [Share], ticket_id: Int, trucker_id: Int) -> Int {
  shares.sum(each => if each.ticket_id == ticket_id and each.trucker_id == trucker_id {
    each.amount_kes.units
  } else {
    0
  })
}

spec fn corrected(corrections: [Correction], ticket_id: Int, trucker_id: Int) -> Int {
  corrections.sum(each => if each.ticket_id == ticket_id and each.trucker_id == trucker_id {
    each.amount_kes.units
  } else {
    0
  })
}

// With these corrections, the owner has exactly the load's worth, and anyone else has nothing.
spec fn is_made_good(
  ticket_id: Int,
  worth: Payment,
  owner_id: Int,
  shares: [Share],
  corrections: [Correction],
) -> Bool {
  every id: Int {
    given(shares, ticket_id, id) + corrected(corrections, ticket_id, id)
      == if id == owner_id { worth.amount_kes.units } else { 0 }
  }
}

// The correction changes something, and shows its load and the figures of that load's worth.
spec fn is_for(correction: Correction, load: PaidLoad, worth: Payment) -> Bool {
  correction.amount_kes != 0
    and correction.ticket_id == load.ticket_id
    and correction.ticket_serial == load.ticket_serial
    and correction.distance_m == worth.haul.distance_m
    and correction.per_load_kes.units == worth.rate.per_load_kes.units
    and correction.per_km_kes.units == worth.rate.per_km_kes.units
}

// ## Repricing

fn PaidBooks.worth(self, load: PaidLoad) -> Verdict {
  claim any pit in @terms.sources.pits {
    delivery = Delivery {
      pit,
      day: travel.local_day(load.left_at),
      stretch_id: load.stretch_id,
      chainage_m: load.chainage_m,
    }

    pit.id == load.pit_id and pay.is_right_price(result, delivery, @terms)
  }

  pit = @terms.sources.pits.first_where(each => each.id == load.pit_id)
    else panic("a paid load's pit is missing")
  day = travel.local_day(load.left_at)
  @terms.price(Delivery { pit, day, stretch_id: load.stretch_id, chainage_m: load.chainage_m })
}

fn PaidBooks.owner(self, load: PaidLoad) -> Int {
  claim any truck in @trucks {
    truck.id == load.truck_id
      and ownership.is_owner_on(travel.local_day(load.left_at), result, truck, @terms.sales)
  }

  truck = @trucks.first_where(each => each.id == load.truck_id)
    else panic("a paid load's truck is missing")
  ownership.owner_on(travel.local_day(load.left_at), truck, @terms.sales)
}

fn correct(load: PaidLoad, worth: Payment, owner_id: Int, shares: [Share]) -> List<Correction> {
  proved require shares.all(share => share.ticket_id == load.ticket_id)
  claim is_made_good(load.ticket_id, worth, owner_id, shares, result)
  claim every correction in result { is_for(correction, load, worth) }

  var concerned = Set.of(shares.map(share => share.trucker_id))
  concerned.add(owner_id)

  var corrections = List<Correction>()
  ids = concerned.keys().sorted()
  for at, trucker_id in ids {
    invariant every id: Int {
      owed = if id == owner_id { worth.amount_kes.units } else { 0 }
      corrected(corrections, load.ticket_id, id)
        == if ids[..at].has(id) { owed - given(shares, load.ticket_id, id) } else { 0 }
    }

    owed_kes = if trucker_id == owner_id { worth.amount_kes } else { 0 }
    given_kes =
      shares.sum(share => if share.trucker_id == trucker_id { share.amount_kes } else { 0 })
    if owed_kes == given_kes { continue }

    corrections.push(Correction {
      trucker_id,
      amount_kes: owed_kes - given_kes,
      ticket_id: load.ticket_id,
      ticket_serial: load.ticket_serial,
      distance_m: worth.haul.distance_m,
      per_load_kes: worth.rate.per_load_kes,
      per_km_kes: worth.rate.per_km_kes,
    })
  }

  corrections
}

// Covers the loads that left the pit on those days.
pub fn PaidBooks.reprice(self, from: Date, through: Date) -> Repricing {
  // Each of those loads is made good, or else listed as held.
  claim if @loads.all_distinct(load => load.ticket_id) {
    every load in @loads {
      if left_within(load, from, through) {
        match @worth(load) {
          :payable(worth) =>
            is_made_good(load.ticket_id, worth, @owner(load), @shares, result.corrections)
          :held(held_for) => result.held.has(Held { ticket_id: load.ticket_id, held_for })
        }
      }
    }
  }

  // No other load is corrected or listed, and a held one isn't corrected.
  claim every correction in result.corrections {
    any load in @loads {
      left_within(load, from, through)
        and @worth(load) is :payable(worth)
        and is_for(correction, load, worth)
    }
  }

  claim every held in result.held {
    any load in @loads {
      left_within(load, from, through)
        and load.ticket_id == held.ticket_id
        and @worth(load) == :held(held.held_for)
    }
  }

  covered = @loads
    .filter(load => from <= travel.local_day(load.left_at) <= through)
    .sorted_by(load => load.ticket_id)
  shares_of = @shares.group_by(share => share.ticket_id)

  var due = Repricing {}
  for at, load in covered {
    invariant every correction in due.corrections {
      any done in covered[..at] {
        @worth(done) is :payable(worth) and is_for(correction, done, worth)
      }
    }

    invariant every held in due.held {
      any done in covered[..at] {
        done.ticket_id == held.ticket_id and @worth(done) == :held(held.held_for)
      }
    }

    invariant if covered.all_distinct(each => each.ticket_id) {
      every done in covered[..at] {
        match @worth(done) {
          :payable(worth) =>
            is_made_good(done.ticket_id, worth, @owner(done), @shares, due.corrections)
          :held(held_for) => due.held.has(Held { ticket_id: done.ticket_id, held_for })
        }
      }
    }

    match @worth(load) {
      :held(held_for) => due.held.push(Held { ticket_id: load.ticket_id, held_for })
      :payable(worth) => {
        shares = shares_of.get(load.ticket_id) else panic("a paid load's line is missing")
        added = correct(load, worth, @owner(load), shares)
        prove every id: Int {
          given(shares, load.ticket_id, id) == given(@shares, load.ticket_id, id)
        }

        prove if covered.all_distinct(each => each.ticket_id) {
          due.corrections.all(each => each.ticket_id != load.ticket_id)
        }

        proof other_loads_are_untouched(due.corrections, added, load.ticket_id)
        due.corrections += added
      }
    }
  }

  due
}

proof fn other_loads_are_untouched(earlier: [Correction], added: [Correction], own_id: Int) {
  require added.all(each => each.ticket_id == own_id)
  claim every ticket_id: Int {
    every id: Int {
      ticket_id == own_id
        or corrected(earlier + added, ticket_id, id) == corrected(earlier, ticket_id, id)
    }
  }

  claim if earlier.all(each => each.ticket_id != own_id) {
    every id: Int {
      corrected(earlier + added, own_id, id) == corrected(added, own_id, id)
    }
  }
}
