// The corrections that bring paid loads to what they are worth under today's terms.
import json { Json }
import sql { Row }
import time { Date }
import ./haul { Delivery }
import ./ownership
import ./pay { Hold, Payment, Terms, Verdict }
import ./plates { Truck }
import ./travel
import ./units { Kes, Metres }

// What stays as it was paid. `pit_id` is the ticket's.
pub data PaidLoad is Row {
  ticket_id: Int,
  ticket_serial: Text,
  pit_id: Int,
  left_at: Moment,
  truck_id: Int,
  stretch_id: Int,
  chainage_m: Metres,
}

// What a sheet's line or an earlier correction gave a trucker for a load, settled or not.
pub data Share is Row { ticket_id: Int, trucker_id: Int, amount_kes: Kes }

pub data PaidBooks { terms: Terms, trucks: List<Truck>, loads: List<PaidLoad>, shares: List<Share> }

// The distance and the prices are those that gave the load's worth.
pub data Correction is Json, Row {
  trucker_id: Int,
  amount_kes: Kes,
  ticket_id: Int,
  ticket_serial: Text,
  distance_m: Int,
  per_load_kes: Kes,
  per_km_kes: Kes,
}

pub data Held is Json { ticket_id: Int, held_for: Hold }
pub data Repricing { corrections: List<Correction> = [], held: List<Held> = [] }

pub fn Repricing.total_kes(self) -> Kes { @corrections.sum(correction => correction.amount_kes) }

// ## Repricing

fn PaidBooks.worth(self, load: PaidLoad) -> Verdict {
  pit = @terms.sources.pits.first_where(each => each.id == load.pit_id)
    else panic("a paid load's pit is missing")
  day = travel.local_day(load.left_at)
  @terms.price(Delivery { pit, day, stretch_id: load.stretch_id, chainage_m: load.chainage_m })
}

fn PaidBooks.owner(self, load: PaidLoad) -> Int {
  truck = @trucks.first_where(each => each.id == load.truck_id)
    else panic("a paid load's truck is missing")
  ownership.owner_on(travel.local_day(load.left_at), truck, @terms.sales)
}

// `shares` are this load's.
fn correct(load: PaidLoad, worth: Payment, owner_id: Int, shares: [Share]) -> List<Correction> {
  var concerned = Set.of(shares.map(share => share.trucker_id))
  concerned.add(owner_id)

  var corrections = List<Correction>()
  for trucker_id in concerned.keys().sorted() {
    owed_kes = if trucker_id == owner_id { worth.amount_kes } else { 0 }
    given_kes =
      shares.sum(share => if share.trucker_id == trucker_id { share.amount_kes } else { 0 })
    if owed_kes == given_kes { continue }

    corrections.push(Correction {
      trucker_id,
      amount_kes: owed_kes - given_kes,
      ticket_id: load.ticket_id,
      ticket_serial: load.ticket_serial,
      distance_m: worth.haul.distance_m,
      per_load_kes: worth.rate.per_load_kes,
      per_km_kes: worth.rate.per_km_kes,
    })
  }

  corrections
}

// Covers the loads that left the pit on those days.
pub fn PaidBooks.reprice(self, from: Date, through: Date) -> Repricing {
  covered = @loads
    .filter(load => from <= travel.local_day(load.left_at) <= through)
    .sorted_by(load => load.ticket_id)
  shares_of = @shares.group_by(share => share.ticket_id)

  var due = Repricing {}
  for load in covered {
    match @worth(load) {
      :held(held_for) => due.held.push(Held { ticket_id: load.ticket_id, held_for })
      :payable(worth) => {
        shares = shares_of.get(load.ticket_id) else panic("a paid load's line is missing")
        due.corrections += correct(load, worth, @owner(load), shares)
      }
    }
  }

  due
}
