// What each load earns, or why it is held for the engineer.
import json { Json }
import sql { Row }
import time { Date }
import ./haul { Delivery, Distance, Haul, Sources }
import ./ownership { Sale }
import ./travel { Load }
import ./units { CubicMetres, Kes, Metres, Order, Price }

// The road from `from_m` up to, but not including, `to_m`.
pub data Stretch is Json, Row {
  id: Int,
  name: Text,
  from_m: Metres,
  to_m: Metres,
  ordered_m3: Order,
}

pub fn Stretch.covers(self, chainage_m: Metres) -> Bool { @from_m <= chainage_m < @to_m }

// A rate applies from its first day until the next rate's.
pub data Rate is Json, Row { first_day: Date, per_load_kes: Price, per_km_kes: Price }

// What the engineer has laid down for the job.
pub data Terms {
  sources: Sources,
  stretches: List<Stretch>,
  rates: List<Rate>,
  sales: List<Sale> = [],
}

// The id of the trucker who is owed for this load.
pub fn Terms.payee(self, load: Load) -> Int {
  ownership.owner_on(travel.local_day(load.ticket.left_at), load.truck, @sales)
}

pub type Hold = blocks_other_loads | outside_stretches | pit_not_authorized | no_rate | order_filled
pub Hold is Json

pub data Payment { stretch_id: Int, haul: Haul, rate: Rate, amount_kes: Kes }
pub type Verdict = payable(Payment) | held(Hold)
pub data JudgedLoad { load: Load, verdict: Verdict }

// ## What makes a verdict right

// The payment has the latest rate to have begun, and the amount that its distance comes to at that
// rate, to the nearest cent.
spec fn is_rightly_priced(payment: Payment, day: Date, terms: Terms) -> Bool {
  rate = payment.rate
  exact = rate.per_load_kes.units * 1000 + rate.per_km_kes.units * payment.haul.distance_m
  -500 < payment.amount_kes.units * 1000 - exact <= 500
    and terms.rates.has(rate)
    and rate.first_day <= day
    and not terms.rates.any(later => rate.first_day < later.first_day <= day)
}

// The distance rule goes by the load's own pit, its ticket's day and its receipt's chainage.
spec fn delivery_of(load: Load, stretch_id: Int) -> Delivery {
  Delivery {
    pit: load.pit,
    day: travel.local_day(load.ticket.left_at),
    stretch_id,
    chainage_m: load.receipt.chainage_m,
  }
}

// The payment has the right price and distance, which is no more than the truck drove.
spec fn is_earned(payment: Payment, delivery: Delivery, terms: Terms) -> Bool {
  is_rightly_priced(payment, delivery.day, terms)
    and haul.is_right_haul(payment.haul, delivery, terms.sources)
    and payment.haul.distance_m <= delivery.pit.distance_to(delivery.chainage_m)
}

// The delivery earns that payment, orders aside, or lacks a pit or else a rate.
pub spec fn is_right_price(verdict: Verdict, delivery: Delivery, terms: Terms) -> Bool {
  match verdict {
    :payable(payment) =>
      payment.stretch_id == delivery.stretch_id and is_earned(payment, delivery, terms)
    :held(:pit_not_authorized) => haul.needs_authorization(delivery, terms.sources)
    :held(:no_rate) => not haul.needs_authorization(delivery, terms.sources)
      and terms.rates.all(rate => delivery.day < rate.first_day)
    :held(:blocks_other_loads | :outside_stretches | :order_filled) => false
  }
}

pub spec fn was_tipped_on(load: Load, stretch: Stretch) -> Bool {
  stretch.from_m <= load.receipt.chainage_m < stretch.to_m
}

// Volumes in specs are in hundredths of a cubic metre.
pub spec fn payable_volume(judged: JudgedLoad, stretch_id: Int) -> Int {
  is_counted = judged.verdict is :payable(payment) and payment.stretch_id == stretch_id
  if is_counted { judged.load.truck.capacity_m3.units } else { 0 }
}

pub spec fn credited_volume(
  paid: Map<Int, CubicMetres>,
  loads: [JudgedLoad],
  stretch_id: Int,
) -> Int {
  (paid.get(stretch_id) else 0).units + loads.sum(judged => payable_volume(judged, stretch_id))
}

pub spec fn has_room(stretch: Stretch, paid: Map<Int, CubicMetres>, earlier: [JudgedLoad]) -> Bool {
  credited_volume(paid, earlier, stretch.id) < stretch.ordered_m3.units
}

// A payable load is charged to the stretch where it was tipped, whose order the paid and earlier
// loads haven't filled. A held load's reason is true, and blocking comes ahead of any other.
pub spec fn is_right_verdict(
  verdict: Verdict,
  load: Load,
  terms: Terms,
  paid: Map<Int, CubicMetres>,
  earlier: [JudgedLoad],
) -> Bool {
  if not load.blocked.is_empty() { return verdict is :held(:blocks_other_loads) }

  match verdict {
    :payable(payment) => is_earned(payment, delivery_of(load, payment.stretch_id), terms)
      and any stretch in terms.stretches {
        stretch.id == payment.stretch_id
          and was_tipped_on(load, stretch)
          and has_room(stretch, paid, earlier)
      }
    :held(:blocks_other_loads) => false
    :held(:outside_stretches) => every stretch in terms.stretches {
      not was_tipped_on(load, stretch)
    }
    :held(:pit_not_authorized) => any stretch in terms.stretches {
      was_tipped_on(load, stretch)
        and haul.needs_authorization(delivery_of(load, stretch.id), terms.sources)
    }
    :held(:no_rate) => every rate in terms.rates {
      travel.local_day(load.ticket.left_at) < rate.first_day
    }
    :held(:order_filled) => any stretch in terms.stretches {
      was_tipped_on(load, stretch) and not has_room(stretch, paid, earlier)
    }
  }
}

// An order goes to the loads that were tipped first, so they are judged in that order.
pub spec fn are_rightly_judged(
  loads: [JudgedLoad],
  terms: Terms,
  paid: Map<Int, CubicMetres>,
) -> Bool {
  is_in_order = every j in 0..loads.size {
    every i in 0..j {
      loads[i].load.receipt.tipped_at <= loads[j].load.receipt.tipped_at
    }
  }

  is_in_order and every at, judged in loads {
    is_right_verdict(judged.verdict, judged.load, terms, paid, loads[..at])
  }
}

// ## Judging

fn rate_on(rates: [Rate], day: Date) -> Rate? {
  rates.filter(rate => rate.first_day <= day).max_by(rate => rate.first_day)
}

fn Rate.amount_for(self, distance_m: Distance) -> Kes {
  haulage = Kes(@per_km_kes).mul_div(distance_m, 1000, :half_up)
    else panic("prices and distances are small")
  @per_load_kes + haulage
}

// What a delivery earns if its order has room.
pub fn Terms.price(self, delivery: Delivery) -> Verdict {
  claim is_right_price(result, delivery, self)

  paid_haul = @sources.paid_haul(delivery) else return :held(:pit_not_authorized)
  rate = rate_on(@rates, delivery.day) else return :held(:no_rate)
  :payable(Payment {
    stretch_id: delivery.stretch_id,
    haul: paid_haul,
    rate,
    amount_kes: rate.amount_for(paid_haul.distance_m),
  })
}

// `credited` is the volume of the paid and payable loads before this one, by stretch.
fn Terms.judge(self, load: Load, credited: Map<Int, CubicMetres>) -> Verdict {
  claim is_right_verdict(result, load, self, credited, [])

  if not load.blocked.is_empty() { return :held(:blocks_other_loads) }

  (day, chainage_m) = (travel.local_day(load.ticket.left_at), load.receipt.chainage_m)
  stretch =
    @stretches.first_where(each => each.covers(chainage_m)) else return :held(:outside_stretches)
  priced = @price(Delivery { pit: load.pit, day, stretch_id: stretch.id, chainage_m })
  is_filled = (credited.get(stretch.id) else 0) >= stretch.ordered_m3
  if priced is :payable(_) and is_filled { :held(:order_filled) } else { priced }
}

// `paid` is the volume on issued sheets, by stretch.
pub fn Terms.judge_all(self, loads: [Load], paid: Map<Int, CubicMetres>) -> List<JudgedLoad> {
  claim is_permutation(result.map(judged => judged.load), loads)
  claim are_rightly_judged(result, self, paid)

  in_order = loads.sorted_by(load => (load.receipt.tipped_at, load.receipt.id))
  var judged = List<JudgedLoad>(), credited = copy paid
  for at, load in in_order {
    invariant judged.map(each => each.load) == in_order[..at]
    invariant every id: Int {
      (credited.get(id) else 0).units == credited_volume(paid, judged, id)
    }

    verdict = @judge(load, credited)
    if verdict is :payable(payment) {
      credited.get_or_insert(payment.stretch_id, 0) += load.truck.capacity_m3
    }

    judged.push(JudgedLoad { load, verdict })
  }

  judged
}
