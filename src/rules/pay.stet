// What each load earns, or why it is held for the engineer.
import json { Json }
import sql { Row }
import time { Date }
import ./haul { Delivery, Distance, Haul, Sources }
import ./travel { Load }
import ./units { CubicMetres, Kes, Metres, Order, Price }

// The road from `from_m` up to, but not including, `to_m`.
pub data Stretch is Json, Row {
  id: Int,
  name: Text,
  from_m: Metres,
  to_m: Metres,
  ordered_m3: Order,
}

pub fn Stretch.covers(self, chainage_m: Metres) -> Bool { @from_m <= chainage_m < @to_m }

// A rate applies from its first day until the next rate's.
pub data Rate is Json, Row { first_day: Date, per_load_kes: Price, per_km_kes: Price }

// What the engineer has laid down for the job.
pub data Terms { sources: Sources, stretches: List<Stretch>, rates: List<Rate> }

pub type Hold = outside_stretches | pit_not_authorized | no_rate | order_filled
pub Hold is Json

pub data Payment { stretch_id: Int, haul: Haul, rate: Rate, amount_kes: Kes }
pub type Verdict = payable(Payment) | held(Hold)
pub data JudgedLoad { load: Load, verdict: Verdict }

fn rate_on(rates: [Rate], day: Date) -> Rate? {
  rates.filter(rate => rate.first_day <= day).max_by(rate => rate.first_day)
}

fn Rate.amount_for(self, distance_m: Distance) -> Kes {
  haulage = Kes(@per_km_kes).mul_div(distance_m, 1000, :half_up)
    else panic("prices and distances are small")
  @per_load_kes + haulage
}

// The payment has the latest rate to have begun, and the amount that its distance comes to at that
// rate, to the nearest cent.
spec fn is_rightly_priced(payment: Payment, load: Load, terms: Terms) -> Bool {
  (rate, day) = (payment.rate, travel.local_day(load.ticket.left_at))
  exact = rate.per_load_kes.units * 1000 + rate.per_km_kes.units * payment.haul.distance_m
  -500 < payment.amount_kes.units * 1000 - exact <= 500
    and terms.rates.has(rate)
    and rate.first_day <= day
    and not terms.rates.any(later => rate.first_day < later.first_day <= day)
}

fn Terms.haul_for(self, load: Load, stretch_id: Int) -> Haul? {
  (day, chainage_m) = (travel.local_day(load.ticket.left_at), load.receipt.chainage_m)
  @sources.paid_haul(Delivery { pit: load.pit, day, stretch_id, chainage_m })
}

// `credited` is the volume of the paid and payable loads before this one, by stretch.
fn Terms.judge(self, load: Load, credited: Map<Int, CubicMetres>) -> Verdict {
  claim if result is :payable(payment) { is_rightly_priced(payment, load, self) }
  claim if result is :payable(payment) { @haul_for(load, payment.stretch_id) == payment.haul }
  claim if result is :payable(payment) {
    has_room(@stretches, payment.stretch_id, load, (credited.get(payment.stretch_id) else 0).units)
  }

  (day, chainage_m) = (travel.local_day(load.ticket.left_at), load.receipt.chainage_m)
  stretch =
    @stretches.first_where(each => each.covers(chainage_m)) else return :held(:outside_stretches)
  paid_haul = @haul_for(load, stretch.id) else return :held(:pit_not_authorized)
  rate = rate_on(@rates, day) else return :held(:no_rate)
  if (credited.get(stretch.id) else 0) >= stretch.ordered_m3 { return :held(:order_filled) }

  :payable(Payment {
    stretch_id: stretch.id,
    haul: paid_haul,
    rate,
    amount_kes: rate.amount_for(paid_haul.distance_m),
  })
}

// The load was tipped on this stretch, and its order is still unfilled after the earlier loads.
// Volumes in specs are in hundredths of a cubic metre.
spec fn has_room(stretches: [Stretch], stretch_id: Int, load: Load, earlier: Int) -> Bool {
  any stretch in stretches {
    stretch.id == stretch_id
      and stretch.from_m <= load.receipt.chainage_m < stretch.to_m
      and earlier < stretch.ordered_m3.units
  }
}

spec fn payable_volume(judged: JudgedLoad, stretch_id: Int) -> Int {
  is_counted = judged.verdict is :payable(payment) and payment.stretch_id == stretch_id
  if is_counted { judged.load.truck.capacity_m3.units } else { 0 }
}

spec fn credited_volume(paid: Map<Int, CubicMetres>, loads: [JudgedLoad], stretch_id: Int) -> Int {
  (paid.get(stretch_id) else 0).units + loads.sum(judged => payable_volume(judged, stretch_id))
}

// An order goes to the loads that were tipped first, so the result is in that order. `paid` is the
// volume on issued sheets, by stretch.
pub fn Terms.judge_all(self, loads: [Load], paid: Map<Int, CubicMetres>) -> List<JudgedLoad> {
  claim is_permutation(result.map(judged => judged.load), loads)
  claim every at, judged in result {
    if judged.verdict is :payable(payment) {
      is_rightly_priced(payment, judged.load, self)
        and @haul_for(judged.load, payment.stretch_id) == payment.haul
        and has_room(
          @stretches,
          payment.stretch_id,
          judged.load,
          credited_volume(paid, result[..at], payment.stretch_id),
        )
    }
  }

  in_order = loads.sorted_by(load => (load.receipt.tipped_at, load.receipt.id))
  var judged = List<JudgedLoad>(), credited = copy paid
  for at, load in in_order {
    invariant judged.map(each => each.load) == in_order[..at]
    invariant every id: Int {
      (credited.get(id) else 0).units == credited_volume(paid, judged, id)
    }

    verdict = @judge(load, credited)
    if verdict is :payable(payment) {
      credited.get_or_insert(payment.stretch_id, 0) += load.truck.capacity_m3
    }

    judged.push(JudgedLoad { load, verdict })
  }

  judged
}
