// What truckers are owed, or owe, apart from their unpaid loads.
import format { Flat }
import json { Json }
import sql { Row }
import time { Date }
import ./units { Kes }

pub type Kind = advance | correction | refund
pub Kind is Json, Row

// A credit to the trucker if its amount is positive, and a debt if it's negative. Sheets show this,
// so none of it ever changes.
pub data Adjustment is Json, Row {
  id: Int,
  trucker_id: Int,
  kind: Kind,
  reason: Text,
  amount_kes: Kes,
  day: Date? = none,  // Only an advance has one.

  // Only a correction has these: its load, and the figures that gave that load's worth.
  ticket_id: Int? = none,
  ticket_serial: Text? = none,
  distance_m: Int? = none,
  per_load_kes: Kes? = none,
  per_km_kes: Kes? = none,
}

// `open_kes` is the part of the adjustment that is still to be settled.
pub data Balance is Json, Row { adjustment: Flat<Adjustment>, open_kes: Kes }

// The part of an adjustment that one sheet settles, and the part that it leaves open.
pub data Portion is Json, Row { adjustment: Flat<Adjustment>, settled_kes: Kes, carried_kes: Kes }

// ## What makes a sheet's portions right

// Amounts in specs are in cents.
spec fn credits(balances: [Balance]) -> Int { balances.sum(each => max(each.open_kes.units, 0)) }
pub spec fn debts(balances: [Balance]) -> Int { balances.sum(each => max(-each.open_kes.units, 0)) }

pub spec fn recovered(portions: [Portion]) -> Int {
  portions.sum(each => max(-each.settled_kes.units, 0))
}

// A credit is paid in full. A debt takes what the loads and credits leave after the earlier debts.
spec fn to_settle(balance: Balance, earlier: [Balance], gross: Int) -> Int {
  open = balance.open_kes.units
  if open > 0 { open } else { -min(-open, max(gross - debts(earlier), 0)) }
}

spec fn is_portion_of(portion: Portion, balance: Balance, settled: Int) -> Bool {
  portion.adjustment.value == balance.adjustment.value
    and portion.settled_kes.units == settled
    and portion.carried_kes.units == balance.open_kes.units - settled
}

// There is a portion for each balance that has something to settle, and for no other.
pub spec fn are_rightly_settled(portions: [Portion], loads: Int, balances: [Balance]) -> Bool {
  gross = loads + credits(balances)
  has_no_extra = every portion in portions {
    portion.settled_kes != 0 and any at, balance in balances {
      is_portion_of(portion, balance, to_settle(balance, balances[..at], gross))
    }
  }

  has_no_extra and every at, balance in balances {
    settled = to_settle(balance, balances[..at], gross)
    settled == 0 or portions.any(portion => is_portion_of(portion, balance, settled))
  }
}

// The portion takes some or all of what was open, and carries the rest.
pub spec fn is_within(portion: Portion, balance: Balance) -> Bool {
  open = balance.open_kes.units
  is_portion_of(portion, balance, portion.settled_kes.units)
    and min(open, 0) <= portion.settled_kes.units <= max(open, 0)
}

pub spec fn are_balances_in_order(balances: [Balance]) -> Bool {
  every j in 0..balances.size {
    every i in 0..j {
      balances[i].adjustment.value.id < balances[j].adjustment.value.id
    }
  }
}

pub spec fn are_portions_in_order(portions: [Portion]) -> Bool {
  every j in 0..portions.size {
    every i in 0..j {
      portions[i].adjustment.value.id < portions[j].adjustment.value.id
    }
  }
}

// ## Settling

// An advance waits for a pay run through its day.
pub fn Balance.is_due(self, through: Date) -> Bool {
  claim result == not (@adjustment.value.day is some(day) and through < day)

  (@adjustment.value.day else through) <= through
}

// One trucker's sheet pays their loads and all of their credits. From that sum it recovers their
// debts in the order given, as far as it goes.
pub fn settle(loads_kes: Kes, balances: [Balance]) -> List<Portion> {
  require loads_kes >= 0
  claim are_rightly_settled(result, loads_kes.units, balances)

  // Nothing is settled twice, or beyond what is open.
  claim if are_balances_in_order(balances) { are_portions_in_order(result) }
  claim every portion in result { balances.any(balance => is_within(portion, balance)) }

  // The trucker gets all that they are owed on the whole, and is never asked to pay.
  claim loads_kes.units + result.sum(portion => portion.settled_kes.units)
    == max(loads_kes.units + balances.sum(balance => balance.open_kes.units), 0)

  // All of the debts are recovered, but for what the loads and credits don't cover.
  claim debts(balances) - recovered(result)
    == max(-loads_kes.units - balances.sum(balance => balance.open_kes.units), 0)

  var portions = List<Portion>()
  var left_kes = loads_kes + balances.sum(balance => max(balance.open_kes, 0))
  spec gross = loads_kes.units + credits(balances)
  for at, Balance { adjustment, open_kes } in balances {
    invariant left_kes.units == max(gross - debts(balances[..at]), 0)
    invariant portions.sum(portion => portion.settled_kes.units)
      == credits(balances[..at]) + left_kes.units - gross
    invariant recovered(portions) == gross - left_kes.units
    invariant every portion in portions {
      portion.settled_kes != 0 and any i in 0..at {
        is_portion_of(portion, balances[i], to_settle(balances[i], balances[..i], gross))
      }
    }

    invariant every i in 0..at {
      settled = to_settle(balances[i], balances[..i], gross)
      settled == 0 or portions.any(portion => is_portion_of(portion, balances[i], settled))
    }

    invariant if are_balances_in_order(balances) { are_portions_in_order(portions) }

    settled_kes = max(open_kes, -left_kes)
    if settled_kes < 0 { left_kes += settled_kes }
    if settled_kes != 0 {
      portions.push(Portion { adjustment, settled_kes, carried_kes: open_kes - settled_kes })
    }
  }

  portions
}

// What is left of one trucker's debts, as a positive amount, once these portions are settled.
pub fn owing(balances: [Balance], portions: [Portion]) -> Kes {
  claim result.units == debts(balances) - recovered(portions)

  balances.sum(balance => max(-balance.open_kes, 0))
    - portions.sum(portion => max(-portion.settled_kes, 0))
}
