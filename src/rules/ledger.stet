// What truckers are owed, or owe, apart from their unpaid loads.
import format { Flat }
import json { Json }
import sql { Row }
import time { Date }
import ./units { Kes }

pub type Kind = advance | correction | refund
pub Kind is Json, Row

// A credit to the trucker if its amount is positive, and a debt if it's negative. Sheets show this,
// so none of it ever changes.
pub data Adjustment is Json, Row {
  id: Int,
  trucker_id: Int,
  kind: Kind,
  reason: Text,
  amount_kes: Kes,
  day: Date? = none,  // Only an advance has one.

  // Only a correction has these: its load, and the figures that gave that load's worth.
  ticket_id: Int? = none,
  ticket_serial: Text? = none,
  distance_m: Int? = none,
  per_load_kes: Kes? = none,
  per_km_kes: Kes? = none,
}

// `open_kes` is the part of the adjustment that is still to be settled.
pub data Balance is Json, Row { adjustment: Flat<Adjustment>, open_kes: Kes }

// The part of an adjustment that one sheet settles, and the part that it leaves open.
pub data Portion is Json, Row { adjustment: Flat<Adjustment>, settled_kes: Kes, carried_kes: Kes }

// An advance waits for a pay run through its day.
pub fn Balance.is_due(self, through: Date) -> Bool {
  claim result == not (@adjustment.value.day is some(day) and through < day)

  (@adjustment.value.day else through) <= through
}

// One trucker's sheet pays their loads and all of their credits. From that sum it recovers their
// debts in the order given, as far as it goes.
pub fn settle(loads_kes: Kes, balances: [Balance]) -> List<Portion> {
  require loads_kes >= 0

  var portions = List<Portion>()
  var left_kes = loads_kes + balances.sum(balance => max(balance.open_kes, 0))
  for Balance { adjustment, open_kes } in balances {
    settled_kes = max(open_kes, -left_kes)
    if settled_kes < 0 { left_kes += settled_kes }
    if settled_kes != 0 {
      portions.push(Portion { adjustment, settled_kes, carried_kes: open_kes - settled_kes })
    }
  }

  portions
}
