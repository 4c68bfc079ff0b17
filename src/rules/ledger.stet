// What truckers are owed, or owe, apart from their unpaid loads.
import format { Flat }
import json { Json }
import sql { Row }
import time { Date }
import ./units { Kes }

pub type Kind = advance | correction | refund
pub Kind is Json, Row

// A credit to the trucker if its amount is positive, and a debt if it's negative. Sheets show this,
// so none of it ever changes.
pub data Adjustment is Json, Row {
  id: Int,
  trucker_id: Int,
  kind: Kind,
  reason: Text,
  amount_kes: Kes,
  day: Date? = none,  // Only an advance has one.
}

// `open_kes` is the part of the adjustment that is still to be settled.
pub data Balance is Json, Row { adjustment: Flat<Adjustment>, open_kes: Kes }
