// Values that the rules' tests share.
import format { Flat }
import time { Date }
import ./haul { Pit }
import ./ledger { Adjustment, Balance }
import ./plates { Truck }
import ./travel { Receipt, Ticket }
import ./units { Kes, Metres }

pub fn february(day: Int) -> Date { Date.of(2027, 2, day) else panic("no such day") }

// Kambi is 2 km off the start of the road, and Mto is 1 km off its 20th kilometre.
pub fn kambi() -> Pit {
  Pit { id: 1, name: "Kambi", chainage_m: 0, track_m: 2000, approved_from: february(1) }
}

pub fn mto() -> Pit {
  Pit { id: 2, name: "Mto", chainage_m: 20_000, track_m: 1000, approved_from: february(5) }
}

// The first two plates differ in one digit.
pub fn trucks() -> List<Truck> {
  [
    Truck { id: 1, plate: "KDA 123B", first_trucker_id: 1, capacity_m3: 7 },
    Truck { id: 2, plate: "KDA 124B", first_trucker_id: 1, capacity_m3: 7 },
    Truck { id: 3, plate: "KCS 905M", first_trucker_id: 2, capacity_m3: 12 },
  ]
}

// This many minutes after 08:00 in Kenya on the 8th of February.
pub fn minute(n: Int) -> Moment { february(8).start_of_day() + 5h + n * 1m }

// A ticket from Kambi.
pub fn ticket(id: Int, at: Int, plate: Str = "KCS 905M") -> Ticket {
  Ticket { id, serial: "T{id}", plate, pit_id: 1, left_at: minute(at) }
}

// By default it's 20 km from Kambi, which plausibly takes from 10 to 160 minutes.
pub fn receipt(id: Int, at: Int, plate: Str = "KCS 905M", chainage_m: Metres = 18_000) -> Receipt {
  Receipt { id, serial: "R{id}", plate, chainage_m, tipped_at: minute(at) }
}

// A correction of which nothing has been settled.
pub fn balance(id: Int, open_kes: Kes, trucker_id: Int = 1) -> Balance {
  adjustment = Adjustment {
    id,
    trucker_id,
    kind: :correction,
    reason: "Rate",
    amount_kes: open_kes,
  }

  Balance { adjustment: Flat(adjustment), open_kes }
}
