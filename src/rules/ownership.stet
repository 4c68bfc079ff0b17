// Who owned a truck on a given day.
import sql { Row }
import time { Date }
import ./plates { Truck }

// The trucker owns the truck from that day until its next sale.
pub data Sale is Row { truck_id: Int, trucker_id: Int, owned_from: Date }

spec fn is_sold_by(day: Date, truck: Truck, sale: Sale) -> Bool {
  sale.truck_id == truck.id and sale.owned_from <= day
}

// The trucker had the truck by that day, and it hadn't been sold on.
pub spec fn is_owner_on(day: Date, trucker_id: Int, truck: Truck, sales: [Sale]) -> Bool {
  is_first =
    trucker_id == truck.first_trucker_id and not sales.any(sale => is_sold_by(day, truck, sale))
  is_first or any bought in sales {
    bought.trucker_id == trucker_id
      and is_sold_by(day, truck, bought)
      and not sales.any(
        sale => is_sold_by(day, truck, sale) and bought.owned_from < sale.owned_from
      )
  }
}

pub fn owner_on(day: Date, truck: Truck, sales: [Sale]) -> Int {
  claim is_owner_on(day, result, truck, sales)

  by_then = sales.filter(sale => sale.truck_id == truck.id and sale.owned_from <= day)
  latest = by_then.max_by(sale => sale.owned_from) else return truck.first_trucker_id
  latest.trucker_id
}
