// Reads all that the rules need from the database, as it is at one moment.
import sql { Row }
import server/db { Tx }
import ./access { Engineer }
import ./adjustments
import ./rules/haul { Authorization, Closure, Pit, Sources }
import ./rules/ledger { Balance }
import ./rules/ownership { Sale }
import ./rules/paperwork { HandPair, Papers }
import ./rules/pay { Rate, Stretch, Terms }
import ./rules/plates { Truck }
import ./rules/repricing { PaidBooks, PaidLoad, Share }
import ./rules/settlement { Books, Paid }
import ./rules/travel { Receipt, Ticket }
import ./rules/trips { Trip }
import ./rules/units { CubicMetres }

// The rules break ties by position, so each list has a fixed order.
pub fn fetch(engineer: Engineer, edit tx: Tx) -> Books {
  Books {
    terms: terms(engineer, edit tx),
    trucks: trucks(engineer, edit tx),
    papers: open_papers(engineer, edit tx),
    paid: paid(engineer, edit tx),
  }
}

pub fn fetch_paid(engineer: Engineer, edit tx: Tx) -> PaidBooks {
  paid_loads = access.paid_loads(engineer)
  PaidBooks {
    terms: terms(engineer, edit tx),
    trucks: trucks(engineer, edit tx),
    loads: tx.all<PaidLoad>("""
      select ticket_id, serial as ticket_serial, pit_id, left_at, truck_id, stretch_id, coalesce((
        select amendment.chainage_m from {access.amendments(engineer)}
        where amendment.receipt_id = paid_load.receipt_id order by amendment.id desc limit 1
        ), paid_load.chainage_m) as chainage_m
      from {paid_loads} join {access.tickets(engineer)} on ticket.id = ticket_id
      """),
    shares: tx.all<Share>("""
      select ticket_id, trucker_id, amount_kes from {paid_loads}
      union all
      select ticket_id, trucker_id, amount_kes from {access.adjustments(engineer)}
      where ticket_id is not null
      """),
  }
}

fn trucks(engineer: Engineer, edit tx: Tx) -> List<Truck> {
  tx.all<Truck>("select * from {access.trucks(engineer)} order by id")
}

fn terms(engineer: Engineer, edit tx: Tx) -> Terms {
  Terms {
    sources: Sources {
      pits: tx.all<Pit>("select * from {access.pits(engineer)} order by id"),
      closures: tx.all<Closure>("select * from {access.closures(engineer)} order by id"),
      authorizations: tx.all<Authorization>("""
        select * from {access.authorizations(engineer)} where withdrawn_by is null order by id
        """),
    },
    stretches: tx.all<Stretch>("select * from {access.stretches(engineer)} order by from_m"),
    rates: tx.all<Rate>("select * from {access.rates(engineer)} order by first_day"),
    sales: tx.all<Sale>("select * from {access.sales(engineer)} order by truck_id, owned_from"),
  }
}

fn open_papers(engineer: Engineer, edit tx: Tx) -> Papers {
  paid_loads = access.paid_loads(engineer)
  Papers {
    tickets: tx.all<Ticket>("""
      select id, serial, plate, pit_id, left_at from {access.tickets(engineer)}
      where voided_by is null
        and not exists (select 1 from {paid_loads} where paid_load.ticket_id = ticket.id)
      order by left_at, id
      """),
    receipts: tx.all<Receipt>("""
      select id, serial, plate, chainage_m, tipped_at from {access.receipts(engineer)}
      where voided_by is null
        and not exists (select 1 from {paid_loads} where paid_load.receipt_id = receipt.id)
      order by tipped_at, id
      """),
    hand_pairs: tx.all<HandPair>("""
      select ticket_id, receipt_id, truck_id from {access.hand_pairs(engineer)}
      where not exists (select 1 from {paid_loads} where paid_load.ticket_id = hand_pair.ticket_id)
      order by id
      """),
  }
}

data PaidVolume is Row { stretch_id: Int, volume_m3: CubicMetres }

fn paid(engineer: Engineer, edit tx: Tx) -> Paid {
  paid_loads = access.paid_loads(engineer)
  volumes = tx.all<PaidVolume>("""
    select stretch_id, sum(volume_m3) as volume_m3 from {paid_loads} group by stretch_id
    """)

  Paid {
    trips: tx.all<Trip>("""
      select ticket_id, receipt_id, truck_id, starts_at, ends_at from {paid_loads}
      """),
    volumes: Map.of(volumes, volume => (volume.stretch_id, volume.volume_m3)),
  }
}

// Debts are recovered in this order.
pub fn open_balances(engineer: Engineer, edit tx: Tx) -> List<Balance> {
  tx.all<Balance>("select * from {adjustments.records(engineer)} where open_kes <> 0 order by id")
}
