// The lemma behind `pairing.pair`'s claim about which loads are marked as blocking.
part of blocking

spec fn is_registered_as(written: Str, truck_id: Int, lookup: Lookup) -> Bool {
  lookup.register.truck_ids.get(plates.key(written)) == truck_id
}

// Like `is_rightly_marked`, by this lookup's trucks and pits.
spec fn is_marked_by(lookup: Lookup, load: Load, tickets: [Ticket], receipts: [Receipt]) -> Bool {
  (id, own) = (load.truck.id, load.trip())
  if load.blocked.is_empty() {
    every ticket in tickets {
      every receipt in receipts {
        if is_registered_as(ticket.plate, id, lookup)
            and is_registered_as(receipt.plate, id, lookup) {
          lookup.pits.get(ticket.pit_id) is some(pit)
            and not would_overlap(own, ticket, pit, receipt)
        }
      }
    }
  } else {
    any ticket in tickets {
      any receipt in receipts {
        (is_registered_as(ticket.plate, id, lookup) or is_registered_as(receipt.plate, id, lookup))
          and lookup.pits.get(ticket.pit_id) is some(pit)
          and would_overlap(own, ticket, pit, receipt)
      }
    }
  }
}

pub proof fn mark_is_right(
  lookup: Lookup,
  load: Load,
  tickets: [Ticket],
  receipts: [Receipt],
  trucks: [Truck],
  pits: [Pit],
) {
  require every _, truck in lookup.trucks { trucks.has(truck) }
  require every _, pit in lookup.pits { pits.has(pit) }
  require lookup.trucks.get(load.truck.id) == load.truck and load.paired_by is :engineer
  require is_marked_by(lookup, load, tickets, receipts)
  claim is_rightly_marked(load, tickets, receipts, trucks, pits)
}
