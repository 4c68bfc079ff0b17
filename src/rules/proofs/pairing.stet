// The lemma behind `pair`'s claim about which loads are marked as blocking.
part of pairing

spec fn Lookup.is_plate_of(self, written: Str, truck_id: Int) -> Bool {
  @register.truck_ids.get(plates.key(written)) == truck_id
}

// Like `is_rightly_marked`, by this lookup's trucks and pits.
spec fn Lookup.backs_mark(self, load: Load, tickets: [Ticket], receipts: [Receipt]) -> Bool {
  (id, own) = (load.truck.id, load.trip())
  if load.blocked.is_empty() {
    every ticket in tickets {
      every receipt in receipts {
        if @is_plate_of(ticket.plate, id) and @is_plate_of(receipt.plate, id) {
          @pits.get(ticket.pit_id) is some(pit)
            and not blocking.would_overlap(own, ticket, pit, receipt)
        }
      }
    }
  } else {
    any ticket in tickets {
      any receipt in receipts {
        (@is_plate_of(ticket.plate, id) or @is_plate_of(receipt.plate, id))
          and @pits.get(ticket.pit_id) is some(pit)
          and blocking.would_overlap(own, ticket, pit, receipt)
      }
    }
  }
}

proof fn Lookup.mark_is_right(
  self,
  load: Load,
  tickets: [Ticket],
  receipts: [Receipt],
  trucks: [Truck],
  pits: [Pit],
) {
  require every _, truck in @trucks { trucks.has(truck) }
  require every _, pit in @pits { pits.has(pit) }
  require @trucks.get(load.truck.id) == load.truck and load.paired_by is :engineer
  require @backs_mark(load, tickets, receipts)
  claim is_rightly_marked(load, tickets, receipts, trucks, pits)
}
