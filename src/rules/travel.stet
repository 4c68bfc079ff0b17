// The papers that the clerks write, and what their times say about a truck's journey.
import json { Json }
import sql { Row }
import time { Date }
import ./haul { Distance, Pit }
import ./plates { Truck }
import ./trips { Trip }
import ./units { Metres }

// Written as a truck leaves a pit. On both papers, `plate` is as the clerk wrote it.
pub data Ticket is Json, Row { id: Int, serial: Text, plate: Text, pit_id: Int, left_at: Moment }

// Written where a truck tips.
pub data Receipt is Json, Row {
  id: Int,
  serial: Text,
  plate: Text,
  chainage_m: Metres,
  tipped_at: Moment,
}

// Kenya has no daylight saving.
const east_africa_offset = 3h

pub fn local_day(at: Moment) -> Date {
  // A day begins at 21:00 UTC on the day before. The calendar ends after some 8,000 years.
  claim if 0 <= at.micros() < 253_000_000_000_000_000 {
    result.start_of_day() - 3h <= at < result.start_of_day() + 21h
  }

  time.date(at + east_africa_offset)
}

// As a clerk would write it, such as "2027-02-08 14:30".
pub fn local_text(at: Moment) -> Text {
  clock = time.time_of_day(at + east_africa_offset)
  "{local_day(at)} {clock.hour.zero_pad(2)}:{clock.minute.zero_pad(2)}"
}

// How far apart two clerks' watches may be.
pub const watch_error = 10m
const longest_wait_to_tip = 30m

fn fastest_drive(distance_m: Distance) -> Duration { 1h * distance_m / 60_000 }
fn usual_drive(distance_m: Distance) -> Duration { 1h * distance_m / 30_000 }
fn slowest_drive(distance_m: Distance) -> Duration { 1h * distance_m / 10_000 }

// The latest time that a receipt could plausibly show, this far from the pit.
pub fn Ticket.due_by(self, distance_m: Distance) -> Moment {
  claim result == @left_at + 360ms * distance_m + 40m

  @left_at + slowest_drive(distance_m) + longest_wait_to_tip + watch_error
}

pub fn is_plausible(ticket: Ticket, pit: Pit, receipt: Receipt) -> Bool {
  // A metre takes 60 ms at 60 km/h, and 360 ms at 10 km/h.
  spec driven_m = pit.distance_to(receipt.chainage_m)
  claim result
    == (ticket.left_at + 60ms * driven_m - 10m
      <= receipt.tipped_at
      <= ticket.left_at + 360ms * driven_m + 40m)

  distance_m = pit.distance_to(receipt.chainage_m)
  earliest = ticket.left_at + fastest_drive(distance_m) - watch_error
  earliest <= receipt.tipped_at <= ticket.due_by(distance_m)
}

// The drive can't have been this quick, so only a wrong watch could make these papers one load.
pub fn is_too_quick(ticket: Ticket, pit: Pit, receipt: Receipt) -> Bool {
  receipt.tipped_at < ticket.left_at + fastest_drive(pit.distance_to(receipt.chainage_m))
}

pub type PairedBy = plate | misread_plate | engineer
pub PairedBy is Json, Row

// A ticket and the receipt that it's paired with. `pit` is the ticket's.
pub data Load {
  ticket: Ticket,
  receipt: Receipt,
  truck: Truck,
  pit: Pit,
  paired_by: PairedBy,

  // Empty, unless `blocking.mark` finds that this is a hand pair which shuts out other trips.
  blocked: List<Trip> = [],
}

// How much longer or shorter than usual the drive took, by the clerks' watches.
pub fn Load.off_usual_time(self) -> Duration {
  usual_arrival = @ticket.left_at + usual_drive(@pit.distance_to(@receipt.chainage_m))
  max(@receipt.tipped_at - usual_arrival, usual_arrival - @receipt.tipped_at)
}

// A slow watch can put the receipt too soon after the ticket, or even before it. So a trip covers
// both written times, and lasts at least as long as the drive must have.
pub fn trip_of(ticket: Ticket, pit: Pit, receipt: Receipt, truck_id: Int) -> Trip {
  soonest_arrival = ticket.left_at + fastest_drive(pit.distance_to(receipt.chainage_m))
  Trip {
    ticket_id: ticket.id,
    receipt_id: receipt.id,
    truck_id,
    starts_at: min(ticket.left_at, receipt.tipped_at),
    ends_at: max(soonest_arrival, receipt.tipped_at),
  }
}

pub fn Load.trip(self) -> Trip {
  claim result.ticket_id == @ticket.id and result.receipt_id == @receipt.id
  claim result.truck_id == @truck.id
  claim result.starts_at <= @ticket.left_at <= result.ends_at
  claim result.starts_at <= @receipt.tipped_at <= result.ends_at

  // The truck is busy for a drive at 60 km/h, but no longer than that or its papers say.
  spec driven_by = @ticket.left_at + 60ms * @pit.distance_to(@receipt.chainage_m)
  claim driven_by <= result.ends_at
  claim result.starts_at == @ticket.left_at or result.starts_at == @receipt.tipped_at
  claim result.ends_at == driven_by or result.ends_at == @receipt.tipped_at

  trip_of(@ticket, @pit, @receipt, @truck.id)
}
