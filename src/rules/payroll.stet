// Turns the payable loads into a payment sheet for each trucker.
import format { Flat }
import json { Json }
import sql { Row }
import time { Date }
import ./pay { JudgedLoad, Terms }
import ./settlement { Books }
import ./travel { PairedBy }
import ./trips { Trip }
import ./units { CubicMetres, Kes }

// One load on a sheet. It has its own copy of each figure and name, which the engineer may later
// change.
pub data Line is Json, Row {
  trip: Flat<Trip>,
  trucker_id: Int,
  plate: Text,
  paired_by: PairedBy,
  stretch_id: Int,
  volume_m3: CubicMetres,
  paid_pit_id: Int,
  authorization_id: Int?,
  distance_m: Int,
  per_load_kes: Kes,
  per_km_kes: Kes,
  amount_kes: Kes,
  loaded_at_pit: Text,
  paid_from_pit: Text,
  stretch: Text,
}

pub data Draft { trucker_id: Int, lines: List<Line> }

pub fn Draft.total_kes(self) -> Kes { @lines.sum(line => line.amount_kes) }

fn line_due(judged: JudgedLoad, terms: Terms, through: Date) -> Line? {
  :payable(payment) = judged.verdict else return none
  load = judged.load
  if travel.local_day(load.receipt.tipped_at) > through { return none }

  paid_pit = terms.sources.pits.first_where(pit => pit.id == payment.haul.pit_id)
    else panic("a payment's pit is missing")
  stretch = terms.stretches.first_where(each => each.id == payment.stretch_id)
    else panic("a payment's stretch is missing")

  Line {
    trip: Flat(load.trip()),
    trucker_id: load.truck.trucker_id,
    plate: load.truck.plate,
    paired_by: load.paired_by,
    stretch_id: payment.stretch_id,
    volume_m3: load.truck.capacity_m3,
    paid_pit_id: payment.haul.pit_id,
    authorization_id: payment.haul.authorization_id,
    distance_m: payment.haul.distance_m,
    per_load_kes: payment.rate.per_load_kes,
    per_km_kes: payment.rate.per_km_kes,
    amount_kes: payment.amount_kes,
    loaded_at_pit: load.pit.name,
    paid_from_pit: paid_pit.name,
    stretch: stretch.name,
  }
}

fn lines_due(books: Books, through: Date) -> List<Line> {
  // No paper is paid twice and no truck's trips overlap, in this pay run or across all of them.
  claim trips.are_all_separate(books.paid.trips + result.map(line => line.trip.value))

  books.settle().loads.filter_map(judged => line_due(judged, books.terms, through))
}

fn by_trucker(lines: [Line]) -> List<Draft> {
  // Each line is on its own trucker's sheet, once, and on no other.
  claim every line in lines {
    any draft in result { draft.trucker_id == line.trucker_id }
  }

  claim every draft in result {
    draft.lines == lines.filter(line => line.trucker_id == draft.trucker_id)
  }

  claim result.all_distinct(draft => draft.trucker_id)

  groups = lines.group_by(line => line.trucker_id)
  groups.map((trucker_id, own) => Draft { trucker_id, lines: own })
}

// Every trucker is paid at once. If one could be paid first, their later loads would take the room
// in an order that another's earlier loads had earned.
pub fn drafts(books: Books, through: Date) -> List<Draft> {
  by_trucker(lines_due(books, through)).sorted_by(draft => draft.trucker_id)
}
