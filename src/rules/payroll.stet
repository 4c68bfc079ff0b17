// Turns the payable loads and the open adjustments into a payment sheet for each trucker.
part proofs/payroll

import format { Flat }
import json { Json }
import sql { Row }
import time { Date }
import ./blocking
import ./ledger { Balance, Portion }
import ./ownership
import ./paperwork
import ./pay { JudgedLoad, Terms }
import ./settlement { Books }
import ./travel { PairedBy }
import ./trips { Trip }
import ./units { CubicMetres, Kes }

// One load on a sheet. It has its own copy of each figure and name, which the engineer may later
// change.
pub data Line is Json, Row {
  trip: Flat<Trip>,
  trucker_id: Int,
  plate: Text,
  paired_by: PairedBy,
  stretch_id: Int,
  chainage_m: Int,
  volume_m3: CubicMetres,
  paid_pit_id: Int,
  authorization_id: Int?,
  distance_m: Int,
  per_load_kes: Kes,
  per_km_kes: Kes,
  amount_kes: Kes,
  loaded_at_pit: Text,
  paid_from_pit: Text,
  stretch: Text,
}

// `owing_kes` is what the trucker would still owe in all, once this sheet is issued.
pub data Draft { trucker_id: Int, lines: List<Line>, portions: List<Portion>, owing_kes: Kes }

pub fn Draft.loads_kes(self) -> Kes { @lines.sum(line => line.amount_kes) }

// What the trucker receives.
pub fn Draft.total_kes(self) -> Kes { @loads_kes() + @portions.sum(portion => portion.settled_kes) }

// ## What makes a pay run right

// The load is payable, and was tipped by the end of that day.
spec fn is_due(judged: JudgedLoad, through: Date) -> Bool {
  judged.verdict is :payable(_) and travel.local_day(judged.load.receipt.tipped_at) <= through
}

// The line has this payable load's papers, figures and names, and is for whoever owned its truck on
// the day that it left the pit.
spec fn is_line_for(line: Line, judged: JudgedLoad, terms: Terms) -> Bool {
  :payable(payment) = judged.verdict else return false
  (load, truck) = (judged.load, judged.load.truck)
  left_on = travel.local_day(load.ticket.left_at)
  line.trip.value == load.trip()
    and ownership.is_owner_on(left_on, line.trucker_id, truck, terms.sales)
    and line.plate == truck.plate
    and line.paired_by == load.paired_by
    and line.stretch_id == payment.stretch_id
    and line.chainage_m == load.receipt.chainage_m
    and line.volume_m3.units == truck.capacity_m3.units
    and line.paid_pit_id == payment.haul.pit_id
    and line.authorization_id == payment.haul.authorization_id
    and line.distance_m == payment.haul.distance_m
    and line.per_load_kes.units == payment.rate.per_load_kes.units
    and line.per_km_kes.units == payment.rate.per_km_kes.units
    and line.amount_kes == payment.amount_kes
    and line.loaded_at_pit == load.pit.name
    and terms.sources.pits.any(pit => pit.id == line.paid_pit_id and pit.name == line.paid_from_pit)
    and terms.stretches.any(each => each.id == line.stretch_id and each.name == line.stretch)
}

spec fn volume_on(lines: [Line], stretch_id: Int) -> Int {
  lines.sum(line => if line.stretch_id == stretch_id { line.volume_m3.units } else { 0 })
}

// Without one of these lines, the stretch's order would be unfilled.
spec fn stops_at_order(lines: [Line], stretch_id: Int, books: Books) -> Bool {
  total = (books.paid.volumes.get(stretch_id) else 0).units + volume_on(lines, stretch_id)
  any last in lines {
    last.stretch_id == stretch_id and any stretch in books.terms.stretches {
      stretch.id == stretch_id and total - last.volume_m3.units < stretch.ordered_m3.units
    }
  }
}

spec fn has_credit(trucker_id: Int, balances: [Balance]) -> Bool {
  balances.any(
    balance => balance.adjustment.value.trucker_id == trucker_id and balance.open_kes > 0
  )
}

spec fn own_balances(trucker_id: Int, balances: [Balance]) -> [Balance] {
  balances.filter(balance => balance.adjustment.value.trucker_id == trucker_id)
}

// The sheet settles its trucker's balances by the rule, and comes to all that they are owed on the
// whole, or else to nothing.
spec fn settles(draft: Draft, balances: [Balance]) -> Bool {
  own = own_balances(draft.trucker_id, balances)
  loads = draft.lines.sum(line => line.amount_kes.units)
  ledger.are_rightly_settled(draft.portions, loads, own)
    and loads + draft.portions.sum(portion => portion.settled_kes.units)
      == max(loads + own.sum(balance => balance.open_kes.units), 0)
    and draft.portions.all(portion => own.any(balance => ledger.is_within(portion, balance)))
    and (not ledger.are_balances_in_order(balances) or ledger.are_portions_in_order(draft.portions))
}

// Each portion is of a different adjustment, which is this trucker's and has that much open.
spec fn settles_once(draft: Draft, balances: [Balance]) -> Bool {
  is_each_open = every portion in draft.portions {
    portion.adjustment.value.trucker_id == draft.trucker_id
      and balances.any(balance => ledger.is_within(portion, balance))
  }

  is_each_open
    and (not ledger.are_balances_in_order(balances) or ledger.are_portions_in_order(draft.portions))
}

// The sheet gives its own trucker's debts, less what it recovers. That leaves just the advances
// that wait, and however much more the trucker owes on the whole than their loads earned.
spec fn gives_owing(draft: Draft, balances: [Balance], through: Date) -> Bool {
  own = own_balances(draft.trucker_id, balances)
  waiting = own.filter(balance => not balance.is_due(through))
  due = own.filter(balance => balance.is_due(through)).sum(balance => balance.open_kes.units)
  loads = draft.lines.sum(line => line.amount_kes.units)
  draft.owing_kes.units == ledger.debts(own) - ledger.recovered(draft.portions)
    and draft.owing_kes.units == ledger.debts(waiting) + max(-due - loads, 0)
    and draft.owing_kes >= 0
}

spec fn all_lines(sheets: [Draft]) -> [Line] { sheets.flat_map(draft => draft.lines) }

// ## Drafting

fn line_due(judged: JudgedLoad, terms: Terms, through: Date) -> Line? {
  claim (result is not none) == is_due(judged, through)
  claim if result is some(line) { is_line_for(line, judged, terms) }

  :payable(payment) = judged.verdict else return none
  load = judged.load
  if travel.local_day(load.receipt.tipped_at) > through { return none }

  paid_pit = terms.sources.pits.first_where(pit => pit.id == payment.haul.pit_id)
    else panic("a payment's pit is missing")
  stretch = terms.stretches.first_where(each => each.id == payment.stretch_id)
    else panic("a payment's stretch is missing")

  Line {
    trip: Flat(load.trip()),
    trucker_id: terms.payee(load),
    plate: load.truck.plate,
    paired_by: load.paired_by,
    stretch_id: payment.stretch_id,
    chainage_m: load.receipt.chainage_m,
    volume_m3: load.truck.capacity_m3,
    paid_pit_id: payment.haul.pit_id,
    authorization_id: payment.haul.authorization_id,
    distance_m: payment.haul.distance_m,
    per_load_kes: payment.rate.per_load_kes,
    per_km_kes: payment.rate.per_km_kes,
    amount_kes: payment.amount_kes,
    loaded_at_pit: load.pit.name,
    paid_from_pit: paid_pit.name,
    stretch: stretch.name,
  }
}

fn lines_due(books: Books, through: Date) -> List<Line> {
  // No paper is paid twice and no truck's trips overlap, in this pay run or across all of them.
  claim trips.are_all_separate(books.paid.trips + result.map(line => line.trip.value))
  claim match_up(result, books.settle().loads, books.terms, through)

  loads = books.settle().loads
  lines = loads.filter_map(judged => line_due(judged, books.terms, through))
  prove every id: Int { volume_on(lines, id) == due_volume(loads, through, id) } by {
    lines_have_due_volume(loads, books.terms, through, id)
  }

  proof lines_have_due_trips(loads, books.terms, through)
  proof due_trips_are_separate(books.paid.trips, loads, through)
  lines
}

fn Draft.new(trucker_id: Int, take lines: List<Line>, balances: [Balance], through: Date) -> Draft {
  claim result.trucker_id == trucker_id and identical(result.lines, old lines)
  claim settles(result, balances.filter(balance => balance.is_due(through)))
  claim gives_owing(result, balances, through)

  own = balances.filter(balance => balance.adjustment.value.trucker_id == trucker_id)
  due = own.filter(balance => balance.is_due(through))
  proof own_due_are_due_own(trucker_id, balances, through)
  proof own_are_in_order(trucker_id, balances.filter(balance => balance.is_due(through)))
  proof debts_are_due_or_waiting(own, through)
  portions = ledger.settle(lines.sum(line => line.amount_kes), due)
  Draft { trucker_id, lines, owing_kes: ledger.owing(own, portions), portions }
}

fn by_trucker(lines: [Line], balances: [Balance], through: Date) -> List<Draft> {
  // Each line is on its own trucker's sheet, once, and on no other.
  claim every line in lines {
    any draft in result { draft.trucker_id == line.trucker_id }
  }

  claim every draft in result {
    draft.lines == lines.filter(line => line.trucker_id == draft.trucker_id)
  }

  claim result.all_distinct(draft => draft.trucker_id)
  claim every draft in result {
    not draft.lines.is_empty() or has_credit(draft.trucker_id, balances)
  }

  claim every balance in balances {
    if balance.open_kes > 0 and balance.is_due(through) {
      result.any(draft => draft.trucker_id == balance.adjustment.value.trucker_id)
    }
  }

  spec open = balances.filter(balance => balance.is_due(through))
  claim every draft in result { settles(draft, open) }
  claim every draft in result { gives_owing(draft, balances, through) }

  var groups = lines.group_by(line => line.trucker_id)
  for at, balance in balances {
    invariant every line in lines { groups.has(line.trucker_id) }
    invariant every id, own in groups { own == lines.filter(line => line.trucker_id == id) }
    invariant every id, own in groups { not own.is_empty() or has_credit(id, balances) }
    invariant every seen in balances[..at] {
      if seen.open_kes > 0 and seen.is_due(through) { groups.has(seen.adjustment.value.trucker_id) }
    }

    if balance.open_kes > 0 and balance.is_due(through) {
      _ = groups.get_or_insert(balance.adjustment.value.trucker_id, [])
    }
  }

  groups.map((trucker_id, own) => Draft(trucker_id, own, balances, through))
}

// Every trucker is paid at once. If one could be paid first, their later loads would take the room
// in an order that another's earlier loads had earned.
pub fn drafts(books: Books, balances: [Balance], through: Date) -> List<Draft> {
  spec lines = all_lines(result)
  spec loads = books.settle().loads

  // No paper is paid twice and no truck's trips overlap, in this pay run or across all of them.
  claim trips.are_all_separate(books.paid.trips + lines.map(line => line.trip.value))

  // Each line pays a due load that is on record, for the right distance, at the right price, and
  // against an unfilled order.
  claim every line in lines {
    any at, judged in loads {
      is_line_for(line, judged, books.terms)
        and is_due(judged, through)
        and paperwork.is_on_record(
          judged.load, books.papers, books.trucks, books.terms.sources.pits,
        )
        and pay.is_right_verdict(
          judged.verdict,
          judged.load,
          books.terms,
          books.paid.volumes,
          loads[..at],
        )
    }
  }

  // No line is for a hand pair that shuts out two unpaired papers with its truck's plate.
  spec tickets = books.settle().unpaired_tickets.map(left => left.ticket)
  spec receipts = books.settle().unpaired_receipts.map(left => left.receipt)
  spec pits = books.terms.sources.pits
  claim every line in lines {
    any judged in loads {
      is_line_for(line, judged, books.terms)
        and not blocking.blocks_clear_pair(judged.load, tickets, receipts, books.trucks, pits)
    }
  }

  // No load that is due goes unpaid.
  claim every judged in loads {
    if is_due(judged, through) { lines.any(line => is_line_for(line, judged, books.terms)) }
  }

  // All of the sheets together never pay for a whole load more than a stretch's order.
  claim every line in lines { stops_at_order(lines, line.stretch_id, books) }

  // A trucker who is owed gets one sheet, which has nobody else's loads.
  claim result.all_distinct(draft => draft.trucker_id)
  claim every draft in result { draft.lines.all(line => line.trucker_id == draft.trucker_id) }
  claim every draft in result {
    not draft.lines.is_empty() or has_credit(draft.trucker_id, balances)
  }

  // Everyone with a credit gets a sheet, and each sheet settles its trucker's balances that are
  // due.
  spec open = balances.filter(balance => balance.is_due(through))
  claim every balance in open {
    if balance.open_kes > 0 {
      result.any(draft => draft.trucker_id == balance.adjustment.value.trucker_id)
    }
  }

  claim every draft in result { settles(draft, open) }

  // No sheet is below zero, and none settles an adjustment twice, or beyond what is open.
  claim every draft in result { draft.total_kes() >= 0 }
  claim every draft in result { settles_once(draft, balances) }

  // Each sheet gives all that its trucker would still owe, and nobody else's debts.
  claim every draft in result { gives_owing(draft, balances, through) }

  due = lines_due(books, through)
  sheets = by_trucker(due, balances, through).sorted_by(draft => draft.trucker_id)

  spec dealt = all_lines(sheets)
  spec settled = books.settle().loads
  proof dealing_reorders(sheets, due)
  prove every draft in sheets { settles_once(draft, balances) } by {
    settling_is_harmless(draft, balances, through)
  }

  proof reordered_lines_are_separate(books.paid.trips, due, dealt)
  proof reordered_lines_match_up(due, dealt, settled, books.terms, through)
  prove every line in dealt { stops_at_order(dealt, line.stretch_id, books) } by {
    last_line_had_room(dealt, settled, books, through, line.stretch_id)
  }

  sheets
}
