// The lemmas behind the claims of `drafts`.
part of payroll

// ## Dealing the lines out to sheets only reorders them

spec fn has_own_lines(sheets: [Draft], lines: [Line]) -> Bool {
  sheets.all_distinct(draft => draft.trucker_id) and every draft in sheets {
    draft.lines == lines.filter(line => line.trucker_id == draft.trucker_id)
  }
}

proof fn line_is_dealt_once(sheets: [Draft], lines: [Line], line: Line) {
  require has_own_lines(sheets, lines)
  claim all_lines(sheets).count_of(line)
    == if sheets.any(draft => draft.trucker_id == line.trucker_id) {
      lines.count_of(line)
    } else {
      0
    }

  if sheets.last() is some(last) {
    others = sheets[..sheets.size - 1]
    line_is_dealt_once(others, lines, line)
  }
}

proof fn dealing_reorders(sheets: [Draft], lines: [Line]) {
  require has_own_lines(sheets, lines)
  require every line in lines { sheets.any(draft => draft.trucker_id == line.trucker_id) }
  claim is_permutation(all_lines(sheets), lines)

  prove every line in all_lines(sheets) + lines {
    all_lines(sheets).count_of(line) == lines.count_of(line)
  } by {
    line_is_dealt_once(sheets, lines, line)
  }
}

// ## The lines match the due loads, in any order

spec fn due_volume(loads: [JudgedLoad], through: Date, stretch_id: Int) -> Int {
  loads.sum(judged => if is_due(judged, through) {
    pay.payable_volume(judged, stretch_id)
  } else {
    0
  })
}

spec fn match_up(lines: [Line], loads: [JudgedLoad], terms: Terms, through: Date) -> Bool {
  has_no_extra = every line in lines {
    loads.any(judged => is_due(judged, through) and is_line_for(line, judged, terms))
  }

  has_all = every judged in loads {
    if is_due(judged, through) { lines.any(line => is_line_for(line, judged, terms)) }
  }

  has_no_extra
    and has_all
    and every id: Int { volume_on(lines, id) == due_volume(loads, through, id) }
}

proof fn lines_have_due_volume(loads: [JudgedLoad], terms: Terms, through: Date, id: Int) {
  require every judged in loads { line_due(judged, terms, through) returns _ }
  claim volume_on(loads.filter_map(judged => line_due(judged, terms, through)), id)
    == due_volume(loads, through, id)

  if loads.last() is some(last) {
    lines_have_due_volume(loads[..loads.size - 1], terms, through, id)
  }
}

spec fn due_trips(loads: [JudgedLoad], through: Date) -> [Trip] {
  loads.filter(judged => is_due(judged, through)).map(judged => judged.load.trip())
}

proof fn lines_have_due_trips(loads: [JudgedLoad], terms: Terms, through: Date) {
  require every judged in loads { line_due(judged, terms, through) returns _ }
  claim identical(
    loads.filter_map(judged => line_due(judged, terms, through)).map(line => line.trip.value),
    due_trips(loads, through),
  )

  if not loads.is_empty() {
    lines_have_due_trips(loads[..loads.size - 1], terms, through)
  }
}

proof fn due_trips_are_separate(paid: [Trip], loads: [JudgedLoad], through: Date) {
  require trips.are_all_separate(paid + loads.map(judged => judged.load.trip()))
  claim trips.are_all_separate(paid + due_trips(loads, through))
}

proof fn reordered_lines_match_up(
  lines: [Line],
  reordered: [Line],
  loads: [JudgedLoad],
  terms: Terms,
  through: Date,
) {
  require match_up(lines, loads, terms, through), is_permutation(reordered, lines)
  claim match_up(reordered, loads, terms, through)
}

proof fn reordered_lines_are_separate(paid: [Trip], lines: [Line], reordered: [Line]) {
  require trips.are_all_separate(paid + lines.map(line => line.trip.value))
  require is_permutation(reordered, lines)
  claim trips.are_all_separate(paid + reordered.map(line => line.trip.value))
}

// ## An order had room for the last load that is due on its stretch

proof fn last_line_had_room(
  lines: [Line],
  loads: [JudgedLoad],
  books: Books,
  through: Date,
  id: Int,
) {
  require match_up(lines, loads, books.terms, through)
  require pay.are_rightly_judged(loads, books.terms, books.paid.volumes)
  require lines.any(line => line.stretch_id == id)
  claim stops_at_order(lines, id, books)

  found = loads.find_last_where(judged => {
    is_due(judged, through) and judged.verdict is :payable(payment) and payment.stretch_id == id
  })

  prove found is not none
  if found is some(at) {
    (earlier, last) = (loads[..at], loads[at])
    prove volume_on(lines, id) == due_volume(loads, through, id)
    prove due_volume(loads[at + 1..], through, id) == 0
    prove due_volume(loads, through, id)
      == due_volume(earlier, through, id) + last.load.truck.capacity_m3.units
    prove due_volume(earlier, through, id) <= earlier.sum(judged => pay.payable_volume(judged, id))
    prove any stretch in books.terms.stretches {
      stretch.id == id and pay.has_room(stretch, books.paid.volumes, earlier)
    }

    prove lines.any(line => is_line_for(line, last, books.terms))
  }
}

// ## A sheet that settles the balances that are due settles no more than is open

proof fn settling_is_harmless(draft: Draft, balances: [Balance], through: Date) {
  require settles(draft, balances.filter(balance => balance.is_due(through)))
  claim settles_once(draft, balances)

  due = balances.filter(balance => balance.is_due(through))
  prove every balance in own_balances(draft.trucker_id, due) {
    balances.has(balance) and balance.adjustment.value.trucker_id == draft.trucker_id
  }
}

// ## A trucker's balances are either due or waiting

proof fn own_due_are_due_own(trucker_id: Int, balances: [Balance], through: Date) {
  claim identical(
    own_balances(trucker_id, balances).filter(balance => balance.is_due(through)),
    own_balances(trucker_id, balances.filter(balance => balance.is_due(through))),
  )

  if not balances.is_empty() {
    own_due_are_due_own(trucker_id, balances[..balances.size - 1], through)
  }
}

proof fn own_are_in_order(trucker_id: Int, balances: [Balance]) {
  claim if ledger.are_balances_in_order(balances) {
    ledger.are_balances_in_order(own_balances(trucker_id, balances))
  }
}

proof fn debts_are_due_or_waiting(balances: [Balance], through: Date) {
  claim ledger.debts(balances)
    == ledger.debts(balances.filter(balance => balance.is_due(through)))
      + ledger.debts(balances.filter(balance => not balance.is_due(through)))

  if not balances.is_empty() {
    debts_are_due_or_waiting(balances[..balances.size - 1], through)
  }
}
