import ./samples { balance }

// Each portion's id, and what is settled and carried.
fn settled(loads_kes: Kes, open: [Kes]) -> List<(Int, Kes, Kes)> {
  settle(loads_kes, List.filled_by(open.size, at => balance(at + 1, open[at])))
    .map(portion => (portion.adjustment.value.id, portion.settled_kes, portion.carried_kes))
}

test "debts are recovered in order, the last in part, and the rest aren't listed" {
  expect settled(1180, [-1000, -700, -5]) == [(1, -1000, 0), (2, -180, -520)]
  expect settled(1180, [-1180, -0.01]) == [(1, -1180, 0)]
  expect settled(0, [-700]).is_empty()
}

test "every credit is paid, and goes toward debts that are older or newer" {
  expect settled(0, [-1180, 80]) == [(1, -80, -1100), (2, 80, 0)]
  expect settled(10, [30, -100, 0, 20, -1]) == [(1, 30, 0), (2, -60, -40), (4, 20, 0)]
}
