import ./samples { february, kambi, minute, receipt, ticket, trucks }

test "20 km plausibly takes from 10 to 160 minutes by the clerks' watches" {
  expect is_plausible(ticket(1, 0), kambi(), receipt(1, each(10, 45, 160)))
  expect not is_plausible(ticket(1, 0), kambi(), receipt(1, each(-45, 9, 161, 24 * 60 + 45)))
}

test "on a short haul, a slow watch can put the receipt before the ticket" {
  early = receipt(1, -8, chainage_m: 0)
  expect is_plausible(ticket(1, 0), kambi(), early)
  expect not is_plausible(ticket(1, 1), kambi(), early)

  load = Load {
    ticket: ticket(1, 0),
    receipt: early,
    truck: trucks()[2],
    pit: kambi(),
    paired_by: :plate,
  }

  expect (load.trip().starts_at, load.trip().ends_at) == (minute(-8), minute(2))
}

test "a day begins at midnight in Kenya" {
  expect local_day(minute(-8 * 60)) == february(8) and local_day(minute(-8 * 60 - 1)) == february(7)
}
