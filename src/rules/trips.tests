import ./samples { minute }

fn trip(id: Int, starts: Int, ends: Int) -> Trip {
  Trip {
    ticket_id: id,
    receipt_id: id,
    truck_id: 1,
    starts_at: minute(starts),
    ends_at: minute(ends),
  }
}

fn is_credited_second(second: Trip) -> Bool {
  var logbook = Logbook()
  expect logbook.credit(trip(1, 10, 40))
  logbook.credit(second)
}

test "neither paper is used twice, even by another truck" {
  other = Trip { ..trip(2, 100, 130), truck_id: each(1, 2) }
  expect is_credited_second(other)
  expect not is_credited_second(Trip { ..other, ticket_id: 1 })
  expect not is_credited_second(Trip { ..other, receipt_id: 1 })
}

test "one truck's trips may not even touch, but two trucks' may overlap" {
  (starts, ends) = each((0, 10), (0, 50), (20, 30), (30, 50), (40, 50))
  expect not is_credited_second(trip(2, starts, ends))
  expect is_credited_second(Trip { ..trip(2, starts, ends), truck_id: 2 })
}

expect is_credited_second(trip(2, 0, 9)) and is_credited_second(trip(2, 41, 50))
