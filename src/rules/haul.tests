import ./samples { february, kambi, mto }

// Mto is approved from the 5th, closed from the 10th through the 12th, and worked out on the 25th.
fn sources() -> Sources {
  Sources {
    pits: [kambi(), mto()],
    closures: [
      Closure { id: 1, pit_id: 2, first_day: february(10), last_day: february(12) },
      Closure { id: 2, pit_id: 2, first_day: february(25), last_day: none },
    ],
    authorizations: [
      Authorization {
        id: 7,
        pit_id: 1,
        stretch_id: 1,
        first_day: february(15),
        last_day: february(16),
      },
    ],
  }
}

// The load is tipped 20 km from Kambi, and 3 km from Mto.
fn haul_from(pit: Pit, day: Int, stretch_id: Int = 1) -> Haul? {
  sources().paid_haul(Delivery { pit, day: february(day), stretch_id, chainage_m: 18_000 })
}

test "a load is paid from the nearest pit, whichever it came from" {
  expect haul_from(each(kambi(), mto()), each(5, 9, 13, 14, 17, 24))
    == Haul { pit_id: 2, distance_m: 3000 }
}

test "a pit doesn't count while it is closed, or before it is approved" {
  expect haul_from(kambi(), each(4, 10, 12, 25, 28)) == Haul { pit_id: 1, distance_m: 20_000 }
}

test "an authorization covers only its own pit and stretch" {
  day = each(15, 16)
  expect haul_from(kambi(), day) == Haul { pit_id: 1, distance_m: 20_000, authorization_id: 7 }
  expect haul_from(kambi(), day, stretch_id: 2) == Haul { pit_id: 2, distance_m: 3000 }
  expect haul_from(mto(), day) == Haul { pit_id: 2, distance_m: 3000 }
}

test "a short haul from a closed pit doesn't earn the long haul from an open one" {
  expect haul_from(mto(), each(4, 11)) is none
}

test "nothing is paid when no pit is open" {
  delivery = Delivery { pit: mto(), day: february(11), stretch_id: 1, chainage_m: 0 }
  expect Sources { ..sources(), pits: [mto()] }.paid_haul(delivery) is none
}

test "two pits that are equally near pay the same" {
  delivery = Delivery {
    pit: each(kambi(), mto()),
    day: february(6),
    stretch_id: 1,
    chainage_m: 9500,
  }

  expect sources().paid_haul(delivery)?.distance_m == 11_500
}
