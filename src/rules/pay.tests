import ./samples { february, kambi, mto, receipt, ticket, trucks }

const day_minutes = 24 * 60

fn terms() -> Terms {
  Terms {
    sources: Sources { pits: [kambi(), mto()], closures: [], authorizations: [] },
    stretches: [
      Stretch { id: 1, name: "Soko", from_m: 17_000, to_m: 19_000, ordered_m3: 35 },
      Stretch { id: 2, name: "Shule", from_m: 19_000, to_m: 21_000, ordered_m3: 12 },
    ],
    rates: [
      Rate { first_day: february(9), per_load_kes: 600, per_km_kes: 100 },
      Rate { first_day: february(3), per_load_kes: 500, per_km_kes: 85 },
    ],
  }
}

fn load(id: Int, at: Int, chainage_m: Metres = 18_000) -> Load {
  Load {
    ticket: ticket(id, at),
    receipt: receipt(id, at + 40, chainage_m: chainage_m),
    truck: trucks()[2],
    pit: kambi(),
    paired_by: :plate,
  }
}

// With 10 m³ paid, two 12 m³ loads leave the first stretch 1 m³ short.
fn judge(loads: [Load]) -> List<JudgedLoad> {
  terms().judge_all(loads, Map.of_pairs([(1, CubicMetres(10))]))
}

fn verdict_on(only: Load) -> Verdict { judge([only])[0].verdict }

fn payment_for(only: Load) -> Payment {
  :payable(payment) = verdict_on(only) else panic("the load was held")
  payment
}

test "a load earns its price plus its distance from the nearest pit, to the nearest cent" {
  expect payment_for(load(1, 0)).amount_kes == 755
  expect payment_for(load(1, 0, 17_999)).amount_kes == 755.09
}

test "the rate is that of the day the truck left, in Kenya" {
  expect payment_for(load(1, 16 * 60 - 1)).amount_kes == 755
  expect payment_for(load(1, 16 * 60)).amount_kes == 900
}

test "a load on a boundary belongs to the stretch that starts there" {
  expect payment_for(load(1, 0, 17_000)).stretch_id == 1
  expect payment_for(load(1, 0, 19_000)).stretch_id == 2
  expect verdict_on(load(1, 0, each(16_999, 21_000))) == :held(:outside_stretches)
}

test "a load is held if its day has no rate, or no pit" {
  expect verdict_on(load(1, -6 * day_minutes)) == :held(:no_rate)
  expect verdict_on(load(1, -9 * day_minutes)) == :held(:pit_not_authorized)
}

test "the load that fills an order is paid, and those tipped after it are held" {
  judged = judge([
    load(1, 300),
    load(2, 0),
    load(3, 60),
    load(4, 120),
    load(5, 180, 20_000),
    load(6, 240, 20_000),
  ])
  held = judged.filter(each => each.verdict == :held(:order_filled))
  expect held.map(each => each.load.ticket.id) == [6, 1]
  expect judged.count(each => each.verdict is :payable(_)) == 4
}
