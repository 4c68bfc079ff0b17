import ./samples { trucks }

fn identify(written: Str) -> Reading? { Register(trucks()).identify(written) }

test "case, spacing and look-alike characters don't matter" {
  expect identify(each("KCS 905M", "kcs905m", " K.C.S-9O5 m", "KC5 90SM"))
    == Reading { truck_id: 3, is_exact: true }
}

test "one slip of the pen is forgiven" {
  expect identify(each("KCS 906M", "KCS 950M", "KCS 905", "CS 905M", "KCS 9005M"))
    == Reading { truck_id: 3, is_exact: false }
}

test "a registered plate is never taken as a slip for another" {
  expect identify("KDA 124B") == Reading { truck_id: 2, is_exact: true }
}

test "a plate that fits two trucks, or none, names no truck" {
  expect identify(each("KDA 127B", "KCS 977M", "", "???")) is none
}

type Letter = u8 where 'A' <= it <= 'C'

test "a slip is what a changed, added, dropped or swapped character makes" (
  start: List<Letter>,
  other: List<Letter>,
) {
  (a, b) = (start.first_items(4).map(c => u8(c)), other.first_items(4).map(c => u8(c)))
  var slips = List<List<u8>>()
  for at in 0..=a.size {
    for letter in "ABC".bytes {
      slips.push(a[..at] + [letter] + a[at..])
      if at < a.size { slips.push(a[..at] + [letter] + a[at + 1..]) }
    }

    if at < a.size { slips.push(a[..at] + a[at + 1..]) }
    if at + 1 < a.size { slips.push(a[..at] + [a[at + 1], a[at]] + a[at + 2..]) }
  }

  expect slips.all(slip => is_one_slip(a, slip) == (slip != a))
  expect is_one_slip(a, b) == (a != b and slips.has(b))
}
