// Which truck a handwritten number plate means.
import sql { Row }
import ./units { Capacity }

// It may have been sold since it was registered, so ask `ownership` who is owed for a load.
pub data Truck is Row { id: Int, plate: Text, first_trucker_id: Int, capacity_m3: Capacity }

// A plate `is_exact` if it needed no guess, and otherwise is one slip away from the truck's.
pub data Reading { truck_id: Int, is_exact: Bool }

// Each place on a Kenyan plate, such as KDA 123B, always holds a letter or always a digit. So this
// never merges two plates, as long as no two letters become the same digit.
table as_digit(character: u8) -> u8 {
  'O'  => '0'
  'I'  => '1'
  'Z'  => '2'
  'S'  => '5'
  'G'  => '6'
  'B'  => '8'
  else => character
}

// Two spellings have the same key if they differ only in case, spacing, punctuation, or letters
// that look like digits. Registered trucks' keys are stored, so a change here needs a migration.
pub fn key(plate: Str) -> List<u8> {
  plate.upper_ascii().bytes.filter(byte => byte.is_letter() or byte.is_digit()).map(as_digit)
}

pub spec fn is_plate_of(written: Str, truck: Truck) -> Bool { key(written) == key(truck.plate) }

// Whether one character was changed, dropped or added, or two neighbours were swapped.
fn is_one_slip(a: [u8], b: [u8]) -> Bool {
  var at = 0
  while at < a.size and at < b.size and a[at] == b[at] { at += 1 }
  (rest_a, rest_b) = (a[at..], b[at..])
  if rest_a.is_empty() or rest_b.is_empty() { return rest_a.size + rest_b.size == 1 }
  if rest_a[1..] == rest_b[1..] or rest_a[1..] == rest_b or rest_a == rest_b[1..] { return true }

  rest_a.size >= 2
    and rest_b.size >= 2
    and rest_a[0] == rest_b[1]
    and rest_a[1] == rest_b[0]
    and rest_a[2..] == rest_b[2..]
}

pub type Register { pub readonly truck_ids: Map<List<u8>, Int> }

pub fn Register.new(trucks: [Truck]) -> Register {
  Register { truck_ids: Map.of(trucks, truck => (key(truck.plate), truck.id)) }
}

pub fn Register.has(self, plate: Str) -> Bool { @truck_ids.has(key(plate)) }

// Returns none if the plate is like no truck's, or could be a slip for more than one.
pub fn Register.identify(self, written: Str) -> Reading? {
  claim if result is some(reading) and reading.is_exact {
    @truck_ids.get(key(written)) == reading.truck_id
  }

  claim if @truck_ids.get(key(written)) is some(truck_id) {
    result == Reading { truck_id, is_exact: true }
  }

  wanted = key(written)
  if @truck_ids.get(wanted) is some(truck_id) { return Reading { truck_id, is_exact: true } }

  var found: Reading? = none
  for plate, truck_id in @truck_ids {
    if not is_one_slip(plate, wanted) { continue }
    if found is not none { return none }
    found = Reading { truck_id, is_exact: false }
  }

  found
}
