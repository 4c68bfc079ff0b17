// Which paper a typed serial means.

// Another script's letter or digit could pass for one of these, and so disguise a serial.
pub fn is_plain(serial: Str) -> Bool {
  serial.bytes.all(byte => byte is ' '..='~') and not key(serial).is_empty()
}

// Two spellings have the same key if they differ only in case, leading zeros, spacing or
// punctuation. A gap between two numbers is kept, since 3-12 isn't 31-2. The database checks each
// stored key against its own `key_of_serial`, so a change here needs a migration.
pub fn key(serial: Str) -> Text {
  var joined = List<u8>()
  for run in serial.upper_ascii().bytes.chunks_by(byte => (byte.is_letter(), byte.is_digit())) {
    if run[0].is_letter() {
      joined.extend(run)
    } else if run[0].is_digit() {
      if joined.last() is some(last) and last.is_digit() { joined.push('-') }
      joined.extend(run[min(run.skip(0, "0"), run.size - 1)..])
    }
  }

  joined.into_text() else panic("a key is ASCII")
}

test key {
  " d-001. " => "D1"
  "03 / 012" => "3-12"
  "A 00 B"   => "A0B"
  "100"      => "100"
  "?"        => ""
}
