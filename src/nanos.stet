// Simulated time, in whole nanoseconds, and how it's written. Nothing here rounds.

// A length of time, or the time since the simulation began. The largest is about 292 years.
pub type Nanos = Int where it >= 0

// These are in order of size, with the largest first.
table Unit | nanos: Int    | decimals: Int {
  s        | 1_000_000_000 | 9
  ms       | 1_000_000     | 6
  us       | 1_000         | 3
  ns       | 1             | 0
}

// Reads a time such as 40us or 1.25s. Returns none if it's malformed, too large, or not a whole
// number of nanoseconds.
pub fn parse(text: [u8]) -> Nanos? {
  (number, unit) = try split_unit(text)
  (whole_digits, fraction_digits) = number.cut('.')
  whole = try (try whole_digits.parse_digits(10)).checked_mul(unit.nanos)
  fraction = if fraction_digits is some(digits) { try parse_fraction(digits, unit) } else { 0 }
  Nanos.of(try whole.checked_add(fraction))
}

fn split_unit(text: [u8]) -> ([u8], Unit)? {
  match text {
    [.., 'n', 's'] => (text[..text.size - 2], :ns)
    [.., 'u', 's'] => (text[..text.size - 2], :us)
    [.., 'm', 's'] => (text[..text.size - 2], :ms)
    [.., 's'] => (text[..text.size - 1], :s)
    else => none
  }
}

// Returns the nanoseconds that the digits after a decimal point stand for.
fn parse_fraction(digits: [u8], unit: Unit) -> Int? {
  if digits.is_empty() { return none }
  var total = 0, place = unit.nanos
  for byte in digits {
    digit = try byte.to_digit(10)
    place /= 10
    if place == 0 and digit != 0 { return none }
    total += place * digit
  }

  total
}

// Writes a length of time in the largest unit that it fills, as in 1.25ms.
pub fn text(time: Nanos) -> Text {
  unit = Unit.all.first_where(unit => time >= unit.nanos) else Unit.ns
  (whole, fraction) = (time / unit.nanos, time % unit.nanos)
  if fraction == 0 { return "{whole}{unit.name}" }
  "{whole}.{fraction.zero_pad(unit.decimals).trim_end_chars("0")}{unit.name}"
}

// Writes a moment with all nine decimals, so that the moments in a timeline line up.
pub fn timestamp(time: Nanos) -> Text {
  "{time / Unit.s.nanos}.{(time % Unit.s.nanos).zero_pad(Unit.s.decimals)}s"
}
