// The real parasol's frame. The canopy is a low pyramid on it, or a dome if the ribs bow.
import unicode
import ./canopy { Ribs }

pub type Tenths = Decimal(1)
pub type Centimeters = Tenths where 10 <= it <= 120

// Reads a length such as "53.34" or "48,5 cm" to the nearest millimeter, with halves going up.
pub fn read_length(typed: Str) -> Centimeters? {
  text = unicode.trim(typed).lower_ascii().replace(",", ".")
  (whole, after_point) = unicode.trim(text.strip_suffix("cm") else text).cut('.')
  decimals = "{after_point else ""}00"
  if not decimals.bytes.all(it => it.is_digit()) { return none }

  // No decimal after the second can take it past a half.
  hundredths = try "{whole}{decimals.first_bytes(2)}".bytes.parse_digits(10)
  Centimeters.of(Tenths.units(hundredths / 10 + if hundredths % 10 >= 5 { 1 } else { 0 }))
}

// How far the ribs dip below level, in degrees.
pub type Slope = Int where 0 <= it <= 35

// What percent of the slope is gone where a rib leaves the hub. It's straight at 0.
pub type Bow = Int where 0 <= it <= 100 and it % 5 == 0

pub data Frame { ribs: Ribs = 10, rib_length: Centimeters = 42, slope: Slope = 20, bow: Bow = 0 }

pub fn Frame.rib_millimeters(self) -> F64 { F64(@rib_length.units) }

// How far out a rib's tip is, as a part of the rib's length.
pub fn Frame.spread(self) -> F64 { F64(@slope).to_radians().cos() }

test "a length is read to the millimeter, however many digits it has" {
  for (typed, millimeters) in [
    ("120.04999999999999999999999", 1200),
    ("48.", 480),
    ("0048,25", 483),
    ("\u{a0}48\u{a0}Cm", 480),
  ] {
    expect read_length(typed)?.units == millimeters
  }
}

test "what isn't plainly a length is refused" {
  expect read_length(
    each(
      "cm",
      ".",
      ".48",
      "1,000",
      "48.5.1",
      "4 8",
      "48. 5",
      "48 cm cm",
      "48.5é",
      "+48",
      "NaN",
      "99999999999999999999",
      "92233720368547758.07",
    )
  ) is none
}
