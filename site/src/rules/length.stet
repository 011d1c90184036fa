// Lengths are whole millimeters, so that equal gaps compare as equal.

pub const centimeter = 10
pub const meter = 1000

// No survey tape is longer than this, so a row can't give a larger distance or width.
pub const longest = 1000 * meter

pub type Length = Int where 0 <= it <= longest

pub type Width = Length where it > 0

// A unit comes before any other whose symbol ends its own.
pub table Unit | symbol: Str | size: Int {
  millimeters  | "mm"        | 1
  centimeters  | "cm"        | centimeter
  meters       | "m"         | meter
}

// Reads a length such as "12.4", "12,4" or "35 cm". A bare number is in the `usual` unit.
pub fn parse(text: Str, usual: Unit) -> Length? {
  Length.of(try (try read_millimeters(text, usual)).round().to_int())
}

// Whether it's written as a length is, however large.
pub fn is_number(text: Str) -> Bool { read_millimeters(text, :meters) is not none }

fn read_millimeters(text: Str, usual: Unit) -> F64? {
  spelled = text.trim().lower_ascii().replace(",", ".")
  unit = Unit.all.first_where(it => spelled.ends_with(it.symbol)) else usual
  number = spelled.trim_suffix(unit.symbol).trim()
  if not number.bytes.all(c => c.is_digit() or c == '.') { return none }
  (try number.to_float()) * F64(unit.size)
}

// Gives one decimal place, as a diver writes it, or more if the length has them.
pub fn in_meters(length: Int) -> Text {
  places = if length % 100 == 0 { 1 } else if length % 10 == 0 { 2 } else { 3 }
  "{(F64(length) / F64(meter)).to_fixed(places)} m"
}

// A half goes away from zero.
pub fn to_nearest_tenth(length: Int) -> Int {
  proved require length.abs() <= 10 * longest
  claim result % 100 == 0 and (result - length).abs() <= 50

  (length + if length < 0 { -50 } else { 50 }) / 100 * 100
}

pub fn in_centimeters(length: Int) -> Text {
  "{(F64(length) / F64(centimeter)).to_fixed(1).without_trailing_zeros()} cm"
}

pub fn how_wide(width: Width?) -> Text {
  if width is some(measured) { "{in_centimeters(measured)} wide" } else { "width unknown" }
}
