// Amounts as people write them, such as 2.5G, 512KiB and 10us. Nothing is rounded.
import ./egress { ByteCount, Positive }

type Units = List<(Text, Int)>

const rate_units: Units = [
  ("", 1),
  ("k", 1000),
  ("M", 1000.pow(2)),
  ("G", 1000.pow(3)),
  ("T", 1000.pow(4)),
]

const size_units: Units = [
  ("", 1),
  ("B", 1),
  ("kB", 1000),
  ("MB", 1000.pow(2)),
  ("GB", 1000.pow(3)),
  ("KiB", 1 << 10),
  ("MiB", 1 << 20),
  ("GiB", 1 << 30),
]

const time_units: Units = [("ns", 1), ("us", 1000), ("ms", 1000.pow(2)), ("s", 1000.pow(3))]

pub data Rate { bits_per_second: Positive }

pub Rate is Shown {
  fn text(self) -> Text { write_amount(@bits_per_second, rate_units) }
}

pub Rate is FromText {
  misfit = "must be a whole number of bits a second above 0, such as 100G, 2.5G or 400M"
  fn read(text: Str) -> Rate? {
    Rate { bits_per_second: try Positive.of(try read_amount(text, rate_units)) }
  }
}

pub data BufferSize { bytes: ByteCount }

pub BufferSize is Shown {
  fn text(self) -> Text { "{@bytes}" }
}

pub BufferSize is FromText {
  misfit = "must be a whole number of bytes, such as 90000, 500kB or 2MiB"
  fn read(text: Str) -> BufferSize? { BufferSize { bytes: try read_amount(text, size_units) } }
}

// A Duration won't do, since a slot can be shorter than a microsecond.
pub data TimeSpan { ns: Positive }

pub TimeSpan is Shown {
  fn text(self) -> Text { write_amount(@ns, time_units) }
}

pub TimeSpan is FromText {
  misfit = "must be a whole number of nanoseconds above 0, such as 500ns, 10us, 1.5ms or 1s"
  fn read(text: Str) -> TimeSpan? {
    TimeSpan { ns: try Positive.of(try read_amount(text, time_units)) }
  }
}

// How many of something to list.
pub type Limit = all | at_most(Positive)

// How many are listed, if there are this many.
pub fn Limit.out_of(self, available: Size) -> Size {
  match self {
    :all => available
    :at_most(count) => min(count, available)
  }
}

pub Limit is Shown {
  fn text(self) -> Text {
    if self is :at_most(count) { "{count}" } else { "all" }
  }
}

pub Limit is FromText {
  misfit = "must be a whole number above 0"
  fn read(text: Str) -> Limit? {
    digits = text.trim_prefix("+")
    if digits.is_empty() or not digits.bytes.all(byte => byte.is_digit()) { return none }

    // A number that's too large for an Int is more than any list has.
    count = digits.parse_digits(10) else return Limit.all
    Limit.at_most(try Positive.of(count))
  }
}

// Returns none unless the amount is a whole number that fits in an Int.
fn read_amount(text: Str, units: Units) -> ByteCount? {
  number = text[..text.skip(0, ascii_set("0123456789."))]
  (_, scale) = try units.first_where(((name, _)) => name == text[number.size..])
  (before_point, after_point) = number.cut('.')
  fraction = after_point else "0"

  // The fraction is scaled from its last digit up, so it can have any number of them.
  var scaled_fraction = 0
  for digit in reverse fraction.bytes {
    tenths = scaled_fraction + (try digit.to_digit(10)) * scale
    if tenths % 10 != 0 { return none }
    scaled_fraction = tenths / 10
  }

  try (try (try before_point.parse_digits(10)).checked_mul(scale)).checked_add(scaled_fraction)
}

// Uses the largest unit that fits. The units have to be rising powers of ten.
fn write_amount(amount: Positive, units: Units) -> Text {
  (name, scale) = units.last_where(((_, size)) => size <= amount) else panic("the first unit is 1")
  var fraction = "{scale + amount % scale}"[1..]
  while fraction.strip_suffix("0") is some(shorter) { fraction = shorter }
  if fraction.is_empty() { "{amount / scale}{name}" } else { "{amount / scale}.{fraction}{name}" }
}
