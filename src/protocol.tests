import big { Integer }

test "BATCH takes two names" {
  expect parse("BATCH b-1 dark") == :batch("b-1", "dark")
  expect parse("BATCH {"b".repeat(64)} dark") is :batch(_, _)
  expect parse("BATCH {"b".repeat(65)} dark") fails :bad_arguments
  expect parse(each("BATCH", "BATCH b", "BATCH b dark x", "BATCH é dark")) fails :bad_arguments
}

test "a name may have any printable ASCII character, and no other" {
  expect parse("BATCH !~ dark") == :batch("!~", "dark")
  expect parse("BATCH b{Char(each(u8(0), 0x1f, 0x7f))}b dark") fails :bad_arguments
}

test "READ takes a time and a temperature" {
  expect parse("READ 1800000000.25 31.0625") == :read(1800000000.25, 31.0625)
  expect parse("READ 0 -4") == :read(0, -4)
  expect parse(each("READ", "READ 1", "READ 1 2 3")) fails :bad_arguments
  expect parse(
    "READ {each("-1", "-0.0005", "noon", "99999999999999999999")} 31"
  ) fails :bad_arguments
}

test "a number is rounded once, with a half going away from 0" {
  expect parse("READ 1.0001 33.00001") == :read(1, 33)
  expect parse("READ 9.9995 -9.99995") == :read(10, -10)
  expect parse("READ .0005 -.00005") == :read(0.001, -0.0001)
  expect parse("READ 1.0004{"9".repeat(100)} 33.00004{"9".repeat(100)}") == :read(1, 33)
  expect parse("READ {"0".repeat(100)}1.0005 +3.3300000000000004E+1") == :read(1.001, 33.3)
  expect parse("READ -0.0004 5e-324") == :read(0, 0)
}

test "a number is too large if it's rounded past the largest" {
  expect parse("READ 9223372036854775.8074 922337203685477.58074")
    == :read(9223372036854775.807, 922337203685477.5807)
  expect parse("READ 0 -922337203685477.58084") fails :bad_probe
  expect parse("READ 9223372036854775.8075 31") fails :bad_arguments
  expect parse(
    "READ 1 {each("922337203685477.58075", "-922337203685477.58085", "99999999999999999999", "1e999")}"
  ) fails :bad_arguments
}

test "what's no number is refused, even if the fault is past the decimals that are kept" {
  word = each(
    "NaN",
    "inf",
    "-",
    ".",
    "e-9",
    "--1.00001",
    "1.00001x",
    "1.00001.1",
    "1.00001e",
    "1.00001é",
  )
  expect parse(each("READ 1 {word}", "READ {word} 31")) fails :bad_arguments
}

// These digits make halves, near halves and long carries likely.
table Digit | text: Str {
  zero      | "0"
  one       | "1"
  four      | "4"
  five      | "5"
  nine      | "9"
}

type Whole = List<Digit> where 1 <= it.size <= 18
type Fraction = List<Digit> where it.size <= 200
type Exponent = Int where -25 <= it <= 25
data Number { is_negative: Bool, whole: Whole, fraction: Fraction, exponent: Exponent? }

fn spelled(digits: [Digit]) -> Text { digits.map(digit => digit.text).join("") }

fn Number.text(self) -> Text {
  sign = if @is_negative { "-" } else { "" }
  exponent = @exponent.map(power => "e{power}") else ""
  "{sign}{spelled(@whole)}.{spelled(@fraction)}{exponent}"
}

// Returns the nearest count of 10^-places, by exact division, or none if that's too large.
fn Number.nearest(self, places: Size) -> Int? {
  size = Integer.parse_decimal(spelled(@whole + @fraction)) else panic("they're all digits")
  power = (@exponent else 0) + places - @fraction.size
  ten = Integer.from_int(10)
  scaled = (if @is_negative { size.neg() } else { size }).mul(ten.pow(max(power, 0)))
  rounded = scaled.div_rounded(ten.pow(max(-power, 0)), :half_up) else panic("it isn't 0")
  rounded.to_int()
}

test "any temperature is rounded to the nearest, unless that's too large or below -30" (
  number: Number,
) {
  line = "READ 1 {number.text()}"
  match number.nearest(4) {
    some(units) if units < -300_000 => expect parse(line) fails :bad_probe
    some(units) => expect parse(line) == :read(1, Celsius.units(units))
    none => expect parse(line) fails :bad_arguments
  }
}

test "any time is rounded to the nearest, unless that's too large or below 0" (number: Number) {
  line = "READ {number.text()} 31"
  if number.nearest(3) is some(units) and units >= 0 {
    expect parse(line) == :read(Thousandths.units(units), 31)
  } else {
    expect parse(line) fails :bad_arguments
  }
}

test "END takes nothing" {
  expect parse("END") == :end
  expect parse("END b") fails :bad_arguments
}

test "STATUS takes a name" {
  expect parse("STATUS b") == :status("b")
  expect parse(each("STATUS", "STATUS a b", "STATUS é")) fails :bad_arguments
}

test "LIST takes a name, or nothing" {
  expect parse("LIST") == :list(none)
  expect parse("LIST b") == :list("b")
  expect parse(each("LIST a b", "LIST é", "LIST {"b".repeat(65)}")) fails :bad_arguments
}

test "anything else is an unknown command" {
  expect parse(each("", "HELLO", "batch b dark")) fails :unknown_command
  expect parse([0xff]) fails :unknown_command
}
