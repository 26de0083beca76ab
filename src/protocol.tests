test "BATCH takes two names" {
  expect parse("BATCH b-1 dark") == :batch("b-1", "dark")
  expect parse("BATCH {"b".repeat(64)} dark") is :batch(_, _)
  expect parse("BATCH {"b".repeat(65)} dark") fails :bad_arguments
  expect parse(each("BATCH", "BATCH b", "BATCH b dark x", "BATCH é dark")) fails :bad_arguments
}

test "a name may have any printable ASCII character, and no other" {
  expect parse("BATCH !~ dark") == :batch("!~", "dark")
  expect parse("BATCH b{Char(each(u8(0), 0x1f, 0x7f))}b dark") fails :bad_arguments
}

test "READ takes a time and a temperature" {
  expect parse("READ 1800000000.25 31.0625") == :read(1800000000.25, 31.0625)
  expect parse("READ 0 -4") == :read(0, -4)
  expect parse(each("READ", "READ 1", "READ 1 2 3")) fails :bad_arguments
  expect parse(
    "READ {each("-1", "noon", "1.0001", "99999999999999999999")} 31"
  ) fails :bad_arguments
}

test "a temperature is never rounded, since that could hide an overshoot" {
  expect parse(
    "READ 1 {each("33.00001", "NaN", "inf", "99999999999999999999")}"
  ) fails :bad_arguments
}

test "END takes nothing" {
  expect parse("END") == :end
  expect parse("END b") fails :bad_arguments
}

test "anything else is an unknown command" {
  expect parse(each("", "HELLO", "batch b dark")) fails :unknown_command
  expect parse([0xff]) fails :unknown_command
}
