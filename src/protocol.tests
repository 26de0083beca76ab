test "BATCH takes two names" {
  expect parse("BATCH b-1 dark") == :batch("b-1", "dark")
  expect parse("BATCH {"b".repeat(64)} dark") is :batch(_, _)
  expect parse("BATCH {"b".repeat(65)} dark") fails :bad_arguments
  expect parse(each("BATCH", "BATCH b", "BATCH b dark x", "BATCH é dark")) fails :bad_arguments
}

test "anything else is an unknown command" {
  expect parse(each("", "HELLO", "batch b dark")) fails :unknown_command
  expect parse([0xff]) fails :unknown_command
}
