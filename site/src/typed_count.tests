test "a decimal comma isn't taken for a comma between thousands" {
  expect parse(each("72000,125", "0,500", ",500")) is none
  expect parse_rates("72000,125\n".repeat(24)) is none
}

test "a column of hours isn't run together with the rates beside it" {
  rows: List<Text> = List.filled_by(24, hour => "{hour},{120 + hour * 10}")
  expect parse_rates(rows.join("\n")) is none
}
