import ./words

test "a decimal comma isn't taken for a comma between thousands" {
  expect parse(each("72000,125", "0,500", ",500")) is none
  expect parse_rates("72000,125\n".repeat(24)) is none
}

test "a column of hours isn't run together with the rates beside it" {
  rows: List<Text> = List.filled_by(24, hour => "{hour},{120 + hour * 10}")
  expect parse_rates(rows.join("\n")) is none
}

type Digits = Int where 0 <= it <= 99_999

fn last_digits(digits: Digits, width: Size) -> Text { digits.zero_pad(5)[5 - width..] }

test "commas are accepted exactly where the page would write them" (
  first: Digits,
  second: Digits,
  third: Digits?,
) {
  var typed = "{last_digits(first, each(0..=5))},{last_digits(second, each(2, 3, 4))}"
  if third is some(digits) { typed += ",{last_digits(digits, 3)}" }

  number = typed.replace(",", "").to_int() else panic("it's all digits")
  expect parse(typed) == if words.count(number) == typed { number } else { none }
}

test "whatever count the page writes, it reads back" (rate: Rate) {
  expect parse(words.count(rate)) == rate
  expect parse_rates("{words.count(rate)}  ".repeat(24)) == List<Rate>.filled(24, rate)
}
