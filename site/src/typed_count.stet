// Reads a whole number as a person types it, such as 72000000, 72,000,000, 72m or 1.5k.
import ./rules/profile { Rate, Rates }

type Thousandths = Decimal(3)

pub fn parse(typed: Str) -> Int? {
  text = typed.trim().lower_ascii()
  if text.strip_suffix("k") is some(amount) { return scaled(amount, 1000) }
  if text.strip_suffix("m") is some(amount) { return scaled(amount, 1_000_000) }

  // A comma has to set off thousands, so that a decimal comma, as in 1,5 or 0,500, isn't dropped.
  number = try text.replace(",", "").to_int()
  if text.has(',') and text != number.with_commas() { return none }
  number
}

fn scaled(amount: Str, unit: Int) -> Int? {
  (try Thousandths.read(amount.trim())).units.checked_mul(unit / 1000)
}

// The rates may be on separate lines, or have spaces, tabs or commas between them.
pub fn parse_rates(typed: Str) -> Rates? {
  spaced = if typed.words().list().size == 1 { typed.replace(",", " ") } else { "{typed}" }
  var rates = List<Rate>()
  for word in spaced.words() {
    rates.push(try Rate.of(try parse(word.strip_suffix(",") else word)))
  }

  Rates.of(rates)
}

expect parse_rates(each("1,000\t", "1000,", "1k, ", "1000\r\n").repeat(24))?.sum() == 24_000
expect parse_rates(each("", "1 ".repeat(25), "-1 ".repeat(24))) is none
expect parse(each("72000000", " 72,000,000 ", "72m", "72 M", "72000k")) == 72_000_000
expect parse("1.5k") == 1500
expect parse(each("", "k", "1,5", "1.5", "1.000", "many", "9999999999999999m")) is none
