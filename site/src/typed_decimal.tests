import ./rules/cluster { Price }
import ./words

// Whether the reader has a decimal comma.
const point = false
const comma = true

expect parse(each("1000", " 1,000 ", "+1,000.", "01000.00", "1E3", "\u{a0}１０００．０"), point)
  == 1000

expect parse(each("1,00,000", "100,000"), point) == 100_000
expect parse(each(".5", "0.50", "0,5", ",5", "٠٫٥"), comma) == 0.5
expect parse(each("", ".", "1.2k", "5²", "1 000", "1.2.3", "$5", "5%"), each(point, comma)) is none
expect parse(each("1.000", "700.500", "700.505", "5.000e1", "1e-3"), each(point, comma)) is none

expect parse(each("700,50", "0,500", ",500", "1000,000", "1,0,000", "1.5,0", "1e0,1"), point)
  is none

expect parse(each("1,000", "1,000.50", "1.000,50"), comma) is none
expect parse(each("-1.25", "−1.25", "−1,25"), comma) == -1.25
expect parse(each("-.5", "−0.50"), point) == -0.5
expect parse(each("−", "−−1", "1−", "−1,25"), point) is none

test "whatever price the page writes, it reads back" (price: Price) {
  expect parse("{price}", each(point, comma))?.units == price.units
  expect parse(words.dollars(price.units).replace("$", ""), point)?.units == price.units
}
