// Reads a price or a percentage as a person types it, such as 700, 1,000.50 or .5.
import unicode
import ./rules/flow { Hundredths }

// A point is always a decimal point. A comma is one too if the reader writes it so, and otherwise
// it has to set off thousands.
pub fn parse(typed: Str, has_decimal_comma: Bool) -> Hundredths? {
  var text = in_ascii(unicode.trim(typed)).lower_ascii()
  if has_decimal_comma { text = text.replace(",", ".") }
  (whole, fraction) = text.cut('e').0.cut('.')

  // Even zeros count here, since 1.000 may have been meant as a thousand.
  if (fraction else "").size > 2 { return none }
  if whole.has(',') and not is_grouped(whole.strip_prefix("+") else whole) { return none }
  Hundredths.read("{whole.replace(",", "")}{text[whole.size..]}")
}

// Some keyboards have digits and a point of their own, and typeset text has its own minus sign.
fn in_ascii(typed: Str) -> Text {
  var text = ""
  for character in typed.chars {
    if unicode.digit_value(character) is some(digit) {
      text.add("{digit}")
    } else if character == '−' {
      text.push('-')
    } else {
      text.push_char(if character is '٫' | '．' { '.' } else { character })
    }
  }

  text
}

// The groups before the last may have two digits, as in India's 1,00,000.
fn is_grouped(digits: Str) -> Bool {
  groups = digits.split(',').list()
  1 <= groups[0].size <= 3
    and not groups[0].starts_with("0")
    and groups[1..].all(group => group.size is 2 | 3)
    and groups[groups.size - 1].size == 3
}
