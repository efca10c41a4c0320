// Fields that read a number or a name, or say why they can't. typing.stet says when they do so.
// No field has type="number", since a browser drops its letters, and would take 1.2k for 1.2.
import browser
import unicode
import widgets/toasts
import ../rules/flow { Hundredths, Name, max_name_length }
import ../typed_count
import ../typed_decimal
import ../typing { SettingInput }
import ../words

view Field(label: Str, unit: Str = "", children: view()) {
  <label>
    {label}
    <span class="input" data-unit={unit}>children()</span>
  </label>
}

// A field that shows $ or % also takes that sign, where it's usually written.
fn without_sign(typed: Str, unit: Str) -> Str {
  text = unicode.trim(typed)
  if unit.starts_with("$") { return text.strip_prefix("$") else typed }
  if unit == "%" { text.strip_suffix("%") else typed } else { typed }
}

pub view CountField(
  label: Str,
  count: Int,
  least: Int = 1,
  most: Int,
  unit: Str = "",
  on.enter: Int,
) {
  fn enter(typed: Str) {
    if typed_count.parse(without_sign(typed, unit)) is some(number) and least <= number <= most {
      on.enter(number)
    } else {
      toasts.show(
        "“{label}” needs a whole number from {least} to {words.count(most)}.",
        kind: :warning,
      )
    }
  }

  <Field label={label} unit={unit}>
    <SettingInput inputmode="numeric" saved={words.count(count)} on.enter={enter(value)}/>
  </Field>
}

// This goes by the browser's language. `locale.decimal_mark` would go by the page's.
fn has_decimal_comma() -> Bool { NumberFormat(navigator.language).format(0.5).has(',') }

pub view DecimalField(
  label: Str,
  amount: Hundredths,
  least: Int = 0,
  most: Int,
  unit: Str,
  on.enter: Hundredths,
) {
  fn enter(typed: Str) {
    parsed = typed_decimal.parse(without_sign(typed, unit), has_decimal_comma())
    if parsed is some(number) and least * 100 <= number.units <= most * 100 {
      on.enter(number)
    } else {
      toasts.show(
        "“{label}” takes {words.count(least)} to {words.count(most)} with up to two decimals.",
        kind: :warning,
      )
    }
  }

  // A phone's decimal keypad may have no minus sign.
  <Field label={label} unit={unit}>
    <SettingInput
      inputmode={if least < 0 { "text" } else { "decimal" }}
      saved="{amount}"
      on.enter={enter(value)}
    />
  </Field>
}

pub view NameInput(text: Str, on.rename: Name, ...input) {
  fn rename(typed: Str) {
    name = Name.of(unicode.trim(typed)) else return toasts.show(
      "A name needs from 1 to {max_name_length} characters.",
      kind: :warning,
    )
    on.rename(name)
  }

  <SettingInput maxlength={max_name_length} saved={text} on.enter={rename(value)} .../>
}

pub view Switch(label: Str, is_on: Bool, on.flip: Bool) {
  <label class="full">
    <input type="checkbox" role="switch" checked={is_on} on.change={on.flip(checked)}/>
    {label}
  </label>
}
