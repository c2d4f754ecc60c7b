// How the numbers that people type become the model's whole units.
import ./figures

// `low`, `high` and `step` are in the model's units, of which there are `per_unit` in a typed one.
pub table Measure | per_unit: Int | low: Int | high: Int | step: Int {
  thickness       | 1             | 5        | 300       | 1
  soil_a_day      | 1000          | 50       | 50_000    | 10
  cubic_meters    | 1             | 0        | 500       | 1
  tenths          | 10            | 0        | 500       | 1
  tenths_a_day    | 10            | 1        | 500       | 1
  percent         | 1             | 0        | 100       | 1
  hands           | 1             | 0        | 24        | 1
  days_in_week    | 1             | 1        | 7         | 1
  wall_height     | 100           | 50       | 300       | 1
  step_width      | 100           | 0        | 300       | 1
  working_room    | 100           | 30       | 200       | 1
}

pub fn Measure.write(self, amount: Int) -> Text { figures.plain(amount, @per_unit) }

// A number's digits, without its exponent or the zeros at either end. Zero has none. They show what
// a float would lose, as it does all of 1e-999.
fn significant_digits(number: Str) -> Text {
  var digits = ""
  for char in number.chars {
    if char is 'e' | 'E' { break }
    if char is '1'..='9' or (char == '0' and not digits.is_empty()) { digits.push_char(char) }
  }

  while digits.ends_with("0") { digits.truncate(digits.size - 1) }
  digits
}

// Rounds to the nearest step. Returns none for anything but a number in the measure's range.
pub fn Measure.parse(self, text: Str) -> Int? {
  claim if result is some(found) { @low <= found <= @high }

  typed = try text.trim().to_float()
  if not (F64(@low) / F64(@per_unit) <= typed <= F64(@high) / F64(@per_unit)) { return none }

  // Only zero is taken as zero, since that does away with a job altogether.
  is_zero = significant_digits(text).is_empty()
  if not is_zero and text.trim().starts_with("-") { return none }
  rounded = (typed * F64(@per_unit) / F64(@step)).round() * F64(@step)
  rounded.to_int_clamped(if is_zero { @low } else { max(@low, @step) }, @high)
}

// Whether `amount`, which `text` was parsed to, is a different number from the one that was typed.
pub fn Measure.was_rounded(self, text: Str, amount: Int) -> Bool {
  taken = @write(amount)
  text.trim().to_float() != taken.to_float()
    or significant_digits(text) != significant_digits(taken)
}

test "every amount reads back as it's written, and isn't said to be rounded" {
  for measure in Measure.all {
    for steps in measure.low / measure.step..=measure.high / measure.step {
      amount = steps * measure.step
      expect measure.parse(measure.write(amount)) == amount
      expect not measure.was_rounded(measure.write(amount), amount)
    }
  }
}

test "every number between two steps goes to the nearer that isn't zero, and is said to be rounded" {
  for measure in Measure.all {
    for steps in measure.low / measure.step..measure.high / measure.step {
      for hundredths in [1, 49, 51, 99] {
        exact = F64((100 * steps + hundredths) * measure.step) / F64(100 * measure.per_unit)
        taken = measure.step * (if hundredths > 50 or steps == 0 { steps + 1 } else { steps })
        expect measure.parse(exact.to_fixed(4)) == taken
        expect measure.was_rounded(exact.to_fixed(4), taken)
      }
    }
  }
}

test "another spelling of a number isn't a rounding" {
  (text, amount) = each(
    ("0.50", 5),
    (" +.5 ", 5),
    ("5E-1", 5),
    ("010.0", 100),
    ("1e1", 100),
    ("-0", 0),
    ("0e5", 0),
  )
  expect Measure.tenths.parse(text) == amount and not Measure.tenths.was_rounded(text, amount)
}

test "a comma is read as a point is" (measure: Measure, whole: u8, zeros: Bool, fraction: u16) {
  decimals = if zeros { "00{fraction}" } else { "{fraction}" }
  for units in [whole, whole % 4] {
    (comma, point) = ("{units},{decimals}", "{units}.{decimals}")
    expect measure.parse(comma) == measure.parse(point)
    if measure.parse(point) is some(amount) {
      expect measure.was_rounded(comma, amount) == measure.was_rounded(point, amount)
    }
  }
}

// That's why a comma never marks thousands.
expect Measure.all.all(measure => measure.high < 1000 * measure.per_unit)

test "digits that a float can't hold still count" {
  (text, amount) = each(("1e-999", 1), ("0.30000000000000000001", 3))
  expect Measure.tenths.parse(text) == amount and Measure.tenths.was_rounded(text, amount)
  expect Measure.tenths.parse("-{text}") is none
}

expect Measure.thickness.parse(each("", "deep", "-5", "4.9", "301", "1e99", "NaN")) is none
expect Measure.soil_a_day.parse("0.456") == 460
