// How the numbers that people type become the model's whole units.
import ./calendar { DaysInWeek }
import ./crew { Hands }
import ./figures
import ./limits { Limits, limits_of }
import ./plan { CubicMeters, LitersADay, Percent, Tenths, TenthsADay, Thickness }
import ./trench { StepWidth, WallHeight, WorkingRoom }

// `limits` and `step` are in the model's units, of which there are `per_unit` in a typed one.
pub table Measure | limits: Limits           | per_unit: Int | step: Int {
  thickness       | limits_of<Thickness>()   | 1             | 1
  soil_a_day      | limits_of<LitersADay>()  | 1000          | 10
  cubic_meters    | limits_of<CubicMeters>() | 1             | 1
  tenths          | limits_of<Tenths>()      | 10            | 1
  tenths_a_day    | limits_of<TenthsADay>()  | 10            | 1
  percent         | limits_of<Percent>()     | 1             | 1
  hands           | limits_of<Hands>()       | 1             | 1
  days_in_week    | limits_of<DaysInWeek>()  | 1             | 1
  wall_height     | limits_of<WallHeight>()  | 100           | 1
  step_width      | limits_of<StepWidth>()   | 100           | 1
  working_room    | limits_of<WorkingRoom>() | 100           | 1
}

pub fn Measure.low(self) -> Int { @limits.low }

pub fn Measure.high(self) -> Int { @limits.high }

pub fn Measure.write(self, amount: Int) -> Text { figures.plain(amount, @per_unit) }

// A number's digits, without its exponent or the zeros at either end. Zero has none. They show what
// a float would lose, as it does all of 1e-999.
fn significant_digits(number: Str) -> Text {
  var digits = ""
  for char in number.chars {
    if char is 'e' | 'E' { break }
    if char is '1'..='9' or (char == '0' and not digits.is_empty()) { digits.push_char(char) }
  }

  while digits.ends_with("0") { digits.truncate(digits.size - 1) }
  digits
}

// A comma is a decimal point, so a text that has both, or two of either, isn't a number.
fn read_number(text: Str) -> F64? { text.trim().replace(",", ".").to_float() }

fn Measure.as_typed(self, amount: Int) -> F64 { F64(amount) / F64(@per_unit) }

fn Measure.nearest_step(self, typed: F64) -> Int {
  ((typed * F64(@per_unit) / F64(@step)).round() * F64(@step)).to_int_clamped(@low(), @high())
}

// Rounds to the nearest step. Returns none for anything but a number in the measure's range.
pub fn Measure.parse(self, text: Str) -> Int? {
  claim if result is some(found) { @low() <= found <= @high() }

  typed = try read_number(text)
  if not (@as_typed(@low()) <= typed <= @as_typed(@high())) { return none }

  // Only zero is taken as zero, since that does away with a job altogether.
  is_zero = significant_digits(text).is_empty()
  if not is_zero and text.trim().starts_with("-") { return none }
  if is_zero { @nearest_step(typed) } else { max(@nearest_step(typed), @step) }
}

// Whether `amount`, which `text` was parsed to, is a different number from the one that was typed.
pub fn Measure.was_rounded(self, text: Str, amount: Int) -> Bool {
  taken = @write(amount)
  read_number(text) != read_number(taken) or significant_digits(text) != significant_digits(taken)
}

pub type Arrow = up | down

// Where an arrow key goes from `text`, which is the next step that way that's in range. A blank
// counts as zero. Returns none if `text` isn't a number, or is already beyond that end.
pub fn Measure.next_step(self, text: Str, arrow: Arrow) -> Int? {
  claim if result is some(found) { @low() <= found <= @high() }

  if text.is_blank() {
    return if arrow is :up { max(@low(), @step) } else { @low() }
  }

  typed = try read_number(text)
  nearest = @nearest_step(typed)
  match arrow {
    :up if typed < @as_typed(nearest) => nearest
    :up if typed <= @as_typed(@high()) => min(nearest + @step, @high())
    :down if typed > @as_typed(nearest) => nearest
    :down if typed >= @as_typed(@low()) => max(nearest - @step, @low())
    else => none
  }
}

test "every amount reads back as it's written, and isn't said to be rounded" {
  for measure in Measure.all {
    for steps in measure.low() / measure.step..=measure.high() / measure.step {
      amount = steps * measure.step
      expect measure.parse(measure.write(amount)) == amount
      expect not measure.was_rounded(measure.write(amount), amount)
    }
  }
}

test "every number between two steps goes to the nearer that isn't zero, and is said to be rounded" {
  for measure in Measure.all {
    for steps in measure.low() / measure.step..measure.high() / measure.step {
      for hundredths in [1, 49, 51, 99] {
        exact = F64((100 * steps + hundredths) * measure.step) / F64(100 * measure.per_unit)
        taken = measure.step * (if hundredths > 50 or steps == 0 { steps + 1 } else { steps })
        expect measure.parse(exact.to_fixed(4)) == taken
        expect measure.was_rounded(exact.to_fixed(4), taken)
      }
    }
  }
}

test "the arrow keys go through every step in turn, and stop at the ends" {
  for measure in Measure.all {
    for amount in measure.low()..measure.high() by measure.step {
      above = amount + measure.step
      between = (F64(2 * amount + measure.step) / F64(2 * measure.per_unit)).to_fixed(4)
      for text in [measure.write(amount), between] { expect measure.next_step(text, :up) == above }
      for text in [measure.write(above), between] {
        expect measure.next_step(text, :down) == amount
      }
    }

    expect measure.next_step(measure.write(measure.high()), :up) == measure.high()
    expect measure.next_step(measure.write(measure.low()), :down) == measure.low()
    expect measure.next_step("1e308", :up) is none and measure.next_step("-1", :down) is none
    expect measure.next_step("1e308", :down) == measure.high()
  }
}

test "another spelling of a number isn't a rounding" {
  (text, amount) = each(
    ("0.50", 5),
    (" +.5 ", 5),
    ("5E-1", 5),
    ("010.0", 100),
    ("1e1", 100),
    ("-0", 0),
    ("0e5", 0),
  )
  expect Measure.tenths.parse(text) == amount and not Measure.tenths.was_rounded(text, amount)
}

test "a comma is read as a point is" (measure: Measure, whole: u8, zeros: Bool, fraction: u16) {
  decimals = if zeros { "00{fraction}" } else { "{fraction}" }
  for units in [whole, whole % 4] {
    (comma, point) = ("{units},{decimals}", "{units}.{decimals}")
    expect measure.parse(comma) == measure.parse(point)
    if measure.parse(point) is some(amount) {
      expect measure.was_rounded(comma, amount) == measure.was_rounded(point, amount)
    }
  }
}

// That's why a comma never marks thousands.
expect Measure.all.all(measure => measure.high() < 1000 * measure.per_unit)

test "digits that a float can't hold still count" {
  (text, amount) = each(("1e-999", 1), ("0.30000000000000000001", 3))
  expect Measure.tenths.parse(text) == amount and Measure.tenths.was_rounded(text, amount)
  expect Measure.tenths.parse("-{text}") is none
}

expect Measure.thickness.parse(each("", "deep", "-5", "4.9", "301", "1e99", "NaN")) is none
expect Measure.soil_a_day.parse("0.456") == 460
