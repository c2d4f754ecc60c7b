// How the numbers that people type become the model's whole units.
import ./figures

// `low`, `high` and `step` are in the model's units, of which there are `per_unit` in a typed one.
pub table Measure | per_unit: Int | low: Int | high: Int | step: Int {
  thickness       | 1             | 5        | 300       | 1
  soil_a_day      | 1000          | 50       | 50_000    | 10
  tenths          | 10            | 0        | 500       | 1
  tenths_a_day    | 10            | 1        | 500       | 1
  percent         | 1             | 0        | 100       | 1
  hands           | 1             | 0        | 24        | 1
  days_in_week    | 1             | 1        | 7         | 1
  wall_height     | 100           | 50       | 300       | 1
  step_width      | 100           | 0        | 300       | 1
  working_room    | 100           | 30       | 200       | 1
}

pub fn Measure.write(self, amount: Int) -> Text { figures.plain(amount, @per_unit) }

// Rounds to the nearest step. Returns none for anything but a number in the measure's range.
pub fn Measure.parse(self, text: Str) -> Int? {
  claim if result is some(found) { @low <= found <= @high }

  typed = try text.trim().to_float()
  if not (F64(@low) / F64(@per_unit) <= typed <= F64(@high) / F64(@per_unit)) { return none }
  rounded = (typed * F64(@per_unit) / F64(@step)).round() * F64(@step)
  rounded.to_int_clamped(@low, @high)
}

test "every amount reads back as it's written" {
  for measure in Measure.all {
    for steps in measure.low / measure.step..=measure.high / measure.step {
      expect measure.parse(measure.write(steps * measure.step)) == steps * measure.step
    }
  }
}

expect Measure.thickness.parse(each("", "deep", "-5", "4.9", "301", "1e99", "NaN")) is none
expect Measure.soil_a_day.parse("0.456") == 460
