import widgets/toasts
import ./measures { Measure }

// A field that takes its number on Enter or when it's left. It turns down one that's out of range,
// says why, and goes back to what it held. If it rounds one, it says what it took.
pub view NumberField(label: Str, measure: Measure, amount: Int, on.enter: Int) {
  fn submit(text: Str) {
    match measure.parse(text) {
      some(entered) => {
        if measure.was_rounded(text, entered) {
          toasts.show("{label}: your number was rounded to {measure.write(entered)}.")
        }

        on.enter(entered)
      }
      none => {
        range = "from {measure.write(measure.low)} to {measure.write(measure.high)}"
        toasts.show(
          "{label} needs a number {range}. It's still {measure.write(amount)}.",
          kind: :error,
        )
      }
    }
  }

  <input
    type="number"
    aria-label={label}
    min={measure.write(measure.low)}
    max={measure.write(measure.high)}
    step={measure.write(measure.step)}
    value={measure.write(amount)}
    on.change={submit(value)}
  />
}
