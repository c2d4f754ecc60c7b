import widgets/toasts
import ./measures { Arrow, Measure }

// A field that takes its number on Enter or when it's left. It turns down anything but a number in
// range, says why, and goes back to what it held. If it rounds one, it says what it took.
// Where several share a title, `of` says whose it is, for the messages and for a screen reader.
pub view NumberField(
  title: Str,
  unit: Str,
  of: Str? = none,
  measure: Measure,
  amount: Int,
  on.enter: Int,
) {
  live label = if of is some(owner) { "{title} of {owner}" } else { "{title}" }
  var typed = measure.write(amount)

  task follow_plan {
    restart on amount

    @typed = measure.write(amount)
  }

  fn accept(entered: Int) {
    @typed = measure.write(entered)
    on.enter(entered)
  }

  fn refuse() {
    @typed = measure.write(amount)
    range = "from {measure.write(measure.low())} to {measure.write(measure.high())}"
    toasts.show("{@label} needs a number {range}. It's still {@typed}.", kind: :error)
  }

  fn submit() {
    if @typed == measure.write(amount) { return }

    entered = measure.parse(@typed) else return refuse()
    if measure.was_rounded(@typed, entered) {
      toasts.show("{@label}: your number was rounded to {measure.write(entered)}.")
    }

    accept(entered)
  }

  fn step(arrow: Arrow) {
    accept(measure.next_step(@typed, arrow) else return refuse())
  }

  <label>
    <span>"{title} " <i>{unit}</i></span>
    // It's a text field, since the browser's number field drops some keys without a word. Its
    // change isn't enough, since none is sent if she types the old number again after an arrow key.
    <input
      inputmode="decimal"
      autocomplete="off"
      role="spinbutton"
      aria-label={@label}
      aria-valuemin={measure.write(measure.low())}
      aria-valuemax={measure.write(measure.high())}
      aria-valuenow={measure.write(amount)}
      value={edit @typed}
      on.change={submit()}
      on.blur={submit()}
      on.keydown={
        match event.key {
          "Enter" => submit()
          "ArrowUp" => step(:up)
          "ArrowDown" => step(:down)
          else => return
        }
        event.prevent_default()
      }
    />
  </label>
}
