// Sliders that a finger can scroll past. The browser moves a thumb as soon as a finger lands, which
// is before anyone knows what the finger is doing.

// By the time that a finger has gone this many pixels, the browser has chosen whether to scroll.
const wobble = 15.0

data Landing { id: Int, x: F64, y: F64 }

// The browser's own slider, with one thumb.
pub view RangeInput(amount: Int, on.slide: Int, ...input) {
  var thumb = amount

  <Sliding thumb={edit @thumb} setting={amount} on.slide={on.slide(value)}>
    <input type="range" ... value={edit @thumb}/>
  </Sliding>
}

// Goes round a slider that's tied to `thumb`, and keeps that at `setting`. It sends `on.slide` for
// the mouse and the keys at once, and for a finger only when that lifts or goes sideways.
pub view Sliding<T: Equal + Copy>(edit thumb: T, setting: T, children: view(), on.slide: T) {
  var undecided: Landing? = none
  var is_scrolling = false
  var held_back: T? = none

  task follow_setting {
    restart on setting

    @thumb = setting
  }

  fn press(event: PointerEvent) {
    (@undecided, @is_scrolling) = (none, false)
    if event.touch or event.pen {
      @undecided = Landing { id: event.id, x: event.client_x, y: event.client_y }
    }
  }

  fn hear_thumb() {
    if @is_scrolling {
      @thumb = setting
    } else if @undecided is none {
      on.slide(@thumb)
    } else {
      @held_back = @thumb
    }
  }

  fn follow(event: PointerEvent) {
    start = @undecided else return
    (across, down) = (event.client_x - start.x, event.client_y - start.y)
    if event.id == start.id and across.abs() > max(wobble, down.abs()) { let_through() }
  }

  fn let_through() {
    @undecided = none
    if @held_back.take() is some(meant) { on.slide(meant) }
  }

  // On a diagonal, the browser goes on moving the thumb while it scrolls.
  fn scroll() {
    if @undecided is none { return }
    (@undecided, @is_scrolling, @held_back) = (none, true, none)
    @thumb = setting
  }

  <div
    on.pointerdown={press(event)}
    on.input={hear_thumb()}
    on.pointermove={follow(event)}
    on.pointerup={let_through()}
    on.pointercancel={scroll()}
    on.touchend={@is_scrolling = false}
    on.touchcancel={@is_scrolling = false}
  >
    children()
  </div>
}
