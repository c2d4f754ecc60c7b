// The buttons that act on the whole plan.
import icons { Icon }
import widgets/dialog
import ./desk

fn start_over() {
  detail = "Your layers, your rates and any pinned plan will give way to the imaginary site's."
  if await dialog.confirm("Start over?", detail: detail, accept: "Go back to Alder Knap") {
    desk.start_over()
  }
}

pub view Toolbar() {
  <div class="row toolbar">
    <button
      class="ghost icon"
      aria-label="Undo"
      data-tip="Undo"
      disabled={not desk.can_undo}
      on.click={desk.undo()}
    >
      <Icon name={icons.undo_2}/>
    </button>
    <button
      class="ghost icon"
      aria-label="Redo"
      data-tip="Redo"
      disabled={not desk.can_redo}
      on.click={desk.redo()}
    >
      <Icon name={icons.redo_2}/>
    </button>
    <button class="ghost" on.click={await start_over()}>"Start over"</button>
    <button class="primary" on.click={desk.pin()}>
      <Icon name={icons.pin}/>
      if desk.pinned is none { "Pin this plan" } else { "Pin this one instead" }
    </button>
  </div>
}
