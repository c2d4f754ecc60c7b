// The plans that the director is working on. Every change is saved, and can be undone.
import storage
import extra/undo { History }
import ./alder_knap { first_plan }
import ./board { Board, read_board }
import ./plan { Layer, Plan }
import ./season { Season }

var history = History<Board>.new()

// The name of the drag that's under way. All of its changes make one step to undo.
var open_gesture: Text? = none

// Undo mustn't take back what another tab has saved.
live saved = storage.slot(
  "board",
  Board { plan: first_plan() },
  from_text: read_board,
  on.outside_change: forget_history(),
)

pub live plan = @saved.value.plan
pub live season = Season(@plan)
pub live pinned = @saved.value.pinned.map(kept => Season(kept))
pub live is_unreadable = @saved.is_unreadable
pub live can_undo = @history.can_undo()
pub live can_redo = @history.can_redo()

fn forget_history() {
  @history.clear()
  end_gesture()
}

// A tab that was frozen isn't told what the others saved meanwhile, so it looks before it writes.
fn newest_board() -> Board {
  @saved.read_again()
  @saved.value
}

fn update(change: fn(edit Board), gesture: Text? = none) {
  var board = newest_board()
  change(edit board)
  if board == @saved.value { return }

  if gesture is none or gesture != @open_gesture { @history.record(@saved.value) }
  @open_gesture = gesture
  @saved.set(board)
}

pub fn end_gesture() { @open_gesture = none }

pub fn revise(change: fn(edit Plan), gesture: Text? = none) {
  update(board => change(edit board.plan), gesture: gesture)
}

pub fn revise_layer(id: Int, change: fn(edit Layer), gesture: Text? = none) {
  revise(it => {
    at = it.layers.find_where(layer => layer.id == id) else return
    change(edit it.layers[at])
  }, gesture: gesture)
}

pub fn pin() { update(board => board.pinned = board.plan) }

pub fn unpin() { update(board => board.pinned = none) }

pub fn swap_with_pinned() { update(board => board.swap()) }

pub fn start_over() { update(board => board = Board { plan: first_plan() }) }

pub fn undo() {
  var board = newest_board()
  if @history.undo(edit board) { @saved.set(board) }
  end_gesture()
}

pub fn redo() {
  var board = newest_board()
  if @history.redo(edit board) { @saved.set(board) }
  end_gesture()
}
