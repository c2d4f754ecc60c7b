// What's saved in the browser: the plan in hand, and the one that's pinned beside it.
import json { Json }
import ./plan { Plan }

pub data Board { plan: Plan, pinned: Plan? = none }

pub Board is Json

// Saved text may have been changed by hand. The types check its ranges, and this checks its ids.
pub fn read_board(text: Str) -> Board? {
  board = try json.try_decode<Board>(text)
  if repeats_an_id(board.plan) or (board.pinned is some(pinned) and repeats_an_id(pinned)) {
    return none
  }

  board
}

fn repeats_an_id(plan: Plan) -> Bool {
  Set.of(plan.layers.map(layer => layer.id)).size < plan.layers.size
}

pub fn Board.swap(edit self) {
  kept = @pinned.take() else return
  @pinned = replace(edit @plan, kept)
}
