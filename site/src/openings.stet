// Tries a plan with every opening in whole meters, to find how large a trench the crew can finish.
import ./halt { Halt }
import ./plan { Plan }
import ./season { Season }
import ./trench { Length, Width, length_limits, width_limits }
import ./verdict { fits }

const meter = 100
const lengths_tried = (length_limits.high - length_limits.low) / meter + 1
const widths_tried = (width_limits.high - width_limits.low) / meter + 1

pub type Outcome = fits | late | too_narrow

// Only a late opening has a `halt`, and only if the plan calls one.
pub data Opening { length: Length, width: Width, floor_area: Int, outcome: Outcome, halt: Halt? }

// An opening has the floor, outcome and halt that the page would show, if the director chose it.
spec fn agrees_with_headline(plan: Plan, opening: Opening) -> Bool {
  chosen = plan.with_opening(opening.length, opening.width)
  halt = if opening.outcome is :late { Season(chosen).ending.halt() } else { none }
  opening.floor_area == chosen.floor_area()
    and opening.halt == halt
    and match Season(chosen).verdict {
      :fits(_) => opening.outcome is :fits
      :late(_) | :far_too_late => opening.outcome is :late
      :too_narrow => opening.outcome is :too_narrow
    }
}

// A row for each width, from the widest down, with the lengths rising along it.
pub fn survey(plan: Plan) -> List<List<Opening>> {
  claim result.size == widths_tried and every down, row in result {
    row.size == lengths_tried and every along, opening in row {
      opening.length == length_limits.low + 100 * along
        and opening.width == width_limits.high - 100 * down
        and agrees_with_headline(plan, opening)
    }
  }

  claim never panics
  claim terminates

  List.filled_by(widths_tried, down => {
    width = width_limits.high - meter * down
    List.filled_by(
      lengths_tried,
      along => try_opening(plan, length_limits.low + meter * along, width),
    )
  })
}

// That claim shares its limits with the code, so this one holds them to the types themselves.
pub proof fn surveys_every_whole_meter(plan: Plan, length: Length, width: Width) {
  require length % 100 == 0 and width % 100 == 0
  claim any row in survey(plan) {
    any opening in row { opening.length == length and opening.width == width }
  }

  spec found = survey(plan)[(width_limits.high - width) / 100][(length - length_limits.low) / 100]
  prove found.length == length and found.width == width
}

fn try_opening(plan: Plan, length: Length, width: Width) -> Opening {
  claim result.length == length and result.width == width and agrees_with_headline(plan, result)

  tried = plan.with_opening(length, width)
  outcome: Outcome = if fits(tried) {
    :fits
  } else if tried.has_room_at_floor() {
    :late
  } else {
    :too_narrow
  }

  wants_halt = outcome == :late and plan.if_time_runs_out == :call_halt
  halt = if wants_halt { Season(tried).ending.halt() } else { none }
  Opening { length, width, floor_area: tried.floor_area(), outcome, halt }
}

// The opening that fits and lays the most floor bare. Of equals it's the last, which in a survey is
// the narrowest.
pub fn best(openings: [Opening]) -> Opening? {
  claim (result is none) == every opening in openings { opening.outcome != :fits }
  claim if result is some(chosen) {
    openings.has(chosen) and chosen.outcome == :fits and every other in openings {
      other.outcome != :fits or other.floor_area <= chosen.floor_area
    }
  }

  var found: Opening? = none
  for opening in openings {
    if opening.outcome != :fits { continue }
    if found is some(leader) and leader.floor_area > opening.floor_area { continue }
    found = opening
  }

  found
}
