// What the page says about a season.
import ./crew { Stage }
import ./deadline { deadline_of }
import ./diary { Day, longest_overrun }
import ./figures
import ./halt { Halt }
import ./plan { Plan }
import ./readings { deepest_day, depth_dug }
import ./season { Prospect, Season }
import ./verdict { Verdict }
import ./works { Works }

pub fn answer(verdict: Verdict) -> Text {
  match verdict {
    :fits(0) => "Yes, on the very last day."
    :fits(spare) => "Yes, with {figures.days(spare)} to spare."
    :late(over) => "Not in time: {figures.days(over)} over."
    :far_too_late => "Not in time: more than {longest_overrun} days over."
    :too_narrow => "No. The sides close in."
  }
}

// Says how the season ends, if the crew works on.
pub fn reason(season: Season) -> Text {
  plan = season.plan
  match season.verdict {
    :fits(spare) => {
      reached = plan.calendar.name_of(deepest_day(season))
      closed = plan.calendar.name_of(plan.calendar.last_day() - spare)
      "The floor is bare on {reached}, and the trench is recorded and filled in by {closed}."
    }
    :too_narrow => {
      short = figures.meters(plan.floor_depth() - plan.reach())
      stop = "The steps leave no room to dig below {figures.meters(plan.reach())}"
      "{stop}, which is {short} above the floor. Open a broader trench."
    }
    :late(_) | :far_too_late => what_is_unfinished(season)
  }
}

fn what_is_unfinished(season: Season) -> Text {
  if season.plan.crew.diggers == 0 { return "Nobody is digging." }

  last = season.worked_on[season.plan.calendar.last_day() - 1]
  is_recorded = last.works.unrecorded + last.works.floor_unrecorded == 0
  if season.plan.crew.recorders == 0 and not is_recorded {
    return "Nobody is recording, so the trench can't be finished."
  }

  short = season.plan.floor_depth() - depth_dug(season.plan, last.works)
  ending = if short > 0 {
    "it is still {figures.meters(short)} above the floor on the last evening"
  } else if not is_recorded {
    "the floor is reached, but the season ends before the recording does"
  } else {
    left = figures.loose_volume(last.works.heap)
    "the floor is reached and recorded, but {left} is still on the heap on the last evening"
  }

  "If the crew works on, {ending}."
}

// As in "at 1.91 m, in the Burnt daub".
pub fn halt_level(plan: Plan, halt: Halt) -> Text {
  within = if halt.depth < plan.top_of(halt.layer + 1) { "in" } else { "at the foot of" }
  "at {figures.meters(halt.depth)}, {within} the {plan.layers[halt.layer].name}"
}

// Says how to leave no open hole, if the plan would leave one.
pub fn remedy(season: Season) -> Text? {
  calendar = season.plan.calendar
  match season.remedy {
    :not_needed => none
    :halt(halt) => {
      call = "Call a halt on {calendar.name_of(halt.day)}, {halt_level(season.plan, halt)}"
      "{call}, and the trench is closed on {calendar.name_of(season.closing_day(halt))}."
    }
    :leave_unopened => "Don't open this trench: no day will do for a halt."
  }
}

pub table floor_heading(prospect: Prospect) -> Str {
  :within_reach     => "Floor within reach"
  :needs_more_time  => "Floor it would finish with more time"
  :beyond_this_crew => "Floor this crew can't finish"
}

// Unless the remedy is taken, the deadline beside it is for a different hole.
pub fn deadline_heading(season: Season) -> Str {
  if season.ending is :works_on { return "For the whole trench, start backfilling by" }
  "Start backfilling by"
}

pub fn deadline_date(season: Season) -> Text {
  if season.ending is :unopened { return "No date" }
  season.plan.calendar.name_of(deadline_of(season) else return "No day will do")
}

pub fn days_work(season: Season, day: Day) -> Text {
  if season.ending is :unopened { return "Trench not opened" }
  if day.works.is_halted and day.stage is :recording(layer) {
    return "{season.plan.layers[layer].name}: recording after the halt"
  }

  activity(season.plan, day.stage)
}

fn activity(plan: Plan, stage: Stage) -> Text {
  match stage {
    :digging(layer) if plan.crew.diggers == 0 => "{plan.layers[layer].name}: no diggers"
    :digging(layer) => "{plan.layers[layer].name}: digging"
    :recording(layer) => "{plan.layers[layer].name}: held up by recording"
    :recording_floor if plan.crew.recorders == 0 => "The floor: no recorders"
    :recording_floor => "Recording the floor"
    :backfilling => "Backfilling"
    :rained_off => "Rained off"
    :closed => "Trench closed"
  }
}

// The soil that's been dug, and where it is now. What has been returned is rounded so that the
// figures add up as they're printed.
pub fn soil_account(works: Works) -> Text {
  (heap, loosened) =
    (figures.to_printed(works.heap), figures.to_printed(works.heap + works.returned))
  dug = "{figures.volume(works.dug())} dug loosens to {figures.loose_volume(loosened)}"
  "{dug}: {figures.loose_volume(heap)} on the heap and {figures.loose_volume(loosened - heap)} returned."
}
