// When a crew that can't finish has to stop digging, so as to close the trench in time.
import ./plan { Plan }
import ./season { Day }
import ./works { Works, parts_in_tenth }

// The last day of digging, that evening's depth, and the position of the layer that was dug.
pub data Halt { day: Size, depth: Size, layer: Size }

// What it takes to leave no open hole.
pub type Remedy = not_needed | halt(Halt) | leave_unopened

// `days` is the season of a crew that works on.
pub fn find_remedy(plan: Plan, days: [Day]) -> Remedy {
  require days.size >= plan.calendar.last_day()

  var number = plan.calendar.last_day(), dry_days_left = 0
  if days[number - 1].works.is_closed() { return :not_needed }

  while number >= 1 {
    day = days[number - 1]
    if day.stage is :digging(layer)
        and day.roster.digging > 0
        and can_close_in(plan, day.works, dry_days_left) {
      depth = plan.trench.depth_after(day.works.dug(), plan.floor_depth())
      return :halt(Halt { day: number, depth, layer })
    }

    if not plan.calendar.is_wet(number) { dry_days_left += 1 }
    number -= 1
  }

  :leave_unopened
}

// Whether that many dry days are enough for the sheets that are due, and then for the heap.
fn can_close_in(plan: Plan, works: Works, dry_days: Int) -> Bool {
  backfill_days = works.heap.ceil_div(plan.crew.size() * plan.rates.backfill_a_day * 100)
  sheets_a_day = plan.crew.recorders * plan.rates.sheets_a_day * parts_in_tenth
  if sheets_a_day == 0 {
    return works.unrecorded == 0 and works.floor_sheets_due() == 0 and backfill_days <= dry_days
  }

  recording_days =
    works.unrecorded.ceil_div(sheets_a_day) + works.floor_sheets_due().ceil_div(sheets_a_day)
  recording_days + backfill_days <= dry_days
}

// The season in which the first `kept` of these days are worked, and then a halt is called.
pub fn halted_days(plan: Plan, days: [Day], kept: Size) -> List<Day> {
  require kept <= plan.calendar.last_day() <= days.size

  var halted: List<Day> = days[..kept]
  var works = if kept == 0 { Works(plan) } else { days[kept - 1].works }
  works.halt()
  while halted.size < plan.calendar.last_day() {
    number = halted.size + 1
    shift = works.work(plan, number)
    halted.push(Day { number, stage: shift.stage, roster: shift.roster, works })
  }

  halted
}
