// When a crew that can't finish has to stop digging, so as to close the trench in time.
import ./backfill { days_to_backfill }
import ./calendar { dry_days_from, rains_on }
import ./day_rules { is_days_work, is_dug_above }
import ./diary { Day, is_diary, is_worked_on, morning_of }
import ./plan { Course, Plan }
import ./works { Works, follows_plan, parts_in_tenth }

part proofs/halt

// The last day of digging, that evening's depth, and the position of the layer that was dug.
pub data Halt { day: Size, depth: Size, layer: Size }

// What it takes to leave no open hole.
pub type Remedy = not_needed | halt(Halt) | leave_unopened

// How the season on the page ends, once the director has chosen whether to take the remedy.
pub type Ending = no_halt_needed | works_on | halted(Halt) | unopened

pub fn ending_of(course: Course, remedy: Remedy) -> Ending {
  // A remedy is taken just when she would call a halt, and then it's the one that was advised.
  claim (result is :no_halt_needed) == (remedy is :not_needed)
  claim (result is :works_on) == (course is :work_on and remedy is not :not_needed)
  claim if result is :halted(halt) { remedy == :halt(halt) }
  claim if result is :unopened { remedy is :leave_unopened }

  match remedy {
    :not_needed => :no_halt_needed
    _ if course is :work_on => :works_on
    :halt(halt) => :halted(halt)
    :leave_unopened => :unopened
  }
}

// Whether the director leaves soil in the ground that the plan would dig.
pub fn Ending.is_cut_short(self) -> Bool { self is :halted(_) | :unopened }

pub fn Ending.halt(self) -> Halt? {
  if self is :halted(halt) { halt } else { none }
}

// All that was dug or bared is recorded, and all the soil is back.
pub spec fn is_filled_in(works: Works) -> Bool {
  works.recorded == works.cuts.sum(cut => cut.dug * cut.sheets)
    and (works.floor_unrecorded == 0 or not is_dug_above(works, works.cuts.size))
    and works.returned == works.cuts.sum(cut => cut.dug * (100 + cut.loosening))
}

// Soil is dug on that day, and a halt after it has the trench filled in on the last evening.
spec fn will_do(plan: Plan, days: [Day], number: Size) -> Bool {
  require is_worked_on(plan, days) and 1 <= number <= plan.calendar.last_day()

  days[number - 1].works.heap > morning_of(plan, days, number - 1).heap
    and is_filled_in(halted_days(plan, days, number)[plan.calendar.last_day() - 1].works)
}

pub spec fn is_remedy(plan: Plan, days: [Day], remedy: Remedy) -> Bool {
  require is_worked_on(plan, days)

  last_day = plan.calendar.last_day()
  works = days[last_day - 1].works
  is_done = is_dug_above(works, plan.layers.size) and is_filled_in(works)
  match remedy {
    :not_needed => is_done
    :leave_unopened => not is_done and every day in 1..=last_day { not will_do(plan, days, day) }
    :halt(halt) => not is_done
      and 1 <= halt.day <= last_day
      and will_do(plan, days, halt.day)
      and days[halt.day - 1].stage == :digging(halt.layer)
      and not is_dug_above(days[halt.day - 1].works, plan.layers.size)
      and every later in halt.day + 1..=last_day { not will_do(plan, days, later) }
  }
}

pub fn find_remedy(plan: Plan, days: [Day]) -> Remedy {
  proved require is_worked_on(plan, days)
  claim is_remedy(plan, days, result)
  claim never panics
  claim terminates

  var number = plan.calendar.last_day(), dry_days_left = 0
  if days[number - 1].works.is_closed() { return :not_needed }

  while number >= 1 {
    invariant number <= plan.calendar.last_day()
    invariant dry_days_left == dry_days_from(plan.calendar, number + 1)
    invariant every later in number + 1..=plan.calendar.last_day() {
      not will_do(plan, days, later)
    }

    proof judges_a_day(plan, days, number)
    day = days[number - 1]
    if day.stage is :digging(layer)
        and day.roster.digging > 0
        and can_close_in(plan, day.works, dry_days_left) {
      depth = plan.trench.depth_after(day.works.dug(), plan.floor_depth())
      return :halt(Halt { day: number, depth, layer })
    }

    if not plan.calendar.is_wet(number) { dry_days_left += 1 }
    number -= 1
  }

  :leave_unopened
}

// Whether the season's last `dry_days` are enough for the sheets that are due, and then the heap.
fn can_close_in(plan: Plan, works: Works, dry_days: Int) -> Bool {
  sheets_a_day = plan.crew.recorders * plan.rates.sheets_a_day * parts_in_tenth
  days_for(works.unrecorded, sheets_a_day) is some(on_layer)
    and days_for(works.floor_sheets_due(), sheets_a_day) is some(on_floor)
    and on_layer + on_floor + days_to_backfill(plan, works.heap) <= dry_days
}

// The whole days that a job takes, or none if there's work and nobody to do it.
fn days_for(work: Size, done_a_day: Size) -> Size? {
  if work == 0 { 0 } else if done_a_day == 0 { none } else { work.ceil_div(done_a_day) }
}

// The season in which the first `kept` of these days are worked, and nothing more is dug. An
// unopened trench keeps none of them.
pub fn halted_days(plan: Plan, days: [Day], kept: Size) -> List<Day> {
  proved require is_worked_on(plan, days) and kept <= plan.calendar.last_day()
  claim result.size == plan.calendar.last_day() and is_diary(plan, result)

  // Up to the halt's evening, every day is as it was. Nothing is dug afterward.
  claim every at in 0..kept { identical(result[at], days[at]) }
  claim every at in kept..result.size {
    result[at].works.is_halted
      and identical(result[at].works.cuts, morning_of(plan, days, kept).cuts)
  }

  claim never panics
  claim terminates

  var halted: List<Day> = days[..kept]
  var works = if kept == 0 { Works(plan).halted() } else { days[kept - 1].works.halted() }
  while halted.size < plan.calendar.last_day() {
    invariant kept <= halted.size <= plan.calendar.last_day() and is_diary(plan, halted)
    invariant identical(works, morning_of(plan, halted, halted.size).halted())

    number = halted.size + 1
    shift = works.work(plan, number)
    halted.push(Day(number, shift, works))
  }

  halted
}
