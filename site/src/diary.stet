// A season's days, one after another, and the rules that any such diary keeps.
import ./calendar { DaysInWeek, Week, is_last_dry }
import ./crew { Roster, Stage }
import ./day_rules { is_days_work, machines_share }
import ./limits { limits_of }
import ./plan { Plan }
import ./works { Shift, Works, follows_plan }

// A plan that's late is followed for this many working days past the end, to see how late it is.
pub const longest_overrun = 30
pub const longest_diary = limits_of<Week>().high * limits_of<DaysInWeek>().high + longest_overrun

// A day's shift, and in `works`, how things stand in the evening.
pub data Day { key number: Int, stage: Stage, roster: Roster, by_machine: Size, works: Works }

pub fn Day.new(number: Int, shift: Shift, take works: Works) -> Day {
  Day { number, stage: shift.stage, roster: shift.roster, by_machine: shift.by_machine, works }
}

pub spec fn morning_of(plan: Plan, days: [Day], at: Int) -> Works {
  require 0 <= at <= days.size

  if at == 0 { Works(plan) } else { days[at - 1].works }
}

pub spec fn is_diary(plan: Plan, days: [Day]) -> Bool {
  every at, day in days {
    morning = morning_of(plan, days, at)
    day.number == at + 1
      and follows_plan(day.works, plan)
      and is_days_work(plan, at + 1, day.stage, day.roster, morning, day.works)
      and day.by_machine == machines_share(plan, at + 1, day.stage, day.roster, morning)
  }
}

pub spec fn is_worked_on(plan: Plan, days: [Day]) -> Bool {
  days.size >= plan.calendar.last_day()
    and is_diary(plan, days)
    and every day in days { not day.works.is_halted }
}

pub spec fn has_one_job_each(plan: Plan, roster: Roster) -> Bool {
  roster.digging + roster.recording + roster.backfilling + roster.washing + roster.idle
    == plan.crew.diggers + plan.crew.recorders + plan.crew.washers
}

pub spec fn is_within_means(plan: Plan, morning: Works, day: Day) -> Bool {
  (evening, roster, rates) = (day.works, day.roster, plan.rates)
  sheets = evening.recorded - morning.recorded + morning.floor_unrecorded - evening.floor_unrecorded
  machine = if is_last_dry(plan.calendar, day.number) { rates.machine_backfill } else { 0 }
  sheets <= roster.recording * rates.sheets_a_day * 1000
    and evening.washed - morning.washed <= roster.washing * rates.trays_a_day * 1000
    and evening.returned - morning.returned
      <= roster.backfilling * rates.backfill_a_day * 100 + machine * 100_000
    and evening.cuts.size == morning.cuts.size == plan.layers.size
    and every at, layer in plan.layers {
      diggers = if day.stage == :digging(at) { roster.digging } else { 0 }
      evening.cuts[at].dug - morning.cuts[at].dug <= diggers * layer.pace
    }
}

pub proof fn diary_is_within_means(plan: Plan, days: [Day]) {
  require is_diary(plan, days)
  claim every at, day in days { is_within_means(plan, morning_of(plan, days, at), day) }
}

// The diary of a crew that works on, through the season and any overrun.
pub fn work_through(plan: Plan) -> List<Day> {
  claim result.size >= plan.calendar.last_day()
  claim every day in result { follows_plan(day.works, plan) }
  claim is_worked_on(plan, result)
  spec most_days = plan.calendar.last_day() + longest_overrun
  claim result.size == most_days
    or (result.size < most_days and result[result.size - 1].works.is_closed())

  last_day = plan.calendar.last_day()
  var works = Works(plan), days = List<Day>()
  while days.size < last_day or (days.size < last_day + longest_overrun and not works.is_closed()) {
    invariant is_diary(plan, days) and identical(works, morning_of(plan, days, days.size))

    number = days.size + 1
    shift = works.work(plan, number)
    days.push(Day(number, shift, works))
  }

  days
}
