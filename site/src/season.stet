// A plan, with its diary, its verdict and any halt. The claims here tie those together.
import ./diary {
  Day, diary_is_within_means, has_one_job_each, is_diary, is_within_means, is_worked_on, morning_of,
  work_through,
}
import ./halt {
  Ending, Halt, Remedy, ending_of, find_remedy, halted_days, is_filled_in, is_remedy,
  unopened_is_filled_in,
}
import ./plan { Plan }
import ./verdict { Verdict, counts_days, is_finished, judge, open_days_come_first }
import ./works { Works }

// The verdict and the remedy come from `worked_on`, in which no halt is called. `ending` and `days`
// follow the plan's choice, and are what the page shows.
pub type Season {
  pub readonly plan: Plan,
  pub readonly days: List<Day>,
  pub readonly worked_on: List<Day>,
  pub readonly verdict: Verdict,
  pub readonly remedy: Remedy,
  pub readonly ending: Ending,
}
  // Every day is there once, in order, and is one day's work on what the day before it left.
  claim @days.size >= @plan.calendar.last_day() and is_diary(@plan, @days)
  claim is_worked_on(@plan, @worked_on)
  // Nobody works two jobs at once, and no job gets more done in a day than its people can do. The
  // machine adds no more than its rate, and only on the last dry day.
  claim every day in @days { has_one_job_each(@plan, day.roster) }
  claim every at, day in @days { is_within_means(@plan, morning_of(@plan, @days, at), day) }
  // A plan fits just when the digging, the recording and the backfilling are all over in time.
  claim (@verdict is :fits(_))
    == is_finished(@plan, @worked_on[@plan.calendar.last_day() - 1].works)
  claim (@verdict is :too_narrow) == (@plan.floor_area() == 0)
  claim counts_days(@plan, @worked_on, @verdict)
  // A halt is the latest that closes the trench in time, and the days only change if it's called.
  claim is_remedy(@plan, @worked_on, @remedy)
  claim @ending == ending_of(@plan.if_time_runs_out, @remedy)
  claim match @ending {
    :no_halt_needed | :works_on => identical(@days, @worked_on)
    :halted(halt) => identical(@days, halted_days(@plan, @worked_on, halt.day))
    :unopened => identical(@days, halted_days(@plan, @worked_on, 0))
  }
  // A director who would call a halt never leaves a hole, or anything that she dug unrecorded.
  claim if @plan.if_time_runs_out is :call_halt {
    is_filled_in(@days[@plan.calendar.last_day() - 1].works)
  }

pub fn Season.new(plan: Plan) -> Season {
  claim identical(result.plan, plan)
  claim never panics
  claim terminates

  worked_on = work_through(plan)
  proof open_days_come_first(plan, worked_on, worked_on.size)
  prove every day in worked_on {
    is_finished(plan, day.works) == (plan.floor_area() > 0 and day.works.is_closed())
  }

  remedy = find_remedy(plan, worked_on)
  ending = ending_of(plan.if_time_runs_out, remedy)
  days = match ending {
    :no_halt_needed | :works_on => worked_on
    :halted(halt) => halted_days(plan, worked_on, halt.day)
    :unopened => halted_days(plan, worked_on, 0)
  }

  // Without this, the claim that no hole is left takes a long search.
  proof unopened_is_filled_in(plan, worked_on)
  proof diary_is_within_means(plan, days)
  Season { plan, verdict: judge(plan, worked_on), remedy, ending, days, worked_on }
}

pub fn Season.day(self, number: Int) -> read Day { @days[number - 1] }

// How things stand when the season ends, whatever is done in an overrun.
pub fn Season.last_evening(self) -> read Works { @day(@plan.calendar.last_day()).works }

// What becomes of the floor that the plan would bare. Where the sides close in, that has no area.
pub type Prospect = within_reach | needs_more_time | beyond_this_crew

pub fn Season.floor_prospect(self) -> Prospect {
  if not @verdict.is_late() { return :within_reach }
  if @plan.lacks_hands() { :beyond_this_crew } else { :needs_more_time }
}

// The day on which the trench is closed, if its halt is called.
pub fn Season.closing_day(self, halt: Halt) -> Int {
  require @remedy == :halt(halt)

  spec days = halted_days(@plan, @worked_on, halt.day)
  claim 1 <= result <= @plan.calendar.last_day() and days[result - 1].works.is_closed()
  claim every earlier in 1..result { not days[earlier - 1].works.is_closed() }
  claim never panics

  prove days[@plan.calendar.last_day() - 1].works.is_closed()
  halted_days(@plan, @worked_on, halt.day).first_where(day => day.works.is_closed())?.number
    else panic("a halt leaves time to close the trench")
}
