import ./alder_knap { first_plan }
import ./deadline { backfill_days, deadline_of, first_backfill_day }
import ./readings { deepest_day, depth_dug }
import ./samples { Few, Variation, small_pit }
import ./season { Season }

// A halt on day 1 needs one day of backfilling, and one on day 2 needs two. Day 3 bares the floor,
// and the two days of sheets that follow can't be skipped.
test "the small pit's halts are as they were worked out by hand" {
  (days, remedy) = each<(u8, Remedy)>(
    (1, :leave_unopened),
    (2, :halt(Halt { day: 1, depth: 37, layer: 0 })),
    (3, :halt(Halt { day: 1, depth: 37, layer: 0 })),
    (4, :halt(Halt { day: 2, depth: 50, layer: 0 })),
    (6, :halt(Halt { day: 2, depth: 50, layer: 0 })),
    (7, :not_needed),
  )
  var pit = small_pit()
  (pit.calendar.weeks, pit.calendar.days_a_week) = (1, days)
  expect Season(pit).remedy == remedy
}

// Two days give 2.5 m³ of spoil, and the crew puts back 2.4 m³ a day.
test "a machine puts the halt off, but the heap still needs a day of its own" {
  var pit = small_pit()
  (pit.calendar.weeks, pit.calendar.days_a_week, pit.rates.machine_backfill) = (1, 3, each(1, 500))
  expect Season(pit).remedy == :halt(Halt { day: 2, depth: 50, layer: 0 })
  pit.calendar.days_a_week = 1
  expect Season(pit).remedy == :leave_unopened
}

test "a trench isn't opened with no diggers, no recorder for its first sheet, or no dry day" {
  (diggers, recorders, rain) = each((0, 1, false), (2, 0, false), (2, 1, true))
  var pit = small_pit()
  (pit.crew.diggers, pit.crew.recorders, pit.calendar.days_lost_to_rain) = (diggers, recorders, 7)
  if rain { pit.calendar.rainy_weeks = [2, 1] }
  expect Season(pit).remedy == :leave_unopened
}

test "a trench whose sides close in needs a halt only if it would be left open" {
  expect Season(first_plan().with_opening(800, 400)).remedy == :not_needed
  expect Season(first_plan().with_opening(2000, 400)).remedy
    == :halt(Halt { day: 21, depth: 201, layer: 4 })
}

// The slow model works out the rest of the season after every day of digging. It gives the latest
// halt that closes the trench, and the day on which it does.
fn try_every_halt(plan: Plan) -> (Int, Int)? {
  var works = Works(plan), latest: (Int, Int)? = none
  for day in 1..=plan.calendar.last_day() {
    before = works.dug()
    _ = works.work(plan, day)
    if works.dug() == before { continue }

    var stopped = works.halted()
    for later in day + 1..=plan.calendar.last_day() {
      _ = stopped.work(plan, later)
      if stopped.heap == 0 {
        latest = (day, later)
        break
      }
    }
  }

  latest
}

fn check_halt(plan: Plan) {
  season = Season(Plan { ..plan, if_time_runs_out: :work_on })
  halted = Season(Plan { ..plan, if_time_runs_out: :call_halt })
  expect halted.verdict == season.verdict and halted.remedy == season.remedy
  expect halted.days.size == plan.calendar.last_day() and halted.last_evening().heap == 0
  match season.remedy {
    :not_needed => expect not season.verdict.is_late() and halted.days == season.days
    :halt(halt) => {
      expect try_every_halt(plan) == some((Int(halt.day), season.closing_day(halt)))
      expect halt.depth == depth_dug(halted.plan, halted.last_evening())
        and halt.depth < plan.reach()
      expect halted.days[..halt.day] == season.days[..halt.day] and deepest_day(halted) == halt.day
      expect first_backfill_day(halted) is some(start)
        and deadline_of(halted) is some(latest)
        and halt.day < start <= latest

      // A crew that starts early doesn't wait for the machine, and so may spend more days on it.
      backfilling = halted.days.filter(day => day.stage == :backfilling)
      dry_days_left =
        halted.days[backfilling[0].number - 1..].count(day => not plan.calendar.is_wet(day.number))
      a_day = plan.crew.size() * plan.rates.backfill_a_day * 100
      expect backfilling.size == min(halted.last_evening().returned.ceil_div(a_day), dry_days_left)
      if plan.rates.machine_backfill == 0 or first_backfill_day(halted) == deadline_of(halted) {
        expect backfilling.size == backfill_days(halted)
      }
    }
    :leave_unopened => {
      expect try_every_halt(plan) is none and deadline_of(halted) is none
      expect halted.days.all(day => day.roster.idle == plan.crew.size())
    }
  }
}

test "a likely plan's halt is the latest that works" (variation: Variation, weeks: Few) {
  var plan = variation.plan()
  plan.calendar.weeks = 1 + weeks / 2
  check_halt(plan)
}

test "any plan's halt is the latest that works" (plan: Plan) { check_halt(plan) }
