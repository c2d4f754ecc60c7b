import ./deadline { backfill_days, deadline_of }
import ./samples { Variation, small_pit }
import ./verdict { Verdict }

fn liters_returned(season: Season) -> List<Int> { season.days.map(day => day.works.returned / 100) }

// At 400 liters a day, the crew has half of the heap back by the last evening.
test "the machine adds to the last dry day's backfill, and to no day before or after it" {
  (machine, returned, days, latest, verdict) = each<(Int, List<Int>, Int, Int, Verdict)>(
    (1, [0, 400, 800, 1200, 1600, 3000, 3400, 3800, 4000], 8, 3, :late(3)),
    (2, [0, 400, 800, 1200, 1600, 4000], 5, 6, :fits(0)),
    (4, [0, 400, 800, 1200, 1600, 4000], 1, 10, :fits(0)),
    (500, [0, 400, 800, 1200, 1600, 4000], 1, 10, :fits(0)),
  )
  var pit = small_pit()
  (pit.rates.backfill_a_day, pit.rates.machine_backfill) = (100, machine)
  season = Season(pit)
  expect liters_returned(season)[4..] == returned and season.verdict == verdict
  expect backfill_days(season) == days and deadline_of(season) == latest
}

// The floor's last sheet is written on day 5.
test "a machine that comes while there's digging or recording to do buries nothing" {
  var pit = small_pit()
  (pit.calendar.weeks, pit.calendar.days_a_week) = (1, each(1, 2, 3, 4, 5))
  by_hand = Season(pit)
  pit.rates.machine_backfill = 500
  expect Season(pit).days == by_hand.days
}

fn check_machine(plan: Plan) {
  var tried = Plan { ..plan, if_time_runs_out: :work_on }
  hired = Season(tried)
  tried.rates.machine_backfill = 0
  by_hand = Season(tried)

  comes = plan.calendar.last_start(1) else hired.days.size + 1
  expect hired.days[..comes - 1] == by_hand.days[..comes - 1]
  for day in hired.days {
    without = by_hand.day(day.number).works
    expect day.works.cuts == without.cuts and day.works.heap <= without.heap
  }

  expect (deadline_of(hired) else 0) >= (deadline_of(by_hand) else 0)
}

test "in a likely plan, a machine changes no earlier day and costs no time" (variation: Variation) {
  check_machine(variation.plan())
}

test "in any plan, a machine changes no earlier day and costs no time" (plan: Plan) {
  check_machine(plan)
}
