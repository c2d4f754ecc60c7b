import ./samples { Variation, small_pit }
import ./verdict { Verdict, fits }

test "the small pit's backfilling starts on day 6, and could wait until day 9" {
  season = Season(small_pit())
  expect first_backfill_day(season) == 6 and deadline_of(season) == 9
}

// The small pit's heap is 4000 liters, and its four people can begin on it on day 6 of 10.
test "a liter a day decides whether backfilling needs another day" {
  (rate, days, latest, verdict) = each<(Int, Int, Int?, Verdict)>(
    (200, 5, 6, :fits(0)),
    (199, 6, 5, :late(1)),
    (100, 10, 1, :late(5)),
    (99, 11, none, :late(6)),
  )
  var pit = small_pit()
  pit.rates.backfill_a_day = rate
  season = Season(pit)
  expect backfill_days(season) == days and deadline_of(season) == latest
  expect season.verdict == verdict
}

test "a season that's rained off altogether has no day to start backfilling" {
  var pit = small_pit()
  pit.rates.machine_backfill = each(0, 500)
  pit.calendar.rainy_weeks = [2, 12, 1, 2]
  pit.calendar.days_lost_to_rain = 7
  season = Season(pit)
  expect deadline_of(season) is none and season.verdict == :late(7)
}

fn check_deadline(plan: Plan) {
  season = Season(Plan { ..plan, if_time_runs_out: :work_on })
  expect fits(plan) == (season.verdict is :fits(_))

  // The deadline is counted back from the end, and the season is run forward. They have to meet.
  starts_in_time = first_backfill_day(season) is some(start)
    and deadline_of(season) is some(latest)
    and start <= latest
  expect fits(plan) == (plan.has_room_at_floor() and starts_in_time)
}

test "a likely plan fits just when backfilling starts by its deadline" (variation: Variation) {
  check_deadline(variation.plan())
}

test "any plan with room at the floor fits just when backfilling starts by its deadline" (
  plan: Plan,
) {
  check_deadline(plan)
}
