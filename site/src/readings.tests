import ./samples { Variation, small_pit }

test "the small pit's days and depths are as they were worked out by hand" {
  season = Season(small_pit())
  expect days_of(season, 0) == [1, 2] and days_of(season, 1) == [3, 4]
  expect deepest_day(season) == 3
  expect season.days.map(day => depth_open(season.plan, day.works))
    == [37, 50, 75, 75, 75, 30, 0, 0, 0, 0]
}

fn check_depths(plan: Plan) {
  season = Season(plan)
  most = season.last_evening().dug()
  expect season.days.first_where(day => day.works.dug() == most)?.number == deepest_day(season)
  for day in season.days {
    expect depth_open(season.plan, day.works) <= depth_dug(season.plan, day.works) <= plan.reach()
    is_all_dug = day.works.cuts.all(cut => cut.dug == cut.liters)
    expect (depth_dug(season.plan, day.works) == plan.reach()) == is_all_dug
  }
}

test "a likely plan's section shows the bottom just when all is dug" (variation: Variation) {
  check_depths(variation.plan())
}

test "any plan's section shows the bottom just when all is dug" (plan: Plan) { check_depths(plan) }
