const summer = Calendar {
  first_day: Date { year: 2027, month: 7, day: 5 },
  weeks: 3,
  days_a_week: 5,
  rainy_weeks: [3, 4],
  days_lost_to_rain: 3,
}

test "working days skip the days off" {
  expect [1, 5, 6, 21].map(day => summer.name_of(day))
    == ["Mon 5 Jul", "Fri 9 Jul", "Mon 12 Jul", "Mon 2 Aug"]
  expect Calendar { ..summer, days_a_week: 7 }.name_of(7) == "Sun 11 Jul"
}

test "the working week is named from the first day's weekday, and can run past Sunday" {
  names = List.filled_by(7, later => {
    Calendar { ..summer, first_day: Date { year: 2027, month: 7, day: 5 + later } }.working_week()
  })

  expect names == [
    "Monday to Friday", "Tuesday to Saturday", "Wednesday to Sunday", "Thursday to Monday",
    "Friday to Tuesday", "Saturday to Wednesday", "Sunday to Thursday",
  ]
  expect Calendar { ..summer, days_a_week: 7 }.working_week() == "Monday to Sunday"
}

test "a rainy week loses its first days, but only inside the season" {
  expect List.filled_by(25, i => i + 1).filter(day => summer.is_wet(day)) == [11, 12, 13]
}

test "the last start is counted back over dry days" {
  expect summer.last_start(1) == 15
  expect summer.last_start(2) == 14
  expect summer.last_start(3) == 10
  expect summer.last_start(12) == 1
  expect summer.last_start(13) is none
}

test "a season has one last dry day, unless it's all rained off" {
  (rainy_weeks, days_lost_to_rain, found) = each<(List<Week>, DaysInWeek, List<Int>)>(
    ([3], 4, [15]),
    ([3, 4], 5, [10]),
    ([2], 5, [15]),
    ([3, 2, 3], 7, [5]),
    ([1, 2, 3], 5, []),
  )
  calendar = Calendar { ..summer, rainy_weeks, days_lost_to_rain }
  expect List.filled_by(25, i => i + 1).filter(day => calendar.is_last_dry_day(day)) == found
  expect not calendar.is_last_dry_day(Int.max_value())
}

test "rain can be turned on and off" {
  var changed = copy summer
  changed.toggle_rain(1)
  changed.toggle_rain(3)
  expect changed.is_wet(1) and not changed.is_wet(11)
}

test "dates match a walk through the calendar that skips the days off" (calendar: Calendar) {
  var date = copy calendar.first_day, day = 0
  for _ in 0..12 + 30 {
    for place_in_week in 0..7 {
      if place_in_week < calendar.days_a_week {
        day += 1
        expect calendar.date_of(day) == date
      }

      date = date.plus_days(1) else panic("the walk is under a year")
    }
  }
}

test "every month and weekday has its name, across a new year and a leap day" {
  daily = Calendar { ..summer, days_a_week: 7 }
  expect List.filled_by(12, at => daily.name_of(30 * at + 11)) == [
    "Thu 15 Jul", "Sat 14 Aug", "Mon 13 Sep", "Wed 13 Oct", "Fri 12 Nov", "Sun 12 Dec",
    "Tue 11 Jan", "Thu 10 Feb", "Sat 11 Mar", "Mon 10 Apr", "Wed 10 May", "Fri 9 Jun",
  ]
}
