const summer = Calendar {
  first_day: Date { year: 2027, month: 7, day: 5 },
  weeks: 3,
  days_a_week: 5,
  rainy_weeks: [3, 4],
  days_lost_to_rain: 3,
}

test "working days skip the days off" {
  expect [1, 5, 6, 21].map(day => summer.name_of(day))
    == ["Mon 5 Jul", "Fri 9 Jul", "Mon 12 Jul", "Mon 2 Aug"]
  expect Calendar { ..summer, days_a_week: 7 }.name_of(7) == "Sun 11 Jul"
}

test "a rainy week loses its first days, but only inside the season" {
  expect List.filled_by(25, i => i + 1).filter(day => summer.is_wet(day)) == [11, 12, 13]
}

test "the last start is counted back over dry days" {
  expect summer.last_start(1) == 15
  expect summer.last_start(2) == 14
  expect summer.last_start(3) == 10
  expect summer.last_start(12) == 1
  expect summer.last_start(13) is none
}

test "rain can be turned on and off" {
  var changed = copy summer
  changed.toggle_rain(1)
  changed.toggle_rain(3)
  expect changed.is_wet(1) and not changed.is_wet(11)
}
