// The season's working days, which are numbered from 1, and their weather.
import json { Json }
import time { Date }

pub type FirstDay = Date where 1900 <= it.year <= 2200
pub type Week = Int where 1 <= it <= 12
pub type DaysInWeek = Int where 1 <= it <= 7

pub const weekdays: List<Text> = [
  "Monday", "Tuesday", "Wednesday", "Thursday", "Friday", "Saturday", "Sunday",
]

pub const months: List<Text> = [
  "Jan", "Feb", "Mar", "Apr", "May", "Jun", "Jul", "Aug", "Sep", "Oct", "Nov", "Dec",
]

pub data Calendar {
  first_day: FirstDay,
  weeks: Week,
  days_a_week: DaysInWeek,
  rainy_weeks: List<Week>,
  days_lost_to_rain: DaysInWeek,
}

pub Calendar is Json

pub fn Calendar.last_day(self) -> Size {
  claim @week_of(result) == @weeks and @week_of(result + 1) == @weeks + 1

  @weeks * @days_a_week
}

pub fn Calendar.week_of(self, day: Int) -> Int { (day - 1) / @days_a_week + 1 }

// A rainy week loses its first days. Days after the season, which only measure an overrun, are dry.
pub spec fn rains_on(calendar: Calendar, day: Int) -> Bool {
  any week in calendar.rainy_weeks {
    eve = (week - 1) * calendar.days_a_week
    week <= calendar.weeks
      and eve < day <= eve + min(calendar.days_lost_to_rain, calendar.days_a_week)
  }
}

pub fn Calendar.is_wet(self, day: Int) -> Bool {
  require day >= 1
  claim result == rains_on(self, day)
  claim never panics

  day <= @last_day()
    and @rainy_weeks.any(week => week == @week_of(day))
    and (day - 1) % @days_a_week < @days_lost_to_rain
}

pub fn Calendar.toggle_rain(edit self, week: Week) {
  claim every other: Week {
    (@rainy_weeks.has(other) != old @rainy_weeks.has(other)) == (other == week)
  }

  if @rainy_weeks.has(week) {
    @rainy_weeks.retain(other => other != week)
  } else {
    @rainy_weeks.push(week)
  }
}

pub spec fn dry_days_from(calendar: Calendar, day: Int) -> Int {
  claim 0 <= result <= max(calendar.last_day() + 1 - day, 0)

  if day > calendar.last_day() or day < 1 { return 0 }
  dry_days_from(calendar, day + 1) + (if rains_on(calendar, day) { 0 } else { 1 })
}

pub proof fn only_rain_is_left(calendar: Calendar, day: Int) {
  require day >= 1
  claim (dry_days_from(calendar, day) == 0)
    == every later in day..=calendar.last_day() { rains_on(calendar, later) }
  decreases calendar.last_day() + 1 - day

  if day <= calendar.last_day() { only_rain_is_left(calendar, day + 1) }
}

pub spec fn is_last_dry(calendar: Calendar, day: Int) -> Bool {
  1 <= day <= calendar.last_day()
    and not rains_on(calendar, day)
    and dry_days_from(calendar, day + 1) == 0
}

pub fn Calendar.is_last_dry_day(self, day: Int) -> Bool {
  require day >= 1
  claim result == is_last_dry(self, day)

  if day > @last_day() { return false }
  for later in day + 1..@last_day() + 1 {
    if not @is_wet(later) { return false }
  }

  not @is_wet(day)
}

// The last day on which a job that takes `dry_days` can start, or none if day 1 is too late.
pub fn Calendar.last_start(self, dry_days: Int) -> Int? {
  require dry_days >= 1
  claim match result {
    some(day) => dry_days_from(self, day) == dry_days and dry_days_from(self, day + 1) < dry_days
    none => dry_days_from(self, 1) < dry_days
  }

  var day = @last_day(), found = 0
  while day >= 1 {
    invariant day <= @last_day() and found == dry_days_from(self, day + 1) and found < dry_days

    if not @is_wet(day) { found += 1 }
    if found == dry_days { return day }
    day -= 1
  }

  none
}

pub fn Calendar.date_of(self, day: Int) -> Date {
  offset = (@week_of(day) - 1) * 7 + (day - 1) % @days_a_week
  @first_day.plus_days(offset) else panic("a season ends within a few years of its first day")
}

fn Calendar.weekday_of(self, day: Int) -> Text { weekdays[@date_of(day).weekday() - 1] }

// The weekdays that are worked, as in "Monday to Friday".
pub fn Calendar.working_week(self) -> Text {
  if @days_a_week == 1 { return "only on {@weekday_of(1)}" }
  "{@weekday_of(1)} to {@weekday_of(@days_a_week)}"
}

// The day's date, as in "Mon 5 Jul".
pub fn Calendar.name_of(self, day: Int) -> Text {
  "{@weekday_of(day).first_bytes(3)} {@short_name_of(day)}"
}

pub fn Calendar.short_name_of(self, day: Int) -> Text {
  date = @date_of(day)
  "{date.day} {months[date.month - 1]}"
}
