// What runs along the charts' shared axis: flags above it, and the weeks and a slider below.
import icons { Icon }
import ./attention
import ./calendar { Calendar }
import ./deadline { deadline_of }
import ./diary { Day, longest_diary }
import ./figures
import ./season { Season }
import ./sliding { RangeInput }
import ./wording

fn percent(days: Int, span: Int) -> F64 { 100.0 * F64(days) / F64(span) }

pub view DeadlineFlag(season: Season, span: Int) {
  <div class="strip">
    if deadline_of(season) is some(latest) {
      <span
        class="flag"
        class.flipped={latest * 2 > span}
        style.left="{percent(latest - 1, span)}%"
      >
        "Last day to start backfill"
      </span>
    }
  </div>
}

// It has a line to itself, since the deadline may be the very next morning.
pub view HaltFlag(day: Int, span: Int) {
  <div class="strip">
    <span
      class="flag halt"
      class.flipped={day * 2 > span}
      style.left="{100.0 * halt_mark(day, span) / F64(span)}%"
    >
      "Halt: last day of digging"
    </span>
  </div>
}

// Where a halt is marked, in days along the axis. That's the middle of its day, or earlier in it if
// the days are so narrow that the mark would touch the next morning's.
pub fn halt_mark(day: Int, span: Int) -> F64 {
  // This is just under a day of the longest diary, so the mark never leaves its own day. On a phone
  // it's about 2.5 px, and the marks are 2 px thick.
  least_gap = F64(span) / F64(longest_diary + 1)
  F64(day) - max(0.5, least_gap)
}

pub view Weeks(calendar: Calendar, span: Int) {
  // At most six dates fit along the axis.
  days_apart = span.ceil_div(calendar.days_a_week * 6) * calendar.days_a_week

  <div class="strip" aria-hidden="true">
    for tick in 0..span / days_apart {
      <span class="week" style.left="{percent(tick * days_apart, span)}%">
        {calendar.short_name_of(tick * days_apart + 1)}
      </span>
    }
  </div>
}

pub view DayPicker(season: Season, day: Day, span: Int) {
  calendar = season.plan.calendar

  <div class="day-picker">
    <button
      class="icon small"
      aria-label={if attention.is_playing { "Pause" } else { "Play the season" }}
      on.click={attention.play_or_pause()}
    >
      <Icon name={if attention.is_playing { icons.pause } else { icons.play }}/>
    </button>
    <RangeInput
      aria-label="Day"
      aria-valuetext={calendar.name_of(day.number)}
      min="1"
      max={season.days.size}
      style.width="{percent(season.days.size, span)}%"
      amount={day.number}
      on.slide={attention.choose_day(value)}
    />
  </div>
  <p class="today">
    <b>"Day {day.number}, {calendar.name_of(day.number)}"</b>
    if day.number > calendar.last_day() { " (past the end)" }
    ". {wording.days_work(season, day)}."
    if day.by_machine > 0 {
      " The machine puts back {figures.loose_volume(day.by_machine)}."
    }
  </p>
  <p class="account hint">{wording.soil_account(day.works)}</p>
}
