// The day that the director is looking at, which links the section to the charts.
import ./desk

var chosen_day: Int? = none
var hovered_day: Int? = none
pub var is_playing = false

// Until a day is chosen, the page shows the trench at its deepest.
pub live day =
  min(@hovered_day else @chosen_day else desk.season.deepest_day(), desk.season.days.size)

pub fn choose_day(number: Int) {
  @is_playing = false
  @hovered_day = none
  @chosen_day = number
}

pub fn hover_day(number: Int?) {
  if not @is_playing { @hovered_day = number }
}

// Goes on from a day that was chosen, or else from the start.
pub fn play_or_pause() {
  @is_playing = not @is_playing
  @hovered_day = none
  if @chosen_day is none or @day == desk.season.days.size { @chosen_day = 1 }
}

task play {
  run while @is_playing

  while @day < desk.season.days.size {
    await sleep(300ms)
    @chosen_day = @day + 1
  }

  @is_playing = false
}

// A day that was worth looking at in one plan may show only a filled hole in the next.
task follow_plan {
  restart on desk.plan

  @is_playing = false
  @chosen_day = none
}
