// The day and the layer that the director is looking at, which link the section to the charts.
import ./desk
import ./readings { deepest_day }

var chosen_day: Int? = none
var hovered_day: Int? = none
pub var is_playing = false

// These are ids, so that they stay with a layer that's moved.
pub var chosen_layer: Int? = none
var hovered_layer: Int? = none

// The position of the layer whose days are lit up.
pub live lit_layer =
  desk.plan.layers.find_where(layer => layer.id == (@hovered_layer else @chosen_layer))

// Until a day is chosen, the page shows the trench at its deepest.
pub live day =
  min(@hovered_day else @chosen_day else deepest_day(desk.season), desk.season.days.size)

pub fn hover_layer(id: Int?) { @hovered_layer = id }

pub fn toggle_layer(id: Int) {
  @hovered_layer = none
  @chosen_layer = if @chosen_layer == id { none } else { id }
}

pub fn choose_day(number: Int) {
  @is_playing = false
  @hovered_day = none
  @chosen_day = number
}

pub fn hover_day(number: Int?) {
  if not @is_playing { @hovered_day = number }
}

// Goes on from a day that was chosen, or else from the start.
pub fn play_or_pause() {
  @is_playing = not @is_playing
  @hovered_day = none
  if @chosen_day is none or @day == desk.season.days.size { @chosen_day = 1 }
}

task play {
  run while @is_playing

  while @day < desk.season.days.size {
    await sleep(300ms)
    @chosen_day = @day + 1
  }

  @is_playing = false
}

// A day that was worth looking at in one plan may show only a filled hole in the next.
task follow_plan {
  restart on desk.plan

  @is_playing = false
  @chosen_day = none

  // A removed layer's id may be given to a new one.
  if desk.plan.layers.all(layer => layer.id != @chosen_layer) { @chosen_layer = none }
  if desk.plan.layers.all(layer => layer.id != @hovered_layer) { @hovered_layer = none }
}
