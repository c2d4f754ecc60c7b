import ./samples { small_pit }
import ./season { Season }

test "in the longest season and its overrun, each day digs one day's soil" {
  var pit = small_pit().with_opening(2000, 1200)
  (pit.calendar.weeks, pit.calendar.days_a_week, pit.layers[0].pace) = (12, 7, 50)
  expect Season(pit).days.map(day => (day.number, day.works.dug()))
    == List.filled_by(84 + 30, at => (at + 1, 100 * (at + 1)))
}
