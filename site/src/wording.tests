import ./samples { small_pit }

test "a job that nobody is on isn't said to be under way" {
  var pit = small_pit()
  expect activity(pit, :digging(0)) == "Upper: digging"
  expect activity(pit, :recording_floor) == "Recording the floor"
  (pit.crew.diggers, pit.crew.recorders) = (0, 0)
  expect activity(pit, :digging(0)) == "Upper: no diggers"
  expect activity(pit, :recording_floor) == "The floor: no recorders"
}
