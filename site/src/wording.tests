import ./samples { small_pit }

test "a job that nobody is on isn't said to be under way" {
  var pit = small_pit()
  expect activity(pit, :digging(0)) == "Upper: digging"
  expect activity(pit, :recording_floor) == "Recording the floor"
  (pit.crew.diggers, pit.crew.recorders) = (0, 0)
  expect activity(pit, :digging(0)) == "Upper: no diggers"
  expect activity(pit, :recording_floor) == "The floor: no recorders"
}

// In the last five days, four people put back 3980 of the 4000 liters.
test "a plan that's late by a bucketful doesn't have an empty heap" {
  var pit = small_pit()
  pit.rates.backfill_a_day = 199
  expect reason(Season(pit))
    == "If the crew works on, the floor is reached and recorded, but 0.1 m³ is still on the heap on the last evening."
}
