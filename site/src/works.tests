import ./samples { small_pit }

test "a small pit goes as it was worked out by hand" {
  pit = small_pit()
  var works = Works(pit), evenings = List<(Stage, Int, Int, Int)>()
  for day in 1..=8 {
    shift = works.work(pit, day)
    evenings.push(
      (
        shift.stage,
        works.heap / 100,
        works.unwashed / parts_in_one,
        works.unrecorded / parts_in_one,
      )
    )
  }

  // The stage, the liters on the heap, the unwashed trays and the sheets that are due.
  expect evenings == [
    (:digging(0), 1875, 3, 0),
    (:digging(0), 2500, 3, 0),
    (:digging(1), 4000, 12, 2),
    (:recording(1), 4000, 10, 0),
    (:recording_floor, 4000, 8, 0),
    (:backfilling, 1600, 8, 0),
    (:backfilling, 0, 8, 0),
    (:closed, 0, 6, 0),
  ]
}

test "rain stops the digging but not the washing" {
  var pit = small_pit()
  pit.calendar.rainy_weeks = [2]
  var works = Works(pit)
  _ = works.work(pit, 5)
  expect works.work(pit, 6).stage == :rained_off
  expect works.dug() == 1500 and works.washed == 2 * parts_in_one
}

test "with no recorder, the second layer is never begun" {
  var pit = small_pit()
  pit.crew.recorders = 0
  var works = Works(pit)
  for day in 1..=20 { _ = works.work(pit, day) }
  expect works.dug() == 2000 and works.returned == 0 and not works.is_closed()
}

// The upper layer now needs 9 sheets, and its recorder does 2 a day.
test "the next layer waits for the last sheet, and then for a fresh morning" {
  var pit = small_pit()
  pit.layers[0].sheets = 45
  var works = Works(pit), stages = List<Stage>()
  for day in 1..=6 { stages.push(works.work(pit, day).stage) }
  expect stages
    == [:digging(0), :digging(0), :recording(0), :recording(0), :recording(0), :digging(1)]
}

// Three trays are waiting on the third morning, and there are two places at the tubs.
test "a recorder washes while a layer that needs no records is dug" {
  var pit = small_pit()
  pit.layers[1].sheets = 0
  var works = Works(pit)
  for day in 1..=2 { _ = works.work(pit, day) }
  expect works.work(pit, 3).roster
    == Roster { digging: 2, recording: 0, backfilling: 0, washing: 2, idle: 0 }
}

fn stages_with_halt(pit: Plan, halt: Int) -> List<Stage> {
  var works = Works(pit), stages = List<Stage>()
  while not works.is_closed() {
    stages.push(works.work(pit, stages.size + 1).stage)
    if stages.size == halt { works = works.halted() }
  }

  stages
}

// The first day's 1.5 m³ now needs 4.5 sheets, and its recorder does 2 a day.
test "after a halt, what was dug is recorded and put back, and the rest needs no sheets" {
  var pit = small_pit()
  pit.layers[0].sheets = 30
  expect stages_with_halt(pit, 1) == [:digging(0), :recording(0), :recording(0), :backfilling]
}

test "a halt doesn't let off a floor that's bare" {
  expect stages_with_halt(small_pit(), 3)[3..]
    == [:recording(1), :recording_floor, :backfilling, :backfilling]
}
