const nine = Crew { diggers: 6, recorders: 2, washers: 1 }

test "people who can't work in the trench wash, if they're wanted" {
  expect nine.roster(:digging(0), true, 4)
    == Roster { digging: 6, recording: 2, backfilling: 0, washing: 1, idle: 0 }
  expect nine.roster(:recording(0), true, 4)
    == Roster { digging: 0, recording: 2, backfilling: 0, washing: 4, idle: 3 }
  expect nine.roster(:rained_off, true, 0)
    == Roster { digging: 0, recording: 0, backfilling: 0, washing: 0, idle: 9 }
}

test "everyone backfills" {
  expect nine.roster(:backfilling, true, 4)
    == Roster { digging: 0, recording: 0, backfilling: 9, washing: 0, idle: 0 }
}

test "newcomers dig, and a shrinking crew keeps each job for as long as it can" {
  expect nine.resized(24) == Crew { diggers: 21, recorders: 2, washers: 1 }
  expect nine.resized(7) == Crew { diggers: 4, recorders: 2, washers: 1 }
  expect nine.resized(3) == Crew { diggers: 1, recorders: 1, washers: 1 }
  expect nine.resized(2) == Crew { diggers: 1, recorders: 1, washers: 0 }
}
