// The crew, and who does what on a given day.
import json { Json }

pub const largest_crew = 24

pub type Hands = Int where 0 <= it <= largest_crew
pub type CrewSize = Int where 1 <= it <= largest_crew

pub data Crew { diggers: Hands, recorders: Hands, washers: Hands }
  where 1 <= diggers + recorders + washers <= largest_crew

pub Crew is Json

pub fn Crew.size(self) -> CrewSize { @diggers + @recorders + @washers }

// Newcomers dig. People leave from the largest group, so that a job is dropped only as a last
// resort.
pub fn Crew.resized(self, size: CrewSize) -> Crew {
  claim result.size() == size

  var diggers: Int = @diggers + max(size - @size(), 0)
  var recorders: Int = @recorders
  var washers: Int = @washers
  while diggers + recorders + washers > size {
    if washers >= max(diggers, recorders) {
      washers -= 1
    } else if recorders >= diggers {
      recorders -= 1
    } else {
      diggers -= 1
    }
  }

  Crew { diggers, recorders, washers }
}

// What's going on in the trench. A layer is given by its position, counted from the top.
pub type Stage =
  | digging(layer: Size)
  | recording(layer: Size)
  | recording_floor
  | backfilling
  | rained_off
  | closed

pub fn Stage.layer(self) -> Size? {
  match self {
    :digging(layer) | :recording(layer) => layer
    else => none
  }
}

// How many people spend the day on each job.
pub data Roster {
  digging: Hands,
  recording: Hands,
  backfilling: Hands,
  washing: Hands,
  idle: Hands,
}

pub type Job = digging | recording | backfilling | washing | idle

pub fn Roster.on(self, job: Job) -> Hands {
  match job {
    :digging => @digging
    :recording => @recording
    :backfilling => @backfilling
    :washing => @washing
    :idle => @idle
  }
}

// Each person has one job, and the crew's split decides who goes into the trench. The recorders
// only go if there are sheets to write.
pub spec fn follows_split(crew: Crew, stage: Stage, has_sheets: Bool, roster: Roster) -> Bool {
  everyone = crew.diggers + crew.recorders + crew.washers
  needs_recorders = has_sheets and stage is :digging(_) | :recording(_) | :recording_floor
  roster.digging + roster.recording + roster.backfilling + roster.washing + roster.idle == everyone
    and roster.digging == (if stage is :digging(_) { crew.diggers } else { 0 })
    and roster.recording == (if needs_recorders { crew.recorders } else { 0 })
    and roster.backfilling == (if stage is :backfilling { everyone } else { 0 })
}

// Whoever has no work in the trench washes pottery, as long as `washers_wanted` has room for them.
pub fn Crew.roster(self, stage: Stage, has_sheets: Bool, washers_wanted: Size) -> Roster {
  // Nobody works two jobs at once, and nobody goes missing.
  claim follows_split(self, stage, has_sheets, result)

  // Nobody is idle while a washer is wanted.
  claim result.washing <= washers_wanted and (result.idle == 0 or result.washing == washers_wanted)

  recorders = if has_sheets { @recorders } else { 0 }
  (digging, recording, backfilling) = match stage {
    :digging(_) => (@diggers, recorders, 0)
    :recording(_) | :recording_floor => (0, recorders, 0)
    :backfilling => (0, 0, @size())
    :rained_off | :closed => (0, 0, 0)
  }

  spare = @size() - digging - recording - backfilling
  washing = min(spare, washers_wanted)
  Roster { digging, recording, backfilling, washing, idle: spare - washing }
}
