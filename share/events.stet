// What a plant's journal records.
import ./season { Season, Stage }
import ./weeks { Week }

pub type Note = Text
  where not it.is_blank() and it.char_count() <= 1_000, "Write a note of up to 1,000 characters."

// An `artist` is the name of whoever had the stage, and a `gardener` of whoever got the plant.
// Either is none if that's the entry's own author.
pub type Event =
  | offered
  | revised(was: Season, now: Season)
  | claimed(stages: List<Stage>)
  | released(stage: Stage, artist: Text?)
  | drew(stage: Stage)
  | took_back(stage: Stage, artist: Text?)
  | wrote(note: Note)
  | handed_over(gardener: Text?)
  | removed_picture(stage: Stage, artist: Text)

// The week that a stage got in its artist's plan, when they claimed it.
pub data Planned { stage: Stage, week: Week }
