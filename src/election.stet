// An election's own stage and version, and the rules for changing them. Nothing here reads or saves
// anything.
import error
import sql { Row }
import ./ballot { Action, Stage }

pub const max_contests = 500

pub data Election {
  id: Int,
  stage: Stage = :filing,

  // The number of the latest version. The draw is version 1.
  version: Int = 0,

  // Every contest is drawn with this.
  seed: Text? = none,
}

pub Election is Row

// Fails unless an election that has this many contests may have another.
pub fn Election.check_room(self, contests: Size) {
  claim succeeds == (@stage == :filing and contests < 500)

  if @stage != :filing { fail ballot.filing_closed() }
  if contests >= max_contests {
    fail error.conflict("The election has no room for another contest.", code: "election_full")
  }
}

// What staff do to a whole election.
pub type Step = close

pub fn Election.apply(edit self, step: Step, contests: Size) {
  claim if fails { self == old self }
  claim @id == old @id

  // An election closes once, and only if it has a contest. That publishes no version.
  claim if step is :close { succeeds == (old @stage == :filing and contests > 0) }
  claim if succeeds and step is :close { self == Election { ..old self, stage: :closed } }

  match step {
    :close => {
      @stage.check_close()
      if contests == 0 {
        fail error.conflict("The election has no contests.", code: "no_contests")
      }

      @stage = :closed
    }
  }
}

// Returns what the step does to each of the election's contests.
pub fn Step.for_contest(self) -> Action {
  match self {
    :close => :close
  }
}
