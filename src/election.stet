// An election's own stage and version, and the rules for changing them. Nothing here reads or saves
// anything.
import error
import sql { Row }
import ./ballot { Stage }

pub const max_contests = 500

pub data Election {
  id: Int,
  stage: Stage = :filing,

  // The number of the latest version. The draw is version 1.
  version: Int = 0,

  // Every contest is drawn with this.
  seed: Text? = none,
}

pub Election is Row

// Fails unless an election that has this many contests may have another.
pub fn Election.check_room(self, contests: Size) {
  claim succeeds == (@stage == :filing and contests < 500)

  if @stage != :filing { fail ballot.filing_closed() }
  if contests >= max_contests {
    fail error.conflict("The election has no room for another contest.", code: "election_full")
  }
}
