// An election's own stage and version, and the rules for changing them. Nothing here reads or saves
// anything.
import error
import sql { Row }
import ./contest_rules { Action, Ballot, Stage }
import ./lot { Seed }

pub const max_contests = 500

pub data Election {
  id: Int,
  stage: Stage = :filing,

  // The number of the latest version. The draw is version 1.
  version: Int = 0,

  // Every contest is drawn with this.
  seed: Text? = none,
}

pub Election is Row

// Fails unless an election that has this many contests may have another.
pub fn Election.check_room(self, contests: Size) {
  claim succeeds == (@stage == :filing and contests < 500)

  if @stage != :filing { fail contest_rules.filing_closed() }
  if contests >= max_contests {
    fail error.conflict("The election has no room for another contest.", code: "election_full")
  }
}

// What staff do to a whole election.
pub type Step = close | draw(seed: Seed) | certify(version: Int)

pub fn Election.apply(edit self, step: Step, contests: Size) {
  claim if fails { self == old self }
  claim @id == old @id

  // An election closes once, and only if it has a contest. That publishes no version.
  claim if step is :close { succeeds == (old @stage == :filing and contests > 0) }
  claim if succeeds and step is :close { self == Election { ..old self, stage: :closed } }

  // A closed election can always be drawn, whoever is left in it, and no other can.
  claim if step is :draw(_) { succeeds == (old @stage == :closed) }
  claim if succeeds and step is :draw(seed) {
    @stage == :drawn and @version == old @version + 1 and @seed is some(kept) and kept == seed
  }

  // Staff certify once, and only the version that's the latest.
  claim if step is :certify(version) {
    succeeds == (old @stage == :drawn and version == old @version)
  }

  claim if succeeds and step is :certify(_) {
    self == Election { ..old self, stage: :certified, version: old @version + 1 }
  }

  match step {
    :close => {
      @stage.check_close()
      if contests == 0 {
        fail error.conflict("The election has no contests.", code: "no_contests")
      }

      @stage = :closed
    }
    :draw(seed) => {
      @stage.check_draw()
      @seed = seed
      @stage = :drawn
      @version += 1
    }
    :certify(version) => {
      @stage.check_certify(version, latest: @version)
      @stage = :certified
      @version += 1
    }
  }
}

// For a withdrawal, or a correction of a name.
pub fn Election.count_revision(edit self) {
  claim self == Election {
    ..old self,
    version: old @version + if @stage is :filing | :closed { 0 } else { 1 },
  }

  if @stage.has_order() { @version += 1 }
}

// Returns what the step does to one of the election's contests, which is at `contest_version`.
// Staff who have seen the election's latest version have seen each contest's.
pub fn Step.for_contest(self, contest_version: Int) -> Action {
  match self {
    :close => :close
    :draw(seed) => :draw(seed)
    :certify(_) => :certify(contest_version)
  }
}

// No contest can hold up its election, or be left behind by it. Whoever is standing, a step that
// the election accepts takes the contest to the same stage, and draws it with the same seed.
pub fn moves_as_one(
  take election: Election,
  take contest: Ballot,
  step: Step,
  contests: Size,
) -> Bool {
  require contest.election_id == election.id and contest.stage == election.stage
  claim succeeds and result

  election.apply(step, contests) catch _ { return true }
  contest.apply(step.for_contest(contest.version))
  contest.stage == election.stage and (step is not :draw(_) or election.seed == contest.seed)
}
