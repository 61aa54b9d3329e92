// One contest's ballot order, and the rules for changing it. Nothing here reads or saves anything.
import error
import json { Json }
import sql { Row }
import ./lot { Seed }

// Far more than any real contest has had. It bounds the work that a change does under its lock.
pub const max_candidates = 1000

// In the order that a contest goes through them.
pub type Stage = filing | closed | drawn | certified
pub Stage is Json, Row

// Until the draw there's no order, and so there are no positions or versions.
pub fn Stage.has_order(self) -> Bool { self is :drawn | :certified }

// A step that's out of turn is refused in the same way for a contest and for a whole election.
pub fn Stage.check_close(self) {
  if self != :filing {
    fail error.conflict("Filing has already closed.", code: "already_closed")
  }
}

pub fn Stage.check_draw(self) {
  if self is :filing {
    fail error.conflict("Filing is still open.", code: "filing_open")
  }

  if @has_order() {
    fail error.conflict("The lot has already been drawn.", code: "already_drawn")
  }
}

pub fn Stage.check_certify(self, version: Int, latest: Int) {
  match self {
    :filing | :closed => fail error.conflict("The lot hasn't been drawn.", code: "not_drawn")
    :certified => fail error.conflict("The order is already certified.", code: "already_certified")
    :drawn => {}
  }

  if version != latest {
    fail error.conflict("That isn't the latest version.", code: "not_latest")
  }
}

pub data Ballot {
  // It's none if the contest stands alone.
  election_id: Int? = none,
  stage: Stage = :filing,

  // The ids of the candidates who are standing. Until the draw they're in the order of filing, and
  // after it the first has position 1. Positions aren't stored, so they can't have a gap.
  standing: List<Int> = [],

  // The number of the latest version of the order. The draw is version 1.
  version: Int = 0,

  // What the draw was given, so that it can be replayed. They're empty until then.
  seed: Text = "",
  drawn_from: List<Int> = [],
}

pub type Action =
  | file(candidate: Int)
  | withdraw(candidate: Int)
  | close
  | draw(seed: Seed)
  | certify(version: Int)
  | correct(candidate: Int)

pub fn position_in(order: [Int], candidate: Int) -> Int? {
  // Everyone in the order has a position from 1 to n that's theirs alone, and each of those is
  // held.
  claim (result is not none) == order.has(candidate)
  claim if result is some(at) { 1 <= at <= order.size and order[at - 1] == candidate }
  claim every i in 0..order.size {
    if has_no_repeat(order) and order[i] == candidate { result == some(i + 1) }
  }

  (try order.find(candidate)) + 1
}

// Returns none if the candidate isn't on the ballot, or it hasn't been drawn.
pub fn Ballot.position(self, candidate: Int) -> Int? {
  // The claims about who moves are in terms of this, so they'd say nothing if it were always none.
  claim (result is not none) == (@stage is :drawn | :certified and @standing.has(candidate))
  claim if result is some(at) { 1 <= at <= @standing.size and @standing[at - 1] == candidate }

  if @stage.has_order() { position_in(@standing, candidate) } else { none }
}

spec fn Ballot.is_above(self, upper: Int, lower: Int) -> Bool {
  @position(upper) is some(first) and @position(lower) is some(second) and first < second
}

spec fn Ballot.is_printed(self) -> Bool { @standing.size > 0 or @election_id is not none }

fn has_no_repeat(ids: [Int]) -> Bool {
  every i in 0..ids.size {
    every j in 0..i { ids[i] != ids[j] }
  }
}

pub fn Ballot.is_valid(self) -> Bool {
  claim result == every i in 0..@standing.size { not @standing[..i].has(@standing[i]) }

  has_no_repeat(@standing)
}

pub fn Ballot.apply(edit self, action: Action) {
  // Nobody is listed twice, and a refusal changes nothing.
  claim if (old self).is_valid() { @is_valid() }
  claim if fails { self == old self }

  // Whoever is standing may always withdraw. A contest that has a candidate can be closed, and then
  // drawn, and so can any contest of an election.
  claim if action is :withdraw(id) { succeeds == (old @standing).has(id) }
  claim if action is :close and old @stage == :filing and (old self).is_printed() {
    succeeds and @stage == :closed
  }

  claim if action is :draw(_) and old @stage == :closed and (old self).is_printed() {
    succeeds and @stage == :drawn
  }

  claim @election_id == old @election_id

  // A contest never goes back a stage or skips one. Filing ends only by being closed, and no lot is
  // drawn before then.
  claim Int(old @stage) <= Int(@stage) <= Int(old @stage) + 1
  claim if old @stage == :filing and @stage != :filing { action is :close }
  claim if old @stage == :filing and action is :draw(_) { fails }

  // Nobody joins or leaves, except by their own filing or withdrawal.
  claim every id: Int {
    if action != :file(id) and action != :withdraw(id) {
      @standing.has(id) == (old @standing).has(id)
    }
  }

  claim if succeeds and action is :file(id) { @standing.has(id) }
  claim if succeeds and action is :withdraw(id) and (old self).is_valid() { not @standing.has(id) }

  // Once filing has closed, nobody joins.
  claim every id: Int {
    if old @stage != :filing and @standing.has(id) { (old @standing).has(id) }
  }

  // A draw records a seed and a list that give its order.
  claim if not (old @stage).has_order() and @stage.has_order() {
    action is :draw(seed)
      and @seed == seed
      and @drawn_from == old @standing
      and @standing == lot.draw(@seed, @drawn_from)
      and @stage == :drawn
  }

  // After the draw, that record is final, and nobody overtakes anyone.
  claim if (old @stage).has_order() {
    @stage.has_order() and @seed == old @seed and @drawn_from == old @drawn_from
  }

  claim every a: Int {
    every b: Int {
      if (old @stage).has_order() and (old self).is_valid() and @is_above(a, b) {
        (old self).is_above(a, b)
      }
    }
  }

  // Certification is final, and is of the order that was already published.
  claim if old @stage == :certified { @stage == :certified }
  claim if old @stage != :certified and @stage == :certified {
    action == :certify(old @version) and @standing == old @standing
  }

  // Whoever is in the order can be corrected. That changes nothing but the version, so nobody
  // joins, leaves or moves.
  claim if action is :correct(id) {
    succeeds == ((old @stage).has_order() and (old @standing).has(id))
  }

  claim if action is :correct(_) { self == Ballot { ..old self, version: @version } }
  claim every id: Int {
    if action is :correct(_) { @position(id) == (old self).position(id) }
  }

  // From the draw on, each change has the next version number.
  claim if succeeds {
    @version == old @version + if @stage is :filing | :closed { 0 } else { 1 }
  }

  match action {
    :file(candidate) => @file(candidate)
    :withdraw(candidate) => @withdraw(candidate)
    :close => @close()
    :draw(seed) => @draw(seed)
    :certify(version) => @certify(version)
    :correct(candidate) => @correct(candidate)
  }
}

fn Ballot.file(edit self, candidate: Int) {
  claim succeeds
    == (old @stage == :filing
      and not (old @standing).has(candidate)
      and old @standing.size < max_candidates)
  claim if succeeds {
    self == Ballot { ..old self, standing: old @standing + [candidate] }
  }

  if @stage != :filing { fail filing_closed() }
  if @standing.has(candidate) {
    fail error.conflict("That candidate has already filed.", code: "already_filed")
  }

  if @standing.size >= max_candidates {
    fail error.conflict("The contest has no room for another candidate.", code: "contest_full")
  }

  @standing.push(candidate)
}

pub fn filing_closed() -> error.Error {
  error.conflict("Filing has closed.", code: "filing_closed")
}

fn Ballot.withdraw(edit self, candidate: Int) {
  claim succeeds == (old @standing).has(candidate)

  // Those below the one who left move up by one, and nobody else moves.
  claim every other: Int {
    if succeeds
        and (old self).is_valid()
        and other != candidate
        and (old self).position(candidate) is some(gap)
        and (old self).position(other) is some(was) {
      @position(other) == some(if was > gap { was - 1 } else { was })
    }
  }

  claim if (old self).is_valid() { not @standing.has(candidate) }

  at = @standing.find(candidate)
    else fail error.conflict("That candidate isn't standing in this contest.", code: "not_standing")
  @standing.remove(at)
  if @stage.has_order() { @version += 1 }
}

// This is a step of its own so that nobody can watch the dice, and then choose whether to file.
fn Ballot.close(edit self) {
  claim succeeds == (old @stage == :filing and (old self).is_printed())

  @stage.check_close()
  @check_not_empty()
  @stage = :closed
}

// An election's contest is printed even if nobody is standing, so it mustn't hold up the others.
fn Ballot.check_not_empty(self) {
  if @standing.is_empty() and @election_id is none {
    fail error.conflict("Nobody is standing.", code: "no_candidates")
  }
}

fn Ballot.draw(edit self, seed: Seed) {
  claim succeeds == (old @stage == :closed and (old self).is_printed())

  @stage.check_draw()
  @check_not_empty()

  @seed = seed
  @drawn_from = @standing
  @standing = lot.draw(seed, @drawn_from)
  @stage = :drawn
  @version += 1
}

// Staff name the version that they've checked, so that they can't certify one they haven't seen.
fn Ballot.certify(edit self, version: Int) {
  claim succeeds == (old @stage == :drawn and version == old @version)

  @stage.check_certify(version, latest: @version)
  @stage = :certified
  @version += 1
}

// A published version keeps its names, so a corrected one takes a new version of the same order.
fn Ballot.correct(edit self, candidate: Int) {
  if @position(candidate) is none {
    fail error.conflict("That candidate isn't in this contest's order.", code: "not_standing")
  }

  @version += 1
}
