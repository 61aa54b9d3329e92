// Saves changes to a contest's ballot. Each takes the contest's lock and keeps it until the commit,
// so a contest's changes take turns, on however many copies of the server.
import error
import json { Json }
import sql
import server/db { Tx }
import server/db_group
import server/http { Staff }
import ./access { Mandate }
import ./contest_rules { Action, Ballot, Stage }
import ./election_rules { Election, Step }
import ./elections
import ./locks
import ./lot { Seed }

// Where a change has left the contest, or the election.
pub data Outcome { stage: Stage, version: Int }
pub Outcome is Json

pub fn file(edit tx: Tx, mandate: Mandate, contest_id: Int) -> Outcome {
  change(edit tx, contest_id, :file(mandate.candidate_id), mandate.agent_id)
}

pub fn withdraw(edit tx: Tx, mandate: Mandate, contest_id: Int) -> Outcome {
  // A withdrawal from an election's contest goes through that election.
  claim if succeeds {
    last election_of(_, contest_id) returned found
      and if found is some(id) {
        any revise(_, revised, contest_ids, revision) returned _ {
          revised == id and contest_ids == [contest_id] and revision is :withdrawal(_)
        }
      } else {
        change returned _
      }
  }

  locks.candidate_names_shared(edit tx)
  if election_of(edit tx, contest_id) is some(election_id) {
    return revise(edit tx, election_id, [contest_id], :withdrawal(mandate))[0]
  }

  change(edit tx, contest_id, :withdraw(mandate.candidate_id), mandate.agent_id)
}

pub fn close(edit tx: Tx, staff: Staff<Text>, contest_id: Int) -> Outcome {
  outcome = change_alone(edit tx, staff, contest_id, :close)

  // It's dated under the contest's lock, so no filing has a later date.
  tx.must_change("""
    update {access.contests_for_staff(staff)} set closed_at = clock_timestamp()
    where id = {contest_id}
    """)
  outcome
}

pub fn draw(edit tx: Tx, staff: Staff<Text>, contest_id: Int, seed: Seed) -> Outcome {
  change_alone(edit tx, staff, contest_id, :draw(seed))
}

pub fn certify(edit tx: Tx, staff: Staff<Text>, contest_id: Int, version: Int) -> Outcome {
  change_alone(edit tx, staff, contest_id, :certify(version))
}

fn change_alone(edit tx: Tx, staff: Staff<Text>, contest_id: Int, action: Action) -> Outcome {
  claim before change(_, changed, applied, _, _) {
    changed == contest_id and applied == action and last election_of(_, contest_id) returned none
  }

  locks.candidate_names_shared(edit tx)
  if election_of(edit tx, contest_id) is not none {
    fail error.conflict("That contest moves with its election.", code: "in_election")
  }

  change(edit tx, contest_id, action, staff.id)
}

pub data Membership { id: Int, election_id: Int? }
pub Membership is sql.Row

// This never changes, so it needs no lock. Fails with 404 if there's no such contest.
fn election_of(edit tx: Tx, contest_id: Int) -> Int? {
  error.found(tx.find<Membership>(access.contests(), contest_id)).election_id
}

// A list of candidates' ids in a jsonb column, since db_group can't save an array.
pub type Ids = json.AsText<List<Int>>

// A ballot, as the columns of its contest's row.
pub data Stored {
  election_id: Int? = none,
  stage: Stage = :filing,
  standing: Ids = json.AsText([]),
  version: Int = 0,
  seed: Text = "",
  drawn_from: Ids = json.AsText([]),
}

pub Stored is sql.Row

pub fn Stored.ballot(self) -> Ballot {
  Ballot {
    election_id: @election_id,
    stage: @stage,
    standing: @standing.value,
    version: @version,
    seed: @seed,
    drawn_from: @drawn_from.value,
  }
}

fn Stored.of(ballot: Ballot) -> Stored {
  claim result.ballot() == ballot

  Stored {
    election_id: ballot.election_id,
    stage: ballot.stage,
    standing: json.AsText(ballot.standing),
    version: ballot.version,
    seed: ballot.seed,
    drawn_from: json.AsText(ballot.drawn_from),
  }
}

type Group { stored: Stored = Stored {} }

fn Group.tables(edit self, edit tables: db_group.Tables) {
  tables.required_row("contest (id)", edit @stored)
}

fn Group.is_valid(self) -> Bool { @stored.ballot().is_valid() }

fn Group.apply(edit self, action: Action) {
  // What's left to be saved is the loaded ballot, after this one action.
  claim before Ballot.apply(loaded, applied) {
    loaded == (old @stored).ballot() and applied == action
  }

  claim if succeeds {
    any Ballot.apply(next, _) returned _ { next == @stored.ballot() }
  }

  var next = @stored.ballot()
  next.apply(action)
  @stored = Stored.of(next)
}

// Fails with 404 if there's no such contest, and with 409 if the ballot refuses the action.
// `election_version` is the version of the contest's election that the change is part of.
fn change(
  edit tx: Tx,
  contest_id: Int,
  action: Action,
  by: Str,
  election_version: Int? = none,
) -> Outcome {
  // It changes this contest, by this action alone.
  claim db_group.update.calls.size <= 1
  claim before db_group.key(values) { values.size == 1 and values[0] == "{contest_id}" }
  claim before Group.apply(_, applied) { applied == action }

  // From the draw on, each change publishes one version, which is the ballot that it saved.
  claim if succeeds {
    last db_group.update<Group, ()> returned (_, saved)
      and result.stage == saved.stored.stage
      and result.version == saved.stored.version
      and publish.calls.size == if saved.stored.stage is :filing | :closed { 0 } else { 1 }
  }

  claim before publish(_, version) {
    last db_group.update<Group, ()> returned (_, saved)
      and version.contest_id == contest_id
      and version.version == saved.stored.version
      and version.election_id == saved.stored.election_id
      and version.election_version == election_version
      and version.standing.value == saved.stored.standing.value
      and version.is_certified == (saved.stored.stage == :certified)
  }

  // The version says what made it.
  claim before publish(_, version) {
    match version.event {
      :draw => action is :draw(_) and version.withdrawn_candidate_id is none
      :certification => action is :certify(_) and version.withdrawn_candidate_id is none
      :withdrawal => action is :withdraw(leaver) and version.withdrawn_candidate_id == leaver
      :correction => action is :correct(corrected)
        and version.corrected_candidate_id == corrected
        and version.withdrawn_candidate_id is none
    }
  }

  key = db_group.key(["{contest_id}"])
  (_, saved) = db_group.update(edit tx, key, Group {}, Group.tables, Group.is_valid, group => {
    claim before Group.apply(loaded, _) { loaded == old group }
    claim if succeeds {
      any Group.apply(next, _) returned _ { next == group }
    }

    group.apply(action)
  })

  if saved.stored.stage.has_order() {
    publish(edit tx, Version.of(contest_id, saved.stored, action, by, election_version))
  }

  Outcome { stage: saved.stored.stage, version: saved.stored.version }
}

// What made a version.
pub type Event = draw | certification | withdrawal | correction
pub Event is Json, sql.Row

data Version is sql.Row {
  contest_id: Int,
  version: Int,
  election_id: Int?,
  election_version: Int?,
  event: Event,
  withdrawn_candidate_id: Int?,
  corrected_candidate_id: Int?,
  is_certified: Bool,
  standing: Ids,
  published_by: Text,
}

fn Version.of(
  contest_id: Int,
  stored: Stored,
  action: Action,
  by: Str,
  election_version: Int?,
) -> Version {
  (event, withdrawn_candidate_id, corrected_candidate_id): (Event, Int?, Int?) = match action {
    :draw(_) => (:draw, none, none)
    :certify(_) => (:certification, none, none)
    :withdraw(candidate) => (:withdrawal, candidate, none)
    :correct(candidate) => (:correction, none, candidate)
    :file(_) | :close => panic("filing has closed before the draw")
  }

  Version {
    contest_id,
    version: stored.version,
    election_id: stored.election_id,
    election_version,
    event,
    withdrawn_candidate_id,
    corrected_candidate_id,
    is_certified: stored.stage == :certified,
    standing: stored.standing,
    published_by: by,
  }
}

fn publish(edit tx: Tx, version: Version) {
  claim Tx.insert<access.Versions, sql.Everyone, Version>(record: version) called

  tx.insert(access.versions_to_publish(), version)
}

// ## A whole election
pub fn close_election(edit tx: Tx, staff: Staff<Text>, id: Int) -> Outcome {
  outcome = change_all(edit tx, staff, id, :close)
  tx.must_change("""
    update {access.contests_for_staff(staff)}
    set closed_at = (select election.closed_at from {access.elections()} where election.id = {id})
    where election_id = {id}
    """)
  outcome
}

pub fn draw_election(edit tx: Tx, staff: Staff<Text>, id: Int, seed: Seed) -> Outcome {
  change_all(edit tx, staff, id, :draw(seed))
}

pub fn certify_election(edit tx: Tx, staff: Staff<Text>, id: Int, version: Int) -> Outcome {
  change_all(edit tx, staff, id, :certify(version))
}

// Takes a step in an election and in each of its contests.
fn change_all(edit tx: Tx, staff: Staff<Text>, id: Int, step: Step) -> Outcome {
  // Each contest that's found under the election's lock takes the step, once the election has.
  claim before elections.contests_of(_, of) { of == id and locks.election(_, id) returned _ }
  claim before Election.apply(loaded, applied, _) {
    applied == step and last locks.election(_, id) returned locked and loaded == locked
  }

  claim before change(_, contest_id, action, _, part_of) {
    last elections.contests_of(_, id) returned all
      and change.calls.size < all.size
      and contest_id == all[change.calls.size].id
      and action == step.for_contest(all[change.calls.size].version)
      and last Election.apply(saved, _, _) returned _
      and part_of == saved.version
  }

  claim if succeeds {
    last elections.contests_of(_, id) returned all and change.calls.size == all.size
  }

  // A draw or a certification publishes one version, which is the one that its contests were given.
  claim if succeeds {
    publish_election.calls.size == if step is :close { 0 } else { 1 }
  }

  claim before publish_election(_, version) {
    last locks.election(_, id) returned locked
      and version.election_id == locked.id
      and version.version == locked.version + 1
      and version.is_certified == (step is :certify(_))
      and version.event == if step is :certify(_) { :certification } else { :draw }
  }

  locks.candidate_names_shared(edit tx)
  var next = locks.election(edit tx, id)
  contests = elections.contests_of(edit tx, id)
  next.apply(step, contests.size)

  locks.election_steps(edit tx)
  for contest in contests {
    _ = change(edit tx, contest.id, step.for_contest(contest.version), staff.id, next.version)
  }

  // The closing is dated under every contest's lock, so no filing has a later date.
  tx.must_change("""
    update {access.elections_for_staff(staff)}
    set stage = {next.stage}, version = {next.version}, seed = {next.seed},
      closed_at = coalesce(closed_at, clock_timestamp())
    where id = {id}
    """)
  match step {
    :close => {}
    :draw(_) => publish_election(edit tx, ElectionVersion.of(next, :draw, staff.id))
    :certify(_) => publish_election(edit tx, ElectionVersion.of(next, :certification, staff.id))
  }

  Outcome { stage: next.stage, version: next.version }
}

// What changes some of an election's contests, between its steps.
type Revision = withdrawal(mandate: Mandate) | correction(staff: Staff<Text>, candidate_id: Int)

// Returns where it has left each contest. They share one version of their election, so no file has
// a candidate under two names. A withdrawal locks the election even before the draw, since that may
// be under way.
fn revise(edit tx: Tx, id: Int, contest_ids: [Int], revision: Revision) -> List<Outcome> {
  proved require revision is not :withdrawal(_) or contest_ids.size == 1

  // Each of these contests is given the change once. That publishes one version of the election,
  // unless it's a withdrawal before the draw.
  claim if succeeds {
    last locks.election(_, id) returned locked
      and change.calls.size == contest_ids.size
      and result.size == contest_ids.size
      and publish_election.calls.size
        == if revision is :withdrawal(_) and locked.stage is :filing | :closed { 0 } else { 1 }
  }

  claim before change(_, contest_id, action, _, part_of) {
    last locks.election(_, id) returned locked
      and change.calls.size < contest_ids.size
      and contest_id == contest_ids[change.calls.size]
      and (if locked.stage is :drawn | :certified { part_of == locked.version + 1 })
      and match revision {
        :withdrawal(mandate) => action == :withdraw(mandate.candidate_id)
        :correction(_, candidate_id) => action == :correct(candidate_id)
      }
  }

  // That version is the next, and is certified if the election is. It says who left which contest,
  // or who was corrected.
  claim before publish_election(_, version) {
    last locks.election(_, id) returned locked
      and version.election_id == locked.id
      and version.is_certified == (locked.stage == :certified)
      and match revision {
        :withdrawal(mandate) => version.event == :withdrawal
          and version.version == locked.version + 1
          and version.contest_id == contest_ids[0]
          and version.withdrawn_candidate_id == mandate.candidate_id
        :correction(_, candidate_id) => version.event == :correction
          and version.corrected_candidate_id == candidate_id
          and if locked.stage is :drawn | :certified { version.version == locked.version + 1 }
      }
  }

  (action, by): (Action, Text) = match revision {
    :withdrawal(mandate) => (:withdraw(mandate.candidate_id), mandate.agent_id)
    :correction(staff, candidate_id) => (:correct(candidate_id), staff.id)
  }

  var next = locks.election(edit tx, id)
  next.count_revision()
  var outcomes: List<Outcome> = []
  for contest_id in contest_ids {
    outcomes.push(change(edit tx, contest_id, action, by, next.version))
  }

  if revision is :withdrawal(_) and not next.stage.has_order() { return outcomes }
  tx.must_change("""
    update {access.elections_to_revise()} set version = {next.version} where id = {id}
    """)
  publish_election(edit tx, match revision {
    :withdrawal(mandate) => ElectionVersion {
      ..ElectionVersion.of(next, :withdrawal, by),
      contest_id: contest_ids[0],
      withdrawn_candidate_id: mandate.candidate_id,
    }
    :correction(_, candidate_id) => ElectionVersion {
      ..ElectionVersion.of(next, :correction, by),
      corrected_candidate_id: candidate_id,
    }
  })

  outcomes
}

data ElectionVersion is sql.Row {
  election_id: Int,
  version: Int,
  event: Event,
  contest_id: Int? = none,
  withdrawn_candidate_id: Int? = none,
  corrected_candidate_id: Int? = none,
  is_certified: Bool,
  published_by: Text,
}

fn ElectionVersion.of(saved: Election, event: Event, by: Str) -> ElectionVersion {
  ElectionVersion {
    election_id: saved.id,
    version: saved.version,
    event,
    is_certified: saved.stage == :certified,
    published_by: by,
  }
}

fn publish_election(edit tx: Tx, version: ElectionVersion) {
  claim Tx.insert<access.ElectionVersions, sql.Everyone, ElectionVersion>(record: version) called

  tx.insert(access.election_versions_to_publish(), version)
}

// ## Corrected names
// Publishes a version of each order that the candidate is in. Their correction has to have been
// saved, under `locks.candidate_names_exclusive`.
pub fn publish_correction(edit tx: Tx, staff: Staff<Text>, candidate_id: Int) {
  // It does nothing else to any ballot.
  claim before change(_, _, action, _, _) { action == :correct(candidate_id) }

  drawn = drawn_contests_of(edit tx, staff, candidate_id)
  for election_id, contests in drawn.group_by(contest => contest.election_id) {
    match election_id {
      some(id) => {
        contest_ids = contests.map(contest => contest.id)
        _ = revise(edit tx, id, contest_ids, :correction(staff, candidate_id))
      }
      none => for contest in contests {
        _ = change(edit tx, contest.id, :correct(candidate_id), staff.id)
      }
    }
  }
}

pub fn drawn_contests_of(edit tx: Tx, staff: Staff<Text>, candidate_id: Int) -> List<Membership> {
  tx.all<Membership>("""
    select id, election_id from {access.contests_standing_in(staff, candidate_id)}
    where stage in ('drawn', 'certified') order by id
    """)
}
