// Saves changes to a contest's ballot. Each takes the contest's lock and keeps it until the commit,
// so a contest's changes take turns, on however many copies of the server.
import json { Json }
import sql
import server/db { Tx }
import server/db_group
import server/http { Staff }
import ./access { Mandate }
import ./ballot { Action, Ballot, Stage }
import ./lot { Seed }

// Where a change has left the contest.
pub data Outcome { stage: Stage, version: Int }
pub Outcome is Json

pub fn file(edit tx: Tx, mandate: Mandate, contest_id: Int) -> Outcome {
  change(edit tx, contest_id, :file(mandate.candidate_id), mandate.agent_id)
}

pub fn withdraw(edit tx: Tx, mandate: Mandate, contest_id: Int) -> Outcome {
  change(edit tx, contest_id, :withdraw(mandate.candidate_id), mandate.agent_id)
}

pub fn draw(edit tx: Tx, staff: Staff<Text>, contest_id: Int, seed: Seed) -> Outcome {
  change(edit tx, contest_id, :draw(seed), staff.id)
}

pub fn certify(edit tx: Tx, staff: Staff<Text>, contest_id: Int, version: Int) -> Outcome {
  change(edit tx, contest_id, :certify(version), staff.id)
}

// A list of candidates' ids in a jsonb column, since db_group can't save an array.
pub type Ids = json.AsText<List<Int>>

// A ballot, as the columns of its contest's row.
pub data Stored {
  stage: Stage = :filing,
  standing: Ids = json.AsText([]),
  version: Int = 0,
  seed: Text = "",
  drawn_from: Ids = json.AsText([]),
}

pub Stored is sql.Row

pub fn Stored.ballot(self) -> Ballot {
  Ballot {
    stage: @stage,
    standing: @standing.value,
    version: @version,
    seed: @seed,
    drawn_from: @drawn_from.value,
  }
}

fn Stored.of(ballot: Ballot) -> Stored {
  claim result.ballot() == ballot

  Stored {
    stage: ballot.stage,
    standing: json.AsText(ballot.standing),
    version: ballot.version,
    seed: ballot.seed,
    drawn_from: json.AsText(ballot.drawn_from),
  }
}

type Group { stored: Stored = Stored {} }

fn Group.tables(edit self, edit tables: db_group.Tables) {
  tables.required_row("contest (id)", edit @stored)
}

fn Group.is_valid(self) -> Bool { @stored.ballot().is_valid() }

// Fails with 404 if there's no such contest, and with 409 if the ballot refuses the action.
fn change(edit tx: Tx, contest_id: Int, action: Action, by: Str) -> Outcome {
  claim if succeeds { publish(contest_id: contest_id) returned _ }

  key = db_group.key(["{contest_id}"])
  (_, saved) = db_group.update(edit tx, key, Group {}, Group.tables, Group.is_valid, group => {
    var next = group.stored.ballot()
    next.apply(action)
    group.stored = Stored.of(next)
  })

  publish(edit tx, contest_id, saved.stored, action, by)
  Outcome { stage: saved.stored.stage, version: saved.stored.version }
}

// What made a version.
pub type Event = draw | certification | withdrawal
pub Event is Json, sql.Row

fn publish(edit tx: Tx, contest_id: Int, stored: Stored, action: Action, by: Str) {
  if stored.stage is :filing { return }  // There's no order until the draw.
  (event, withdrawn): (Event, Int?) = match action {
    :draw(_) => (:draw, none)
    :certify(_) => (:certification, none)
    :withdraw(candidate) => (:withdrawal, candidate)
    :file(_) => panic("nobody files after the draw")
  }

  tx.execute("""
    insert into {access.versions_to_publish()}
      (contest_id, version, event, withdrawn_candidate_id, is_certified, standing, published_by)
    values ({contest_id}, {stored.version}, {event}, {withdrawn}, {stored.stage == :certified},
      {stored.standing}, {by})
    """)
}
