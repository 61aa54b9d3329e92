// Keeps a contest's ballot in its row. `change` is the one way to save one. It takes the ballot's
// lock, so a contest's changes take turns, on however many copies of the server.
import json { Json }
import sql
import server/db { Tx }
import server/db_group
import ./access { Ids }
import ./contest_rules { Action, Ballot, Stage }
import ./publishing { ContestVersion }

// Where a change has left the contest, or the election.
pub data Outcome { stage: Stage, version: Int }
pub Outcome is Json

// A ballot, as the columns of its contest's row.
pub data Stored {
  election_id: Int? = none,
  stage: Stage = :filing,
  standing: Ids = json.AsText([]),
  version: Int = 0,
  seed: Text = "",
  drawn_from: Ids = json.AsText([]),
}

pub Stored is sql.Row

pub fn Stored.ballot(self) -> Ballot {
  Ballot {
    election_id: @election_id,
    stage: @stage,
    standing: @standing.value,
    version: @version,
    seed: @seed,
    drawn_from: @drawn_from.value,
  }
}

fn Stored.of(ballot: Ballot) -> Stored {
  claim result.ballot() == ballot

  Stored {
    election_id: ballot.election_id,
    stage: ballot.stage,
    standing: json.AsText(ballot.standing),
    version: ballot.version,
    seed: ballot.seed,
    drawn_from: json.AsText(ballot.drawn_from),
  }
}

type Group { stored: Stored = Stored {} }

fn Group.tables(edit self, edit tables: db_group.Tables) {
  tables.required_row("contest (id)", edit @stored)
}

fn Group.is_valid(self) -> Bool { @stored.ballot().is_valid() }

fn Group.apply(edit self, action: Action) {
  // What's left to be saved is the loaded ballot, after this one action.
  claim before Ballot.apply(loaded, applied) {
    loaded == (old @stored).ballot() and applied == action
  }

  claim if succeeds {
    any Ballot.apply(next, _) returned _ { next == @stored.ballot() }
  }

  var next = @stored.ballot()
  next.apply(action)
  @stored = Stored.of(next)
}

// Fails with 404 if there's no such contest, and with 409 if the ballot refuses the action.
// `election_version` is the version of the contest's election that the change is part of.
pub fn change(
  edit tx: Tx,
  contest_id: Int,
  action: Action,
  by: Str,
  election_version: Int? = none,
) -> Outcome {
  // It changes this contest, by this action alone.
  claim db_group.update.calls.size <= 1
  claim before db_group.key(values) { values.size == 1 and values[0] == "{contest_id}" }
  claim before Group.apply(_, applied) { applied == action }

  // From the draw on, each change publishes one version, which is the ballot that it saved.
  claim if succeeds {
    last db_group.update<Group, ()> returned (_, saved)
      and result.stage == saved.stored.stage
      and result.version == saved.stored.version
      and publishing.publish_contest.calls.size
        == if saved.stored.stage is :filing | :closed { 0 } else { 1 }
  }

  claim before publishing.publish_contest(_, version) {
    last db_group.update<Group, ()> returned (_, saved)
      and version.contest_id == contest_id
      and version.version == saved.stored.version
      and version.election_id == saved.stored.election_id
      and version.election_version == election_version
      and version.standing.value == saved.stored.standing.value
      and version.is_certified == (saved.stored.stage == :certified)
  }

  // The version says what made it.
  claim before publishing.publish_contest(_, version) {
    match version.event {
      :draw => action is :draw(_) and version.withdrawn_candidate_id is none
      :certification => action is :certify(_) and version.withdrawn_candidate_id is none
      :withdrawal => action is :withdraw(leaver) and version.withdrawn_candidate_id == leaver
      :correction => action is :correct(corrected)
        and version.corrected_candidate_id == corrected
        and version.withdrawn_candidate_id is none
    }
  }

  key = db_group.key(["{contest_id}"])
  (_, saved) = db_group.update(edit tx, key, Group {}, Group.tables, Group.is_valid, group => {
    claim before Group.apply(loaded, _) { loaded == old group }
    claim if succeeds {
      any Group.apply(next, _) returned _ { next == group }
    }

    group.apply(action)
  })

  if saved.stored.stage.has_order() {
    publishing.publish_contest(
      edit tx,
      ContestVersion.of(contest_id, saved.stored.ballot(), action, by, election_version),
    )
  }

  Outcome { stage: saved.stored.stage, version: saved.stored.version }
}
