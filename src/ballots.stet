// Saves changes to a contest's ballot. Each takes the contest's lock and keeps it until the commit,
// so a contest's changes take turns, on however many copies of the server.
import json
import sql
import server/db { Tx }
import server/db_group
import ./access { Mandate }
import ./ballot { Action, Ballot, Stage }

pub fn file(edit tx: Tx, mandate: Mandate, contest_id: Int) -> Ballot {
  change(edit tx, contest_id, :file(mandate.candidate_id))
}

// A list of candidates' ids in a jsonb column, since db_group can't save an array.
pub type Ids = json.AsText<List<Int>>

// A ballot, as the columns of its contest's row.
pub data Stored {
  stage: Stage = :filing,
  standing: Ids = json.AsText([]),
  version: Int = 0,
  seed: Text = "",
  drawn_from: Ids = json.AsText([]),
}

pub Stored is sql.Row

pub fn Stored.ballot(self) -> Ballot {
  Ballot {
    stage: @stage,
    standing: @standing.value,
    version: @version,
    seed: @seed,
    drawn_from: @drawn_from.value,
  }
}

fn Stored.of(ballot: Ballot) -> Stored {
  claim result.ballot() == ballot

  Stored {
    stage: ballot.stage,
    standing: json.AsText(ballot.standing),
    version: ballot.version,
    seed: ballot.seed,
    drawn_from: json.AsText(ballot.drawn_from),
  }
}

type Group { stored: Stored = Stored {} }

fn Group.tables(edit self, edit tables: db_group.Tables) {
  tables.required_row("contest (id)", edit @stored)
}

fn Group.is_valid(self) -> Bool { @stored.ballot().is_valid() }

// Fails with 404 if there's no such contest, and with 409 if the ballot refuses the action.
fn change(edit tx: Tx, contest_id: Int, action: Action) -> Ballot {
  key = db_group.key(["{contest_id}"])
  (_, saved) = db_group.update(edit tx, key, Group {}, Group.tables, Group.is_valid, group => {
    var next = group.stored.ballot()
    next.apply(action)
    group.stored = Stored.of(next)
  })

  saved.stored.ballot()
}
