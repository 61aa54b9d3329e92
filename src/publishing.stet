// The one way to publish a version of a contest, and the one way for an election. main.stet says
// who may call each.
import json { Json }
import sql
import server/db { Tx }
import ./access { Ids }
import ./contest_rules { Action, Ballot }
import ./election_rules { Election }

// What made a version.
pub type Event = draw | certification | withdrawal | correction
pub Event is Json, sql.Row

pub data ContestVersion {
  contest_id: Int,
  version: Int,
  election_id: Int?,
  election_version: Int?,
  event: Event,
  withdrawn_candidate_id: Int?,
  corrected_candidate_id: Int?,
  is_certified: Bool,
  standing: Ids,
  published_by: Text,
}

pub ContestVersion is sql.Row

pub fn ContestVersion.of(
  contest_id: Int,
  saved: Ballot,
  action: Action,
  by: Str,
  election_version: Int?,
) -> ContestVersion {
  (event, withdrawn_candidate_id, corrected_candidate_id): (Event, Int?, Int?) = match action {
    :draw(_) => (:draw, none, none)
    :certify(_) => (:certification, none, none)
    :withdraw(candidate) => (:withdrawal, candidate, none)
    :correct(candidate) => (:correction, none, candidate)
    :file(_) | :close => panic("filing has closed before the draw")
  }

  ContestVersion {
    contest_id,
    version: saved.version,
    election_id: saved.election_id,
    election_version,
    event,
    withdrawn_candidate_id,
    corrected_candidate_id,
    is_certified: saved.stage == :certified,
    standing: json.AsText(saved.standing),
    published_by: by,
  }
}

pub fn publish_contest(edit tx: Tx, version: ContestVersion) {
  claim Tx.insert<access.Versions, sql.Everyone, ContestVersion>(record: version) called

  tx.insert(access.versions_to_publish(), version)
}

pub data ElectionVersion {
  election_id: Int,
  version: Int,
  event: Event,
  contest_id: Int? = none,
  withdrawn_candidate_id: Int? = none,
  corrected_candidate_id: Int? = none,
  is_certified: Bool,
  published_by: Text,
}

pub ElectionVersion is sql.Row

pub fn ElectionVersion.of(saved: Election, event: Event, by: Str) -> ElectionVersion {
  ElectionVersion {
    election_id: saved.id,
    version: saved.version,
    event,
    is_certified: saved.stage == :certified,
    published_by: by,
  }
}

pub fn publish_election(edit tx: Tx, version: ElectionVersion) {
  claim Tx.insert<access.ElectionVersions, sql.Everyone, ElectionVersion>(record: version) called

  tx.insert(access.election_versions_to_publish(), version)
}
