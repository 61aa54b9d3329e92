// Applies an election's rules to what's saved, and moves its contests with it.
import server/db { Tx }
import server/http { Staff }
import ./access { Mandate }
import ./ballot_store { Outcome }
import ./contest_rules { Action }
import ./election_rules { Election, Step }
import ./elections
import ./locks
import ./lot { Seed }
import ./publishing { ElectionVersion }

pub fn close(edit tx: Tx, staff: Staff<Text>, id: Int) -> Outcome {
  outcome = change_all(edit tx, staff, id, :close)
  tx.must_change("""
    update {access.contests_for_staff(staff)}
    set closed_at = (select election.closed_at from {access.elections()} where election.id = {id})
    where election_id = {id}
    """)
  outcome
}

pub fn draw(edit tx: Tx, staff: Staff<Text>, id: Int, seed: Seed) -> Outcome {
  change_all(edit tx, staff, id, :draw(seed))
}

pub fn certify(edit tx: Tx, staff: Staff<Text>, id: Int, version: Int) -> Outcome {
  change_all(edit tx, staff, id, :certify(version))
}

// Takes a step in an election and in each of its contests.
fn change_all(edit tx: Tx, staff: Staff<Text>, id: Int, step: Step) -> Outcome {
  // Each contest that's found under the election's lock takes the step, once the election has.
  claim before elections.contests_of(_, of) { of == id and locks.election(_, id) returned _ }
  claim before Election.apply(loaded, applied, _) {
    applied == step and last locks.election(_, id) returned locked and loaded == locked
  }

  claim before ballot_store.change(_, contest_id, action, _, part_of) {
    last elections.contests_of(_, id) returned all
      and ballot_store.change.calls.size < all.size
      and contest_id == all[ballot_store.change.calls.size].id
      and action == step.for_contest(all[ballot_store.change.calls.size].version)
      and last Election.apply(saved, _, _) returned _
      and part_of == saved.version
  }

  claim if succeeds {
    last elections.contests_of(_, id) returned all and ballot_store.change.calls.size == all.size
  }

  // A draw or a certification publishes one version, which is the one that its contests were given.
  claim if succeeds {
    publishing.publish_election.calls.size == if step is :close { 0 } else { 1 }
  }

  claim before publishing.publish_election(_, version) {
    last locks.election(_, id) returned locked
      and version.election_id == locked.id
      and version.version == locked.version + 1
      and version.is_certified == (step is :certify(_))
      and version.event == if step is :certify(_) { :certification } else { :draw }
  }

  locks.candidate_names_shared(edit tx)
  var next = locks.election(edit tx, id)
  contests = elections.contests_of(edit tx, id)
  next.apply(step, contests.size)

  locks.election_steps(edit tx)
  for contest in contests {
    _ = ballot_store.change(
      edit tx,
      contest.id,
      step.for_contest(contest.version),
      staff.id,
      next.version,
    )
  }

  // The closing is dated under every contest's lock, so no filing has a later date.
  tx.must_change("""
    update {access.elections_for_staff(staff)}
    set stage = {next.stage}, version = {next.version}, seed = {next.seed},
      closed_at = coalesce(closed_at, clock_timestamp())
    where id = {id}
    """)
  match step {
    :close => {}
    :draw(_) => publishing.publish_election(edit tx, ElectionVersion.of(next, :draw, staff.id))
    :certify(_) =>
      publishing.publish_election(edit tx, ElectionVersion.of(next, :certification, staff.id))
  }

  Outcome { stage: next.stage, version: next.version }
}

// What changes some of an election's contests, between its steps.
pub type Revision = withdrawal(mandate: Mandate) | correction(staff: Staff<Text>, candidate_id: Int)

// Returns where it has left each contest. They share one version of their election, so no file has
// a candidate under two names. A withdrawal locks the election even before the draw, since that may
// be under way.
pub fn revise(edit tx: Tx, id: Int, contest_ids: [Int], revision: Revision) -> List<Outcome> {
  proved require revision is not :withdrawal(_) or contest_ids.size == 1

  // Each of these contests is given the change once. That publishes one version of the election,
  // unless it's a withdrawal before the draw.
  claim if succeeds {
    last locks.election(_, id) returned locked
      and ballot_store.change.calls.size == contest_ids.size
      and result.size == contest_ids.size
      and publishing.publish_election.calls.size
        == if revision is :withdrawal(_) and locked.stage is :filing | :closed { 0 } else { 1 }
  }

  claim before ballot_store.change(_, contest_id, action, _, part_of) {
    last locks.election(_, id) returned locked
      and ballot_store.change.calls.size < contest_ids.size
      and contest_id == contest_ids[ballot_store.change.calls.size]
      and (if locked.stage is :drawn | :certified { part_of == locked.version + 1 })
      and match revision {
        :withdrawal(mandate) => action == :withdraw(mandate.candidate_id)
        :correction(_, candidate_id) => action == :correct(candidate_id)
      }
  }

  // That version is the next, and is certified if the election is. It says who left which contest,
  // or who was corrected.
  claim before publishing.publish_election(_, version) {
    last locks.election(_, id) returned locked
      and version.election_id == locked.id
      and version.is_certified == (locked.stage == :certified)
      and match revision {
        :withdrawal(mandate) => version.event == :withdrawal
          and version.version == locked.version + 1
          and version.contest_id == contest_ids[0]
          and version.withdrawn_candidate_id == mandate.candidate_id
        :correction(_, candidate_id) => version.event == :correction
          and version.corrected_candidate_id == candidate_id
          and if locked.stage is :drawn | :certified { version.version == locked.version + 1 }
      }
  }

  (action, by): (Action, Text) = match revision {
    :withdrawal(mandate) => (:withdraw(mandate.candidate_id), mandate.agent_id)
    :correction(staff, candidate_id) => (:correct(candidate_id), staff.id)
  }

  var next = locks.election(edit tx, id)
  next.count_revision()
  var outcomes: List<Outcome> = []
  for contest_id in contest_ids {
    outcomes.push(ballot_store.change(edit tx, contest_id, action, by, next.version))
  }

  if revision is :withdrawal(_) and not next.stage.has_order() { return outcomes }
  tx.must_change("""
    update {access.elections_to_revise()} set version = {next.version} where id = {id}
    """)
  publishing.publish_election(edit tx, match revision {
    :withdrawal(mandate) => ElectionVersion {
      ..ElectionVersion.of(next, :withdrawal, by),
      contest_id: contest_ids[0],
      withdrawn_candidate_id: mandate.candidate_id,
    }
    :correction(_, candidate_id) => ElectionVersion {
      ..ElectionVersion.of(next, :correction, by),
      corrected_candidate_id: candidate_id,
    }
  })

  outcomes
}
