# The database as it is today
src/database.stet is a history of steps, and this page is what they add up to. Search that file for a
rule's name to read its SQL. A test checks that the tables, columns and rules named here are just the
database's. It leaves out the server library's tables, and the plain keys and checks that Postgres names.

The rules hold for SQL that's sent by hand too, unless it turns them off. Most are checked as a row is
written, so a row that was saved before its rule was added may break it.

## `election`
Columns: id, name, stage, version, closed_at, seed

- `election_begins_with_filing`: A new election is at the filing stage.
- `election_fits_its_stage`: It has a date from its closing on, and a seed and a version from its draw on.
- `closed_election_has_a_contest`: It can't close without a contest.
- `election_publishes_each_version`: Its version goes up by one at a time, and each is published.
- `election_keeps_name`: Its id and its name never change.
- `election_is_never_deleted`: It stays for good.

## `contest`
Columns: id, name, stage, standing, version, seed, drawn_from, closed_at, election_id

The row holds the contest's ballot. `standing` lists its candidates' ids, in ballot order once it's drawn.

- `ballot_lists_each_filing_once`: The ballot lists each standing filing once, and nobody else.
- `contest_lists_plain_ids`: Its lists have only plain whole numbers.
- `every_order_is_published`: Each of its versions is published, and the latest has its present order.
- `stage_only_goes_forward`: It never goes back a stage.
- `lot_waits_for_closing`: It can't be drawn while filing is open.
- `closing_is_dated`: It gets a `closed_at` as it closes, and not before.
- `closing_keeps_its_date`: That date never changes.
- `draw_record_never_changes`: Once it's drawn, its seed and `drawn_from` are final.
- `closed_contest_keeps_name`: Its id never changes, and its name only while filing is open.
- `used_contest_is_never_deleted`: It's deleted only while filing is open, and never if it has had a filing.
- `contest_name_in_election`: No two contests of an election have exactly the same name.
- `contest_joins_before_closing`: It's added to an election only while that is filing.
- `contest_keeps_its_election`: It never moves to another election, or into or out of one.
- `contest_moves_with_its_election`: It has its election's stage, `closed_at` and seed.

## `candidate`
Columns: id, name

This is the name that they were registered with. Their latest correction overrides it.

- `candidate_keeps_name`: The id and that name never change.
- `candidate_is_never_deleted`: A candidate stays for good.

## `correction`
Columns: number, candidate_id, name, corrected_by, corrected_at

- `corrections_have_no_gap`: Corrections are numbered from 1, so none can be slipped in among earlier ones.
- `correction_says_who_and_when`: A new one says who made it and when.
- `correction_is_published`: It comes with a new version of each drawn contest that its candidate is standing
  in. This rule alone can miss SQL sent by hand that overlaps a draw, since that takes none of src/locks.stet's locks.
- `correction_never_changes`: It's final.
- `correction_is_never_deleted`: It stays for good.

## `appointment`
Columns: candidate_id, agent_id, number, appointed_by, appointed_at, dismissed_by, dismissed_at

- `appointed_once`: An agent has at most one appointment in force for a candidate.
- `appointment_says_who_and_when`: A new one is in force, and says who made it and when.
- `appointment_only_changes_to_end`: It only changes by being ended, once, which says who ended it and when.
- `appointment_is_never_deleted`: It stays for good.

## `filing`
Columns: id, contest_id, candidate_id, papers, filed_by, filed_at, withdrawn_by, withdrawn_at

- `stands_once`: A candidate has at most one standing filing in a contest.
- `filing_closes_at_the_draw`: Despite the name, a filing is added only until the contest closes.
- `filing_is_by_a_present_agent`: A new one is standing, and is in the name of one of the candidate's present agents.
- `withdrawal_is_by_a_present_agent`: A withdrawal is in such an agent's name too.
- `filing_only_changes_to_withdraw`: A filing only changes by being withdrawn, once.
- `filing_is_never_deleted`: It stays for good.

## `ballot_version`
Columns: contest_id, version, event, withdrawn_candidate_id, is_certified, standing, published_by, published_at, election_id, election_version, last_correction, corrected_candidate_id

These are the contests' published versions. One has only ids, and is shown with the names as of its `last_correction`.

- `version_is_the_drawn_order`: A new version has the present number of a contest that has been drawn.
- `first_version_replays_the_lot`: Version 1 is the order that the recorded seed and list give.
- `version_follows_the_one_before`: Each later one is the one before it, either certified, or with just its
  withdrawn candidate taken out, or in the same order after a correction of someone in it.
- `version_lists_plain_ids`: Its list has only plain whole numbers.
- `correction_names_its_candidate`: It has a `corrected_candidate_id` just if it's for a correction.
- `note_last_correction`: The database fills in `last_correction`, whatever the writer sends.
- `version_names_its_election`: If its contest has an election, it says which of that election's versions it's part of.
- `version_is_published_by_its_election`: That version of the election says that the same thing happened.
- `version_once_per_election_version`: A contest has at most one new version in each of its election's.
- `version_never_changes`: It's final.
- `version_is_never_deleted`: It stays for good.

## `election_version`
Columns: election_id, version, event, contest_id, withdrawn_candidate_id, is_certified, published_by, published_at, corrected_candidate_id

These are the elections' published versions. One has no copy of its contests' orders.

- `election_version_is_the_latest`: A new version has its election's present number, and is certified if that is.
- `election_version_has_its_contests`: It comes with a version of every contest for a draw or a certification,
  of one for a withdrawal, and of all the candidate's for a correction.
- `withdrawal_names_its_contest`: It has a `contest_id` just if it's for a withdrawal.
- `election_correction_names_its_candidate`: It has a `corrected_candidate_id` just if it's for a correction.
- `election_version_never_changes`: It's final.
- `election_version_is_never_deleted`: It stays for good.
