// The database's own rules, tried with writes that no route would send.
import keys
import sql
import server/scenarios { anonymous }
import server/test_db
import ./fixtures { mayor }
import ./office { Person, all_refused_by, refused_by, with_server }

with scenarios
with Keys, keys.KeyChecks = office.fake_keys()

const overview: Str = embed "../DATABASE.md"

// Returns what's between the first two backticks of each of the page's lines that begins so.
fn listed(lines: [Str], start: Str) -> List<Text> {
  lines.filter(line => line.starts_with("{start} `")).map(line => copy line.split('`').list()[1])
}

fn in_catalog(query: Sql) -> List<Text> {
  test_db.rows(query).map(cells => copy (cells[0] else "")).sorted()
}

test "DATABASE.md lists just the tables, columns and rules that are in force" {
  with_server(() => {
    lines = overview.lines()
    tables = listed(lines, "##")
    columns = lines.filter(line => line.starts_with("Columns: "))
    expect List.filled_by(tables.size, i => "{tables[i]} {columns[i]}").sorted() == in_catalog("""
      select table_name || ' Columns: ' || string_agg(column_name, ', ' order by ordinal_position)
      from information_schema.columns
      where table_schema = current_schema() and table_name !~ '^(st_|acted_once)' group by table_name
      """)
    expect listed(lines, "-").sorted() == in_catalog("""
      with own as (
        select oid from pg_class
        where relnamespace = current_schema()::regnamespace and relname !~ '^(st_|acted_once)')
      select regexp_replace(tgname, '^st_rule_|_[0-9]+$', '', 'g') from pg_trigger
      where tgrelid in (table own) and not tgisinternal
      union select conname from pg_constraint
      where conrelid in (table own) and contype = 'c' and conname !~ '_check$'
      union select relname from pg_index join pg_class on oid = indexrelid
      where indrelid in (table own) and indisunique and relname !~ '_p?key$'
      """)
  })
}

test "the database keeps what has been published" {
  with_server(() => {
    _ = fixtures.certified_contest()
    expect refused_by("update ballot_version set standing = '[1]' where version = 1")
      == "version_never_changes"
    expect refused_by("delete from ballot_version where version = 1") == "version_is_never_deleted"
    expect refused_by("update contest set seed = 'another'") == "draw_record_never_changes"
    expect refused_by("update contest set drawn_from = '[1]'") == "draw_record_never_changes"
    expect refused_by("update contest set standing = '[1,2,3,4,5]'") == "every_order_is_published"
    expect refused_by("update contest set version = 3") == "every_order_is_published"
    expect refused_by("update contest set stage = 'drawn'") == "every_order_is_published"

    // This takes back the certification and leaves no sign of it, so only one rule can notice.
    expect refused_by("""
      with undone as (update contest set stage = 'drawn', version = 1)
      delete from ballot_version where version = 2
      """)
      == "version_is_never_deleted"
  })
}

test "the database lists each standing candidate once, and nobody else" {
  with_server(() => {
    _ = fixtures.contest_of_five()
    rule = "ballot_lists_each_filing_once"
    expect refused_by("update contest set standing = '[1,2,3,4,4]'") == rule
    expect refused_by("update contest set standing = '[1,2,3,4,5,5]'") == rule
    expect refused_by("update contest set standing = '[1,2,3,4,6]'") == rule
    expect refused_by("update filing set withdrawn_at = now() where id = 1") == rule
    expect refused_by("update contest set standing = '[5,4,3,2,1]'") is none
  })
}

test "a draw's record can't be changed by reopening its contest, or replacing it" {
  with_server(() => {
    people = fixtures.closed_contest()
    _ = office.draw(people.staff, mayor)
    if each(false, true) { _ = office.certify(people.staff, mayor, 1) }
    replay = anonymous().get("/contests/{mayor}/draw").body

    earlier = each("filing", "closed")
    expect refused_by("update contest set stage = {earlier}") == "stage_only_goes_forward"
    expect all_refused_by([
      "update contest set stage = {earlier}",
      """
        update contest set seed = 'other', stage = case version when 1 then 'drawn' else 'certified' end
        """,
    ]) == "stage_only_goes_forward"

    // A foreign key doesn't mind if the same statement puts another row in its place.
    expect refused_by("""
      with gone as (delete from contest returning *)
      insert into contest (id, name, stage, standing, version, seed, drawn_from)
      select id, name, stage, standing, version, 'other', drawn_from from gone
      """)
      == "used_contest_is_never_deleted"
    expect anonymous().get("/contests/{mayor}/draw").body == replay
  })
}

test "a certification can't be taken back by publishing another version" {
  with_server(() => {
    _ = fixtures.certified_contest()
    expect all_refused_by([
      "update contest set stage = 'drawn', version = 3",
      """
        insert into ballot_version (contest_id, version, event, is_certified, standing, published_by)
        select contest_id, 3, event, false, standing, published_by from ballot_version where version = 1
        """,
    ]) == "stage_only_goes_forward"
    expect all_refused_by([
      "update contest set stage = 'drawn'",
      "update contest set stage = 'certified'",
    ]) == "stage_only_goes_forward"
  })
}

test "the names in a published version can't be changed" {
  with_server(() => {
    people = fixtures.certified_contest()
    download = "/contests/{mayor}/versions/2/certified.csv"
    sheet = anonymous().get(download).body

    expect refused_by("update candidate set name = 'Bea' where id = 2") == "candidate_keeps_name"
    expect refused_by("update contest set name = 'Sheriff'") == "closed_contest_keeps_name"
    expect refused_by("""
      with gone as (delete from candidate where id = 2 returning id)
      insert into candidate (id, name) select id, 'Bea' from gone
      """)
      == "candidate_is_never_deleted"
    expect refused_by("""
      with moved as (update candidate set id = 99 where id = 2 returning id)
      insert into candidate (id, name) select 2, 'Bea' from moved
      """)
      == "candidate_keeps_name"
    expect anonymous().get(download).body == sheet
  })
}

fn correcting(number: Int, candidate: Int, name: Str) -> List<sql.Statement> {
  [
    """
      insert into correction (number, candidate_id, name, corrected_by, corrected_at)
      select {number}, {candidate}, {name}, id, now() from st_member where name = 'admin'
      """,
  ]
}

test "the database accepts a correction only if it says who made it and when, and keeps that" {
  with_server(() => {
    people = fixtures.contest_of_five()
    for by in [none, some(people.staff.id)] {
      for at in [none, some(Clock.now())] {
        expect refused_by("""
          insert into correction (number, candidate_id, name, corrected_by, corrected_at)
          values (1, 2, 'Bea', {by}, {at})
          """)
          == if by is none or at is none { some("correction_says_who_and_when") } else { none }
      }
    }

    rule = "correction_never_changes"
    expect refused_by("update correction set corrected_by = {people.agent.id}") == rule
    expect refused_by("update correction set corrected_at = now()") == rule
  })
}

test "the corrections that a version was published with can't be changed, or added to" {
  with_server(() => {
    people = fixtures.closed_contest()
    expect all_refused_by(correcting(1, 2, "Bea") + correcting(3, 3, "Sy"))
      == "corrections_have_no_gap"
    expect all_refused_by(correcting(1, 2, "Bea")) is none
    _ = office.draw(people.staff, mayor)

    expect refused_by("update correction set name = 'Bo'") == "correction_never_changes"
    expect refused_by("delete from correction") == "correction_is_never_deleted"
    for number in [0, 1] {
      expect all_refused_by(correcting(number, 3, "Sy")) is not none
    }

    expect office.published(mayor, 1) == ["1 Cy", "2 Bea", "3 Eve", "4 Di", "5 Ada"]
  })
}

test "a version can't choose to leave out a correction, or to take in a later one" {
  with_server(() => {
    people = fixtures.closed_contest()
    expect all_refused_by(correcting(1, 2, "Bea")) is none
    expect all_refused_by(
      recording_draw() + [
        "update contest set stage = 'drawn', version = 1, standing = '[3,2,5,4,1]'",
        """
          insert into ballot_version
            (contest_id, version, event, is_certified, standing, published_by, last_correction)
          values ({mayor}, 1, 'draw', false, '[3,2,5,4,1]', {people.staff.id}, {each(0, 2)})
          """,
      ]
    ) is none

    _ = office.withdraw(people.agent, mayor, 2)
    expect all_refused_by(correcting(2, 2, "Bo")) is none
    expect office.published(mayor, 1) == ["1 Cy", "2 Bea", "3 Eve", "4 Di", "5 Ada"]
  })
}

// ## Each new version
// The writes that publish a contest's next version, and make it the contest's order. With no
// `stage`, it keeps the one it has. `part_of` is a version of election 1.
fn publishing(
  event: Str,
  order: [Int],
  stage: Str? = none,
  withdrawn: Int? = none,
  corrected: Int? = none,
  contest: Int = mayor,
  part_of: Int? = none,
) -> List<sql.Statement> {
  [
    """
      update contest
      set stage = coalesce({stage}, stage), version = version + 1, standing = to_jsonb({order}::bigint[])
      where id = {contest}
      """,
    """
      insert into ballot_version (contest_id, version, election_id, election_version, event,
        withdrawn_candidate_id, corrected_candidate_id, is_certified, standing, published_by)
      select id, version, case when {part_of}::bigint is not null then 1 end, {part_of}::bigint, {event},
        {withdrawn}::bigint, {corrected}::bigint, stage = 'certified', standing,
        (select id from st_member where name = 'admin')
      from contest where id = {contest}
      """,
  ]
}

fn recording_draw() -> List<sql.Statement> {
  ["update contest set seed = '4 1 6 6 2 5', drawn_from = standing"]
}

fn withdrawing(candidate: Int) -> List<sql.Statement> {
  [
    """
      update filing set withdrawn_at = now(), withdrawn_by = filed_by where candidate_id = {candidate}
      """,
  ]
}

test "the database accepts only the order that a draw's seed and list give" {
  with_server(() => {
    people = fixtures.closed_contest()
    drawn: List<Int> = [3, 2, 5, 4, 1]
    for wrong in [
      publishing("draw", [2, 3, 5, 4, 1], "drawn"),
      publishing("draw", [1, 2, 3, 4, 5], "drawn"),
      publishing("draw", drawn, "certified"),
      publishing("certification", drawn, "drawn"),
      publishing("draw", drawn, "drawn", withdrawn: 1),
    ] {
      expect all_refused_by(recording_draw() + wrong) == "first_version_replays_the_lot"
    }

    expect all_refused_by(publishing("draw", drawn, "drawn")) == "first_version_replays_the_lot"
    expect all_refused_by(recording_draw() + publishing("draw", drawn, "closed"))
      == "version_is_the_drawn_order"

    // Candidate 5 is listed twice in version 1, and the next version hides it.
    expect all_refused_by(
      recording_draw()
        + ["update contest set drawn_from = '[1,2,3,4,5,5]'"]
        + publishing("draw", [3, 2, 5, 5, 4, 1], "drawn")
        + withdrawing(5)
        + publishing("withdrawal", [3, 2, 4, 1], "drawn", withdrawn: 5)
    ) == "version_is_the_drawn_order"

    expect all_refused_by(recording_draw() + publishing("draw", drawn, "drawn")) is none
    expect office.published(mayor, 1) == ["1 Cy", "2 Ben", "3 Eve", "4 Di", "5 Ada"]
  })
}

test "the database accepts no draw while filing is open" {
  with_server(() => {
    _ = fixtures.contest_of_five()
    drawn: List<Int> = [3, 2, 5, 4, 1]
    expect all_refused_by(recording_draw() + publishing("draw", drawn, "drawn"))
      == "lot_waits_for_closing"
    expect all_refused_by(recording_draw() + publishing("draw", drawn, "filing"))
      == "version_is_the_drawn_order"
  })
}

// A ticket comes from how the id is spelled, and this spelling takes Ada from last to first.
test "a draw can't be rigged by respelling an id in its list" {
  with_server(() => {
    _ = fixtures.closed_contest()
    respelling: List<sql.Statement> = [`update contest set drawn_from = '["01",2,3,4,5]'`]
    rigged = recording_draw() + respelling + publishing("draw", [1, 3, 2, 5, 4], "drawn")
    expect all_refused_by(rigged) is not none
  })
}

type ListColumn = standing | drawn_from | published

// Postgres takes most of these for 1, by a cast or by jsonb's equality.
test "wherever candidates are listed, the database accepts only plain ids" {
  with_server(() => {
    (people, column) = (fixtures.closed_contest(), each(ListColumn.all))
    for id in [`"1"`, `"01"`, `" 1"`, `"+1"`, "1.0", "[1]", "null", "1".repeat(20), "1"] {
      list = "[3,2,5,4,{id}]"
      writes: List<sql.Statement> = match column {
        :standing => ["update contest set standing = {list}::text::jsonb"]
        :drawn_from => ["update contest set drawn_from = {list}::text::jsonb"]
        :published => recording_draw() + [
          "update contest set stage = 'drawn', version = 1, standing = '[3,2,5,4,1]'",
          """
            insert into ballot_version (contest_id, version, event, is_certified, standing, published_by)
            values ({mayor}, 1, 'draw', false, {list}::text::jsonb, {people.staff.id})
            """,
        ]
      }

      expect (all_refused_by(writes) is none) == (id == "1")
    }

    expect anonymous().get("/contests/{mayor}").status() == 200
  })
}

test "the database accepts a withdrawal only if the others keep their order" {
  with_server(() => {
    people = fixtures.certified_contest()
    rest: List<Int> = [3, 5, 4, 1]
    for wrong in [
      publishing("withdrawal", [5, 3, 4, 1], "certified", withdrawn: 2),
      publishing("withdrawal", [3, 1, 5, 4], "certified", withdrawn: 2),
      publishing("withdrawal", rest, "certified", withdrawn: 5),
      publishing("withdrawal", rest, "certified"),
      publishing("certification", rest, "certified"),
      publishing("draw", rest, "certified"),
    ] {
      expect all_refused_by(withdrawing(2) + wrong) == "version_follows_the_one_before"
    }

    expect all_refused_by(
      withdrawing(2) + publishing("withdrawal", rest, "certified", withdrawn: 2)
    ) is none
    expect office.published(mayor, 3) == ["1 Cy", "2 Eve", "3 Di", "4 Ada"]

    // Nobody withdraws twice, and an order is only certified once.
    expect all_refused_by(publishing("withdrawal", rest, "certified", withdrawn: 2))
      == "version_follows_the_one_before"
    expect all_refused_by(publishing("certification", rest, "certified"))
      == "version_follows_the_one_before"
  })
}

test "the database accepts a certification only of the order that was last published" {
  with_server(() => {
    people = fixtures.closed_contest()
    _ = office.draw(people.staff, mayor)
    drawn: List<Int> = [3, 2, 5, 4, 1]
    for wrong in [
      publishing("certification", [2, 3, 5, 4, 1], "certified"),
      publishing("certification", drawn, "drawn"),
      publishing("certification", drawn, "certified", withdrawn: 2),
      publishing("draw", [2, 3, 5, 4, 1], "drawn"),
      withdrawing(2) + publishing("withdrawal", [3, 5, 4, 1], "certified", withdrawn: 2),
    ] {
      expect all_refused_by(wrong) == "version_follows_the_one_before"
    }

    expect all_refused_by(publishing("certification", drawn, "certified")) is none
  })
}

test "the database accepts a correction's version only if nothing else changes" {
  with_server(() => {
    people = fixtures.closed_contest()
    _ = office.draw(people.staff, mayor)
    drawn: List<Int> = [3, 2, 5, 4, 1]
    (rule, saving) = ("version_follows_the_one_before", correcting(1, 2, "Bea"))
    for wrong in [
      publishing("correction", [2, 3, 5, 4, 1], "drawn", corrected: 2),
      publishing("correction", drawn, "certified", corrected: 2),
      publishing("correction", drawn, "drawn", withdrawn: 1, corrected: 2),
      withdrawing(1) + publishing("correction", [3, 2, 5, 4], "drawn", corrected: 2),
    ] {
      expect all_refused_by(saving + wrong) == rule
    }

    // It has to be for the latest correction, which is published once, and is of someone standing.
    good = publishing("correction", drawn, "drawn", corrected: 2)
    expect all_refused_by(good) is not none
    for other in [none, some(3)] {
      expect all_refused_by(saving + publishing("correction", drawn, "drawn", corrected: other))
        is not none
    }

    expect all_refused_by(saving + good) is none
    expect all_refused_by(good) == rule
    flo = office.add_candidate(people.staff, "Flo", people.agent)
    expect all_refused_by(
      correcting(2, flo, "Flow") + publishing("correction", drawn, "drawn", corrected: flo)
    ) == rule
    expect office.published(mayor, 2) == ["1 Cy", "2 Bea", "3 Eve", "4 Di", "5 Ada"]
  })
}

test "the database lets nobody join after the draw" {
  with_server(() => {
    people = fixtures.certified_contest()
    late = office.add_candidate(people.staff, "Flo", people.agent)
    filing: List<sql.Statement> = [
      """
        insert into filing (contest_id, candidate_id, papers, filed_by)
        values ({mayor}, {late}, 'Late', {people.agent.id})
        """,
    ]
    expect all_refused_by(
      filing
        + withdrawing(1)
        + publishing("withdrawal", [3, 2, 5, 4, late], "certified", withdrawn: 1)
    ) == "filing_closes_at_the_draw"
  })
}

fn refiling(candidate: Int, filer: Str) -> List<sql.Statement> {
  [
    """
      insert into filing (contest_id, candidate_id, papers, filed_by)
      select id, {candidate}, 'Other papers', {filer} from contest
      """,
  ]
}

test "a certified candidate's papers can't be replaced by withdrawing and filing at once" {
  with_server(() => {
    people = fixtures.certified_contest()
    expect all_refused_by(withdrawing(2) + refiling(2, people.agent.id)) is not none
  })
}

test "after the draw, the filings change only by a withdrawal that's published" {
  with_server(() => {
    people = fixtures.closed_contest()
    late = office.add_candidate(people.staff, "Flo", people.agent)
    _ = office.draw(people.staff, mayor)
    stage = each("drawn", "certified")
    if stage == "certified" { _ = office.certify(people.staff, mayor, 1) }

    for joiner in [2, late] {
      filing = refiling(joiner, people.agent.id)
      for writes in [withdrawing(2), withdrawing(2) + filing, filing] {
        expect all_refused_by(writes) is not none
        expect all_refused_by(writes + publishing("withdrawal", [3, 5, 4, 1, joiner], stage, 2))
          is not none
      }

      expect all_refused_by(
        withdrawing(2) + filing + publishing("withdrawal", [3, 5, 4, 1], stage, 2)
      ) is not none
    }

    expect all_refused_by(withdrawing(2) + publishing("withdrawal", [3, 5, 4, 1], stage, 2)) is none
  })
}

// ## Who files and withdraws
fn filing_sixth(candidate: Int, filer: Str) -> List<sql.Statement> {
  [
    "update contest set standing = '[1,2,3,4,5,6]'",
    """
      insert into filing (contest_id, candidate_id, papers, filed_by)
      select id, {candidate}, 'I accept.', {filer} from contest
      """,
  ]
}

test "once filing has closed, the database lets nobody join, file again or reopen it" {
  with_server(() => {
    people = fixtures.closed_contest()
    flo = office.add_candidate(people.staff, "Flo", people.agent)
    expect all_refused_by(filing_sixth(flo, people.agent.id)) == "filing_closes_at_the_draw"
    expect all_refused_by(withdrawing(2) + refiling(2, people.agent.id))
      == "filing_closes_at_the_draw"
    expect refused_by("update contest set stage = 'filing'") == "stage_only_goes_forward"
  })
}

test "the database dates a closing once, and for good" {
  with_server(() => {
    people = fixtures.contest_of_five()
    expect refused_by("update contest set stage = 'closed'") == "closing_is_dated"
    expect refused_by("update contest set closed_at = now()") == "closing_is_dated"
    expect refused_by("update contest set stage = 'closed', closed_at = now()") is none

    if each(false, true) { expect office.draw(people.staff, mayor).status() == 201 }
    expect refused_by("update contest set closed_at = null") == "closing_keeps_its_date"
    expect refused_by("update contest set closed_at = closed_at + interval '1 hour'")
      == "closing_keeps_its_date"
  })
}

fn appoint_and_dismiss(staff: Person, candidate: Int, agent: Person) {
  expect office.appoint(staff, candidate, agent).status() == 204
  expect office.dismiss(staff, candidate, agent).status() == 204
}

// Here and below, Bo is another candidate's agent, and may have been this one's.
test "the database accepts a filing only in the name of the candidate's agent" {
  with_server(() => {
    (people, bo) = (fixtures.contest_of_five(), office.sign_up("bo"))
    flo = office.add_candidate(people.staff, "Flo", people.agent)
    _ = office.appoint(people.staff, 1, bo)
    if each(false, true) { appoint_and_dismiss(people.staff, flo, bo) }
    expect all_refused_by(filing_sixth(flo, bo.id)) == "filing_is_by_a_present_agent"
    expect all_refused_by(filing_sixth(flo, people.agent.id)) is none
    expect refused_by("""
      insert into filing (contest_id, candidate_id, papers, filed_by, withdrawn_by, withdrawn_at)
      values ({mayor}, {flo}, 'I accept.', {people.agent.id}, {bo.id}, now())
      """)
      == "filing_is_by_a_present_agent"
  })
}

test "the database accepts a withdrawal only in the name of the candidate's agent" {
  with_server(() => {
    (people, bo) = (fixtures.contest_of_five(), office.sign_up("bo"))
    _ = office.appoint(people.staff, 1, bo)
    if each(false, true) { appoint_and_dismiss(people.staff, 5, bo) }
    leave: sql.Statement = "update contest set standing = '[1,2,3,4]'"
    for withdrawer in [some(bo.id), none] {
      expect all_refused_by([
        leave,
        "update filing set withdrawn_at = now(), withdrawn_by = {withdrawer} where id = 5",
      ]) == "withdrawal_is_by_a_present_agent"
    }

    expect all_refused_by([leave, "delete from filing where id = 5"]) == "filing_is_never_deleted"
    expect all_refused_by([leave] + withdrawing(5)) is none
  })
}

test "the database keeps a filing as it was filed, and a withdrawal as it was made" {
  with_server(() => {
    people = fixtures.contest_of_five()
    rule = "filing_only_changes_to_withdraw"
    expect all_refused_by([
      "update contest set standing = '[1,2,3,4]'",
      """
        update filing set withdrawn_at = now(), withdrawn_by = filed_by, papers = 'Forged' where id = 5
        """,
    ]) == rule

    _ = office.withdraw(people.agent, mayor, 5)
    expect all_refused_by([
      "update contest set standing = '[1,2,3,4,5]'",
      "update filing set withdrawn_at = null where id = 5",
    ]) == rule
  })
}

// ## The record of appointments
test "the database accepts an appointment only if it says who made it and when" {
  with_server(() => {
    (people, bo) = (fixtures.contest_of_five(), office.sign_up("bo"))
    for by in [none, some(people.staff.id)] {
      for at in [none, some(Clock.now())] {
        expect refused_by("""
          insert into appointment (candidate_id, number, agent_id, appointed_by, appointed_at)
          values (1, 2, {bo.id}, {by}, {at})
          """)
          == if by is none or at is none { some("appointment_says_who_and_when") } else { none }
      }
    }

    expect refused_by("""
      insert into appointment (candidate_id, number, agent_id, appointed_by, appointed_at, dismissed_at)
      values (2, 2, {bo.id}, {people.staff.id}, now(), now())
      """)
      == "appointment_says_who_and_when"
  })
}

type Columns {}

test "the database lets an appointment be ended once, and never otherwise changed or deleted" {
  with_server(() => {
    (people, bo) = (fixtures.contest_of_five(), office.sign_up("bo"))
    _ = office.appoint(people.staff, 1, bo)
    rule = "appointment_only_changes_to_end"
    expect refused_by("update appointment set dismissed_at = now()") == rule
    expect refused_by("update appointment set dismissed_by = appointed_by") == rule

    ending: sql.Fragment<Columns> = "dismissed_by = appointed_by, dismissed_at = now()"
    forgeries: List<sql.Fragment<Columns>> = [
      "candidate_id = 2",
      "number = 3",
      "agent_id = appointed_by",
      "appointed_by = agent_id",
      "appointed_by = null",
      "appointed_at = appointed_at - interval '1 day'",
    ]
    for forgery in forgeries {
      expect refused_by("update appointment set {ending}, {forgery} where number = 2") == rule
    }

    expect refused_by("update appointment set {ending} where number = 2") is none
    expect refused_by("update appointment set {ending} where number = 2") == rule
    expect refused_by(
      "update appointment set dismissed_by = null, dismissed_at = null where number = 2"
    ) == rule

    for number in [1, 2] {
      expect refused_by("delete from appointment where number = {number}")
        == "appointment_is_never_deleted"
    }

    expect refused_by("delete from st_member where id = {bo.id}") == "appointment_is_never_deleted"
  })
}

// ## Elections
test "an election keeps its name and its contests" {
  with_server(() => {
    staff = fixtures.general_election().staff
    (primary, judge) = (office.add_election(staff, "Primary"), office.add_contest(staff, "Judge"))
    expect refused_by("update election set name = 'Other' where id = 1") == "election_keeps_name"
    expect refused_by("delete from election where id = {primary}") == "election_is_never_deleted"
    for (contest, election) in [(1, none), (1, some(primary)), (judge, some(1))] {
      expect refused_by("update contest set election_id = {election} where id = {contest}")
        == "contest_keeps_its_election"
    }

    expect refused_by("insert into contest (name) values ('Judge')") is not none
    expect refused_by("insert into contest (name, election_id) values ('Mayor', 1)") is not none
    expect refused_by("insert into contest (name) values ('Mayor')") is none
  })
}

test "the database lets a contest be renamed only while filing, and deleted only if it's unused" {
  with_server(() => {
    people = fixtures.general_election()
    (renaming, deleting) = ("closed_contest_keeps_name", "used_contest_is_never_deleted")
    for candidate in [4, 5] { _ = office.withdraw(people.agent, 2, candidate) }
    expect refused_by("update contest set name = 'Judge' where id = 1") is none
    expect refused_by("update contest set id = 9 where id = 3") == renaming
    expect refused_by("delete from contest where id = 2") is not none
    expect all_refused_by([
      "delete from filing where contest_id = 2",
      "delete from contest where id = 2",
    ]) == "filing_is_never_deleted"
    expect refused_by("""
      with gone as (delete from contest where id = 2 returning id)
      insert into contest (id, name) select id, 'Sheriff' from gone
      """)
      == deleting

    added = office.add_to(people.staff, 1, "Assessor").int_at("id")
    expect refused_by("delete from contest where id = {added}") is none
    _ = office.close_election(people.staff, 1)
    expect refused_by("update contest set name = 'Assessor' where id = 3") == renaming
    expect refused_by("delete from contest where id = 3") == deleting
  })
}

test "the database closes an election only with all of its contests, at one moment" {
  with_server(() => {
    people = fixtures.general_election()
    (rule, now) = ("contest_moves_with_its_election", Clock.now())
    election: sql.Statement = "update election set stage = 'closed', closed_at = {now} where id = 1"
    contests: sql.Statement = "update contest set stage = 'closed', closed_at = {now}"
    expect refused_by(election) == rule
    expect refused_by(contests) == rule
    expect all_refused_by([
      election,
      "update contest set stage = 'closed', closed_at = {now} where id < 3",
    ]) == rule
    expect all_refused_by([election, "update contest set stage = 'closed', closed_at = {now + 1s}"])
      == rule
    expect all_refused_by([election, contests]) is none

    expect refused_by("update election set stage = 'filing', closed_at = null") == rule
    expect refused_by("update election set closed_at = {now + 1s}") == rule
    expect refused_by("""
      insert into contest (name, election_id, stage, closed_at) values ('Judge', 1, 'closed', {now})
      """)
      == "contest_joins_before_closing"

    empty = office.add_election(people.staff, "Primary")
    expect refused_by("update election set stage = 'closed', closed_at = {now} where id = {empty}")
      == "closed_election_has_a_contest"
    expect refused_by(
      "insert into election (name, stage, closed_at) values ('Run-off', 'closed', {now})"
    ) == "election_begins_with_filing"
  })
}

fn announcing(
  event: Str,
  contest: Int? = none,
  withdrawn: Int? = none,
  corrected: Int? = none,
) -> List<sql.Statement> {
  [
    "update election set version = version + 1",
    """
      insert into election_version (election_id, version, event, contest_id, withdrawn_candidate_id,
        corrected_candidate_id, is_certified, published_by)
      select id, version, {event}, {contest}::bigint, {withdrawn}::bigint, {corrected}::bigint,
        stage = 'certified', (select id from st_member where name = 'admin')
      from election
      """,
  ]
}

test "the database accepts a withdrawal from an election only as a new version of it" {
  with_server(() => {
    people = fixtures.drawn_election()
    _ = office.withdraw(people.agent, 2, 5)
    earlier = [1, 2].map(version => office.orders(1, version))

    // Ada leaves Mayor. The election is at version 2.
    expect all_refused_by(withdrawing(1) + publishing("withdrawal", [3, 2], withdrawn: 1))
      == "version_names_its_election"
    for part_of in [2, 3] {
      expect all_refused_by(
        withdrawing(1) + publishing("withdrawal", [3, 2], withdrawn: 1, part_of: part_of)
      ) == "version_is_published_by_its_election"
    }

    expect all_refused_by(
      withdrawing(1) + publishing("withdrawal", [3, 2], withdrawn: 1, part_of: 1)
    ) is not none
    leaving = withdrawing(1) + publishing("withdrawal", [3, 2], withdrawn: 1, part_of: 3)
    for wrong in [
      announcing("withdrawal", 2, 1),
      announcing("withdrawal", 1, 2),
      announcing("withdrawal", 1),
    ] {
      expect all_refused_by(leaving + wrong) == "version_is_published_by_its_election"
    }

    expect all_refused_by(announcing("withdrawal", 1, 1)) == "election_version_has_its_contests"
    expect all_refused_by(leaving + announcing("withdrawal", 1, 1)[1..]) is not none
    expect all_refused_by(leaving + announcing("withdrawal", 1, 1)) is none
    expect office.orders(1, 3) == ["Mayor 2: Cy, Ben", "Sheriff 2: Di", "Coroner 1: "]
    expect [1, 2].map(version => office.orders(1, version)) == earlier
  })
}

test "the database certifies an election only with all of its contests, in one version" {
  with_server(() => {
    _ = fixtures.drawn_election()
    staging: List<sql.Statement> = [
      "update election set stage = 'certified'",
      "update contest set stage = 'certified'",
    ]
    two = publishing("certification", [3, 1, 2], part_of: 2)
      + publishing("certification", [4, 5], contest: 2, part_of: 2)
    third = publishing("certification", [], contest: 3, part_of: 2)
    announced = announcing("certification")

    // An empty version would leave room to certify the contests in it later.
    expect all_refused_by(announced) == "election_version_has_its_contests"
    expect all_refused_by(staging[..1] + announced) == "contest_moves_with_its_election"
    expect all_refused_by(staging + two + announced) == "every_order_is_published"
    expect all_refused_by(staging + two + third) == "version_is_published_by_its_election"
    expect all_refused_by(announced + staging + two + third) == "election_version_is_the_latest"
    expect all_refused_by(staging + two + third + announced) is none
    expect office.stages(1) == List.filled(4, "certified 2")
  })
}

test "the database accepts a correction only in one version of all the candidate's contests" {
  with_server(() => {
    people = fixtures.general_election()
    _ = office.file(people.agent, 3, 2)
    _ = office.close_election(people.staff, 1)
    _ = office.draw_election(people.staff, 1)

    // Ben is standing for Mayor and for Coroner.
    (saving, announced) = (correcting(1, 2, "Bea"), announcing("correction", corrected: 2))
    in_mayor = publishing("correction", [3, 1, 2], corrected: 2, part_of: 2)
    in_coroner = publishing("correction", [2], corrected: 2, contest: 3, part_of: 2)
    for unpublished in [saving, saving + in_mayor + announced] {
      expect all_refused_by(unpublished) == "constraint"
    }

    expect all_refused_by(saving + in_mayor + in_coroner) == "version_is_published_by_its_election"
    for candidate in [2, 6] {
      expect all_refused_by(announcing("correction", corrected: candidate))
        == "election_version_has_its_contests"
    }

    // Ed is standing for Sheriff, and this would slip his correction into Ben's version.
    slipping = correcting(2, 5, "Edd")
      + publishing("correction", [4, 5], corrected: 5, contest: 2, part_of: 2)
    expect all_refused_by(saving + in_mayor + in_coroner + announced) is none
    expect all_refused_by(slipping) is not none
    expect office.orders(1, 2) == ["Mayor 2: Cy, Ada, Bea", "Sheriff 1: Di, Ed", "Coroner 2: Bea"]
  })
}

test "the database keeps what an election has published" {
  with_server(() => {
    people = fixtures.drawn_election()
    _ = office.withdraw(people.agent, 1, 1)
    expect refused_by("update election_version set is_certified = true")
      == "election_version_never_changes"
    expect refused_by("delete from election_version where version = 2")
      == "election_version_is_never_deleted"
    expect refused_by("update ballot_version set election_version = 3 where version = 2")
      == "version_never_changes"
    expect refused_by("update election set seed = 'another'") == "contest_moves_with_its_election"
    for version in [1, 3, 4] {
      expect refused_by("update election set version = {version}")
        == "election_publishes_each_version"
    }
  })
}

test "outside an election, the database accepts no draw of nobody" {
  with_server(() => {
    people = fixtures.closed_contest()
    for candidate in 1..=5 { _ = office.withdraw(people.agent, mayor, candidate) }
    expect all_refused_by(recording_draw() + publishing("draw", [], "drawn"))
      == "first_version_replays_the_lot"
  })
}
