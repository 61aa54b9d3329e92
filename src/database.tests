// The database's own rules, tried with writes that no route would send.
import keys
import sql
import server/db { Db }
import server/scenarios { anonymous }
import server/test_db
import ./office { with_server }

with scenarios
with Keys, keys.KeyChecks = office.fake_keys()

// Sends the writes in one transaction, and returns the name of the rule that refused it.
fn all_refused_by(writes: [sql.Statement]) -> Text? {
  with db.Pool = db.new_pool(), Db = test_db.of_scene() {
    db.transaction(tx => {
      for write in writes { tx.execute(write) }
    }) catch e {
      return "{e.log_tag()}"
    }
  }

  none
}

fn refused_by(write: sql.Statement) -> Text? { all_refused_by([write]) }

test "the database keeps what has been published" {
  with_server(() => {
    _ = office.certified_race()
    expect refused_by("update ballot_version set standing = '[1]' where version = 1")
      == "version_never_changes"
    expect refused_by("delete from ballot_version where version = 1")
      == "every_version_is_published"
    expect refused_by("update contest set seed = 'another'") == "draw_record_is_final"
    expect refused_by("update contest set drawn_from = '[1]'") == "draw_record_is_final"
    expect refused_by("update contest set standing = '[1,2,3,4,5]'") == "every_version_is_published"
    expect refused_by("update contest set version = 3") == "every_version_is_published"
    expect refused_by("update contest set stage = 'drawn'") == "every_version_is_published"

    // This takes back the certification and leaves no sign of it, so only one rule can notice.
    expect refused_by("""
      with undone as (update contest set stage = 'drawn', version = 1)
      delete from ballot_version where version = 2
      """)
      == "version_is_never_deleted"
  })
}

test "the database lists each standing candidate once, and nobody else" {
  with_server(() => {
    _ = office.race_of_five()
    rule = "ballot_lists_each_filing_once"
    expect refused_by("update contest set standing = '[1,2,3,4,4]'") == rule
    expect refused_by("update contest set standing = '[1,2,3,4,5,5]'") == rule
    expect refused_by("update contest set standing = '[1,2,3,4,6]'") == rule
    expect refused_by("update filing set withdrawn_at = now() where id = 1") == rule
    expect refused_by("update contest set standing = '[5,4,3,2,1]'") is none
  })
}

test "a draw's record can't be changed by reopening its contest, or replacing it" {
  with_server(() => {
    race = office.race_of_five()
    _ = office.draw(race.staff, race.id)
    if each(false, true) { _ = office.certify(race.staff, race.id, 1) }
    replay = anonymous().get("/contests/{race.id}/draw").body

    expect refused_by("update contest set stage = 'filing'") == "stage_never_goes_back"
    expect all_refused_by([
      "update contest set stage = 'filing'",
      """
        update contest set seed = 'other', stage = case version when 1 then 'drawn' else 'certified' end
        """,
    ]) == "stage_never_goes_back"

    // A foreign key doesn't mind if the same statement puts another row in its place.
    expect refused_by("""
      with gone as (delete from contest returning *)
      insert into contest (id, name, stage, standing, version, seed, drawn_from)
      select id, name, stage, standing, version, 'other', drawn_from from gone
      """)
      == "contest_is_never_deleted"
    expect anonymous().get("/contests/{race.id}/draw").body == replay
  })
}

test "a certification can't be taken back by publishing another version" {
  with_server(() => {
    _ = office.certified_race()
    expect all_refused_by([
      "update contest set stage = 'drawn', version = 3",
      """
        insert into ballot_version (contest_id, version, event, is_certified, standing, published_by)
        select contest_id, 3, event, false, standing, published_by from ballot_version where version = 1
        """,
    ]) == "stage_never_goes_back"
  })
}

test "the names in a published version can't be changed" {
  with_server(() => {
    race = office.certified_race()
    download = "/contests/{race.id}/versions/2/certified.csv"
    sheet = anonymous().get(download).body

    expect refused_by("update candidate set name = 'Bea' where id = 2") == "candidate_keeps_name"
    expect refused_by("update contest set name = 'Sheriff'") == "contest_keeps_name"
    expect refused_by("""
      with gone as (delete from candidate where id = 2 returning id)
      insert into candidate (id, name) select id, 'Bea' from gone
      """)
      == "candidate_is_never_deleted"
    expect refused_by("""
      with moved as (update candidate set id = 99 where id = 2 returning id)
      insert into candidate (id, name) select 2, 'Bea' from moved
      """)
      == "candidate_keeps_name"
    expect anonymous().get(download).body == sheet
  })
}
