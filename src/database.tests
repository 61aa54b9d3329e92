// The database's own rules, tried with writes that no route would send.
import keys
import sql
import server/db { Db }
import server/scenarios
import server/test_db
import ./office { with_server }

with scenarios
with Keys, keys.KeyChecks = office.fake_keys()

// Returns the name of the rule that refused the write.
fn refused_by(write: sql.Statement) -> Text? {
  with db.Pool = db.new_pool(), Db = test_db.of_scene() {
    db.transaction(tx => tx.execute(write)) catch e { return "{e.log_tag()}" }
  }

  none
}

test "the database keeps what has been published" {
  with_server(() => {
    _ = office.certified_race()
    expect refused_by("update ballot_version set standing = '[1]' where version = 1")
      == "version_never_changes"
    expect refused_by("delete from ballot_version where version = 1")
      == "every_version_is_published"
    expect refused_by("update contest set seed = 'another'") == "draw_record_is_final"
    expect refused_by("update contest set drawn_from = '[1]'") == "draw_record_is_final"
    expect refused_by("update contest set standing = '[1,2,3,4,5]'") == "every_version_is_published"
    expect refused_by("update contest set version = 3") == "every_version_is_published"
    expect refused_by("update contest set stage = 'drawn'") == "every_version_is_published"

    // This takes back the certification and leaves no sign of it, so only one rule can notice.
    expect refused_by("""
      with undone as (update contest set stage = 'drawn', version = 1)
      delete from ballot_version where version = 2
      """)
      == "version_is_never_deleted"
  })
}

test "the database lists each standing candidate once, and nobody else" {
  with_server(() => {
    _ = office.race_of_five()
    rule = "ballot_lists_each_filing_once"
    expect refused_by("update contest set standing = '[1,2,3,4,4]'") == rule
    expect refused_by("update contest set standing = '[1,2,3,4,5,5]'") == rule
    expect refused_by("update contest set standing = '[1,2,3,4,6]'") == rule
    expect refused_by("update filing set withdrawn_at = now() where id = 1") == rule
    expect refused_by("update contest set standing = '[5,4,3,2,1]'") is none
  })
}
