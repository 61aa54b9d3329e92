// None of these is in force. Each is a step of database.stet that a later step drops. They have
// run, and a new database still runs them, so they mustn't be edited or removed.
import server/db_rules

// Replaced by every_order_is_published.
pub const every_version_is_published = db_rules.always(
  "every_version_is_published",
  "contest",
  """
    version = (select count(*) from ballot_version where contest_id = contest.id)
    and (stage = 'filing' or exists (select 1 from ballot_version latest
      where latest.contest_id = contest.id and latest.version = contest.version
        and latest.standing = contest.standing
        and latest.is_certified = (contest.stage = 'certified')))
    """,
)

// Replaced by draw_record_never_changes.
pub const draw_record_is_final = db_rules.on_update(
  "draw_record_is_final",
  "contest",
  "old.stage = 'filing' or (new.seed = old.seed and new.drawn_from = old.drawn_from)",
)

// Replaced by stage_only_goes_forward.
pub const stage_never_goes_back = db_rules.on_update(
  "stage_never_goes_back",
  "contest",
  "new.stage = old.stage or old.stage = 'filing' or new.stage = 'certified'",
)

// Replaced by used_contest_is_never_deleted.
pub const contest_is_never_deleted =
  db_rules.on_delete("contest_is_never_deleted", "contest", "false")

// Replaced by closed_contest_keeps_name.
pub const contest_keeps_name =
  db_rules.on_update("contest_keeps_name", "contest", "new.id = old.id and new.name = old.name")

// Replaced by version_is_the_drawn_order.
pub const version_is_the_current_order = db_rules.on_insert(
  "version_is_the_current_order",
  "ballot_version",
  """
    exists (select 1 from contest
      where contest.id = new.contest_id and contest.version = new.version
        and contest.stage <> 'filing')
    """,
)

// Replaced by first_version_replays_the_lot.
pub const first_version_replays_the_draw = db_rules.on_insert(
  "first_version_replays_the_draw",
  "ballot_version",
  """
    new.version > 1 or (
      new.event = 'draw' and new.withdrawn_candidate_id is null and not new.is_certified
      and new.standing = (
        select (
          select jsonb_agg(entrant::bigint
            order by sha256(convert_to(contest.seed || ':' || entrant, 'UTF8')))
          from jsonb_array_elements_text(contest.drawn_from) entrant)
        from contest where contest.id = new.contest_id))
    """,
)

// Replaced by version_follows_the_one_before.
pub const version_follows_the_last = db_rules.on_insert(
  "version_follows_the_last",
  "ballot_version",
  """
    new.version = 1 or exists (select 1 from ballot_version previous
      where previous.contest_id = new.contest_id and previous.version = new.version - 1
        and case new.event
          when 'certification' then
            new.is_certified and not previous.is_certified
            and new.withdrawn_candidate_id is null and new.standing = previous.standing
          when 'withdrawal' then
            new.is_certified = previous.is_certified
            and previous.standing @> to_jsonb(new.withdrawn_candidate_id)
            and new.standing = jsonb_path_query_array(previous.standing, '$[*] ? (@ != $leaver)',
              jsonb_build_object('leaver', new.withdrawn_candidate_id))
          else false
        end)
    """,
)

// Replaced by filing_is_by_a_present_agent.
pub const filing_is_by_an_agent = db_rules.on_insert(
  "filing_is_by_an_agent",
  "filing",
  """
    new.withdrawn_at is null and new.withdrawn_by is null
    and exists (select 1 from appointment
      where candidate_id = new.candidate_id and agent_id = new.filed_by)
    """,
)

// Replaced by withdrawal_is_by_a_present_agent.
pub const withdrawal_is_by_an_agent = db_rules.on_update(
  "withdrawal_is_by_an_agent",
  "filing",
  """
    exists (select 1 from appointment
      where candidate_id = new.candidate_id and agent_id = new.withdrawn_by)
    """,
)

// Replaced by election_version_has_its_contests.
pub const election_version_is_complete = db_rules.on_insert(
  "election_version_is_complete",
  "election_version",
  """
    (select count(*) from ballot_version
      where election_id = new.election_id and election_version = new.version)
    = case when new.contest_id is not null then 1
      else (select count(*) from contest where election_id = new.election_id) end
    """,
)
