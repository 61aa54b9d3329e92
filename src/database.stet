// The steps that build the tables, and the rules that the database keeps for every writer. Every
// rule that's written out here is in force, and those that aren't are in dropped_rules.stet. A
// later step may alter a table, so DATABASE.md lists the tables and rules as they are today.
import server/db
import server/db_group
import server/db_rules
import server/idempotency_sql
import server/members_sql
import server/session_sql
import ./dropped_rules

pub type Migrations {}

// At startup the server runs any of these that it hasn't run before. To change a table, add a step
// at the end, and never edit one that has run.
pub Migrations is db.Schema {
  steps = [
    // Another app has another id, so neither starts on the other's database.
    db.app_id("205e05a46db3df36"),
    db.step(
      "create_contest",
      "create table contest (id bigserial primary key, name text not null unique)",
    ),
    members_sql.create_table,
    session_sql.create_table,
    idempotency_sql.create_table,
    db.step(
      "create_candidate",
      """
        create table candidate (id bigserial primary key, name text not null);
        create table appointment (
          candidate_id bigint not null references candidate,
          agent_id text not null references st_member on delete cascade,
          primary key (candidate_id, agent_id));
        create index appointment_by_agent on appointment (agent_id, candidate_id)
        """,
    ),
    db_group.create_table,
    db.step(
      "add_ballot",
      """
        alter table contest
          add stage text not null default 'filing' check (stage in ('filing', 'drawn', 'certified')),
          add standing jsonb not null default '[]',
          add version bigint not null default 0,
          add seed text not null default '',
          add drawn_from jsonb not null default '[]'
        """,
    ),
    db.step(
      "create_filing",
      """
        create table filing (
          id bigserial primary key,
          contest_id bigint not null references contest,
          candidate_id bigint not null references candidate,
          papers text not null,
          filed_by text not null references st_member,
          filed_at timestamptz not null default now(),
          withdrawn_by text references st_member,
          withdrawn_at timestamptz);
        create unique index stands_once on filing (contest_id, candidate_id)
          where withdrawn_at is null;
        create index filing_by_contest on filing (contest_id, id);
        create index filing_by_candidate on filing (candidate_id, contest_id)
        """,
    ),
    // This compares the two as sets, which is far quicker than searching the list for each filing.
    db_rules.always(
      "ballot_lists_each_filing_once",
      "contest",
      """
        jsonb_array_length(standing)
          = (select count(*) from filing where contest_id = contest.id and withdrawn_at is null)
        and not exists (
          select candidate_id from filing where contest_id = contest.id and withdrawn_at is null
          except select jsonb_array_elements_text(contest.standing)::bigint)
        """,
    ),
    db.step(
      "create_ballot_version",
      // Unlike now(), clock_timestamp() is read after the wait for the contest's lock, so a
      // contest's versions are dated in their order.
      """
        create table ballot_version (
          contest_id bigint not null references contest,
          version bigint not null check (version >= 1),
          event text not null check (event in ('draw', 'certification', 'withdrawal')),
          withdrawn_candidate_id bigint references candidate,
          is_certified boolean not null,
          standing jsonb not null,
          published_by text not null references st_member,
          published_at timestamptz not null default clock_timestamp(),
          primary key (contest_id, version))
        """,
    ),
    dropped_rules.every_version_is_published,
    db_rules.on_update("version_never_changes", "ballot_version", "false"),
    db_rules.on_delete("version_is_never_deleted", "ballot_version", "false"),
    dropped_rules.draw_record_is_final,
    dropped_rules.stage_never_goes_back,
    dropped_rules.contest_is_never_deleted,
    // A version only has ids, and its names are looked up as it's read. So an id keeps the name
    // that it was registered with, and a correction is a row of its own.
    db_rules.on_update(
      "candidate_keeps_name",
      "candidate",
      "new.id = old.id and new.name = old.name",
    ),
    db_rules.on_delete("candidate_is_never_deleted", "candidate", "false"),
    dropped_rules.contest_keeps_name,
    dropped_rules.version_is_the_current_order,
    dropped_rules.first_version_replays_the_draw,
    dropped_rules.version_follows_the_last,
    dropped_rules.filing_is_by_an_agent,
    dropped_rules.withdrawal_is_by_an_agent,
    db_rules.on_update(
      "filing_only_changes_to_withdraw",
      "filing",
      """
        old.withdrawn_at is null and new.withdrawn_at is not null
        and (new.id, new.contest_id, new.candidate_id, new.papers, new.filed_by, new.filed_at)
          = (old.id, old.contest_id, old.candidate_id, old.papers, old.filed_by, old.filed_at)
        """,
    ),
    db_rules.on_delete("filing_is_never_deleted", "filing", "false"),
    // As with a version, this dates a filing after its wait for the contest's lock.
    db.step(
      "date_filing_after_its_wait",
      "alter table filing alter filed_at set default clock_timestamp()",
    ).ignorable(),
    // The rules would take "01" or 1.0 for candidate 1, but a ticket depends on the spelling, and
    // the server reads only integers. Like the rules above, these check rows as they're written.
    db.step(
      "contest_lists_plain_ids",
      """
        alter table contest add constraint contest_lists_plain_ids check (
          standing::text ~ '^[[]([0-9]\{1,18}(, [0-9]\{1,18})*)?[]]$'
          and drawn_from::text ~ '^[[]([0-9]\{1,18}(, [0-9]\{1,18})*)?[]]$') not valid
        """,
    ).ignorable(),
    db.step(
      "version_lists_plain_ids",
      """
        alter table ballot_version add constraint version_lists_plain_ids check (
          standing::text ~ '^[[]([0-9]\{1,18}(, [0-9]\{1,18})*)?[]]$') not valid
        """,
    ).ignorable(),
    // The ballot alone wouldn't show a candidate who withdrew and filed again in one transaction.
    db_rules.on_insert(
      "filing_closes_at_the_draw",
      "filing",
      "exists (select 1 from contest where id = new.contest_id and stage = 'filing')",
    ).ignorable(),
    // An older build can't read a closed contest. filing_closes_at_the_draw holds from the closing
    // on.
    db.step(
      "add_closed_stage",
      """
        alter table contest
          drop constraint contest_stage_check,
          add constraint contest_stage_check check (stage in ('filing', 'closed', 'drawn', 'certified'))
        """,
    ).block_rollback(),
    // These four replace rules that took any stage after filing for a drawn one.
    db_rules.always(
      "every_order_is_published",
      "contest",
      """
        version = (select count(*) from ballot_version where contest_id = contest.id)
        and (stage in ('filing', 'closed') or exists (select 1 from ballot_version latest
          where latest.contest_id = contest.id and latest.version = contest.version
            and latest.standing = contest.standing
            and latest.is_certified = (contest.stage = 'certified')))
        """,
    ),
    db_rules.drop("every_version_is_published"),
    db_rules.on_update(
      "draw_record_never_changes",
      "contest",
      "old.stage in ('filing', 'closed') or (new.seed = old.seed and new.drawn_from = old.drawn_from)",
    ),
    db_rules.drop("draw_record_is_final"),
    // draw_record_never_changes lets off a contest that isn't drawn, so this closes the way back.
    db_rules.on_update(
      "stage_only_goes_forward",
      "contest",
      """
        array_position(array['filing', 'closed', 'drawn', 'certified'], new.stage)
          >= array_position(array['filing', 'closed', 'drawn', 'certified'], old.stage)
        """,
    ),
    db_rules.drop("stage_never_goes_back"),
    db_rules.on_insert(
      "version_is_the_drawn_order",
      "ballot_version",
      """
        exists (select 1 from contest
          where contest.id = new.contest_id and contest.version = new.version
            and contest.stage in ('drawn', 'certified'))
        """,
    ),
    db_rules.drop("version_is_the_current_order"),
    db_rules.on_update(
      "lot_waits_for_closing",
      "contest",
      "old.stage <> 'filing' or new.stage in ('filing', 'closed')",
    ),
    // A contest that was drawn before there was a closed stage has no date.
    db.step("add_closed_at", "alter table contest add closed_at timestamptz"),
    db_rules.on_update(
      "closing_is_dated",
      "contest",
      """
        old.stage <> 'filing' or exists (select 1 from contest
          where id = new.id and (stage = 'filing') = (closed_at is null))
        """,
    ),
    db_rules.on_update(
      "closing_keeps_its_date",
      "contest",
      """
        new.closed_at is not distinct from old.closed_at
        or (old.closed_at is null and new.stage = 'closed')
        """,
    ),
    // An older build would take an ended appointment for one that's in force. Each candidate's are
    // numbered by themselves, since a list's `next` would show the gaps that others' left. Those
    // from before the record have no date, so the order that they're stored in stands for their
    // age.
    db.step(
      "keep_ended_appointments",
      """
        alter table appointment
          add number bigint,
          add appointed_by text references st_member,
          add appointed_at timestamptz,
          add dismissed_by text references st_member,
          add dismissed_at timestamptz;
        update appointment set number = stored.number
          from (select candidate_id, agent_id,
              row_number() over (partition by candidate_id order by ctid) as number
            from appointment) stored
          where stored.candidate_id = appointment.candidate_id and stored.agent_id = appointment.agent_id;
        alter table appointment drop constraint appointment_pkey, add primary key (candidate_id, number);
        create unique index appointed_once on appointment (candidate_id, agent_id)
          where dismissed_at is null
        """,
    ).block_rollback(),
    db_rules.on_insert(
      "appointment_says_who_and_when",
      "appointment",
      """
        new.appointed_by is not null and new.appointed_at is not null
        and new.dismissed_by is null and new.dismissed_at is null
        """,
    ),
    db_rules.on_update(
      "appointment_only_changes_to_end",
      "appointment",
      """
        old.dismissed_at is null and new.dismissed_by is not null and new.dismissed_at is not null
        and (new.candidate_id, new.number, new.agent_id, new.appointed_by, new.appointed_at)
          is not distinct from
          (old.candidate_id, old.number, old.agent_id, old.appointed_by, old.appointed_at)
        """,
    ),
    db_rules.on_delete("appointment_is_never_deleted", "appointment", "false"),
    // A ballot lists just the standing filings, so these cover every way to join or leave one. They
    // replace rules that took any appointment for one that's in force.
    db_rules.on_insert(
      "filing_is_by_a_present_agent",
      "filing",
      """
        new.withdrawn_at is null and new.withdrawn_by is null
        and exists (select 1 from appointment
          where candidate_id = new.candidate_id and agent_id = new.filed_by and dismissed_at is null)
        """,
    ),
    db_rules.drop("filing_is_by_an_agent"),
    db_rules.on_update(
      "withdrawal_is_by_a_present_agent",
      "filing",
      """
        exists (select 1 from appointment
          where candidate_id = new.candidate_id and agent_id = new.withdrawn_by and dismissed_at is null)
        """,
    ),
    db_rules.drop("withdrawal_is_by_an_agent"),
    db.step(
      "create_election",
      """
        create table election (
          id bigserial primary key,
          name text not null unique,
          stage text not null default 'filing' check (stage in ('filing', 'closed', 'drawn', 'certified')),
          version bigint not null default 0,
          closed_at timestamptz,
          seed text,
          constraint election_fits_its_stage check (
            (closed_at is null) = (stage = 'filing')
            and (seed is null) = (stage in ('filing', 'closed'))
            and (version = 0) = (stage in ('filing', 'closed'))))
        """,
    ),
    // An older build would take an election's contest for one that stands alone.
    db.step(
      "add_election_id",
      """
        alter table contest add election_id bigint references election, drop constraint contest_name_key;
        create unique index contest_name_key on contest (name) where election_id is null;
        create unique index contest_name_in_election on contest (election_id, name)
          where election_id is not null
        """,
    ).block_rollback(),
    db_rules.on_update(
      "election_keeps_name",
      "election",
      "new.id = old.id and new.name = old.name",
    ),
    db_rules.on_delete("election_is_never_deleted", "election", "false"),
    db_rules.on_update(
      "contest_keeps_its_election",
      "contest",
      "new.election_id is not distinct from old.election_id",
    ),
    db_rules.always(
      "contest_moves_with_its_election",
      "contest",
      """
        election_id is null or exists (select 1 from election
          where election.id = contest.election_id and election.stage = contest.stage
            and election.closed_at is not distinct from contest.closed_at
            and coalesce(election.seed, '') = contest.seed)
        """,
    ),
    // With this, the rules about a contest's stage, date and seed cover its election's too.
    db_rules.on_update(
      "closed_election_has_a_contest",
      "election",
      "new.stage = 'filing' or exists (select 1 from contest where election_id = new.id)",
    ),
    db_rules.on_insert("election_begins_with_filing", "election", "new.stage = 'filing'"),
    db_rules.on_insert(
      "contest_joins_before_closing",
      "contest",
      """
        new.election_id is null
        or exists (select 1 from election where id = new.election_id and stage = 'filing')
        """,
    ),
    // A contest's version says which of its election's versions first had it. So an election's
    // version has no copy of the orders, and can't disagree with them.
    db.step(
      "create_election_version",
      """
        create table election_version (
          election_id bigint not null references election,
          version bigint not null check (version >= 1),
          event text not null check (event in ('draw', 'certification', 'withdrawal')),
          contest_id bigint references contest,
          withdrawn_candidate_id bigint references candidate,
          is_certified boolean not null,
          published_by text not null references st_member,
          published_at timestamptz not null default clock_timestamp(),
          primary key (election_id, version),
          constraint withdrawal_names_its_contest check ((contest_id is not null) = (event = 'withdrawal')));
        alter table ballot_version add election_id bigint, add election_version bigint;
        create unique index version_once_per_election_version on ballot_version (contest_id, election_version)
          where election_version is not null;
        create index version_by_election on ballot_version (election_id, election_version)
          where election_id is not null
        """,
    ),
    db_rules.on_update("election_version_never_changes", "election_version", "false"),
    db_rules.on_delete("election_version_is_never_deleted", "election_version", "false"),
    db_rules.on_update(
      "election_publishes_each_version",
      "election",
      """
        new.version = old.version or (new.version = old.version + 1
          and exists (select 1 from election_version where election_id = new.id and version = new.version))
        """,
    ),
    db_rules.on_insert(
      "election_version_is_the_latest",
      "election_version",
      """
        exists (select 1 from election
          where election.id = new.election_id and election.version = new.version
            and new.is_certified = (election.stage = 'certified'))
        """,
    ),
    dropped_rules.election_version_is_complete,
    // These are two rules so that each ties its tables to the row with =. As one, it would have all
    // contests take turns to publish.
    db_rules.on_insert(
      "version_names_its_election",
      "ballot_version",
      """
        (new.election_id is null) = (new.election_version is null)
        and exists (select 1 from contest
          where id = new.contest_id and election_id is not distinct from new.election_id)
        """,
    ),
    db_rules.on_insert(
      "version_is_published_by_its_election",
      "ballot_version",
      """
        new.election_id is null or exists (select 1 from election_version whole
          where whole.election_id = new.election_id and whole.version = new.election_version
            and whole.event = new.event and coalesce(whole.contest_id, new.contest_id) = new.contest_id
            and whole.withdrawn_candidate_id is not distinct from new.withdrawn_candidate_id)
        """,
    ),
    // This works the draw out again, with none of the server's code. It replaces a rule that
    // refused an empty draw even in an election.
    db_rules.on_insert(
      "first_version_replays_the_lot",
      "ballot_version",
      """
        new.version > 1 or (
          new.event = 'draw' and new.withdrawn_candidate_id is null and not new.is_certified
          and new.standing = (
            select coalesce(
              (select jsonb_agg(entrant::bigint
                  order by sha256(convert_to(contest.seed || ':' || entrant, 'UTF8')))
                from jsonb_array_elements_text(contest.drawn_from) entrant),
              case when contest.election_id is not null then '[]'::jsonb end)
            from contest where contest.id = new.contest_id))
        """,
    ),
    db_rules.drop("first_version_replays_the_draw"),
    // A candidate's row keeps the name that they were registered with, and their latest correction
    // overrides it. An older build would show the misspelling.
    db.step(
      "create_correction",
      """
        create table correction (
          number bigint primary key check (number >= 1),
          candidate_id bigint not null references candidate,
          name text not null,
          unique (candidate_id, number))
        """,
    ).block_rollback(),
    db_rules.on_update("correction_never_changes", "correction", "false"),
    db_rules.on_delete("correction_is_never_deleted", "correction", "false"),
    db_rules.on_insert(
      "corrections_have_no_gap",
      "correction",
      "new.number = 1 or exists (select 1 from correction where number = new.number - 1)",
    ),
    // A version is shown with the corrections that were made before it. The rules above leave no
    // room for another among those, so its names never change. This is a trigger so that no writer
    // can choose the number. A rule that checked it would have all contests take turns to publish.
    db.step(
      "add_last_correction",
      """
        alter table ballot_version add last_correction bigint not null default 0;
        create function note_last_correction() returns trigger language plpgsql as $$
          begin
            new.last_correction := (select coalesce(max(number), 0) from correction);
            return new;
          end $$;
        create trigger note_last_correction before insert on ballot_version
          for each row execute function note_last_correction()
        """,
    ),
    db.step(
      "add_correction_event",
      """
        alter table ballot_version
          add corrected_candidate_id bigint,
          drop constraint ballot_version_event_check,
          add constraint ballot_version_event_check
            check (event in ('draw', 'certification', 'withdrawal', 'correction')),
          add constraint correction_names_its_candidate
            check ((corrected_candidate_id is not null) = (event = 'correction')),
          add foreign key (corrected_candidate_id, last_correction)
            references correction (candidate_id, number)
        """,
    ),
    // This works each later version out again. A version never changes, so it's only checked as
    // it's added, and a long history doesn't slow a write. It replaces a rule that had no case for
    // a correction.
    db_rules.on_insert(
      "version_follows_the_one_before",
      "ballot_version",
      """
        new.version = 1 or exists (select 1 from ballot_version previous
          where previous.contest_id = new.contest_id and previous.version = new.version - 1
            and case new.event
              when 'certification' then
                new.is_certified and not previous.is_certified
                and new.withdrawn_candidate_id is null and new.standing = previous.standing
              when 'withdrawal' then
                new.is_certified = previous.is_certified
                and previous.standing @> to_jsonb(new.withdrawn_candidate_id)
                and new.standing = jsonb_path_query_array(previous.standing, '$[*] ? (@ != $leaver)',
                  jsonb_build_object('leaver', new.withdrawn_candidate_id))
              when 'correction' then
                new.is_certified = previous.is_certified
                and new.withdrawn_candidate_id is null and new.standing = previous.standing
                and new.standing @> to_jsonb(new.corrected_candidate_id)
                and new.last_correction > previous.last_correction
              else false
            end)
        """,
    ),
    db_rules.drop("version_follows_the_last"),
    db.step(
      "add_election_correction_event",
      """
        alter table election_version
          add corrected_candidate_id bigint references candidate,
          drop constraint election_version_event_check,
          add constraint election_version_event_check
            check (event in ('draw', 'certification', 'withdrawal', 'correction')),
          add constraint election_correction_names_its_candidate
            check ((corrected_candidate_id is not null) = (event = 'correction')),
          add unique (election_id, version, corrected_candidate_id);
        alter table ballot_version add foreign key (election_id, election_version, corrected_candidate_id)
          references election_version (election_id, version, corrected_candidate_id)
          deferrable initially deferred
        """,
    ),
    // An election's version is complete as it's added. With version_once_per_election_version, that
    // leaves no room in it for a contest's later version. This doesn't read contest.standing, since
    // an election's filings would then take turns. It replaces a rule that would want every contest
    // in a correction's version.
    db_rules.on_insert(
      "election_version_has_its_contests",
      "election_version",
      """
        (select nullif(count(*), 0) from ballot_version
          where election_id = new.election_id and election_version = new.version)
        = case new.event
          when 'withdrawal' then 1
          when 'correction' then (select count(*) from contest
            join ballot_version latest on latest.contest_id = contest.id and latest.version = contest.version
            where contest.election_id = new.election_id and latest.election_id = new.election_id
              and latest.standing @> to_jsonb(new.corrected_candidate_id))
          else (select count(*) from contest where election_id = new.election_id) end
        """,
    ),
    db_rules.drop("election_version_is_complete"),
    // As one of db_rules', this would have all filings take turns. When transactions overlap,
    // `locks.candidate_names_exclusive` keeps it true.
    db.step(
      "correction_is_published",
      """
        create function correction_is_published() returns trigger language plpgsql as $$
          begin
            if exists (select 1 from filing join contest on contest.id = filing.contest_id
              where filing.candidate_id = new.candidate_id and filing.withdrawn_at is null
                and contest.stage in ('drawn', 'certified')
                and not exists (select 1 from ballot_version
                  where contest_id = contest.id and last_correction >= new.number))
            then
              raise check_violation using constraint = 'correction_is_published',
                message = 'a drawn contest has no version with the corrected name';
            end if;
            return null;
          end $$;
        create constraint trigger correction_is_published after insert on correction
          deferrable initially deferred for each row execute function correction_is_published()
        """,
    ),
    // These two replace rules that held while filing was open too.
    db_rules.on_update(
      "closed_contest_keeps_name",
      "contest",
      "new.id = old.id and (new.name = old.name or (old.stage = 'filing' and new.stage = 'filing'))",
    ),
    db_rules.drop("contest_keeps_name"),
    db_rules.on_delete(
      "used_contest_is_never_deleted",
      "contest",
      "old.stage = 'filing' and not exists (select 1 from filing where contest_id = old.id)",
    ),
    db_rules.drop("contest_is_never_deleted"),
    // Earlier corrections have neither. An older build wouldn't fill them in.
    db.step(
      "date_corrections",
      """
        alter table correction add corrected_by text references st_member, add corrected_at timestamptz
        """,
    ).block_rollback(),
    db_rules.on_insert(
      "correction_says_who_and_when",
      "correction",
      "new.corrected_by is not null and new.corrected_at is not null",
    ),
  ]
}
