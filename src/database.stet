// The tables, and the rules that the database keeps whichever route writes to it.
import server/db
import server/db_rules
import server/idempotency_sql

pub type Migrations {}

// At startup the server runs any of these that it hasn't run before. To change a table, add a step
// at the end, and never edit one that has run. A `name_key` column holds `names.key` of the name.
pub Migrations is db.Schema {
  steps = [
    // Another app has another id, so neither starts on the other's database.
    db.app_id("c68fb6ee7ee87a00"),
    idempotency_sql.create_table,
    db.step(
      "create_account",
      """
        create table account (
          id bigserial primary key,
          name text not null,
          name_key text not null unique,
          role text not null check (role in ('student', 'supervisor')),
          token_hash bytea unique);
        insert into account (name, name_key, role) values ('admin', 'admin', 'supervisor')
        """,
    ),
    db.step(
      "create_method",
      """
        create table method (
          id bigserial primary key,
          owner_id bigint not null references account,
          name text not null,
          name_key text not null unique,
          unique (id, owner_id));
        create table version (
          id bigserial primary key,
          method_id bigint not null,
          owner_id bigint not null,
          name text not null,
          name_key text not null,
          foreign key (method_id, owner_id) references method (id, owner_id),
          unique (method_id, name_key),
          unique (owner_id, id))
        """,
    ),
    db.step(
      "create_trial",
      """
        create table trial (
          id bigserial primary key,
          version_id bigint not null,
          owner_id bigint not null,
          robot text not null,
          object text not null,
          pose text not null,
          attempt bigint not null check (attempt >= 1),
          success boolean not null,
          logged_at timestamptz not null default now(),
          foreign key (owner_id, version_id) references version (owner_id, id),
          unique (version_id, robot, object, pose, attempt));
        create index trial_by_owner on trial (owner_id, id);
        create index trial_by_setup on trial (robot, object, pose)
        """,
    ),
    db_rules.on_update("trial_is_final", "trial", "false"),
    db_rules.on_delete("trial_is_kept", "trial", "false"),
    db.step(
      "create_voiding",
      """
        create table voiding (
          trial_id bigint primary key references trial,
          voided_by bigint not null references account,
          voided_at timestamptz not null default now(),
          void_reason text not null)
        """,
    ),
    db_rules.on_insert(
      "voided_by_supervisor",
      "voiding",
      "exists (select 1 from account where id = new.voided_by and role = 'supervisor')",
    ),
    db_rules.on_update("voiding_is_final", "voiding", "false"),
    db_rules.on_delete("voiding_is_kept", "voiding", "false"),
    db.step(
      "create_suite",
      """
        create table suite (
          id bigserial primary key,
          name text not null,
          name_key text not null unique,
          quota bigint not null check (quota >= 1),
          min_shared_per_family bigint not null check (min_shared_per_family >= 1));
        create table suite_setup (
          suite_id bigint not null references suite,
          position bigint not null,
          family text not null,
          robot text not null,
          object text not null,
          pose text not null,
          primary key (suite_id, position),
          unique (suite_id, robot, object, pose))
        """,
    ),
    db_rules.on_update(
      "only_token_changes",
      "account",
      "new.id = old.id and new.name = old.name and new.name_key = old.name_key and new.role = old.role",
    ),
    db_rules.on_delete("account_is_kept", "account", "false"),
    db_rules.on_update("method_is_final", "method", "false"),
    db_rules.on_delete("method_is_kept", "method", "false"),
    db_rules.on_update("version_is_final", "version", "false"),
    db_rules.on_delete("version_is_kept", "version", "false"),
    db_rules.on_update("suite_is_final", "suite", "false"),
    db_rules.on_update("suite_setup_is_final", "suite_setup", "false"),
    db_rules.on_delete("suite_setup_is_kept", "suite_setup", "false"),
    db.step(
      "create_contest",
      """
        create table contest (
          id bigserial primary key,
          name text not null,
          name_key text not null unique,
          suite_id bigint not null references suite,
          status text not null default 'open' check (status in ('open', 'closed')))
        """,
    ),
    db_rules.on_update(
      "contest_only_closes",
      "contest",
      """
        old.status = 'open' and new.status = 'closed' and new.id = old.id
          and new.name = old.name and new.name_key = old.name_key and new.suite_id = old.suite_id
        """,
    ),
    db_rules.on_delete("contest_is_kept", "contest", "false"),
    db.step(
      "create_entry",
      """
        create table entry (
          contest_id bigint not null references contest,
          version_id bigint not null,
          owner_id bigint not null,
          primary key (contest_id, version_id),
          unique (contest_id, owner_id),
          foreign key (owner_id, version_id) references version (owner_id, id))
        """,
    ),
    db_rules.on_update("entry_is_final", "entry", "false"),
    db_rules.on_delete("entry_is_kept", "entry", "false"),
    // An older build would count a contest's trials in the suites, and so give their outcomes away.
    db.step(
      "add_trial_contest",
      """
        alter table trial
          add column contest_id bigint,
          add foreign key (contest_id, version_id) references entry,
          drop constraint trial_version_id_robot_object_pose_attempt_key;
        create unique index trial_version_id_robot_object_pose_attempt_key
          on trial (version_id, robot, object, pose, attempt) where contest_id is null;
        create unique index trial_in_contest
          on trial (contest_id, version_id, robot, object, pose, attempt) where contest_id is not null;
        create index trial_by_version on trial (version_id, id)
        """,
    ).block_rollback(),
    // Serializable isn't enough here: a write that had seen the contest open could still commit
    // after the closing was answered. So it locks the contest's row, and either the closing waits
    // for it, or it runs again and finds the contest closed. A db_rule would slow the ordinary
    // trials too.
    db.step(
      "contest_is_open",
      """
        create function hold_contest_open() returns trigger language plpgsql as $$
          declare held bigint;
          begin
            if tg_table_name = 'voiding' then
              held := (select contest_id from trial where id = new.trial_id);
            else
              held := new.contest_id;
            end if;
            if held is null then return null; end if;

            perform 1 from contest where id = held and status = 'open' for no key update;
            if not found then raise check_violation using constraint = 'contest_is_open'; end if;
            return null;
          end $$;
        create trigger contest_is_open after insert on entry
          for each row execute function hold_contest_open();
        create trigger contest_is_open after insert on trial
          for each row when (new.contest_id is not null) execute function hold_contest_open();
        create trigger contest_is_open after insert on voiding
          for each row execute function hold_contest_open()
        """,
    ),
    db.step(
      "index_suite_setup_by_setup",
      "create index concurrently if not exists suite_setup_by_setup on suite_setup (robot, object, pose)",
    ),
  ]
}
