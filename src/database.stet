// The tables.
import server/db
import server/db_rules
import server/idempotency_sql

pub type Migrations {}

// At startup the server runs any of these that it hasn't run before. To change a table, add a step
// at the end, and never edit one that has run.
pub Migrations is db.Schema {
  steps = [
    // Another app has another id, so neither starts on the other's database.
    db.app_id("0a5b23b829242f37"),
    idempotency_sql.create_table,
    db.step(
      "create_account",
      """
        create table account (
          id bigserial primary key,
          name text not null,
          role text not null check (role in ('employee', 'admin')),
          token_hash bytea unique);
        insert into account (name, role) values ('admin', 'admin')
        """,
    ),
    db.step(
      "create_plan",
      """
        create table plan (
          id bigserial primary key,
          name text not null,
          kind text not null,
          employee_only bigint not null check (employee_only >= 0),
          employee_and_spouse bigint not null check (employee_and_spouse >= 0),
          employee_and_children bigint not null check (employee_and_children >= 0),
          family bigint not null check (family >= 0),
          unique (kind, name));
        create table price_change (
          plan_id bigint not null references plan,
          from_month text not null,
          employee_only bigint not null check (employee_only >= 0),
          employee_and_spouse bigint not null check (employee_and_spouse >= 0),
          employee_and_children bigint not null check (employee_and_children >= 0),
          family bigint not null check (family >= 0),
          primary key (plan_id, from_month))
        """,
    ),
    db.step(
      "create_enrollment_window",
      """
        create table enrollment_window (
          id bigserial primary key,
          opens_on date not null,
          closes_on date not null,
          coverage_starts_on date not null,
          check (opens_on <= closes_on and closes_on < coverage_starts_on),
          constraint windows_apart exclude using gist (daterange(opens_on, closes_on, '[]') with &&));
        create unique index one_window_a_year
          on enrollment_window (extract(year from coverage_starts_on))
        """,
    ),
    db.step(
      "create_member_and_event",
      """
        create table member (
          id bigserial primary key,
          employee_id bigint not null references account,
          relation text not null,
          name text not null,
          born_on date not null,
          person_key text,
          unique (employee_id, id));
        create unique index employed_once on member (person_key) where relation = 'employee';
        create table event (
          id bigserial primary key,
          employee_id bigint not null,
          kind text not null,
          member_id bigint not null,
          occurred_on date not null,
          reported_on date not null,
          status text not null,
          unique (employee_id, id),
          foreign key (employee_id, member_id) references member (employee_id, id))
        """,
    ),
    db.step(
      "index_for_verification",
      """
        create index event_by_status on event (status, id);
        create index member_by_person on member (person_key)
        """,
    ),
    db.step(
      "create_benefit_change",
      """
        alter table plan add unique (id, kind);
        create table benefit_change (
          id bigserial primary key,
          employee_id bigint not null,
          action text not null,
          kind text not null,
          plan_id bigint,
          member_id bigint,
          event_id bigint,
          window_id bigint references enrollment_window,
          made_on date not null,
          starts_on date not null,
          check ((plan_id is not null) = (action = 'choose_plan')),
          check ((member_id is not null) = (action in ('add_member', 'drop_member'))),
          constraint has_grounds check ((event_id is null) <> (window_id is null)),
          foreign key (employee_id) references account,
          foreign key (plan_id, kind) references plan (id, kind),
          foreign key (employee_id, member_id) references member (employee_id, id),
          foreign key (employee_id, event_id) references event (employee_id, id));
        create index change_by_employee on benefit_change (employee_id, id);
        create index change_by_window on benefit_change (window_id)
        """,
    ),
    db.step(
      "create_payroll",
      """
        create table payroll_run (
          month text primary key,
          ran_on date not null,
          deducted_cents bigint not null,
          adjusted_cents bigint not null);
        create table payroll_line (
          employee_id bigint not null references account,
          run text not null references payroll_run,
          month text not null check (month <= run),
          kind text not null,
          type text not null check ((type = 'deduction') = (month = run)),
          cents bigint not null check (cents > 0 or (cents < 0 and type = 'adjustment')),
          primary key (employee_id, month, kind, run));
        create index line_by_run on payroll_line (run, employee_id, month, kind)
        """,
    ),
    db_rules.on_update("payroll_line_is_final", "payroll_line", "false"),
    db_rules.on_delete("payroll_line_is_kept", "payroll_line", "false"),
    db_rules.always(
      "payroll_run_adds_up",
      "payroll_run",
      """
        (select payroll_run.deducted_cents = coalesce(sum(cents) filter (where type = 'deduction'), 0)
            and payroll_run.adjusted_cents = coalesce(sum(cents) filter (where type = 'adjustment'), 0)
          from payroll_line where run = payroll_run.month)
        """,
    ),
    db_rules.on_update("payroll_run_is_final", "payroll_run", "false"),
    db_rules.on_delete("payroll_run_is_kept", "payroll_run", "false"),

    // What an event permits, and for how long, is policy, so that's left to rules/permission.stet.
    db_rules.on_insert(
      "change_fits_its_grounds",
      "benefit_change",
      """
        exists (select from event where event.id = new.event_id
          and status <> 'rejected' and occurred_on = new.starts_on)
        or exists (select from enrollment_window where enrollment_window.id = new.window_id
          and new.made_on between opens_on and closes_on and coverage_starts_on = new.starts_on)
        """,
    ),
    db_rules.on_update("change_is_final", "benefit_change", "false"),
    db_rules.on_delete("change_is_kept", "benefit_change", "false"),
    db_rules.on_update("window_is_final", "enrollment_window", "false"),
    db_rules.on_update(
      "event_changes_only_its_status",
      "event",
      """
        new.kind = old.kind and new.member_id = old.member_id
        and new.occurred_on = old.occurred_on and new.reported_on = old.reported_on
        """,
    ),

    // Someone with no key would never be matched with another family's member.
    db_rules.always(
      "verified_member_has_key",
      "event",
      """
        status <> 'verified' or kind not in ('hire', 'marriage', 'birth', 'adoption')
        or exists (select from member where member.employee_id = event.employee_id
          and member.id = event.member_id and person_key is not null)
        """,
    ),

    // Postgres takes a column with a whole unique index for a key, so changing it conflicts with
    // any transaction that adds a row which refers to that account, as a payroll run does.
    db.step(
      "token_is_not_a_key",
      """
        create unique index account_by_token on account (token_hash) where token_hash is not null;
        alter table account drop constraint account_token_hash_key
        """,
    ),
    db.step(
      "first_admin_has_no_stored_token",
      """
        update account set token_hash = null where id = 1;
        alter table account add constraint token_is_a_setting check (id <> 1 or token_hash is null)
        """,
    ),

    // An older build would start each change on the day that was saved, and count lapsed ones.
    db.step(
      "create_correction",
      """
        create table correction (
          id bigserial primary key,
          employee_id bigint not null,
          event_id bigint,
          member_id bigint,
          field text not null,
          old_value text not null,
          new_value text not null check (new_value <> old_value),
          corrected_on date not null,
          reason text not null,
          admin_id bigint not null references account,
          check ((event_id is not null) = (field = 'occurred_on')),
          check ((member_id is not null) = (field in ('born_on', 'name'))),
          foreign key (employee_id, event_id) references event (employee_id, id),
          foreign key (employee_id, member_id) references member (employee_id, id));
        create index correction_by_employee on correction (employee_id, id)
        """,
    ).block_rollback(),
    db_rules.on_update("correction_is_final", "correction", "false"),
    db_rules.on_delete("correction_is_kept", "correction", "false"),

    // Only the latest entry will do, or one could be used again after it was corrected back.
    db_rules.on_update(
      "new_name_has_entry",
      "member",
      """
        new.name = old.name
        or (select old_value = old.name and new_value = new.name from correction
          where correction.employee_id = new.employee_id and member_id = new.id and field = 'name'
          order by id desc limit 1)
        """,
    ),
    db_rules.on_update(
      "new_birth_date_has_entry",
      "member",
      """
        new.born_on = old.born_on
        or (select old_value = to_char(old.born_on, 'YYYY-MM-DD')
            and new_value = to_char(new.born_on, 'YYYY-MM-DD')
          from correction
          where correction.employee_id = new.employee_id and member_id = new.id and field = 'born_on'
          order by id desc limit 1)
        """,
    ),
    db_rules.on_update(
      "event_sets_only_its_status_or_has_entry",
      "event",
      """
        new.kind = old.kind and new.member_id = old.member_id and new.reported_on = old.reported_on
        and (new.occurred_on = old.occurred_on
          or (select old_value = to_char(old.occurred_on, 'YYYY-MM-DD')
              and new_value = to_char(new.occurred_on, 'YYYY-MM-DD')
            from correction where correction.employee_id = new.employee_id and event_id = new.id
            order by id desc limit 1))
        """,
    ),
    db_rules.drop("event_changes_only_its_status"),
    db_rules.always(
      "person_has_one_birth_date",
      "member",
      """
        not exists (select from member same
          where same.person_key = member.person_key and same.born_on <> member.born_on)
        """,
    ),
  ]
}
