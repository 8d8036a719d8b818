// The tables, and the rules that the database itself keeps.
import server/db
import server/db_rules
import server/idempotency_sql

pub type Migrations {}

// At startup the server runs any of these that it hasn't run before. To change a table, add a step
// at the end, and never edit one that has run.
pub Migrations is db.Schema {
  steps = [
    db.app_id("e9dd7c351d786662"),
    idempotency_sql.create_table,
    db.step(
      "create_account",
      """
        create table account (
          id bigserial primary key,
          name text not null,
          role text not null,
          provider_kind text,
          token_hash bytea unique,
          check ((role = 'provider') = (provider_kind is not null)));
        insert into account (name, role) values ('admin', 'admin')
        """,
    ),
    db.step(
      "create_office_rules",
      "create table office_rules (from_month date primary key, rules jsonb not null)",
    ),
    db.step(
      "create_family",
      """
        create table family (
          id bigserial primary key,
          name text not null,
          contribution numeric(16, 2) not null check (contribution >= 0));
        create table guardian (
          family_id bigint not null references family,
          parent_id bigint not null references account,
          primary key (family_id, parent_id));
        create index guardian_by_parent on guardian (parent_id);
        create table child (
          id bigserial primary key,
          family_id bigint not null references family,
          name text not null);
        create index child_by_family on child (family_id)
        """,
    ),
    // Comparing the child's id as a range of one lets the constraint work without an extension.
    db.step(
      "create_award",
      """
        create table award (
          id bigserial primary key,
          child_id bigint not null references child,
          first_day date not null,
          last_day date not null check (first_day <= last_day),
          weekly_hours numeric(5, 2) not null,
          paid_absences integer not null,
          constraint one_award_a_day exclude using gist (
            int8range(child_id, child_id, '[]') with &&,
            daterange(first_day, last_day, '[]') with &&));
        create index award_by_child on award (child_id, first_day);
        create table approval (
          award_id bigint not null references award on delete cascade,
          provider_id bigint not null references account,
          primary key (award_id, provider_id));
        create index approval_by_provider on approval (provider_id)
        """,
    ),
    db.step(
      "create_line",
      """
        create table line (
          id bigserial primary key,
          child_id bigint not null references child,
          provider_id bigint not null references account,
          date date not null,
          start_minute integer not null,
          end_minute integer not null,
          kind text not null,
          status text not null default 'unconfirmed',
          submitted_at timestamptz not null default now(),
          check (0 <= start_minute and start_minute < end_minute and end_minute <= 1440));
        create index line_by_child on line (child_id, date);
        create index line_by_provider on line (provider_id, date, id);
        create index line_by_date on line (date, id)
        """,
    ),
    db.step(
      "add_line_status_by",
      """
        alter table line
          add column status_by bigint references account,
          add column status_at timestamptz
        """,
    ),
    db.step(
      "create_payment",
      """
        create table payment (
          id bigserial primary key,
          family_id bigint not null references family,
          month date not null,
          provider_id bigint not null references account,
          gross numeric(16, 2) not null,
          contribution numeric(16, 2) not null check (contribution between 0 and gross),
          paid_at timestamptz not null default now());
        create index payment_by_family on payment (family_id, month);
        create index payment_by_provider on payment (provider_id, month, id);
        create index payment_by_month on payment (month, id);
        create table paid_day (
          payment_id bigint not null references payment,
          child_id bigint not null references child,
          date date not null,
          minutes integer not null,
          kind text not null,
          amount numeric(16, 2) not null check (amount >= 0),
          primary key (payment_id, child_id, date));
        create table span (
          line_id bigint not null references line,
          payment_id bigint not null references payment,
          child_id bigint not null references child,
          award_id bigint not null,
          provider_id bigint not null,
          date date not null,
          start_minute integer not null,
          end_minute integer not null check (start_minute < end_minute),
          kind text not null,
          primary key (line_id, start_minute),
          foreign key (award_id, provider_id) references approval);
        create index span_by_child on span (child_id, date);
        create index span_by_award on span (award_id, provider_id)
        """,
    ),
    db.step(
      "create_contribution_change",
      """
        create table contribution_change (
          family_id bigint not null references family,
          from_month date not null,
          amount numeric(16, 2) not null check (amount >= 0),
          primary key (family_id, from_month))
        """,
    ),
    db_rules.on_update(
      "paid_line_is_final",
      "line",
      "new.status = old.status or not exists (select 1 from span where span.line_id = new.id)",
      message: "A line that has been paid can't be disputed or withdrawn.",
    ),
    db_rules.on_update(
      "award_covers_what_is_paid",
      "award",
      """
        not exists (
          select 1 from span where span.award_id = new.id and (
            span.date not between new.first_day and new.last_day
            or new.weekly_hours < old.weekly_hours or new.paid_absences < old.paid_absences))
        """,
      message: "An award has to cover what it has paid. To lower it, end it and add another.",
    ),
  ]
}
