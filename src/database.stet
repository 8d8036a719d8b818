// The tables, and the rules that the database itself keeps. The steps below are a history, in which
// some rules are later replaced, so this says which hold today.
//
// An honest request can break these, and gets its 409 from here. Its handler has no check for them.
//   paid_line_is_final_v2          refuses to dispute or withdraw a line that has paid minutes
//   award_covers_what_is_paid_v2   refuses to shorten or lower an award past what's been paid
//   span's key to approval         refuses to remove an award, or a provider, that has paid care
//
// No request should break the rest. They catch a slip in this program, or in another that writes.
//   award           one_award_a_day
//   line            confirmed_line_gains_no_minute, every_minute_was_confirmed,
//                   submitted_times_are_kept, reversed_line_is_final
//   span            no_minute_twice, span_is_confirmed_and_approved, week_is_within_award,
//                   absences_are_within_award, span_is_in_a_paid_day, span_is_final,
//                   span_is_kept_unless_reversed
//   paid_day        paid_day_matches_its_spans_v2, paid_day_has_the_listed_price_v2,
//                   paid_day_is_final
//   payment         payment_adds_up, contribution_is_deducted_once_v2,
//                   payment_recovers_what_is_owed, payment_is_final
//   adjustment      adjustment_leaves_the_listed_price, share_is_within_earnings,
//                   contribution_is_still_borne_once, adjustment_is_final, adjustment_is_kept
//   reversed_span   reversed_span_is_in_its_adjustment, reversed_span_is_final,
//                   reversed_span_is_kept
//   repayment       repayment_was_owed, repayment_is_final, repayment_is_kept
//
// Each table's own keys and checks all still hold.
import server/db
import server/db_rules
import server/idempotency_sql
import server/jobs_sql

pub type Migrations {}

// At startup the server runs any of these that it hasn't run before. To change a table, add a step
// at the end, and never edit one that has run.
pub Migrations is db.Schema {
  steps = [
    db.app_id("e9dd7c351d786662"),
    idempotency_sql.create_table,
    db.step(
      "create_account",
      """
        create table account (
          id bigserial primary key,
          name text not null,
          role text not null,
          provider_kind text,
          token_hash bytea unique,
          check ((role = 'provider') = (provider_kind is not null)));
        insert into account (name, role) values ('admin', 'admin')
        """,
    ),
    db.step(
      "create_office_rules",
      "create table office_rules (from_month date primary key, rules jsonb not null)",
    ),
    db.step(
      "create_family",
      """
        create table family (
          id bigserial primary key,
          name text not null,
          contribution numeric(16, 2) not null check (contribution >= 0));
        create table guardian (
          family_id bigint not null references family,
          parent_id bigint not null references account,
          primary key (family_id, parent_id));
        create index guardian_by_parent on guardian (parent_id);
        create table child (
          id bigserial primary key,
          family_id bigint not null references family,
          name text not null);
        create index child_by_family on child (family_id)
        """,
    ),
    // Comparing the child's id as a range of one lets the constraint work without an extension.
    db.step(
      "create_award",
      """
        create table award (
          id bigserial primary key,
          child_id bigint not null references child,
          first_day date not null,
          last_day date not null check (first_day <= last_day),
          weekly_hours numeric(5, 2) not null,
          paid_absences integer not null,
          constraint one_award_a_day exclude using gist (
            int8range(child_id, child_id, '[]') with &&,
            daterange(first_day, last_day, '[]') with &&));
        create index award_by_child on award (child_id, first_day);
        create table approval (
          award_id bigint not null references award on delete cascade,
          provider_id bigint not null references account,
          primary key (award_id, provider_id));
        create index approval_by_provider on approval (provider_id)
        """,
    ),
    db.step(
      "create_line",
      """
        create table line (
          id bigserial primary key,
          child_id bigint not null references child,
          provider_id bigint not null references account,
          date date not null,
          start_minute integer not null,
          end_minute integer not null,
          kind text not null,
          status text not null default 'unconfirmed',
          submitted_at timestamptz not null default now(),
          check (0 <= start_minute and start_minute < end_minute and end_minute <= 1440));
        create index line_by_child on line (child_id, date);
        create index line_by_provider on line (provider_id, date, id);
        create index line_by_date on line (date, id)
        """,
    ),
    db.step(
      "add_line_status_by",
      """
        alter table line
          add column status_by bigint references account,
          add column status_at timestamptz
        """,
    ),
    db.step(
      "create_payment",
      """
        create table payment (
          id bigserial primary key,
          family_id bigint not null references family,
          month date not null,
          provider_id bigint not null references account,
          gross numeric(16, 2) not null,
          contribution numeric(16, 2) not null check (contribution between 0 and gross),
          paid_at timestamptz not null default now());
        create index payment_by_family on payment (family_id, month);
        create index payment_by_provider on payment (provider_id, month, id);
        create index payment_by_month on payment (month, id);
        create table paid_day (
          payment_id bigint not null references payment,
          child_id bigint not null references child,
          date date not null,
          minutes integer not null,
          kind text not null,
          amount numeric(16, 2) not null check (amount >= 0),
          primary key (payment_id, child_id, date));
        create table span (
          line_id bigint not null references line,
          payment_id bigint not null references payment,
          child_id bigint not null references child,
          award_id bigint not null,
          provider_id bigint not null,
          date date not null,
          start_minute integer not null,
          end_minute integer not null check (start_minute < end_minute),
          kind text not null,
          primary key (line_id, start_minute),
          foreign key (award_id, provider_id) references approval);
        create index span_by_child on span (child_id, date);
        create index span_by_award on span (award_id, provider_id)
        """,
    ),
    db.step(
      "create_contribution_change",
      """
        create table contribution_change (
          family_id bigint not null references family,
          from_month date not null,
          amount numeric(16, 2) not null check (amount >= 0),
          primary key (family_id, from_month))
        """,
    ),

    // No longer in force. paid_line_is_final_v2 replaces it.
    db_rules.on_update(
      "paid_line_is_final",
      "line",
      "new.status = old.status or not exists (select 1 from span where span.line_id = new.id)",
      message: "A line that has been paid can't be disputed or withdrawn.",
    ),

    // No longer in force. award_covers_what_is_paid_v2 replaces it.
    db_rules.on_update(
      "award_covers_what_is_paid",
      "award",
      """
        not exists (
          select 1 from span where span.award_id = new.id and (
            span.date not between new.first_day and new.last_day
            or new.weekly_hours < old.weekly_hours or new.paid_absences < old.paid_absences))
        """,
      message: "An award has to cover what it has paid. To lower it, end it and add another.",
    ),

    // The settlement is proved to keep these four rules about spans. They catch a slip in what it's
    // given, or in how its answer is saved.
    db.step(
      "pay_no_minute_twice",
      """
        alter table span add constraint no_minute_twice exclude using gist (
          int8range(child_id, child_id, '[]') with &&,
          daterange(date, date, '[]') with &&,
          int4range(start_minute, end_minute) with &&)
        """,
    ),
    db_rules.on_insert(
      "span_is_confirmed_and_approved",
      "span",
      """
        exists (
          select 1 from line where line.id = new.line_id and line.status = 'confirmed'
            and line.child_id = new.child_id and line.provider_id = new.provider_id
            and line.date = new.date and line.kind = new.kind
            and line.start_minute <= new.start_minute and new.end_minute <= line.end_minute)
        and exists (
          select 1 from award where award.id = new.award_id and award.child_id = new.child_id
            and new.date between award.first_day and award.last_day)
        """,
    ),
    db_rules.on_insert(
      "week_is_within_award",
      "span",
      """
        (select sum(span.end_minute - span.start_minute) <= max(award.weekly_hours) * 60
          from span join award on award.id = span.award_id
          where span.child_id = new.child_id
            and span.date between new.date - extract(isodow from new.date)::int + 1
              and new.date - extract(isodow from new.date)::int + 7)
        """,
    ),
    db_rules.on_insert(
      "absences_are_within_award",
      "span",
      """
        new.kind <> 'absent' or (
          select count(distinct span.date) <= max(award.paid_absences)
          from span join award on award.id = span.award_id
          where span.child_id = new.child_id and span.kind = 'absent'
            and extract(year from span.date) = extract(year from new.date))
        """,
    ),

    // No longer in force. contribution_is_deducted_once_v2 replaces it.
    db_rules.on_insert(
      "contribution_is_deducted_once",
      "payment",
      """
        (select sum(payment.contribution) = least(sum(payment.gross), coalesce(
            (select amount from contribution_change
              where family_id = new.family_id and from_month <= new.month
              order by from_month desc limit 1),
            (select family.contribution from family where family.id = new.family_id)))
          from payment where payment.family_id = new.family_id and payment.month = new.month)
        """,
    ),

    // A payment is the sum of its days, and neither it nor its spans can be edited.
    db_rules.always(
      "payment_adds_up",
      "payment",
      "gross = (select coalesce(sum(amount), 0) from paid_day where payment_id = payment.id)",
    ),
    db_rules.on_update("payment_is_final", "payment", "false"),
    db_rules.on_update("span_is_final", "span", "false"),

    // No longer in force. span_is_kept_unless_reversed replaces it.
    db_rules.on_delete("span_is_kept", "span", "false"),

    // Why the rest of a line wasn't paid, when its month was last paid.
    db.step("add_line_hold", "alter table line add column hold text"),
    jobs_sql.create_calls_table,
    db.step(
      "create_run",
      """
        create table run (
          id bigserial primary key,
          month date not null,
          started_at timestamptz not null default now());
        create table run_family (
          id bigserial primary key,
          run_id bigint not null references run,
          family_id bigint not null references family,
          due_at timestamptz,
          unique (run_id, family_id));
        create index run_family_due on run_family (due_at, id) where due_at is not null
        """,
    ),

    // This key and the rules about paid days tie the money to the minutes.
    db.step(
      "tie_span_to_paid_day",
      """
        alter table span add constraint span_is_in_a_paid_day
          foreign key (payment_id, child_id, date) references paid_day;
        create index paid_day_by_child on paid_day (child_id, date)
        """,
    ),

    // No longer in force. paid_day_matches_its_spans_v2 replaces it.
    db_rules.always(
      "paid_day_matches_its_spans",
      "paid_day",
      """
        (select
            sum(span.end_minute - span.start_minute)
              filter (where span.provider_id = payment.provider_id) = paid_day.minutes
            and bool_and(span.provider_id = payment.provider_id)
              filter (where span.payment_id = payment.id)
          from payment, span
          where payment.id = paid_day.payment_id and span.payment_id <= payment.id
            and span.child_id = paid_day.child_id and span.date = paid_day.date)
        """,
    ),

    // No longer in force. paid_day_has_the_listed_price_v2 replaces it.
    db_rules.on_insert(
      "paid_day_has_the_listed_price",
      "paid_day",
      """
        exists (
          select 1 from payment, (
            select rules from office_rules where from_month <= new.date order by from_month desc limit 1
          ) office
          where payment.id = new.payment_id
            and payment.family_id = (select family_id from child where child.id = new.child_id)
            and payment.month = new.date - extract(day from new.date)::int + 1
            and new.kind = case
              when new.minutes < (office.rules ->> 'full_day_minutes')::int then 'part' else 'full' end
            and (office.rules
                -> (select provider_kind from account where account.id = payment.provider_id)
                ->> (new.kind || '_day'))::numeric = (
              select sum(paid_day.amount) from paid_day
              where paid_day.child_id = new.child_id and paid_day.date = new.date
                and payment.provider_id = (
                  select other.provider_id from payment other where other.id = paid_day.payment_id)))
        """,
    ),

    // What's paid later for the same date is a new day, in a new payment.
    db_rules.on_update("paid_day_is_final", "paid_day", "false"),

    // A reversal moves its lines' spans to reversed_span, so the rules about spans count only
    // unreversed care. `last_payment_id` is the last payment that could have counted the span. An
    // older build can't read a reversed line, and would recover nothing.
    db.step(
      "create_adjustment",
      """
        create table adjustment (
          id bigserial primary key,
          family_id bigint not null references family,
          month date not null,
          provider_id bigint not null references account,
          gross numeric(16, 2) not null check (gross <= 0),
          contribution numeric(16, 2) not null check (contribution >= gross),
          line_ids bigint[],
          reason text,
          made_by bigint not null references account,
          made_at timestamptz not null default now(),
          check ((line_ids is null) = (reason is null)));
        create index adjustment_by_family on adjustment (family_id, month);
        create index adjustment_by_provider on adjustment (provider_id, month, id);
        create index adjustment_by_month on adjustment (month, id);
        create table reversed_span (
          like span,
          adjustment_id bigint not null references adjustment,
          last_payment_id bigint not null references payment,
          primary key (line_id, start_minute),
          foreign key (line_id) references line,
          foreign key (payment_id, child_id, date) references paid_day);
        create index reversed_span_by_child on reversed_span (child_id, date)
        """,
    ).block_rollback(),
    db_rules.on_update("adjustment_is_final", "adjustment", "false"),
    db_rules.on_delete("adjustment_is_kept", "adjustment", "false"),
    db_rules.on_update("reversed_span_is_final", "reversed_span", "false"),
    db_rules.on_delete("reversed_span_is_kept", "reversed_span", "false"),
    db_rules.on_update("reversed_line_is_final", "line", "old.status <> 'reversed'"),
    db_rules.on_insert(
      "reversed_span_is_in_its_adjustment",
      "reversed_span",
      """
        exists (
          select 1 from adjustment where adjustment.id = new.adjustment_id
            and new.line_id = any(adjustment.line_ids) and adjustment.provider_id = new.provider_id
            and adjustment.family_id = (select family_id from child where child.id = new.child_id)
            and adjustment.month = new.date - extract(day from new.date)::int + 1)
        """,
    ),

    // A rule that read the line too would slow every sheet and confirmation.
    db_rules.on_delete(
      "span_is_kept_unless_reversed",
      "span",
      """
        exists (
          select 1 from reversed_span
          where reversed_span.line_id = old.line_id and reversed_span.start_minute = old.start_minute)
        """,
    ),
    db_rules.drop("span_is_kept"),

    // With their payments, it comes to the listed price of the provider's care that's still paid.
    db_rules.on_insert(
      "adjustment_leaves_the_listed_price",
      "adjustment",
      """
        (select sum(gross) from payment
          where family_id = new.family_id and month = new.month and provider_id = new.provider_id)
        + (select sum(gross) from adjustment
          where family_id = new.family_id and month = new.month and provider_id = new.provider_id)
        = (select coalesce(sum((office.rules
              -> (select provider_kind from account where account.id = new.provider_id)
              ->> case when kept.minutes < (office.rules ->> 'full_day_minutes')::int
                then 'part_day' else 'full_day' end)::numeric), 0)
          from (
            select rules from office_rules where from_month <= new.month order by from_month desc limit 1
          ) office, (
            select sum(span.end_minute - span.start_minute) as minutes
            from span join child on child.id = span.child_id
            where child.family_id = new.family_id and span.provider_id = new.provider_id
              and span.date >= new.month and span.date < new.month + interval '1 month'
            group by span.child_id, span.date
          ) kept)
        """,
    ),
    db_rules.on_insert(
      "share_is_within_earnings",
      "adjustment",
      """
        (select sum(entry.contribution) between 0 and sum(entry.gross) from (
          select gross, contribution from payment
          where family_id = new.family_id and month = new.month and provider_id = new.provider_id
          union all
          select gross, contribution from adjustment
          where family_id = new.family_id and month = new.month and provider_id = new.provider_id
        ) entry)
        """,
    ),
    db_rules.on_insert(
      "contribution_is_still_borne_once",
      "adjustment",
      contribution_is_borne_once,
    ),

    // This and the next two rules replace earlier ones, to allow for reversals.
    db_rules.on_insert("contribution_is_deducted_once_v2", "payment", contribution_is_borne_once),
    db_rules.drop("contribution_is_deducted_once"),

    // A day's `minutes` are for its whole date, so they count the spans of earlier payments too.
    db_rules.always(
      "paid_day_matches_its_spans_v2",
      "paid_day",
      """
        (select
            sum(counted.minutes) filter (where counted.provider_id = payment.provider_id)
              = paid_day.minutes
            and bool_and(counted.provider_id = payment.provider_id)
              filter (where counted.payment_id = payment.id)
          from payment, (
            select payment_id, provider_id, end_minute - start_minute as minutes from span
            where span.child_id = paid_day.child_id and span.date = paid_day.date
            union all
            select payment_id, provider_id, end_minute - start_minute from reversed_span
            where reversed_span.child_id = paid_day.child_id and reversed_span.date = paid_day.date
              and reversed_span.last_payment_id >= paid_day.payment_id
          ) counted
          where payment.id = paid_day.payment_id and counted.payment_id <= payment.id)
        """,
    ),
    db_rules.drop("paid_day_matches_its_spans"),

    // A day earns its date's price, less the price of the minutes that were paid before it. It has
    // to be in a payment for its own family and month, or it would bear the wrong contribution.
    db_rules.on_insert(
      "paid_day_has_the_listed_price_v2",
      "paid_day",
      """
        exists (
          select 1 from payment join account on account.id = payment.provider_id, (
            select rules from office_rules where from_month <= new.date order by from_month desc limit 1
          ) office
          where payment.id = new.payment_id
            and payment.family_id = (select family_id from child where child.id = new.child_id)
            and payment.month = new.date - extract(day from new.date)::int + 1
            and new.kind = case
              when new.minutes < (office.rules ->> 'full_day_minutes')::int then 'part' else 'full' end
            and (office.rules -> account.provider_kind ->> (new.kind || '_day'))::numeric - new.amount = (
              select case when count(*) = 0 then 0 else (office.rules -> account.provider_kind ->> case
                when sum(span.end_minute - span.start_minute) < (office.rules ->> 'full_day_minutes')::int
                then 'part_day' else 'full_day' end)::numeric end
              from span
              where span.child_id = new.child_id and span.date = new.date
                and span.provider_id = payment.provider_id and span.payment_id < payment.id))
        """,
    ),
    db_rules.drop("paid_day_has_the_listed_price"),
    db.step(
      "add_payment_recovered",
      """
        alter table payment add column recovered numeric(16, 2) not null default 0
          check (recovered between 0 and gross - contribution);
        create index payment_that_recovered on payment (provider_id) where recovered > 0
        """,
    ),
    db.step(
      "create_repayment",
      """
        create table repayment (
          id bigserial primary key,
          provider_id bigint not null references account,
          amount numeric(16, 2) not null check (amount > 0),
          made_by bigint not null references account,
          made_at timestamptz not null default now());
        create index repayment_by_provider on repayment (provider_id)
        """,
    ),
    db_rules.on_update("repayment_is_final", "repayment", "false"),
    db_rules.on_delete("repayment_is_kept", "repayment", "false"),
    db_rules.on_insert(
      "repayment_was_owed",
      "repayment",
      """
        (select sum(contribution - gross) from adjustment where provider_id = new.provider_id)
        >= (select coalesce(sum(recovered), 0) from payment
            where provider_id = new.provider_id and recovered > 0)
          + (select sum(amount) from repayment where provider_id = new.provider_id)
        """,
    ),
    db_rules.on_insert(
      "payment_recovers_what_is_owed",
      "payment",
      """
        new.recovered = least(new.gross - new.contribution,
          (select coalesce(sum(contribution - gross), 0) from adjustment
            where provider_id = new.provider_id)
          - (select coalesce(sum(recovered), 0) from payment
            where provider_id = new.provider_id and recovered > 0 and id <> new.id)
          - (select coalesce(sum(amount), 0) from repayment where provider_id = new.provider_id))
        """,
    ),

    // These are null until a line is first corrected.
    db.step(
      "add_line_submitted_times",
      """
        alter table line
          add column submitted_start_minute integer,
          add column submitted_end_minute integer,
          add check ((submitted_start_minute is null) = (submitted_end_minute is null))
        """,
    ),
    db_rules.on_update(
      "submitted_times_are_kept",
      "line",
      """
        coalesce(new.submitted_start_minute, new.start_minute)
          = coalesce(old.submitted_start_minute, old.start_minute)
        and coalesce(new.submitted_end_minute, new.end_minute)
          = coalesce(old.submitted_end_minute, old.end_minute)
        """,
    ),

    // This covers the times too, since a second rule that read the spans would slow confirmations.
    // A correction is refused before it gets here, so the message needn't mention one.
    db_rules.on_update(
      "paid_line_is_final_v2",
      "line",
      """
        (new.status = old.status
          and new.start_minute = old.start_minute and new.end_minute = old.end_minute)
        or not exists (select 1 from span where span.line_id = new.id)
        """,
      message: "A line that has been paid can't be disputed or withdrawn.",
    ),
    db_rules.drop("paid_line_is_final"),

    // The times that a parent last confirmed or disputed. One who answered before this step saw the
    // submitted times. An older build wouldn't record them.
    //
    // Only this constraint reads them. It catches what the next rule can't, which is a line that
    // grew while it wasn't confirmed, and is then marked confirmed with no new answer recorded.
    db.step(
      "add_line_reviewed_times",
      """
        alter table line
          add column reviewed_start_minute integer,
          add column reviewed_end_minute integer,
          add constraint every_minute_was_confirmed check (status <> 'confirmed' or (
            start_minute >= coalesce(reviewed_start_minute, submitted_start_minute, start_minute)
            and end_minute <= coalesce(reviewed_end_minute, submitted_end_minute, end_minute)))
        """,
    ).block_rollback(),

    // This looks at one update. Unlike the constraint, it refuses a minute that the parent once
    // confirmed and a correction then took away.
    db_rules.on_update(
      "confirmed_line_gains_no_minute",
      "line",
      """
        new.status <> 'confirmed'
        or (new.start_minute >= old.start_minute and new.end_minute <= old.end_minute)
        """,
    ),

    // A figure that's lowered has to cover each week, or year, in which the award has paid. That
    // counts what the child's other awards paid there too.
    db_rules.on_update(
      "award_covers_what_is_paid_v2",
      "award",
      """
        not exists (
          select 1 from span where span.child_id = new.child_id and span.award_id = new.id
            and span.date not between new.first_day and new.last_day)
        and (new.weekly_hours >= old.weekly_hours or not exists (
          select 1 from span where span.child_id = new.child_id
          group by span.date - extract(isodow from span.date)::int
          having bool_or(span.award_id = new.id)
            and sum(span.end_minute - span.start_minute) > new.weekly_hours * 60))
        and (new.paid_absences >= old.paid_absences or not exists (
          select 1 from span where span.child_id = new.child_id and span.kind = 'absent'
          group by extract(year from span.date)
          having bool_or(span.award_id = new.id) and count(distinct span.date) > new.paid_absences))
        """,
      message: "An award has to cover its paid dates, and all that's paid in their weeks and years.",
    ),
    db_rules.drop("award_covers_what_is_paid"),
  ]
}

// Migrations use this, so it can't be edited either.
const contribution_is_borne_once: Literal = """
  (select sum(entry.contribution) = least(sum(entry.gross), coalesce(
      (select amount from contribution_change
        where family_id = new.family_id and from_month <= new.month
        order by from_month desc limit 1),
      (select family.contribution from family where family.id = new.family_id)))
    from (
      select gross, contribution from payment where family_id = new.family_id and month = new.month
      union all
      select gross, contribution from adjustment where family_id = new.family_id and month = new.month
    ) entry)
  """
