// What the database refuses, whichever route or program tries it.
import keys { KeyChecks }
import sql
import server/scenarios
import server/test_db
import ./main
import ./scenes { AwardBody, SharedChild, add_shared_child, admin, usual_rules, with_rules }

with scenarios, Keys, KeyChecks = scenes.test_keys()

// Line 1 is paid, and uses up its week's hours. Lines 2 and 3 use up the year's absences.
fn with_paid_month(scene: fn(SharedChild)) {
  with_rules(() => {
    lee = add_shared_child("lee", contribution: 10, weekly_hours: 4)
    lee.attend(lee.center, [
      "2027-02-01 08:00-12:00",
      "2027-02-08 08:00-09:00 absent",
      "2027-02-09 08:00-09:00 absent",
    ])

    expect lee.pay("2027-02").json_at("payment_ids") == "[1]"
    scene(lee)
  })
}

test "a paid line can't be disputed or withdrawn" {
  with_paid_month(lee => {
    expect lee.parent.dispute([1]).status() == 409
    expect lee.center.client.delete("/lines/1").status() == 409
    expect lee.parent.confirm([1]).status() == 204
  })
}

test "an award can be raised or ended, but has to go on covering what's been paid" {
  with_paid_month(lee => {
    award = AwardBody { provider_ids: [lee.center.id], weekly_hours: 4 }
    for less in [
      AwardBody { ..award, weekly_hours: 3 },
      AwardBody { ..award, paid_absences: 1 },
      AwardBody { ..award, first_day: "2027-02-02" },
      AwardBody { ..award, last_day: "2027-02-08" },
      AwardBody { ..award, provider_ids: [lee.home.id] },
    ] {
      expect less.replace(lee.award_id).status() == 409
    }

    expect admin().delete("/awards/{lee.award_id}").status() == 409
    ended = AwardBody { ..award, last_day: "2027-02-09", weekly_hours: 5 }
    expect ended.replace(lee.award_id).status() == 204
  })
}

test "the rules of a paid month can't change" {
  with_paid_month(_ => {
    for month in ["2026-01", "2027-02"] {
      expect admin().put("/rules/{month}", usual_rules).text_at("code") == "already_paid"
    }

    expect admin().put("/rules/2027-03", usual_rules).status() == 204
  })
}

// Returns the name of the rule that refuses it, or the rule's message if it has one.
fn refusal_of(statement: sql.Statement) -> Text {
  with db.Pool = db.new_pool(), db.Db = test_db.of_scene() {
    db.transaction(tx => tx.execute(statement)) catch e { return rule_in("{e.detail()}") }
  }

  "saved"
}

fn rule_in(failure: Str) -> Text {
  if failure.strip_prefix("it broke the rule ") is some(rule) { return rule }
  (_, constraint) = failure.cut_text("(violates ")
  (constraint else return failure).trim_suffix(")")
}

const line_is_paid: Str = "A line that has been paid can't be disputed or withdrawn."

// A payment for the whole of one line. By default it's a part day at the home provider's rate.
data Forged {
  line_id: Int,
  amount: Int = 20,
  kind: Text = "part",
  extra_minutes: Int = 0,
  family_id: Int = 1,
  month: Text = "2027-02-01",
  contribution: Int = 0,
  recovered: Int = 0,
  payee: Int? = none,
}

fn Forged.refusal(self) -> Text {
  refusal_of("""
    with claimed as (select * from line where id = {@line_id}),
    paid as (
      insert into payment (family_id, month, provider_id, gross, contribution, recovered)
      select {@family_id}, {@month}::text::date, coalesce({@payee}, provider_id), {@amount}::int8,
        {@contribution}::int8, {@recovered}::int8
      from claimed returning id),
    days as (
      insert into paid_day
      select paid.id, child_id, date, end_minute - start_minute + {@extra_minutes}::int8, {@kind}, {@amount}::int8
      from paid, claimed)
    insert into span
    select claimed.id, paid.id, child_id, 1, provider_id, date, start_minute, end_minute, kind
    from paid, claimed
    """)
}

fn refusal_of_paying(line_id: Int) -> Text { Forged { line_id }.refusal() }

test "time that mustn't be paid is refused, even by plain SQL" {
  with_paid_month(lee => {
    lee.attend(lee.home, [
      "2027-02-08 08:59-10:00",
      "2027-02-07 08:00-08:01",
      "2027-02-15 08:00-09:00 absent",
      "2027-02-16 08:00-09:00",
    ])

    _ = lee.home.submit(lee.child_id, ["2027-02-17 08:00-09:00"])
    expect refusal_of_paying(4) == "no_minute_twice"
    expect refusal_of_paying(5) == "week_is_within_award"
    expect refusal_of_paying(6) == "absences_are_within_award"
    expect refusal_of_paying(7) == "saved"
    expect refusal_of_paying(8) == "span_is_confirmed_and_approved"
  })
}

test "a day has to have its spans' minutes, at the listed price, in the right payment" {
  with_paid_month(lee => {
    kim = scenes.add_household("kim")
    lee.attend(lee.home, ["2027-02-16 08:00-09:00"])
    day = Forged { line_id: 4 }
    for wrong in [
      Forged { ..day, extra_minutes: 1 },
      Forged { ..day, amount: 30, payee: lee.center.id },
    ] {
      expect wrong.refusal() == "paid_day_matches_its_spans_v2"
    }

    for wrong in [
      Forged { ..day, amount: 19 },
      Forged { ..day, amount: 30 },
      Forged { ..day, amount: 35, kind: "full" },
      Forged { ..day, family_id: kim.id },
      Forged { ..day, month: "2027-01-01", contribution: 10 },
    ] {
      expect wrong.refusal() == "paid_day_has_the_listed_price_v2"
    }

    expect day.refusal() == "saved"
  })
}

test "a date that has been paid isn't paid afresh for a late line, or added to for nothing" {
  with_paid_month(lee => {
    lee.attend(lee.center, ["2027-02-08 12:00-13:00", "2027-02-16 12:00-13:00"])
    for (line_id, rule) in [(4, "paid_day_matches_its_spans_v2"), (5, "span_is_in_a_paid_day")] {
      expect refusal_of("""
        insert into span select id, 1, child_id, 1, provider_id, date, start_minute, end_minute, kind
        from line where id = {line_id}
        """)
        == rule
    }

    late = Forged { line_id: 4, amount: 0, extra_minutes: 60 }
    expect Forged { ..late, extra_minutes: 0 }.refusal() == "paid_day_matches_its_spans_v2"
    expect Forged { ..late, amount: 30 }.refusal() == "paid_day_has_the_listed_price_v2"
    expect late.refusal() == "saved"
  })
}

test "a paid day can't be changed or removed" {
  with_paid_month(lee => {
    expect refusal_of("update paid_day set kind = 'full'") == "paid_day_is_final"
    expect refusal_of("update paid_day set minutes = minutes") == "paid_day_is_final"
    expect refusal_of("update paid_day set date = date + 14") == "span_is_in_a_paid_day"
    expect refusal_of("delete from paid_day") == "span_is_in_a_paid_day"
    expect refusal_of("insert into paid_day values (1, {lee.child_id}, '2027-02-02', 0, 'part', 0)")
      == "paid_day_matches_its_spans_v2"
  })
}

test "a second contribution is refused, and so is a change to a payment" {
  with_paid_month(lee => {
    expect refusal_of("""
      with again as (
        insert into payment (family_id, month, provider_id, gross, contribution)
        values (1, '2027-02-01', {lee.home.id}, 20, 10) returning id)
      insert into paid_day select id, 1, '2027-02-02', 60, 'part', 20 from again
      """)
      == "contribution_is_deducted_once_v2"

    expect refusal_of("update paid_day set amount = 1") == "payment_adds_up"
    expect refusal_of("update payment set contribution = 0") == "payment_is_final"
    expect refusal_of("update span set end_minute = end_minute - 1") == "span_is_final"
    expect refusal_of("delete from span") == "span_is_kept_unless_reversed"
  })
}

// A reversal of line 1, in `with_paid_month`. By default it's as the server would save it.
data ForgedReversal { gross: Int = -30, contribution: Int = 0, listed_line: Int = 1 }

fn ForgedReversal.refusal(self) -> Text {
  refusal_of("""
    with made as (
      insert into adjustment (family_id, month, provider_id, gross, contribution, line_ids, reason, made_by)
      select 1, '2027-02-01', provider_id, {@gross}::int8, {@contribution}::int8,
        array[{@listed_line}::int8], 'forged', 1
      from line where id = 1 returning id),
    removed as (delete from span where line_id = 1 returning *),
    marked as (update line set status = 'reversed' where id = 1)
    insert into reversed_span select removed.*, made.id, 1 from removed, made
    """)
}

test "a reversal has to take back the listed price, and keep the contribution" {
  with_paid_month(_ => {
    for (wrong, rule) in [
      (ForgedReversal { gross: -29 }, "adjustment_leaves_the_listed_price"),
      (ForgedReversal { gross: -31 }, "adjustment_leaves_the_listed_price"),
      (ForgedReversal { contribution: -1 }, "contribution_is_still_borne_once"),
      (ForgedReversal { contribution: 1 }, "contribution_is_still_borne_once"),
      (ForgedReversal { listed_line: 2 }, "reversed_span_is_in_its_adjustment"),
    ] {
      expect wrong.refusal() == rule
    }

    expect ForgedReversal {}.refusal() == "saved"
  })
}

test "a share can't be moved past a provider's earnings" {
  with_paid_month(lee => {
    lee.attend(lee.home, ["2027-02-16 08:00-09:00"])
    _ = lee.pay("2027-02")
    expect refusal_of("""
      insert into adjustment (family_id, month, provider_id, gross, contribution, made_by)
      values (1, '2027-02-01', {lee.home.id}, 0, 21, 1)
      """)
      == "share_is_within_earnings"
  })
}

test "a reversal can't be changed, removed or only marked" {
  with_paid_month(_ => {
    expect ForgedReversal {}.refusal() == "saved"
    expect refusal_of("update adjustment set reason = 'other'") == "adjustment_is_final"
    expect refusal_of("update reversed_span set kind = kind") == "reversed_span_is_final"
    expect refusal_of("delete from reversed_span") == "reversed_span_is_kept"
    expect refusal_of("with gone as (delete from reversed_span) delete from adjustment")
      == "adjustment_is_kept"
    expect refusal_of("update line set status = 'confirmed' where id = 1")
      == "reversed_line_is_final"
    expect refusal_of("update line set status = 'reversed' where id = 2") == line_is_paid
  })
}

test "a day that's paid after a reversal doesn't count the reversed minutes" {
  with_paid_month(lee => {
    lee.attend(lee.center, ["2027-02-01 12:00-13:00"])
    expect ForgedReversal {}.refusal() == "saved"
    day = Forged { line_id: 4, amount: 30, recovered: 30 }
    expect Forged { ..day, amount: 0, recovered: 0 }.refusal() == "paid_day_has_the_listed_price_v2"
    expect Forged { ..day, extra_minutes: 1 }.refusal() == "paid_day_matches_its_spans_v2"
    expect Forged { ..day, contribution: 1, recovered: 29 }.refusal()
      == "contribution_is_deducted_once_v2"
    expect day.refusal() == "saved"
  })
}

fn refusal_of_repaying(provider_id: Int, amount: Int) -> Text {
  refusal_of("""
    insert into repayment (provider_id, amount, made_by) values ({provider_id}, {amount}::int8, 1)
    """)
}

test "a repayment has to be owed, and is final" {
  with_paid_month(lee => {
    expect ForgedReversal {}.refusal() == "saved"
    expect refusal_of_repaying(lee.home.id, 1) == "repayment_was_owed"
    expect refusal_of_repaying(lee.center.id, 20) == "saved"
    expect refusal_of_repaying(lee.center.id, 11) == "repayment_was_owed"
    expect refusal_of("update repayment set amount = 1") == "repayment_is_final"
    expect refusal_of("delete from repayment") == "repayment_is_kept"
  })
}

test "a payment recovers what's owed, and no more" {
  with_paid_month(lee => {
    lee.attend(lee.center, ["2027-02-16 08:00-09:00", "2027-02-17 08:00-09:00"])
    expect ForgedReversal {}.refusal() == "saved"
    expect refusal_of_repaying(lee.center.id, 10) == "saved"
    day = Forged { line_id: 4, amount: 30 }
    for recovered in [0, 19, 21] {
      expect Forged { ..day, recovered }.refusal() == "payment_recovers_what_is_owed"
    }

    expect Forged { ..day, recovered: 20 }.refusal() == "saved"
    expect Forged { ..day, line_id: 5, recovered: 1 }.refusal() == "payment_recovers_what_is_owed"
    expect refusal_of_repaying(lee.center.id, 1) == "repayment_was_owed"
  })
}

// Sets a line's times, and records the submitted ones as the server does.
fn refusal_of_correcting(line_id: Int, start: Int, end: Int) -> Text {
  refusal_of("""
    update line set start_minute = {start}, end_minute = {end},
      submitted_start_minute = coalesce(submitted_start_minute, start_minute),
      submitted_end_minute = coalesce(submitted_end_minute, end_minute)
    where id = {line_id}
    """)
}

test "a paid line's times can't change, even once it's reversed" {
  with_paid_month(_ => {
    expect refusal_of_correcting(1, 481, 720) == line_is_paid
    expect refusal_of_correcting(1, 480, 719) == line_is_paid
    expect ForgedReversal {}.refusal() == "saved"
    expect refusal_of_correcting(1, 480, 719) == "reversed_line_is_final"
  })
}

test "the times that were first submitted can't be lost" {
  with_paid_month(lee => {
    _ = lee.home.submit(lee.child_id, ["2027-02-16 08:00-09:00"])
    rule = "submitted_times_are_kept"
    expect refusal_of("update line set start_minute = 481 where id = 4") == rule
    expect refusal_of("update line set end_minute = 539 where id = 4") == rule
    expect refusal_of_correcting(4, 481, 539) == "saved"
    expect refusal_of("update line set submitted_start_minute = 481 where id = 4") == rule
    expect refusal_of("update line set submitted_end_minute = 539 where id = 4") == rule
    expect refusal_of("update line set submitted_start_minute = null, submitted_end_minute = null")
      == rule
  })
}

test "a confirmed line can't gain a minute, even one that the parent once confirmed" {
  with_paid_month(lee => {
    _ = lee.home.submit(lee.child_id, ["2027-02-16 08:00-09:00"])
    expect refusal_of_correcting(4, 470, 530) == "saved"
    seen = scenes.SeenLine { id: 4, start: "07:50", end: "08:50" }
    expect lee.parent.confirm_times([seen]).status() == 204
    expect refusal_of_correcting(4, 469, 530) == "every_minute_was_confirmed"
    expect refusal_of_correcting(4, 470, 531) == "every_minute_was_confirmed"
    expect refusal_of_correcting(4, 471, 529) == "saved"
    expect refusal_of_correcting(4, 470, 529) == "confirmed_line_gains_no_minute"
    expect refusal_of_correcting(4, 471, 530) == "confirmed_line_gains_no_minute"
  })
}

test "a line that grew while it was unconfirmed can't just be marked confirmed again" {
  with_paid_month(lee => {
    lee.attend(lee.home, ["2027-02-16 08:00-09:00"])
    expect lee.home.correct([4], end: "10:00").status() == 204
    expect refusal_of("update line set status = 'confirmed' where id = 4")
      == "every_minute_was_confirmed"
  })
}

// The migrations that had landed before reversals, which are all of those before create_adjustment.
// A scene starts with these and some old rows, and the server then runs the rest.
fn steps_before_reversals() -> List<db.Step> { Migrations.steps[..28] }

// A month as the server saved it before there were reversals, with one date paid in two pieces.
const rows_before_reversals: Sql = """
  insert into account (name, role, provider_kind) values ('Acorn', 'provider', 'center');
  insert into office_rules values ('2026-01-01', jsonb_build_object(
    'full_day_minutes', 300, 'division', 'proportional',
    'center', jsonb_build_object('part_day', 30, 'full_day', 50),
    'home', jsonb_build_object('part_day', 20, 'full_day', 35)));
  insert into family (name, contribution) values ('Lee', 13);
  insert into child (family_id, name) values (1, 'Mia');
  insert into award values (default, 1, '2026-01-01', '2026-12-31', 40, 10);
  insert into approval values (1, 2);
  insert into line (child_id, provider_id, date, start_minute, end_minute, kind, status) values
    (1, 2, '2026-11-02', 480, 720, 'attended', 'confirmed'),
    (1, 2, '2026-11-02', 780, 900, 'attended', 'confirmed')
  """

const first_old_payment: Sql = """
  with paid as (insert into payment values (default, 1, '2026-11-01', 2, 30, 13)),
    days as (insert into paid_day values (1, 1, '2026-11-02', 240, 'part', 30))
  insert into span values (1, 1, 1, 1, 2, '2026-11-02', 480, 720, 'attended')
  """

const second_old_payment: Sql = """
  with paid as (insert into payment values (default, 1, '2026-11-01', 2, 20, 0)),
    days as (insert into paid_day values (2, 1, '2026-11-02', 360, 'full', 20))
  insert into span values (2, 2, 1, 1, 2, '2026-11-02', 780, 900, 'attended')
  """

test "payments from before there were reversals recovered nothing, and can be reversed" {
  inserts = [rows_before_reversals, first_old_payment, second_old_payment]
  test_db.run(main.main, steps_before_reversals(), inserts: inserts, () => {
    expect scenes.summary(admin().get("/months/2026-11/payments"), "items", [
      "recovered", "payable",
    ]) == ["0.00 17.00", "0.00 20.00"]
    expect scenes.summary(scenes.reverse_lines([1]), "adjustments", ["gross", "net"])
      == ["-20.00 -20.00"]
  })
}

test "a line that was confirmed before there were corrections was confirmed as it was submitted" {
  inserts = [rows_before_reversals, first_old_payment]
  test_db.run(main.main, steps_before_reversals(), inserts: inserts, () => {
    path = "/months/2026-11/lines"
    expect not admin().get(path).body.contains("submitted_")
    expect scenes.first_admin().correct([1], end: "11:00").text_at("code") == "already_paid"
    for (end, status) in [
      ("15:00", "confirmed"),
      ("14:00", "confirmed"),
      ("14:01", "unconfirmed"),
    ] {
      expect scenes.first_admin().correct([2], end: end).status() == 204
      expect admin().get(path).text_at("items.1.status") == status
    }

    expect admin().get(path).text_at("items.1.submitted_end") == "15:00"
  })
}
