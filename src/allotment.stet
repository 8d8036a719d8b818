// Decides which minutes of one child's care are paid. It sees all of the child's providers at once,
// since they share the award. Money comes later, in settlement.stet.
import json { Json }
import sql { Row }
import time { Date }
import ./calendar { Minute }
import ./care { LineKind, Status }

part allotment_claims, allotment_lemmas

pub type WeeklyMinutes = Int where 0 <= it <= 7 * 1440

pub data Award is Row {
  id: Int,
  first_day: Date,
  last_day: Date,
  weekly_minutes: WeeklyMinutes,
  paid_absences: Int,
  provider_ids: List<Int>,
}

pub data Line is Row {
  id: Int,
  provider_id: Int,
  date: Date,
  start_minute: Minute,
  end_minute: Minute,
  kind: LineKind,
  status: Status,
} where start_minute < end_minute

// Minutes of a line that are paid. A line that the weekly hours cut short is paid from its start,
// and gets a second span if the award is raised.
pub data Span is Row {
  line_id: Int,
  award_id: Int,
  provider_id: Int,
  date: Date,
  start_minute: Minute,
  end_minute: Minute,
  kind: LineKind,
} where start_minute < end_minute

pub fn Span.minutes(self) -> Int { @end_minute - @start_minute }

// Why some or all of a line isn't paid.
pub type Hold =
  | unconfirmed
  | disputed
  | not_approved
  | overlapping
  | no_absences_left
  | over_weekly_hours

pub Hold is Json
pub Hold is Row

pub data Held is Json { line_id: Int, reason: Hold }

// Adds a span to `paid` for each line that can be paid, in the order of `lines`, and returns those
// that aren't paid in full. `paid` has to have all that's been paid in the lines' weeks, and the
// absences of their year. `awards` has to have the awards that paid those too.
pub fn allot(edit paid: List<Span>, awards: [Award], lines: [Line]) -> List<Held> {
  // What was paid stays, and each new span is confirmed, approved and fits its award.
  claim paid.size >= (old paid).size and paid[..(old paid).size] == old paid
  claim every i in (old paid).size..paid.size { is_claimed(paid[i], lines) }
  claim every i in (old paid).size..paid.size { fits_award(paid[..i], paid[i], awards) }

  // No minute is paid twice, and no week or year goes above its awards.
  claim if no_minute_twice(old paid) { no_minute_twice(paid) }
  claim keeps_weekly_hours(old paid, paid, awards)
  claim keeps_absences(old paid, paid, awards)

  // A line is either paid in full or held, for a reason that's still true once all are decided.
  spec is_clear = is_unambiguous(awards, lines)
  claim if is_clear {
    every line in lines { is_accounted_for(line, paid, result) }
  }

  claim if is_clear {
    every hold in result { has_cause(hold, paid, awards, lines) }
  }

  var held = List<Held>()
  for at, line in lines {
    invariant every i in 0..at { is_accounted_for(lines[i], paid, held) }
    invariant if is_clear {
      every hold in held {
        any i in 0..at { is_cause(hold, lines[i], paid, awards, lines) }
      }
    }

    match decide(line, paid, awards, lines) {
      :nothing_owed => {}
      :hold(reason) => held.push(Held { line_id: line.id, reason })
      :pay(span) => {
        proof totals_stay_within(paid, span, awards)
        paid.push(span)
        if span.end_minute < line.end_minute {
          held.push(Held { line_id: line.id, reason: :over_weekly_hours })
        }
      }
    }
  }

  held
}

type Decision = pay(Span) | hold(Hold) | nothing_owed

fn decide(line: Line, paid: [Span], awards: [Award], lines: [Line]) -> Decision {
  claim if result is :pay(span) { is_claimed(span, [line]) and fits_award(paid, span, awards) }
  claim if result is :pay(span) {
    every earlier in paid { not share_a_minute(span, earlier) }
  }

  // Nothing is held back without cause.
  claim match result {
    :pay(span) => span.start_minute == paid_until(line, paid)
      and (span.end_minute == line.end_minute or is_week_full(line, paid + [span], awards))
    :hold(reason) => is_owed(line, paid) and is_true_of(reason, line, paid, awards, lines)
    :nothing_owed =>
      line.status is :withdrawn | :reversed or paid_until(line, paid) >= line.end_minute
  }

  start =
    line.start_minute + paid.sum(span => if span.line_id == line.id { span.minutes() } else { 0 })
  if start >= line.end_minute { return :nothing_owed }

  match line.status {
    :withdrawn | :reversed => return :nothing_owed
    :unconfirmed => return :hold(:unconfirmed)
    :disputed => return :hold(:disputed)
    :confirmed => {}
  }

  award = awards.first_where(each => each.approves(line)) else return :hold(:not_approved)
  if is_contested(line, lines) or is_taken(line, start, paid) { return :hold(:overlapping) }
  if line.kind == :absent and not has_absence_for(line.date, award, paid, awards) {
    return :hold(:no_absences_left)
  }

  left = minutes_left(line.date, award, paid, awards)
  if left <= 0 { return :hold(:over_weekly_hours) }

  span = Span {
    line_id: line.id,
    award_id: award.id,
    provider_id: line.provider_id,
    date: line.date,
    start_minute: start,
    end_minute: min(line.end_minute, start + left),
    kind: line.kind,
  }

  proof hours_are_used(paid, span, award, awards)
  :pay(span)
}

fn Award.approves(self, line: Line) -> Bool {
  @first_day <= line.date <= @last_day and @provider_ids.has(line.provider_id)
}

// Only a confirmed line counts, or any provider could hold up another's pay by claiming the time.
fn is_contested(line: Line, lines: [Line]) -> Bool {
  lines.any(
    other => other.date == line.date
      and other.id != line.id
      and other.status == :confirmed
      and other.start_minute < line.end_minute
      and line.start_minute < other.end_minute
  )
}

fn is_taken(line: Line, start: Int, paid: [Span]) -> Bool {
  paid.any(
    span => span.date == line.date
      and span.start_minute < line.end_minute
      and start < span.end_minute
  )
}

// ## What's left of an award
// A line adds to the running total of its week or year, from its own date on. Later dates may have
// been paid already, under a larger award. So on each of those, the total has to stay within the
// line's award or that date's, whichever allows more.

fn Award.is_after(self, own: Award, on: Date) -> Bool {
  own.last_day < @first_day <= on <= @last_day
}

// A date spends one absence, however many providers the child missed on it.
fn has_absence_for(date: Date, own: Award, paid: [Span], awards: [Award]) -> Bool {
  claim result == has_allowance_for(date, own, paid, awards)

  var spent = List<Date>()
  for span in paid {
    if span.kind == :absent and span.date.year == date.year { spent.push_unique(span.date) }
  }

  spent.has(date) or (spent + [date]).all(day => {
    used = spent.count(each => each <= day)
    day < date
      or used < own.paid_absences
      or awards.any(award => award.is_after(own, day) and used < award.paid_absences)
  })
}

fn minutes_left(date: Date, own: Award, paid: [Span], awards: [Award]) -> Int {
  claim every more: Int {
    has_hours_for(more, date, own, paid, awards) == (more <= result)
  }

  week = calendar.week_of(date)
  in_week = paid.filter(span => calendar.week_of(span.date) == week)
  days = Set.of(in_week.map(span => span.date)).keys()
  proof week_is_enough(paid, week)
  prove every day in days {
    week_number(day) == week and any span in paid { span.date == day }
  }

  prove every span in in_week { days.has(span.date) }
  prove every span in paid {
    if week_number(span.date) == week { in_week.has(span) }
  }

  prove every span in paid {
    if week_number(span.date) == week { days.has(span.date) }
  }

  var left = weekly_limit(date, own, awards) - minutes_up_to(date, in_week)
  for at, day in days {
    invariant every more: Int {
      (more <= left)
        == (fits_hours(more, date, own, paid, awards) and every i in 0..at {
          if days[i] > date { fits_hours(more, days[i], own, paid, awards) }
        })
    }

    if day > date {
      left = min(left, weekly_limit(day, own, awards) - minutes_up_to(day, in_week))
    }
  }

  left
}

fn weekly_limit(day: Date, own: Award, awards: [Award]) -> Int {
  claim every minutes: Int {
    is_over_hours(minutes, day, own, awards) == (minutes > result)
  }

  var limit = own.weekly_minutes
  for award in awards {
    if award.is_after(own, day) { limit = max(limit, award.weekly_minutes) }
  }

  limit
}

fn minutes_up_to(day: Date, spans: [Span]) -> Int {
  claim result
    == spans.sum(span => if span.date <= day { span.end_minute - span.start_minute } else { 0 })

  spans.sum(span => if span.date <= day { span.minutes() } else { 0 })
}
