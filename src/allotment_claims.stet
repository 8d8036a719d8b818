// The terms that allot's claims use. They share no code with it, so that one slip can't change
// both.
part of allotment

// Weeks begin on Monday. Day 4 is Monday 1970-01-05, which begins week 1.
spec fn week_number(date: Date) -> Int { (date.day_number() - 4).floor_div(7) + 1 }

spec fn share_a_minute(a: Span, b: Span) -> Bool {
  a.date == b.date and max(a.start_minute, b.start_minute) < min(a.end_minute, b.end_minute)
}

spec fn no_minute_twice(paid: [Span]) -> Bool {
  every i in 0..paid.size {
    every j in 0..i { not share_a_minute(paid[i], paid[j]) }
  }
}

spec fn minutes_paid(paid: [Span], week: Int) -> Int {
  paid.sum(span => if week_number(span.date) == week {
    span.end_minute - span.start_minute
  } else {
    0
  })
}

// The year's dates that have a paid absence, each once.
spec fn absent_dates(paid: [Span], year: Int) -> [Date] {
  last = paid.last() else return []
  earlier = absent_dates(paid[..paid.size - 1], year)
  is_new = last.kind == :absent and last.date.year == year and not earlier.has(last.date)
  if is_new { earlier + [last.date] } else { earlier }
}

spec fn absences_paid(paid: [Span], year: Int) -> Int { absent_dates(paid, year).size }

// The running totals of a date's week and year, at the end of that date.
spec fn minutes_through(paid: [Span], date: Date) -> Int {
  paid.sum(span => if week_number(span.date) == week_number(date) and span.date <= date {
    span.end_minute - span.start_minute
  } else {
    0
  })
}

spec fn absences_through(paid: [Span], date: Date) -> Int {
  absent_dates(paid, date.year).count(each => each <= date)
}

// Neither `own` nor a later award that covers `date` allows that many minutes in a week.
spec fn is_over_hours(minutes: Int, date: Date, own: Award, awards: [Award]) -> Bool {
  minutes > own.weekly_minutes and every award in awards {
    if own.last_day < award.first_day <= date <= award.last_day { minutes > award.weekly_minutes }
  }
}

spec fn is_over_absences(count: Int, date: Date, own: Award, awards: [Award]) -> Bool {
  count > own.paid_absences and every award in awards {
    if own.last_day < award.first_day <= date <= award.last_day { count > award.paid_absences }
  }
}

spec fn fits_hours(more: Int, date: Date, own: Award, paid: [Span], awards: [Award]) -> Bool {
  not is_over_hours(minutes_through(paid, date) + more, date, own, awards)
}

// Paying more minutes on `date` keeps the week's running total within the award, on that date and
// on each later one that's been paid.
spec fn has_hours_for(more: Int, date: Date, own: Award, paid: [Span], awards: [Award]) -> Bool {
  fits_hours(more, date, own, paid, awards) and every later in paid {
    if later.date > date and week_number(later.date) == week_number(date) {
      fits_hours(more, later.date, own, paid, awards)
    }
  }
}

// The same for an absence and its year. A date that has spent one needs no other.
spec fn has_allowance_for(date: Date, own: Award, paid: [Span], awards: [Award]) -> Bool {
  spent = absent_dates(paid, date.year)
  spent.has(date) or every day in spent + [date] {
    if day >= date {
      not is_over_absences(absences_through(paid, day) + 1, day, own, awards)
    }
  }
}

spec fn covers(award: Award, span: Span) -> Bool {
  award.id == span.award_id
    and award.first_day <= span.date <= award.last_day
    and award.provider_ids.has(span.provider_id)
}

// The span is part of a line that the parent confirmed.
spec fn is_claimed(span: Span, lines: [Line]) -> Bool {
  any line in lines {
    line.status == :confirmed
      and line.id == span.line_id
      and line.provider_id == span.provider_id
      and line.date == span.date
      and line.kind == span.kind
      and line.start_minute <= span.start_minute
      and span.end_minute <= line.end_minute
  }
}

// An award approves the span's provider on its date, and had room for it after `earlier`.
spec fn fits_award(earlier: [Span], span: Span, awards: [Award]) -> Bool {
  any award in awards {
    covers(award, span)
      and has_hours_for(span.end_minute - span.start_minute, span.date, award, earlier, awards)
      and (span.kind != :absent or has_allowance_for(span.date, award, earlier, awards))
  }
}

spec fn weekly_limits_within(awards: [Award], week: Int, limit: Int) -> Bool {
  every award in awards {
    if week_number(award.first_day) <= week <= week_number(award.last_day) {
      award.weekly_minutes <= limit
    }
  }
}

spec fn allowances_within(awards: [Award], year: Int, limit: Int) -> Bool {
  every award in awards {
    if award.first_day.year <= year <= award.last_day.year { award.paid_absences <= limit }
  }
}

// No week goes above the largest of the awards that cover any of its days.
spec fn keeps_weekly_hours(before: [Span], after: [Span], awards: [Award]) -> Bool {
  every week: Int, limit: Int {
    if weekly_limits_within(awards, week, limit) and minutes_paid(before, week) <= limit {
      minutes_paid(after, week) <= limit
    }
  }
}

// Nor does a year.
spec fn keeps_absences(before: [Span], after: [Span], awards: [Award]) -> Bool {
  every year: Int, limit: Int {
    if allowances_within(awards, year, limit) and absences_paid(before, year) <= limit {
      absences_paid(after, year) <= limit
    }
  }
}

spec fn paid_until(line: Line, paid: [Span]) -> Int {
  line.start_minute + paid.sum(span => if span.line_id == line.id {
    span.end_minute - span.start_minute
  } else {
    0
  })
}

spec fn is_approved_by(line: Line, award: Award) -> Bool {
  award.first_day <= line.date <= award.last_day and award.provider_ids.has(line.provider_id)
}

spec fn is_week_full(line: Line, paid: [Span], awards: [Award]) -> Bool {
  any award in awards {
    is_approved_by(line, award) and not has_hours_for(1, line.date, award, paid, awards)
  }
}

spec fn is_true_of(reason: Hold, line: Line, paid: [Span], awards: [Award], lines: [Line]) -> Bool {
  match reason {
    :unconfirmed => line.status == :unconfirmed
    :disputed => line.status == :disputed
    :not_approved => every award in awards { not is_approved_by(line, award) }
    :overlapping => has_rival(line, lines) or is_some_of_rest_paid(line, paid)
    :no_absences_left => needs_absence_over_allowance(line, paid, awards)
    :over_weekly_hours => is_week_full(line, paid, awards)
  }
}

spec fn has_rival(line: Line, lines: [Line]) -> Bool {
  any other in lines {
    other.id != line.id
      and other.status == :confirmed
      and other.date == line.date
      and max(line.start_minute, other.start_minute) < min(line.end_minute, other.end_minute)
  }
}

spec fn is_some_of_rest_paid(line: Line, paid: [Span]) -> Bool {
  any span in paid {
    span.date == line.date
      and max(paid_until(line, paid), span.start_minute) < min(line.end_minute, span.end_minute)
  }
}

spec fn needs_absence_over_allowance(line: Line, paid: [Span], awards: [Award]) -> Bool {
  line.kind == :absent and any award in awards {
    is_approved_by(line, award) and not has_allowance_for(line.date, award, paid, awards)
  }
}

// No two lines have one id, and no two awards cover one date.
pub spec fn is_unambiguous(awards: [Award], lines: [Line]) -> Bool {
  lines.all_distinct(line => line.id) and every i in 0..awards.size {
    every j in 0..i {
      awards[i].last_day < awards[j].first_day or awards[j].last_day < awards[i].first_day
    }
  }
}

spec fn is_owed(line: Line, paid: [Span]) -> Bool {
  line.status is not :withdrawn | :reversed and paid_until(line, paid) < line.end_minute
}

pub spec fn is_accounted_for(line: Line, paid: [Span], held: [Held]) -> Bool {
  not is_owed(line, paid) or any hold in held { hold.line_id == line.id }
}

spec fn is_cause(hold: Held, line: Line, paid: [Span], awards: [Award], lines: [Line]) -> Bool {
  hold.line_id == line.id
    and is_owed(line, paid)
    and is_true_of(hold.reason, line, paid, awards, lines)
}

pub spec fn has_cause(hold: Held, paid: [Span], awards: [Award], lines: [Line]) -> Bool {
  any line in lines { is_cause(hold, line, paid, awards, lines) }
}

// ## For settle's claims
// A settlement groups the spans by provider and date, so these don't depend on their order.

// Adding `new` to `before` pays for nothing that it shouldn't. This follows from allot's claims.
pub spec fn is_payable(new: [Span], before: [Span], awards: [Award], lines: [Line]) -> Bool {
  (every span in new {
    is_claimed(span, lines) and any award in awards { covers(award, span) }
  })
    and (if no_minute_twice(before) { no_minute_twice(before + new) })
    and keeps_weekly_hours(before, before + new, awards)
    and keeps_absences(before, before + new, awards)
}
