// Steps of the proofs about allotment.
part of allotment

// Paying another line never takes away the reason for a hold.
proof fn cause_remains(
  hold: Held,
  line: Line,
  paid: [Span],
  span: Span,
  awards: [Award],
  lines: [Line],
) {
  about is_cause(hold, line, paid + [span], awards, lines)

  require is_unambiguous(awards, lines), fits_award(paid, span, awards), span.line_id != line.id
  require is_cause(hold, line, paid, awards, lines)

  claim is_cause(hold, line, paid + [span], awards, lines)

  totals_only_grow(paid, span)
  prove every own in awards {
    if has_hours_for(1, line.date, own, paid + [span], awards) {
      has_hours_for(1, line.date, own, paid, awards)
    }
  }

  prove every own in awards {
    if is_approved_by(line, own) and not has_allowance_for(line.date, own, paid, awards) {
      not has_allowance_for(line.date, own, paid + [span], awards)
    }
  } by {
    prove if is_approved_by(line, own) and span.kind == :absent and span.date == line.date {
      has_allowance_for(line.date, own, paid, awards)
    }
  }
}

proof fn hours_are_used(paid: [Span], span: Span, own: Award, awards: [Award]) {
  spec minutes = span.end_minute - span.start_minute
  claim if has_hours_for(1, span.date, own, paid + [span], awards) {
    has_hours_for(minutes + 1, span.date, own, paid, awards)
  }
}

proof fn totals_only_grow(paid: [Span], span: Span) {
  claim every day: Date {
    minutes_through(paid + [span], day) >= minutes_through(paid, day)
  }

  claim every day: Date {
    absences_through(paid + [span], day) >= absences_through(paid, day)
  }
}

// A week's or a year's total is its running total on the last date that's been paid.
proof fn totals_stay_within(paid: [Span], span: Span, awards: [Award]) {
  require fits_award(paid, span, awards)
  claim keeps_weekly_hours(paid, paid + [span], awards) by { week_stays_within(paid, span, awards) }
  claim keeps_absences(paid, paid + [span], awards) by { year_stays_within(paid, span, awards) }
}

proof fn week_stays_within(paid: [Span], span: Span, awards: [Award]) {
  require fits_award(paid, span, awards)

  spec week = week_number(span.date)
  claim any award in awards {
    week_number(award.first_day) <= week <= week_number(award.last_day)
      and minutes_paid(paid + [span], week) <= award.weekly_minutes
  }

  spec dates = paid.map(each => each.date).filter(date => week_number(date) == week)
  spec last = latest(span.date, dates)
  prove week_number(last) == week

  // Nothing is paid after `last`, so the room on that date is the room in the whole week.
  prove minutes_through(paid, last) == minutes_paid(paid, week)
  prove any own in awards {
    covers(own, span) and fits_hours(span.end_minute - span.start_minute, last, own, paid, awards)
  }
}

proof fn year_stays_within(paid: [Span], span: Span, awards: [Award]) {
  require fits_award(paid, span, awards)

  spec year = span.date.year
  claim absences_paid(paid + [span], year) == absences_paid(paid, year) or any award in awards {
    award.first_day.year <= year <= award.last_day.year
      and absences_paid(paid + [span], year) <= award.paid_absences
  }

  spec spent = absent_dates(paid, year)
  spec last = latest(span.date, spent)
  absent_dates_are_listed_once(paid, year)
  prove last.year == year
  prove absences_through(paid, last) == spent.size
  prove (spent + [span.date]).has(last)
}

spec fn latest(first: Date, others: [Date]) -> Date {
  claim result >= first and every other in others { result >= other }
  claim result == first or others.has(result)

  last = others.last() else return first
  before = latest(first, others[..others.size - 1])
  if last > before { last } else { before }
}

proof fn week_is_enough(paid: [Span], week: Int) {
  claim every day: Date {
    if week_number(day) == week {
      minutes_through(paid, day)
        == paid
          .filter(span => calendar.week_of(span.date) == week)
          .sum(span => if span.date <= day { span.end_minute - span.start_minute } else { 0 })
    }
  }
}

// The rules hold of the new spans in any order.
pub proof fn order_is_ignored(
  a: [Span],
  b: [Span],
  before: [Span],
  awards: [Award],
  lines: [Line],
) {
  require is_permutation(a, b)
  claim if is_payable(a, before, awards, lines) { is_payable(b, before, awards, lines) }
  claim every line in lines { is_owed(line, before + a) == is_owed(line, before + b) }
  claim every hold: Held {
    if has_cause(hold, before + a, awards, lines) { has_cause(hold, before + b, awards, lines) }
  }

  totals_ignore_order(before + a, before + b)
  absences_ignore_order(before + a, before + b)
  permutation_has_same_items(before + a, before + b)
  room_ignores_order(before + a, before + b, awards)
}

proof fn room_ignores_order(a: [Span], b: [Span], awards: [Award]) {
  require is_permutation(a, b)
  claim every date: Date, own: Award {
    has_hours_for(1, date, own, a, awards) == has_hours_for(1, date, own, b, awards)
  } by {
    prove every day: Date { minutes_through(a, day) == minutes_through(b, day) }
  }

  claim every date: Date, own: Award {
    has_allowance_for(date, own, a, awards) == has_allowance_for(date, own, b, awards)
  } by {
    absences_ignore_order(a, b)
    permutation_has_same_items(absent_dates(a, date.year), absent_dates(b, date.year))
    prove every day: Date { absences_through(a, day) == absences_through(b, day) }
  }
}

proof fn totals_ignore_order(a: [Span], b: [Span]) {
  require is_permutation(a, b)
  claim every week: Int { minutes_paid(a, week) == minutes_paid(b, week) }
  claim every line: Line { paid_until(line, a) == paid_until(line, b) }
}

proof fn absences_ignore_order(a: [Span], b: [Span]) {
  require is_permutation(a, b)
  claim every year: Int { is_permutation(absent_dates(a, year), absent_dates(b, year)) } by {
    absent_dates_are_listed_once(a, year)
    absent_dates_are_listed_once(b, year)
  }

  claim every year: Int { absences_paid(a, year) == absences_paid(b, year) }
}

proof fn absent_dates_are_listed_once(paid: [Span], year: Int) {
  claim every date: Date {
    absent_dates(paid, year).count_of(date)
      == if date.year == year and any span in paid { span.kind == :absent and span.date == date } {
        1
      } else {
        0
      }
  }
}
