// Steps of the proofs about allotment.
part of allotment

// Paying another line never takes away the reason for a hold.
proof fn cause_remains(
  hold: Held,
  line: Line,
  paid: [Span],
  span: Span,
  awards: [Award],
  lines: [Line],
) {
  about is_cause(hold, line, paid + [span], awards, lines)

  require is_unambiguous(awards, lines), fits_award(paid, span, awards), span.line_id != line.id
  require is_cause(hold, line, paid, awards, lines)

  claim is_cause(hold, line, paid + [span], awards, lines)
}

// The rules hold of the new spans in any order.
pub proof fn order_is_ignored(
  a: [Span],
  b: [Span],
  before: [Span],
  awards: [Award],
  lines: [Line],
) {
  require is_permutation(a, b)
  claim if is_payable(a, before, awards, lines) { is_payable(b, before, awards, lines) }
  claim every line in lines { is_owed(line, before + a) == is_owed(line, before + b) }
  claim every hold: Held {
    if has_cause(hold, before + a, awards, lines) { has_cause(hold, before + b, awards, lines) }
  }

  totals_ignore_order(before + a, before + b)
  absences_ignore_order(before + a, before + b)
  permutation_has_same_items(before + a, before + b)
}

proof fn totals_ignore_order(a: [Span], b: [Span]) {
  require is_permutation(a, b)
  claim every week: Int { minutes_paid(a, week) == minutes_paid(b, week) }
  claim every line: Line { paid_until(line, a) == paid_until(line, b) }
}

proof fn absences_ignore_order(a: [Span], b: [Span]) {
  require is_permutation(a, b)
  claim every year: Int { is_permutation(absent_dates(a, year), absent_dates(b, year)) } by {
    absent_dates_are_listed_once(a, year)
    absent_dates_are_listed_once(b, year)
  }

  claim every year: Int { absences_paid(a, year) == absences_paid(b, year) }
}

proof fn absent_dates_are_listed_once(paid: [Span], year: Int) {
  claim every date: Date {
    absent_dates(paid, year).count_of(date)
      == if date.year == year and any span in paid { span.kind == :absent and span.date == date } {
        1
      } else {
        0
      }
  }
}
