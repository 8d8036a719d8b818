// Steps of the proofs about settlement.
part of settlement

proof fn sum_of_day(paid: [Span], provider_id: Int, date: Date) {
  claim minutes_with(provider_id, date, paid)
    == paid
      .filter(span => span.provider_id == provider_id)
      .filter(span => span.date == date)
      .sum(span => span.end_minute - span.start_minute)
}

// The proofs count spans by sums, since the prover follows those through a sort.
spec fn times_paid(span: Span, child_id: Int, payments: [Payment]) -> Int {
  payments.sum(payment => times_in(span, child_id, payment.days))
}

spec fn times_in(span: Span, child_id: Int, days: [PaidDay]) -> Int {
  days.sum(day => if day.child_id == child_id { day.spans.count_of(span) } else { 0 })
}

proof fn counts_spans(child_id: Int, payments: [Payment]) {
  claim every span: Span {
    spans_for(child_id, payments).count_of(span) == times_paid(span, child_id, payments)
  }

  if payments.last() is some(last) {
    counts_spans(child_id, payments[..payments.size - 1])
    counts_spans_in(child_id, last.days)
  }
}

proof fn counts_spans_in(child_id: Int, days: [PaidDay]) {
  claim every span: Span {
    spans_in(child_id, days).count_of(span) == times_in(span, child_id, days)
  }
}
