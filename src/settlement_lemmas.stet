// Steps of the proofs about settlement.
part of settlement

proof fn sum_of_day(paid: [Span], provider_id: Int, date: Date) {
  claim minutes_with(provider_id, date, paid)
    == paid
      .filter(span => span.provider_id == provider_id)
      .filter(span => span.date == date)
      .sum(span => span.end_minute - span.start_minute)
}
