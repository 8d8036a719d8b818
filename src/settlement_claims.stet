// The terms that settle's claims use. They share no code with it, so that one slip can't change
// both.
part of settlement

// `a` earned more, or as much and has the older account.
spec fn outranks(a: Payment, b: Payment) -> Bool {
  a.gross > b.gross or (a.gross == b.gross and a.provider_id < b.provider_id)
}

spec fn is_ranked(payments: [Payment]) -> Bool {
  every i in 0..payments.size {
    every j in 0..i { not outranks(payments[i], payments[j]) }
  }
}

// What's deducted is divided as the office chose.
spec fn is_divided(payments: [Payment], division: Division) -> Bool {
  deducted = payments.sum(payment => payment.contribution.units)
  earned = payments.sum(payment => payment.gross.units)
  every payment in payments {
    match division {
      :proportional => contribution.is_in_proportion(
        payment.contribution.units, deducted, payment.gross.units, earned,
      )
      :largest_first => payment.contribution == 0 or every other in payments {
        if outranks(other, payment) { other.contribution == other.gross }
      }
    }
  }
}

spec fn is_for(allotted: Allotted, child: Child) -> Bool {
  allotted.child_id == child.id and allotted.earlier == child.paid
}

spec fn minutes_with(provider_id: Int, date: Date, paid: [Span]) -> Int {
  paid.sum(span => if span.provider_id == provider_id and span.date == date {
    span.end_minute - span.start_minute
  } else {
    0
  })
}

// The day has only that provider's spans on its date. Together with what `paid` has for them on
// that date, it earns the listed price.
spec fn is_priced(day: PaidDay, paid: [Span], provider: Provider, rules: Rules) -> Bool {
  before = minutes_with(provider.id, day.date, paid)
  day.spans.size > 0
    and every span in day.spans { span.provider_id == provider.id and span.date == day.date }
    and day.minutes == before + day.spans.sum(span => span.end_minute - span.start_minute)
    and (day.kind == :full) == (day.minutes >= rules.full_day_minutes)
    and listed_price(rules, provider.kind, before) + day.amount.units
      == listed_price(rules, provider.kind, day.minutes)
}

spec fn is_itemized(payment: Payment, month: FamilyMonth) -> Bool {
  payment.days.size > 0
    and payment.gross == payment.days.sum(day => day.amount)
    and payment.days.all_distinct(day => (day.child_id, day.date))
    and any provider in month.providers {
      provider.id == payment.provider_id and every day in payment.days {
        any child in month.children {
          child.id == day.child_id and is_priced(day, child.paid, provider, month.rules)
        }
      }
    }
}

// All the spans that the payments have for a child.
spec fn spans_for(child_id: Int, payments: [Payment]) -> [Span] {
  payments.flat_map(payment => spans_in(child_id, payment.days))
}

spec fn spans_in(child_id: Int, days: [PaidDay]) -> [Span] {
  days.flat_map(day => if day.child_id == child_id { day.spans } else { [] })
}

spec fn is_settled(child: Child, new: [Span], held: [Held]) -> Bool {
  allotment.is_payable(new, child.paid, child.awards, child.lines)
    and every line in child.lines { allotment.is_accounted_for(line, child.paid + new, held) }
}

spec fn explains(child: Child, new: [Span], hold: Held) -> Bool {
  allotment.has_cause(hold, child.paid + new, child.awards, child.lines)
}
