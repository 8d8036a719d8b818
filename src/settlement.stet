// Works out what one family's providers are still owed for one month. A month can be settled again
// when lines come in late, and each time only what's new is paid.
import sql { Row }
import time { Date }
import ./allotment { Award, Held, Line, Span }
import ./care { Amount, ProviderKind, Usd }
import ./contribution
import ./rules { DayKind, Division, Rules, listed_price }

part settlement_claims, settlement_lemmas

pub data Provider is Row { id: Int, kind: ProviderKind }

// `allotment.allot` says what `paid` needs.
pub data Child { id: Int, awards: List<Award>, lines: List<Line>, paid: List<Span> }
  where has_no_repeats(lines.map(line => line.id)) and have_no_date_in_common(awards)

fn have_no_date_in_common(awards: [Award]) -> Bool {
  every i in 0..awards.size {
    every j in 0..i {
      awards[i].last_day < awards[j].first_day or awards[j].last_day < awards[i].first_day
    }
  }
}

// A provider who was listed twice would be paid twice, and one who was left out not at all.
pub data FamilyMonth {
  rules: Rules,
  contribution: Amount,
  deducted: Amount,  // The part of the contribution that providers already bear.
  providers: List<Provider>,
  children: List<Child>,
}
  where deducted <= contribution
    and has_no_repeats(providers.map(provider => provider.id))
    and has_no_repeats(children.map(child => child.id))
    and children.all(child => lists_providers(providers, child.awards))

fn lists_providers(providers: [Provider], awards: [Award]) -> Bool {
  awards.all(award => award.provider_ids.all(id => providers.any(provider => provider.id == id)))
}

fn has_no_repeats(ids: [Int]) -> Bool {
  claim result == ids.all_distinct(id => id)

  Set.of(ids).size == ids.size
}

type Earned = Usd where it >= 0

// One child's date with one provider. `minutes` and `kind` are for the whole date, and `amount`
// leaves out what earlier payments gave for it.
pub data PaidDay {
  child_id: Int,
  date: Date,
  minutes: Int,
  kind: DayKind,
  amount: Earned,
  spans: List<Span>,
}

pub data Payment { provider_id: Int, gross: Earned, contribution: Usd, days: List<PaidDay> }
pub data Settlement { payments: List<Payment>, held: List<Held> }

// A child's spans: those that earlier payments had, and those that this settlement pays.
data Allotted { child_id: Int, earlier: List<Span>, new: List<Span> }

pub fn settle(month: FamilyMonth) -> Settlement {
  // All that's left of the contribution is deducted, as far as the earnings go, and no more.
  claim month.deducted + result.payments.sum(payment => payment.contribution)
    == min(month.contribution, month.deducted + result.payments.sum(payment => payment.gross))
  claim every payment in result.payments { 0 <= payment.contribution <= payment.gross }
  claim is_divided(result.payments, month.rules.division)

  // A provider gets one payment, which is the sum of its days at the office's rates.
  claim result.payments.all_distinct(payment => payment.provider_id)
  claim every payment in result.payments { is_itemized(payment, month) }

  // What the payments have for a child is confirmed, approved, within the award and not paid
  // before. Whatever they leave unpaid is held, and for a true reason.
  claim every child in month.children {
    is_settled(child, spans_for(child.id, result.payments), result.held)
  }

  claim every hold in result.held {
    any child in month.children { explains(child, spans_for(child.id, result.payments), hold) }
  }

  (allotted, held) = allot_children(month.children)
  var payments = earnings(allotted, month)
  spec unsorted = payments
  payments.sort_by(payment => (-payment.gross.units, payment.provider_id))
  deduct(edit payments, month.contribution - month.deducted, month.rules.division)

  // The payments have each new span once, and no other.
  prove every i, child in month.children {
    is_permutation(allotted[i].new, spans_for(child.id, payments))
  } by {
    prove every span: Span {
      times_paid(span, child.id, payments) == times_paid(span, child.id, unsorted)
    }

    counts_spans(child.id, payments)
  }

  prove every i, child in month.children {
    is_settled(child, spans_for(child.id, payments), held) and every hold in held {
      if explains(child, allotted[i].new, hold) {
        explains(child, spans_for(child.id, payments), hold)
      }
    }
  } by {
    allotment.order_is_ignored(
      allotted[i].new,
      spans_for(child.id, payments),
      child.paid,
      child.awards,
      child.lines,
    )
  }

  Settlement { payments, held }
}

fn allot_children(children: [Child]) -> (List<Allotted>, List<Held>) {
  claim result.0.size == children.size
  claim every i, child in children {
    is_for(result.0[i], child) and is_settled(child, result.0[i].new, result.1)
  }

  claim every hold in result.1 {
    any i in 0..children.size { explains(children[i], result.0[i].new, hold) }
  }

  var allotted = List<Allotted>(), held = List<Held>()
  for at, child in children {
    invariant allotted.size == at
    invariant every i in 0..at {
      is_for(allotted[i], children[i]) and is_settled(children[i], allotted[i].new, held)
    }

    invariant every hold in held {
      any i in 0..at { explains(children[i], allotted[i].new, hold) }
    }

    var spans = copy child.paid
    held.append(allotment.allot(edit spans, child.awards, child.lines))
    spec all = spans
    new = spans.split_off(child.paid.size)
    prove child.paid + new == all
    allotted.push(Allotted { child_id: child.id, earlier: spans, new })
  }

  (allotted, held)
}

// A payment for each provider who has something new, before the contribution.
fn earnings(allotted: [Allotted], month: FamilyMonth) -> List<Payment> {
  proved require allotted.size == month.children.size,
    every i, child in month.children { is_for(allotted[i], child) }
  claim result.all_distinct(payment => payment.provider_id)
  claim every payment in result { is_itemized(payment, month) }
  claim every child in allotted {
    every span: Span {
      times_paid(span, child.child_id, result)
        == if month.providers.any(provider => provider.id == span.provider_id) {
          child.new.count_of(span)
        } else {
          0
        }
    }
  }

  var payments = List<Payment>()
  for at, provider in month.providers {
    invariant every payment in payments { is_itemized(payment, month) }
    invariant every payment in payments {
      any i in 0..at { month.providers[i].id == payment.provider_id }
    }

    invariant payments.all_distinct(payment => payment.provider_id)
    invariant every child in allotted {
      every span: Span {
        times_paid(span, child.child_id, payments)
          == if any i in 0..at { month.providers[i].id == span.provider_id } {
            child.new.count_of(span)
          } else {
            0
          }
      }
    }

    days = providers_days(allotted, provider, month.rules)
    if days.is_empty() { continue }
    payments.push(Payment {
      provider_id: provider.id,
      gross: days.sum(day => day.amount),
      contribution: 0,
      days,
    })
  }

  payments
}

fn providers_days(children: [Allotted], provider: Provider, rules: Rules) -> List<PaidDay> {
  proved require children.all_distinct(child => child.child_id)
  claim result.all_distinct(day => (day.child_id, day.date))
  claim every day in result {
    any child in children {
      day.child_id == child.child_id and is_priced(day, child.earlier, provider, rules)
    }
  }

  claim every child in children {
    every span: Span {
      times_in(span, child.child_id, result)
        == if span.provider_id == provider.id { child.new.count_of(span) } else { 0 }
    }
  }

  var days = List<PaidDay>()
  for at, child in children {
    invariant every i, each in children {
      every span: Span {
        times_in(span, each.child_id, days)
          == if i < at and span.provider_id == provider.id { each.new.count_of(span) } else { 0 }
      }
    }

    invariant every day in days {
      any i in 0..at {
        day.child_id == children[i].child_id
          and is_priced(day, children[i].earlier, provider, rules)
      }
    }

    days.append(new_days(child, provider, rules))
  }

  days
}

fn new_days(child: Allotted, provider: Provider, rules: Rules) -> List<PaidDay> {
  claim result.all_distinct(day => day.date)
  claim every day in result {
    day.child_id == child.child_id and is_priced(day, child.earlier, provider, rules)
  }

  claim every id: Int, span: Span {
    times_in(span, id, result)
      == if id == child.child_id and span.provider_id == provider.id {
        child.new.count_of(span)
      } else {
        0
      }
  }

  earlier = child.earlier.filter(span => span.provider_id == provider.id)
  new = child.new.filter(span => span.provider_id == provider.id)
  dates = Set.of(new.map(span => span.date)).keys()
  var days = List<PaidDay>()
  for at, date in dates {
    invariant days.size == at and every i in 0..at { days[i].date == dates[i] }
    invariant every id: Int, span: Span {
      times_in(span, id, days)
        == if id == child.child_id and dates[..at].has(span.date) { new.count_of(span) } else { 0 }
    }

    invariant every day in days {
      day.child_id == child.child_id and is_priced(day, child.earlier, provider, rules)
    }

    proof sum_of_day(child.earlier, provider.id, date)
    before = earlier.filter(span => span.date == date)
    on_date = new.filter(span => span.date == date)
    days.push(price_day(child.child_id, date, before, on_date, provider.kind, rules))
  }

  prove every span in new { dates.has(span.date) }
  prove every span: Span {
    new.count_of(span) == if span.provider_id == provider.id { child.new.count_of(span) } else { 0 }
  }

  prove every span: Span { dates.has(span.date) or new.count_of(span) == 0 }
  prove every id: Int, span: Span {
    times_in(span, id, days) == if id == child.child_id { new.count_of(span) } else { 0 }
  }

  days
}

fn price_day(
  child_id: Int,
  date: Date,
  earlier: [Span],
  take spans: List<Span>,
  provider: ProviderKind,
  rules: Rules,
) -> PaidDay {
  claim result.child_id == child_id and result.date == date and result.spans == old spans

  // A date that's paid in pieces earns what it would have earned all at once.
  claim result.minutes == (earlier + old spans).sum(span => span.end_minute - span.start_minute)
  claim listed_price(rules, provider, earlier.sum(span => span.end_minute - span.start_minute))
      + result.amount.units
    == listed_price(rules, provider, result.minutes)
  claim (result.kind == :full) == (result.minutes >= rules.full_day_minutes)

  before = earlier.sum(span => span.minutes())
  minutes = before + spans.sum(span => span.minutes())
  amount = rules.day_price(provider, minutes) - rules.day_price(provider, before)
  PaidDay { child_id, date, minutes, kind: rules.classify(minutes), amount, spans }
}

fn deduct(edit payments: List<Payment>, due: Amount, division: Division) {
  proved require is_ranked(payments)
  claim payments.sum(payment => payment.contribution)
    == min(due, payments.sum(payment => payment.gross))
  claim every payment in payments { 0 <= payment.contribution <= payment.gross }
  claim is_divided(payments, division)
  claim payments.size == (old payments).size
  claim every i, before in old payments {
    identical(payments[i], Payment { ..before, contribution: payments[i].contribution })
  }

  shares = contribution.divide(due.units, payments.map(payment => payment.gross.units), division)
  for at, edit payment in payments { payment.contribution = Usd.units(shares[at]) }
}
