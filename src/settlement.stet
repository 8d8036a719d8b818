// Works out what one family's providers are still owed for one month. A month can be settled again
// when lines come in late, and each time only what's new is paid.
import sql { Row }
import time { Date }
import ./allotment { Award, Held, Line, Span }
import ./care { Amount, ProviderKind, Usd }
import ./contribution
import ./rules { DayKind, Division, Rules, listed_price }

part settlement_claims, settlement_lemmas

pub data Provider is Row { id: Int, kind: ProviderKind }

// `allotment.allot` says what `paid` needs.
pub data Child { id: Int, awards: List<Award>, lines: List<Line>, paid: List<Span> }

pub data FamilyMonth {
  rules: Rules,
  contribution: Amount,
  deducted: Amount,  // The part of the contribution that the month's earlier payments took.
  providers: List<Provider>,
  children: List<Child>,
}
  where deducted <= contribution
    and has_no_repeats(providers.map(provider => provider.id))
    and has_no_repeats(children.map(child => child.id))

fn has_no_repeats(ids: [Int]) -> Bool {
  claim result == ids.all_distinct(id => id)

  Set.of(ids).size == ids.size
}

type Earned = Usd where it >= 0

// One child's date with one provider. `minutes` and `kind` are for the whole date, and `amount`
// leaves out what earlier payments gave for it.
pub data PaidDay {
  child_id: Int,
  date: Date,
  minutes: Int,
  kind: DayKind,
  amount: Earned,
  spans: List<Span>,
}

pub data Payment { provider_id: Int, gross: Earned, contribution: Usd, days: List<PaidDay> }
pub data Settlement { payments: List<Payment>, held: List<Held> }

// A child's spans, of which those from `first_new` on haven't been paid yet.
data Allotted { child_id: Int, spans: List<Span>, first_new: Size } where first_new <= spans.size

pub fn settle(month: FamilyMonth) -> Settlement {
  // All that's left of the contribution is deducted, as far as the earnings go, and no more.
  claim month.deducted + result.payments.sum(payment => payment.contribution)
    == min(month.contribution, month.deducted + result.payments.sum(payment => payment.gross))
  claim every payment in result.payments { 0 <= payment.contribution <= payment.gross }
  claim is_divided(result.payments, month.rules.division)

  // A provider gets one payment, which is the sum of its days at the office's rates.
  claim result.payments.all_distinct(payment => payment.provider_id)
  claim every payment in result.payments { is_itemized(payment, month) }

  var allotted = List<Allotted>(), held = List<Held>()
  for at, child in month.children {
    invariant allotted.size == at
    invariant every i in 0..at { is_for(allotted[i], month.children[i]) }

    var spans = copy child.paid
    held.append(allotment.allot(edit spans, child.awards, child.lines))
    allotted.push(Allotted { child_id: child.id, spans, first_new: child.paid.size })
  }

  var payments = List<Payment>()
  for at, provider in month.providers {
    invariant every payment in payments { is_itemized(payment, month) }
    invariant every payment in payments {
      any i in 0..at { month.providers[i].id == payment.provider_id }
    }

    invariant payments.all_distinct(payment => payment.provider_id)

    days = providers_days(allotted, provider, month.rules)
    if days.is_empty() { continue }
    payments.push(Payment {
      provider_id: provider.id,
      gross: days.sum(day => day.amount),
      contribution: 0,
      days,
    })
  }

  payments.sort_by(payment => (-payment.gross.units, payment.provider_id))
  deduct(edit payments, month.contribution - month.deducted, month.rules.division)
  Settlement { payments, held }
}

fn providers_days(children: [Allotted], provider: Provider, rules: Rules) -> List<PaidDay> {
  proved require children.all_distinct(child => child.child_id)
  claim result.all_distinct(day => (day.child_id, day.date))
  claim every day in result {
    any child in children {
      day.child_id == child.child_id
        and is_priced(day, child.spans[..child.first_new], provider, rules)
    }
  }

  var days = List<PaidDay>()
  for at, child in children {
    invariant days.all_distinct(day => (day.child_id, day.date))
    invariant every day in days {
      any i in 0..at {
        day.child_id == children[i].child_id
          and is_priced(day, children[i].spans[..children[i].first_new], provider, rules)
      }
    }

    days.append(new_days(child, provider, rules))
  }

  days
}

fn new_days(child: Allotted, provider: Provider, rules: Rules) -> List<PaidDay> {
  claim result.all_distinct(day => day.date)
  claim every day in result {
    day.child_id == child.child_id
      and is_priced(day, child.spans[..child.first_new], provider, rules)
  }

  earlier = child.spans[..child.first_new].filter(span => span.provider_id == provider.id)
  new = child.spans[child.first_new..].filter(span => span.provider_id == provider.id)
  dates = Set.of(new.map(span => span.date)).keys()
  var days = List<PaidDay>()
  for at, date in dates {
    invariant days.size == at and every i in 0..at { days[i].date == dates[i] }
    invariant every day in days {
      day.child_id == child.child_id
        and is_priced(day, child.spans[..child.first_new], provider, rules)
    }

    proof sum_of_day(child.spans[..child.first_new], provider.id, date)
    before = earlier.filter(span => span.date == date)
    on_date = new.filter(span => span.date == date)
    days.push(price_day(child.child_id, date, before, on_date, provider.kind, rules))
  }

  days
}

fn price_day(
  child_id: Int,
  date: Date,
  earlier: [Span],
  take spans: List<Span>,
  provider: ProviderKind,
  rules: Rules,
) -> PaidDay {
  claim result.child_id == child_id and result.date == date and result.spans == old spans

  // A date that's paid in pieces earns what it would have earned all at once.
  claim result.minutes == (earlier + old spans).sum(span => span.end_minute - span.start_minute)
  claim listed_price(rules, provider, earlier.sum(span => span.end_minute - span.start_minute))
      + result.amount.units
    == listed_price(rules, provider, result.minutes)
  claim (result.kind == :full) == (result.minutes >= rules.full_day_minutes)

  before = earlier.sum(span => span.minutes())
  minutes = before + spans.sum(span => span.minutes())
  amount = rules.day_price(provider, minutes) - rules.day_price(provider, before)
  PaidDay { child_id, date, minutes, kind: rules.classify(minutes), amount, spans }
}

fn deduct(edit payments: List<Payment>, due: Amount, division: Division) {
  proved require is_ranked(payments)
  claim payments.sum(payment => payment.contribution)
    == min(due, payments.sum(payment => payment.gross))
  claim every payment in payments { 0 <= payment.contribution <= payment.gross }
  claim is_divided(payments, division)
  claim payments.size == (old payments).size
  claim every i, before in old payments {
    identical(payments[i], Payment { ..before, contribution: payments[i].contribution })
  }

  shares = contribution.divide(due.units, payments.map(payment => payment.gross.units), division)
  for at, edit payment in payments { payment.contribution = Usd.units(shares[at]) }
}
