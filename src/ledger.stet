// Loads a family's month for settlement.stet, and saves the payments that it works out.
import error
import sql { Row }
import time { Date }
import server/db { Tx }
import server/row
import ./access { Office }
import ./allotment { Award, Held, Hold, Line, Span }
import ./calendar
import ./care { Month, Usd }
import ./debt { Balance }
import ./families
import ./line_rules
import ./office_rules
import ./reversal { Earner }
import ./rules { DayKind }
import ./settlement { Child, FamilyMonth, Payment, Provider }

// Pays what's owed and hasn't been paid, and returns the new payments' ids.
pub fn pay(office: Office, edit tx: Tx, family_id: Int, month: Month) -> List<Int> {
  check_has_ended(month)
  owed = settlement.settle(load(office, edit tx, family_id, month))
  save_holds(office, edit tx, family_id, month, owed.held)
  var ids = List<Int>()
  for payment in owed.payments { ids.push(save(office, edit tx, family_id, month, payment)) }
  ids
}

pub fn check_has_ended(month: Month) {
  if not calendar.has_passed(month.last_day(), 1440, calendar.now()) {
    fail error.conflict("that month hasn't ended yet", code: "not_ended")
  }
}

pub fn load(office: Office, edit tx: Tx, family_id: Int, month: Month) -> FamilyMonth {
  contribution = families.contribution_for(office, edit tx, family_id, month)
  rules = office_rules.require_for(edit tx, month)
  deducted = earners(office, edit tx, family_id, month).sum(earner => earner.share)

  var children = List<Child>()
  for id in tx.all<Int>(
    "select id from {office.children()} where family_id = {family_id} order by id"
  ) {
    children.push(load_child(office, edit tx, id, month))
  }

  provider_ids = children.flat_map(child => child.awards.flat_map(award => award.provider_ids))
  providers = tx.all<Provider>("""
    select id, provider_kind as kind from {office.accounts()}
    where id = any({provider_ids}) and provider_kind is not null
    """)

  FamilyMonth { rules, contribution, deducted, providers, children }
}

// Each provider who has been paid for the family's month, as reversals have left them.
pub fn earners(office: Office, edit tx: Tx, family_id: Int, month: Month) -> List<Earner> {
  tx.all<Earner>("""
    select provider_id, sum(gross) as earned, sum(contribution) as share from (
      select family_id, month, provider_id, gross, contribution from {office.payments()}
      union all
      select family_id, month, provider_id, gross, contribution from {office.adjustments()}
    ) entry
    where family_id = {family_id} and month = {month.first_day()} group by provider_id
    """)
}

fn load_child(office: Office, edit tx: Tx, id: Int, month: Month) -> Child {
  (first, last) = (month.first_day(), month.last_day())

  // Other months' awards say how much their dates of the same week and year may have.
  awards = tx.all<Award>("""
    select id, first_day, last_day, (weekly_hours * 60)::int as weekly_minutes, paid_absences,
      array(select provider_id from {office.approvals()} where award_id = award.id) as provider_ids
    from {office.awards()} where child_id = {id}
    """)

  // When the hours or the absences run out, it's the later care that goes unpaid.
  lines = tx.all<Line>("""
    select * from {line_rules.without_void(office.lines().read_only())}
    where child_id = {id} and date between {first} and {last}
    order by date, start_minute, id
    """)

  // The month's first and last weeks may reach six days beyond it.
  nearby = tx.all<Span>("""
    select * from {office.spans()}
    where child_id = {id} and date between {first}::date - 6 and {last}::date + 6
    """)

  // For the rest of the year only the dates of absences matter, so one span of each will do.
  absences = tx.all<Span>("""
    select distinct on (date) * from {office.spans()}
    where child_id = {id} and kind = 'absent'
      and date between make_date({month.year}::int, 1, 1) and make_date({month.year}::int, 12, 31)
      and date not between {first}::date - 6 and {last}::date + 6
    """)

  // allow(slow-guard): settle's proof needs these checks, which cost far less than settling does
  Child { id, awards, lines, paid: nearby + absences }
}

// What the office keeps of a payment that hasn't been saved yet. Transactions are serializable, so
// two families that are paid at once can't both recover the same debt.
pub fn recovery_from(office: Office, edit tx: Tx, payment: Payment) -> Usd {
  balance = row.required(tx.find<Balance>(office.balances(), payment.provider_id))
  balance.recovery_from(payment.gross - payment.contribution)
}

data DayRow is Row {
  payment_id: Int,
  child_id: Int,
  date: Date,
  minutes: Int,
  kind: DayKind,
  amount: Usd,
}

data SpanRow is Row { payment_id: Int, child_id: Int, span: Span }

fn save(office: Office, edit tx: Tx, family_id: Int, month: Month, payment: Payment) -> Int {
  recovered = recovery_from(office, edit tx, payment)
  payment_id = row.required(tx.execute_one<Int>("""
    insert into {office.payments()} (family_id, month, provider_id, gross, contribution, recovered)
    values ({family_id}, {month.first_day()}, {payment.provider_id}, {payment.gross},
      {payment.contribution}, {recovered})
    returning id
    """))

  _ = tx.insert_all(
    office.paid_days(),
    payment.days.map(day => DayRow {
      payment_id,
      child_id: day.child_id,
      date: day.date,
      minutes: day.minutes,
      kind: day.kind,
      amount: day.amount,
    }),
  )

  _ = tx.insert_all(
    office.spans(),
    payment.days.flat_map(day => {
      day.spans.map(span => SpanRow { payment_id, child_id: day.child_id, span })
    }),
  )

  payment_id
}

fn save_holds(office: Office, edit tx: Tx, family_id: Int, month: Month, held: [Held]) {
  tx.execute("""
    update {office.lines()} set hold = null
    where child_id in (select child.id from {office.children()} where child.family_id = {family_id})
      and date between {month.first_day()} and {month.last_day()}
      and hold is not null and id <> all({held.map(each => each.line_id)})
    """)

  for reason in Hold.all {
    ids = held.filter(each => each.reason == reason).map(each => each.line_id)
    if ids.is_empty() { continue }
    tx.execute("""
      update {office.lines()} set hold = {reason} where id = any({ids}) and hold is distinct from {reason}
      """)
  }
}
