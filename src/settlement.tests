import ./rules { Rates }

const center = 1
const home = 2

// The line's id is made from its provider, day and hour.
fn line_of(provider_id: Int, day: Int, from_hour: Int, to_hour: Int) -> Line {
  Line {
    id: provider_id * 10_000 + day * 100 + from_hour,
    provider_id,
    date: Date { year: 2027, month: 2, day },
    start_minute: from_hour * 60,
    end_minute: to_hour * 60,
    kind: :attended,
    status: :confirmed,
  }
}

fn family_of(contribution: Amount, children: [List<Line>]) -> FamilyMonth {
  award = Award {
    id: 1,
    first_day: Date { year: 2027, month: 1, day: 1 },
    last_day: Date { year: 2027, month: 12, day: 31 },
    weekly_minutes: 7 * 1440,
    paid_absences: 0,
    provider_ids: [center, home],
  }

  FamilyMonth {
    rules: Rules {
      full_day_minutes: 300,
      center: Rates { part_day: 30, full_day: 50 },
      home: Rates { part_day: 20, full_day: 35 },
      division: :proportional,
    },
    contribution,
    deducted: 0,
    providers: [Provider { id: center, kind: :center }, Provider { id: home, kind: :home }],
    children: List.filled_by(children.size, id => Child {
      id,
      awards: [award],
      lines: children[id],
      paid: [],
    }),
  }
}

// Settles the month, and records that in it as saving would.
fn pay(edit month: FamilyMonth) -> List<Payment> {
  payments = settle(month).payments
  for payment in payments {
    month.deducted += payment.contribution
    for day in payment.days { month.children[day.child_id].paid.extend(day.spans) }
  }

  payments
}

fn summary(payments: [Payment]) -> List<Text> {
  payments.map(payment => "{payment.provider_id}: {payment.gross} less {payment.contribution}")
}

test "siblings and their providers share one contribution" {
  var month = family_of(27, [
    [line_of(center, 1, 8, 12), line_of(home, 1, 12, 17)],
    [line_of(center, 1, 8, 17), line_of(home, 2, 8, 9)],
  ])
  expect summary(settle(month).payments) == ["1: 80.00 less 16.00", "2: 55.00 less 11.00"]
  month.rules.division = :largest_first
  month.children[0].lines.push(line_of(home, 3, 8, 17))
  expect summary(settle(month).payments) == ["2: 90.00 less 27.00", "1: 80.00 less 0.00"]
}

test "a late line turns a part day into a full one, and bears what's left of the contribution" {
  var month = family_of(40, [[line_of(center, 1, 7, 10)]])
  expect summary(pay(edit month)) == ["1: 30.00 less 30.00"]
  month.children[0].lines.push(line_of(center, 1, 15, 17))
  late = pay(edit month)
  expect summary(late) == ["1: 20.00 less 10.00"] and late[0].days[0].kind == :full
  expect pay(edit month).is_empty()
}

type Day = Int where 1 <= it <= 2
type Slot = Int where 0 <= it <= 3
type Sibling = Int where 0 <= it <= 1
type Dollars = Int where 0 <= it <= 200
data Visit { child: Sibling, day: Day, slot: Slot, is_home: Bool, is_then_paid: Bool }

test "however late the lines come, the month's totals are those of the price list" (
  visits: List<Visit>,
  dollars: Dollars,
) {
  var month = family_of(Usd.units(dollars * 100), [[], []]), payments = List<Payment>()
  var taken = Set<(Int, Int, Int)>(), hours = Map<(Int, Int, Bool), Int>()
  for visit in visits {
    if taken.has((visit.child, visit.day, visit.slot)) { continue }
    taken.add((visit.child, visit.day, visit.slot))
    hours.get_or_insert((visit.child, visit.day, visit.is_home), 0) += 2
    provider_id = if visit.is_home { home } else { center }
    month.children[visit.child].lines.push(
      line_of(provider_id, visit.day, visit.slot * 2, visit.slot * 2 + 2)
    )
    if visit.is_then_paid { payments.append(pay(edit month)) }
  }

  payments.append(pay(edit month))
  var at_center = 0, at_home = 0
  for (_, _, is_home), count in hours {
    if is_home {
      at_home += if count >= 5 { 35 } else { 20 }
    } else {
      at_center += if count >= 5 { 50 } else { 30 }
    }
  }

  for (id, earned) in [(center, at_center), (home, at_home)] {
    expect payments.filter(each => each.provider_id == id).sum(each => each.gross).units
      == earned * 100
  }

  expect payments.sum(each => each.contribution).units == min(dollars, at_center + at_home) * 100
}
