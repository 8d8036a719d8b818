import ./calendar { ClockTime }

fn date_of(text: Str) -> Date { Date.read(text) else panic("a test has a bad date") }

fn minute_of(text: Str) -> Minute {
  (ClockTime.read(text) else panic("a test has a bad time")).minute
}

fn award_of(
  hours: Int,
  absences: Int = 0,
  from: Str = "2026-01-01",
  to: Str = "2027-12-31",
) -> Award {
  Award {
    id: 1,
    first_day: date_of(from),
    last_day: date_of(to),
    weekly_minutes: hours * 60,
    paid_absences: absences,
    provider_ids: [1, 2],
  }
}

// A line is written as "PROVIDER DATE START-END", and perhaps "absent" or a status.
fn line_of(id: Int, text: Str) -> Line {
  Line {
    id,
    provider_id: text[..1].to_int() else panic("a test has a bad provider"),
    date: date_of(text[2..12]),
    start_minute: minute_of(text[13..18]),
    end_minute: minute_of(text[19..24]),
    kind: if text.ends_with("absent") { :absent } else { :attended },
    status: Status.from_name(text[24..].trim()) else :confirmed,
  }
}

// Returns the minutes that this call pays for each line, and why it's held.
fn outcomes(edit paid: List<Span>, awards: [Award], texts: [Str]) -> List<Text> {
  lines = List.filled_by(texts.size, i => line_of(i, texts[i]))
  before = paid.size
  held = allot(edit paid, awards, lines)
  lines.map(line => {
    minutes = paid[before..].filter(span => span.line_id == line.id).sum(span => span.minutes())
    if held.first_where(each => each.line_id == line.id) is some(hold) {
      "{minutes} {hold.reason}"
    } else {
      "{minutes}"
    }
  })
}

fn first_outcomes(awards: [Award], texts: [Str]) -> List<Text> {
  var paid = List<Span>()
  outcomes(edit paid, awards, texts)
}

test "providers share the week's hours, which start again on Monday" {
  expect first_outcomes(
    [award_of(10)],
    [
      "1 2027-02-01 08:00-12:00",
      "2 2027-02-01 12:00-17:00",
      "1 2027-02-06 08:00-12:00",
      "2 2027-02-07 12:00-17:00",
      "2 2027-02-08 12:00-17:00",
    ],
  ) == ["240", "300", "60 over_weekly_hours", "0 over_weekly_hours", "300"]
}

test "confirmed lines that share a minute are both held, and others hold nobody up" {
  expect first_outcomes(
    [award_of(40, 5)],
    [
      "1 2027-02-01 08:00-12:01",
      "2 2027-02-01 12:00-17:00 absent",
      "1 2027-02-02 08:00-13:00",
      "2 2027-02-02 12:00-17:00 unconfirmed",
      "2 2027-02-02 08:00-09:00 disputed",
    ],
  ) == ["0 overlapping", "0 overlapping", "300", "0 unconfirmed", "0 disputed"]
}

test "a date spends one absence, and the allowance starts again in January" {
  expect first_outcomes(
    [award_of(40, 1)],
    [
      "1 2026-12-30 08:00-12:00 absent",
      "2 2026-12-30 12:00-17:00 absent",
      "2 2026-12-31 12:00-17:00 absent",
      "2 2027-01-01 12:00-17:00 absent",
    ],
  ) == ["240", "300", "0 no_absences_left", "300"]
}

test "a new award in midweek doesn't bring back the hours or the absences that were spent" {
  awards = [award_of(4, 1, to: "2027-02-02"), award_of(6, 1, from: "2027-02-04")]
  expect first_outcomes(awards, [
    "1 2027-02-02 08:00-12:00 absent",
    "1 2027-02-03 08:00-12:00",
    "3 2027-02-04 13:00-14:00",
    "1 2027-02-04 08:00-12:00",
    "1 2027-02-08 08:00-12:00 absent",
  ]) == ["240", "0 not_approved", "0 not_approved", "120 over_weekly_hours", "0 no_absences_left"]
}

test "a line is paid once, and the rest of it if the award is raised" {
  var paid = List<Span>()
  sheet = ["1 2027-02-01 08:00-14:00"]
  expect outcomes(edit paid, [award_of(4)], sheet) == ["240 over_weekly_hours"]
  expect outcomes(edit paid, [award_of(4)], sheet) == ["0 over_weekly_hours"]
  expect outcomes(edit paid, [award_of(40)], sheet) == ["120"]
  expect outcomes(edit paid, [award_of(40)], [sheet[0], "2 2027-02-01 13:00-15:00"])
    == ["0", "0 overlapping"]
}

// ## A model
// It goes a minute at a time, in a small world: nine days around New Year, and a few minutes a day.

type DayIndex = Int where 0 <= it <= 8
type Few = Int where 0 <= it <= 5

data Entry {
  provider: Few,
  day: DayIndex,
  start: Few,
  extra: Few,
  kind: LineKind,
  is_confirmed: Bool,
}

type Step = submit(Entry) | confirm_all | raise_hours | pay

data PaidMinute { line_id: Int, day: Int, minute: Int, is_absent: Bool }

// Day 0 is Sunday 2026-12-27, so days 1 and 8 are Mondays, and day 5 is January 1.
fn model_week(day: Int) -> Int { (day + 6) / 7 }

fn model_pay(edit paid: List<PaidMinute>, entries: [Entry], weekly: Int, allowance: Int) {
  for id, entry in entries {
    minutes = List.filled_by(entry.extra + 1, i => entry.start + i)
    claimants = entries.count(
      other => other.is_confirmed
        and other.day == entry.day
        and minutes.any(minute => other.start <= minute <= other.start + other.extra)
    )

    if not entry.is_confirmed or entry.provider > 3 or claimants > 1 { continue }
    for minute in minutes {
      if paid.any(each => each.day == entry.day and each.minute == minute) { continue }
      after = paid
        + [PaidMinute { line_id: id, day: entry.day, minute, is_absent: entry.kind == :absent }]
      absent = after.filter(each => each.is_absent and (each.day >= 5) == (entry.day >= 5))
      if after.count(each => model_week(each.day) == model_week(entry.day)) <= weekly
          and Set.of(absent.map(each => each.day)).size <= allowance {
        paid = after
      }
    }
  }
}

test "over several payments, the minutes that are paid are those of a plain model" (
  steps: List<Step>,
  first_weekly: Few,
  allowance: Few,
) {
  first_day = date_of("2026-12-27")
  var award = Award {
    ..award_of(0, allowance / 2),
    weekly_minutes: first_weekly * 2,
    provider_ids: [0, 1, 2, 3],
  }

  var entries = List<Entry>(), paid = List<Span>(), model = List<PaidMinute>()
  for step in steps + [:pay] {
    match step {
      :submit(entry) => entries.push(entry)
      :confirm_all => for edit entry in entries { entry.is_confirmed = true }
      :raise_hours => award.weekly_minutes += 2
      :pay => {
        _ = allot(edit paid, [award], List.filled_by(entries.size, id => Line {
          id,
          provider_id: entries[id].provider,
          date: first_day.plus_days(entries[id].day) else panic("that's a date"),
          start_minute: entries[id].start,
          end_minute: entries[id].start + entries[id].extra + 1,
          kind: entries[id].kind,
          status: if entries[id].is_confirmed { :confirmed } else { :unconfirmed },
        }))

        model_pay(edit model, entries, award.weekly_minutes, award.paid_absences)
        expect model == paid.flat_map(span => List.filled_by(span.minutes(), i => PaidMinute {
          line_id: span.line_id,
          day: time.days_between(first_day, span.date),
          minute: span.start_minute + i,
          is_absent: span.kind == :absent,
        }))
      }
    }
  }
}

// ## Late lines
// Three awards share one week, and their limits may rise or fall.

data Limits { hours: Few, absences: Few }
type Weekday = Int where 0 <= it <= 6
data Visit { day: Weekday, kind: LineKind }
type Visits = List<Visit> where it.size <= 24

fn february(day: Int) -> Date { Date { year: 2027, month: 2, day } }

fn successive_awards(limits: [Limits; 3]) -> List<Award> {
  List.filled_by(3, i => Award {
    ..award_of(limits[i].hours, limits[i].absences),
    id: i,
    first_day: february([1, 3, 5][i]),
    last_day: february([2, 4, 7][i]),
  })
}

// Each is an hour that no other overlaps.
fn lines_of(visits: Visits) -> List<Line> {
  List.filled_by(visits.size, id => Line {
    id,
    provider_id: 1,
    date: february(visits[id].day + 1),
    start_minute: id * 60,
    end_minute: id * 60 + 60,
    kind: visits[id].kind,
    status: :confirmed,
  })
}

fn pay_one_by_one(awards: [Award], lines: [Line]) -> List<Span> {
  var paid = List<Span>()
  for line in lines { _ = allot(edit paid, awards, [line]) }
  paid
}

test "care that would all be paid on time is all paid, in whatever order it comes" (
  limits: [Limits; 3],
  visits: Visits,
) {
  (awards, lines) = (successive_awards(limits), lines_of(visits))
  on_time = pay_one_by_one(awards, lines.sorted_by(line => line.date))
  payable = lines.filter(line => on_time.any(span => span.line_id == line.id))
  expect pay_one_by_one(awards, payable).sorted_by(span => span.date) == on_time
}

test "in whatever order care comes, none of it is paid out of a later award" (
  limits: [Limits; 3],
  visits: Visits,
) {
  awards = successive_awards(limits)
  paid = pay_one_by_one(awards, lines_of(visits))
  for at, award in awards {
    (own, so_far) = (
      paid.filter(span => span.award_id == award.id),
      paid.filter(span => span.date <= award.last_day),
    )

    expect is_within(own, [award]) and is_within(so_far, awards[..at + 1])
  }
}

fn is_within(paid: [Span], awards: [Award]) -> Bool {
  absences = Set.of(paid.filter(span => span.kind == :absent).map(span => span.date))
  awards.any(award => paid.sum(span => span.minutes()) <= award.weekly_minutes)
    and awards.any(award => absences.size <= award.paid_absences)
}
