import ./calendar { ClockTime }

fn date_of(text: Str) -> Date { Date.read(text) else panic("a test has a bad date") }

fn minute_of(text: Str) -> Minute {
  (ClockTime.read(text) else panic("a test has a bad time")).minute
}

fn award_of(
  hours: Int,
  absences: Int = 0,
  from: Str = "2026-01-01",
  to: Str = "2027-12-31",
) -> Award {
  Award {
    id: 1,
    first_day: date_of(from),
    last_day: date_of(to),
    weekly_minutes: hours * 60,
    paid_absences: absences,
    provider_ids: [1, 2],
  }
}

// A line is written as "PROVIDER DATE START-END", and perhaps "absent" or a status.
fn line_of(id: Int, text: Str) -> Line {
  Line {
    id,
    provider_id: text[..1].to_int() else panic("a test has a bad provider"),
    date: date_of(text[2..12]),
    start_minute: minute_of(text[13..18]),
    end_minute: minute_of(text[19..24]),
    kind: if text.ends_with("absent") { :absent } else { :attended },
    status: Status.from_name(text[24..].trim()) else :confirmed,
  }
}

// Returns the minutes that this call pays for each line, and why it's held.
fn outcomes(edit paid: List<Span>, awards: [Award], texts: [Str]) -> List<Text> {
  lines = List.filled_by(texts.size, i => line_of(i, texts[i]))
  before = paid.size
  held = allot(edit paid, awards, lines)
  lines.map(line => {
    minutes = paid[before..].filter(span => span.line_id == line.id).sum(span => span.minutes())
    if held.first_where(each => each.line_id == line.id) is some(hold) {
      "{minutes} {hold.reason}"
    } else {
      "{minutes}"
    }
  })
}

fn first_outcomes(awards: [Award], texts: [Str]) -> List<Text> {
  var paid = List<Span>()
  outcomes(edit paid, awards, texts)
}

test "providers share the week's hours, which start again on Monday" {
  expect first_outcomes(
    [award_of(10)],
    [
      "1 2027-02-01 08:00-12:00",
      "2 2027-02-01 12:00-17:00",
      "1 2027-02-06 08:00-12:00",
      "2 2027-02-07 12:00-17:00",
      "2 2027-02-08 12:00-17:00",
    ],
  ) == ["240", "300", "60 over_weekly_hours", "0 over_weekly_hours", "300"]
}

test "confirmed lines that share a minute are both held, and others hold nobody up" {
  expect first_outcomes(
    [award_of(40, 5)],
    [
      "1 2027-02-01 08:00-12:01",
      "2 2027-02-01 12:00-17:00 absent",
      "1 2027-02-02 08:00-13:00",
      "2 2027-02-02 12:00-17:00 unconfirmed",
      "2 2027-02-02 08:00-09:00 disputed",
    ],
  ) == ["0 overlapping", "0 overlapping", "300", "0 unconfirmed", "0 disputed"]
}

test "a date spends one absence, and the allowance starts again in January" {
  expect first_outcomes(
    [award_of(40, 1)],
    [
      "1 2026-12-30 08:00-12:00 absent",
      "2 2026-12-30 12:00-17:00 absent",
      "2 2026-12-31 12:00-17:00 absent",
      "2 2027-01-01 12:00-17:00 absent",
    ],
  ) == ["240", "300", "0 no_absences_left", "300"]
}

test "a new award in midweek doesn't bring back the hours or the absences that were spent" {
  awards = [award_of(4, 1, to: "2027-02-02"), award_of(6, 1, from: "2027-02-04")]
  expect first_outcomes(awards, [
    "1 2027-02-02 08:00-12:00 absent",
    "1 2027-02-03 08:00-12:00",
    "3 2027-02-04 13:00-14:00",
    "1 2027-02-04 08:00-12:00",
    "1 2027-02-08 08:00-12:00 absent",
  ]) == ["240", "0 not_approved", "0 not_approved", "120 over_weekly_hours", "0 no_absences_left"]
}

test "a line is paid once, and the rest of it if the award is raised" {
  var paid = List<Span>()
  sheet = ["1 2027-02-01 08:00-14:00"]
  expect outcomes(edit paid, [award_of(4)], sheet) == ["240 over_weekly_hours"]
  expect outcomes(edit paid, [award_of(4)], sheet) == ["0 over_weekly_hours"]
  expect outcomes(edit paid, [award_of(40)], sheet) == ["120"]
  expect outcomes(edit paid, [award_of(40)], [sheet[0], "2 2027-02-01 13:00-15:00"])
    == ["0", "0 overlapping"]
}
