// Providers submit attendance sheets. A sheet is a list of lines, each for one child on one date.
import error
import json { Json }
import sql { Row }
import time { Date }
import server/db { Tx }
import server/http { Created }
import server/row
import server/verbs { Verbs }
import ./access { Provider }
import ./calendar { ClockTime }
import ./care { Day, LineKind }
import ./line_rules { Times }

pub fn add_routes(edit router: http.Router<Text>) {
  router.change("POST /children/:id/sheets", submit)
}

const max_lines_a_day = 8

// An absence has the times for which the child was expected.
data NewLine is Json { date: Day, start: ClockTime, end: ClockTime, kind: LineKind = :attended }
  where start.minute < end.minute, "must end after it starts. Split overnight care at 24:00"

type NewLines = List<NewLine> where 1 <= it.size <= 31 * max_lines_a_day

data Sheet is Json { lines: NewLines }
data Submitted is Json { line_ids: List<Int> }

// If one line is refused, none is saved.
fn submit(provider: Provider, edit tx: Tx, id: Int, sheet: Sheet) -> Created<Submitted> {
  approved =
    tx.all<Period>("select first_day, last_day from {provider.awards()} where child_id = {id}")

  if approved.is_empty() { fail error.not_found() }

  now = calendar.now()
  var line_ids = List<Int>()
  for index, line in sheet.lines {
    if not calendar.has_passed(line.date, line.end.minute, now) {
      fail error.conflict("lines[{index}] hasn't ended yet", code: "not_ended")
    }

    if not approved.any(period => period.first_day <= line.date <= period.last_day) {
      fail error.conflict("lines[{index}] is outside your approved dates", code: "not_approved")
    }

    check_room(provider, edit tx, id, line, index)
    line_ids.push(row.required(tx.execute_one<Int>("""
      insert into {provider.lines()} (child_id, provider_id, date, start_minute, end_minute, kind)
      values ({id}, {provider.id}, {line.date}, {line.start.minute}, {line.end.minute}, {line.kind})
      returning id
      """)))
  }

  Created(Submitted { line_ids })
}

data Period is Row { first_day: Date, last_day: Date }

fn check_room(provider: Provider, edit tx: Tx, child_id: Int, line: NewLine, index: Int) {
  same_day = tx.all<Times>("""
    select start_minute, end_minute from {line_rules.without_void(provider.lines().read_only())}
    where child_id = {child_id} and date = {line.date}
    """)

  times = Times { start_minute: line.start.minute, end_minute: line.end.minute }
  if line_rules.is_duplicate(times, same_day) {
    fail error.conflict("lines[{index}] overlaps another of your lines", code: "duplicate_line")
  }

  if same_day.size >= max_lines_a_day {
    fail error.conflict(
      "lines[{index}] is over the limit of {max_lines_a_day} for one date",
      code: "too_many_lines",
    )
  }
}
