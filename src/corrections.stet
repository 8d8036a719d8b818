// Staff and providers correct the times of lines that haven't been paid.
import error
import json { Json }
import sql { Row }
import time { Date }
import server/db { Tx }
import server/http
import server/verbs { Verbs }
import ./access { Corrector }
import ./calendar { ClockTime, Minute }
import ./care { LineIds, Status }
import ./line_rules { Times }

pub fn add_routes(edit router: http.Router<Text>) { router.change("POST /corrections", correct) }

data Correction is Json { line_ids: LineIds, start: ClockTime? = none, end: ClockTime? = none }
  where start is not none or end is not none, "must have a start, an end or both"

// Transactions are serializable, so a payment at the same moment comes wholly before or after this.
fn correct(corrector: Corrector, edit tx: Tx, correction: Correction) {
  ids = correction.line_ids
  (start, end) = (correction.start?.minute, correction.end?.minute)
  var proposed = line_rules.find<Proposed>(edit tx, ids, """
    select id, date, status,
      coalesce({start}::int, start_minute) as start_minute,
      coalesce({end}::int, end_minute) as end_minute,
      start_minute as old_start, end_minute as old_end, is_paid
    from {line_rules.with_is_paid(corrector.lines().read_only())} line
    """)

  proposed.sort_by(line => line.id)
  check_can_be_corrected(proposed)

  // The parent is asked again about any minute that's added, even one that they once confirmed.
  grown = proposed.filter(line => line.adds_unconfirmed_minutes()).map(line => line.id)
  tx.execute("""
    update {corrector.lines()}
    set status = 'unconfirmed', status_by = {corrector.id}, status_at = now()
    where id = any({grown})
    """)

  tx.execute("""
    update {corrector.lines()} set
      start_minute = coalesce({start}::int, start_minute),
      end_minute = coalesce({end}::int, end_minute),
      submitted_start_minute = coalesce(submitted_start_minute, start_minute),
      submitted_end_minute = coalesce(submitted_end_minute, end_minute)
    where id = any({ids})
    """)

  // This needs all of the new times in place. Failing undoes them.
  check_no_duplicates(corrector, edit tx, proposed)
}

// A line with the times that it would have.
data Proposed is Row {
  id: Int,
  date: Date,
  status: Status,
  new: Times,
  old_start: Minute,
  old_end: Minute,
  is_paid: Bool,
}

fn Proposed.adds_unconfirmed_minutes(self) -> Bool {
  @status == :confirmed and (@new.start_minute < @old_start or @new.end_minute > @old_end)
}

// Each reason is tried on every line before the next is.
fn check_can_be_corrected(lines: [Proposed]) {
  for line in lines { line_rules.check_not_void(line.id, line.status) }
  if lines.first_where(line => line.is_paid) is some(line) {
    fail error.conflict("line {line.id} has paid minutes", code: "already_paid")
  }

  if lines.first_where(line => line.new.end_minute <= line.new.start_minute) is some(line) {
    fail error.bad_request("line {line.id} must end after it starts")
  }

  now = calendar.now()
  for line in lines {
    if not calendar.has_passed(line.date, line.new.end_minute, now) {
      fail error.conflict("line {line.id} wouldn't have ended yet", code: "not_ended")
    }
  }
}

data Neighbor is Row { of_id: Int, times: Times }

fn check_no_duplicates(corrector: Corrector, edit tx: Tx, corrected: [Proposed]) {
  lines = corrector.lines().read_only()
  found = tx.all<Neighbor>("""
    select one.id as of_id, other.start_minute, other.end_minute from {lines} one
    join {line_rules.without_void(lines)} other
      on other.child_id = one.child_id and other.date = one.date
    where one.id = any({corrected.map(line => line.id)})
      and other.id <> one.id and other.provider_id = one.provider_id
    """)

  neighbors = found.group_by(neighbor => neighbor.of_id)
  for line in corrected {
    others = neighbors.get(line.id) else continue
    if line_rules.is_duplicate(line.new, others.map(other => other.times)) {
      fail error.conflict(
        "line {line.id} would overlap another of its provider's",
        code: "duplicate_line",
      )
    }
  }
}
