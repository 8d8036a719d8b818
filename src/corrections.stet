// Staff and providers correct the times of lines that haven't been paid.
import error
import json { Json }
import sql { Row }
import server/db { Tx }
import server/http
import server/verbs { Verbs }
import ./access { Corrector, LineEditor }
import ./calendar { ClockTime }
import ./care { LineIds }
import ./line_rules { Stored, Times }

pub fn add_routes(edit router: http.Router<Text>) { router.change("POST /corrections", correct) }

data Correction is Json { line_ids: LineIds, start: ClockTime? = none, end: ClockTime? = none }
  where start is not none or end is not none, "must have a start, an end or both"

fn Correction.new_times(self, line: Stored) -> Times {
  Times {
    start_minute: @start?.minute else line.start_minute,
    end_minute: @end?.minute else line.end_minute,
  }
}

fn Correction.adds_minutes_to(self, line: Stored) -> Bool {
  new = @new_times(line)
  new.start_minute < line.start_minute or new.end_minute > line.end_minute
}

// Transactions are serializable, so a payment at the same moment comes wholly before or after this.
fn correct(corrector: Corrector, edit tx: Tx, correction: Correction) {
  editor = corrector.editor
  own = line_rules.with_is_paid(editor.lines().read_only())
  lines = line_rules.find(edit tx, correction.line_ids, own).sorted_by(line => line.id)
  check_can_be_corrected(correction, lines)

  // The parent is asked again about any minute that's added, even one that they once confirmed.
  // This has to come before the times change, since the database lets no confirmed line gain one.
  grown = lines.filter(line => line.status == :confirmed and correction.adds_minutes_to(line))
  if not grown.is_empty() {
    ask_parent_again(editor, edit tx, grown.map(line => line.id))
  }

  save_times(editor, edit tx, correction)

  // This needs all of the new times in place. Failing undoes them.
  check_no_duplicates(editor, edit tx, correction, lines)
}

// Each reason is tried on every line before the next is.
fn check_can_be_corrected(correction: Correction, lines: [Stored]) {
  for line in lines { line_rules.check_not_void(line.id, line.status) }
  if lines.first_where(line => line.is_paid) is some(line) {
    fail error.conflict("line {line.id} has paid minutes", code: "already_paid")
  }

  for line in lines {
    new = correction.new_times(line)
    if new.end_minute <= new.start_minute {
      fail error.bad_request("line {line.id} must end after it starts")
    }
  }

  now = calendar.now()
  for line in lines {
    if not calendar.has_passed(line.date, correction.new_times(line).end_minute, now) {
      fail error.conflict("line {line.id} wouldn't have ended yet", code: "not_ended")
    }
  }
}

fn ask_parent_again(editor: LineEditor, edit tx: Tx, ids: [Int]) {
  tx.execute("""
    update {editor.lines()}
    set status = 'unconfirmed', status_by = {editor.id}, status_at = now()
    where id = any({ids})
    """)
}

fn save_times(editor: LineEditor, edit tx: Tx, correction: Correction) {
  var changes: sql.Assign<access.Lines, sql.Everyone> = """
    submitted_start_minute = coalesce(submitted_start_minute, start_minute),
    submitted_end_minute = coalesce(submitted_end_minute, end_minute)
    """

  if correction.start is some(start) { changes.add("start_minute = {start.minute}") }
  if correction.end is some(end) { changes.add("end_minute = {end.minute}") }
  tx.execute("update {editor.lines()} set {changes} where id = any({correction.line_ids})")
}

data Neighbor is Row { of_id: Int, times: Times }

fn check_no_duplicates(editor: LineEditor, edit tx: Tx, correction: Correction, lines: [Stored]) {
  own = editor.lines().read_only()
  found = tx.all<Neighbor>("""
    select one.id as of_id, other.start_minute, other.end_minute from {own} one
    join {line_rules.without_void(own)} other
      on other.child_id = one.child_id and other.date = one.date
    where one.id = any({correction.line_ids})
      and other.id <> one.id and other.provider_id = one.provider_id
    """)

  neighbors = found.group_by(neighbor => neighbor.of_id)
  for line in lines {
    others = neighbors.get(line.id) else continue
    if line_rules.is_duplicate(correction.new_times(line), others.map(other => other.times)) {
      fail error.conflict(
        "line {line.id} would overlap another of its provider's",
        code: "duplicate_line",
      )
    }
  }
}
