// Parents confirm or dispute attendance lines, and providers withdraw them. Everyone can list
// their own lines, or just those that overlap or are unconfirmed.
import error
import json { Json }
import sql { Row }
import time { Date }
import server/db { Page, Tx }
import server/http
import server/owned
import server/verbs { Verbs }
import ./access { Parent, Viewer }
import ./allotment { Hold }
import ./calendar { ClockTime, Minute }
import ./care { LineIds, LineKind, Month, Status }
import ./line_rules
import ./routes { ListRoute }

pub fn add_routes(edit router: http.Router<Text>) {
  router.read("GET /months/:month/lines", list_lines)
  router.read("GET /months/:month/flagged-lines", list_flagged)

  // With their times, 1,000 lines can pass the usual limit on a body.
  router.with(http.Options { max_body: 262_144 }, group => {
    group.change("POST /confirmations", confirm)
  })

  router.change("POST /disputes", dispute)
  router.change("DELETE /lines/:id", withdraw)
}

pub const lists: List<ListRoute> = [
  routes.list_with<Filter>("/months/:month/lines"),
  routes.list_with<Filter>("/months/:month/flagged-lines"),
]

data SeenLine is Json { id: Int, start: ClockTime, end: ClockTime }
type SeenLines = List<SeenLine> where 1 <= it.size <= care.max_lines_at_once

// A parent names the lines that they've seen, so that none which came in since is confirmed.
data Confirmation is Json { line_ids: LineIds? = none, lines: SeenLines? = none }
  where (line_ids is none) != (lines is none), "must have line_ids or lines, but not both"

fn Confirmation.ids(self) -> List<Int> {
  if @lines is some(lines) { return lines.map(seen => seen.id) }
  @line_ids else panic("a confirmation has line_ids or lines")
}

// An id alone says which times the parent saw only if the line has never had any others.
fn Confirmation.is_for_times_of(self, line: Standing) -> Bool {
  lines = @lines else return not line.was_corrected
  lines.all(
    seen => seen.id != line.id
      or (seen.start.minute == line.start_minute and seen.end.minute == line.end_minute)
  )
}

// Transactions are serializable, so a correction at the same moment comes wholly before or after.
fn confirm(parent: Parent, edit tx: Tx, confirmation: Confirmation) {
  lines = find_to_review(parent, edit tx, confirmation.ids())
  if lines.first_where(line => not confirmation.is_for_times_of(line)) is some(line) {
    fail error.conflict(
      "line {line.id} needs confirming with the times that it has now",
      code: "times_changed",
    )
  }

  set_status(parent, edit tx, lines, :confirmed)
}

data Dispute is Json { line_ids: LineIds }

// The database refuses a paid line with 409, by paid_line_is_final_v2.
fn dispute(parent: Parent, edit tx: Tx, request: Dispute) {
  lines = find_to_review(parent, edit tx, request.line_ids)
  set_status(parent, edit tx, lines, :disputed)
}

data Standing is Row {
  id: Int,
  status: Status,
  start_minute: Minute,
  end_minute: Minute,
  was_corrected: Bool,
}

// Every correction saves the submitted times, even one that changes nothing.
fn find_to_review(parent: Parent, edit tx: Tx, ids: [Int]) -> List<Standing> {
  found = line_rules.find<Standing>(edit tx, ids, """
    select id, status, start_minute, end_minute, submitted_start_minute is not null as was_corrected
    from {parent.lines()}
    """)

  for line in found { line_rules.check_not_void(line.id, line.status) }
  found
}

// The reviewed times are for the database's every_minute_was_confirmed.
fn set_status(parent: Parent, edit tx: Tx, lines: [Standing], status: Status) {
  tx.execute("""
    update {parent.lines()} set status = {status}, status_by = {parent.id}, status_at = now(),
      reviewed_start_minute = start_minute, reviewed_end_minute = end_minute
    where id = any({lines.map(line => line.id)}) and status <> {status}
    """)
}

// The line is kept, for the record. The database refuses a paid one with 409, by
// paid_line_is_final_v2.
fn withdraw(viewer: Viewer, edit tx: Tx, id: Int) {
  lines = viewer.as_line_editor("withdraw").lines()
  status = error.found(tx.one<Status>("select status from {lines} where id = {id}"))
  if status.is_void() { return }
  tx.must_change("""
    update {lines} set status = 'withdrawn', status_by = {viewer.id}, status_at = now()
    where id = {id}
    """)
}

data LineRow is Row {
  id: Int,
  child_id: Int,
  provider_id: Int,
  date: Date,
  start_minute: Minute,
  end_minute: Minute,
  submitted_start_minute: Minute,
  submitted_end_minute: Minute,
  kind: LineKind,
  status: Status,
  overlapping: List<Int>,
  paid_minutes: Int,
  hold: Hold?,
}

data LineView is Json {
  id: Int,
  child_id: Int,
  provider_id: Int,
  date: Date,
  start: ClockTime,
  end: ClockTime,
  submitted_start: ClockTime?,  // These two are shown while either time differs from them.
  submitted_end: ClockTime?,
  kind: LineKind,
  status: Status,
  overlaps: List<Int>,  // The other lines that claim some of the same minutes.
  paid_minutes: Int,
  held_because: Hold?,  // Why the rest wasn't paid, when the month was last paid.
}

fn LineRow.view(self) -> LineView {
  is_corrected = @start_minute != @submitted_start_minute or @end_minute != @submitted_end_minute
  LineView {
    id: @id,
    child_id: @child_id,
    provider_id: @provider_id,
    date: @date,
    start: ClockTime { minute: @start_minute },
    end: ClockTime { minute: @end_minute },
    submitted_start: if is_corrected {
      ClockTime { minute: @submitted_start_minute }
    } else {
      none
    },
    submitted_end: if is_corrected { ClockTime { minute: @submitted_end_minute } } else { none },
    kind: @kind,
    status: @status,
    overlaps: @overlapping,
    paid_minutes: @paid_minutes,
    held_because: @hold,
  }
}

data Filter is http.Query { child_id: Int? = none, provider_id: Int? = none }
type Paging = owned.Wanted<500>

fn list_lines(viewer: Viewer, month: Month, filter: Filter, paging: Paging) -> Page<LineView> {
  page_of(lines_in(viewer, month, filter), paging)
}

fn list_flagged(viewer: Viewer, month: Month, filter: Filter, paging: Paging) -> Page<LineView> {
  flagged = lines_in(viewer, month, filter)
    .where("status in ('unconfirmed', 'disputed') or cardinality(overlapping) > 0")

  page_of(flagged, paging)
}

fn lines_in(viewer: Viewer, month: Month, filter: Filter) -> sql.Rows<LineRow> {
  var rows: sql.Rows<LineRow> = """
    select id, child_id, provider_id, date, start_minute, end_minute, kind, status, hold,
      coalesce(submitted_start_minute, start_minute) as submitted_start_minute,
      coalesce(submitted_end_minute, end_minute) as submitted_end_minute,
      array(
        select other_id from {access.overlaps()} pair where line_id = line.id order by other_id
      ) as overlapping,
      coalesce((
        select minutes from {access.paid_minutes()} paid where line_id = line.id
      ), 0) as paid_minutes
    from {viewer.lines()} where date between {month.first_day()} and {month.last_day()}
    """

  if filter.child_id is some(id) { rows = rows.where("child_id = {id}") }
  if filter.provider_id is some(id) { rows = rows.where("provider_id = {id}") }
  rows
}

fn page_of(rows: sql.Rows<LineRow>, paging: Paging) -> Page<LineView> {
  page = db.page<LineRow>(rows, "date, id", paging.page())
  Page { items: page.items.map(line => line.view()), next: page.next }
}
