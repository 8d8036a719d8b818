// The rules about attendance lines that several routes share.
import error
import sql { Row, Rows }
import time { Date }
import server/db { Tx }
import ./access { Lines }
import ./calendar { Minute }
import ./care { Status }

// Fails with 404 unless `lines` has all of the ids. A repeated id counts once, and the result is in
// no set order.
pub fn find<T: Row + sql.Named + Owned>(edit tx: Tx, ids: [Int], lines: Rows<T>) -> List<T> {
  found = tx.all<T>("select * from {lines} line where id = any({ids})")
  if found.size != Set.of(ids).size { fail error.not_found() }
  found
}

pub fn check_not_void(id: Int, status: Status) {
  if status.is_void() {
    fail error.conflict("line {id} has been {status}", code: "withdrawn")
  }
}

// These are the statuses of `Status.is_void`. Sending them as values slows a full sheet by a tenth.
pub fn without_void(lines: Rows<Lines>) -> Rows<Lines> {
  lines.where("status not in ('withdrawn', 'reversed')")
}

pub data Stored is Row {
  id: Int,
  child_id: Int,
  provider_id: Int,
  date: Date,
  start_minute: Minute,
  end_minute: Minute,
  status: Status,
  is_paid: Bool,
}

// A line is paid if any of its minutes are, until it's reversed.
pub fn with_is_paid(lines: Rows<Lines>) -> Rows<Stored> {
  """
    select id, child_id, provider_id, date, start_minute, end_minute, status,
      exists (select 1 from {access.paid_minutes()} paid where paid.line_id = line.id) as is_paid
    from {lines}
    """
}

pub data Times is Row { start_minute: Int, end_minute: Int }

// A provider's own lines can't overlap, so a sheet that's sent twice is refused. `neighbors` are
// their other lines for that child and date, including disputed ones but not void ones. A line may
// overlap another provider's, since either of them may be right.
pub fn is_duplicate(line: Times, neighbors: [Times]) -> Bool {
  neighbors.any(
    other => other.start_minute < line.end_minute and line.start_minute < other.end_minute
  )
}
