// The rules about attendance lines that several routes share.
import error
import sql { Row, Rows }
import time { Date }
import server/db { Tx }
import ./access { Lines }
import ./calendar { Minute }
import ./care { Status }

// Fails with 404 unless `lines` has all of the ids. A repeated id counts once, and the result is in
// no set order.
pub fn find<T: Row + sql.Named + Owned>(edit tx: Tx, ids: [Int], lines: Rows<T>) -> List<T> {
  found = tx.all<T>("select * from {lines} line where id = any({ids})")
  if found.size != Set.of(ids).size { fail error.not_found() }
  found
}

pub fn check_not_void(id: Int, status: Status) {
  if status.is_void() {
    fail error.conflict("line {id} has been {status}", code: "withdrawn")
  }
}

const void_statuses: List<Status> = Status.all.filter(status => status.is_void())

pub fn without_void(lines: Rows<Lines>) -> Rows<Lines> {
  lines.where("status <> all({void_statuses})")
}

pub data MaybePaid is Row {
  id: Int,
  child_id: Int,
  provider_id: Int,
  date: Date,
  start_minute: Minute,
  end_minute: Minute,
  status: Status,
  is_paid: Bool,
}

// A line is paid if any of its minutes are, until it's reversed.
pub fn with_is_paid(lines: Rows<Lines>) -> Rows<MaybePaid> {
  """
    select id, child_id, provider_id, date, start_minute, end_minute, status,
      exists (select 1 from {access.paid_minutes()} paid where paid.line_id = line.id) as is_paid
    from {lines}
    """
}
