// Caseworkers reverse paid lines. Payments never change, so the difference is saved as adjustments.
import error
import json { Json }
import sql { Row }
import time { Date, YearMonth }
import server/db { Page, Tx }
import server/http { Created }
import server/owned
import server/row
import server/row_ids
import server/verbs { Verbs }
import ./access { Office, StaffMember, Viewer }
import ./care { LineIds, Month, ProviderKind, Usd }
import ./ledger
import ./line_rules
import ./office_rules
import ./reversal { Change }
import ./routes { ListRoute, MoneyFilter }

pub fn add_routes(edit router: http.Router<Text>) {
  router.change("POST /reversals", add_reversal)
  router.read("GET /months/:month/adjustments", list_adjustments)
}

pub const lists: List<ListRoute> = [routes.list_with<MoneyFilter>("/months/:month/adjustments")]

// The amounts are signed changes. Only the lines' provider has `line_ids` and `reason`.
data Adjustment is Json, Row {
  id: Int,
  family_id: Int,
  provider_id: Int,
  month: YearMonth,
  made_by: Int,
  made_at: Moment,
  gross: Usd,
  contribution: Usd,
  net: Usd,
  line_ids: List<Int>?,
  reason: Text?,
}

// An adjustment is never deleted, so a repeated request may always be shown its reason.
Adjustment is row_ids.Searchable { skip reason }

fn with_net(adjustments: sql.Rows<access.Adjustments>) -> sql.Rows<Adjustment> {
  """
    select id, family_id, provider_id, to_char(month, 'YYYY-MM') as month, made_by, made_at, gross,
      contribution, gross - contribution as net, line_ids, reason
    from {adjustments}
    """
}

fn list_adjustments(
  viewer: Viewer,
  month: Month,
  filter: MoneyFilter,
  paging: owned.Wanted<500>,
) -> Page<Adjustment> {
  rows = filter.apply(viewer.adjustments().where("month = {month.first_day()}"))
  db.page<Adjustment>(with_net(rows), "id", paging.page())
}

type Reason = Text
  where not it.is_blank() and it.char_count() <= 500, "must be 1 to 500 characters, and not blank"

data Request is Json { line_ids: LineIds, reason: Reason }
data Reversed is Json { adjustments: List<Adjustment> }

fn add_reversal(staff: StaffMember, edit tx: Tx, request: Request) -> Created<Reversed> {
  office = staff.office
  lines = find_paid_lines(office, edit tx, request.line_ids)
  var ids = List<Int>()
  for change in work_out(office, edit tx, lines) {
    ids.push(save(staff, edit tx, lines, request.reason, change))
  }

  unpay(staff, edit tx, lines, adjustment_id: ids[0])
  made = with_net(office.adjustments().read_only())
  Created(Reversed {
    adjustments: tx.all<Adjustment>("select * from {made} made where id = any({ids}) order by id"),
  })
}

// Lines that one provider was paid for, in one family's month.
data PaidLines { ids: List<Int>, provider_id: Int, family_id: Int, month: Month }

data Found is Row { id: Int, provider_id: Int, family_id: Int, date: Date, is_paid: Bool }

fn find_paid_lines(office: Office, edit tx: Tx, ids: [Int]) -> PaidLines {
  var found = line_rules.find<Found>(edit tx, ids, """
    select line.id, provider_id, family_id, date, is_paid
    from {line_rules.with_is_paid(office.lines().read_only())} line
    join {office.children()} on child.id = line.child_id
    """)

  found.sort_by(line => line.id)
  error.check(
    Set.of(found.map(line => (line.provider_id, line.family_id, line.date.year_month()))).size == 1,
    "the lines have to share one provider, family and month",
  )

  if found.first_where(line => not line.is_paid) is some(line) {
    fail error.conflict("line {line.id} has no paid minutes", code: "not_paid")
  }

  PaidLines {
    ids: found.map(line => line.id),
    provider_id: found[0].provider_id,
    family_id: found[0].family_id,
    month: found[0].date.year_month(),
  }
}

fn work_out(office: Office, edit tx: Tx, lines: PaidLines) -> List<Change> {
  rules = office_rules.require_for(edit tx, lines.month)
  kind = row.required(tx.one<ProviderKind>("""
    select provider_kind from {office.accounts()}
    where id = {lines.provider_id} and provider_kind is not null
    """))

  kept_minutes = tx.all<Int>("""
    select sum(end_minute - start_minute) from {office.spans()}
    where child_id in (select child.id from {office.children()} where child.family_id = {lines.family_id})
      and date between {lines.month.first_day()} and {lines.month.last_day()}
      and provider_id = {lines.provider_id} and line_id <> all({lines.ids})
    group by child_id, date
    """)

  earners = ledger.earners(office, edit tx, lines.family_id, lines.month)
  own = earners.first_where(earner => earner.provider_id == lines.provider_id)
    else panic("a paid line is in one of its provider's payments")
  others = earners.filter(earner => earner.provider_id != lines.provider_id)
  reversal.adjust(own, reversal.price_dates(kept_minutes, kind, rules), others, rules.division)
}

fn save(staff: StaffMember, edit tx: Tx, lines: PaidLines, reason: Str, change: Change) -> Int {
  is_own = change.provider_id == lines.provider_id
  row.required(tx.execute_one<Int>("""
    insert into {staff.office.adjustments()}
      (family_id, month, provider_id, gross, contribution, made_by, line_ids, reason)
    values ({lines.family_id}, {lines.month.first_day()}, {change.provider_id}, {change.gross},
      {change.contribution}, {staff.id}, case when {is_own} then {lines.ids}::int8[] end,
      case when {is_own} then {reason} end)
    returning id
    """))
}

// Frees the lines' minutes, and keeps a record of which payments had them.
fn unpay(staff: StaffMember, edit tx: Tx, lines: PaidLines, adjustment_id: Int) {
  office = staff.office
  tx.execute("""
    insert into {office.reversed_spans()} (line_id, payment_id, child_id, award_id, provider_id, date,
      start_minute, end_minute, kind, adjustment_id, last_payment_id)
    select line_id, payment_id, child_id, award_id, provider_id, date, start_minute, end_minute, kind,
      {adjustment_id}, (
        select max(payment.id) from {office.payments()}
        where payment.family_id = {lines.family_id} and payment.month = {lines.month.first_day()})
    from {office.spans()} where line_id = any({lines.ids})
    """)

  tx.execute("delete from {office.spans()} where line_id = any({lines.ids})")
  tx.execute("""
    update {office.lines()}
    set status = 'reversed', hold = null, status_by = {staff.id}, status_at = now()
    where id = any({lines.ids})
    """)
}
