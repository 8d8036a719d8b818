// Who is calling, and which rows they may reach. A statement takes each table from one of these
// functions, so a handler can't forget whose rows it's allowed.

import error
import json { Json }
import keys
import sql { Everyone, Row, Rows, Writable }
import server/auth
import server/http
import server/owned
import server/tables
import server/verbs
import ./debt { Balance }

// ## Callers

// In order of rank, since the library knows a role by its number.
pub type Role = parent | provider | caseworker | admin
pub Role is Json
pub Role is Row

// A caseworker or an admin, who may reach every family's records.
pub check Office {}

pub Office is verbs.Caller<Text> {
  checks = ["caseworker"]
  fn admit(take _by: http.Staff<Text>, _given: (), edit _tx: verbs.NoDatabase) -> Office {
    Office {}
  }
}

// The same callers, for a route that records who acted.
pub check StaffMember { pub id: Int, pub office: Office }

pub StaffMember is verbs.Caller<Text> {
  checks = ["caseworker"]

  fn admit(take by: http.Staff<Text>, _given: (), edit _tx: verbs.NoDatabase) -> StaffMember {
    StaffMember { id: account_id(by.id), office: Office {} }
  }
}

pub check Provider { pub id: Int }

pub Provider is verbs.Caller<Text> {
  checks = ["provider"]

  fn admit(take by: http.SignedIn<Text>, _given: (), edit _tx: verbs.NoDatabase) -> Provider {
    if by.role != Int(Role.provider) { fail error.forbidden("only a provider may do that") }
    Provider { id: account_id(by.id) }
  }
}

pub check Parent { pub id: Int }

pub Parent is verbs.Caller<Text> {
  checks = ["parent"]

  fn admit(take by: http.SignedIn<Text>, _given: (), edit _tx: verbs.NoDatabase) -> Parent {
    if by.role != Int(Role.parent) { fail error.forbidden("only a parent may do that") }
    Parent { id: account_id(by.id) }
  }
}

// Anyone who is signed in. Their role decides which rows they see.
pub check Viewer { pub id: Int, role: Role }

pub Viewer is verbs.Caller<Text> {
  checks = []

  fn admit(take by: http.SignedIn<Text>, _given: (), edit _tx: verbs.NoDatabase) -> Viewer {
    viewer_of(by)
  }
}

// Someone who may correct or withdraw lines. That's staff, or a provider for their own.
pub check LineEditor { pub id: Int, is_staff: Bool }

// `action` is what a parent is told that they can't do.
pub fn Viewer.as_line_editor(self, action: Literal) -> LineEditor {
  is_staff = match @role {
    :parent => fail error.forbidden("a parent can dispute a line, but not {action} it")
    :provider => false
    :caseworker | :admin => true
  }

  LineEditor { id: @id, is_staff }
}

// The same callers, for corrections, which refuse a parent before they read the request.
pub check Corrector { pub editor: LineEditor }

pub Corrector is verbs.Caller<Text> {
  checks = ["not a parent"]

  fn admit(take by: http.SignedIn<Text>, _given: (), edit _tx: verbs.NoDatabase) -> Corrector {
    Corrector { editor: viewer_of(by).as_line_editor("correct") }
  }
}

fn viewer_of(caller: http.SignedIn<Text>) -> Viewer {
  Viewer { id: account_id(caller.id), role: Role.all[caller.role] }
}

fn account_id(id: Str) -> Int {
  id.to_int() else panic("sign_in gives an account's number as its id")
}

pub type Admin = verbs.HasRole<Text, 3>
expect Int(Role.admin) == 3

// The first migration adds this account.
const first_admin_id: Str = "1"

data TokenOwner is Row { id: Int, role: Role }

// The first admin's token is a setting. Every other is stored, as its hash.
pub fn sign_in(request: http.SignInRequest, admin_token: keys.Key) -> auth.SignIn<Text> {
  proof = auth.verify_key("ADMIN_TOKEN", request.bearer(), admin_token) catch e {
    return auth.key_unavailable(e)
  }

  if proof is not none {
    return auth.by_proof_lookup(proof, _ => :found(copy first_admin_id, Int(Role.admin)))
  }

  auth.by_hash(request.bearer(), hash => {
    owner = Accounts.whole().find_by_token<TokenOwner>("token_hash", hash) else return :unknown
    :found("{owner.id}", Int(owner.role))
  })
}

// ## Accounts

pub type Accounts {}

Accounts is tables.Shared {
  name = "account"
  fixed = ["role", "provider_kind"]
}

pub fn accounts_to_manage(_: Admin) -> Writable<Accounts, Everyone> { Accounts.rows() }
pub fn Office.accounts(self) -> Rows<Accounts> { Accounts.rows().read_only() }

// ## The office's rules

pub type OfficeRules {}
OfficeRules is tables.Shared { name = "office_rules" }

pub fn rules_to_manage(_: Admin) -> Writable<OfficeRules, Everyone> { OfficeRules.rows() }
pub fn rules() -> Rows<OfficeRules> { OfficeRules.rows().read_only() }

// ## Families

pub type Families {}

Families is tables.Shared {
  name = "family"
  fixed = ["contribution"]
}

pub type Guardians {}
Guardians is tables.Shared { name = "guardian" }

pub type Children {}

Children is tables.Shared {
  name = "child"
  fixed = ["family_id"]
}

pub type ContributionChanges {}
ContributionChanges is tables.Shared { name = "contribution_change" }

pub fn Office.contribution_changes(self) -> Writable<ContributionChanges, Everyone> {
  ContributionChanges.rows()
}

pub fn Office.families(self) -> Writable<Families, Everyone> { Families.rows() }
pub fn Office.guardians(self) -> Writable<Guardians, Everyone> { Guardians.rows() }
pub fn Office.children(self) -> Writable<Children, Everyone> { Children.rows() }

// For any table that has a family_id.
fn in_family_of<T: sql.Named>(parent_id: Int) -> sql.Where<T> {
  """
    family_id in (select guardian.family_id from {Guardians.rows()} where guardian.parent_id = {parent_id})
    """
}

fn children_of_parent(id: Int) -> Rows<Children> {
  Children.rows().where(in_family_of(id)).read_only()
}

pub fn Viewer.children(self) -> Rows<Children> {
  match @role {
    :parent => children_of_parent(@id)
    :provider => Children.rows()
      .where("id in (select award.child_id from {awards_of_provider(@id)})")
      .read_only()
    :caseworker | :admin => Children.rows().read_only()
  }
}

// ## Awards

pub type Awards {}

Awards is tables.Shared {
  name = "award"
  fixed = ["child_id"]
}

pub type Approvals {}
Approvals is tables.Shared { name = "approval" }

pub fn Office.awards(self) -> Writable<Awards, Everyone> { Awards.rows() }
pub fn Office.approvals(self) -> Writable<Approvals, Everyone> { Approvals.rows() }

fn awards_of_parent(id: Int) -> Rows<Awards> {
  Awards.rows().where("child_id in (select child.id from {children_of_parent(id)})").read_only()
}

fn approvals_of_provider(id: Int) -> Rows<Approvals> {
  Approvals.rows().where("provider_id = {id}").read_only()
}

fn awards_of_provider(id: Int) -> Rows<Awards> {
  Awards.rows()
    .where("id in (select approval.award_id from {approvals_of_provider(id)})")
    .read_only()
}

pub fn Provider.awards(self) -> Rows<Awards> { awards_of_provider(@id) }

pub fn Viewer.awards(self) -> Rows<Awards> {
  match @role {
    :parent => awards_of_parent(@id)
    :provider => awards_of_provider(@id)
    :caseworker | :admin => Awards.rows().read_only()
  }
}

pub fn Viewer.approvals(self) -> Rows<Approvals> {
  match @role {
    :parent => Approvals.rows()
      .where("award_id in (select award.id from {awards_of_parent(@id)})")
      .read_only()
    :provider => approvals_of_provider(@id)
    :caseworker | :admin => Approvals.rows().read_only()
  }
}

// ## Attendance

// Only a line's times can be corrected. The database lets no confirmed line gain a minute.
pub type Lines {}

Lines is tables.Shared {
  name = "line"
  fixed = ["child_id", "provider_id", "date", "kind"]
}

fn lines_of_provider(id: Int) -> Writable<Lines, Everyone> {
  Lines.rows().restrict_to("provider_id = {id}")
}

fn lines_of_parent(id: Int) -> Writable<Lines, Everyone> {
  Lines.rows().where("child_id in (select child.id from {children_of_parent(id)})")
}

pub fn Office.lines(self) -> Writable<Lines, Everyone> { Lines.rows() }
pub fn Provider.lines(self) -> Writable<Lines, Everyone> { lines_of_provider(@id) }
pub fn Parent.lines(self) -> Writable<Lines, Everyone> { lines_of_parent(@id) }

pub fn LineEditor.lines(self) -> Writable<Lines, Everyone> {
  if @is_staff { Lines.rows() } else { lines_of_provider(@id) }
}

pub fn Viewer.lines(self) -> Rows<Lines> {
  match @role {
    :parent => lines_of_parent(@id).read_only()
    :provider => lines_of_provider(@id).read_only()
    :caseworker | :admin => Lines.rows().read_only()
  }
}

pub data Overlap is Row { line_id: Int, other_id: Int }

// The pairs of lines that claim some of the same minutes. It looks across providers, so it gives
// nothing but ids. A disputed, withdrawn or reversed line no longer claims any minutes.
pub fn overlaps() -> Rows<Overlap> {
  """
    select one.id as line_id, other.id as other_id from {Lines.rows()} one
    join {Lines.rows()} other on other.child_id = one.child_id and other.date = one.date
    where other.id <> one.id
      and other.start_minute < one.end_minute and one.start_minute < other.end_minute
      and one.status in ('unconfirmed', 'confirmed') and other.status in ('unconfirmed', 'confirmed')
    """
}

// ## Payments

pub type Payments {}
Payments is tables.Shared { name = "payment" }

pub type PaidDays {}
PaidDays is tables.Shared { name = "paid_day" }

pub type Spans {}
Spans is tables.Shared { name = "span" }

pub fn Office.payments(self) -> Writable<Payments, Everyone> { Payments.rows() }
pub fn Office.paid_days(self) -> Writable<PaidDays, Everyone> { PaidDays.rows() }
pub fn Office.spans(self) -> Writable<Spans, Everyone> { Spans.rows() }
pub fn payments_for_admin(_: Admin) -> Rows<Payments> { Payments.rows().read_only() }

pub fn Viewer.payments(self) -> Rows<Payments> {
  all = Payments.rows().read_only()
  match @role {
    :parent => all.where(in_family_of(@id))
    :provider => all.where("provider_id = {@id}")
    :caseworker | :admin => all
  }
}

pub fn Viewer.paid_days(self) -> Rows<PaidDays> {
  PaidDays.rows().where("payment_id in (select payment.id from {@payments()})").read_only()
}

pub data PaidMinutes is Row { line_id: Int, minutes: Int }

// For the lines that a caller can already see.
pub fn paid_minutes() -> Rows<PaidMinutes> {
  "select line_id, sum(end_minute - start_minute) as minutes from {Spans.rows()} group by line_id"
}

// ## Reversals

pub type Adjustments {}
Adjustments is tables.Shared { name = "adjustment" }

pub type ReversedSpans {}
ReversedSpans is tables.Shared { name = "reversed_span" }

pub fn Office.adjustments(self) -> Writable<Adjustments, Everyone> { Adjustments.rows() }
pub fn Office.reversed_spans(self) -> Writable<ReversedSpans, Everyone> { ReversedSpans.rows() }

pub fn Viewer.adjustments(self) -> Rows<Adjustments> {
  all = Adjustments.rows().read_only()
  match @role {
    :parent => all.where(in_family_of(@id))
    :provider => all.where("provider_id = {@id}")
    :caseworker | :admin => all
  }
}

// ## Debts

pub type Repayments {}
Repayments is tables.Shared { name = "repayment" }

pub fn Office.repayments(self) -> Writable<Repayments, Everyone> { Repayments.rows() }

// `recovered > 0` has this use an index of just those payments, and not read all of a provider's.
fn balances() -> Rows<Balance> {
  """
    select id,
      (select coalesce(sum(contribution - gross), 0) from {Adjustments.rows()}
        where provider_id = account.id) as overpaid,
      (select coalesce(sum(recovered), 0) from {Payments.rows()}
        where provider_id = account.id and recovered > 0) as recovered,
      (select coalesce(sum(amount), 0) from {Repayments.rows()} where provider_id = account.id) as repaid
    from {Accounts.rows()} where role = 'provider'
    """
}

pub fn Office.balances(self) -> Rows<Balance> { balances() }

pub fn Viewer.balances(self) -> Rows<Balance> {
  match @role {
    :parent => balances().where("false")
    :provider => balances().where("id = {@id}")
    :caseworker | :admin => balances()
  }
}

// A debt may come from another family's care.
pub fn Viewer.sees_debts(self) -> Bool {
  match @role {
    :parent => false
    :provider | :caseworker | :admin => true
  }
}

// ## Runs

pub type Runs {}
Runs is tables.Shared { name = "run" }

pub type RunFamilies {}
RunFamilies is tables.Shared { name = "run_family" }

pub fn Office.runs(self) -> Writable<Runs, Everyone> { Runs.rows() }
pub fn Office.run_families(self) -> Writable<RunFamilies, Everyone> { RunFamilies.rows() }

// These have no caller, so package.stet lets only runs.stet use them.
pub fn office_for_job() -> Office { Office {} }
pub fn run_families_for_job() -> owned.Whole<RunFamilies, tables.Nobody> { RunFamilies.whole() }
