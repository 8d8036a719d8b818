// Plays random histories on the server and on a plain model, which shares no code with it. This is
// what checks the loading and saving on either side of the proved settlement.
import json
import keys { KeyChecks }
import random { Rng }
import server/scenarios { Reply }
import ./care { Status }
import ./scenes { AwardBody, Person, admin, with_rules }

with scenarios, Keys, KeyChecks = scenes.test_keys()

// In order, and at the edges of weeks, months and years. `award` is 0 for a child's first award,
// and 1 for the second, which begins in midweek.
data ModelDate { text: Text, week: Int, award: Int }

const dates: List<ModelDate> = [
  ModelDate { text: "2026-01-01", week: 0, award: 0 },
  ModelDate { text: "2026-11-30", week: 1, award: 0 },
  ModelDate { text: "2026-12-06", week: 1, award: 0 },
  ModelDate { text: "2026-12-28", week: 2, award: 0 },
  ModelDate { text: "2026-12-31", week: 2, award: 1 },
  ModelDate { text: "2027-01-01", week: 2, award: 1 },
  ModelDate { text: "2027-01-04", week: 3, award: 1 },
]

const months: List<Text> = ["2026-01", "2026-11", "2026-12", "2027-01"]

// Provider 0 is a center, and 1 a home. The rules change in 2027.
fn model_price(month: Str, provider: Int, hours: Int) -> Int {
  if hours == 0 { return 0 }
  if month == "2027-01" {
    return if hours >= 2 { [51, 37][provider] } else { [30, 20][provider] }
  }

  if hours >= 5 { [50, 35][provider] } else { [30, 20][provider] }
}

// Its id is its position, counting from 1. It's paid from its start, an hour at a time.
data Entry {
  child: Int,
  provider: Int,
  day: Int,
  from: Int,
  to: Int,
  is_absent: Bool,
  status: Status = :unconfirmed,
  paid_hours: Int = 0,
  submitted: (Int, Int),
  was_corrected: Bool = false,
}

fn Entry.hours(self) -> List<Int> { List.filled_by(@to - @from, i => @from + i) }

fn Entry.is_in(self, month: Str) -> Bool { dates[@day].text.starts_with(month) }

fn Entry.month(self) -> Text { dates[@day].text[..7] }
fn Entry.is_gone(self) -> Bool { @status is :withdrawn | :reversed }

fn Entry.meets(self, other: Entry) -> Bool {
  @child == other.child and @day == other.day and @from < other.to and other.from < @to
}

data Terms { id: Int, hours: Int, absences: Int }

// A provider's money, in cents. `shares` has their part of each month's contribution.
data Purse { shares: Map<Text, Int> = Map(), owed: Int = 0, payable: Int = 0, repaid: Int = 0 }

fn Purse.share(self, month: Str) -> Int { @shares.get(month) else 0 }

data Model {
  parent: Person,
  providers: List<Person>,
  terms: List<List<Terms>>,
  entries: List<Entry> = [],
  purses: List<Purse> = [Purse {}, Purse {}],
  contributions: Map<Text, Int> = Map.of_pairs([("2026-01", 45), ("2027-01", 25)]),
}

// The month of the contribution that's in force.
fn Model.contribution_from(self, month: Text) -> Text {
  @contributions.keys().filter(from => from <= month).max() else panic("the first month has one")
}

fn Model.award_body(self, award: Int, terms: Terms) -> AwardBody {
  AwardBody {
    provider_ids: @providers.map(provider => provider.id),
    first_day: ["2026-01-01", "2026-12-31"][award],
    last_day: ["2026-12-30", "2027-12-31"][award],
    weekly_hours: scenes.Hours.units(terms.hours * 100),
    paid_absences: terms.absences,
  }
}

// Family 1 has children 1 and 2. Another family has been paid in the same weeks by the same center.
fn set_up(edit rng: Rng) -> Model {
  new_rules = scenes.usual_rules.replace("300", "120").replace("50", "51").replace("35", "37")
  expect admin().put("/rules/2027-01", new_rules.replace("proportional", "largest_first")).status()
    == 204
  lees = scenes.add_household("lee", contribution: 45)
  _ = scenes.enroll_child(lees.id, "sibling")
  expect scenes.set_contribution(lees.id, "2027-01", 25).status() == 204

  kim = scenes.add_shared_child("kim", contribution: 7)
  kim.attend(kim.center, ["2026-12-28 10:00-18:00 absent"])
  expect kim.pay("2026-12").int_at("payment_ids.size") == 1

  var model = Model { parent: lees.parent, providers: [kim.center, kim.home], terms: [[], []] }
  for child in 0..2 {
    for award in 0..2 {
      terms = Terms { id: 0, hours: 2 + rng.below(9), absences: rng.below(3) }
      id = model.award_body(award, terms).add_for(child + 1).int_at("id")
      model.terms[child].push(Terms { ..terms, id })
    }
  }

  model
}

// The other family has line 1.
fn line_id(at: Int) -> Int { at + 2 }

fn Model.submit(edit self, entry: Entry) {
  kind = if entry.is_absent { "absent" } else { "attended" }
  line = "{dates[entry.day].text} {entry.from}:00-{entry.to}:00 {kind}"
  is_repeat =
    @entries.any(own => own.provider == entry.provider and not own.is_gone() and own.meets(entry))
  reply = @providers[entry.provider].submit(entry.child + 1, [line])
  expect reply.status() == if is_repeat { 409 } else { 201 }
  if not is_repeat { @entries.push(entry) }
}

// A confirmation has the times in `seen`, or else only the line's id.
fn Model.confirm(edit self, at: Int, seen: (Int, Int)? = none) {
  entry = @entries[at]
  (reply, is_for_its_times) = if seen is some((from, to)) {
    times = scenes.SeenLine { id: line_id(at), start: clock(from), end: clock(to) }
    (@parent.confirm_times([times]), (from, to) == (entry.from, entry.to))
  } else {
    (@parent.confirm([line_id(at)]), not entry.was_corrected)
  }

  is_refused = entry.is_gone() or not is_for_its_times
  expect reply.status() == if is_refused { 409 } else { 204 }
  if not is_refused { @entries[at].status = :confirmed }
}

fn Model.dispute(edit self, at: Int) {
  is_refused = @entries[at].is_gone() or @entries[at].paid_hours > 0
  expect @parent.dispute([line_id(at)]).status() == if is_refused { 409 } else { 204 }
  if not is_refused { @entries[at].status = :disputed }
}

fn Model.withdraw(edit self, at: Int) {
  entry = @entries[at]
  is_refused = entry.paid_hours > 0
  reply = @providers[entry.provider].client.delete("/lines/{line_id(at)}")
  expect reply.status() == if is_refused { 409 } else { 204 }
  if not is_refused and not entry.is_gone() { @entries[at].status = :withdrawn }
}

fn clock(hour: Int) -> Text { "{hour.zero_pad(2)}:00" }

// `by` is a provider, or none for staff. All of the model's dates have ended.
fn Model.correct(edit self, by: Int?, picked: [Int], from: Int?, to: Int?) {
  var after = @entries
  for at in picked {
    after[at].from = from else after[at].from
    after[at].to = to else after[at].to
    after[at].was_corrected = true
  }

  lines = picked.map(at => after[at])
  expected = if by is some(provider) and lines.any(line => line.provider != provider) {
    "404"
  } else if lines.any(line => line.is_gone()) {
    "409 withdrawn"
  } else if lines.any(line => line.paid_hours > 0) {
    "409 already_paid"
  } else if lines.any(line => line.from >= line.to) {
    "400"
  } else if lines.any(line => {
    after.count(own => own.provider == line.provider and not own.is_gone() and own.meets(line)) > 1
  }) {
    "409 duplicate_line"
  } else {
    "204"
  }

  ids = picked.map(at => line_id(at))
  (start, end) = (from.map(hour => clock(hour)), to.map(hour => clock(hour)))
  corrector = if by is some(provider) { @providers[provider] } else { scenes.first_admin() }
  expect scenes.outcome(corrector.correct(ids, start, end)) == expected
  if expected != "204" { return }
  for at, edit entry in after {
    if entry.status == :confirmed
        and entry.hours().any(hour => not @entries[at].hours().has(hour)) {
      entry.status = :unconfirmed
    }
  }

  @entries = after
}

// The child's paid hours in the fullest week in which the award has paid, and their dates of paid
// absence in the fullest year in which it has paid one.
fn Model.fullest(self, child: Int, award: Int) -> (Int, Int) {
  paid = @entries.filter(each => each.child == child and each.paid_hours > 0)
  var hours = 0, absences = 0
  for own in paid {
    date = dates[own.day]
    if date.award != award { continue }
    hours = max(
      hours,
      paid.filter(each => dates[each.day].week == date.week).sum(each => each.paid_hours),
    )
    if not own.is_absent { continue }
    in_year = paid.filter(each => each.is_absent and each.is_in(date.text[..4]))
    absences = max(absences, Set.of(in_year.map(each => each.day)).size)
  }

  (hours, absences)
}

fn Model.amend_award(edit self, child: Int, award: Int, hours: Int, absences: Int) {
  before = @terms[child][award]
  (paid_hours, paid_absences) = @fullest(child, award)
  is_refused =
    hours < min(before.hours, paid_hours) or absences < min(before.absences, paid_absences)
  after = Terms { ..before, hours, absences }
  expect @award_body(award, after).replace(before.id).status() == if is_refused { 409 } else { 204 }
  if not is_refused { @terms[child][award] = after }
  @check_within_awards()
}

// However the awards were amended, no week or year is above the largest that paid in it.
fn Model.check_within_awards(self) {
  paid = @entries.filter(each => each.paid_hours > 0)
  for _, week in paid.group_by(each => (each.child, dates[each.day].week)) {
    hours = week.sum(each => each.paid_hours)
    expect week.any(each => hours <= @terms[each.child][dates[each.day].award].hours)
  }

  for _, year in paid
      .filter(each => each.is_absent)
      .group_by(each => (each.child, each.is_in("2026"))) {
    absences = Set.of(year.map(each => each.day)).size
    expect year.any(each => absences <= @terms[each.child][dates[each.day].award].absences)
  }
}

fn Model.change_contribution(edit self, month: Text, amount: Int) {
  var after = copy self
  after.contributions[month] = amount
  is_refused =
    @entries.any(entry => entry.paid_hours > 0 and after.contribution_from(entry.month()) == month)
  reply = scenes.set_contribution(1, month, Usd.units(amount * 100))
  expect scenes.outcome(reply) == if is_refused { "409 already_paid" } else { "204" }
  if not is_refused { self = after }
}

// `used` has an award's number for each hour or absence that's been paid. The first award counts
// only its own, and the second counts both.
fn has_room(award: Int, limits: [Int], used: [Int]) -> Bool {
  if award == 1 { return used.size < limits[1] }
  used.count(each => each == 0) < limits[0] and used.size < max(limits[0], limits[1])
}

fn Model.can_pay_an_hour(self, entry: Entry) -> Bool {
  date = dates[entry.day]
  terms = @terms[entry.child]
  paid = @entries.filter(each => each.child == entry.child and each.paid_hours > 0)
  hours = paid
    .filter(each => dates[each.day].week == date.week)
    .flat_map(each => List.filled(each.paid_hours, dates[each.day].award))
  absent_days =
    Set.of(paid.filter(each => each.is_absent and each.is_in(date.text[..4])).map(each => each.day))
  absences = absent_days.map(day => dates[day].award)
  entry.status == :confirmed
    and entry.from + entry.paid_hours < entry.to
    and @entries.count(other => other.status == :confirmed and other.meets(entry)) == 1
    and has_room(date.award, terms.map(each => each.hours), hours)
    and (not entry.is_absent
      or absent_days.has(entry.day)
      or has_room(date.award, terms.map(each => each.absences), absences))
}

fn Model.earned(self, month: Str, provider: Int) -> Int {
  @entries
    .filter(entry => entry.provider == provider and entry.is_in(month))
    .group_by(entry => (entry.child, entry.day))
    .values()
    .sum(day => model_price(month, provider, day.sum(entry => entry.paid_hours)))
}

fn cents_at(reply: Reply, path: Str) -> Int {
  (Usd.read(reply.text_at(path)) else panic("{path} isn't an amount")).units
}

fn Model.pay(edit self, month: Str) {
  paid = admin().post("/families/1/months/{month}/payments", "")
  expect paid.status() == 200
  for i in 0..paid.int_at("payment_ids.size") {
    @receive(month, admin().get("/payments/{paid.int_at("payment_ids.{i}")}"))
  }

  earliest_first =
    List.filled_by(@entries.size, at => at).sorted_by(at => (@entries[at].day, @entries[at].from))
  for at in earliest_first {
    while @entries[at].is_in(month) and @can_pay_an_hour(@entries[at]) {
      @entries[at].paid_hours += 1
    }
  }

  @check_lines(month)
  @check_flagged_lines(month)
  @check_within_awards()
  @check_payments(month)
}

// The model takes a payment's share as it's given, and check_payments tests the total.
fn Model.receive(edit self, month: Str, reply: Reply) {
  edit purse = @purses[if reply.int_at("payment.provider_id") == @providers[0].id { 0 } else { 1 }]
  share = cents_at(reply, "payment.contribution")
  net = cents_at(reply, "payment.gross") - share
  recovered = min(net, purse.owed)
  expect cents_at(reply, "payment.recovered") == recovered
  expect cents_at(reply, "payment.payable") == net - recovered
  purse.shares.get_or_insert(month, 0) += share
  purse.owed -= recovered
  purse.payable += net - recovered
}

// The lines share a provider and a month.
fn Model.reverse(edit self, picked: [Int]) {
  reply = scenes.reverse_lines(picked.map(at => line_id(at)))
  if picked.any(at => @entries[at].paid_hours == 0) {
    expect reply.text_at("code") == "not_paid"
    return
  }

  (own, month) = (@entries[picked[0]].provider, @entries[picked[0]].month())
  earned_before = @earned(month, own)
  for at in picked {
    @entries[at] = Entry { ..@entries[at], status: :reversed, paid_hours: 0 }
  }

  other = 1 - own
  excess = max(@purses[own].share(month) - @earned(month, own) * 100, 0)
  moved = min(excess, @earned(month, other) * 100 - @purses[other].share(month))
  expect reply.int_at("adjustments.size") == if moved > 0 { 2 } else { 1 }
  @adjust(reply, "adjustments.0", own, month, (@earned(month, own) - earned_before) * 100, -excess)
  if moved > 0 { @adjust(reply, "adjustments.1", other, month, 0, moved) }
  @check_payments(month)
}

fn Model.adjust(
  edit self,
  reply: Reply,
  path: Str,
  provider: Int,
  month: Str,
  gross: Int,
  share: Int,
) {
  expect reply.int_at("{path}.provider_id") == @providers[provider].id
  expect ["gross", "contribution", "net"].map(field => cents_at(reply, "{path}.{field}"))
    == [gross, share, gross - share]
  @purses[provider].shares.get_or_insert(month, 0) += share
  @purses[provider].owed += share - gross
}

fn Model.repay(edit self, provider: Int, cents: Int) {
  path = "/providers/{@providers[provider].id}/repayments"
  reply = admin().post(path, json.object().put("amount", Usd.units(cents)).finish())
  edit purse = @purses[provider]
  expect reply.status() == if cents > purse.owed { 409 } else { 201 }
  if cents > purse.owed { return }
  purse.owed -= cents
  purse.repaid += cents
}

fn Model.check_lines(self, month: Str) {
  page = @parent.client.get("/months/{month}/lines")
  expect page.int_at("items.size") == @entries.count(entry => entry.is_in(month))
  for i in 0..page.int_at("items.size") {
    entry = @entries[page.int_at("items.{i}.id") - line_id(0)]
    is_owed = not entry.is_gone() and entry.from + entry.paid_hours < entry.to
    expect page.int_at("items.{i}.paid_minutes") == entry.paid_hours * 60
    expect page.json_at("items.{i}").contains("held_because") == is_owed
    expect ["status", "start", "end"].map(field => page.text_at("items.{i}.{field}"))
      == ["{entry.status}", clock(entry.from), clock(entry.to)]
    if entry.submitted == (entry.from, entry.to) {
      expect not page.json_at("items.{i}").contains("submitted_")
    } else {
      expect page.text_at("items.{i}.submitted_start") == clock(entry.submitted.0)
      expect page.text_at("items.{i}.submitted_end") == clock(entry.submitted.1)
    }
  }
}

fn Model.check_flagged_lines(self, month: Str) {
  flagged = @parent.client.get("/months/{month}/flagged-lines")
  ids = List.filled_by(flagged.int_at("items.size"), i => flagged.int_at("items.{i}.id"))
  for at, entry in @entries {
    claimants =
      @entries.count(other => other.status is :unconfirmed | :confirmed and other.meets(entry))
    is_flagged =
      entry.status is :unconfirmed | :disputed or (entry.status == :confirmed and claimants > 1)
    expect ids.has(line_id(at)) == (is_flagged and entry.is_in(month))
  }
}

// The total of a field over one provider's items in a list.
fn total(page: Reply, provider: Person, field: Str) -> Int {
  List
    .filled_by(page.int_at("items.size"), i => "items.{i}")
    .filter(item => page.int_at("{item}.provider_id") == provider.id)
    .sum(item => cents_at(page, "{item}.{field}"))
}

fn Model.check_payments(self, month: Str) {
  pages = ["payments", "adjustments"].map(list => @parent.client.get("/months/{month}/{list}"))
  for at, provider in @providers {
    purse = @purses[at]
    expect pages[..].sum(page => total(page, provider, "gross")) == @earned(month, at) * 100
    expect pages[..].sum(page => total(page, provider, "contribution")) == purse.share(month)
    expect 0 <= purse.share(month) <= @earned(month, at) * 100

    // What the provider is left with is what their unreversed care earned, less their shares.
    owed = cents_at(admin().get("/providers/{provider.id}/balance"), "owed")
    expect owed == purse.owed
    expect purse.payable - purse.repaid - owed
      == months.sum(each => @earned(each, at) * 100 - purse.share(each))
  }

  expect @purses.sum(purse => purse.share(month))
    == min(@contributions[@contribution_from(month)], @earned(month, 0) + @earned(month, 1)) * 100
}

// ## What a history can hold

// A history has two halves, and every month is paid after each. The columns say how many steps of
// that kind a half has on average. Those that need paid care wait for the second.
table Step            | first_half: F64 | second_half: F64 {
  submit              | 25.0            | 13.3
  confirm             | 2.8             | 1.5
  dispute             | 2.8             | 1.5
  withdraw            | 2.8             | 1.5
  correct             | 16.7            | 10.0
  pay                 | 12.5            | 6.7
  raise_award         | 4.2             | 2.2
  change_contribution | 5.0             | 0.0
  trim_award          | 0.0             | 8.0
  reverse_lines       | 0.0             | 7.6
  start_over          | 0.0             | 1.9
  repay               | 0.0             | 3.8
}

// `averages` is one of Step's columns.
fn Model.play_half(edit self, averages: [F64], edit rng: Rng) {
  count = averages.sum().round().to_int() else panic("the averages are small")
  for _ in 0..count {
    @take_step(Step.all[rng.weighted(averages) else panic("a half has some steps")], edit rng)
  }

  for month in months { @pay(month) }
}

fn Model.take_step(edit self, step: Step, edit rng: Rng) {
  match step {
    :submit => @submit_some(edit rng)
    :confirm => @confirm(@any_line(edit rng) else return)
    :dispute => @dispute(@any_line(edit rng) else return)
    :withdraw => @withdraw(@any_line(edit rng) else return)
    :correct => @correct_some(edit rng)
    :pay => @pay(any_month(edit rng))
    :raise_award => @raise_award(rng.below(2), rng.below(2))
    :change_contribution => @change_contribution(any_month(edit rng), rng.below(90))
    :trim_award => @trim_award(edit rng)
    :reverse_lines => @reverse_some(edit rng)
    :start_over => @start_over(any_month(edit rng), edit rng)
    :repay => @repay(rng.below(2), 1 + rng.below(3000))
  }
}

fn any_month(edit rng: Rng) -> Text { months[rng.below(months.size)] }

fn Model.any_line(self, edit rng: Rng) -> Int? {
  if @entries.is_empty() { none } else { rng.below(@entries.size) }
}

// Mostly it's for the first child, and the parent then confirms the newest line.
fn Model.submit_some(edit self, edit rng: Rng) {
  from = 10 + rng.below(9)
  to = from + 1 + rng.below(5)
  @submit(Entry {
    child: if rng.below(4) == 0 { 1 } else { 0 },
    provider: rng.below(2),
    day: rng.below(dates.size),
    from,
    to,
    submitted: (from, to),
    is_absent: rng.below(3) == 0,
  })

  if rng.below(5) > 0 { @confirm(@entries.size - 1) }
}

fn Model.raise_award(edit self, child: Int, award: Int) {
  terms = @terms[child][award]
  @amend_award(child, award, terms.hours + 2, terms.absences + 1)
}

// One figure or both are set to within one of what's been paid.
fn Model.trim_award(edit self, edit rng: Rng) {
  (child, award) = (if rng.below(4) == 0 { 1 } else { 0 }, rng.below(2))
  terms = @terms[child][award]
  (paid_hours, paid_absences) = @fullest(child, award)
  hours = max(paid_hours - 1 + rng.below(3), 0)
  absences = max(paid_absences - 1 + rng.below(3), 0)
  match rng.below(3) {
    0 => @amend_award(child, award, hours, terms.absences)
    1 => @amend_award(child, award, terms.hours, absences)
    else => @amend_award(child, award, hours, absences)
  }
}

// Mostly these are paid lines, and sometimes one is repeated or isn't paid.
fn Model.reverse_some(edit self, edit rng: Rng) {
  all = List.filled_by(@entries.size, at => at)
  first = rng.choice(all.filter(at => @entries[at].paid_hours > 0)) else return
  alike = all.filter(
    at => @entries[at].provider == @entries[first].provider
      and @entries[at].is_in(@entries[first].month())
  )

  var picked: List<Int> = [first]
  for at in alike {
    if rng.below(if @entries[at].paid_hours > 0 { 3 } else { 12 }) == 0 { picked.push(at) }
  }

  @reverse(picked)
}

// Reverses all of a month, a provider at a time, and tries for another contribution after each.
fn Model.start_over(edit self, month: Text, edit rng: Rng) {
  for provider in 0..2 {
    paid = List
      .filled_by(@entries.size, at => at)
      .filter(
        at => @entries[at].provider == provider
          and @entries[at].is_in(month)
          and @entries[at].paid_hours > 0
      )

    if not paid.is_empty() { @reverse(paid) }
    @change_contribution(month, rng.below(90))
  }
}

// Mostly it's one of the newest lines, and its times move by an hour or not at all.
fn Model.correct_some(edit self, edit rng: Rng) {
  if @entries.is_empty() { return }
  var picked: List<Int> = [@entries.size - 1 - rng.below(min(@entries.size, 3))]
  while rng.below(3) == 0 { picked.push(rng.below(@entries.size)) }

  first = copy @entries[picked[0]]
  by: Int? = if rng.below(2) == 0 { first.provider } else { none }
  (from, to) = (max(first.from - 1 + rng.below(3), 0), min(first.to - 1 + rng.below(3), 24))
  match rng.below(3) {
    0 => @correct(by, picked, from, none)
    1 => @correct(by, picked, none, to)
    else => @correct(by, picked, from, to)
  }

  // The parent may then confirm it, by its id or with its old or new times.
  now = (@entries[picked[0]].from, @entries[picked[0]].to)
  match rng.below(6) {
    0 => @confirm(picked[0])
    1 => @confirm(picked[0], (first.from, first.to))
    2 | 3 => @confirm(picked[0], now)
    else => {}
  }
}

test "the lines and payments of any history are those of a plain model" (seed: u16) {
  set_time_limit(4m)
  with_rules(() => {
    var rng = random.new(seed)
    var model = set_up(edit rng)
    model.play_half(Step.all.map(step => step.first_half), edit rng)
    model.play_half(Step.all.map(step => step.second_half), edit rng)
  })
}
