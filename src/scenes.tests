// Helpers for the tests that run the real server beside an empty database, on a simulated network
// and clock. The clock starts on Monday 2027-03-01, just after 09:00 UTC.
import json { Json }
import keys { FakeKeys }
import tasks
import server/db { Schema }
import server/scenarios { Reply, TestClient, as_user }
import server/test_db
import ./access { Role }
import ./care { ProviderKind, Usd }
import ./database
import ./main

const admin_token: Str = "the admin's token for tests"

// The test database accepts any client, so its password is empty.
pub fn test_keys() -> FakeKeys {
  FakeKeys.with_keys([("DATABASE_URL", "".bytes), ("ADMIN_TOKEN", admin_token.bytes)])
}

pub fn with_server(scene: fn()) { test_db.run(main.main, database.Migrations.steps, scene) }

pub fn with_server_in(zone: Str, scene: fn()) {
  test_db.run(main.main, database.Migrations.steps, settings: ["TIME_ZONE={zone}"], scene)
}

fn with_token(name: Str, token: Str) -> TestClient {
  as_user(name).with_header("authorization", "Bearer {token}")
}

pub fn admin() -> TestClient { with_token("admin", admin_token) }

pub data Person { id: Int, client: TestClient }

pub fn first_admin() -> Person { Person { id: 1, client: admin() } }

pub fn add_person(name: Str, role: Role, kind: ProviderKind? = none) -> Person {
  body = json.object().put("name", name).put("role", role).put("provider_kind", kind).finish()
  id = admin().post("/accounts", body).int_at("id")
  Person { id, client: with_token(name, admin().post("/accounts/{id}/token", "").text_at("token")) }
}

pub const usual_rules: Str = `
  {"full_day_minutes": 300,
   "center": {"part_day": 30, "full_day": 50},
   "home": {"part_day": 20, "full_day": 35},
   "division": "proportional"}
  `

pub data Household { id: Int, parent: Person, child_id: Int }

pub fn add_household(name: Str, contribution: Usd = 0) -> Household {
  parent = add_person(name, :parent)
  body =
    json.object().put("name", name).put("parent_ids", [parent.id]).put("contribution", contribution)
  id = admin().post("/families", body.finish()).int_at("id")
  Household { id, parent, child_id: enroll_child(id, "{name}'s child") }
}

pub fn set_contribution(family_id: Int, month: Str, amount: Usd) -> Reply {
  body = json.object().put("amount", amount).finish()
  admin().put("/families/{family_id}/contributions/{month}", body)
}

pub fn enroll_child(family_id: Int, name: Str) -> Int {
  admin()
    .post("/families/{family_id}/children", json.object().put("name", name).finish())
    .int_at("id")
}

pub type Hours = Decimal(2)

pub data AwardBody is Json {
  provider_ids: List<Int>,
  first_day: Text = "2026-01-01",
  last_day: Text = "2027-12-31",
  weekly_hours: Hours = 40,
  paid_absences: Int = 2,
}

pub fn AwardBody.add_for(self, child_id: Int) -> Reply {
  admin().post("/children/{child_id}/awards", json.encode(self))
}

pub fn AwardBody.replace(self, id: Int) -> Reply { admin().put("/awards/{id}", json.encode(self)) }

// A child whose award is shared by a center and a home provider.
pub data SharedChild {
  family_id: Int,
  child_id: Int,
  award_id: Int,
  parent: Person,
  center: Person,
  home: Person,
}

pub fn add_shared_child(name: Str, contribution: Usd = 0, weekly_hours: Hours = 40) -> SharedChild {
  household = add_household(name, contribution)
  center = add_person("{name}'s center", :provider, :center)
  household.award_care(center, add_person("{name}'s home", :provider, :home), weekly_hours)
}

// Another family's child at the same center, who has a home provider of their own.
pub fn SharedChild.add_neighbor(self, name: Str, contribution: Usd = 0) -> SharedChild {
  household = add_household(name, contribution)
  household.award_care(@center, add_person("{name}'s home", :provider, :home))
}

// Another child of the same family, with the same providers.
pub fn SharedChild.add_sibling(self) -> SharedChild {
  child_id = enroll_child(@family_id, "sibling")
  Household { id: @family_id, parent: @parent, child_id }.award_care(@center, @home)
}

fn Household.award_care(
  self,
  center: Person,
  home: Person,
  weekly_hours: Hours = 40,
) -> SharedChild {
  award = AwardBody { provider_ids: [center.id, home.id], weekly_hours }.add_for(@child_id)
  award_id = award.int_at("id")
  SharedChild { family_id: @id, child_id: @child_id, award_id, parent: @parent, center, home }
}

data LineBody is Json { date: Text, start: Text, end: Text, kind: Text }

// A line is written as "2027-02-01 08:00-12:00", with " absent" after it if it's an absence.
pub fn Person.submit(self, child_id: Int, lines: [Text]) -> Reply {
  bodies = lines.map(line => LineBody {
    date: line[..10],
    start: line[11..16],
    end: line[17..22],
    kind: line.words().get(2) else "attended",
  })

  @client.post("/children/{child_id}/sheets", json.object().put("lines", bodies).finish())
}

pub fn Person.confirm(self, line_ids: [Int]) -> Reply {
  @client.post("/confirmations", json.object().put("line_ids", line_ids).finish())
}

// A line's times, as a parent read them.
pub data SeenLine is Json { id: Int, start: Text, end: Text }

pub fn Person.confirm_times(self, lines: [SeenLine]) -> Reply {
  @client.post("/confirmations", json.object().put("lines", lines).finish())
}

pub fn Person.dispute(self, line_ids: [Int]) -> Reply {
  @client.post("/disputes", json.object().put("line_ids", line_ids).finish())
}

pub fn Person.correct(self, line_ids: [Int], start: Str? = none, end: Str? = none) -> Reply {
  var body = json.object().put("line_ids", line_ids)
  if start is some(time) { body = body.put("start", time) }
  if end is some(time) { body = body.put("end", time) }
  @client.post("/corrections", body.finish())
}

pub fn with_rules(scene: fn()) {
  with_server(() => {
    expect admin().put("/rules/2026-01", usual_rules).status() == 204
    scene()
  })
}

// The provider submits the lines, and the parent confirms them.
pub fn SharedChild.attend(self, provider: Person, lines: [Text]) {
  reply = provider.submit(@child_id, lines)
  ids = List.filled_by(lines.size, i => reply.int_at("line_ids.{i}"))
  expect @parent.confirm(ids).status() == 204
}

// A line for each of the 21 weekdays of November 2026.
pub fn november_weekdays(hours: Str) -> List<Text> {
  List.filled_by(21, i => "2026-11-{(2 + i / 5 * 7 + i % 5).zero_pad(2)} {hours}")
}

pub fn lines_of_november() -> Reply { admin().get("/months/2026-11/lines") }

pub fn SharedChild.pay(self, month: Str) -> Reply {
  admin().post("/families/{@family_id}/months/{month}/payments", "")
}

// Each is the provider's kind, the gross amount and the contribution.
pub fn saved_payments() -> List<Text> {
  test_db.rows("""
    select concat_ws(' ', provider_kind, gross, contribution)
    from payment join account on account.id = provider_id order by payment.id
    """)
    .map(row => row[0] else panic("concat_ws is never null"))
}

pub fn reversal_body(line_ids: [Int], reason: Str = "The child was elsewhere") -> Text {
  json.object().put("line_ids", line_ids).put("reason", reason).finish()
}

pub fn reverse_lines(line_ids: [Int]) -> Reply {
  admin().post("/reversals", reversal_body(line_ids))
}

// What was overpaid, recovered and repaid, and what's owed.
pub fn Person.balance(self) -> Text {
  reply = @client.get("/providers/{@id}/balance")
  ["overpaid", "recovered", "repaid", "owed"].map(field => reply.text_at(field)).join(" ")
}

// The reply's status, with its code if it's a 409 that has one.
pub fn outcome(reply: Reply) -> Text {
  has_code = reply.status() == 409 and reply.body.contains(`"code":`)
  if has_code { "409 {reply.text_at("code")}" } else { "{reply.status()}" }
}

// Sends two requests at about the same time, in runs that give each up to five steps' head start.
pub fn race(step: Duration, send: fn(Int) -> Reply) -> List<Text> {
  race_with_lead(step * each(-5..=5), send)
}

// Request 0 is sent `lead` before request 1, or after it if that's negative.
pub fn race_with_lead(lead: Duration, send: fn(Int) -> Reply) -> List<Text> {
  tasks.map_index(2, i => {
    scenarios.wait(max(if i == 0 { -lead } else { lead }, 0ms))
    outcome(send(i))
  })
}

// Has a text for each item of the list at `path`, with those fields' values.
pub fn summary(reply: Reply, path: Str, fields: [Str]) -> List<Text> {
  List.filled_by(reply.int_at("{path}.size"), i => {
    fields.map(field => reply.text_at("{path}.{i}.{field}")).join(" ")
  })
}
