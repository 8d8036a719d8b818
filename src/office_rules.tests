import keys { KeyChecks }
import server/scenarios
import ./care { Usd }
import ./scenes { add_person, admin, set_contribution, usual_rules, with_server }

with scenarios, Keys, KeyChecks = scenes.test_keys()

test "rules apply from their month until the next rules" {
  with_server(() => {
    expect admin().put("/rules/2027-01", usual_rules).status() == 204
    expect admin().put("/rules/2027-04", usual_rules.replace("300", "200")).status() == 204
    expect admin().put("/rules/2027-04", usual_rules.replace("300", "360")).status() == 204
    expect admin().get("/rules/2026-12").status() == 404
    expect admin().get("/rules/2027-03").int_at("full_day_minutes") == 300
    expect admin().get("/rules/2027-04").int_at("full_day_minutes") == 360
  })
}

test "only an admin sets rules, and they have to make sense" {
  with_server(() => {
    worker = add_person("wanda", :caseworker)
    expect worker.client.put("/rules/2027-01", usual_rules).status() == 403
    expect admin().put("/rules/0000-01", usual_rules).status() == 404
    for (good, bad) in [("300", "0"), ("50", "29.99"), ("20", "-1"), ("35", "35.001")] {
      expect admin().put("/rules/2027-01", usual_rules.replace(good, bad)).status() == 400
    }
  })
}

test "a month that had no rules can be given some and paid, after a later one has been" {
  with_server(() => {
    lee = scenes.add_shared_child("lee", contribution: 10)
    lee.attend(lee.center, ["2027-01-04 08:00-12:00", "2027-02-01 08:00-12:00"])
    expect admin().put("/rules/2027-02", usual_rules).status() == 204
    expect set_contribution(lee.family_id, "2027-02", 15).status() == 204
    _ = lee.pay("2027-02")

    expect lee.pay("2027-01").text_at("code") == "no_rules"
    expect admin().put("/rules/2027-01", usual_rules.replace("20", "25")).status() == 204
    expect set_contribution(lee.family_id, "2027-01", 5).status() == 204
    _ = lee.pay("2027-01")
    expect scenes.saved_payments() == ["center 30.00 15.00", "center 30.00 5.00"]
  })
}

// ## Terms that are set out of order
// A family's contribution applies from a month on just as the rules do, so this tries both.

// Each value is the home's rate for a part day. The contribution is a dollar less.
data Terms { by_month: Map<Int, Int> = Map(), paid: Set<Int> = Set() }

fn Terms.in_force(self, month: Int) -> Int? {
  @by_month.get(try @by_month.keys().filter(from => from <= month).max())
}

// The change has to be made, unless a month that's been paid would then have other terms.
fn Terms.set(edit self, month: Int, rate: Int) {
  var after = copy self
  after.by_month[month] = rate
  is_harmless = @paid.all(each => after.in_force(each) == @in_force(each))
  for reply in [
    admin().put("/rules/2026-0{month}", usual_rules.replace("20", "{rate}")),
    set_contribution(1, "2026-0{month}", Usd.units((rate - 1) * 100)),
  ] {
    expect reply.status() == if is_harmless { 204 } else { 409 }
  }

  if is_harmless { self = after }
}

fn Terms.pay(edit self, month: Int) {
  rate = @in_force(month) else return
  expect admin().post("/families/1/months/2026-0{month}/payments", "").status() == 200
  @paid.add(month)
  payments = admin().get("/months/2026-0{month}/payments")
  expect payments.text_at("items.0.gross") == "{rate}.00"
  expect payments.text_at("items.0.contribution") == "{rate - 1}.00"
}

test "every month can be paid, and only a change to a paid month's terms is refused" {
  set_time_limit(5m)
  with_server(() => {
    lee = scenes.add_shared_child("lee")
    var terms = Terms {}
    for month in 1..=3 {
      lee.attend(lee.home, ["2026-0{month}-05 08:00-09:00"])
      if each(true, false) { terms.set(month, 10 + month) }
      if each(true, false) { terms.pay(month) }
    }

    for month in 1..=3 { terms.set(month, 20 + month) }
    for month in 1..=3 { terms.pay(month) }
    expect terms.paid.size == 3
  })
}
