import keys { KeyChecks }
import tasks
import server/scenarios { Reply }
import ./scenes {
  AwardBody, SharedChild, add_person, add_shared_child, admin, lines_of_november, reversal_body,
  reverse_lines, saved_payments, summary, usual_rules, with_rules,
}

with scenarios, Keys, KeyChecks = scenes.test_keys()

// In these scenes the center is account 3, and the home provider account 4.
fn changes(reply: Reply) -> List<Text> {
  expect reply.status() == 201
  summary(reply, "adjustments", ["provider_id", "gross", "contribution", "net"])
}

fn recoveries() -> List<Text> {
  summary(admin().get("/months/2026-11/payments"), "items", ["recovered", "payable"])
}

test "reversing the wrong provider's line lets the right one be paid" {
  with_rules(() => {
    lee = add_shared_child("lee", contribution: 13)
    lee.attend(lee.center, ["2026-11-02 08:00-17:00"])
    _ = lee.pay("2026-11")
    first_payment = admin().get("/payments/1").body
    lee.attend(lee.home, ["2026-11-02 12:00-17:00"])
    _ = lee.pay("2026-11")

    expect changes(reverse_lines([1])) == ["3 -50.00 -13.00 -37.00"]
    expect admin().get("/months/2026-11/flagged-lines").int_at("items.size") == 0
    lines = lines_of_november()
    expect summary(lines, "items", ["status", "paid_minutes"]) == ["reversed 0", "confirmed 0"]
    expect lines.text_at("items.1.held_because") == "overlapping"

    lee.attend(lee.center, ["2026-11-02 08:00-12:00"])
    _ = lee.pay("2026-11")
    expect saved_payments() == ["center 50.00 13.00", "home 35.00 7.00", "center 30.00 6.00"]
    expect recoveries() == ["0.00 37.00", "0.00 28.00", "24.00 0.00"]
    expect lee.center.balance() == "37.00 24.00 0.00 13.00"
    expect admin().get("/payments/1").body == first_payment
  })
}

test "a date is priced again, and later payments build on that price" {
  with_rules(() => {
    lee = add_shared_child("lee", contribution: 13)
    lee.attend(lee.center, [
      "2026-11-02 07:00-08:00",
      "2026-11-02 08:00-12:00",
      "2026-11-02 13:00-15:00",
    ])
    _ = lee.pay("2026-11")

    // Later rules don't change November's prices.
    expect admin().put("/rules/2026-12", usual_rules.replace("50", "90")).status() == 204
    expect changes(reverse_lines([3])) == ["3 0.00 0.00 0.00"]
    expect changes(reverse_lines([1])) == ["3 -20.00 0.00 -20.00"]

    lee.attend(lee.center, ["2026-11-02 13:00-14:00"])
    _ = lee.pay("2026-11")
    expect summary(admin().get("/payments/2"), "days", ["minutes", "kind", "amount"])
      == ["300 full 20.00"]
    expect recoveries() == ["0.00 37.00", "20.00 0.00"]
  })
}

// The center is paid 60 less 30 for lines 1 and 2, and the home 70 less 35 for lines 3 and 4.
fn pay_shared_days() -> SharedChild {
  lee = add_shared_child("lee", contribution: 65)
  lee.attend(lee.center, ["2026-11-02 08:00-12:00", "2026-11-03 08:00-12:00"])
  lee.attend(lee.home, ["2026-11-02 12:00-17:00", "2026-11-03 12:00-17:00"])
  _ = lee.pay("2026-11")
  lee
}

test "the contribution moves to the other provider, and then to later payments" {
  with_rules(() => {
    lee = pay_shared_days()
    expect changes(reverse_lines([1, 2])) == ["3 -60.00 -30.00 -30.00", "4 0.00 30.00 -30.00"]
    expect changes(reverse_lines([4])) == ["4 -35.00 -30.00 -5.00"]
    expect admin().get("/families/1/months/2026-11").text_at("deducted") == "35.00"

    lee.attend(lee.center, ["2026-11-04 08:00-17:00"])
    _ = lee.pay("2026-11")
    expect saved_payments().last() == "center 50.00 30.00" and recoveries().last() == "20.00 0.00"
    expect lee.center.balance() == "30.00 20.00 0.00 10.00"
    expect lee.home.balance() == "35.00 0.00 0.00 35.00"
  })
}

test "a provider is shown their own adjustments, and a parent their family's" {
  with_rules(() => {
    (lee, kim) = (pay_shared_days(), add_shared_child("kim"))
    made = reverse_lines([1, 2]).json_at("adjustments")
    path = "/months/2026-11/adjustments"
    for client in [admin(), lee.parent.client] { expect client.get(path).json_at("items") == made }
    for person in [kim.parent, kim.center] { expect person.client.get(path).body == `{"items":[]}` }
    expect summary(lee.center.client.get(path), "items", ["id", "reason"])
      == ["1 The child was elsewhere"]

    shared = lee.home.client.get(path)
    expect summary(shared, "items", ["id", "net"]) == ["2 -30.00"]
    expect not shared.body.contains("line_ids") and not shared.body.contains("reason")
    expect lee.home.client.get("{path}?provider_id={lee.center.id}").int_at("items.size") == 0

    expect summary(admin().get("{path}?provider_id={lee.home.id}"), "items", ["id"]) == ["2"]
    expect admin().get("{path}?family_id={kim.family_id}").int_at("items.size") == 0
    expect admin().get("/months/2026-12/adjustments").int_at("items.size") == 0
    first = admin().get("{path}?limit=1")
    expect summary(first, "items", ["id"]) == ["1"]
    expect summary(admin().get("{path}?after={first.text_at("next")}"), "items", ["id"]) == ["2"]
  })
}

test "three providers divide the excess by the month's rules" {
  with_rules(() => {
    (division, expected) = each(
      ("proportional", ["3 -50.00 -20.00 -30.00", "4 0.00 8.00 -8.00", "5 0.00 12.00 -12.00"]),
      ("largest_first", ["3 -50.00 -40.00 -10.00", "4 0.00 10.00 -10.00", "5 0.00 30.00 -30.00"]),
    )

    _ = admin().put("/rules/2026-11", usual_rules.replace("proportional", division))
    lee = add_shared_child("lee", contribution: 40)
    birch = add_person("birch", :provider, :center)
    _ = AwardBody { provider_ids: [lee.center.id, lee.home.id, birch.id] }.replace(lee.award_id)
    lee.attend(lee.center, ["2026-11-02 08:00-17:00"])
    lee.attend(birch, ["2026-11-03 08:00-12:00"])
    lee.attend(lee.home, ["2026-11-04 08:00-12:00"])
    _ = lee.pay("2026-11")
    expect changes(reverse_lines([1])).join(", ") == expected.join(", ")
  })
}

test "hours and an absence come back, and reversed care no longer binds the award" {
  with_rules(() => {
    lee = add_shared_child("lee")
    award = AwardBody {
      provider_ids: [lee.center.id, lee.home.id],
      weekly_hours: 10,
      paid_absences: 1,
    }

    _ = award.replace(lee.award_id)
    lee.attend(lee.center, ["2026-11-30 08:00-17:00 absent"])
    lee.attend(lee.home, ["2026-12-01 08:00-13:00", "2026-12-08 08:00-13:00 absent"])
    for month in ["2026-11", "2026-12"] { _ = lee.pay(month) }
    expect saved_payments() == ["center 50.00 0.00", "home 20.00 0.00"]

    _ = reverse_lines([1])
    _ = lee.pay("2026-12")
    expect summary(admin().get("/payments/3"), "days", ["date", "amount"])
      == ["2026-12-01 15.00", "2026-12-08 35.00"]
    without_center = AwardBody { ..award, provider_ids: [lee.home.id] }
    expect without_center.replace(lee.award_id).status() == 204
    expect AwardBody { ..without_center, weekly_hours: 4.95 }.replace(lee.award_id).status() == 409
    expect AwardBody { ..without_center, weekly_hours: 5 }.replace(lee.award_id).status() == 204

    // Line 2 was paid in two pieces.
    expect changes(reverse_lines([2, 3])) == ["4 -70.00 0.00 -70.00"]
    expect admin().delete("/awards/{lee.award_id}").status() == 204
    expect admin().put("/rules/2026-11", usual_rules).text_at("code") == "already_paid"
    expect scenes.set_contribution(lee.family_id, "2026-11", 1).status() == 204
  })
}

test "an absence comes back only when all of its date's paid absences are reversed" {
  with_rules(() => {
    lee = add_shared_child("lee")
    award = AwardBody { provider_ids: [lee.center.id, lee.home.id], paid_absences: 1 }
    _ = award.replace(lee.award_id)
    lee.attend(lee.center, ["2026-11-02 08:00-12:00 absent"])
    lee.attend(lee.home, ["2026-11-02 12:00-17:00 absent"])
    lee.attend(lee.center, ["2026-11-03 08:00-17:00 absent"])
    _ = lee.pay("2026-11")
    expect saved_payments() == ["home 35.00 0.00", "center 30.00 0.00"]

    _ = reverse_lines([1])
    expect lee.pay("2026-11").json_at("payment_ids") == "[]"
    expect lines_of_november().text_at("items.2.held_because") == "no_absences_left"

    _ = reverse_lines([2])
    _ = lee.pay("2026-11")
    expect saved_payments().last() == "center 50.00 0.00" and recoveries().last() == "30.00 20.00"
  })
}

test "a line that was cut short is reversed whole, and then counts as withdrawn" {
  with_rules(() => {
    lee = add_shared_child("lee", weekly_hours: 5)
    lee.attend(lee.center, ["2026-11-02 08:00-17:00", "2026-11-03 08:00-17:00"])
    _ = lee.home.submit(lee.child_id, ["2026-11-04 08:00-17:00"])
    _ = lee.pay("2026-11")
    before = lines_of_november().body
    refused = reverse_lines([1, 2])
    expect refused.status() == 409 and refused.text_at("code") == "not_paid"
    expect admin().post("/reversals", reversal_body([1], " \t")).status() == 400
    expect reverse_lines([1, 3]).status() == 400
    for person in [lee.parent, lee.center] {
      expect person.client.post("/reversals", reversal_body([1])).status() == 403
    }

    expect lines_of_november().body == before
    wanda = add_person("wanda", :caseworker)
    expect changes(wanda.client.post("/reversals", reversal_body([1]))) == ["3 -50.00 0.00 -50.00"]
    expect not lines_of_november().json_at("items.0").contains("held_because")
    expect reverse_lines([1]).text_at("code") == "not_paid"
    expect lee.parent.confirm([1]).status() == 409 and lee.parent.dispute([1]).status() == 409
    expect lee.center.client.delete("/lines/1").status() == 204

    _ = AwardBody { provider_ids: [lee.center.id] }.replace(lee.award_id)
    _ = lee.pay("2026-11")
    expect summary(lines_of_november(), "items", ["status", "paid_minutes"])
      == ["reversed 0", "confirmed 540", "unconfirmed 0"]
  })
}

test "one reversal may span a family's children, but not families or months" {
  with_rules(() => {
    lee = add_shared_child("lee")
    (kim, sibling) = (lee.add_neighbor("kim"), lee.add_sibling())
    for child in [lee, sibling, kim] { child.attend(lee.center, ["2026-11-02 08:00-12:00"]) }
    lee.attend(lee.center, ["2026-12-01 08:00-12:00"])
    for child in [lee, kim] { _ = child.pay("2026-11") }

    expect reverse_lines([1, 4, 99]).status() == 404
    for ids in [[1, 3], [1, 4]] { expect reverse_lines(ids).status() == 400 }
    for size in [0, 1001] { expect reverse_lines(List.filled(size, 1)).status() == 400 }
    for reason in ["", "é".repeat(501), "a\u{0}"] {
      expect admin().post("/reversals", reversal_body([1], reason)).status() == 400
    }

    wanda = add_person("wanda", :caseworker)
    client = wanda.client.with_header("idempotency-key", "once")
    body = reversal_body([2] + List.filled(999, 1), "é".repeat(500))
    reply = client.post("/reversals", body)
    expect changes(reply) == ["3 -60.00 0.00 -60.00"]
    expect summary(reply, "adjustments", ["id", "family_id", "month", "made_by", "reason"])
      == ["1 1 2026-11 {wanda.id} {"é".repeat(500)}"]
    expect reply.json_at("adjustments.0.line_ids") == "[1,2]"
    expect reply.text_at("adjustments.0.made_at").starts_with("2027-03-01T09:")
    expect client.post("/reversals", body).body == reply.body
  })
}

test "a line that three caseworkers reverse at once is taken back once" {
  with_rules(() => {
    lee = pay_shared_days()
    expect tasks.map_index(3, _ => reverse_lines([1]).status()).sorted() == [201, 409, 409]
    expect lee.center.balance() == "30.00 0.00 0.00 30.00"
  })
}

test "two providers who are reversed at once each give back just what they were paid" {
  with_rules(() => {
    lee = pay_shared_days()
    expect tasks.map_index(2, i => reverse_lines([2 * i + 1, 2 * i + 2]).status()) == [201, 201]
    expect lee.center.balance() == "30.00 0.00 0.00 30.00"
    expect lee.home.balance() == "35.00 0.00 0.00 35.00"
    expect admin().get("/families/1/months/2026-11").text_at("deducted") == "0.00"
  })
}

test "a reversal that races a payment for the same date comes wholly before or after it" {
  with_rules(() => {
    lee = add_shared_child("lee", contribution: 13)
    lee.attend(lee.center, ["2026-11-02 08:00-12:00"])
    _ = lee.pay("2026-11")
    lee.attend(lee.center, ["2026-11-02 13:00-15:00"])

    outcomes = scenes.race(30ms, i => if i == 0 { reverse_lines([1]) } else { lee.pay("2026-11") })
    expect outcomes == ["201", "200"]
    expect (saved_payments()[1], lee.center.balance()) is (
      "center 20.00 0.00",
      "20.00 0.00 0.00 20.00",
    ) | ("center 30.00 13.00", "17.00 17.00 0.00 0.00")
  })
}

test "whatever fails during a reversal, trying again takes it back once" {
  set_time_limit(5m)
  with_rules(() => {
    lee = pay_shared_days()
    first = simulate(() => reverse_lines([1, 2]))
    if first.end is not :status(201) { expect reverse_lines([1, 2]).status() is 201 | 409 }
    expect summary(admin().get("/months/2026-11/adjustments"), "items", ["provider_id", "net"])
      == ["3 -30.00", "4 -30.00"]
    expect lee.center.balance() == "30.00 0.00 0.00 30.00"
  })
}
