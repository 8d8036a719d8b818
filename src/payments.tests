import keys { KeyChecks }
import tasks
import server/scenarios
import ./scenes { AwardBody, add_shared_child, saved_payments, with_rules, with_server }

with scenarios, Keys, KeyChecks = scenes.test_keys()

test "a month is paid once it has ended and has rules, and only by staff" {
  with_server(() => {
    lee = add_shared_child("lee")
    expect lee.pay("2027-02").text_at("code") == "no_rules"
    expect lee.pay("2027-03").text_at("code") == "not_ended"
    expect lee.center.client.post("/families/1/months/2027-02/payments", "").status() == 403
    expect scenes.admin().post("/families/9/months/2027-02/payments", "").status() == 404
  })
}

test "a line that's confirmed late is paid, with no second contribution" {
  with_rules(() => {
    lee = add_shared_child("lee", contribution: 13)
    lee.attend(lee.center, ["2027-02-01 08:00-12:00"])
    lee.attend(lee.home, ["2027-02-01 12:00-17:00"])
    late = lee.home.submit(lee.child_id, ["2027-02-02 12:00-17:00"]).int_at("line_ids.0")
    expect lee.pay("2027-02").json_at("payment_ids") == "[1,2]"
    expect lee.pay("2027-02").json_at("payment_ids") == "[]"

    _ = lee.parent.confirm([late])
    _ = lee.pay("2027-02")
    expect saved_payments() == ["home 35.00 7.00", "center 30.00 6.00", "home 35.00 0.00"]
  })
}

test "a week that spans two months has one limit, whichever is paid first" {
  with_rules(() => {
    lee = add_shared_child("lee", weekly_hours: 7.5)
    lee.attend(lee.center, ["2026-08-31 08:00-13:00", "2026-10-26 08:00-13:00"])
    lee.attend(lee.home, ["2026-09-06 08:00-13:00", "2026-11-01 08:00-13:00"])
    for month in ["2026-09", "2026-08", "2026-10", "2026-11"] { _ = lee.pay(month) }
    expect saved_payments()
      == ["home 35.00 0.00", "center 30.00 0.00", "center 50.00 0.00", "home 20.00 0.00"]
  })
}

test "the year's two absences are shared across months and providers" {
  with_rules(() => {
    lee = add_shared_child("lee")
    lee.attend(lee.center, ["2026-01-01 08:00-12:00 absent", "2026-12-31 08:00-12:00 absent"])
    lee.attend(lee.home, ["2026-06-15 12:00-17:00 absent", "2027-01-01 12:00-13:00 absent"])
    for month in ["2026-01", "2026-12", "2026-06", "2027-01"] { _ = lee.pay(month) }
    expect saved_payments() == ["center 30.00 0.00", "center 30.00 0.00", "home 20.00 0.00"]
  })
}

test "care under an old award is paid, even if its larger renewal was paid first" {
  with_rules(() => {
    lee = add_shared_child("lee")
    first = AwardBody { provider_ids: [lee.center.id], last_day: "2026-06-30", weekly_hours: 20 }
    renewal = AwardBody {
      provider_ids: [lee.center.id],
      first_day: "2026-07-01",
      weekly_hours: 45,
      paid_absences: 10,
    }

    expect first.replace(lee.award_id).status() == 204
    expect renewal.add_for(lee.child_id).status() == 201

    // July has more hours in the week of June 30, and the year more absences, than June allows.
    lee.attend(lee.center, [
      "2026-06-01 08:00-16:00 absent",
      "2026-06-30 08:00-16:00",
      "2026-07-01 08:00-16:00",
      "2026-07-02 08:00-16:00",
      "2026-07-03 08:00-16:00",
      "2026-07-20 08:00-16:00 absent",
      "2026-07-21 08:00-16:00 absent",
    ])

    for month in ["2026-07", "2026-06"] { _ = lee.pay(month) }
    expect saved_payments() == ["center 250.00 0.00", "center 100.00 0.00"]
  })
}

test "when a smaller award follows, the order of payment decides how many absences are paid" {
  with_rules(() => {
    lee = add_shared_child("lee")
    first = AwardBody { provider_ids: [lee.center.id], last_day: "2026-06-30", paid_absences: 10 }
    next = AwardBody { provider_ids: [lee.center.id], first_day: "2026-07-01", paid_absences: 2 }
    expect first.replace(lee.award_id).status() == 204
      and next.add_for(lee.child_id).status() == 201
    for month in ["2026-06", "2026-07"] {
      for day in 15..=17 { lee.attend(lee.center, ["{month}-{day} 08:00-17:00 absent"]) }
    }

    (months, paid) = each(
      (["2026-06", "2026-07"], "center 150.00 0.00"),
      (["2026-07", "2026-06"], "center 100.00 0.00, center 150.00 0.00"),
    )

    for month in months { expect lee.pay(month).status() == 200 }
    expect saved_payments().join(", ") == paid
  })
}

test "care is measured by the wall clock, even on the nights when it changes" {
  scenes.with_server_in("America/Chicago", () => {
    _ = scenes.admin().put("/rules/2026-01", scenes.usual_rules)
    lee = add_shared_child("lee")
    lee.attend(lee.center, ["2026-03-08 00:00-05:00", "2026-11-01 00:00-04:59"])
    for (month, day) in [("2026-03", "300 50.00"), ("2026-11", "299 30.00")] {
      payment = scenes.admin().get("/payments/{lee.pay(month).int_at("payment_ids.0")}")
      expect scenes.summary(payment, "days", ["minutes", "amount"]) == [day]
    }
  })
}

test "when three caseworkers pay a month at once, it's paid once" {
  with_rules(() => {
    lee = add_shared_child("lee", contribution: 10)
    lee.attend(lee.center, ["2027-02-01 08:00-12:00"])
    counts = tasks.map_index(3, _ => lee.pay("2027-02").int_at("payment_ids.size"))
    expect counts.sorted() == [0, 0, 1] and saved_payments() == ["center 30.00 10.00"]
  })
}

test "two months that are paid at once still share their week" {
  with_rules(() => {
    lee = add_shared_child("lee", weekly_hours: 5)
    lee.attend(lee.center, ["2026-12-31 08:00-13:00", "2027-01-01 08:00-13:00"])
    months = ["2026-12", "2027-01"]
    expect tasks.map_index(2, i => lee.pay(months[i]).status()) == [200, 200]
    expect saved_payments() == ["center 50.00 0.00"]
  })
}

test "a provider sees their own payments, and a parent their family's" {
  with_rules(() => {
    (lee, kim) = (add_shared_child("lee", contribution: 13), add_shared_child("kim"))
    lee.attend(lee.center, ["2027-02-01 08:00-12:00"])
    lee.attend(lee.home, ["2027-02-01 12:00-17:00"])
    _ = lee.pay("2027-02")

    path = "/months/2027-02/payments"
    counts = [lee.parent, lee.center, kim.parent, kim.center].map(
      person => person.client.get(path).int_at("items.size")
    )
    expect counts == [2, 1, 0, 0]
    expect scenes.admin().get("{path}?provider_id={lee.center.id}").text_at("items.0.net")
      == "24.00"
    expect scenes.admin().get("{path}?family_id={kim.family_id}").int_at("items.size") == 0
    expect scenes.admin().get("/months/2027-01/payments").int_at("items.size") == 0

    expect lee.center.client.get("/payments/1").status() == 404
    remittance = lee.home.client.get("/payments/1")
    expect remittance.text_at("payment.month") == "2027-02"
      and remittance.text_at("payment.net") == "28.00"
    expect remittance.json_at("days")
      == `[{"child_id":1,"date":"2027-02-01","minutes":300,"kind":"full","amount":35.00}]`
  })
}

test "a preview shows what would be paid and held, and saves nothing" {
  with_rules(() => {
    lee = add_shared_child("lee", contribution: 10)
    lee.attend(lee.center, ["2027-02-01 08:00-13:00", "2027-02-02 08:00-13:00"])
    lee.attend(lee.home, ["2027-02-01 12:00-17:00"])
    shown = scenes.admin().get("/families/1/months/2027-02")
    expect shown.json_at("owed")
      == `[{"provider_id":3,"gross":50.00,"contribution":10.00,"net":40.00,"recovered":0.00,"payable":40.00}]`
    expect shown.json_at("held")
      == `[{"line_id":1,"reason":"overlapping"},{"line_id":3,"reason":"overlapping"}]`
    expect saved_payments().is_empty()

    _ = lee.pay("2027-02")
    expect scenes.admin().get("/families/1/months/2027-02").text_at("deducted") == "10.00"
  })
}

test "a provider is told why a line was cut short, until the rest is paid" {
  with_rules(() => {
    lee = add_shared_child("lee", weekly_hours: 4)
    lee.attend(lee.center, ["2027-02-01 08:00-14:00"])
    _ = lee.pay("2027-02")
    cut = lee.center.client.get("/months/2027-02/lines")
    expect cut.int_at("items.0.paid_minutes") == 240
    expect cut.text_at("items.0.held_because") == "over_weekly_hours"

    _ = AwardBody { provider_ids: [lee.center.id], weekly_hours: 6 }.replace(lee.award_id)
    _ = lee.pay("2027-02")
    whole = lee.center.client.get("/months/2027-02/lines")
    expect whole.int_at("items.0.paid_minutes") == 360 and not whole.contains("held_because")
    expect saved_payments() == ["center 30.00 0.00", "center 20.00 0.00"]
  })
}

test "a change that races a payment comes wholly before it, or is refused" {
  with_rules(() => {
    lee = add_shared_child("lee", contribution: 10)
    lee.attend(lee.center, ["2027-02-01 08:00-14:00"])
    (change, if_made, if_refused) = each(
      (Change.dispute, "", "409"),
      (Change.withdraw, "", "409"),
      (Change.lower_award, "center 30.00 10.00", "409"),
      (Change.raise_rate, "center 60.00 10.00", "409 already_paid"),
      (Change.raise_contribution, "center 50.00 15.00", "409 already_paid"),
    )

    // A payment takes under 150 ms here, so the change begins at each stage of it, and after it.
    outcomes = scenes.race_with_lead(20ms * each(0..=10), i => {
      if i == 0 { lee.pay("2027-02") } else { change.send(lee) }
    })

    if outcomes == ["200", "204"] {
      expect saved_payments().join(", ") == if_made
    } else {
      expect outcomes == ["200", if_refused] and saved_payments() == ["center 50.00 10.00"]
    }
  })
}

type Change = dispute | withdraw | lower_award | raise_rate | raise_contribution

fn Change.send(self, lee: scenes.SharedChild) -> scenarios.Reply {
  match self {
    :dispute => lee.parent.dispute([1])
    :withdraw => lee.center.client.delete("/lines/1")
    :lower_award =>
      AwardBody { provider_ids: [lee.center.id], weekly_hours: 1 }.replace(lee.award_id)
    :raise_rate => scenes.admin().put("/rules/2027-02", scenes.usual_rules.replace("50", "60"))
    :raise_contribution => scenes.set_contribution(lee.family_id, "2027-02", 15)
  }
}
