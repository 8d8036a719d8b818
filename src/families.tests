import keys { KeyChecks }
import server/scenarios
import ./scenes {
  add_household, add_person, admin, outcome, reverse_lines, set_contribution, with_server,
}

with scenarios, Keys, KeyChecks = scenes.test_keys()

test "a parent sees their own children, for as long as they're in the family" {
  with_server(() => {
    (lees, kims) = (add_household("lee"), add_household("kim"))
    expect admin().get("/children").int_at("items.size") == 2
    expect lees.parent.client.get("/children").json_at("items")
      == `[{"id":1,"family_id":1,"name":"lee's child"}]`

    moved = admin().put("/families/{lees.id}/parents", "\{\"parent_ids\":[{kims.parent.id}]}")
    expect moved.status() == 204
    expect admin().get("/families").json_at("items.0.parent_ids") == "[{kims.parent.id}]"
    expect lees.parent.client.get("/children").int_at("items.size") == 0
    expect kims.parent.client.get("/children").int_at("items.size") == 2
  })
}

test "only a parent's account can be made a parent, and only by staff" {
  with_server(() => {
    (lees, acorn) = (add_household("lee"), add_person("acorn", :provider, :center))
    for ids in ["{acorn.id}", "99", "", "{lees.parent.id},{lees.parent.id}"] {
      expect admin().put("/families/{lees.id}/parents", "\{\"parent_ids\":[{ids}]}").status() == 400
    }

    for client in [lees.parent.client, acorn.client] {
      expect client.post("/families/{lees.id}/children", `{"name":"x"}`).status() == 403
    }

    expect admin().post("/families/99/children", `{"name":"x"}`).status() == 404
  })
}

test "a contribution changes from a month on, but never for one that has paid care" {
  scenes.with_rules(() => {
    lee = scenes.add_shared_child("lee", contribution: 10)
    lee.attend(lee.center, [
      "2026-12-01 08:00-12:00",
      "2027-01-04 08:00-12:00",
      "2027-02-01 08:00-12:00",
    ])
    expect set_contribution(lee.family_id, "2027-01", 12.50).status() == 204
    for month in ["2026-12", "2027-01", "2027-02"] { _ = lee.pay(month) }
    expect scenes.saved_payments()
      == ["center 30.00 10.00", "center 30.00 12.50", "center 30.00 12.50"]
    expect set_contribution(lee.family_id, "2027-02", 5).text_at("code") == "already_paid"
    expect set_contribution(lee.family_id, "2027-03", 5).status() == 204

    // This would reach December. Another family's change doesn't end it sooner.
    kims = add_household("kim")
    expect set_contribution(kims.id, "2026-12", 5).status() == 204
    expect set_contribution(lee.family_id, "2026-11", 5).text_at("code") == "already_paid"
  })
}

test "a mistyped contribution is put right once all of the month's care is reversed" {
  scenes.with_rules(() => {
    lee = scenes.add_shared_child("lee", contribution: 130, weekly_hours: 50)
    week = scenes.november_weekdays("08:00-17:00").first_items(5)
    lee.attend(lee.center, week)
    _ = lee.pay("2026-11")
    _ = reverse_lines([1, 2, 3, 4])
    expect outcome(set_contribution(lee.family_id, "2026-11", 13)) == "409 already_paid"
    _ = reverse_lines([5])
    adjustments = admin().get("/months/2026-11/adjustments").body
    expect set_contribution(lee.family_id, "2026-11", 13).status() == 204
    expect lee.center.balance() == "120.00 0.00 0.00 120.00"
    expect outcome(admin().put("/rules/2026-11", scenes.usual_rules)) == "409 already_paid"

    lee.attend(lee.center, week)
    _ = lee.pay("2026-11")
    fields: List<Str> = ["gross", "contribution", "recovered", "payable"]
    expect scenes.summary(admin().get("/months/2026-11/payments"), "items", fields)
      == ["250.00 130.00 0.00 120.00", "250.00 13.00 120.00 117.00"]
    expect admin().get("/months/2026-11/adjustments").body == adjustments
    expect outcome(set_contribution(lee.family_id, "2026-11", 13)) == "409 already_paid"
  })
}

test "paid care holds the contribution even if it earned nothing, or is a sibling's" {
  with_server(() => {
    _ = admin().put("/rules/2026-01", scenes.usual_rules.replace(": 30,", ": 0,"))
    lee = scenes.add_shared_child("lee", contribution: 130)
    sibling = lee.add_sibling()
    lee.attend(lee.center, ["2026-11-02 08:00-17:00"])
    sibling.attend(lee.center, ["2026-11-30 08:00-09:00"])
    _ = lee.pay("2026-11")
    expect scenes.summary(reverse_lines([1]), "adjustments", ["gross"]) == ["-50.00"]
    expect outcome(set_contribution(lee.family_id, "2026-11", 13)) == "409 already_paid"
  })
}

test "a contribution that's put right during a payment is borne in full, or is refused" {
  set_time_limit(2m)
  scenes.with_rules(() => {
    lee = scenes.add_shared_child("lee", contribution: 40)
    lee.attend(lee.center, ["2026-11-02 08:00-17:00"])
    _ = lee.pay("2026-11")
    _ = reverse_lines([1])
    lee.attend(lee.center, ["2026-11-02 08:00-17:00"])
    outcomes = scenes.race(30ms, i => if i == 0 {
      set_contribution(lee.family_id, "2026-11", 13)
    } else {
      lee.pay("2026-11")
    })

    expect outcomes == ["204", "200"] or outcomes == ["409 already_paid", "200"]

    in_force = if outcomes[0] == "204" { "13.00" } else { "40.00" }
    expect scenes.saved_payments() == ["center 50.00 40.00", "center 50.00 {in_force}"]
    preview = admin().get("/families/1/months/2026-11")
    expect preview.text_at("contribution") == in_force and preview.text_at("deducted") == in_force
  })
}
