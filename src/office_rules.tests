import keys { KeyChecks }
import server/scenarios
import ./scenes { add_person, admin, usual_rules, with_server }

with scenarios, Keys, KeyChecks = scenes.test_keys()

test "rules apply from their month until the next rules" {
  with_server(() => {
    expect admin().put("/rules/2027-01", usual_rules).status() == 204
    expect admin().put("/rules/2027-04", usual_rules.replace("300", "200")).status() == 204
    expect admin().put("/rules/2027-04", usual_rules.replace("300", "360")).status() == 204
    expect admin().get("/rules/2026-12").status() == 404
    expect admin().get("/rules/2027-03").int_at("full_day_minutes") == 300
    expect admin().get("/rules/2027-04").int_at("full_day_minutes") == 360
  })
}

test "only an admin sets rules, and they have to make sense" {
  with_server(() => {
    worker = add_person("wanda", :caseworker)
    expect worker.client.put("/rules/2027-01", usual_rules).status() == 403
    expect admin().put("/rules/0000-01", usual_rules).status() == 404
    for (good, bad) in [("300", "0"), ("50", "29.99"), ("20", "-1"), ("35", "35.001")] {
      expect admin().put("/rules/2027-01", usual_rules.replace(good, bad)).status() == 400
    }
  })
}

test "a month that had no rules can be given some and paid, after a later one has been" {
  with_server(() => {
    lee = scenes.add_shared_child("lee", contribution: 10)
    lee.attend(lee.center, ["2027-01-04 08:00-12:00", "2027-02-01 08:00-12:00"])
    contributions = "/families/{lee.family_id}/contributions"
    expect admin().put("/rules/2027-02", usual_rules).status() == 204
    expect admin().put("{contributions}/2027-02", `{"amount":15}`).status() == 204
    _ = lee.pay("2027-02")

    expect lee.pay("2027-01").text_at("code") == "no_rules"
    expect admin().put("/rules/2027-01", usual_rules.replace("20", "25")).status() == 204
    expect admin().put("{contributions}/2027-01", `{"amount":5}`).status() == 204
    _ = lee.pay("2027-01")
    expect scenes.saved_payments() == ["center 30.00 15.00", "center 30.00 5.00"]
  })
}
