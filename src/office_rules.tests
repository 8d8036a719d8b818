import keys { KeyChecks }
import server/scenarios
import ./scenes { add_person, admin, usual_rules, with_server }

with scenarios, Keys, KeyChecks = scenes.test_keys()

test "rules apply from their month until the next rules" {
  with_server(() => {
    expect admin().put("/rules/2027-01", usual_rules).status() == 204
    expect admin().put("/rules/2027-04", usual_rules.replace("300", "200")).status() == 204
    expect admin().put("/rules/2027-04", usual_rules.replace("300", "360")).status() == 204
    expect admin().get("/rules/2026-12").status() == 404
    expect admin().get("/rules/2027-03").int_at("full_day_minutes") == 300
    expect admin().get("/rules/2027-04").int_at("full_day_minutes") == 360
  })
}

test "only an admin sets rules, and they have to make sense" {
  with_server(() => {
    worker = add_person("wanda", :caseworker)
    expect worker.client.put("/rules/2027-01", usual_rules).status() == 403
    expect admin().put("/rules/0000-01", usual_rules).status() == 404
    for (good, bad) in [("300", "0"), ("50", "29.99"), ("20", "-1"), ("35", "35.001")] {
      expect admin().put("/rules/2027-01", usual_rules.replace(good, bad)).status() == 400
    }
  })
}
