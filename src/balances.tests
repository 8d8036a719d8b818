import keys { KeyChecks }
import tasks
import server/scenarios { Reply }
import ./scenes {
  Person, SharedChild, add_person, add_shared_child, admin, reverse_lines, with_rules,
}

with scenarios, Keys, KeyChecks = scenes.test_keys()

// The center is paid 50 less 13, which is then reversed.
fn overpay_37() -> SharedChild {
  lee = add_shared_child("lee", contribution: 13)
  lee.attend(lee.center, ["2026-11-02 08:00-17:00"])
  _ = lee.pay("2026-11")
  expect reverse_lines([1]).status() == 201
  lee
}

// What was overpaid, recovered and repaid, and what's owed.
fn totals(provider: Person) -> Text {
  reply = provider.client.get("/providers/{provider.id}/balance")
  ["overpaid", "recovered", "repaid", "owed"].map(field => reply.text_at(field)).join(" ")
}

fn repay(provider_id: Int, amount: Str) -> Reply {
  admin().post("/providers/{provider_id}/repayments", "\{\"amount\":{amount}}")
}

test "only staff and that provider see a balance" {
  with_rules(() => {
    lee = overpay_37()
    expect totals(lee.center) == "37.00 0.00 0.00 37.00"
    expect totals(lee.home) == "0.00 0.00 0.00 0.00"
    path = "/providers/{lee.center.id}/balance"
    expect add_person("wanda", :caseworker).client.get(path).body
      == `{"overpaid":37.00,"recovered":0.00,"repaid":0.00,"owed":37.00}`
    for person in [lee.parent, lee.home] { expect person.client.get(path).status() == 404 }
    expect lee.parent.client.get("/providers/{lee.parent.id}/balance").status() == 404

    for id in [1, lee.parent.id, 99] {
      expect admin().get("/providers/{id}/balance").status() == 404
      expect repay(id, "1").status() == 404
    }
  })
}

test "a check repays no more than is owed, and once" {
  with_rules(() => {
    lee = overpay_37()
    for amount in ["37.01", "90000000000000000"] {
      refused = repay(lee.center.id, amount)
      expect refused.status() == 409 and refused.text_at("code") == "more_than_owed"
    }

    for amount in ["0", "-1", "0.001"] { expect repay(lee.center.id, amount).status() == 400 }
    path = "/providers/{lee.center.id}/repayments"
    expect lee.center.client.post(path, `{"amount":30}`).status() == 403

    wanda = add_person("wanda", :caseworker).client.with_header("idempotency-key", "check 1")
    for _ in 0..2 {
      reply = wanda.post(path, `{"amount":30}`)
      expect reply.status() == 201 and reply.body == `{"id":1}`
    }

    expect totals(lee.center) == "37.00 0.00 30.00 7.00"
    expect repay(lee.center.id, "7").status() == 201
    expect totals(lee.center) == "37.00 0.00 37.00 0.00"
  })
}

test "checks that are entered at once don't repay more than is owed" {
  with_rules(() => {
    lee = overpay_37()
    expect tasks.map_index(3, _ => repay(lee.center.id, "15").status()).sorted() == [201, 201, 409]
    expect totals(lee.center) == "37.00 0.00 30.00 7.00"
  })
}
