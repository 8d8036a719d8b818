import keys { KeyChecks }
import tasks
import server/scenarios { Reply }
import ./scenes {
  SharedChild, add_person, add_shared_child, admin, reverse_lines, summary, with_rules,
}

with scenarios, Keys, KeyChecks = scenes.test_keys()

// The center is paid 50 less 13, which is then reversed.
fn overpay_37() -> SharedChild {
  lee = add_shared_child("lee", contribution: 13)
  lee.attend(lee.center, ["2026-11-02 08:00-17:00"])
  _ = lee.pay("2026-11")
  expect reverse_lines([1]).status() == 201
  lee
}

fn repay(provider_id: Int, amount: Str) -> Reply {
  admin().post("/providers/{provider_id}/repayments", "\{\"amount\":{amount}}")
}

test "only staff and that provider see a balance" {
  with_rules(() => {
    lee = overpay_37()
    expect lee.center.balance() == "37.00 0.00 0.00 37.00"
    expect lee.home.balance() == "0.00 0.00 0.00 0.00"
    path = "/providers/{lee.center.id}/balance"
    expect add_person("wanda", :caseworker).client.get(path).body
      == `{"overpaid":37.00,"recovered":0.00,"repaid":0.00,"owed":37.00}`
    for person in [lee.parent, lee.home] { expect person.client.get(path).status() == 404 }
    expect lee.parent.client.get("/providers/{lee.parent.id}/balance").status() == 404

    for id in [1, lee.parent.id, 99] {
      expect admin().get("/providers/{id}/balance").status() == 404
      expect repay(id, "1").status() == 404
    }
  })
}

test "a check repays no more than is owed, and once" {
  with_rules(() => {
    lee = overpay_37()
    for amount in ["37.01", "90000000000000000"] {
      refused = repay(lee.center.id, amount)
      expect refused.status() == 409 and refused.text_at("code") == "more_than_owed"
    }

    for amount in ["0", "-1", "0.001"] { expect repay(lee.center.id, amount).status() == 400 }
    path = "/providers/{lee.center.id}/repayments"
    expect lee.center.client.post(path, `{"amount":30}`).status() == 403

    wanda = add_person("wanda", :caseworker).client.with_header("idempotency-key", "check 1")
    for _ in 0..2 {
      reply = wanda.post(path, `{"amount":30}`)
      expect reply.status() == 201 and reply.body == `{"id":1}`
    }

    expect lee.center.balance() == "37.00 0.00 30.00 7.00"
    expect repay(lee.center.id, "7").status() == 201
    expect lee.center.balance() == "37.00 0.00 37.00 0.00"
  })
}

test "checks that are entered at once don't repay more than is owed" {
  with_rules(() => {
    lee = overpay_37()
    expect tasks.map_index(3, _ => repay(lee.center.id, "15").status()).sorted() == [201, 201, 409]
    expect lee.center.balance() == "37.00 0.00 30.00 7.00"
  })
}

// Another family, which has no contribution and a part day at the same center in December.
fn add_unpaid_family(name: Str, lee: SharedChild) -> SharedChild {
  child = lee.add_neighbor(name)
  child.attend(lee.center, ["2026-12-01 08:00-12:00"])
  child
}

const december: Str = "/months/2026-12/payments"

test "families that are paid at once recover a debt once, and their parents aren't shown it" {
  with_rules(() => {
    lee = overpay_37()
    families = [add_unpaid_family("kim", lee), add_unpaid_family("roy", lee)]
    for family in families {
      preview = admin().get("/families/{family.family_id}/months/2026-12")
      expect summary(preview, "owed", ["net", "recovered", "payable"]) == ["30.00 30.00 0.00"]
    }

    expect tasks.map_index(2, i => families[i].pay("2026-12").status()) == [200, 200]
    expect summary(lee.center.client.get(december), "items", ["recovered", "payable"])
      == ["30.00 0.00", "7.00 23.00"]
    expect lee.center.balance() == "37.00 37.00 0.00 0.00"

    for family in families {
      list = family.parent.client.get(december)
      expect summary(list, "items", ["net"]) == ["30.00"]
      path = "/payments/{list.int_at("items.0.id")}"
      expect lee.center.client.get(path).body.contains("payable")
      for reply in [list, family.parent.client.get(path)] {
        expect reply.status() == 200
        expect not reply.body.contains("recovered") and not reply.body.contains("payable")
      }
    }
  })
}

test "a check that races a payment comes wholly before it, or is refused" {
  with_rules(() => {
    lee = overpay_37()
    kim = add_unpaid_family("kim", lee)
    outcomes = scenes.race_with_lead(20ms * each(0..=10), i => {
      if i == 0 { kim.pay("2026-12") } else { repay(lee.center.id, "20") }
    })

    if outcomes == ["200", "201"] {
      expect lee.center.balance() == "37.00 17.00 20.00 0.00"
    } else {
      expect outcomes == ["200", "409 more_than_owed"]
      expect lee.center.balance() == "37.00 30.00 0.00 7.00"
    }
  })
}
