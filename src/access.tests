// Each test plays two worlds that differ in something private, and outsiders have to be sent the
// same bytes in both. Ids count up, so both worlds have the same number of rows.
import keys { KeyChecks }
import server/scenarios
import server/two_worlds
import ./scenes { add_shared_child, admin, with_rules }

with scenarios, Keys, KeyChecks = scenes.test_keys()

const month_paths: List<Text> = [
  "/months/2027-02/lines", "/months/2027-02/flagged-lines", "/months/2027-02/payments",
  "/months/2027-02/adjustments",
]

test "another family can't tell what care a child had, or what it cost, even at the same center" {
  set_time_limit(5m)
  two_worlds.run(with_rules, worlds => {
    lee = add_shared_child("lee", contribution: 10)
    kim = lee.add_neighbor("kim", contribution: 10)
    _ = worlds.secretly_either(
      owner: lee.parent.client,
      outsiders: [kim.parent.client, kim.home.client],
      () => {
        lee.attend(lee.center, ["2027-02-01 08:00-17:00"])
        lee.pay("2027-02")
      },
      () => {
        lee.attend(lee.center, ["2027-02-02 08:00-09:00 absent"])
        lee.pay("2027-02")
      },
    )

    kim.attend(lee.center, ["2027-02-02 12:00-13:00"])
    kim.attend(kim.home, ["2027-02-01 12:00-17:00"])
    _ = kim.pay("2027-02")
    worlds.also_get(month_paths)
  })
}

test "a parent can't tell what their provider owes for another family's care" {
  set_time_limit(5m)
  two_worlds.run(with_rules, worlds => {
    lee = add_shared_child("lee")
    kim = lee.add_neighbor("kim", contribution: 10)
    lee.attend(lee.center, [
      "2027-02-01 08:00-09:00",
      "2027-02-01 09:00-14:00",
      "2027-02-02 08:00-09:00",
    ])
    _ = lee.pay("2027-02")

    // The center owes nothing in one world, and 30 in the other.
    _ = worlds.secretly_either(
      owner: lee.center.client,
      outsiders: [kim.parent.client, lee.home.client],
      () => scenes.reverse_lines([1]),
      () => scenes.reverse_lines([3]),
    )

    kim.attend(lee.center, ["2027-02-02 12:00-13:00"])
    _ = kim.pay("2027-02")
    worlds.also_get(month_paths + ["/payments/2", "/providers/{lee.center.id}/balance"])
  })
}

test "a provider isn't shown the times or the pay of the child's other provider" {
  set_time_limit(5m)
  two_worlds.run(with_rules, worlds => {
    lee = add_shared_child("lee")
    lee.attend(lee.home, ["2027-02-02 12:00-17:00", "2027-02-03 12:00-17:00"])
    _ = lee.home.submit(lee.child_id, ["2027-02-01 12:00-17:00"])

    // In both worlds the center's line overlaps the home's, and the center earns less. NOTES.md
    // says that a provider can tell those things.
    _ = worlds.secretly_either(
      owner: lee.center.client,
      outsiders: [lee.home.client],
      () => {
        lee.attend(lee.center, ["2027-02-01 07:00-14:00"])
        lee.pay("2027-02")
      },
      () => {
        lee.attend(lee.center, ["2027-02-01 11:00-13:00 absent"])
        lee.pay("2027-02")
      },
    )

    worlds.also_get(month_paths)
  })
}

test "a provider can't correct another's line, or tell how it was corrected" {
  set_time_limit(5m)
  two_worlds.run(with_rules, worlds => {
    lee = add_shared_child("lee")
    lee.attend(lee.center, ["2027-02-01 08:00-11:00"])
    lee.attend(lee.home, ["2027-02-01 12:00-17:00"])
    _ = worlds.secretly_either(
      owner: lee.center.client,
      outsiders: [lee.home.client],
      () => lee.center.correct([1], start: "09:00"),
      () => lee.center.correct([1], end: "12:00"),
    )

    expect lee.home.correct([1, 2], end: "13:00").status() == 404
    worlds.also_get(month_paths)
  })
}

test "a parent who has left the family sees none of it, and can't confirm or dispute" {
  with_rules(() => {
    lee = add_shared_child("lee")
    lee.attend(lee.center, ["2027-02-01 08:00-12:00"])
    _ = lee.pay("2027-02")
    _ = scenes.reverse_lines([1])
    _ = lee.center.submit(lee.child_id, ["2027-02-02 08:00-12:00"])
    lists = month_paths + ["/children", "/children/{lee.child_id}/awards"]
    for path in lists { expect lee.parent.client.get(path).int_at("items.size") > 0 }

    guardian = scenes.add_person("guardian", :parent)
    _ = admin().put("/families/{lee.family_id}/parents", "\{\"parent_ids\":[{guardian.id}]}")
    for path in lists { expect lee.parent.client.get(path).body == `{"items":[]}` }
    expect lee.parent.client.get("/payments/1").status() == 404
    expect lee.parent.confirm([2]).status() == 404 and lee.parent.dispute([2]).status() == 404
    expect guardian.confirm([2]).status() == 204
  })
}

// The access test can't send a sheet twice, so it leaves these to a scene.
test "staff can't submit a sheet, and a provider's can't confirm itself or touch another's lines" {
  with_rules(() => {
    lee = add_shared_child("lee")
    lee.attend(lee.home, ["2027-02-01 08:00-12:00"])
    path = "/children/{lee.child_id}/sheets"
    sheet = `{"lines":[{"date":"2027-02-01","start":"08:00","end":"12:00"}]}`
    for staff in [admin(), scenes.add_person("wanda", :caseworker).client] {
      expect staff.post(path, sheet).status() == 403
    }

    expect lee.center.client.post(path, sheet.replace(`"start"`, `"status":"confirmed","start"`))
        .status()
      == 400
    expect lee.center.client.post(path, sheet).status() == 201
    lines = admin().get("/months/2027-02/lines")
    expect [0, 1].map(i => lines.text_at("items.{i}.status")) == ["confirmed", "unconfirmed"]
  })
}
