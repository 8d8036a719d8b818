import keys { KeyChecks }
import tasks
import server/scenarios
import ./scenes {
  AwardBody, SharedChild, add_household, add_person, add_shared_child, admin, saved_payments,
  summary, with_rules, with_server,
}

with scenarios, Keys, KeyChecks = scenes.test_keys()

test "a child has one award on any day" {
  with_server(() => {
    (lees, acorn) = (add_household("lee"), add_person("acorn", :provider, :center))
    spring = AwardBody { provider_ids: [acorn.id], last_day: "2027-06-30" }
    fall = AwardBody { ..spring, first_day: "2027-06-30", last_day: "2027-12-31" }
    id = spring.add_for(lees.child_id).int_at("id")
    expect fall.add_for(lees.child_id).text_at("code") == "awards_overlap"

    expect AwardBody { ..spring, last_day: "2027-06-29" }.replace(id).status() == 204
    expect fall.add_for(lees.child_id).status() == 201
    expect spring.replace(id).text_at("code") == "awards_overlap"
    expect admin().delete("/awards/{id}").status() == 204
    expect admin().get("/children/{lees.child_id}/awards").int_at("items.size") == 1
  })
}

test "when two caseworkers enter the same award at once, one is refused" {
  with_server(() => {
    (lees, acorn) = (add_household("lee"), add_person("acorn", :provider, :center))
    award = AwardBody { provider_ids: [acorn.id] }
    expect tasks.map_index(2, _ => award.add_for(lees.child_id).status()).sorted() == [201, 409]
  })
}

test "an award's terms have to make sense" {
  with_server(() => {
    (lees, acorn) = (add_household("lee"), add_person("acorn", :provider, :center))
    good = AwardBody { provider_ids: [acorn.id] }
    for bad in [
      AwardBody { ..good, provider_ids: [lees.parent.id] },
      AwardBody { ..good, first_day: "2028-01-01" },
      AwardBody { ..good, first_day: "0000-01-01" },
      AwardBody { ..good, weekly_hours: 168.05 },
      AwardBody { ..good, weekly_hours: 10.01 },
      AwardBody { ..good, paid_absences: -1 },
    ] {
      expect bad.add_for(lees.child_id).status() == 400
    }

    expect good.add_for(99).status() == 404
  })
}

test "a provider sees a child while approved, and not the child's other providers" {
  with_server(() => {
    (lees, kims) = (add_household("lee"), add_household("kim"))
    (acorn, hana) = (add_person("acorn", :provider, :center), add_person("hana", :provider, :home))
    id = AwardBody { provider_ids: [acorn.id, hana.id] }.add_for(lees.child_id).int_at("id")
    path = "/children/{lees.child_id}/awards"
    expect lees.parent.client.get(path).int_at("items.0.provider_ids.size") == 2
    expect kims.parent.client.get(path).int_at("items.size") == 0
    expect hana.client.get(path).json_at("items.0.provider_ids") == "[{hana.id}]"
    expect hana.client.get("/children").int_at("items.size") == 1

    expect AwardBody { provider_ids: [acorn.id] }.replace(id).status() == 204
    expect hana.client.get(path).int_at("items.size") == 0
    expect hana.client.get("/children").int_at("items.size") == 0
  })
}

// ## Lowering an award that has paid

fn award_for_2026(child: SharedChild) -> AwardBody {
  AwardBody {
    provider_ids: [child.center.id, child.home.id],
    last_day: "2026-12-31",
    weekly_hours: 50,
    paid_absences: 10,
  }
}

fn held_in(month: Str) -> List<Text> {
  summary(admin().get("/families/1/months/{month}"), "held", ["line_id", "reason"])
}

test "hours that were raised by mistake are put back" {
  with_rules(() => {
    lee = add_shared_child("lee")
    award = AwardBody { ..award_for_2026(lee), weekly_hours: 5 }
    _ = award.replace(lee.award_id)
    lee.attend(lee.center, ["2026-03-02 08:00-13:00", "2026-03-03 08:00-13:00"])
    _ = lee.pay("2026-03")
    expect AwardBody { ..award, weekly_hours: 50 }.replace(lee.award_id).status() == 204
    expect award.replace(lee.award_id).status() == 204
    before = admin().get("/children/1/awards").body
    too_low = AwardBody { ..award, weekly_hours: 4.95, provider_ids: [lee.center.id] }
    expect too_low.replace(lee.award_id).status() == 409
    expect admin().get("/children/1/awards").body == before

    _ = lee.pay("2026-03")
    expect saved_payments() == ["center 50.00 0.00"]
      and held_in("2026-03") == ["2 over_weekly_hours"]
    _ = scenes.reverse_lines([1])
    expect AwardBody { ..award, weekly_hours: 0 }.replace(lee.award_id).status() == 204
  })
}

// The first award ends on Tuesday, June 30. The second has id 2.
fn split_at_july(child: SharedChild) -> (AwardBody, AwardBody) {
  first = AwardBody { ..award_for_2026(child), last_day: "2026-06-30" }
  second = AwardBody { ..award_for_2026(child), first_day: "2026-07-01" }
  expect first.replace(1).status() == 204 and second.add_for(child.child_id).int_at("id") == 2
  (first, second)
}

test "an award is lowered only as far as what all awards paid in its week and year" {
  with_rules(() => {
    lee = add_shared_child("lee")
    (_, second) = split_at_july(lee)
    lee.attend(lee.center, ["2026-06-29 08:00-13:00 absent", "2026-06-30 08:00-13:00 absent"])
    lee.attend(lee.home, ["2026-07-01 08:00-13:00 absent"])
    for month in ["2026-06", "2026-07"] { _ = lee.pay(month) }
    expect [
      AwardBody { ..second, weekly_hours: 14.95 },
      AwardBody { ..second, weekly_hours: 15 },
      AwardBody { ..second, weekly_hours: 15, paid_absences: 2 },
      AwardBody { ..second, weekly_hours: 15, paid_absences: 3 },
    ].map(terms => terms.replace(2).status()) == [409, 204, 409, 204]

    lee.attend(lee.home, ["2026-07-02 08:00-09:00", "2026-07-06 08:00-13:00 absent"])
    expect lee.pay("2026-07").json_at("payment_ids") == "[]"
    expect held_in("2026-07") == ["4 over_weekly_hours", "5 no_absences_left"]
  })
}

test "a figure that isn't lowered is never refused, though another award paid more beside it" {
  with_rules(() => {
    lee = add_shared_child("lee")
    (first, _) = split_at_july(lee)
    small = AwardBody { ..first, weekly_hours: 5, paid_absences: 1 }
    expect small.replace(1).status() == 204
    lee.attend(lee.center, [
      "2026-06-30 08:00-09:00 absent",
      "2026-07-05 08:00-17:00 absent",
      "2026-12-31 08:00-17:00 absent",
    ])
    for month in ["2026-06", "2026-07", "2026-12"] { _ = lee.pay(month) }
    expect [
      small,
      AwardBody { ..small, weekly_hours: 6, paid_absences: 2 },
      AwardBody { ..small, weekly_hours: 5.95, paid_absences: 2 },
      AwardBody { ..small, weekly_hours: 6, paid_absences: 1 },
    ].map(terms => terms.replace(1).status()) == [204, 204, 409, 409]
  })
}

test "an award that's lowered during a payment limits it, or is refused" {
  set_time_limit(5m)
  with_rules(() => {
    lee = add_shared_child("lee")
    (_, second) = split_at_july(lee)
    lee.attend(lee.center, ["2026-07-01 08:00-13:00 absent"])
    _ = lee.pay("2026-07")
    lee.attend(lee.home, ["2026-07-02 08:00-13:00 absent"])
    lowered =
      each(AwardBody { ..second, weekly_hours: 5 }, AwardBody { ..second, paid_absences: 1 })
    outcomes = scenes.race(30ms, i => if i == 0 { lowered.replace(2) } else { lee.pay("2026-07") })
    if outcomes == ["204", "200"] {
      expect saved_payments() == ["center 50.00 0.00"]
    } else {
      expect outcomes == ["409", "200"]
      expect saved_payments() == ["center 50.00 0.00", "home 35.00 0.00"]
    }
  })
}
