// What the database refuses, whichever route or program tries it.
import keys { KeyChecks }
import server/scenarios
import ./scenes { AwardBody, SharedChild, add_shared_child, admin, usual_rules, with_rules }

with scenarios, Keys, KeyChecks = scenes.test_keys()

// Line 1 is paid, and uses up its week's hours. Lines 2 and 3 use up the year's absences.
fn with_paid_month(scene: fn(SharedChild)) {
  with_rules(() => {
    lee = add_shared_child("lee", contribution: 10, weekly_hours: 4)
    lee.attend(lee.center, [
      "2027-02-01 08:00-12:00",
      "2027-02-08 08:00-09:00 absent",
      "2027-02-09 08:00-09:00 absent",
    ])

    expect lee.pay("2027-02").json_at("payment_ids") == "[1]"
    scene(lee)
  })
}

test "a paid line can't be disputed or withdrawn" {
  with_paid_month(lee => {
    expect lee.parent.dispute([1]).status() == 409
    expect lee.center.client.delete("/lines/1").status() == 409
    expect lee.parent.confirm([1]).status() == 204
  })
}

test "an award can be raised or ended, but has to go on covering what's been paid" {
  with_paid_month(lee => {
    award = AwardBody { provider_ids: [lee.center.id], weekly_hours: 4 }
    for less in [
      AwardBody { ..award, weekly_hours: 3 },
      AwardBody { ..award, paid_absences: 1 },
      AwardBody { ..award, first_day: "2027-02-02" },
      AwardBody { ..award, last_day: "2027-02-08" },
      AwardBody { ..award, provider_ids: [lee.home.id] },
    ] {
      expect less.replace(lee.award_id).status() == 409
    }

    expect admin().delete("/awards/{lee.award_id}").status() == 409
    ended = AwardBody { ..award, last_day: "2027-02-09", weekly_hours: 5 }
    expect ended.replace(lee.award_id).status() == 204
  })
}

test "the rules of a paid month can't change" {
  with_paid_month(_ => {
    for month in ["2026-01", "2027-02"] {
      expect admin().put("/rules/{month}", usual_rules).text_at("code") == "already_paid"
    }

    expect admin().put("/rules/2027-03", usual_rules).status() == 204
  })
}
