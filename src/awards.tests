import keys { KeyChecks }
import tasks
import server/scenarios
import ./scenes { AwardBody, add_household, add_person, admin, with_server }

with scenarios, Keys, KeyChecks = scenes.test_keys()

test "a child has one award on any day" {
  with_server(() => {
    (lees, acorn) = (add_household("lee"), add_person("acorn", :provider, :center))
    spring = AwardBody { provider_ids: [acorn.id], last_day: "2027-06-30" }
    fall = AwardBody { ..spring, first_day: "2027-06-30", last_day: "2027-12-31" }
    id = spring.add_for(lees.child_id).int_at("id")
    expect fall.add_for(lees.child_id).text_at("code") == "awards_overlap"

    expect AwardBody { ..spring, last_day: "2027-06-29" }.replace(id).status() == 204
    expect fall.add_for(lees.child_id).status() == 201
    expect spring.replace(id).text_at("code") == "awards_overlap"
    expect admin().delete("/awards/{id}").status() == 204
    expect admin().get("/children/{lees.child_id}/awards").int_at("items.size") == 1
  })
}

test "when two caseworkers enter the same award at once, one is refused" {
  with_server(() => {
    (lees, acorn) = (add_household("lee"), add_person("acorn", :provider, :center))
    award = AwardBody { provider_ids: [acorn.id] }
    expect tasks.map_index(2, _ => award.add_for(lees.child_id).status()).sorted() == [201, 409]
  })
}

test "an award's terms have to make sense" {
  with_server(() => {
    (lees, acorn) = (add_household("lee"), add_person("acorn", :provider, :center))
    good = AwardBody { provider_ids: [acorn.id] }
    for bad in [
      AwardBody { ..good, provider_ids: [lees.parent.id] },
      AwardBody { ..good, first_day: "2028-01-01" },
      AwardBody { ..good, first_day: "0000-01-01" },
      AwardBody { ..good, weekly_hours: 168.05 },
      AwardBody { ..good, weekly_hours: 10.01 },
      AwardBody { ..good, paid_absences: -1 },
    ] {
      expect bad.add_for(lees.child_id).status() == 400
    }

    expect good.add_for(99).status() == 404
  })
}

test "a provider sees a child while approved, and not the child's other providers" {
  with_server(() => {
    (lees, kims) = (add_household("lee"), add_household("kim"))
    (acorn, hana) = (add_person("acorn", :provider, :center), add_person("hana", :provider, :home))
    id = AwardBody { provider_ids: [acorn.id, hana.id] }.add_for(lees.child_id).int_at("id")
    path = "/children/{lees.child_id}/awards"
    expect lees.parent.client.get(path).int_at("items.0.provider_ids.size") == 2
    expect kims.parent.client.get(path).int_at("items.size") == 0
    expect hana.client.get(path).json_at("items.0.provider_ids") == "[{hana.id}]"
    expect hana.client.get("/children").int_at("items.size") == 1

    expect AwardBody { provider_ids: [acorn.id] }.replace(id).status() == 204
    expect hana.client.get(path).int_at("items.size") == 0
    expect hana.client.get("/children").int_at("items.size") == 0
  })
}
