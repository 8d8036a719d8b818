// Tests of every route. The first two find each by themselves, including any that's added later.
import json
import keys { KeyChecks }
import sim
import server/access_test { Customer }
import server/request_search
import server/scenarios { BodyType, TestClient }
import server/test_db
import ./scenes { AwardBody, SharedChild, add_person, add_shared_child, admin, with_rules }

with scenarios, Keys, KeyChecks = scenes.test_keys()

// A family and its providers, with one paid line and one in each other state. Between them, this
// and `do_office_work` send every write a request that works. Send one to any new route too, or
// each seed of the search starts a hundred servers to find one, and takes a minute instead of
// seconds.
fn set_up_family(name: Str) -> Customer {
  family = add_shared_child(name, contribution: 10, weekly_hours: 8)
  (parent, center, home) = (family.parent, family.center, family.home)
  paid = center.submit(family.child_id, ["2027-02-01 08:00-12:00"]).int_at("line_ids.0")
  _ = parent.confirm_times([scenes.SeenLine { id: paid, start: "08:00", end: "12:00" }])
  mistaken = center.submit(family.child_id, ["2027-02-08 08:00-12:00"]).int_at("line_ids.0")
  _ = parent.confirm([mistaken])
  _ = family.pay("2027-02")
  _ = admin().post("/reversals", scenes.reversal_body([mistaken], "{name} was away"))
  family.attend(home, ["2027-02-01 11:00-17:00", "2027-02-02 12:00-17:00 absent"])
  sheet = center.submit(family.child_id, [
    "2027-02-03 08:00-12:00",
    "2027-02-04 08:00-12:00",
    "2027-02-05 08:00-12:00",
  ])
  _ = parent.client.get("/months/2027-02/lines")
  _ = parent.dispute([sheet.int_at("line_ids.0")])
  _ = center.client.delete("/lines/{sheet.int_at("line_ids.1")}")
  _ = center.correct([sheet.int_at("line_ids.2")], start: "08:30", end: "11:30")
  do_office_work(name, family)
  _ = center.client.get("/providers/{center.id}/balance")
  for path in [
    "/rules/2027-02", "/months/2027-02/flagged-lines",
    "/months/2027-02/payments", "/months/2027-02/adjustments",
  ] {
    _ = parent.client.get(path)
  }

  (caseworker, stepparent) =
    (add_person("{name}'s caseworker", :caseworker), add_person("{name}'s stepparent", :parent))
  parents_path = "/families/{family.family_id}/parents"
  _ = admin().put(parents_path, parents_body([parent.id, stepparent.id]))

  Customer {
    people: [parent.client, center.client, home.client],
    staff: [admin(), caseworker.client],
    staff_only: [
      "/accounts/*",
      "/families/*",
      "/awards/*",
      "/runs/*",
      "/reversals",
      "/providers/:id/repayments",
      "/months/:month/runs",
      "POST /children/:id/awards",
      "PUT /rules/:month",
    ],
    refused: [
      (
        caseworker.client,
        "POST PUT DELETE /accounts/* /rules/:month /confirmations /disputes /children/:id/sheets",
      ),
      (parent.client, "POST PUT DELETE /* except /confirmations /disputes"),
      (center.client, "POST PUT DELETE /* except /children/:id/sheets /lines/:id /corrections"),
    ],
    never_changes: [
      ([center.client], "select * from line where provider_id <> {center.id}"),
      ([center.client], "select id from line where status = 'confirmed'"),
      (
        [parent.client],
        "select id, child_id, provider_id, date, start_minute, end_minute, kind from line",
      ),
    ],
    leavers: [
      (stepparent.client, admin().new_request("PUT", parents_path, parents_body([parent.id]))),
    ],
  }
}

fn parents_body(ids: [Int]) -> Text { json.object().put("parent_ids", ids).finish() }

fn do_office_work(name: Str, family: SharedChild) {
  _ = admin().post("/providers/{family.center.id}/repayments", `{"amount":1}`)
  _ = admin().put("/rules/2027-06", scenes.usual_rules)
  _ = admin().delete("/accounts/{add_person("{name}'s admin", :admin).id}/token")

  _ = scenes.set_contribution(family.family_id, "2027-03", 40)
  _ = admin().get("/families/{family.family_id}/months/2027-02")

  award = AwardBody { provider_ids: [family.center.id, family.home.id], weekly_hours: 8 }
  _ = award.replace(family.award_id)
  renewal = AwardBody { ..award, first_day: "2028-01-01", last_day: "2028-12-31" }
  _ = admin().delete("/awards/{renewal.add_for(family.child_id).int_at("id")}")
  _ = admin().get("/runs/{admin().post("/months/2027-01/runs", "").int_at("id")}")
}

test "each route keeps families and their providers apart" {
  set_time_limit(10m)
  access_test.run(
    with_rules,
    set_up_family,
    [
      :shared("GET /rules/:month"),

      // A parent who has left gets these with no items, which access.tests checks.
      :outlives_removal("GET /months/:month/lines"),
      :outlives_removal("GET /months/:month/flagged-lines"),
      :outlives_removal("GET /months/:month/payments"),
      :outlives_removal("GET /months/:month/adjustments"),
    ],
    read_rows: test_db.rows,
  )
}

test "no sequence of requests panics or breaks one of the database's rules" (
  seed: request_search.Seed,
) {
  set_time_limit(20m)
  request_search.run(with_rules, seed, set_up_family, requests: 200)
}

// ## Nothing that a caller asks for is ignored

// A request for each route that needs a token. As they stand, they all work.
fn requests_that_work() -> List<(TestClient, Text, Text, Text)> {
  lee = add_shared_child("lee")
  lee.attend(lee.center, ["2027-02-01 08:00-12:00", "2027-02-02 08:00-12:00"])
  _ = lee.pay("2027-02")
  _ = scenes.reverse_lines([1])
  _ = lee.center.submit(lee.child_id, ["2027-02-03 08:00-12:00"])
  award = AwardBody { provider_ids: [lee.center.id] }
  renewal = AwardBody { ..award, first_day: "2028-01-01", last_day: "2028-12-31" }
  sheet = `{"lines":[{"date":"2027-02-04","start":"08:00","end":"12:00"}]}`
  [
    (lee.center.client, "POST", "/children/1/sheets", sheet),
    (lee.parent.client, "POST", "/confirmations", `{"line_ids":[3]}`),
    (lee.parent.client, "POST", "/disputes", `{"line_ids":[3]}`),
    (admin(), "POST", "/corrections", `{"line_ids":[3],"end":"11:00"}`),
    (admin(), "DELETE", "/lines/3", ""),
    (admin(), "POST", "/accounts", `{"name":"Bo","role":"parent"}`),
    (admin(), "POST", "/accounts/4/token", ""),
    (admin(), "DELETE", "/accounts/4/token", ""),
    (admin(), "PUT", "/rules/2027-06", scenes.usual_rules),
    (admin(), "POST", "/families", `{"name":"Kim","parent_ids":[2],"contribution":0}`),
    (admin(), "PUT", "/families/1/parents", parents_body([2])),
    (admin(), "PUT", "/families/1/contributions/2027-06", `{"amount":1}`),
    (admin(), "POST", "/families/1/children", `{"name":"Mia"}`),
    (admin(), "PUT", "/awards/1", json.encode(award)),
    (admin(), "POST", "/children/1/awards", json.encode(renewal)),
    (admin(), "DELETE", "/awards/2", ""),
    (admin(), "POST", "/families/1/months/2027-02/payments", ""),
    (admin(), "POST", "/months/2027-01/runs", ""),
    (admin(), "POST", "/reversals", scenes.reversal_body([2])),
    (admin(), "POST", "/providers/3/repayments", `{"amount":1}`),
    (admin(), "GET", "/accounts", ""),
    (admin(), "GET", "/families", ""),
    (admin(), "GET", "/children", ""),
    (admin(), "GET", "/children/1/awards", ""),
    (admin(), "GET", "/rules/2027-02", ""),
    (admin(), "GET", "/months/2027-02/lines", ""),
    (admin(), "GET", "/months/2027-02/flagged-lines", ""),
    (admin(), "GET", "/months/2027-02/payments", ""),
    (admin(), "GET", "/months/2027-02/adjustments", ""),
    (admin(), "GET", "/families/1/months/2027-02", ""),
    (admin(), "GET", "/payments/1", ""),
    (admin(), "GET", "/providers/3/balance", ""),
    (admin(), "GET", "/runs/1", ""),
  ]
}

fn all_rows() -> List<List<Text?>> {
  test_db.rows("""
    select query_to_xml('select * from ' || tablename || ' each order by each::text', true, true, '')::text
    from pg_tables where schemaname = 'public' and tablename not like 'st_%' order by tablename
    """)
}

// No name takes the value `?`. So a route that answers 200 has neither read it nor refused it.
test "every route either reads a name in its query, or refuses it and does nothing" {
  set_time_limit(2m)
  with_rules(() => {
    for (client, method, path, body) in requests_that_work() {
      before = all_rows()
      for name in ["after", "limit", "child_id", "family_id", "provider_id", "id", "dry_run"] {
        reply = client.call(method, "{path}?{name}=%3F", body)
        expect reply.status() == 400 and reply.body.contains(name)
      }

      expect all_rows() == before
      expect client.call(method, path, body).status() < 300
    }
  })
}

test "each list takes its own filters, and a stranger still gets 401" {
  with_rules(() => {
    _ = add_shared_child("lee")
    for (paths, filters) in [
      (["/accounts", "/families"], ""),
      (["/children", "/children/1/awards"], ""),
      (["/months/2027-02/lines", "/months/2027-02/flagged-lines"], "child_id=1&provider%5Fid=3"),
      (["/months/2027-02/payments", "/months/2027-02/adjustments"], "family_id=1&provider_id=3"),
    ] {
      for path in paths {
        for method in ["GET", "HEAD"] {
          expect admin().call(method, "{path}?after=&limit=1&{filters}", "").status() == 200
        }

        for (query, name) in [("Limit=1", "Limit"), ("limit=1&x", "x"), ("a%20b=", "a b")] {
          expect admin().get("{path}?{query}").text_at("field") == name
        }

        expect scenarios.anonymous().get("{path}?x=1").status() == 401
      }
    }

    expect scenarios.anonymous().get("/healthz?x=1").status() == 200
  })
}

test "only the 403 of a route for staff or an admin comes before the 400 for an unknown name" {
  with_rules(() => {
    lee = add_shared_child("lee")
    lee.attend(lee.center, ["2026-11-02 08:00-17:00"])
    wanda = add_person("wanda", :caseworker).client
    expect lee.parent.client.get("/accounts?x=1").status() == 403
    expect wanda.put("/rules/2026-12?x=1", scenes.usual_rules).status() == 403
    expect lee.center.client.post("/confirmations?x=1", `{"line_ids":[1]}`).status() == 400
    expect lee.center.confirm([1]).status() == 403
    expect wanda.get("/payments/99?x=1").status() == 400

    unfiltered = lee.parent.client.get("/months/2026-11/lines?child_id=&provider_id=")
    expect scenes.summary(unfiltered, "items", ["id"]) == ["1"]
  })
}

test "a run or a payment takes no body, or one that asks for nothing" {
  with_rules(() => {
    lee = add_shared_child("lee")
    lee.attend(lee.center, ["2027-02-01 08:00-12:00"])
    (path, status) =
      each(("/months/2027-02/runs", 202), ("/families/1/months/2027-02/payments", 200))
    before = all_rows()
    for body in [
      `{"family_id":1}`,
      `{"dry_run":null}`,
      `{}{}`,
      `[]`,
      `null`,
      `""`,
      "1",
      "family_id=1",
      " ",
    ] {
      for kind in [BodyType.json, :form, :text] {
        expect admin().post(path, body, kind).status() == 400
      }
    }

    expect all_rows() == before
    for body in ["", `{}`, " \{ }\n"] { expect admin().post(path, body).status() == status }
  })
}
