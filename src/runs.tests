import keys { KeyChecks }
import tasks
import server/scenarios { becomes_true, wait }
import ./scenes { SharedChild, add_shared_child, admin, saved_payments, with_rules, with_server }

with scenarios, Keys, KeyChecks = scenes.test_keys()

fn add_attending(name: Str) -> SharedChild {
  child = add_shared_child(name, contribution: 13)
  child.attend(child.center, ["2027-02-01 08:00-12:00"])
  child.attend(child.home, ["2027-02-01 12:00-17:00"])
  child
}

fn start_run() -> scenarios.Reply { admin().post("/months/2027-02/runs", "") }

fn finishes(run: scenarios.Reply) -> Bool {
  becomes_true(15m, () => admin().get("/runs/{run.int_at("id")}").int_at("waiting") == 0)
}

test "a run needs a month that has ended and has rules" {
  with_server(() => {
    expect start_run().text_at("code") == "no_rules"
    expect admin().post("/months/2027-03/runs", "").text_at("code") == "not_ended"
    expect admin().get("/runs/1").status() == 404
  })
}

test "asking to pay one family doesn't pay the whole office" {
  with_rules(() => {
    lee = add_shared_child("lee", weekly_hours: 50)
    kim = lee.add_neighbor("kim")
    for child in [lee, kim] { child.attend(lee.center, ["2026-11-02 08:00-17:00"]) }
    wanda = scenes.add_person("wanda", :caseworker).client
    expect [
      wanda.post("/months/2026-11/runs?family_id=1", ""),
      wanda.post("/months/2026-11/runs", `{"family_id":1}`),
      wanda.post("/families/1/months/2026-11/payments?provider_id={lee.home.id}", ""),
      wanda.get("/months/2026-11/lines?family_id=1"),
      wanda.get("/months/2026-11/payments?famly_id=1"),
    ].map(reply => reply.status()) == [400, 400, 400, 400, 400]

    expect wanda.get("/runs/1").status() == 404 and saved_payments() == []

    path = "/months/2026-11/lines?provider_id={lee.center.id}&limit=1"
    first = wanda.get(path)
    expect scenes.summary(first, "items", ["id"]) == ["1"]
    expect scenes.summary(wanda.get("{path}&after={first.text_at("next")}"), "items", ["id"])
      == ["2"]

    expect finishes(wanda.post("/months/2026-11/runs", ""))
    expect saved_payments() == ["center 50.00 0.00", "center 50.00 0.00"]
  })
}

test "two runs and a caseworker together pay each family once" {
  with_rules(() => {
    (lee, _, _) = (add_attending("lee"), add_attending("kim"), add_shared_child("idle"))
    replies = tasks.map_index(3, i => if i < 2 { start_run() } else { lee.pay("2027-02") })
    expect finishes(replies[0]) and finishes(replies[1])
    expect admin().get("/runs/{replies[0].int_at("id")}").int_at("families") == 2
    expect saved_payments().sorted()
      == ["center 30.00 6.00", "center 30.00 6.00", "home 35.00 7.00", "home 35.00 7.00"]
  })
}

test "whatever fails during a run, the family is paid once" {
  set_time_limit(5m)
  with_rules(() => {
    _ = add_attending("lee")
    first = simulate(() => {
      reply = start_run()
      wait(2s)
      reply
    })

    // A caseworker who wasn't told that it began starts another.
    expect finishes(if first.end is :status(202) { first } else { start_run() })
    expect saved_payments() == ["home 35.00 7.00", "center 30.00 6.00"]
  })
}
