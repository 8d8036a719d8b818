import keys { KeyChecks }
import random { Rng }
import server/scenarios
import ./scenes {
  Person, SeenLine, add_shared_child, admin, lines_of_november, outcome, saved_payments, summary,
  with_rules, with_server,
}

with scenarios, Keys, KeyChecks = scenes.test_keys()

fn statuses(person: Person) -> List<Text> {
  summary(person.client.get("/months/2027-02/lines"), "items", ["status"])
}

test "a parent confirms and disputes only their own child's lines" {
  with_server(() => {
    (lee, kim) = (add_shared_child("lee"), add_shared_child("kim"))
    _ = lee.center.submit(lee.child_id, ["2027-02-01 08:00-12:00", "2027-02-02 08:00-12:00"])
    _ = kim.center.submit(kim.child_id, ["2027-02-01 08:00-12:00"])
    expect lee.parent.confirm([1, 3]).status() == 404
    expect lee.parent.dispute([3]).status() == 404
    expect lee.center.confirm([1]).status() == 403
    expect admin().post("/confirmations", `{"line_ids":[1]}`).status() == 403
    expect statuses(lee.parent) == ["unconfirmed", "unconfirmed"]

    expect lee.parent.confirm([1, 2]).status() == 204
    expect lee.parent.dispute([2]).status() == 204
    expect statuses(lee.center) == ["confirmed", "disputed"]
    expect statuses(lee.home) == [] and statuses(kim.parent) == ["unconfirmed"]
  })
}

test "lines that were stretched after the parent read them aren't confirmed" {
  with_rules(() => {
    lee = add_shared_child("lee", weekly_hours: 50)
    _ = lee.center.submit(lee.child_id, scenes.november_weekdays("08:00-09:00"))
    ids = List.filled_by(21, i => i + 1)
    seen = ids.map(id => SeenLine { id, start: "08:00", end: "09:00" })
    expect lee.center.correct(ids, end: "17:00").status() == 204
    expect outcome(lee.parent.confirm(ids)) == "409 times_changed"
    expect outcome(lee.parent.confirm_times(seen)) == "409 times_changed"
    expect lee.pay("2026-11").json_at("payment_ids") == "[]"

    expect lee.center.correct(ids, end: "09:00").status() == 204
    expect outcome(lee.parent.confirm(ids)) == "409 times_changed"
    expect lee.parent.confirm_times(seen).status() == 204
    _ = lee.pay("2026-11")
    expect saved_payments() == ["center 630.00 0.00"]
  })
}

test "a confirmation is refused whole, for the first reason that's true of any line" {
  with_rules(() => {
    lee = add_shared_child("lee", weekly_hours: 50)
    _ = lee.center.submit(lee.child_id, [
      "2026-11-02 08:00-17:00",
      "2026-11-03 08:00-17:00",
      "2026-11-04 08:00-17:00",
    ])
    _ = lee.center.correct([2], end: "12:00")
    _ = lee.center.client.delete("/lines/3")
    seen = List.filled_by(4, i => SeenLine { id: i + 1, start: "08:00", end: "17:00" })
    expect outcome(lee.parent.confirm([1, 2])) == "409 times_changed"
    expect outcome(lee.parent.confirm_times(seen[..2])) == "409 times_changed"
    expect outcome(lee.parent.confirm_times(seen[..3])) == "409 withdrawn"
    expect lee.parent.confirm_times(seen).status() == 404
    both = `{"line_ids":[1],"lines":[{"id":1,"start":"08:00","end":"17:00"}]}`
    for body in [both, `{}`] {
      expect lee.parent.client.post("/confirmations", body).status() == 400
    }

    expect summary(lines_of_november(), "items", ["status"])
      == ["unconfirmed", "unconfirmed", "withdrawn"]

    expect lee.parent.confirm([1]).status() == 204 and lee.parent.dispute([2]).status() == 204
    shorter = SeenLine { id: 2, start: "08:00", end: "12:00" }
    expect lee.parent.confirm_times([shorter, shorter]).status() == 204
    _ = lee.pay("2026-11")
    expect saved_payments() == ["center 80.00 0.00"]
  })
}

test "every entry has to have its line's times, and ids won't do after any correction" {
  with_server(() => {
    (lee, kim) = (add_shared_child("lee"), add_shared_child("kim"))
    _ = lee.center.submit(lee.child_id, ["2027-02-01 08:00-12:00"])
    seen = SeenLine { id: 1, start: "08:00", end: "12:00" }
    for other in [SeenLine { ..seen, start: "07:59" }, SeenLine { ..seen, end: "11:59" }] {
      expect outcome(lee.parent.confirm_times([seen, other])) == "409 times_changed"
      expect outcome(lee.parent.confirm_times([other, seen])) == "409 times_changed"
      expect kim.parent.confirm_times([other]).status() == 404
    }

    for (size, status) in [(0, 400), (1001, 400), (1000, 204)] {
      expect lee.parent.confirm_times(List.filled(size, seen)).status() == status
    }

    body = `{"lines":[{"id":1,"start":"08:00","end":"12:00"}]}`
    expect lee.parent.client.post("/disputes", body).status() == 400

    // A correction that's refused doesn't count, but one that changes nothing does.
    expect lee.center.correct([1], end: "07:00").status() == 400
    expect lee.parent.confirm([1]).status() == 204
    expect lee.center.correct([1], end: "12:00").status() == 204
    expect statuses(lee.parent) == ["confirmed"]
    expect outcome(lee.parent.confirm([1])) == "409 times_changed"
  })
}

test "a corrected line needs its times even once it's paid, and takes no answer once reversed" {
  with_rules(() => {
    lee = add_shared_child("lee")
    lee.attend(lee.center, ["2026-11-02 08:00-17:00"])
    _ = scenes.first_admin().correct([1], end: "12:00")
    _ = lee.pay("2026-11")
    expect saved_payments() == ["center 30.00 0.00"]
    expect outcome(lee.parent.confirm([1])) == "409 times_changed"
    for (body, status) in [
      (`{"line_ids":null,"lines":[{"id":1,"start":"08:00","end":"12:00"}]}`, 204),
      (`{"line_ids":null,"lines":null}`, 400),
    ] {
      expect lee.parent.client.post("/confirmations", body).status() == status
    }

    _ = scenes.reverse_lines([1])
    for reply in [
      lee.parent.confirm([1]),
      lee.parent.dispute([1]),
      lee.center.correct([1], end: "11:00"),
    ] {
      expect outcome(reply) == "409 withdrawn"
      expect reply.text_at("error") == "line 1 has been reversed"
    }
  })
}

test "a withdrawn line can't be confirmed, and makes room for its correction" {
  with_server(() => {
    lee = add_shared_child("lee")
    _ = lee.center.submit(lee.child_id, ["2027-02-01 08:00-13:00"])
    expect lee.home.client.delete("/lines/1").status() == 404
    expect lee.parent.client.delete("/lines/1").status() == 403
    expect lee.center.client.delete("/lines/1").status() == 204
    expect lee.parent.confirm([1]).text_at("code") == "withdrawn"
    expect lee.center.submit(lee.child_id, ["2027-02-01 08:00-12:00"]).status() == 201
    expect statuses(lee.parent) == ["withdrawn", "unconfirmed"]
    expect admin().delete("/lines/2").status() == 204
  })
}

test "a parent is told that they can neither withdraw a line nor correct it" {
  with_server(() => {
    lee = add_shared_child("lee")
    expect lee.parent.client.delete("/lines/1").text_at("error")
      == "a parent can dispute a line, but not withdraw it"
    expect lee.parent.correct([1], end: "12:00").text_at("error")
      == "a parent can dispute a line, but not correct it"
    expect lee.parent.client.delete("/lines/first").status() == 404
  })
}

test "a month's lines are listed by date, a page at a time" {
  with_server(() => {
    lee = add_shared_child("lee")
    _ = lee.center.submit(lee.child_id, ["2027-02-28 08:00-12:00", "2027-01-31 08:00-12:00"])
    _ = lee.home.submit(lee.child_id, ["2027-02-01 13:00-24:00"])
    first = admin().get("/months/2027-02/lines?limit=1")
    expect first.text_at("items.0.end") == "24:00"
    rest = admin().get("/months/2027-02/lines?after={first.text_at("next")}")
    expect rest.int_at("items.size") == 1 and rest.text_at("items.0.date") == "2027-02-28"
    expect admin().get("/months/2027-02/lines?provider_id={lee.home.id}").int_at("items.size") == 1
    expect admin().get("/months/2027-02/lines?child_id=99").int_at("items.size") == 0
  })
}

fn flagged(client: scenarios.TestClient) -> List<Text> {
  page = client.get("/months/2027-02/flagged-lines")
  List.filled_by(page.int_at("items.size"), i => {
    item = "items.{i}"
    "{page.int_at("{item}.id")} {page.text_at("{item}.status")} {page.json_at("{item}.overlaps")}"
  })
}

test "a line is flagged while it's unconfirmed, or shares a minute with another" {
  with_server(() => {
    (lee, kim) = (add_shared_child("lee"), add_shared_child("kim"))
    _ = lee.center.submit(lee.child_id, ["2027-02-01 08:00-12:00", "2027-02-02 08:00-12:01"])
    _ = lee.home.submit(lee.child_id, ["2027-02-01 12:00-17:00", "2027-02-02 12:00-17:00 absent"])
    _ = kim.center.submit(kim.child_id, ["2027-02-01 08:00-17:00"])
    _ = lee.parent.confirm([1, 2, 3, 4])
    expect flagged(admin()) == ["5 unconfirmed []", "2 confirmed [4]", "4 confirmed [2]"]
    expect flagged(lee.home.client) == ["4 confirmed [2]"]

    _ = lee.parent.dispute([2])
    expect flagged(lee.parent.client) == ["2 disputed []"]
    _ = lee.center.client.delete("/lines/2")
    expect flagged(lee.parent.client) == []
  })
}

// ## Any mix of reading, correcting and confirming
// This goes by what the parent was shown, and knows nothing of when a confirmation is refused.

data Hours { from: Int, to: Int }

fn Hours.list(self) -> List<Int> { List.filled_by(@to - @from, i => @from + i) }
fn Hours.start(self) -> Text { "{@from.zero_pad(2)}:00" }
fn Hours.end(self) -> Text { "{@to.zero_pad(2)}:00" }

fn Hours.seen_on(self, id: Int) -> SeenLine { SeenLine { id, start: @start(), end: @end() } }

// `agreed` has the hours that the parent saw and confirmed, and that the line has had ever since.
data Watched { id: Int, now: Hours, last_read: Hours, agreed: List<Int> = [] }

fn Watched.take_step(edit self, lee: scenes.SharedChild, edit rng: Rng) {
  match rng.below(8) {
    0 | 1 => @last_read = @now
    2 | 3 | 4 => {
      @now = Hours { from: 8 + rng.below(2), to: 11 + rng.below(2) }
      by = if rng.below(2) == 0 { lee.center } else { scenes.first_admin() }
      expect by.correct([@id], @now.start(), @now.end()).status() == 204
      @agreed.retain(hour => @now.list().has(hour))
    }
    else => {
      reply = if rng.below(3) == 0 {
        lee.parent.confirm([@id])
      } else {
        lee.parent.confirm_times([@last_read.seen_on(@id)])
      }

      if reply.status() == 204 { @agreed = @last_read.list() }
    }
  }
}

test "a paid minute was on its line when the parent confirmed it, and has been ever since" (
  seed: u16,
) {
  set_time_limit(2m)
  with_rules(() => {
    var rng = random.new(seed)
    lee = add_shared_child("lee")
    _ = lee.center.submit(lee.child_id, scenes.november_weekdays("09:00-12:00"))
    submitted = Hours { from: 9, to: 12 }
    var lines = List.filled_by(21, i => Watched { id: i + 1, now: submitted, last_read: submitted })
    for edit line in lines {
      for _ in 0..2 + rng.below(6) { line.take_step(lee, edit rng) }
    }

    _ = lee.pay("2026-11")
    for at, minutes in summary(lines_of_november(), "items", ["paid_minutes"]) {
      expect minutes == "0" or lines[at].now.list().all(hour => lines[at].agreed.has(hour))
    }

    // Whatever came before, a parent who looks again can have it all paid.
    expect lee.parent.confirm_times(lines.map(line => line.now.seen_on(line.id))).status() == 204
    _ = lee.pay("2026-11")
    expect summary(lines_of_november(), "items", ["paid_minutes"])
      == lines.map(line => "{line.now.list().size * 60}")
  })
}
