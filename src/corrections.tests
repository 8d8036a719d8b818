import keys { KeyChecks }
import server/scenarios { Reply }
import ./scenes {
  SeenLine, SharedChild, add_person, add_shared_child, admin, first_admin, lines_of_november,
  outcome, race, reverse_lines, saved_payments, summary, with_rules,
}

with scenarios, Keys, KeyChecks = scenes.test_keys()

fn times() -> List<Text> {
  summary(lines_of_november(), "items", ["status", "start", "end"])
}

fn preview() -> Reply { admin().get("/families/1/months/2026-11") }

const all_times: List<Str> = ["status", "start", "end", "submitted_start", "submitted_end"]

test "one request puts right a month of overlapping handovers" {
  with_rules(() => {
    lee = add_shared_child("lee", contribution: 13, weekly_hours: 50)
    for (provider, hours) in [(lee.center, "08:00-12:05"), (lee.home, "12:00-17:30")] {
      lee.attend(provider, scenes.november_weekdays(hours))
    }

    flagged = "/months/2026-11/flagged-lines"
    expect lee.pay("2026-11").json_at("payment_ids") == "[]"
    expect admin().get(flagged).int_at("items.size") == 42

    wanda = add_person("wanda", :caseworker)
    expect wanda.correct(List.filled_by(21, i => i + 1), end: "12:00").status() == 204
    expect admin().get(flagged).int_at("items.size") == 0 and saved_payments() == []
    expect summary(lee.center.client.get("/months/2026-11/lines"), "items", all_times)
      == List.filled(21, "confirmed 08:00 12:00 08:00 12:05")
    homes = lee.home.client.get("/months/2026-11/lines")
    expect homes.int_at("items.size") == 21 and not homes.body.contains("submitted_")

    _ = lee.pay("2026-11")
    expect saved_payments().sorted() == ["center 630.00 6.00", "home 735.00 7.00"]
  })
}

test "a line that's corrected twice is listed with the times first submitted" {
  with_rules(() => {
    lee = add_shared_child("lee")
    lee.attend(lee.center, ["2026-11-02 08:00-13:00"])
    expect summary(preview(), "owed", ["gross"]) == ["50.00"]
    expect lee.center.correct([1], start: "08:01").status() == 204
    expect summary(preview(), "owed", ["gross"]) == ["30.00"]
    expect summary(lines_of_november(), "items", all_times) == ["confirmed 08:01 13:00 08:00 13:00"]
    expect lee.center.correct([1, 1], end: "12:00").status() == 204
    expect summary(lines_of_november(), "items", all_times) == ["confirmed 08:01 12:00 08:00 13:00"]

    _ = lee.pay("2026-11")
    expect summary(admin().get("/payments/1"), "days", ["minutes", "amount"]) == ["239 30.00"]
    _ = reverse_lines([1])
    expect summary(lines_of_november(), "items", all_times) == ["reversed 08:01 12:00 08:00 13:00"]
  })
}

test "a parent who hasn't answered yet confirms the corrected times" {
  with_rules(() => {
    lee = add_shared_child("lee")
    _ = lee.home.submit(lee.child_id, ["2026-11-02 12:00-16:00"])
    before = lines_of_november().body
    expect lee.home.correct([1], start: "11:00", end: "15:00").status() == 204
    expect lee.home.correct([1], start: "12:00", end: "16:00").status() == 204
    expect lines_of_november().body == before and not before.contains("submitted_")

    expect lee.home.correct([1], end: "17:00").status() == 204
    for list in ["lines", "flagged-lines"] {
      expect summary(lee.parent.client.get("/months/2026-11/{list}"), "items", all_times)
        == ["unconfirmed 12:00 17:00 12:00 16:00"]
    }

    _ = lee.parent.confirm_times([SeenLine { id: 1, start: "12:00", end: "17:00" }])
    _ = lee.pay("2026-11")
    expect saved_payments() == ["home 35.00 0.00"]
  })
}

test "a disputed line stays disputed when it's corrected" {
  with_rules(() => {
    lee = add_shared_child("lee")
    lee.attend(lee.center, ["2026-11-02 08:00-17:00"])
    _ = lee.parent.dispute([1])
    expect lee.center.correct([1], end: "12:00").status() == 204
    expect times() == ["disputed 08:00 12:00"]
    expect lee.pay("2026-11").json_at("payment_ids") == "[]"

    _ = lee.parent.confirm_times([SeenLine { id: 1, start: "08:00", end: "12:00" }])
    _ = lee.pay("2026-11")
    expect saved_payments() == ["center 30.00 0.00"]
  })
}

test "a shorter absence frees hours for another provider" {
  with_rules(() => {
    lee = add_shared_child("lee", weekly_hours: 10)
    lee.attend(lee.center, ["2026-11-02 08:00-17:00 absent"])
    lee.attend(lee.home, ["2026-11-03 08:00-13:00"])
    expect summary(preview(), "owed", ["provider_id", "gross"]).sorted() == ["3 50.00", "4 20.00"]
    expect summary(preview(), "held", ["line_id", "reason"]) == ["2 over_weekly_hours"]

    expect add_person("wanda", :caseworker).correct([1], end: "13:00").status() == 204
    expect lines_of_november().text_at("items.0.kind") == "absent"
    _ = lee.pay("2026-11")
    expect saved_payments() == ["center 50.00 0.00", "home 35.00 0.00"]
    expect not lines_of_november().body.contains("held_because")
  })
}

test "a paid or reversed line isn't corrected, nor another provider's" {
  with_rules(() => {
    lee = add_shared_child("lee", weekly_hours: 5)
    lee.attend(lee.center, ["2026-11-02 08:00-17:00", "2026-11-03 08:00-17:00"])
    _ = lee.pay("2026-11")
    expect summary(lines_of_november(), "items", ["paid_minutes"]) == ["300", "0"]
    before = lines_of_november().body
    expect outcome(lee.center.correct([1, 2], end: "16:00")) == "409 already_paid"
    expect lines_of_november().body == before
    _ = reverse_lines([1])
    expect outcome(lee.center.correct([1, 2], end: "16:00")) == "409 withdrawn"

    expect lee.parent.correct([2], end: "16:00").status() == 403
    expect lee.home.correct([2], end: "16:00").status() == 404
    expect lee.center.correct([2]).status() == 400
    expect lee.center.correct([2], end: "08:00").status() == 400
    expect times()[1] == "confirmed 08:00 17:00"
    expect lee.center.correct([2], end: "16:00").status() == 204
    expect times() == ["reversed 08:00 17:00", "confirmed 08:00 16:00"]
    expect lines_of_november().text_at("items.1.held_because") == "over_weekly_hours"
  })
}

test "a provider's own lines can't come to overlap, or to end in the future" {
  with_rules(() => {
    lee = add_shared_child("lee")
    _ = lee.center.submit(lee.child_id, ["2026-11-02 08:00-10:00", "2026-11-02 11:00-12:00"])
    expect outcome(lee.center.correct([1, 2], end: "13:00")) == "409 duplicate_line"
    expect outcome(lee.center.correct([1], end: "11:01")) == "409 duplicate_line"
    expect times() == ["unconfirmed 08:00 10:00", "unconfirmed 11:00 12:00"]
    expect lee.center.correct([1], end: "11:00").status() == 204

    scenarios.move_clock(3h)  // to noon
    _ = lee.center.submit(lee.child_id, ["2027-03-01 08:00-11:00"])
    expect outcome(lee.center.correct([3], end: "13:00")) == "409 not_ended"
    expect lee.center.correct([3], end: "12:00").status() == 204
  })
}

test "a disputed line is in the way, but not one that's gone, or another provider's or child's" {
  with_rules(() => {
    lee = add_shared_child("lee")
    kim = lee.add_neighbor("kim")
    lee.attend(lee.center, ["2026-11-02 06:00-07:00"])
    _ = lee.pay("2026-11")
    _ = reverse_lines([1])
    lee.attend(lee.center, ["2026-11-02 07:00-08:00", "2026-11-02 08:00-12:00"])
    lee.attend(lee.home, ["2026-11-02 12:00-17:00"])
    kim.attend(lee.center, ["2026-11-02 12:00-17:00"])
    _ = lee.parent.dispute([2])
    expect outcome(first_admin().correct([3], start: "07:59")) == "409 duplicate_line"
    expect times()[2] == "confirmed 08:00 12:00"
    _ = admin().delete("/lines/2")
    expect first_admin().correct([3, 4, 5], start: "00:00", end: "24:00").status() == 204
  })
}

test "the first reason in the list refuses a request, whichever line it's true of" {
  with_rules(() => {
    lee = add_shared_child("lee")
    _ = lee.center.submit(lee.child_id, [
      "2026-11-02 08:00-09:00",  // It would run into the next.
      "2026-11-02 10:00-11:00",
      "2027-03-01 08:00-09:00",  // It's today's.
      "2026-11-03 13:00-14:00",  // It starts after the new end.
      "2026-11-04 08:00-09:00",
      "2026-11-05 08:00-09:00",
    ])

    _ = lee.parent.confirm([5])
    _ = lee.pay("2026-11")
    _ = admin().delete("/lines/6")
    for (ids, expected) in [
      (List.filled_by(7, i => i + 1), "404"),
      ([1, 3, 4, 5, 6], "409 withdrawn"),
      ([1, 3, 4, 5], "409 already_paid"),
      ([1, 3, 4], "400"),
      ([1, 3], "409 not_ended"),
      ([1], "409 duplicate_line"),
    ] {
      expect outcome(lee.center.correct(ids, end: "12:00")) == expected
    }

    expect outcome(lee.center.correct([5], start: "12:00", end: "11:00")) == "409 already_paid"
    expect lee.home.correct([6], end: "12:00").status() == 404
    expect lee.parent.correct([99]).status() == 403 and lee.center.correct([99]).status() == 400
    expect first_admin().correct([2], end: "24:01").status() == 400
    for (size, status) in [(0, 400), (1001, 400), (1000, 204)] {
      expect first_admin().correct(List.filled(size, 2), end: "12:00").status() == status
    }
  })
}

test "minutes that the parent never confirmed aren't paid until they do" {
  with_rules(() => {
    lee = add_shared_child("lee")
    lee.attend(lee.center, ["2026-11-02 08:00-09:00", "2026-11-03 08:00-17:00"])
    by = if each(true, false) { lee.center } else { add_person("wanda", :caseworker) }
    expect by.correct([1, 2], end: "13:00").status() == 204
    expect times() == ["unconfirmed 08:00 13:00", "confirmed 08:00 13:00"]
    _ = lee.pay("2026-11")
    expect summary(lines_of_november(), "items", ["paid_minutes"]) == ["0", "300"]

    _ = lee.parent.confirm_times([SeenLine { id: 1, start: "08:00", end: "13:00" }])
    _ = lee.pay("2026-11")
    expect summary(lines_of_november(), "items", ["paid_minutes"]) == ["300", "300"]
  })
}

test "a line stays confirmed only until it gains a minute" {
  with_rules(() => {
    lee = add_shared_child("lee")
    _ = lee.center.submit(lee.child_id, ["2026-11-02 07:00-17:00"])
    _ = lee.center.correct([1], start: "08:00", end: "13:00")
    _ = lee.parent.confirm_times([SeenLine { id: 1, start: "08:00", end: "13:00" }])
    for _ in 0..2 {
      expect lee.center.correct([1], start: "09:00", end: "12:00").status() == 204
    }

    expect times() == ["confirmed 09:00 12:00"]

    // None makes it longer, or reaches outside what was submitted. The parent once confirmed all of
    // the last two.
    (start, end) =
      each(("07:59", "10:00"), ("11:00", "13:01"), ("08:59", "11:00"), ("10:00", "12:01"))
    _ = lee.center.correct([1], start, end)
    expect times() == ["unconfirmed {start} {end}"]
  })
}

test "a provider who undoes a caseworker's correction has to ask the parent again" {
  with_rules(() => {
    lee = add_shared_child("lee", weekly_hours: 50)
    lee.attend(lee.center, ["2026-11-02 08:00-17:00"])
    expect add_person("wanda", :caseworker).correct([1], end: "12:00").status() == 204
    expect times() == ["confirmed 08:00 12:00"]
    expect summary(preview(), "owed", ["gross"]) == ["30.00"]
    if each(true, false) {
      expect lee.parent.confirm_times([SeenLine { id: 1, start: "08:00", end: "12:00" }]).status()
        == 204
    }

    expect lee.center.correct([1], end: "17:00").status() == 204
    expect summary(admin().get("/months/2026-11/flagged-lines"), "items", ["status"])
      == ["unconfirmed"]
    expect lee.pay("2026-11").json_at("payment_ids") == "[]"

    expect lee.parent.confirm_times([SeenLine { id: 1, start: "08:00", end: "17:00" }]).status()
      == 204
    _ = lee.pay("2026-11")
    expect saved_payments() == ["center 50.00 0.00"]
  })
}

test "a correction that races a payment comes wholly before it, or is refused" {
  set_time_limit(2m)
  with_rules(() => {
    lee = add_shared_child("lee")
    lee.attend(lee.center, ["2026-11-02 08:00-13:00"])
    (end, if_first) = each(("12:00", "confirmed 12:00 240"), ("17:00", "unconfirmed 17:00 0"))
    outcomes =
      race(30ms, i => if i == 0 { lee.center.correct([1], end: end) } else { lee.pay("2026-11") })
    line = summary(lines_of_november(), "items", ["status", "end", "paid_minutes"])[0]
    if outcomes[0] == "204" {
      expect outcomes[1] == "200" and line == if_first
    } else {
      expect outcomes == ["409 already_paid", "200"] and line == "confirmed 13:00 300"
    }
  })
}

test "a confirmation that races a correction never covers the minutes that it adds" {
  set_time_limit(2m)
  with_rules(() => {
    lee = add_shared_child("lee")
    _ = lee.center.submit(lee.child_id, ["2026-11-02 08:00-09:00"])
    has_times = each(true, false)
    outcomes = race(3ms, i => {
      if i == 0 { return lee.center.correct([1], end: "17:00") }
      if not has_times { return lee.parent.confirm([1]) }
      lee.parent.confirm_times([SeenLine { id: 1, start: "08:00", end: "09:00" }])
    })

    expect outcomes == ["204", "204"] or outcomes == ["204", "409 times_changed"]
    expect times() == ["unconfirmed 08:00 17:00"]
  })
}

test "two corrections of one line at once both count, and keep the submitted times" {
  with_rules(() => {
    lee = add_shared_child("lee")
    lee.attend(lee.center, ["2026-11-02 08:00-13:00"])
    expect race(3ms, i => {
      if i == 0 {
        lee.center.correct([1], start: "09:00")
      } else {
        first_admin().correct([1], end: "12:00")
      }
    }) == ["204", "204"]

    expect summary(lines_of_november(), "items", all_times) == ["confirmed 09:00 12:00 08:00 13:00"]
  })
}

test "a correction and another, or a sheet, can't both take the same gap" {
  set_time_limit(2m)
  with_rules(() => {
    lee = add_shared_child("lee")
    _ = lee.center.submit(lee.child_id, ["2026-11-02 08:00-10:00", "2026-11-02 11:00-12:00"])
    is_sheet = each(true, false)
    outcomes = race(3ms, i => {
      if i == 0 { return first_admin().correct([1], end: "11:00") }
      if is_sheet {
        return lee.center.submit(lee.child_id, ["2026-11-02 10:00-11:00"])
      }

      lee.center.correct([2], start: "10:00")
    })

    expect outcomes.count(each => each == "409 duplicate_line") == 1
    expect outcomes.count(each => each.starts_with("20")) == 1
  })
}

test "whatever fails during a correction, it changes all of its lines or none" {
  set_time_limit(5m)
  with_rules(() => {
    lee = add_shared_child("lee")
    lee.attend(lee.center, ["2026-11-02 08:00-09:00", "2026-11-03 08:00-17:00"])
    before = times()
    first = simulate(() => first_admin().correct([1, 2], end: "13:00"))
    if first.end is not :status(204) and times() == before {
      expect first_admin().correct([1, 2], end: "13:00").status() == 204
    }

    expect summary(lines_of_november(), "items", all_times)
      == ["unconfirmed 08:00 13:00 08:00 09:00", "confirmed 08:00 13:00 08:00 17:00"]
  })
}
