import keys { KeyChecks }
import tasks
import server/scenarios
import server/test_db
import ./scenes { AwardBody, add_household, add_shared_child, outcome, with_server }

with scenarios, Keys, KeyChecks = scenes.test_keys()

test "only an approved provider submits a sheet" {
  with_server(() => {
    lee = add_shared_child("lee")
    sheet: List<Text> = ["2027-02-01 08:00-12:00", "2027-02-02 08:00-12:00 absent"]
    expect lee.center.submit(lee.child_id, sheet).json_at("line_ids") == "[1,2]"
    expect lee.parent.submit(lee.child_id, sheet).status() == 403
    expect lee.center.submit(add_household("kim").child_id, sheet).status() == 404
  })
}

test "a sheet with one bad line saves nothing" {
  with_server(() => {
    lee = add_shared_child("lee")
    good = "2027-02-01 08:00-12:00"
    for (bad, code) in [
      ("2027-02-01 11:59-13:00", "duplicate_line"),
      ("2025-12-31 08:00-12:00", "not_approved"),
      ("2027-03-01 08:00-09:30", "not_ended"),
    ] {
      expect lee.center.submit(lee.child_id, [good, bad]).text_at("code") == code
    }

    expect lee.center.submit(lee.child_id, [good, "2027-02-02 22:00-06:00"]).status() == 400
    expect test_db.rows("select id from line").is_empty()
    expect lee.center.submit(lee.child_id, [good, "2027-02-01 12:00-24:00"]).status() == 201
  })
}

test "a sheet is refused for its first bad line, whatever is wrong with a later one" {
  with_server(() => {
    lee = add_shared_child("lee")
    _ = AwardBody { provider_ids: [lee.center.id], last_day: "2099-12-31" }.replace(lee.award_id)
    lee.attend(lee.center, ["2026-11-02 08:00-12:00"])
    (overlapping, future) = ("2026-11-02 11:00-13:00", "2099-01-05 08:00-12:00")
    expect [
      lee.center.submit(lee.child_id, [overlapping, future]),
      lee.center.submit(lee.child_id, [future, overlapping]),
      lee.center.submit(lee.child_id, ["2025-12-31 08:00-12:00", future]),
      lee.center.submit(lee.child_id, ["2100-01-04 08:00-12:00"]),
    ].map(reply => outcome(reply))
      == ["409 duplicate_line", "409 not_ended", "409 not_approved", "409 not_ended"]

    expect test_db.rows("select id from line").size == 1
  })
}

test "a provider has at most eight lines for a child on one date" {
  with_server(() => {
    lee = add_shared_child("lee")
    lines = List.filled_by(9, i => "2027-02-01 1{i}:00-1{i}:30")
    expect lee.center.submit(lee.child_id, lines[..8]).status() == 201
    expect lee.center.submit(lee.child_id, [lines[8]]).text_at("code") == "too_many_lines"
  })
}

test "a paid or disputed line counts toward the eight, but not one that's withdrawn or reversed" {
  scenes.with_rules(() => {
    lee = add_shared_child("lee")
    lines = List.filled_by(8, i => "2026-11-02 {(8 + i).zero_pad(2)}:00-{(8 + i).zero_pad(2)}:30")
    lee.attend(lee.center, lines)
    _ = lee.parent.dispute([1])
    _ = lee.pay("2026-11")
    (at_four, at_five) = ("2026-11-02 16:00-16:30", "2026-11-02 17:00-17:30")
    expect outcome(lee.center.submit(lee.child_id, [at_four])) == "409 too_many_lines"
    expect outcome(lee.center.submit(lee.child_id, ["2026-11-02 08:15-08:45"]))
      == "409 duplicate_line"

    expect lee.center.client.delete("/lines/1").status() == 204
    expect lee.center.submit(lee.child_id, [at_four]).json_at("line_ids") == "[9]"
    expect outcome(lee.center.submit(lee.child_id, [at_five])) == "409 too_many_lines"
    expect scenes.reverse_lines([2]).status() == 201
    expect lee.center.submit(lee.child_id, [at_five]).json_at("line_ids") == "[10]"
  })
}

test "a sheet that's sent twice at once is saved once" {
  with_server(() => {
    lee = add_shared_child("lee")
    replies = tasks.map_index(2, _ => lee.center.submit(lee.child_id, ["2027-02-01 08:00-12:00"]))
    expect replies.map(reply => reply.status()).sorted() == [201, 409]
  })
}

test "care has ended once the office's clock says so" {
  scenes.with_server_in("Asia/Tokyo", () => {
    lee = add_shared_child("lee")
    expect lee.center.submit(lee.child_id, ["2027-03-01 08:00-18:00"]).status() == 201
    expect lee.home.submit(lee.child_id, ["2027-03-01 18:00-18:30"]).text_at("code") == "not_ended"
  })
}
