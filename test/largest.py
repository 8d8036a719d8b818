#!/usr/bin/env python3
"""Runs two copies of the built server on one database, and pays the fullest months that the limits
allow for a child: ten providers, each with eight lines on every date, at the highest rate. Then
it reverses, confirms and corrects as many lines as one request may, for a family with five children."""
import calendar
import json
import os
import subprocess
import time
import urllib.error
import urllib.request
from concurrent.futures import ThreadPoolExecutor

ADMIN = "the-admin-token-of-this-test"
PORTS = [int(os.environ["PORT"]), int(os.environ["PORT"]) + 1]
RATE = 1_000_000


def call(method, path, body=None, token=ADMIN, port=PORTS[0]):
    request = urllib.request.Request(
        f"http://127.0.0.1:{port}{path}",
        data=None if body is None else json.dumps(body, indent=4).encode(),
        method=method,
        headers={"authorization": f"Bearer {token}", "content-type": "application/json"},
    )
    try:
        with urllib.request.urlopen(request, timeout=60) as reply:
            return json.loads(reply.read() or "null")
    except urllib.error.HTTPError as error:
        raise AssertionError(f"{method} {path}: {error.code} {error.read()}") from None


def wait_until(condition):
    deadline = time.monotonic() + 120
    while not condition():
        assert time.monotonic() < deadline, "it took too long"
        time.sleep(0.1)


def is_up(port):
    try:
        return urllib.request.urlopen(f"http://127.0.0.1:{port}/healthz", timeout=5).status == 200
    except OSError:
        return False


def all_items(path):
    page = call("GET", path)
    items = page["items"]
    while page.get("next"):
        page = call("GET", f"{path}?after={page['next']}")
        items += page["items"]
    return items


def add_person(**fields):
    id = call("POST", "/accounts", {"name": "x" * 100, **fields})["id"]
    return id, call("POST", f"/accounts/{id}/token")["token"]


def largest_award(providers):
    return {
        "first_day": "0001-01-01", "last_day": "9999-12-31", "weekly_hours": 168,
        "paid_absences": 366, "provider_ids": [id for id, _ in providers],
    }


def add_child(family, providers):
    child = call("POST", f"/families/{family}/children", {"name": "Mia"})["id"]
    call("POST", f"/children/{child}/awards", largest_award(providers))
    return child


def clock(minute):
    return f"{minute // 60:02}:{minute % 60:02}"


def fill_month(child, parent_token, providers, month):
    """The providers take turns of 18 minutes, which fill each day."""
    for turn, (_, token) in enumerate(providers):
        lines = [
            {"date": f"2025-{month:02}-{day:02}", "start": clock(start), "end": clock(start + 18),
             "kind": "absent"}
            for day in range(1, calendar.monthrange(2025, month)[1] + 1)
            for start in range(turn * 18, 1440, 180)
        ]
        ids = call("POST", f"/children/{child}/sheets", {"lines": lines}, token)
        call("POST", "/confirmations", ids, parent_token)


def check():
    rates = {"part_day": 1, "full_day": RATE}
    call("PUT", "/rules/2025-01",
         {"full_day_minutes": 144, "center": rates, "home": rates, "division": "proportional"})
    parent, parent_token = add_person(role="parent")
    providers = [add_person(role="provider", provider_kind="center") for _ in range(10)]
    family = call("POST", "/families",
                  {"name": "Lee", "parent_ids": [parent], "contribution": RATE})["id"]
    child = add_child(family, providers)
    for month in [7, 8]:
        fill_month(child, parent_token, providers, month)

    assert len(call("GET", f"/families/{family}/months/2025-07")["owed"]) == 10
    run = call("POST", "/months/2025-07/runs")["id"]
    wait_until(lambda: call("GET", f"/runs/{run}")["waiting"] == 0)

    with ThreadPoolExecutor() as pool:
        path = f"/families/{family}/months/2025-08/payments"
        replies = pool.map(lambda port: call("POST", path, port=port), PORTS)
        assert sorted(len(reply["payment_ids"]) for reply in replies) == [0, 10]

    for month in ["2025-07", "2025-08"]:
        payments = all_items(f"/months/{month}/payments")
        assert [(p["gross"], p["contribution"]) for p in payments] == [(31 * RATE, RATE / 10)] * 10
        assert len(call("GET", f"/payments/{payments[0]['id']}")["days"]) == 31
        assert [line["paid_minutes"] for line in all_items(f"/months/{month}/lines")] == [18] * 2480
        assert all_items(f"/months/{month}/flagged-lines") == []

    check_amendments(family, child, providers)
    check_reversal(family, child, parent_token, providers)
    check_correction(family, parent_token, providers)


def check_amendments(family, child, providers):
    """The child has been paid for every minute of 62 dates, in 4,960 absences."""
    def is_refused(path, body):
        try:
            call("PUT", path, body)
            return False
        except AssertionError as refusal:
            assert f"{path}: 409" in str(refusal), refusal
            return True

    [award] = all_items(f"/children/{child}/awards")
    changes = [{"weekly_hours": 167.95}, {"paid_absences": 61}, {"paid_absences": 62}, {}]
    assert [is_refused(f"/awards/{award['id']}", {**largest_award(providers), **change})
            for change in changes] == [True, True, False, False]
    assert [is_refused(f"/families/{family}/contributions/{month}", {"amount": RATE})
            for month in ["2025-08", "2025-09"]] == [True, False]


def check_reversal(family, child, parent_token, providers):
    """One provider has 1,240 lines in July, and 1,000 are reversed through both servers at once."""
    provider = providers[0][0]
    for _ in range(4):
        sibling = add_child(family, providers)
        fill_month(sibling, parent_token, providers[:1], 7)
    call("POST", f"/families/{family}/months/2025-07/payments")
    lines = [line for line in all_items("/months/2025-07/lines") if line["provider_id"] == provider]
    ids = [line["id"] for line in lines]

    def reverse(port, line_ids):
        body = {"line_ids": line_ids, "reason": "\U0001F600" * 500}
        try:
            return call("POST", "/reversals", body, port=port)["adjustments"]
        except AssertionError as refusal:
            assert "not_paid" in str(refusal), refusal
            return []

    with ThreadPoolExecutor() as pool:
        made = sum(pool.map(lambda port: reverse(port, ids[:1000]), PORTS), [])
    assert [(each["gross"], each["contribution"]) for each in made] == [(-125 * RATE, 0)]

    # With the rest gone, the nine others take over the share.
    made = reverse(PORTS[0], ids[1000:])
    assert [each["provider_id"] for each in made] == [id for id, _ in providers]
    assert sum(round(each["contribution"] * 100) for each in made[1:]) == RATE * 10
    assert len(all_items("/months/2025-07/adjustments")) == 11

    fill_month(child, parent_token, providers[:1], 7)
    [payment] = call("POST", f"/families/{family}/months/2025-07/payments")["payment_ids"]
    assert call("GET", f"/payments/{payment}")["payment"]["recovered"] == 31 * RATE
    call("POST", f"/providers/{provider}/repayments", {"amount": 124 * RATE - RATE // 10})
    assert call("GET", f"/providers/{provider}/balance")["owed"] == 0


def check_correction(family, parent_token, providers):
    """One server corrects 1,000 lines, and then does again while the other pays them."""
    ids = []
    for child in all_items("/children"):
        for start, (_, token) in enumerate(providers):
            lines = [{"date": f"2025-09-{day:02}", "start": clock(start), "end": "12:00"}
                     for day in range(1, 21)]
            ids += call("POST", f"/children/{child['id']}/sheets", {"lines": lines}, token)["line_ids"]
    assert len(ids) == 1000
    seen = [{field: line[field] for field in ["id", "start", "end"]}
            for line in all_items("/months/2025-09/lines")]
    call("POST", "/confirmations", {"lines": seen}, parent_token)
    call("POST", "/corrections", {"line_ids": ids, "start": "08:00"})

    # The providers overlap, so each in turn gets an hour of their own. The last keeps 08:00 to 12:00.
    lines = all_items("/months/2025-09/lines")
    for hour, (provider, token) in enumerate(providers[:-1], 12):
        own = [line["id"] for line in lines if line["provider_id"] == provider]
        times = {"start": clock(hour * 60), "end": clock(hour * 60 + 60)}
        call("POST", "/corrections", {"line_ids": own, **times}, token)
    assert len(all_items("/months/2025-09/flagged-lines")) == 900

    def correct():
        try:
            call("POST", "/corrections", {"line_ids": ids, "start": "09:00", "end": "10:00"})
            return True
        except AssertionError as refusal:
            assert "already_paid" in str(refusal), refusal
            return False

    with ThreadPoolExecutor() as pool:
        paying = pool.submit(call, "POST", f"/families/{family}/months/2025-09/payments", port=PORTS[1])
        was_first = correct()
        paying.result()

    lines = all_items("/months/2025-09/lines")
    assert {line["submitted_end"] for line in lines} == {"12:00"}
    confirmed = [(line["start"], line["end"], line["paid_minutes"])
                 for line in lines if line["status"] == "confirmed"]
    assert confirmed == [("09:00", "10:00", 60) if was_first else ("08:00", "12:00", 240)] * 100


servers = [
    subprocess.Popen([os.environ["PROGRAM"]],
                     env={**os.environ, "PORT": str(port), "ADMIN_TOKEN": ADMIN})
    for port in PORTS
]
try:
    wait_until(lambda: all(is_up(port) for port in PORTS))
    check()
finally:
    for server in servers:
        server.terminate()
        server.wait()
