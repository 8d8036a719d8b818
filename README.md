# Childcare attendance claims

A subsidy office's HTTP service, on Postgres. It matches providers' attendance sheets to approved
care, and shares one child's hours and paid absences among several providers.

Caseworkers enter awards, providers submit attendance, and parents confirm it. Paying a month pays
what's confirmed and within the award, and deducts the family's contribution. A month can be paid
again when lines come in late, and then only what's new is paid. The service records payments, and
doesn't move money. NOTES.md has the rules in detail, and the open questions.

## Running it

Build it with `stet build`, and run `tmp/main` with these settings. It creates its own tables, on
Postgres 14 or later. Any number of copies can share one database.

| Setting | |
|-|-|
| `DATABASE_URL` | The database. To try it without one, run `kit/bin/with-database tmp/main` |
| `ADMIN_TOKEN` | The first admin's token, of 16 bytes or more |
| `TIME_ZONE` | The office's, such as `America/Chicago`. The default is UTC |
| `HOST`, `PORT` | Where it listens. The default is 127.0.0.1:8080 |
| `HOSTS` | The names that it answers to, once it's deployed |

On a new database, this pays for a morning at a center and an afternoon with a home provider:

```sh
call() { curl -sS -X "$2" "127.0.0.1:8080$3" -H "Authorization: Bearer $1" ${4:+--json "$4"}; echo; }
admin() { call "$ADMIN_TOKEN" "$@"; }
token() { admin POST "/accounts/$1/token" | cut -d'"' -f4; }

admin PUT /rules/2026-01 '{"full_day_minutes": 300, "division": "proportional",
  "center": {"part_day": 30, "full_day": 50}, "home": {"part_day": 20, "full_day": 35}}'
admin POST /accounts '{"name": "Ann Lee", "role": "parent"}'
admin POST /accounts '{"name": "Acorn", "role": "provider", "provider_kind": "center"}'
admin POST /accounts '{"name": "Hana", "role": "provider", "provider_kind": "home"}'
admin POST /families '{"name": "Lee", "parent_ids": [2], "contribution": 13}'
admin POST /families/1/children '{"name": "Mia"}'
admin POST /children/1/awards '{"first_day": "2026-01-01", "last_day": "2026-12-31",
  "weekly_hours": 40, "paid_absences": 10, "provider_ids": [3, 4]}'

call "$(token 3)" POST /children/1/sheets '{"lines": [{"date": "2026-11-02", "start": "08:00", "end": "12:00"}]}'
call "$(token 4)" POST /children/1/sheets '{"lines": [{"date": "2026-11-02", "start": "12:00", "end": "17:00"}]}'
admin GET /months/2026-11/flagged-lines   # Both are unconfirmed.
call "$(token 2)" POST /confirmations '{"line_ids": [1, 2]}'

admin POST /families/1/months/2026-11/payments
admin GET /months/2026-11/payments        # Hana gets 35 less 7, and Acorn 30 less 6.
```

## Routes

Staff are caseworkers and admins. Where anyone may call, a parent sees only their family's records,
and a provider only their own. A list has `items`, and perhaps a `next` to send as `?after=`. A
write that repeats an `Idempotency-Key` header gets the first reply, unless it makes a token.

| Route | Who | What it does |
|-|-|-|
| `POST /accounts` | Admin | Adds a `parent`, `provider`, `caseworker` or `admin` |
| `POST`, `DELETE /accounts/:id/token` | Admin | Replaces or revokes a token |
| `GET /accounts`, `GET /families` | Staff | Lists them |
| `PUT /rules/:month` | Admin | Sets the rules from that month on. `division` is `proportional` or `largest_first` |
| `GET /rules/:month` | Anyone | Shows the rules in force |
| `POST /families`, `POST /families/:id/children` | Staff | Adds one |
| `PUT /families/:id/parents` | Staff | Replaces its `parent_ids` |
| `PUT /families/:id/contributions/:month` | Staff | Sets the `amount` from that month on |
| `POST /children/:id/awards`, `PUT`, `DELETE /awards/:id` | Staff | Adds, amends or removes an award |
| `GET /children`, `GET /children/:id/awards` | Anyone | Lists them |
| `POST /children/:id/sheets` | Provider | Submits `lines`. An absence has `"kind": "absent"` and its usual times |
| `POST /confirmations`, `POST /disputes` | Parent | Confirms or disputes `line_ids` |
| `DELETE /lines/:id` | Its provider, staff | Withdraws a line |
| `GET /months/:month/lines` | Anyone | Lists lines, with their `paid_minutes` and `held_because`. Filter by `child_id` or `provider_id` |
| `GET /months/:month/flagged-lines` | Anyone | The same, for those that overlap, or are unconfirmed or disputed |
| `GET /families/:id/months/:month` | Staff | Previews what would be paid and held |
| `POST /families/:id/months/:month/payments` | Staff | Pays one family's month |
| `POST /months/:month/runs`, `GET /runs/:id` | Staff | Pays every family's, in the background. It's done once `waiting` is 0 |
| `GET /months/:month/payments` | Anyone | Lists payments. Filter by `family_id` or `provider_id` |
| `GET /payments/:id` | Anyone | Shows a payment, with its part days and full days |
| `GET /healthz` | No token needed | Says that the server is up |

## What's proved, and what isn't

These are **proved** of the calculation, for whatever awards, lines and earlier payments it's given:
- No minute of a child's care is allotted twice, to one provider or to two.
- Each minute that's allotted is on a confirmed line, from a provider whom an award approves that day.
- It never takes the child's week past that award's hours, or the year past its absences, counting
  all providers together.
- The decision on a line only holds it, or cuts it short, for a reason that's true.
- A date is a full day exactly when it reaches the office's minutes. A date that's paid in pieces
  earns what it would have earned at once.
- What's left of the month's contribution is deducted to the cent, as far as the earnings go, and no
  provider's share is negative or more than they earned.

Loading those records, grouping minutes into days and payments, choosing the rate and saving the
result are only tested. So **the database checks** each payment again before it commits: no minute
twice, only confirmed and approved time, no week or year above the largest award that paid in it,
and one contribution a month.

**Only tested:** that every payable line gets paid (against a minute-by-minute model), the list of
flagged lines, who may see and change what, simultaneous requests, and crashes during a run.
