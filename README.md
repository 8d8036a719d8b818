# Childcare attendance claims

This is an HTTP service that works out what a subsidy office owes to childcare providers. A child may
spend mornings at a center and afternoons with a home provider, so the service shares one award of
hours and paid absences among all of the child's providers. It keeps its records in Postgres.

Caseworkers enter awards, providers submit attendance as lines on a sheet, and parents confirm those
lines. Paying a month pays the care that's confirmed and within the award, and deducts the family's
contribution. A month can be paid again when lines come in late, and then only what's new is paid.
The service records payments but doesn't move money, so the office sends each payment's `payable`.

## Paying a month

This example pays for one child's day with two providers. It needs Stet, curl 7.82 or later, and
Postgres 14 or later. Run it in sh or bash, from the top of the project.

```sh
# Build the server, and start it on a new, temporary database.
stet build
export ADMIN_TOKEN=a-token-for-this-example
DATA=$(mktemp -d) kit/bin/with-database tmp/main &
server=$!
curl -fs --retry 30 --retry-delay 1 --retry-all-errors -o /dev/null 127.0.0.1:8080/healthz

call() { curl -sS -X "$2" "127.0.0.1:8080$3" -H "Authorization: Bearer $1" ${4:+--json "$4"}; echo; }
admin() { call "$ADMIN_TOKEN" "$@"; }
token() { admin POST "/accounts/$1/token" | cut -d'"' -f4; }

# The office enters its rates, the people and the award. Ann, Acorn and Hana get the ids 2, 3 and 4.
admin PUT /rules/2026-01 '{"full_day_minutes": 300, "division": "proportional",
  "center": {"part_day": 30, "full_day": 50}, "home": {"part_day": 20, "full_day": 35}}'
admin POST /accounts '{"name": "Ann Lee", "role": "parent"}'
admin POST /accounts '{"name": "Acorn", "role": "provider", "provider_kind": "center"}'
admin POST /accounts '{"name": "Hana", "role": "provider", "provider_kind": "home"}'
admin POST /families '{"name": "Lee", "parent_ids": [2], "contribution": 13}'
admin POST /families/1/children '{"name": "Mia"}'
admin POST /children/1/awards '{"first_day": "2026-01-01", "last_day": "2026-12-31",
  "weekly_hours": 40, "paid_absences": 10, "provider_ids": [3, 4]}'

# Each provider submits a line. The parent reads them, and confirms the times that she saw.
call "$(token 3)" POST /children/1/sheets '{"lines": [{"date": "2026-11-02", "start": "08:00", "end": "12:00"}]}'
call "$(token 4)" POST /children/1/sheets '{"lines": [{"date": "2026-11-02", "start": "12:00", "end": "17:00"}]}'
call "$(token 2)" GET /months/2026-11/flagged-lines
call "$(token 2)" POST /confirmations '{"lines": [
  {"id": 1, "start": "08:00", "end": "12:00"}, {"id": 2, "start": "12:00", "end": "17:00"}]}'

# The office pays the month, and lists its payments.
admin POST /families/1/months/2026-11/payments
admin GET /months/2026-11/payments
kill $server
```

Hana earns 35 for a full day, and Acorn earns 30 for a part day. They collect the family's 13 between
them, as 7 and 6, so the office pays Hana 28 and Acorn 24.

## Mistakes, and putting them right

Until any of a line is paid, staff or its provider can correct its times. A confirmed line that gains a
minute goes back to `unconfirmed`. Once a line is paid, staff can reverse it. The overpayment is then
recovered from the provider's later payments, or repaid by check. NOTES.md has the detailed rules.

**A child who is entered twice is paid twice.** The service takes each record for a different child,
with its own award, so check `GET /children` before you add one.

**A repayment is final.** One that's too large, or entered for the wrong provider, forgives that much
of a debt and can't be undone, so check the provider and the amount before you record it.

**`line_ids` confirms only lines that have never been corrected.** It gets 409 `times_changed` for any
other, even one that was corrected back and is listed as it was submitted. So have clients confirm by
`lines`, as the example does. That gets the same 409 only if the times sent aren't the line's.

## Running it for an office

Run the built server with these settings. It creates its own tables, and any number of copies can
share one database.

| Setting | What it is |
|-|-|
| `DATABASE_URL` | The address of the Postgres database |
| `ADMIN_TOKEN` | The first admin's token, of 16 bytes or more. Only changing this setting revokes it |
| `TIME_ZONE` | The office's time zone, such as `America/Chicago`. The default is UTC |
| `HOST`, `PORT` | Where it listens. The default is 127.0.0.1:8080 |
| `HOSTS` | The names that it answers to, once it's deployed |

To upgrade from a build that has no corrections, stop all of its copies first. That build won't start
on the database again. An upgrade leaves every confirmed line confirmed, even one that an earlier build
let a provider stretch without the parent seeing, so check any corrected lines before you pay them.

## Routes

Staff are caseworkers and admins. Where anyone may call, a parent sees only their family's records,
and a provider only their own. A write that repeats an `Idempotency-Key` header gets the first reply,
unless it makes a token.

A list has `items`, and perhaps a `next` to send as `?after=`. It takes `after`, `limit` and the
filters below, and other routes take no query. Any other name gets 400, with that name as the `field`,
and nothing is done. A run and a family's payment need no body, and get 400 for any but `{}`.

| Route | Who | What it does |
|-|-|-|
| `POST /accounts` | Admin | Adds a `parent`, `provider`, `caseworker` or `admin` |
| `POST`, `DELETE /accounts/:id/token` | Admin | Replaces or revokes a token |
| `GET /accounts`, `GET /families` | Staff | Lists them |
| `PUT /rules/:month` | Admin | Sets the rules from that month on. `division` is `proportional` or `largest_first` |
| `GET /rules/:month` | Anyone | Shows the rules in force |
| `POST /families`, `POST /families/:id/children` | Staff | Adds one |
| `PUT /families/:id/parents` | Staff | Replaces its `parent_ids` |
| `PUT /families/:id/contributions/:month` | Staff | Sets the `amount` from that month on, unless it would apply to paid care that isn't reversed |
| `POST /children/:id/awards`, `PUT`, `DELETE /awards/:id` | Staff | Adds, amends or removes an award. It can be lowered as far as what's been paid |
| `GET /children`, `GET /children/:id/awards` | Anyone | Lists them |
| `POST /children/:id/sheets` | Provider | Submits `lines`. An absence has `"kind": "absent"` and its usual times |
| `POST /confirmations` | Parent | Confirms `lines` with the times seen, or `line_ids` that were never corrected |
| `POST /disputes` | Parent | Disputes `line_ids` |
| `POST /corrections` | Their provider, staff | Gives unpaid `line_ids` a new `start`, a new `end` or both |
| `DELETE /lines/:id` | Its provider, staff | Withdraws a line |
| `GET /months/:month/lines` | Anyone | Lists lines, with their `paid_minutes` and `held_because`, and `submitted_start` and `submitted_end` while their times differ from those. Filter by `child_id` or `provider_id` |
| `GET /months/:month/flagged-lines` | Anyone | The same, for those that overlap, or are unconfirmed or disputed |
| `GET /families/:id/months/:month` | Staff | Previews what would be paid and held |
| `POST /families/:id/months/:month/payments` | Staff | Pays one family's month |
| `POST /months/:month/runs`, `GET /runs/:id` | Staff | Pays every family's, in the background. It's done once `waiting` is 0 |
| `GET /months/:month/payments` | Anyone | Lists payments. Parents aren't shown `recovered` or `payable`. Filter by `family_id` or `provider_id` |
| `GET /payments/:id` | Anyone | Shows a payment, with its part days and full days |
| `POST /reversals` | Staff | Reverses paid `line_ids`, for a `reason`, and returns the `adjustments` |
| `GET /months/:month/adjustments` | Anyone | Lists adjustments. Filter by `family_id` or `provider_id` |
| `GET /providers/:id/balance` | That provider, staff | Shows what was `overpaid`, `recovered` and `repaid`, and what's `owed` |
| `POST /providers/:id/repayments` | Staff | Records a check for an `amount` that's owed |
| `GET /healthz` | No token needed | Says that the server is up |

## What's proved, and what's only tested

The proofs are about the calculations, and not the code that loads their records and saves their
answers. So they take on trust what has been paid, deducted and recovered before. They also don't rule
out a panic, though a calculation that panics pays nothing.

These are **proved** of the calculation that pays a family's month (`settle`):
- It pays no minute of a child's care twice, whether to one provider or to two.
- It pays only minutes of confirmed lines, each to that line's provider, whom an award has to approve
  on that date.
- It never takes a child's hours in a week, or dates of absence in a calendar year, above the award,
  counting all providers together. If the week or year has several awards, the limit is the largest.
- It pays in full each line that isn't withdrawn or reversed, or holds the rest for a true reason.
- It makes at most one payment for each provider, which is the sum of its days. Each day earns the
  office's rate for a part or full day, less the rate for any of its minutes that were paid before.
- It deducts what's left of the contribution to the cent, as far as the earnings go. That's divided by
  the office's rule among the providers being paid, and no share is negative or above their earnings.

These are **proved** of the calculations for reversals and debts (`price_dates`, `adjust` and
`recovery_from`):
- A reversal leaves its provider with the office's rates for the minutes that stay paid.
- It leaves the shares of the contribution adding up to what they did, as far as the earnings now go.
- It raises nobody's `net`, and takes back no more than it took off the earnings.
- A payment recovers no more than its `net` or than is owed, and pays nothing out while a debt remains.

The **database checks** the main rules as records are saved, whichever program saves them. It refuses
a minute that's paid twice, care that's unconfirmed, unapproved or over the award, a wrong price or
recovery, and a second contribution in a month. It also refuses to lower an award below what's been
paid, or to change a payment. It doesn't stop plain SQL from changing a paid month's rates or
contribution, or the record of which times were confirmed. src/database.stet lists its rules.

Everything else is **only tested**:
- Random histories of requests are compared with a plain model. They check the loading and saving, that
  the earliest care is paid first, that two overlapping lines are both held, and the flagged lines.
  They also check confirmations, corrections, lowered awards and what a reversal frees.
- Random mixes of reading, correcting and confirming check that the parent saw each paid minute.
- Every route is tried as each role and as another family, to check who may see and change what.
- Other tests send requests at the same moment, and try a sample of crashes and faults.

`stet prove` checks the proofs, and `stet test --scripts` runs the tests.
