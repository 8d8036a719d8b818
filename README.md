# Childcare attendance claims

A subsidy office's HTTP service, on Postgres. It matches providers' attendance sheets to approved
care, and shares one child's hours and paid absences among several providers.

Caseworkers enter awards, providers submit attendance, and parents confirm it. Paying a month pays
what's confirmed and within the award, and deducts the family's contribution. A month can be paid
again when lines come in late, and then only what's new is paid. Staff can reverse lines that were
wrongly paid, and the overpayment is recovered from the provider's later payments, or repaid by check.
The service records payments, and doesn't move money: the office sends each one's `payable`.
NOTES.md has the rules in detail.

A parent confirms `lines`, 1 to 1,000 entries such as `{"id": 1, "start": "08:00", "end": "09:00"}`
with the times that they saw. If any differs from its line, none is confirmed (409 `times_changed`).
**`line_ids` confirms only lines that have never been corrected.** It gets the same 409 for any other,
even one that was corrected back and is listed as it was submitted. `lines` works for both.

Until any of a line is paid, staff or its provider can correct its times, and the times first
submitted are kept. The parent is asked again whenever a confirmed line gains a minute, even one that
an earlier correction took away. It's then `unconfirmed`, and on the list of flagged lines.

**A child who is entered twice is paid twice.** The service takes each record for a different child,
with its own award, so check `GET /children` before you add one.

**A repayment is final.** One that's too large, or entered for the wrong provider, forgives that much
of a debt and can't be undone, so check the provider and the amount before you record it.

## Running it

Build it with `stet build`, and run `tmp/main` with these settings. It creates its own tables, on
Postgres 14 or later. Any number of copies can share one database. To upgrade from a build that has
no corrections, stop all of its copies first. It won't start on that database again. An upgrade leaves
every confirmed line confirmed, even one that an earlier build let a provider stretch unseen.

| Setting | |
|-|-|
| `DATABASE_URL` | The database. To try it without one, run `kit/bin/with-database tmp/main` |
| `ADMIN_TOKEN` | The first admin's token, of 16 bytes or more |
| `TIME_ZONE` | The office's, such as `America/Chicago`. The default is UTC |
| `HOST`, `PORT` | Where it listens. The default is 127.0.0.1:8080 |
| `HOSTS` | The names that it answers to, once it's deployed |

On a new database, this pays for a morning at a center and an afternoon with a home provider:

```sh
call() { curl -sS -X "$2" "127.0.0.1:8080$3" -H "Authorization: Bearer $1" ${4:+--json "$4"}; echo; }
admin() { call "$ADMIN_TOKEN" "$@"; }
token() { admin POST "/accounts/$1/token" | cut -d'"' -f4; }

admin PUT /rules/2026-01 '{"full_day_minutes": 300, "division": "proportional",
  "center": {"part_day": 30, "full_day": 50}, "home": {"part_day": 20, "full_day": 35}}'
admin POST /accounts '{"name": "Ann Lee", "role": "parent"}'
admin POST /accounts '{"name": "Acorn", "role": "provider", "provider_kind": "center"}'
admin POST /accounts '{"name": "Hana", "role": "provider", "provider_kind": "home"}'
admin POST /families '{"name": "Lee", "parent_ids": [2], "contribution": 13}'
admin POST /families/1/children '{"name": "Mia"}'
admin POST /children/1/awards '{"first_day": "2026-01-01", "last_day": "2026-12-31",
  "weekly_hours": 40, "paid_absences": 10, "provider_ids": [3, 4]}'

call "$(token 3)" POST /children/1/sheets '{"lines": [{"date": "2026-11-02", "start": "08:00", "end": "12:00"}]}'
call "$(token 4)" POST /children/1/sheets '{"lines": [{"date": "2026-11-02", "start": "12:00", "end": "17:00"}]}'
admin GET /months/2026-11/flagged-lines   # Both are unconfirmed.
call "$(token 2)" POST /confirmations '{"line_ids": [1, 2]}'

admin POST /families/1/months/2026-11/payments
admin GET /months/2026-11/payments        # Hana gets 35 less 7, and Acorn 30 less 6.
```

## Routes

Staff are caseworkers and admins. Where anyone may call, a parent sees only their family's records,
and a provider only their own. A list has `items`, and perhaps a `next` to send as `?after=`. A
write that repeats an `Idempotency-Key` header gets the first reply, unless it makes a token.

A list takes `after`, `limit` and the filters below, and other routes take no query. Any other name
gets 400, with that name as the `field`, and nothing is done. A run and a family's payment need no
body, and get 400 for any but `{}`.

| Route | Who | What it does |
|-|-|-|
| `POST /accounts` | Admin | Adds a `parent`, `provider`, `caseworker` or `admin` |
| `POST`, `DELETE /accounts/:id/token` | Admin | Replaces or revokes a token |
| `GET /accounts`, `GET /families` | Staff | Lists them |
| `PUT /rules/:month` | Admin | Sets the rules from that month on. `division` is `proportional` or `largest_first` |
| `GET /rules/:month` | Anyone | Shows the rules in force |
| `POST /families`, `POST /families/:id/children` | Staff | Adds one |
| `PUT /families/:id/parents` | Staff | Replaces its `parent_ids` |
| `PUT /families/:id/contributions/:month` | Staff | Sets the `amount` from that month on, unless it would apply to paid care that isn't reversed |
| `POST /children/:id/awards`, `PUT`, `DELETE /awards/:id` | Staff | Adds, amends or removes an award. It can be lowered as far as what's been paid |
| `GET /children`, `GET /children/:id/awards` | Anyone | Lists them |
| `POST /children/:id/sheets` | Provider | Submits `lines`. An absence has `"kind": "absent"` and its usual times |
| `POST /confirmations` | Parent | Confirms `lines` with the times seen, or `line_ids` that were never corrected |
| `POST /disputes` | Parent | Disputes `line_ids` |
| `POST /corrections` | Their provider, staff | Gives unpaid `line_ids` a new `start`, a new `end` or both |
| `DELETE /lines/:id` | Its provider, staff | Withdraws a line |
| `GET /months/:month/lines` | Anyone | Lists lines, with their `paid_minutes` and `held_because`, and `submitted_start` and `submitted_end` while their times differ from those. Filter by `child_id` or `provider_id` |
| `GET /months/:month/flagged-lines` | Anyone | The same, for those that overlap, or are unconfirmed or disputed |
| `GET /families/:id/months/:month` | Staff | Previews what would be paid and held |
| `POST /families/:id/months/:month/payments` | Staff | Pays one family's month |
| `POST /months/:month/runs`, `GET /runs/:id` | Staff | Pays every family's, in the background. It's done once `waiting` is 0 |
| `GET /months/:month/payments` | Anyone | Lists payments. Parents aren't shown `recovered` or `payable`. Filter by `family_id` or `provider_id` |
| `GET /payments/:id` | Anyone | Shows a payment, with its part days and full days |
| `POST /reversals` | Staff | Reverses paid `line_ids`, for a `reason`, and returns the `adjustments` |
| `GET /months/:month/adjustments` | Anyone | Lists adjustments. Filter by `family_id` or `provider_id` |
| `GET /providers/:id/balance` | That provider, staff | Shows what was `overpaid`, `recovered` and `repaid`, and what's `owed` |
| `POST /providers/:id/repayments` | Staff | Records a check for an `amount` that's owed |
| `GET /healthz` | No token needed | Says that the server is up |

## What's proved, and what isn't

These are **proved** of the calculation that pays a family's month (`settle`), whatever awards, lines,
rules and earlier payments it's given:
- No minute of a child's care is paid twice, to one provider or to two.
- Each minute that's paid is on a line whose status is `confirmed`. It's paid to that line's provider,
  whom an award approves on that date.
- A child's paid hours in a week, and dates of paid absence in a calendar year, stay within the award,
  counting all providers together. So an award from July to June can pay its absences twice.
- If a week or a year has several awards, that limit is the largest of them. A line also has to fit its
  own award when it's paid, counting the care that's already been paid up to its date. That part is
  proved only of the step that picks the minutes (`allot`).
- Every line that isn't withdrawn or reversed is paid in full, or the rest is held for a reason that's true.
- Each time a month is paid, a provider gets at most one payment. It's the sum of its days, and has one
  day for each child and date.
- A child's date with a provider is a full day exactly when its paid minutes reach the office's
  `full_day_minutes`. It earns the office's rate for that kind of day and provider, less the rate for
  any of its minutes that were paid before.
- What's left of the month's contribution is deducted to the cent, as far as the earnings go. No
  provider's share is negative or more than they earned.
- A `proportional` share is less than a cent from the exact one. Under `largest_first`, a provider
  bears nothing until all who earned more, or as much with an older account, have given up all of
  their earnings. Both compare only the providers who are being paid together, and not the month's
  earlier payments.

These are **proved** of the calculations for a reversal (`price_dates` and `adjust`), given the minutes
that stay paid, and each provider's earnings and share of the contribution:
- The lines' provider is left with the office's rates for those minutes, and keeps their share as far
  as those earnings cover it.
- Each other adjustment only raises a share, by no more than that provider's earnings less their share.
- The shares add up to what they did before, as far as the earnings now go.
- No `net` rises, and together they fall by no more than the reversal took off the earnings.
- The share that moves is divided as the month's `division` says, weighing each of the other providers
  once, by their earnings less their share. That's proved only of the step that divides it (`spread`).

Given a provider's balance, it's **proved** that a payment recovers no more than its `net` or than
is owed, and leaves nothing payable while a debt remains (`recovery_from`).

**The proofs stop there.** They don't cover:
- Loading the right records, and saving the result. The calculations trust what they're told about
  which care is paid and not reversed, how much of the contribution has been deducted, and what's owed.
  So that the contribution is deducted just once a month also rests on the database's check, below.
- That the parent saw a confirmed line's times, which is only tested.
- That earlier payments still fit an award that has been lowered. The database checks that.
- Who gets the last hours or absences when there aren't enough, or that neither of two overlapping
  lines is paid.
- That a calculation finishes without a panic. One that panics pays nothing.

**Checked at run time,** before each calculation: no provider, child or child's line is loaded twice,
no approved provider is missing, and a child's awards don't overlap. No share is negative or above
its provider's earnings, no balance is below 0, and a reversal doesn't raise what was earned.

**Checked by the database** as each record is saved, whichever program saves it, counting only care
that isn't reversed:
- No minute is paid twice, and only confirmed and approved time is paid.
- A line gains no minute while it's confirmed, and the times first submitted are never lost.
- No week or year is above the largest award that paid in it, even when an award is lowered.
- A day's minutes are those paid on its provider's lines, and its kind and amount follow the rules in
  force. It's in a payment for its own family and month, and a payment is the sum of its days.
- The contribution is borne once a month, counting payments and adjustments.
- An adjustment leaves its provider with the listed price of their care, and a share within that.
- A payment recovers the lesser of its `net` and what's owed, and a repayment is at most what's owed.

After that, a payment, its days, an adjustment and a repayment can't be changed. Paid minutes can be
freed only for a line that an adjustment lists. Until then the line stays confirmed and keeps its
times, and once it's reversed it can't change. The database doesn't stop plain SQL from changing the
rules and contribution that a line was paid under, or the record of which times were confirmed.

**Only tested:**
- Loading and saving, that the earliest care is paid first, that overlapping lines are both held, and
  the list of flagged lines. Random histories of requests are compared with a plain model.
- That a reversal frees its minutes, hours and absence, and that a provider's `payable` total, less
  repayments and what they owe, is what their unreversed care earned less their shares. The same
  histories check those.
- A correction's refusals and their order, which lines go back to `unconfirmed`, and how the
  submitted times are listed. The same histories check those, apart from `not_ended`, which has
  examples. Nothing about corrections is proved.
- That a paid minute is one that the parent saw and confirmed, and that its line has had ever since,
  in random mixes of reading, correcting and confirming.
- That care which would all be paid on time is all paid, in whatever order it comes.
- Who may see and change what, including that a provider corrects only their own lines. Every route
  is tried as other families, as each role, and as a parent who has left. Replies to another family,
  and to the child's other provider, are compared between two worlds whose private records or debts
  differ. NOTES.md says what can still be inferred.
- That no request changes a paid month's rules, or the contribution of a month that has paid care
  which isn't reversed, and that a month with no rules can always be given some.
- Which confirmations are refused, and how far an award can be lowered, by the plain model.
- That no route ignores a name in its query, and that a run or a payment takes no body but `{}`.
- That no request panics or breaks a database rule, by a search with 128 seeds.
- Simultaneous requests, and a sample of the crashes and faults that can happen during a run, a
  reversal or a correction.
