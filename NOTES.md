# Notes

## Open questions about the spec
None.

## Rules that must always hold
Rules 1 to 6 count only care that hasn't been reversed.
1. Two providers are never paid for the same minute of my child's care, and nobody is paid twice.
2. My child's paid hours in a week stay within the award, across all providers together, even when
   it's lowered during a payment.
3. So do my child's paid absences in a year.
4. My family's contribution that's in force is borne exactly once a month, as far as the earnings go,
   however many children, providers, payments and reversals there are, and even when it's changed
   during a payment. It never leaves a provider with less than nothing.
5. Only care that a caseworker approved and a parent confirmed is paid.
6. Care that's confirmed, approved and within the award is paid at the office's rates, even if it
   comes in late.
7. A parent sees only their own family's records, and nothing of a provider's debt. A provider sees
   only their own lines, payments, adjustments and balance.
8. An overpayment is taken back once, and never more than is owed, even when several families are
   paid at once.
9. A provider's `payable` total, less repayments and what they owe, equals what their unreversed
   care earned less their shares of contributions.
10. A payment or an adjustment never changes once it's made.
11. A line's times never change once any of it is paid, even when the correction and the payment come
    at once.
12. The times that were first submitted are never lost.
13. A provider can correct only their own lines.
14. Every paid minute was on its line when the parent confirmed it, and has been ever since, even when
    a confirmation and a correction come at once.

## Other rules
- Dates and times are on the office's wall clock, even on a night when the clocks change, so 00:00
  to 05:00 is always five hours. A line stays within one date, so overnight care is split at 24:00.
  Weeks run from Monday to Sunday.
- A child is the caseworker's record, so one who is entered twice is treated as two children.
- A sheet is refused whole if a line hasn't ended, is outside the provider's approved dates, or
  overlaps one of that provider's own that hasn't been withdrawn or reversed.
- Only a line's times can be corrected. To change its date or kind, its provider withdraws it and
  submits another, which needs confirming.
- A line that overlaps only an unconfirmed one is flagged, but still paid. A disputed line isn't
  paid and holds up no other. A parent may change their mind until any of the line is paid. After
  that they can't dispute even its unpaid rest, and only a reversal puts it right.
- When two confirmed lines overlap, neither is paid for any of its minutes until one is disputed,
  withdrawn, reversed or corrected. One that was paid before the other was confirmed or corrected
  stays paid until it's reversed.
- A paid absence uses weekly hours, and can overlap another line, just as attendance does.
- The allowance of absences counts the child's dates in a calendar year. A day away from two
  providers spends one, and both are paid. An award from July to June can pay its allowance twice,
  and a renewal in July brings no fresh absences.
- Within one payment of a month, hours and absences go to the earliest care first. What's been paid
  is never taken back to make room for a line that comes later.
- The line that reaches the weekly limit is paid up to it. The rest is paid if the award is raised.
- All of a provider's paid minutes for a child on one date make one part day or full day, at the
  rate for that kind of provider. One minute is enough for a part day.
- A child has one award on any date. A new award doesn't bring back the hours or absences that were
  spent earlier in its week or year. To approve a provider from a later date, end the award and add
  another.
- A late line isn't charged for care that a later award has paid. It's paid if, on its own date and
  each later one that's been paid, the week's or year's running total stays within its own award or
  that date's, whichever is larger.
- When an award is followed by a smaller one, the order of payment can matter. With 10 absences
  until June and 2 from July, three in each month pay 3 if June goes first, and 5 if July does.
- While an award has paid care that isn't reversed, it can't be removed, and it has to keep that
  care's dates and providers. Its hours can be lowered as far as the child's paid total in the fullest
  week in which it has paid. Its absences can be lowered as far as the child's dates of paid absence in
  the fullest calendar year in which it has paid one. Both count all providers and awards, and nothing
  that's reversed. Going lower gets 409, but a figure that isn't lowered is never refused.
- The contribution is the family's, and not each child's. It's divided among the providers in the
  month's first payments, and later ones bear only what those couldn't cover, even under
  `proportional`. What the month's care can't cover isn't carried into another month.
- `largest_first` takes it from the provider who earned most, then the next. In a tie, the older
  account goes first.
- A month can be paid only after it has ended. Rules and contributions apply until the next month
  that has its own. Rules are refused if one of those months has been paid to anyone, even if all of
  it has since been reversed. A contribution is refused only while the family has paid care in one of
  them that isn't reversed (both 409 `already_paid`). So while a later month stays paid, an earlier one
  can get its own only if a change was already entered in between.
- Changing a contribution leaves earlier payments, adjustments and debts as they are.
- A provider is told the ids of the lines that overlap theirs, but not whose they are or their times.
  They can still find those times, by submitting or correcting lines and seeing which overlap. A hold
  tells them that the hours or absences have run out. Their share of the contribution, an adjustment
  to it and their payment's id hint at what the others earned. Ids count up, so anyone can tell
  roughly how many records the office has.
- A name in a query is refused even if it has no value. That 400 comes after a 401, and after the 403
  of a route that's only for staff or an admin. It comes before any other 403, and before the route's
  own refusals. A filter that a list does take filters nothing if it's empty.
- `ADMIN_TOKEN` can only be revoked by changing the setting.
- A family has up to 10 parents, an award 10 providers, and a provider 8 lines for a child on one
  date. A sheet has up to 248 lines, and a confirmation, dispute, correction or reversal 1,000 ids,
  counting repeats. A rate or a contribution is at most 1,000,000.
- There's no limit on lines that are submitted and then withdrawn, and each stays in the parent's
  list. An admin can revoke the provider's token.

### Confirmations
- A confirmation has `line_ids` or `lines`, and gets 400 for both or neither. A null counts as left
  out. It's refused whole for the first of these that's true of any line: it's unknown or another
  family's (404), it's withdrawn or reversed (409 `withdrawn`), and the parent may have seen other
  times (409 `times_changed`).
- That last is true of an entry in `lines` whose times aren't its line's, even if another entry's are.
  It's true of an id in `line_ids` once any correction of that line has been accepted, even one that
  changed nothing or was undone, and even if the line is already confirmed or paid.

### Corrections
- Staff, or the lines' own provider, give lines a new `start`, a new `end` or both. A repeated id
  counts once, and the lines needn't share a provider, child or month. A parent gets 403, and a
  request with neither time 400.
- The request is refused whole for the first of these that's true of any line: it's unknown or another
  provider's (404), it's withdrawn or reversed (409 `withdrawn`), it has paid minutes (409
  `already_paid`), it wouldn't end after it starts (400), it wouldn't have ended yet (409 `not_ended`),
  and, once all are corrected, it would overlap another of its provider's as a sheet can't (409
  `duplicate_line`).
- A line keeps its id, date, kind and status, and any time that's left out. The one exception is a
  confirmed line that gains a minute which it didn't have just before, whoever corrects it. That goes
  back to `unconfirmed`, and stays so until the parent answers, even if it's corrected back.
- While either time differs from the one first submitted, a line is listed with `submitted_start` and
  `submitted_end`. The times in between, and who corrected them, aren't kept.
- Correcting pays nobody, and a line keeps its `held_because` until its month is paid again.

### Reversals and debts
- Staff reverse lines with a reason of up to 500 characters that isn't blank. A repeated id counts
  once. The request is refused whole for the first of these: an unknown line (404), lines that don't
  share one provider, family and month (400), and a line with no paid minutes (409 `not_paid`).
- A reversed line has no paid minutes and no hold, and all of it is treated as withdrawn. Confirming
  or disputing it gets 409 `withdrawn`, and withdrawing it changes nothing.
- Its minutes and weekly hours are free again, and so is its absence unless another stays paid on
  that date. Reversing pays nobody, so other lines stay held until their month is paid again.
- Each of its dates is priced again from the minutes that remain paid to that provider, under that
  month's rules. Later payments build on that price.
- The provider keeps their share of the contribution, up to what they still earn from that family
  that month. The excess moves at once to the others who were paid for that family's month. It's
  divided by the month's `division`, weighing each by their earnings less their share, and never
  exceeding that. What they can't bear falls on the month's later payments.
- A share that a reversal moved doesn't move back, even once a line that replaces the reversed one is
  paid. So another provider can be left with the whole contribution to collect from the family.
- A reversal makes an adjustment for the lines' provider, even if nothing changes, and then one for
  each provider whose share rose, oldest account first. Only the first has the `reason` and the
  `line_ids`, which are in ascending order. The family's parents see them all.
- A provider owes the office each fall in their `net`. Every later payment, for any family or month,
  has `recovered`, the lesser of its `net` and what they then owe, and `payable`, which is the rest.
  Parents are shown neither.
- A repayment is above 0, and at most what's owed (409 `more_than_owed`). It's final, so one that's
  too large, or entered for the wrong provider, forgives that much of a debt.
- Only staff and that provider see a balance. Anyone else gets 404, as does a balance or a repayment
  for an id that isn't a provider's.
