# Notes

## Open questions about the spec
None.

## Rules that must always hold
Rules 1 to 5 count only care that hasn't been reversed.
1. Two providers are never paid for the same minute of my child's care, and nobody is paid twice.
2. My child's paid hours in a week, and paid absences in a year, stay within the award across all
   providers together, even when it's lowered during a payment.
3. My family's contribution that's in force is borne exactly once a month, as far as the earnings go,
   however many children, providers, payments and reversals there are, and even when it's changed
   during a payment. It never leaves a provider with less than nothing.
4. Only care that a caseworker approved and a parent confirmed is paid. Every paid minute was on its
   line when the parent confirmed it, and has been ever since, even when a confirmation and a
   correction come at once.
5. Care that's confirmed, approved and within the award is paid at the office's rates, even if it
   comes in late.
6. A parent sees only their own family's records, and nothing of a provider's debt. A provider sees
   only their own lines, payments, adjustments and balance, and corrects only their own lines.
7. An overpayment is taken back once, and never more than is owed, even when several families are
   paid at once. A provider's `payable` total, less repayments and what they owe, equals what their
   unreversed care earned less their shares of contributions.
8. A payment or an adjustment never changes once it's made.
9. The times that a line was first submitted with are never lost. Its times never change once any of
   it is paid, even when the correction and the payment come at once.

## Other rules

### Lines
- Dates and times are on the office's wall clock, even on a night when the clocks change, so 00:00
  to 05:00 is always five hours. A line stays within one date, so overnight care is split at 24:00.
  Weeks run from Monday to Sunday.
- A line that's withdrawn or reversed is *void*. It stays in its month's list, but is in no other
  line's way and counts toward no limit. Confirming, disputing or correcting it gets 409 `withdrawn`,
  and withdrawing it changes nothing.
- A provider's own lines for a child can't overlap, even if one is disputed (409 `duplicate_line`).
- A sheet is refused whole for its first bad line, with the first of these that's true of that line:
  it hasn't ended (409 `not_ended`), it's outside the provider's approved dates (409 `not_approved`),
  it overlaps one of their own, and it's their ninth for that child and date (409 `too_many_lines`).
- A parent may change their mind, and a provider withdraw a line, until any of it is paid. After that
  even its unpaid rest can't be disputed, and only a reversal puts it right.

### Confirming, correcting and reversing
Each request is refused whole for the first reason in its list that's true of any line. An id that's
unknown, or that the caller can't see, comes first (404). A repeated id counts once.
- A confirmation needs `line_ids` or `lines`, and gets 400 for both or neither. A null counts as left
  out. It's refused for a void line, and then with `times_changed`. That applies to an entry in `lines`
  with the wrong times, even if another entry has the right ones. It applies to `line_ids` after any
  correction, even one that changed nothing, and even if the line is already confirmed or paid.
- A correction needs a `start` or an `end` (400), and its lines needn't share a provider, child or
  month. It's refused for a line that's void, has paid minutes (409 `already_paid`), wouldn't end after
  it starts (400), wouldn't have ended yet (409 `not_ended`), or would overlap another of its
  provider's once all are corrected.
- A correction changes only the times that it gives, so a wrong date or kind takes a new line. The
  times in between the first and the latest, and who corrected them, aren't kept.
- The parent is asked again about any minute that a confirmed line didn't have just before, whoever
  corrects it. It stays `unconfirmed` until they answer, even if it's corrected back.
- A reversal needs a reason of up to 500 characters that isn't blank. It's refused for lines that don't
  share one provider, family and month (400), and then for one with no paid minutes (409 `not_paid`).
- A reversal takes all of a line, which then has no paid minutes and no hold. Its minutes and weekly
  hours are free again, and so is its absence unless another stays paid on that date. Each of its
  dates is priced again under that month's rules, and later payments build on that price.
- Correcting or reversing pays nobody, so a held line stays held until its month is paid again.

### What's paid
- A month can be paid only after it has ended.
- A line that overlaps only an unconfirmed one is flagged, but still paid. A disputed line isn't paid
  and holds up no other. When two confirmed lines overlap, neither is paid for any of its minutes while
  that lasts, but one that was paid before the overlap arose stays paid until it's reversed.
- All of a provider's paid minutes for a child on one date make one part day or full day, at the
  rate for that kind of provider. One minute is enough for a part day.
- An absence uses weekly hours, and can overlap another line, just as attendance does.
- The allowance of absences counts the child's dates in a calendar year. A day away from two providers
  spends one, and both are paid. An award from July to June can pay its allowance twice.
- Within one payment of a month, hours and absences go to the earliest care first. The line that
  reaches the weekly limit is paid up to it, and the rest is paid if the award is raised. What's been
  paid is never taken back to make room for a line that comes later.

### Awards
- A child has one award on any date. A new award, such as a renewal in July, doesn't bring back the
  hours or absences that were spent earlier in its week or year. To approve a provider from a later
  date, end the award and add another.
- A late line isn't charged for care that a later award has paid. It's paid if, on its own date and
  each later one that's been paid, the week's or year's running total stays within its own award or
  that date's, whichever is larger. So when a smaller award follows, the order of payment can matter.
  With 10 absences until June and 2 from July, three in each month pay 3 if June goes first, and 5 if
  July does.
- While an award has paid care that isn't reversed, it can't be removed, and it has to keep that
  care's dates and providers. Its hours can be lowered as far as the child's paid total in the fullest
  week in which it has paid. Its absences can be lowered as far as the child's dates of paid absence in
  the fullest calendar year in which it has paid one. Both count all providers and awards. Going lower
  gets 409, but a figure that isn't lowered is never refused.

### Rates, contributions and debts
- Rules and contributions apply until the next month that has its own. Rules are refused if one of
  those months has been paid to anyone, even if all of it has since been reversed. A contribution is
  refused only while the family has unreversed paid care in one of them. Both get 409 `already_paid`.
- The contribution is divided among the providers in the month's first payments, and later ones bear
  only what those couldn't cover. What the month's care can't cover isn't carried into another month.
- `proportional` divides it by earnings, to within a cent. `largest_first` takes it from the provider
  who earned most, then the next, and in a tie the older account goes first.
- After a reversal, the provider keeps their share up to what they still earn from that family that
  month. The excess moves at once to the others who were paid for that family's month. It's divided by
  the month's `division`, weighing each by their earnings less their share, and never exceeding that.
  What they can't bear falls on the month's later payments. A share that has moved doesn't move back,
  even once a line that replaces the reversed one is paid.
- A reversal makes an adjustment for the lines' provider, even if nothing changes, and then one for
  each provider whose share rose, oldest account first. Only the first has the `reason` and the
  `line_ids`, which are in ascending order. The family's parents see them all.
- A provider owes the office each fall in their `net`. Every later payment, for any family or month,
  has `recovered`, the lesser of its `net` and what they then owe, and `payable`, which is the rest.
- A repayment is above 0, and at most what's owed (409 `more_than_owed`). A balance or a repayment for
  an id that isn't a provider's gets 404, and so does a balance that the caller may not see.

### Requests, limits and privacy
- An unknown name in a query is refused even if it has no value. That 400 comes after a 401, and after
  the 403 of a route that's only for staff or an admin. It comes before any other 403, and before the
  route's own refusals. A filter that a list does take filters nothing if it's empty.
- A family has up to 10 parents, and an award 10 providers. A sheet has up to 248 lines, and a
  confirmation, dispute, correction or reversal 1,000, counting repeats. A rate or a contribution is
  at most 1,000,000. There's no limit on lines that are submitted and then withdrawn.
- A provider is told the ids of the lines that overlap theirs, but not whose they are or their times.
  They can still find those times, by submitting or correcting lines and seeing which overlap. A hold
  tells them that the hours or absences have run out. Their share of the contribution, an adjustment
  to it and their payment's id hint at what the others earned. Ids count up, so anyone can tell
  roughly how many records the office has.
