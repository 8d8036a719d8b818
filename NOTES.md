# Notes

## Open questions about the spec
- **Does a day away from two providers spend one paid absence, or two?** Here it spends one, and
  both providers are paid. The allowance counts the child's dates in a calendar year.
- **Who is paid when two confirmed lines overlap?** Here neither is, for any of its minutes, until
  one is disputed or withdrawn. A line that was paid before the other was confirmed stays paid.
- **May a parent dispute the unpaid rest of a line that was cut short?** Here they can't. If the
  award is raised the rest is paid, and another provider who really had those hours never can be.
- **Is the year of absences the calendar's, or the award's?** Here it's the calendar's. So an award
  from July to June can pay its allowance twice, and a renewal in July brings no fresh absences.
- **Should it matter which month is paid first, when an award is followed by a smaller one?** Here
  it can. With 10 absences until June and 2 from July, three in each month pay 3 if June goes first,
  and 5 if July does, since nothing is taken back. The total stays within the larger award.
- **Should a provider who is paid late share the contribution?** Here the first to be paid bear it
  all, even under `proportional`. Sharing it again would mean refunding them.
- **How is an earlier month given its own contribution, once a later one is paid?** Here it can be
  only if a change was already entered in between. Otherwise it would alter the paid month.
- **Is there a least time for a part day?** Here one confirmed minute earns it, so an award of one
  hour a week can pay a part day on every date.
- **Do the hours go by the clock on the nights when it changes?** Here they do, so 00:00 to 05:00
  counts as five hours even when it was four, or six.
- **How much may a provider store?** Here there's no limit on lines that are submitted and then
  withdrawn, and each stays in the parent's list. An admin can revoke the provider's token.
- **What if a month's care is worth less than the family's contribution?** Here only that much is
  deducted, and the rest isn't carried into another month.
- **How is a wrong payment recovered?** The spec doesn't say. Here a payment is final, and the
  office has to recover it outside the service.
- **What identifies a child?** Here it's the caseworker's record. A child who is entered twice is
  treated as two children.
- **How much may a provider work out about a child's other providers?** Here they're never shown
  the others' lines or payments, but sharing an award tells them something. They can find the times
  of another's line by submitting lines and seeing which overlap. A hold tells them that the hours or
  absences have run out, and their share of the contribution and their payment's id hint at what the
  others earned. Ids count up, so anyone can also tell roughly how many records the office has.

## Rules that must always hold
1. Two providers are never paid for the same minute of my child's care, and nobody is paid twice.
2. My child's paid hours in a week stay within the award, across all providers together.
3. My child's paid absences in a year stay within the award, across all providers together.
4. My family's contribution is deducted exactly once a month, however many children, providers and
   payments there are. It never leaves a provider with less than nothing.
5. Only care that a caseworker approved and a parent confirmed is paid.
6. Care that's confirmed, approved and within the award is paid at the office's rates, even if it
   comes in late.
7. A parent sees only their own family's records, and a provider only their own lines and payments.

## Other rules
- Dates and times are on the office's wall clock, even on a night when the clocks change. A line
  stays within one date, so overnight care is split at 24:00. Weeks run from Monday to Sunday.
- A sheet is refused whole if a line hasn't ended, is outside the provider's approved dates, or
  overlaps one of that provider's own that hasn't been withdrawn.
- A line can't be edited. Its provider withdraws it and submits another, which needs confirming.
- A line that overlaps only an unconfirmed one is flagged, but still paid. A disputed line isn't
  paid and holds up no other. A parent may change their mind until any of the line is paid.
- A paid absence uses weekly hours, and can overlap another line, just as attendance does.
- Within one payment of a month, hours and absences go to the earliest care first. What's been paid
  is never taken back to make room for a line that comes later.
- The line that reaches the weekly limit is paid up to it. The rest is paid if the award is raised.
- All of a provider's paid minutes for a child on one date make one part day or full day, at the
  rate for that kind of provider.
- A child has one award on any date. A new award doesn't bring back the hours or absences that were
  spent earlier in its week or year. To approve a provider from a later date, end the award and add
  another.
- A late line isn't charged for care that a later award has paid. It's paid if, on its own date and
  each later one that's been paid, the week's or year's running total stays within its own award or
  that date's, whichever is larger.
- Once an award has paid for anything, its hours and absences can't be lowered, and it has to keep
  the dates and providers that were paid.
- The contribution is the family's, and not each child's. It's divided among the providers in the
  month's first payments, and later ones bear only what those couldn't cover.
- `largest_first` takes it from the provider who earned most, then the next. In a tie, the older
  account goes first.
- A month can be paid only after it has ended. Rules and contributions apply until the next month
  that has its own. They're refused if one of those months has been paid, to anyone for the rules,
  or for that family for a contribution.
- A provider is told the ids of the lines that overlap theirs, but not whose they are or their times.
- `ADMIN_TOKEN` can only be revoked by changing the setting.
- A family has up to 10 parents, an award 10 providers, and a provider 8 lines for a child on one
  date. A sheet has up to 248 lines, and a confirmation or dispute 1,000. A rate or a contribution
  is at most 1,000,000.
