# Reviews

## 2027-01-09, of e2925e9

**No bug was found.** The cases under "For the owner" follow NOTES.md, but could hurt someone.

### What was tried
All of it was on the built server, with Postgres.
- README.md's example, odd times, names, amounts, months and paging, and a time zone that's a date
  behind UTC.
- Reads and writes as another family, another provider, the child's other provider, and a stranger.
- Writes repeated with an `Idempotency-Key` through a second server, up to a reversal of 1,000 lines.
- 160 random histories of 300 steps through two servers, 60 of them with six callers at once. They mixed
  sheets, answers, withdrawals, corrections, payments, reversals, repayments and amended awards, across
  the ends of weeks, months, awards and a year. No minute was paid twice, no award was passed, each
  contribution was borne once, and every price and balance added up.
- Two runs and a caseworker paying the same 600 families, while sheets and corrections came in and a
  third server was killed five times. Each family was paid once, and each debt recovered once.
- Size. A run paid 2,000 families in 40 to 50 s. With 50,000 families and 2.2 million lines in a month,
  it paid about 33 a second in its first minute, and an empty list of flagged lines took 8 s.

### For the owner to decide
Each was seen, with README.md's rates. Times are for November 2, 2026, unless they say otherwise.

1. **A provider can undo a caseworker's correction, and nothing shows it.** The parent confirms Acorn's
   08:00 to 17:00. A caseworker corrects it to end at 12:00, and the parent confirms it again (204).
   Acorn corrects it back to 17:00. It's still confirmed, isn't flagged, has no `submitted_end`, and is
   paid 50 and not 30. That follows NOTES.md's "the times that it had when it became confirmed", but
   its open question says that a confirmation is for the times when it arrives. Should the second
   confirmation count, or the caseworker's correction stand?
2. **A parent can confirm hours that they never saw** (open in NOTES.md). They list Acorn's 08:00 to
   09:00, Acorn corrects it to end at 18:00, and they confirm its id. It's paid 50, and a dispute then
   gets 409. The provider controls the timing, so this gets around being asked again.
3. **A correction can unconfirm a line, though the ticket says that it keeps its status** (open in
   NOTES.md). A caseworker corrects a confirmed 08:00 to 12:05 to 07:55 to 12:00, and gets a plain 204.
   Paying the month then gives Acorn nothing, until the parent answers again.
4. **Paying a month before its overlaps are corrected can give their hours away.** The award has 10
   hours. On Monday Acorn has 08:00 to 12:05 and Hana 12:00 to 17:30, and on Friday Hana has 07:00 to
   17:00. Paying gives Friday all 10 hours. Once Monday is corrected, both of its lines are held as
   `over_weekly_hours`. Acorn gets nothing, though its care came first.
5. **A wrong rate or contribution can't be put right once its month is paid.** Even after all of a
   family's November is reversed, changing its contribution for November, or for the unpaid October,
   gets 409 `already_paid`. One payment to anyone fixes the month's rates too.
6. **A child who changes family has to be entered twice,** since no route moves one. With a record in
   each family, Acorn was paid 50 and Hana 35 for the same 08:00 to 17:00. README.md warns of a second
   record, but here the way to avoid harm is to end the first award.

These were asked before, and are now rules in NOTES.md. They behave as it says.
- A July to June award with 2 absences paid 4, and its renewal then paid none that October.
- With 10 absences until June and 2 from July, three in each month paid 3 or 5, by the order of payment.
- Of two overlapping lines, the one that was confirmed and paid first kept its pay. Hana got nothing.
- The week's last minute earned a whole part day.
- The unpaid rest of a line that was cut short can't be disputed or corrected.
- A reversal and a new line left Hana with the whole contribution, and owing the office 6.
- A repayment that was entered twice, with no `Idempotency-Key`, counted twice and is final.
- A provider found the minute at which another's care began, with 11 corrections that left no trace.
- A provider put 744 withdrawn lines in the parent's list for one month.

## 2027-01-09, a second review, of b3cc2b0

**No bug was found.** The code is the same as above, so this looked where that review didn't.

### What was tried
All of it was on the built server, with Postgres.
- Exactly who gets the last hours and absences. 500 random histories each had 3 to 9 short awards around
  a new year, with late lines and reversals. After each of 10,376 requests to pay a month, every line's
  paid minutes matched a separate model of NOTES.md's rules.
- Upgrades. Records made by the builds of 6f98004 and 30f1571 could be reversed, corrected and paid, and
  their `Idempotency-Key`s still got the first reply. Older builds then refused to start.
- A long history: 3,000 families, 20 months, 2.6 million lines, and one center with 1,000 children.
  Upgrading it from 6f98004 took 49 s. Every list, as each role, took under 1.3 s.
- A database connection that was cut 334 times, some just after a commit, during sheets, corrections, a
  run, reversals and repayments. With retries under one key, each was saved once, and the run finished.
- A month's end, with up to 32 callers at once for 400 families. No request failed. Payments don't get
  faster with more callers or servers: about 15 to 18 families a second, and one caller waited 20 s.
- A family with ten children and 24,800 lines in a month, which was paid in 7.5 s, and in a run too.
- Misspelled and repeated fields, NULs, the largest ids, the years 1 and 9999, a key reused by another
  caller or for another request, and the minute at which a line ends, in a time zone a date ahead of UTC.

### For the owner to decide
Each was seen, with README.md's rates, and none breaks a stated rule. The numbers go on from above.

7. **An absence that can't be paid still blocks the provider who had the child.** The award has no
   absences. Acorn reports the child absent from 08:00 to 17:00, and Hana has the child for those hours.
   Both are true, so the parent confirms both. Both are held as `overlapping`, and Hana gets nothing
   until the true absence is disputed or withdrawn. Should attendance win over an absence?
8. **One parent can cancel the other's dispute, and nothing shows it.** One disputes Acorn's 08:00 to
   17:00, and the other then confirms it. It isn't flagged, and is paid 50. The first parent's next
   dispute gets 409. No reply says who confirmed a line, or that it was ever disputed.
9. **A parent isn't told which provider a line is from,** except by number. Lines and awards have only
   providers' ids, and `GET /accounts` gets 403. With two overlapping lines, they have to know the
   numbers to dispute the right one.
10. **An absence that earns nothing still spends one.** The award has 1 absence. Acorn has attendance
    from 08:00 to 16:00 and an absence from 16:00 to 17:00, and gets the 50 that it would have without
    it. Hana's whole absence the next day is held as `no_absences_left`. One missed night, split at
    24:00, needs two absences.
11. **Hours that were raised by mistake can't be put back.** An award of 5 hours has paid March 2, and
    holds March 3. A caseworker amends it to 50. Amending it back at once gets 409, though nothing was
    paid in between, and paying March again gives 50 for the 3rd. The award can be ended after its last
    paid date, but up to that date the 50 hours stay unless all of its care is reversed.
12. **A filter that a route doesn't have is ignored.** `GET /months/2026-11/lines?family_id=99` lists
    other families' lines to staff, though payments do take that filter. `POST /months/2026-11/runs?family_id=9`
    starts a run for the whole office. An unknown field in a sheet or a correction gets 400.
