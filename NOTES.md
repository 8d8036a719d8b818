# Notes

## Open questions about the spec
- **Does a day away from two providers spend one paid absence, or two?** Here it spends one, and
  both providers are paid. The allowance counts the child's dates in a calendar year.
- **Who is paid when two confirmed lines overlap?** Here neither is, for any of its minutes, until
  one is disputed or withdrawn. A line that was paid before the other was confirmed stays paid.
- **What if a month's care is worth less than the family's contribution?** Here only that much is
  deducted, and the rest isn't carried into another month.
- **How is a wrong payment recovered?** The spec doesn't say. Here a payment is final, and the
  office has to recover it outside the service.

## Rules that must always hold
1. Two providers are never paid for the same minute of my child's care, and nobody is paid twice.
2. My child's paid hours in a week stay within the award, across all providers together.
3. My child's paid absences in a year stay within the award, across all providers together.
4. My family's contribution is deducted exactly once a month, however many children, providers and
   payments there are. It never leaves a provider with less than nothing.
5. Only care that a caseworker approved and a parent confirmed is paid.
6. Care that's confirmed, approved and within the award is paid at the office's rates, even if it
   comes in late.
7. A parent sees only their own family's records, and a provider only their own lines and payments.
