# Notes

## Open questions
- **What did the old module know?** The spec doesn't say. Here it knows equal and declining amounts
  and the disposal of a whole asset. It never saw an improvement, a revised lifetime or a partial
  disposal, so one that's dated in a closed period is caught up in the first open period. If the
  firm booked those by hand, that would count them twice.
- **What is the final value after a partial disposal?** Here it shrinks by the share that was
  disposed of. Otherwise selling most of an asset would leave the rest below its final value.
- **Is a difference booked at once, or spread?** Here all of it goes in the first open period,
  however large it is.

## Rules that must always hold
1. A figure in a closed period never changes, whatever I enter or correct later.
2. An asset's total cost equals the depreciation charged, the value disposed of and the value
   remaining, to the cent, in every period.
3. No charge takes an asset below its stated final value, and its schedule ends exactly there.
4. Every difference from the closed figures is shown to me as an adjustment in the first open
   period, and is booked once. Old rounding is shown apart from the rest.
5. A date is in the same accounting period that the old module put it in.
