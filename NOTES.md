# Notes

## Open questions
SPEC.md is a brief, so these were decided here. Each one can change a bill.
- **Which exception wins an overlap?** The one that excuses most. Two halves don't make a quarter. On a tie the holiday is cited, then rain, then the cranes.
- **What if the allowance runs out partway through a minute?** That minute is ruled on as it began, with the allowance still running, and what it counts beyond the allowance is demurrage.
- **Is time saved paid for (despatch)?** No. SPEC.md only speaks of demurrage.
- **Do the port's clocks change for summer time?** No. Times are the port's local time, and every day has 24 hours.

## Rules that must always hold
1. Every minute of the stay is counted, partly counted or excused exactly once on each clock, even when rain and a holiday overlap.
2. Once the allowance runs out, only exceptions marked as still applying can stop or slow the clock.
3. Each period cites a clause that really does count or excuse it.
4. Nobody pays for time inside the allowance, and time beyond it is paid at the daily rate, to the nearest cent.
5. The price of the disagreement is the difference between the two bills, and its parts add up to it.
6. The analyst's entries are never lost without a word, and a file that can't be read is never overwritten.
