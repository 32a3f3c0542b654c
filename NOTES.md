# Notes

## Open questions
None.

## Rules that must always hold
1. Every minute of the stay is counted, partly counted or excused exactly once on each clock, and each period cites a clause or a stoppage that really does count or excuse it.
2. Once the allowance runs out, only exceptions marked as still applying can stop or slow the clock.
3. Nobody pays for time inside the allowance, and time beyond it is paid at the daily rate, to the nearest cent.
4. The price of the disagreement is the difference between the two bills, and the prices in turn, of clauses and stoppages together, add up to it.
5. A stoppage's price alone is exactly what the owner's bill falls by if the owner is given the charterer's view of that one entry. One that both parties count at 100% changes no clock, bill or price.
6. Hiding rows of the price changes no figure and no file, and the rows that are left add up to the total. `z` and `--short` leave the same rows. Without them, every row is shown, with no line about hidden ones.
7. A spell with no minute in the stay is marked "outside the stay", and any other that reaches more than 24 hours beyond either end "overruns the stay". The Log, the Statement screen and both printed statements agree on the marks, and warn of nothing if there are none. A mark changes no figure.
8. A milestone is never logged on an earlier date than the entry that it's read from, unless the whole date was typed.
9. A refused entry changes nothing. If it was refused for want of its whole date, typing that then works.
10. What undo names is just what it took back.
11. The analyst's entries are never lost without a word. A file that can't be read, or that another program has changed, is never overwritten.
12. Every saved voyage opens, and gives the same statement as before.

## Other rules

### The log
- A stay runs from the notice or the berthing, whichever is first, to the end of loading.
- While the clocks can't run, even if that's for a crane that the ship doesn't have, nothing is marked. The Log says what's wrong, and below that shows its usual lines about the spell under the cursor.
- A spell covers its first minute and not its last, and what lies outside the stay is ignored. So one that only touches an end of the stay is "outside the stay", as is every spell if the stay took no time. The mark takes the remark's place in the Log's row.
- A crane that is logged twice for the same minute is one broken crane. A crane that the ship doesn't have is refused.
- A stoppage's name needn't be unique, but can't be blank, in a form or in a file.

### Typing
- A day alone, as in `4 08:30`, is the nearest such day within 15 days of the entry that it's read from, and the later one on a tie. That entry is the row under the cursor, or else the nearest one above it that has a time. For a To, it's From. A spell's From may go backward, but a To that isn't after From is refused.
- A milestone that would go back to an earlier date is refused, even if a later one was meant: after a notice on 1 March, `16 08:00` reads as 16 February. The refusal shows the date that was read, and asks for the whole date. An earlier time on the same date is taken, and so is `24:00` on the day before.
- A rate is typed as 18500 or 18,500.00. One whose comma doesn't mark thousands, or that has more than two digits after its point, is refused, since 185,50 and 18.500 mean other amounts in other countries.
- Undo says that a term was "changed", even from or to a blank, and names the heading that it's under on the Terms screen, without the citation. A milestone was "added" if it had no time before. A spell is named as undo restores it, with its From but not the year, and a long name is cut short before that.

### Counting
- A notice given outside office hours takes effect when the office next opens. It's closed on logged holidays and on that reading's weekend, so conceding the holidays clause can move the start too.
- The wait after the notice runs through rain, holidays, weekends and stoppages.
- An exception that counts 100% excuses nothing, and is never cited.
- Counted time is exact, and is shown to a hundredth of a minute. Each bill is rounded once, with half a cent rounded up. Time saved earns nothing: there's no despatch.
- The allowance can run out just as loading ends, or as the clock starts if no time is allowed. The minute in which it runs out is ruled on as it began, and what that counts beyond the allowance is demurrage.
- A period ends wherever a stoppage begins or ends, and names it among what's happening in port, even where it excuses nothing.
- A period is disputed if the parties count different shares of it, whichever counts more. Citing different clauses for the same share isn't a dispute.

### The statement
- The gap is negative if the charterer's reading is the harsher one.
- A stoppage whose views differ in either point has a row in the price, even if it's worth nothing. Conceding a clause changes no view of a stoppage.
- Hiding removes each row whose price alone is 0.00, and a line below the total counts them. If the rest wouldn't add up to the total, it removes only those that are 0.00 in both columns. A negative price isn't nothing.
- The program opens with hiding off. `z` turns it on or off on the Statement screen alone, even while the log isn't ready. It stays on across screens, edits and undo, follows the prices as they change, and isn't saved or undone.
- `--short` leaves every other section whole. Without `--statement` it's refused with exit code 2, before any file is opened.
- The printed statement lists the marked spells under OUTSIDE THE STAY, just before the time sheet, and every stoppage after it. An empty list has no section. The Statement screen counts the marked spells on its top line.

### The screens
- A clock's panel grows to say why each stoppage doesn't excuse the period.
- If what's happening in port doesn't fit on the Clocks screen's top line, the broken cranes and the stoppages are given first.
- The chart shows one symbol at a time: rain, then a crane, then a stoppage, then work on a day off, then a holiday.
- Where a line doesn't fit on the Clocks or Statement screen, its words are cut short before its figures, a stoppage's name and clause before its From, and a currency is cut to 10 columns. The printed statement cuts nothing.

### Files
- A new voyage starts with 4 cranes, 3 days allowed and a rate of 0 USD. Its file is created at the first change.
- A save that fails is tried again every 2 seconds. What's still unsaved at exit is printed as JSON, and the exit code is 1, unless a signal ended the program.
- A file with an unknown field is refused, since saving it would erase that field.
