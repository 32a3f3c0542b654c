# Notes

## Open questions
None.

## Rules that must always hold
1. Every minute of the stay is counted, partly counted or excused exactly once on each clock, even when rain and a holiday overlap.
2. Once the allowance runs out, only exceptions marked as still applying can stop or slow the clock.
3. Each period cites a clause that really does count or excuse it.
4. Nobody pays for time inside the allowance, and time beyond it is paid at the daily rate, to the nearest cent.
5. The price of the disagreement is the difference between the two bills, and the prices in turn, of clauses and stoppages together, add up to it.
6. The analyst's entries are never lost without a word, and a file that can't be read is never overwritten.
7. The notice, the berthing and the ends of loading are never logged on an earlier date than the entry they're read from, unless the whole date was typed.
8. A refused entry changes nothing. If it was refused for want of its whole date, typing that then works.
9. Every saved voyage opens, and gives the same statement as before.
10. A stoppage's price alone is exactly what the owner's bill falls by if the owner is given the charterer's view of that one entry.
11. A stoppage that both parties count at 100% changes no clock, bill or price.
12. Hiding rows of the price changes no figure, and never creates or changes a file.
13. With hiding on, the Statement screen and the short statement have the same rows.
14. Without `--short`, the printed statement has every row, and no line about hidden ones.
15. With hiding on, a row that's 0.00 alone stays if the total needs its price in turn.
16. A spell with no minute in the stay is marked "outside the stay". Any other that begins more than 24 hours before it, or ends more than 24 hours after it, is marked "overruns the stay".
17. A mark changes no figure, and a voyage with no marked spell has no warning and no OUTSIDE THE STAY section.
18. The Log, the Statement screen and both printed statements agree on which spells are marked.
19. What undo names is just what it took back.

## Other rules
- A stay runs from the notice or the berthing, whichever is first, to the end of loading. It has one notice. The clocks don't run until the notice, the berthing and both ends of loading are entered, in a possible order.
- While the clocks can't run, even if that's for a crane that the ship doesn't have, the Log says what's wrong, and below that shows all of its usual lines about the spell under the cursor.
- A spell covers its first minute and not its last, so 10:00 to 10:30 is 30 minutes. What lies outside the stay is ignored.
- A spell that only touches an end of the stay is "outside the stay", and so is every spell if the stay took no time. A mark takes the remark's place in the Log's row, and nothing is marked until the clocks can run.
- A time typed with just its day, as `4 08:30`, is on the nearest such day, up to 15 days before or after the entry that it's read from, and the later one on a tie. That entry is the row under the cursor, or else the nearest one above it that has a time. For a To, it's From, and a To that this puts before From is refused.
- If that puts the notice, the berthing or an end of loading on an earlier date than its entry, it's refused. The refusal shows the date that was read and asks for the whole date, and the form keeps what was typed. An earlier time on the same date is taken, and a spell's From may go backward.
- That holds even for a day 15 ahead, if February's is nearer. After a notice on 1 March, `16 08:00` reads as 16 February, so it's refused.
- `24:00` on the day before is taken, since it's logged at 00:00 on the entry's own date. After a notice on 1 March 2027, `28 24:00` is the start of 1 March.
- A stoppage is a spell with a name, which can't be blank and needn't be unique, an optional clause, and each party's view of that one entry: the share that counts, and whether it still applies on demurrage. Both views start at 0% and no. A file whose stoppage has a blank name is refused too.
- On each clock a stoppage is one more exception, under that party's view. It applies before loading begins too, but never before that clock starts. Work on a day off doesn't cancel it.
- A period ends wherever a stoppage begins or ends, and names it among what's happening in port, even where it excuses nothing.
- A stoppage whose views differ in either point is marked ≠, and has its own row in the price, below Cranes and in the log's order, even if it's worth nothing. Conceding it changes the owner's view of that entry alone, and conceding a clause changes no view of a stoppage.
- `z` and `--short` hide each clause and stoppage whose price alone is 0.00. If the prices in turn that are left wouldn't add up to the total, they hide only the rows that are 0.00 in both columns. A negative price isn't nothing.
- Hiding stays on across screens, edits and undo, and follows the prices as they change. It isn't saved or undone, and the program opens with it off. `z` turns it on or off on the Statement screen alone, even while the log isn't ready.
- `--short` without `--statement` is refused with exit code 2, before any file is opened.
- A clock's panel grows to say why each stoppage doesn't excuse the period. If that would take more than 11 lines of notes, stoppages that share a reason are counted and not named.
- If what's happening in port doesn't fit on the Clocks screen's top line, the broken cranes and the stoppages are given first.
- The chart shows one mark at a time: rain, then a crane, then a stoppage, then work on a day off, then a holiday.
- The printed statement lists every stoppage after the time sheet, and has no such section if there are none.
- A crane that is logged twice for the same minute is one broken crane. A crane that the ship doesn't have is refused.
- A notice given outside office hours takes effect when the office next opens. It's closed on logged holidays and on that reading's weekend, so conceding the holidays clause can move the start too.
- The wait after the notice runs through rain, holidays, weekends and stoppages, and a stoppage doesn't delay the notice.
- The exception that excuses most wins an overlap, so two halves don't make a quarter. On a tie the holiday is cited, then rain, then the cranes, then the stoppage that's highest in the log.
- An exception that counts 100% excuses nothing, and is never cited.
- Counted time is exact, and is shown to a hundredth of a minute. Each bill is rounded once, with half a cent rounded up.
- The allowance runs out at the first whole minute when the running clock shows all of it, even as loading ends. With no time allowed, that's when the clock starts.
- The minute in which the allowance runs out is ruled on as it began, with the allowance still running. What it counts beyond the allowance is demurrage.
- Time saved earns nothing: there's no despatch.
- A period is disputed if the parties count different shares of it, whichever counts more. Citing different clauses for the same share isn't a dispute.
- The gap is the owner's bill less the charterer's, so it's negative if the charterer's reading is the harsher one.
- There's no summer time. Times are the port's local time, and every day has 24 hours.
- Dates are from 1970 to 2199, a ship has 1 to 10 cranes, shares are whole percentages, and the daily rate is at most 100 billion. These keep the arithmetic exact.
- A rate is typed as 18500 or 18,500.00. One whose comma doesn't mark thousands, or that has more than two digits after its point, is refused, since 185,50 and 18.500 mean other amounts in other countries.
- Where a line doesn't fit on the Clocks or Statement screen, its words are cut short before its figures, a stoppage's name and clause before its From, and a currency is cut to 10 columns. The printed statement cuts nothing.
- A new voyage starts with 4 cranes, 3 days allowed and a rate of 0 USD. Its file is created at the first change.
- If a save fails, the screen says so, and it's tried again every 2 seconds. A file that another program has changed is never overwritten. What's still unsaved at exit is printed as JSON, and the exit code is 1, unless a signal ended the program.
- Quitting doesn't check the file again. What another program does to it after the last save is not this program's loss.
- There's no rescue file. The screen's "Not saved" is the warning, and nothing is written anywhere but the voyage's own file.
- A file with an unknown field is refused, since saving it would erase that field.
- Undo goes back to the start of the session.
- Undo says that a term was "changed", even from or to a blank, and that a milestone was "added" if it had no time before. It gives a spell's From without the year, and cuts a long name short before that. A term's clause is the heading that it's under on the Terms screen, without the citation.
