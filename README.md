# The Port Time Clock
A bulk ship's hirer, the charterer, is allowed a set time for loading, and pays the owner a daily charge, demurrage, beyond it. Enter the port's log and each party's reading of the contract. Two clocks then step through the stay, citing the clause that counts or excuses each period, and a statement puts a price on the disagreement.

    stet build                                # writes tmp/main
    tmp/main                                  # opens a worked example, which isn't saved
    tmp/main voyage.json                      # opens or creates a voyage, and saves each change
    tmp/main voyage.json --statement          # prints its statement and time sheet
    tmp/main voyage.json --statement --short  # the same, without the rows worth nothing

This is the example, on a terminal of 80 by 24:

```
 1 Log  2 Terms  3 Clocks  4 Statement      MV Alder Bay      Gap USD 33,338.54
 Tue 30 Mar 17:00-19:00 rain, 2 cranes down            Gap so far USD 32,760.42
╭ Owner ───────────────────────────────╮╭ Charterer ───────────────────────────╮
│ 5d 3h of 3d allowed                  ││ 3d 8h 30m of 3d allowed              │
│ ██████████████████┃████████████░░░░░ ││ ██████████████████┃██░░░░░░░░░░░░░░░ │
│ Owed so far: USD 39,312.50           ││ Owed so far: USD 6,552.08            │
│ Counts: Demurrage cl. 11             ││ Counts 50%: Cranes cl. 9             │
│ Rain: not excused on demurrage       ││ Rain: not excused on demurrage       │
│ Cranes: not excused on demurrage     ││ Cranes: still applies on demurrage   │
│                                      ││                                      │
╰──────────────────────────────────────╯╰──────────────────────────────────────╯
             ▏Wed 24 ▏Thu 25  ▏Fri 26  ▏Sat 27  ▏Sun 28  ▏Mon 29  ▏Tue 30
 In port   ~~~~~~//~------/----HHHHHHH//---ccc-----www-------///----cccc///----
 Owner       █████████████·████·········███▄▄▄██···███▓▓▓▓▓▓▓▓▓▓▓▓▓▓▓▓▓▓▓▓▓▓▓▓▓
 Charterer        ·███████·████·········███▄▄▄██·········████···████▄▄▄▄▄▄▓▓▓▓▓
 Disputed    ≠≠≠≠≠≠                                ≠≠≠≠≠≠    ≠≠≠    ≠≠≠≠▲≠
Period                 Owner counts            Charterer counts        Disputed
Tue 30 Mar 14:00-17:00 100% Demurrage cl. 11    50% Cranes cl. 9        +1h 30m
Tue 30 Mar 17:00-19:00 100% Demurrage cl. 11    50% Cranes cl. 9            +1h
Tue 30 Mar 19:00-22:00 100% Demurrage cl. 11    75% Cranes cl. 9           +45m
Tue 30 Mar 22:00-24:00 100% Demurrage cl. 11   100% Demurrage cl. 11
Wed 31 Mar 00:00-01:00 100% Demurrage cl. 11   100% Demurrage cl. 11
Wed 31 Mar 01:00-11:20 100% Demurrage cl. 11   100% Demurrage cl. 11           ┃
space play  n next dispute  p previous  u undo  ? help  q quit
```

| Screen | What it's for | Keys |
|-|-|-|
| `1` Log | The notice, the berthing, the loading, and what interrupted it | `r` rain, `h` holiday, `c` broken crane, `w` day off worked, `s` other stoppage, Enter edit, `d` delete |
| `2` Terms | The agreed terms, and the two readings side by side | ← → choose the party, Enter change |
| `3` Clocks | Both clocks, a period at a time | Arrows step, Space play, `n` `p` next and previous dispute |
| `4` Statement | Both bills, and what each disputed clause and stoppage is worth | Arrows, Home and End scroll, `z` hide or show the rows worth nothing |

`u` undoes, and says what it took back, as in "Undone: you deleted Strike, Wed 03 Mar 08:00." A spell that was changed is named as undo restores it. There's no redo. `?` explains the chart, and `q` quits. Type a time as `2027-03-04 08:30`, and after the first, as `4 08:30`, which is on the nearest 4th, or `0830`. For the notice, the berthing and the ends of loading, a day alone never goes backward: if the nearest such day is before the row's own date, or else that of the nearest entry above it, it's refused.

To enter shifting, a strike, a shore breakdown or a survey, press `s` on the Log. Type its name, From and To, and a clause and a remark if you like. Then give each party's view of that one entry: the share of its time that counts, and `yes` or `no` for whether it still applies on demurrage. Both views start at `0%` and `no`. In this form and every other, Ctrl-U clears the cursor's whole line. Enter goes to the next line, and on the last one accepts the form. The Log marks a stoppage with ≠ if the views differ, and shows both when the cursor is on it, even while the log is incomplete or out of order.

The Log marks a spell whose date is probably mistyped. It's "outside the stay" if none of it is in the stay. Otherwise it "overruns the stay" if it begins more than 24 hours before the stay, or ends more than 24 hours after it. A mark is only a warning, and the spell is saved and counted like any other. The Statement screen's top line says how many entries to check, and the printed statement, whole or short, lists them under OUTSIDE THE STAY, just before the time sheet.

On the Statement screen, `z` hides each row of the price whose "This alone" is 0.00, and a line below the total counts them. Another `z` brings them back. Such a row can still have a price in turn, and then it stays if the second column wouldn't otherwise add up to the total. Hiding isn't saved or undone. `--statement --short` prints the same rows and the same line, with every other section whole.

## How time is counted
- **Notice.** A reading says whether the notice of readiness is good before the ship berths, or outside office hours on a working day. The clock starts after a set wait, or when loading begins if the reading says so and that's sooner.
- **Holidays, rain and cranes.** For each, a reading says what share of the time still counts, whether it applies before loading begins, and whether it still applies on demurrage. Weekend days can be holidays, and time worked on one can count. A broken crane loses its own share of the time, or all of it.
- **Stoppages.** Each is one more exception, under that party's view of it. It applies before loading begins and on a day off that was worked, but it doesn't delay the start of a clock.
- **Overlaps.** A minute is excused once, by the exception that excuses most.
- **The price.** Each clause is priced by how far the owner's bill would fall if the owner conceded it: alone, and in turn after the rows above it. So is each stoppage whose views differ, below the clauses. The second column adds up to the gap between the bills. The printed statement lists all of the stoppages after the time sheet.

## Limits
- A day alone reaches 15 days ahead at most, so a longer wait needs its whole date.
- A wrong date isn't pointed out if the spell still meets the stay, and reaches no more than 24 hours beyond either end of it.
- A clock's panel has room for 11 lines of notes. If more stoppages overlap than that can name, it counts those that share a reason.
- With 100 disputed stoppages an edit shows within a second, even if they all overlap for a year. If they all overlap for the 230 years that dates allow, it takes about 7 seconds.
- There's no summer time, so every day has 24 hours.
- Quitting doesn't check the file again, so it won't tell you if another program has replaced or deleted it since the last save.
- There's no rescue file: the screen's "Not saved" is the warning, and nothing is written anywhere but the voyage's own file.

## What's proved
These hold for the statement that the program works out from any voyage's own log, terms, two readings and views of its stoppages.
- A log is refused only if it lacks a milestone, has them in an impossible order, or names a crane that the ship doesn't have.
- The periods cover the stay with no gap or overlap. Each clock shows just what ruling on every minute once would give, and never runs backward or faster than real time.
- Each period counts the share that the party's reading and views give every minute in it, with the right days as its weekend. It cites a clause or a stoppage that accounts for that share, and in a tie the holiday, then rain, then the cranes, then the stoppage that's highest in the log.
- The notice takes effect in the first minute that the reading accepts it, and the clock starts at the minute that the notice terms give, whatever stoppages there are. Nothing counts before that. From the same start, more rain never adds time to a clock.
- The allowance runs out at the first minute when the running clock shows all of it. From then on, only an exception or a stoppage that the party marks as still applying takes any time off. With none marked, every later minute counts in full.
- A bill is the daily rate for the time over, to the nearest cent. It's zero inside the allowance, and whenever the statement says that the allowance didn't run out.
- The gap is the owner's bill less the charterer's.
- Each of the four clauses is priced at just what the owner's bill would fall by, alone and in turn, with the owner's views of the stoppages. A clause that the parties read alike is priced at zero.
- Below them is one row for each stoppage whose views differ, in the log's order, and no other. Its price alone is just what the owner's bill falls by if that entry is edited to give the owner the charterer's view. Its price in turn is the fall after the clauses and the stoppages above it are conceded.
- The prices in turn, of clauses and stoppages together, add up to the gap.
- The rows that hiding leaves keep their order and their figures, and their prices in turn still add up to the gap. A row that's worth something alone always stays. A row that's worth something only in turn stays just when the others wouldn't add up. That `z` and `--short` show these rows, and count the rest, is only tested.
- Adding a stoppage that counts at 100% changes no clock and no bill, under any reading and any views of the others. That it leaves the rows of the price as they were is only tested.
- A spell gets the mark "outside the stay" just when it has no minute in the stay, and "overruns the stay" just when it has one and reaches more than 24 hours beyond either end. That the screens and the printed statements show those marks is only tested.

And in a session:
- The statement that the screens draw from is never out of date after an edit or an undo.
- The form for the notice, the berthing or an end of loading never refuses a time with its whole date. Without the whole date, it never logs an earlier date than the entry that it reads from. Which entry that is, and which date a day or a time alone stands for, are only tested.
- A form that's refused changes nothing, and stays open with what was typed.
- The undo history keeps every version that it's given, and undo brings back the one just before, along with the description that was given for that edit. That the description is right, and is shown, is only tested.
- Going to the next or previous dispute never skips a period in which the parties count different shares, and stops at no other.
- When the screen closes, even if the terminal failed, either a last save succeeds or something is printed. That it's the voyage which is saved or printed is only tested. A terminal that's gone can't show the print, and a signal stops the program after 5 seconds, even if it's still working out an edit and hasn't saved it.
- Only a save changes a file, and `--statement` changes none. A file that's there but can't be read as a voyage is never opened as a new one.

The proofs don't cover putting the figures into words or on screen, naming what's happening in port, or reading keys, typed text and files. That each accepted edit reaches the voyage and its undo history is only tested. Nor do the proofs rule out a panic.

## What's only tested
- **What the analyst reads.** On random stays, with either party's reading the harsher one, every word of the printed statement and the figures on all four screens are compared with a separate minute-by-minute model, which has its own wording. So are the short statement, the Statement screen with hiding on, the chart at a cell to a minute, and that a period ends wherever a stoppage begins or ends. So are the marks on the Log, their count on the Statement screen and their list in both printed statements, with spells that reach a day, a month or a year beyond the stay. Those stays are short and all in one month. Other dates, narrower charts and the longest stay are tried on a few examples, and colors aren't tested. At 80 by 24, no ship, currency, citation or stoppage's name is long enough to push a figure off its line on the Clocks or Statement screen, and keys reach every row of 100 disputed stoppages.
- **What the analyst enters.** Reading times, lengths, amounts and a stoppage's form, which key does what, Ctrl-U from anywhere in any form, that an entry changes just what it names, and that undo names just what it took back, on every screen.
- **Saving.** That a voyage reads back as it was saved, that `z` saves nothing, that a save never overwrites someone else's, and that what can't be saved is printed at exit. The tests include a failing disk, power cuts, signals and two copies on one file.

## What's checked as it runs
Ranges are checked as values are typed or read from a file. An index or a sum that isn't proved safe is checked each time, and panics rather than give a wrong figure.
