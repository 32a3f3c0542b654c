# The Port Time Clock
A bulk ship's hirer, the charterer, is allowed a set time for loading, and pays the owner a daily charge, called demurrage, beyond it. The two often disagree about which hours count. This program runs a clock for each of them through the ship's stay in port, cites the clause that counts or excuses each period, and puts a price on the disagreement.

- The **notice of readiness** is the ship's message that it's ready to load. The clocks start from it.
- A **milestone** happens once in every stay. There are four: the notice, the berthing, and the beginning and the end of loading.
- A **spell** is anything else in the port's log, and has a From and a To. It's rain, a holiday, a day off that was worked, a broken crane, or any other **stoppage**, such as a strike.
- A **reading** is what one party takes the contract to say about the notice, holidays, rain and cranes. Each party also has its own **view** of each stoppage.

## From a new file to two bills
In this voyage, a ship stays five days and is allowed three. It rains for six hours after the allowance has run out, and only the charterer says that this stops the clock. Build the program, and open a file that doesn't exist yet. Each change is saved as you make it.

    stet build
    tmp/main voyage.json

1. The Log opens on "Notice given". Press Enter, type `2027-03-01 08:00`, and press Enter. The cursor moves on to the next milestone.
2. In the same way, enter `1200` for "Ship berthed", `1400` for "Loading began" and `6 08:00` for "Loading ended".
3. Press `r` for rain. Type `5 09:00` and Enter for From, and `1500` and Enter for To. Press Enter again to leave the remark empty.
4. Press `2` for the Terms, where 3 days are already allowed. Press ↓ 6 times, to "Charge for each day over". Press Enter, clear the line with Ctrl-U, type `24000`, and press Enter.
5. Press ↓ 16 times, to "Still applies on demurrage" under "Rain clause". Press → for the charterer's reading, and Enter to make it "yes".
6. Press `3` for the Clocks, and `n` to go to the disputed rain. Press `4` to see both bills, and `q` to quit.

Now `tmp/main voyage.json --statement` prints the statement. It has these figures, followed by a time sheet of every period and by the terms.

```
THE TWO BILLS
                                     Owner              Charterer
Notice takes effect  Mon 01 Mar 2027 08:00  Mon 01 Mar 2027 08:00
Clock starts         Mon 01 Mar 2027 08:00  Mon 01 Mar 2027 08:00
Allowance runs out   Thu 04 Mar 2027 08:00  Thu 04 Mar 2027 08:00
Time counted                            5d                 4d 18h
Time allowed                            3d                     3d
Time over                               2d                 1d 18h
Daily rate                   USD 24,000.00          USD 24,000.00
Demurrage                    USD 48,000.00          USD 42,000.00

THE PRICE OF THE DISAGREEMENT
If the owner concedes            This alone  Each in turn
Notice                             USD 0.00      USD 0.00
Holidays                           USD 0.00      USD 0.00
Rain                           USD 6,000.00  USD 6,000.00
Cranes                             USD 0.00      USD 0.00
Owner's bill less charterer's                USD 6,000.00
```

Add `--short` to leave out the rows that are worth nothing. Without a file, `tmp/main` opens a larger worked example, which isn't saved.

## The other keys
| Screen | Keys |
|-|-|
| `1` Log | `r` adds rain, `h` a holiday, `c` a broken crane, `w` a day off worked and `s` a stoppage. Enter edits a row, and `d` deletes it. |
| `2` Terms | ← and → choose the party, and Enter changes a term. |
| `3` Clocks | The arrows step through the periods, and Space plays them. `n` and `p` go to the next and the previous dispute. |
| `4` Statement | The arrows, Home and End scroll. `z` hides the rows that are worth nothing, or shows them again. |
| Any screen | `u` undoes a change, and says what it took back. `?` opens the help, and `q` quits. |
| A form | Enter goes to the next line, and accepts the form on the last. Ctrl-U clears the whole line, and Esc cancels. |

Type a time as `2027-03-04 08:30`. After the first, `4 08:30` is on the nearest 4th, and `0830` is on the same day.

A stoppage has a name, an optional clause, and each party's view of it: the share of its time that counts, and whether it still applies on demurrage. Both views start at `0%` and `no`. The Log shows both for the stoppage under the cursor, and puts ≠ beside one whose views differ.

The Log warns of a date that's probably mistyped by marking the spell "outside the stay" or "overruns the stay". The Statement screen counts the marked spells, and the printed statement lists them.

## How time is counted
- **The notice.** A reading says whether the notice is good before the ship berths, or outside office hours on a working day. The clock starts after a set wait, or when loading begins if the reading says so and that's sooner.
- **Holidays, rain and cranes.** For each of these exceptions, a reading says what share of the time still counts, whether it applies before loading begins, and whether it still applies on demurrage. Weekend days can be holidays, and time worked on one can count. A broken crane loses its own share of the time, or all of it.
- **Stoppages.** Each is one more exception, under that party's view of it. It applies before loading begins and on a day off that was worked, but it doesn't delay the start of a clock.
- **Overlaps.** A minute is excused once, by the exception that excuses most. In a tie the holiday is cited, then rain, then the cranes, and then the stoppage that's highest in the log.
- **The price.** Each clause is priced by how far the owner's bill would fall if the owner conceded it: alone, and in turn after the rows above it. So is each stoppage whose views differ, below the clauses and in the log's order. The prices in turn add up to the gap, which is the owner's bill less the charterer's.

## Limits
- Dates are from 1970 to 2199, a ship has 1 to 10 cranes, shares are whole percentages, and the daily rate is at most 100 billion.
- Times are the port's own. There's no summer time, so every day has 24 hours.
- A day alone reaches 15 days ahead at most, so a longer wait needs its whole date.
- A wrong date isn't marked if the spell still meets the stay, and reaches no more than 24 hours beyond either end of it.
- At 80 by 24, a remark of about 1,240 characters hides the Log's list while the cursor is on it.
- A clock's panel has room for 11 lines of notes. If more stoppages overlap than that can name, it counts those that share a reason.
- With 100 disputed stoppages an edit shows within a second, even if they all overlap for a year. If they overlap for the 230 years that dates allow, it takes about 7 seconds.
- Undo goes back to the start of the session, and there's no redo.
- There's no rescue file. If a save fails, the screen says "Not saved", and what's still unsaved at exit is printed. A terminal that's gone can't show that print, and a signal stops the program after 5 seconds, even if it's still working out an edit.
- Quitting doesn't check the file again, so it won't tell you if another program has replaced or deleted it since the last save.

## What's proved
These hold for the statement of any voyage.
- A log is refused only if it lacks a milestone, has them in an impossible order, or names a crane that the ship doesn't have.
- The periods cover the stay with no gap or overlap. Each clock shows just what ruling on every minute once would give, and never runs backward or faster than real time.
- Each period counts the share that the party's reading and views give every minute in it. It cites a clause or a stoppage that accounts for that share, and settles a tie as described above.
- The notice takes effect in the first minute that the reading accepts it, and the clock starts when the reading says, whatever stoppages there are. Nothing counts before that. From the same start, more rain never adds time to a clock.
- The allowance runs out at the first minute when the running clock shows all of it. From then on, only an exception that the party says still applies takes any time off.
- A bill is the daily rate for the time over, to the nearest cent. It's zero inside the allowance, and whenever the statement says that the allowance didn't run out.
- The price has a row for each of the four clauses and each stoppage whose views differ, and no other. Each row is just what the owner's bill would fall by, alone and in turn, and the prices in turn add up to the gap. A clause that the parties read alike is priced at zero.
- The rows that hiding leaves keep their order and figures, and still add up to the gap. A row that's worth something alone always stays. One that's worth something only in turn stays just when the others wouldn't add up.
- Adding a stoppage that counts at 100% changes no clock and no bill.
- A spell is "outside the stay" just when it has no minute in the stay. It "overruns the stay" just when it has one, and reaches more than 24 hours beyond either end.

These hold in any session.
- The statement that the screens draw from is never out of date after an edit or an undo.
- A milestone's form never refuses a time with its whole date. Without one, it never logs an earlier date than the entry that it reads from.
- A form that's refused changes nothing, and stays open with what was typed.
- The undo history keeps every version that it's given. Undo brings back the one just before, with the description that was given for that edit.
- Going to the next or the previous dispute never skips a period in which the parties count different shares, and stops at no other.
- When the screen closes, even if the terminal failed, either a last save succeeds or something is printed.
- Only a save changes a file, and `--statement` changes none. A file that can't be read as a voyage is never opened as a new one.

The proofs don't rule out a panic. Ranges are checked as values are typed or read from a file, and an index or a sum that isn't proved safe panics rather than give a wrong figure.

## What's only tested
- **The screens and the printed statement.** On random stays, every printed word and the figures on all four screens are compared with a separate minute-by-minute model. That includes the chart, where periods end, the marks, and the rows that `z` and `--short` show and count. Those stays are short and all in one month, so other dates and the longest stay have only a few examples. Colors aren't tested.
- **The layout.** At 80 by 24, no name, citation or currency pushes a figure off its line on the Clocks or the Statement screen, and keys reach every row of 100 disputed stoppages.
- **A stoppage that counts at 100%** leaves the other rows of the price as they were.
- **Typing.** Tests cover which key does what, how times, lengths and amounts are read, and which entry and date a day or a time alone is read from. They check that an accepted entry changes just what it names and reaches the undo history, and that undo names what it took back.
- **Saving.** A voyage reads back as it was saved, `z` saves nothing, and a save never overwrites someone else's. What's saved or printed at exit is the voyage. These tests include a failing disk, power cuts, signals and two copies on one file.
