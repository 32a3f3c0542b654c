# The Port Time Clock
A bulk ship's hirer, the charterer, is allowed a set time for loading, and pays the owner a daily charge, demurrage, beyond it. Enter the port's log and each party's reading of the contract. Two clocks then step through the stay, citing the clause that counts or excuses each period, and a statement puts a price on the disagreement.

    stet build                        # writes tmp/main
    tmp/main                          # opens a worked example, which isn't saved
    tmp/main voyage.json              # opens or creates a voyage, and saves each change
    tmp/main voyage.json --statement  # prints its statement and time sheet

This is the example, on a terminal of 80 by 24:

```
 1 Log  2 Terms  3 Clocks  4 Statement      MV Alder Bay      Gap USD 33,338.54
 Tue 30 Mar 17:00-19:00 rain, 2 cranes down            Gap so far USD 32,760.42
╭ Owner ───────────────────────────────╮╭ Charterer ───────────────────────────╮
│ 5d 3h of 3d allowed                  ││ 3d 8h 30m of 3d allowed              │
│ ██████████████████┃████████████░░░░░ ││ ██████████████████┃██░░░░░░░░░░░░░░░ │
│ Owed so far: USD 39,312.50           ││ Owed so far: USD 6,552.08            │
│ Counts: Demurrage cl. 11             ││ Counts 50%: Cranes cl. 9             │
│ Rain: not excused on demurrage       ││ Rain: not excused on demurrage       │
│ Cranes: not excused on demurrage     ││ Cranes: still applies on demurrage   │
│                                      ││                                      │
╰──────────────────────────────────────╯╰──────────────────────────────────────╯
             ▏Wed 24 ▏Thu 25  ▏Fri 26  ▏Sat 27  ▏Sun 28  ▏Mon 29  ▏Tue 30
 In port   ~~~~~~//~------/----HHHHHHH//---ccc-----www-------///----cccc///----
 Owner       █████████████·████·········███▄▄▄██···███▓▓▓▓▓▓▓▓▓▓▓▓▓▓▓▓▓▓▓▓▓▓▓▓▓
 Charterer        ·███████·████·········███▄▄▄██·········████···████▄▄▄▄▄▄▓▓▓▓▓
 Disputed    ≠≠≠≠≠≠                                ≠≠≠≠≠≠    ≠≠≠    ≠≠≠≠▲≠
Period                 Owner counts            Charterer counts        Disputed
Tue 30 Mar 14:00-17:00 100% Demurrage cl. 11    50% Cranes cl. 9        +1h 30m
Tue 30 Mar 17:00-19:00 100% Demurrage cl. 11    50% Cranes cl. 9            +1h
Tue 30 Mar 19:00-22:00 100% Demurrage cl. 11    75% Cranes cl. 9           +45m
Tue 30 Mar 22:00-24:00 100% Demurrage cl. 11   100% Demurrage cl. 11
Wed 31 Mar 00:00-01:00 100% Demurrage cl. 11   100% Demurrage cl. 11
Wed 31 Mar 01:00-11:20 100% Demurrage cl. 11   100% Demurrage cl. 11           ┃
space play  n next dispute  p previous  u undo  ? help  q quit
```

| Screen | What it's for | Keys |
|-|-|-|
| `1` Log | The notice, the berthing, the loading, and what interrupted it | `r` rain, `h` holiday, `c` broken crane, `w` day off worked, Enter edit, `d` delete |
| `2` Terms | The agreed terms, and the two readings side by side | ← → choose the party, Enter change |
| `3` Clocks | Both clocks, a period at a time | Arrows step, Space play, `n` `p` next and previous dispute |
| `4` Statement | Both bills, and what each disputed clause is worth | |

`u` undoes, `?` explains the chart, and `q` quits. Type a time as `2027-03-04 08:30`, and after the first, as `4 08:30` or `0830`.

## How time is counted
- **Notice.** A reading says whether the notice of readiness is good before the ship berths, or outside office hours on a working day. The clock starts after a set wait, or when loading begins if the reading says so and that's sooner.
- **Holidays, rain and cranes.** For each, a reading says what share of the time still counts, whether it applies before loading begins, and whether it still applies on demurrage. Weekend days can be holidays, and time worked on one can count. A broken crane loses its own share of the time, or all of it.
- **Overlaps.** A minute is excused once, by the exception that excuses most.
- **The price.** Each clause is priced by how far the owner's bill would fall if the owner conceded it: alone, and in turn after the clauses above it. The second column adds up to the gap between the bills.

## What's proved
For any complete log and any two readings:
- The periods cover the stay with no gap or overlap. Each clock shows just what ruling on every minute once would give, and never runs backward or faster than real time.
- Each period counts the share that the reading gives every minute in it, and cites a clause that accounts for that share.
- Once the allowance has run out, only an exception marked as still applying takes any time off. With none marked, every later minute counts in full.
- A clock starts at the minute that the notice terms give. From the same start, more rain never adds time to it.
- A bill is the daily rate for the time over, to the nearest cent, and is zero inside the allowance.
- The clauses' prices in turn add up to the gap, and are all zero if the readings are the same.
- The statement that the screens draw from is never out of date after an edit or an undo.

## What's only tested
Which dates are weekends, each clause's own price, and which clause is cited in a tie are compared with a separate minute-by-minute model, as are the periods and bills. Reading what's typed, refusing an incomplete log, the screens, the printed statement and undo are tested. So is saving, with a failing disk, power cuts and two copies on one file. Ranges are checked as values are typed or read from a file.
