# Reviews

## 2027-01-07, at c1668a3
One small bug, in what the Log shows. No figure was found wrong for the log as it was entered.

### Bug: the Log hides a stoppage's views until the log is complete
- **Input.** Open a new file at 80 by 24, and enter the log in order of time. The notice is `2027-03-01 08:00`, the berthing `12:00`, and loading began `14:00`. Leave "Loading ended" empty, as it is while the ship still loads. Press `s`, and enter Strike from `2 08:00` to `12:00`, with `cl. 12`, at 100% for the owner and 0% for the charterer. The cursor is now on Strike.
- **Right answer.** Both views are shown below the list. README.md says that the Log "marks a stoppage with ≠ if the views differ, and shows both when the cursor is on it", as the ticket for stoppages did. Neither makes an exception for an unfinished log.
- **What it did.** The row has its ≠, but below the list there's only "The log needs a time for “Loading ended”." Neither view is on the screen, nor the clause, nor how long it lasts. They appear once loading has an end. The views are missing too while the milestones are out of order. Enter still shows them in the form, and they're saved.

### For the owner to decide
These follow NOTES.md or README.md, or need a voyage that nobody has, so they aren't counted as bugs.
1. **A spell's short From can go back a month, and excuse most of the stay.** Take 24,000 a day, three days allowed, the notice on 1 March at 08:00 and loading ended on 25 March at 08:00. With the cursor on the notice, where the Log opens, enter rain from `20 08:00` to `2027-03-20 10:00`. It's logged from 20 February, and both bills are 46,000.00 where 504,000.00 was meant. It isn't wholly outside the stay, so only its date and "Lasts 28d 2h" on the Log give it away. Should a spell that begins well before the stay be pointed out too?
2. **Only the Log says that a spell is outside the stay.** A disputed Strike dated 2 February, for a stay in March, is worth 0.00. So `z` and `--short` now hide it among the rows that really are worth nothing, and STOPPAGES lists it with no mark. Rain with such a date isn't in the printed statement at all. Should the statement warn of them?
3. **`z` keeps some rows whose price alone is 0.00.** This is the open question in NOTES.md, and its example behaves as written there. It came up in 271 of 1,500 random voyages.
4. **A signal during a very slow edit loses that edit.** With 100 disputed stoppages that overlap for 230 years, an edit takes 8 seconds. After SIGTERM or a closed terminal one second into it, the program ended with the edit neither saved nor printed. The edit before it was in the file.

Closing the terminal while the screen says "Not saved" loses that work too, which the owner has already accepted.

### What was tried
All of it was on the built program.
- **Figures.** 1,500 random voyages were compared with a new minute-by-minute model: both bills, the notice, the start, the allowance's end, and every row of the price, with and without `--short`. They had ties, unsorted logs, 1 to 10 cranes, leap days, a year's end, and dates in 1970 and 2199. All matched.
- **Typing.** About 55 odd rates, lengths, office hours and times, `24:00`, a spell overnight, refused forms, a paste, wide and joined characters, and screens down to 1 by 1. There was no panic in 25 sessions of 400 random keys, clicks and resizes.
- **Files.** Empty, cut short, doubled, with a repeated or unknown field, with control characters, through a pipe, through links, in a missing folder, and replaced or moved while in use. Also two copies saving at once, undo after a refused save, and a signal just after an edit. File permissions weren't tried, since the review ran as root.
- **Size.** An edit showed within a second with 100 stoppages that overlap for a year, with 3,000 short ones, and with 10,000 showers.

## 2027-01-07, at cdaa04f
A second review of the same code, so the bug and the questions above still stand. One more small bug, in the forms. No figure was found wrong for the log as it was saved.

### Bug: Ctrl-U doesn't clear a line unless the cursor is at its end
- **Input.** Start a new voyage at 24,000 a day, with the notice at `2027-03-01 08:00`, the berthing at `12:00`, loading from `14:00`, and loading ended at `2027-03-06 08:00`. Press `s`, and enter Strike from `2 08:00` to `2000`. On "Owner counts", which holds `0%`, press Home and then Ctrl-U, type `5`, and accept the form.
- **Right answer.** The share is 5%, the owner's bill is 36,600.00, and Strike is worth 600.00. README.md says that "Ctrl-U clears a line", and every form says "ctrl-u clear".
- **What it did.** The `0%` stayed, so the line read `50%`, and that was taken and saved. The owner's bill was 42,000.00, and Strike was worth 6,000.00. The rate's form keeps its text in the same way. The text that's left is in plain view, and with the cursor at the end, where it starts, the line is cleared.

### For the owner to decide
Neither breaks a written rule, so they aren't counted as bugs.
1. **A stray `u` can't be taken back.** Enter a stoppage, go to the Statement screen, and press `u`. The stoppage is gone from the file at once, and the screen says "Undone." without saying what. There's no redo, so it has to be typed again. Should `u` name what it undid, or have a way back?
2. **A very long remark hides the Log's list.** Give a stoppage a remark of about 1,240 characters, as if pasted from a letter of protest. At 80 by 24, with the cursor on it, the remark takes all the room, and no row is shown, not even its own From and To. The list comes back when the cursor moves on. Should the remark be cut short?

### What was tried
All of it was on the built program, and aimed at what the first review left out.
- **Editing.** 200 random sessions of 60 steps were typed into a terminal, half of them in bursts, and each saved file was compared with a model. They added, moved, deleted and undid every kind of entry, and changed every point of both readings. They used short dates, `24:00`, pastes, Tab and the arrows, across the ends of February, April and a year. All matched.
- **The time sheet and the Clocks screen.** For 600 random voyages, about half across such month ends, all 10,335 periods were compared with a minute-by-minute model: what was happening, the clause cited, the share, the clock and the time disputed. For 40 of them, so were both clocks, both sums owed and the gap at every step on screen. All matched.
- **Screens.** The help and a refused stoppage at 80 by 24, long names, the cursor in a long log, keys and clicks under an open dialog, a paste with no form open, Ctrl-Z and Ctrl-C.
- **Files.** Odd numbers and dates edited in by hand, a byte-order mark, other encodings, the longest file name, a folder, `-`, a limit on file size, a full output, and no terminal. A save keeps the file's mode. It replaces the file, so a hard link keeps the old voyage. Being denied a write is still untried, since this review ran as root too.
- **Speed.** A held arrow key didn't lag on any screen, with 3,000 disputed stoppages, or with 100 and an end of loading mistyped as 2199.
