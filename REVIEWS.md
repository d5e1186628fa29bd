# Reviews

## 2027-01-09, of a2c187a
**No bug found.** All of this was tried on the built program, in a terminal or with `--print`.

- **Answers.** 3,000 random plans, half of them then changed by random keys (cases, path, subjects, pins, room, undo), some on tiny screens. The shelf list and the signs' wording matched a separate model of NOTES.md every time. So did the number of breaks, compared on 2,250 of them as they were opened.
- **Typing.** Odd lengths (`1,5`, `.5`, `1e2`, `1.005`, the limit and past it). Names that are long, wide, right-to-left or look like the list's own text. Pastes, other keys and clicks under an open form, `s` just before and after `u`, and a sign that's taller than the screen.
- **The list's file.** 17 odd names for the plan. A pipe, a full device, a link to the plan, a broken link and junk in the list's place.
- **The plan's file.** Empty, cut short, doubled, linked, piped in, in a missing folder, and removed or replaced during a run. Two runs at once, and four signals just after a change.
- **Size.** A maze of 100 by 100 m with 10,000 subjects printed in 0.2 s, or in 1.9 s if all are children's books that fit nowhere.

Not tried: files that the user has no permission to read or write.

### For the owner to decide
Each of these follows the ticket, README.md or NOTES.md, but could hurt someone.

1. **`s` replaces a file that was never a shelf list, and keeps no copy.** With branch.json open, notes in branch.txt are lost. So is a plan there that lacks its last byte, or a file that branch.txt links to. The screen only says "The shelf list is in branch.txt." Should it refuse a file that doesn't look like a list?
2. **The list and the signs can replace each other.** For a plan named signs.json, `p` and then `s` each report success, but signs.txt has only the list. `--signs branch.txt` does the same. Should the second be refused?
3. **A private plan's copy isn't private.** Change a branch.json that has mode 600, and branch.json.before-1 has mode 644, as do the list and the signs. Should they take the plan's permissions?
4. **A pin counts as working though its face can't hold its subject.** Set the children's height to 100 cm, and pin children's books to a case whose two shelves are 100 cm apart. They all go on the next case, while the map shows `◆` and nothing warns of it. Should it?
5. **A jump back isn't marked once two faces of another row come between.** Cases face south at 2,1 and 3,1, and north at 2,3 and 3,3. The path runs 3,2 4,2 3,2 2,2 1,2 2,2, with 17 m of books. Row 1's second case fills first and its first case last, and `n` says "The sequence has no breaks." That's the rule in NOTES.md, but a browser of row 1 meets the end before the beginning.

## 2027-01-09, of d6266fa
**One bug found, which took the largest room to show.** This review looked where the last one didn't, on the built program in a terminal.

- **The screen.** On 249 random plans, the map's letters, row numbers and pins, the legend and the Subjects page agreed with the shelf list. All 145 breaks had the marks, wording and distance that a separate model gave.
- **Permissions.** A plan, a list, a spare file or a folder that can't be read or written, from the start or for part of a run. A hard link, a limit on file size, and a folder that's renamed during a run. Each failure was reported, and no plan was lost.
- **The terminal.** Ctrl-Z and then `fg` or closing it, resizing, output that stalls, and keys that are held down or come in a burst, in rooms from 30 by 21 to 100 by 100 m.
- **Keys.** Each control of a subject's form, one form straight after another, and which subject is selected after moves, undo, pinning and the mouse.
- **Plans edited by hand.** Repeated cases and fields, unknown fields, numbers out of range and other encodings. Each was read correctly, or refused with a reason.

### Bug
**While keys are waiting, nothing is saved, and a request to stop can lose a change that was on the screen.**

- **Input.** Open the first plan that test/largest.py writes, plan.json. Press `p` and `l`, and the screen shows the path drawn to 2,1. After 0.4 s, send 90 of `l` and 90 of `h` at once. Two seconds later, send SIGTERM.
- **Right answer.** The steps to 2,1 are in plan.json or plan.json.unsaved-1, or the program says that the plan wasn't saved. NOTES.md says so in rule 7 and in "A change is saved within about half a second", and README.md under "Spare files".
- **What it did,** in both of two tries. It ended 5 s after the signal, with only "stopped: the grace period after a signal ran out". plan.json was as it had been opened, and there was no spare file.
- **By hand.** Press `p`, and hold → and then ← for 99 steps each, at 30 keys a second. The screen falls behind, and saves come up to 14 s apart. SIGTERM or closing the terminal within 4 s of the last key gave the same message in 8 of 12 tries, with at most 61 of the 198 steps saved. In the two of those where I compared the screen, the lost steps hadn't been shown yet. Enter and `q` saved them all, 18 s after the last key.
- **How far it reaches.** That plan's path leaps at every step. In a room of 100 by 99 m with an ordinary path, held keys were saved on time, and it took a burst of 600 keys to lose work. At 60 by 41 m and below, that burst lost nothing.

### For the owner to decide
The five questions above are still open. This is one more.

6. **Books can be missing from the map and the front view.** Put 1 m of books on a row of three usual cases. The row's number takes the place of their only letter, so the map shows `1___________`, and only the colour of the `1` tells it from an empty row. With A at 0.03 m and then B at 1 m, the front view shows only `b`. The legend, the signs and the shelf list are right. Should every subject on a face be visible, or README.md say that short ones may not be?
