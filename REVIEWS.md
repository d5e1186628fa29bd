# Reviews

## 2027-01-09, of a2c187a
**No bug found.** All of this was tried on the built program, in a terminal or with `--print`.

- **Answers.** 3,000 random plans, half of them then changed by random keys (cases, path, subjects, pins, room, undo), some on tiny screens. The shelf list and the signs' wording matched a separate model of NOTES.md every time. So did the number of breaks, compared on 2,250 of them as they were opened.
- **Typing.** Odd lengths (`1,5`, `.5`, `1e2`, `1.005`, the limit and past it). Names that are long, wide, right-to-left or look like the list's own text. Pastes, other keys and clicks under an open form, `s` just before and after `u`, and a sign that's taller than the screen.
- **The list's file.** 17 odd names for the plan. A pipe, a full device, a link to the plan, a broken link and junk in the list's place.
- **The plan's file.** Empty, cut short, doubled, linked, piped in, in a missing folder, and removed or replaced during a run. Two runs at once, and four signals just after a change.
- **Size.** A maze of 100 by 100 m with 10,000 subjects printed in 0.2 s, or in 1.9 s if all are children's books that fit nowhere.

Not tried: files that the user has no permission to read or write.

### For the owner to decide
Each of these follows the ticket, README.md or NOTES.md, but could hurt someone.

1. **`s` replaces a file that was never a shelf list, and keeps no copy.** With branch.json open, notes in branch.txt are lost. So is a plan there that lacks its last byte, or a file that branch.txt links to. The screen only says "The shelf list is in branch.txt." Should it refuse a file that doesn't look like a list?
2. **The list and the signs can replace each other.** For a plan named signs.json, `p` and then `s` each report success, but signs.txt has only the list. `--signs branch.txt` does the same. Should the second be refused?
3. **A private plan's copy isn't private.** Change a branch.json that has mode 600, and branch.json.before-1 has mode 644, as do the list and the signs. Should they take the plan's permissions?
4. **A pin counts as working though its face can't hold its subject.** Set the children's height to 100 cm, and pin children's books to a case whose two shelves are 100 cm apart. They all go on the next case, while the map shows `◆` and nothing warns of it. Should it?
5. **A jump back isn't marked once two faces of another row come between.** Cases face south at 2,1 and 3,1, and north at 2,3 and 3,3. The path runs 3,2 4,2 3,2 2,2 1,2 2,2, with 17 m of books. Row 1's second case fills first and its first case last, and `n` says "The sequence has no breaks." That's the rule in NOTES.md, but a browser of row 1 meets the end before the beginning.
