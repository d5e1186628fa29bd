# Notes

## Rules that must always hold
1. Subjects stay in the order that I listed them, and no two share the same stretch of shelf.
2. Each case fills from left to right as seen from its front, whichever way I drew the path past it.
3. Every centimetre of each subject is either on a shelf or reported as overflow, and the shelf list's figures add up in the same way. No subject goes past a shelf that could take more of it, or overflows while there's one further on, unless rule 6 keeps it off that shelf.
4. Children's books never go above the height that I chose.
5. Every shelf keeps the room to grow that I asked for.
6. No book of a subject, or of a later one, stands before the place where I told it to start. No earlier subject's book stands on or after a working pin's face.
7. Every leap is marked. Every jump back along a row, by the rule below, is a break, and nothing else is called backwards.
8. The printouts are true to the plan on the screen. Every row has a sign that says what is really on it and where those subjects really continue, and the shelf list says what is really on each shelf.
9. My plan is never lost or overwritten without my being told. However a run ends, short of being killed outright, the plan that I opened and the plan that I made, with every change that I've seen on the screen, are each in a file, or I'm told why not.
10. A spare file never replaces anything that's already there, and is never open to someone whom its plan kept out. The program never removes one, and never leaves half of one.
11. A printout replaces only an empty file, or one that begins as its own kind does.

## Other rules
These are the ones that neither SPEC.md nor README.md gives.

### The room
- A room is at most 100 m each way, and can't shrink past a case or the path. A case has 1 to 12 shelves, 10 to 100 cm wide and 10 to 100 cm apart. A subject is at most 1,000 km.
- A case that's put on the path leaves a gap in the path. A new case copies the last one that was placed or changed.
- All that's drawn in one go is one step of undo. Undo doesn't outlast the run.

### Shelving
- A face takes its turn when the path first passes it on the left hand. One that's only ever passed on the right takes its turn when it's first passed.
- Faces that look onto one square take their turns clockwise from behind the walker. Those before the way out are on the left hand, which at a dead end is all of them. A step by itself counts as heading east.
- Room to grow is one share of every shelf, left empty at its right end, and isn't set for each subject. It's rounded up to a whole centimetre on each shelf, starts at 20% and is at most 90%.
- The bottom shelf is 10 cm above the floor. The children's height is measured to the top of a shelf's opening, and starts at 130 cm.
- High shelves that children's books pass over stay empty, even if a later subject overflows. If children's books overflow, the next subject still carries on from the last book that was shelved, or from a start or a pin that's further on.

### Starts and pins
- A subject goes straight on unless it's given another start, in the form or in the plan's file. It then starts right after the one before it, on the same shelf.
- A start looks along the path from where pouring has got to, never back, and only the books of earlier subjects count.
- A subject with no books still skips the shelves before its start or its pin, and its pin can still be too high.
- What's unused before a pin is all the empty shelf, besides room to grow, back to the previous working pin or the path's start.
- A pin that goes with its side of a case is cleared in the same step of undo, and the screen says whose it was. Editing or reordering a subject keeps its start and its pin.
- Pinning begins wherever the floor's cursor was, with the first face in the front view chosen. Moving the cursor chooses the first again.
- The Subjects page shows nothing for "straight on", and shows a pin in place of its subject's start. Selecting a subject whose pin is ignored says why, and which start it uses.
- Pins that are ignored and pins that are too high have a line of warning each. The printouts list them together, in the subjects' order, and say whether an ignored one is off the path or else out of order.

### Rows, breaks and signs
- A double-sided run of cases is two rows. Cases with a gap between them are separate rows, and passing them from right to left is no break.
- Rows are numbered in the order that the path reaches them, so the numbers can change with the path. The map leaves out the numbers of rows that are off the path, and those above 99.
- If any of the front view's labels doesn't fit in full, they're all shortened. One that still doesn't fit is cut short, which in 80 columns takes four faces and a row number above 9,999.
- A leap is a walk around the cases that's longer than the chosen distance, between the fronts of two consecutive faces that hold books. That distance starts at 4 m. Having no way to walk between them counts as a leap.
- For each face that holds books, look at the two faces that were filled just before it, and take the later of those that are in its own row. If that one is anywhere to its right, the row runs backwards at this face. If the walk there is a leap too, only the leap is marked. If a leap starts there, its `!` hides the `?` on the map, and `n` still visits both.
- Each row has one sign, for its left end, even if it has no books. It counts cases from that end.
- "From row" and "continues in row" name the rows of the subject's books just before and just after. A subject that leaves a row and comes back has a line for each part, in shelf order.

### Saving
- A file that isn't a valid plan, such as one with a pin on a face that doesn't exist, is refused.
- A change is saved within about half a second. A key that takes longer than that is finished first, and its change is saved before it's shown.
- `q` and Ctrl-C wait their turn behind other keys. A signal that comes once the screen has closed is ignored, so that the last save can finish.
- A save fails, and leaves the file alone, if something else has changed it since it was opened, even another run. It also fails if another run's save keeps it waiting for a quarter of a second.
- A failed save is shown until the file holds the plan. If the last one fails, the exit code is 1, unless a signal stopped the run, which then ends by that signal.
- A run that has changed the plan looks at the file again as it ends. If the file has gone it's written again, with the permissions of a spare file except that its owner may write it. A run that changes nothing says nothing if something else replaces or removes its file.

### Spare files
- A run makes no FILE.before-N if there was no file or it has nothing to save. Otherwise it makes one even if something else has since changed or removed the plan's file. It names the copy on standard error, and says if something else has changed or removed that. A spare file's number counts from 1, and it goes beside the name that was given, even if that's a link.
- Only the plan's own file limits a spare file's permissions, and not the folders that it's in. So a read-only plan's is read-only, and if the plan had no file, nothing is taken away. A spare file takes the plan's group where that matters, and its owner if root runs the program. If it can't have that group, its group and others only get what the plan gave to both. It's for its owner alone if its access list (as setfacl makes) would differ from the plan's, or its folder can't be listed. On a disk that would leave it more open than the plan, it isn't written.

### Printouts
- A printout is never written where this plan is to be saved, even before it has a file, so a plan that's named branch.txt gets no list. A file that holds a valid plan is refused as "another plan", and any other that rule 11 protects as "something else".
- A printout's first line needs no line break after it, and may end in one carriage return. Its numbers count from 1, with no leading zeros, and needn't fit this plan. Nothing may come before it, not even a blank line or a byte-order mark.
- A link is judged by the file that it leads to. A device, such as a printer, is written to without being read.
- The shelf list goes beside the plan's name as it was given, even if that's a link. A dot that begins the name counts as any other, so the list for .branch is .txt.
- If the signs and the shelf list have the same file, as they do for signs.json, it keeps whichever was written first, unless that begins "Shelved: 0 m".
- Writing the shelf list isn't a change to the plan, or a step of undo.
