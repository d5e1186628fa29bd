# Notes

## Open questions
None.

## Rules that must always hold
1. Subjects stay in the order that I listed them, and no two share the same stretch of shelf.
2. Each case fills from left to right as seen from its front, whichever way I drew the path past it.
3. Every centimetre of the collection is either on a shelf or reported as overflow. No subject goes past a shelf that could take more of it, or overflows while there's one further on, unless rule 10 keeps it off that shelf.
4. Children's books never go above the height that I chose.
5. Every shelf keeps the room to grow that I asked for.
6. Every leap is marked, and every row has a sign that says what is really on it, and where those subjects really continue.
7. My plan is never lost or overwritten without my being told. However a run ends, short of being killed outright, the plan that I opened and the plan that I made are each in a file, or I'm told why not.
8. Every jump back along a row, by the rule below, is a break, and nothing else is called backwards.
9. Writing a spare file never replaces anything that's already there. The program never removes one, and never leaves half of one.
10. No book of a subject, or of a later one, stands before the place where I told it to start. No earlier subject's book stands on or after a working pin's face.
11. A plan with no starts or pins gives the same answers as it did before there were any.
12. The shelf list says what is really on each shelf, in the plan as it is on the screen.
13. Each subject's centimetres in the shelf list, with its overflow, add up to its length.
14. A change that I've seen on the screen survives a request to stop, or I'm told why not.
15. A printout replaces only an empty file, or one that begins as its own kind does.
16. A spare file is never open to someone whom its plan kept out.

## Other rules
- A face fills from its top shelf down, and is finished before the next one starts. A subject that goes straight on starts right after the one before it, on the same shelf. That's the default, in older plans too.
- "New shelf" goes on to the first empty shelf, "new case" to the top of the first empty face, and "new row" to the top of the first face whose whole row is empty. Each looks along the path from where pouring has got to, never back, and only the books of earlier subjects count.
- Shelves that a start or a pin skips stay empty, even if its subject has no books. If there's no place for a start before the next working pin or the path's end, that subject and those after it overflow, up to that pin's subject.
- Pins are taken in the subjects' order. One works if its face is on the path, and takes its turn after the face of every earlier working pin. Otherwise it's ignored but kept, and its subject uses its start.
- A subject with a working pin starts at the top of that face, whatever its start. What doesn't fit before that face overflows, even if later shelves are free.
- What's unused before a pin is all the empty shelf, besides room to grow, back to the previous working pin or the path's start.
- A pin moves and turns with its case. Removing the case, or that side of it, clears the pin in the same step of undo, and says whose it was. Editing or reordering a subject keeps its start and its pin.
- The Subjects page shows nothing for "straight on", and shows a pin in place of its subject's start. Selecting a subject whose pin is ignored says why, and which start it uses.
- Pinning begins wherever the floor's cursor was, with the first face in the front view chosen. Moving the cursor chooses the first again.
- A working pin is too high if its subject is children's books and no shelf of its face is low enough, even if the subject has no books. It still works. An ignored pin is never called too high.
- While any pin is ignored or too high, the Floor and Subjects pages warn of it, with a line for each of the two. Both printouts then end with a line for each such pin, in the subjects' order. An ignored one's says that it's off the path, or else out of order.
- A face takes its turn when the path first passes it on the left hand. One that's only ever passed on the right takes its turn when it's first passed.
- Faces that look onto one square take their turns clockwise from behind the walker. Those before the way out are on the left hand, which at a dead end is all of them. A step by itself counts as heading east.
- Room to grow is one share of every shelf, left empty at its right end, and isn't set for each subject. It's rounded up to a whole centimetre on each shelf, and starts at 20%.
- The bottom shelf is 10 cm above the floor. The children's height is measured to the top of a shelf's opening, and starts at 130 cm.
- High shelves that children's books pass over stay empty, even if a later subject overflows. If children's books overflow, the next subject still carries on from the last book that was shelved, or from a start or a pin that's further on.
- A leap is a walk around the cases that's longer than the chosen distance, between the fronts of two consecutive faces that hold books. That distance starts at 4 m. Having no way to walk between them counts as a leap.
- A double-sided run of cases is two rows, each with its own sign.
- Cases with a gap between them are separate rows, and passing them from right to left is no break.
- For each face that holds books, look at the two faces that were filled just before it, and take the later of those that are in its own row. If that one is anywhere to its right, the row runs backwards at this face. If the walk there is a leap too, only the leap is marked. If a leap starts there, its `!` hides the `?` on the map, and `n` still visits both.
- Rows are numbered in the order that the path reaches them, so the numbers can change with the path. The map leaves out the numbers of rows that are off the path, and those above 99.
- If any of the front view's labels doesn't fit in full, they're all shortened to the row's number and the direction's capital initial, as in "3N". One that still doesn't fit is cut short, which in 80 columns takes four faces and a row number above 9,999.
- Each row has one sign, for its left end, even if it has no books. It counts cases from that end.
- "From row" and "continues in row" name the rows of the subject's books just before and just after. A subject that leaves a row and comes back has a line for each part, in shelf order.
- A case that's put on the path leaves a gap in the path. A new case copies the last one that was placed or changed.
- The room can't shrink past a case or the path.
- A room is at most 100 m each way. A case has 1 to 12 shelves, 10 to 100 cm wide and 10 to 100 cm apart. Room to grow is at most 90%, and a subject at most 1,000 km.
- All that's drawn in one go is one step of undo. Undo doesn't outlast the run.
- A change is saved within about half a second, even while keys are waiting. A key that takes longer than that is finished first, and its change is saved before it's shown.
- A signal or a closed terminal drops the keys that are waiting, and leaves 5 s to finish the one in hand and save. `q` and Ctrl-C wait their turn.
- A file that isn't a valid plan, such as one with a pin on a face that doesn't exist, is refused, and one that something else has changed since it was opened isn't overwritten.
- A save fails if another run's save keeps it waiting for a quarter of a second.
- A run that changes nothing makes no copy, and says nothing if something else replaces or removes its file.
- A run that has changed the plan looks at the file again as it ends. If the file has gone it's written again, with the permissions of a spare file except that its owner may write it. If something else has changed it, even another run, that's a failed save.
- Before a run first saves over the file that it opened, it keeps the exact contents that it opened as FILE.before-N. It does so even if something else has since changed or removed the file. It makes one such copy at most, and none if there was no file or it has nothing to save.
- If that copy can't be written, that's a failed save, and the plan's file is left alone. A run that made a copy names it on standard error as it ends, and says if something else has changed or removed it.
- A failed save is shown until the file holds the plan. If the last one fails, the plan is written beside its file, as FILE.unsaved-N, and the error names it. Only if that fails too is the plan printed as JSON. Either way the exit code is 1, unless a signal stopped the run, which then ends by that signal.
- A signal that comes once the screen has closed is ignored, so that the last save can finish.
- A spare file takes the lowest number from 1 whose name is free, and opens as an ordinary plan. It goes beside the name that was given, even if that's a link.
- A spare file has the permissions of any new file, less any that the plan's file lacked when it was opened, so a read-only plan's is read-only. Only the file counts, and not the folders that it's in. If the plan had no file, nothing is taken away.
- A spare file takes the plan's group where that matters, and its owner if root runs the program. If it can't have that group, its group and others only get what the plan gave to both.
- A spare file is for its owner alone if its access list (as setfacl makes) would differ from the plan's, or its folder can't be listed. On a disk that would leave it more open than the plan, it isn't written.
- A printout is never written where this plan is to be saved (rule 7). So a plan that's named branch.txt gets no list, and the screen says why. A file that holds a valid plan is refused as "another plan", and any other that rule 15 protects as "something else".
- A printout's first line needs no line break after it, and may end in one carriage return. Its numbers count from 1, with no leading zeros, and needn't fit this plan. Nothing may come before it, not even a blank line or a byte-order mark.
- A link is judged by the file that it leads to. A device, such as a printer, is written to without being read.
- The shelf list goes beside the plan's name as it was given, even if that's a link. A dot that begins the name counts as any other, so the list for .branch is .txt.
- If the signs and the shelf list have the same file, as they do for signs.json, it keeps whichever was written first, unless that begins "Shelved: 0 m".
- Writing the shelf list isn't a change to the plan, or a step of undo.
