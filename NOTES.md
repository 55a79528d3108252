# Notes

## Open questions about the spec
- **Should the opening notice name the newest rescue file?** It names the highest-numbered one. A rescue takes the lowest free number, so that isn't always the newest: with 1 and 3 in the folder, the latest work goes to 2, and the notice still says to use 3. The alternative is to number a rescue after the highest.

## Rules that must always hold
1. A count is flagged exactly when the foot that bears the weight is asked to step, point or touch. On any other count, that foot stays put or hops.
2. Mirroring twice restores the original exactly.
3. The other side is the same step in a mirror: the other foot, the opposite turns and the same flagged counts.
4. Two phrases join only if the first ends on the foot that the second requires, and the dancer doesn't slide or turn at the join.
5. A printed chart shows each of its footprints with its count, and writes out every count underneath, flags included.
6. The teacher's work is never silently lost or overwritten. A crash costs at most the last quarter of a second, except on a slow disk or a frozen terminal, where the save waits for them.
7. While the folder can be written, quitting or closing the window leaves the teacher's latest work in a file there.
8. A rescue never overwrites or removes a file that this run didn't write, or that something else has changed since.
9. An edit to a count changes only what its key names.
10. On a floor plan, every part's number prints in type of at least 3 mm, clear of the others, and shows where that part begins.

## Other rules
- A step, point or touch with the standing foot is flagged even if it lands on the same square, since the foot has to leave the floor to make it.
- A hop with the free foot is a spring onto that foot. It transfers the weight, and isn't flagged.
- Turning on the standing foot doesn't count as moving it. A turn during the other foot's point or touch is a swivel, and isn't flagged.
- A phrase requires the foot that bears the weight before count 1, which the teacher chooses. So a phrase that leads with the right foot requires the left.
- Only one foot bears the weight, and a count has one footprint, or is held. There are no half counts, so an "and" takes a count of its own.
- Turns are in quarters, so the dancer never faces a corner, and a phrase that follows a turn still lands exactly on the grid.
- Every phrase begins with the feet one square to each side of the center line, facing the front. The mirror is that line.
- A flagged count is still followed as it's written: the foot goes to its square, and the weight stays on it. It doesn't stop a phrase from being chained or printed.
- The two feet may share a square.
- Enter on a held count makes it a step of the foot that's free at that count, at the cursor.
- One count can turn up to a full turn. The floor ends 9,999 squares from the center.
- At a join, the next phrase's grid is laid under the standing foot and turned the way that the dancer faces. The free foot stays where it was, so its first distance may differ from the one on the phrase's own chart.
- A dance's counts run on from part to part.
- A phrase can't be deleted while a dance uses it. Deleting the only phrase or dance leaves an empty one.
- A name that would crowd out the words after it is shortened on the screen, with an ellipsis. A message shows at most 50 columns of it. Printed pages have it in full.
- A blank name keeps the old one, and two phrases or dances may have the same name.
- Undo goes back to when the program was started. Undo and redo open the page where the edit was made.
- A phrase with no counts isn't printed, and nor is a dance with no parts or only such phrases. Each print replaces charts.html.
- A floor plan is split in half, as often as it takes, if its ringed numbers don't all fit, or if two parts begin on different squares less than 2 mm apart on paper.
- On a printed chart, footprints that share a square shrink to fit side by side, in the order of their counts. A foot whose first movement is in place gets no outline of its start.
- On the screen, a shared square shows one footprint, with a + if the counts don't all fit under it.
- A folder can be open in only one copy of the program. A steps.json that's damaged, or that something else changes while it's open, is never overwritten. Such a change, or a removal, is found at the next save, even the last one when there's been no edit since.
- A rescue file that's changed or removed while it's in use is treated like steps.json, and so is one whose last save fails: the book goes to the lowest number that's then free. The program never removes a rescue file, or makes the folder again if that's gone.
- The notice of rescued work lasts until the next action. If steps.json is damaged, the refusal names the rescue file instead.
- Closing the window keeps every edit that the screen has shown. A key that's still unread, as in the instant of a save, is dropped.
- Ctrl-Z and printing both save first.
- A save that fails is shown in the top row and tried again. If it still fails at the end, and so does the rescue, the book is printed on the terminal, in steps.json's format.
- After a rescue or a printed book, the exit code is 1, unless a signal stopped the program.
