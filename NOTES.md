# Notes

## Open questions about the spec
None.

## Rules that must always hold
1. A row is flagged exactly when the foot that bears the weight is asked to step, point or touch. On any other row, that foot stays put or hops.
2. The other side is the same step in a mirror: the other foot and the opposite turns, with the same flags, calls, length and timing warnings. Mirroring twice restores the original exactly.
3. Two phrases join only if the first ends on the foot that the second requires, and the dancer doesn't slide or turn at the join.
4. A printed chart shows each of its footprints with its call, and writes out every row underneath, warnings included. Screen and paper agree on the calls, lengths and timing warnings.
5. Every number or call on a chart or a floor plan prints in type of at least 3 mm, clear of the others, and shows its footprint, or where its part begins. README.md gives the limit.
6. The teacher's work is never silently lost or overwritten, within the limits that README.md gives.
   - A crash costs at most the last quarter of a second.
   - While the folder can be written, quitting or closing the window leaves her latest work in a file there, and the next start names any rescue.
   - After the window closes, or a signal asks it to stop, the program gives the save at least a minute, and ends as soon as the work is saved. There are two exceptions. On a frozen terminal it uses all of its time to stop, even if the work is saved. A SIGINT that follows another signal, while the screen is still open, ends it without waiting.
   - A rescue never overwrites or removes a file that this run didn't write, or that something else has changed since.
7. An edit to a row changes only what its key names.
8. Timing never changes a footprint, the weight, the facing, a weight flag or whether two phrases join, and "too quick" never hides a weight flag.
9. A part is warned of as off the bar exactly when its count 1 isn't a whole number of bars after the dance's first.
10. A repeat adds the same phrases, in the same order, each on the other foot. It changes no earlier part, no phrase and no other dance, and one `u` takes it all back.
11. Keys that only move about never change the book, even if their pieces come up to half a second apart, and a key with Alt does nothing. README.md gives the limits.
12. No phrase or dance is deleted without a `y` to a question that names it.
13. Following the program's advice never loses work, or changes the wrong part.

## Other rules
- A step, point or touch with the standing foot is flagged even if it lands on the same square, since the foot has to leave the floor to make it.
- A hop with the free foot is a spring onto that foot. It transfers the weight, and isn't flagged.
- Turning on the standing foot doesn't count as moving it. A turn during the other foot's point or touch is a swivel, and isn't flagged.
- A phrase requires the foot that bears the weight before its first row, which the teacher chooses. So a phrase that leads with the right foot requires the left.
- Only one foot bears the weight, and a row has one footprint, or is held. A hold can be quick too.
- Turns are in quarters, so the dancer never faces a corner, and a phrase that follows a turn still lands exactly on the grid.
- Every phrase begins with the feet one square to each side of the center line, facing the front. The mirror is that line.
- A flagged count is still followed as it's written: the foot goes to its square, and the weight stays on it. It doesn't stop a phrase from being chained or printed.
- The two feet may share a square.
- Enter on a held count makes it a step of the foot that's free at that count, at the cursor.
- One count can turn up to a full turn. The floor ends 9,999 squares from the center.
- At a join, the next phrase's grid is laid under the standing foot and turned the way that the dancer faces. The free foot stays where it was, so its first distance may differ from the one on the phrase's own chart.
- `R` is refused if the dance ends on the foot that it starts on, since the repeat would start on the other. The notice names the feet.
- `R` is refused if the dance has a bad join, and the notice names the part to mend first.
- In a dance with no tune, the rows are numbered on from part to part, and none is too quick.
- Quick rows that open a phrase follow the count before its first whole row, even while it has none. In a dance, they share their room across any parts that have no whole row.
- Parts after a bad join count toward a dance's tune, so one of them can make it "Mixed tunes", though it isn't drawn. They get no bar and no timing warning until the join is mended.
- A dance's length is measured from its lead-in, as a phrase's is. So "8 bars" that open with a lead-in end one count before bar 8 does.
- A dance's difference from 8, 16, 24… bars is always given in counts.
- `P` counts a row that's both flagged and too quick as two warnings. A part that's off the bar is one, though each of its charts says so.
- A count that has more than seven quick rows doesn't end a chart early. A chart never has rows of two parts, even quick ones that share a count.
- A phrase can't be deleted while a dance uses it. Deleting the only phrase or dance leaves an empty one.
- At `D`'s question, a key with Alt or a paste closes it like any other key. Ctrl-C and Ctrl-Z close it, and still quit or suspend.
- Undo and redo don't ask, even to take back a new phrase or dance, or to repeat a deletion.
- A name that would crowd out the words after it is shortened on the screen, with an ellipsis. A message shows at most 50 columns of it. Printed pages have it in full.
- A blank name keeps the old one, and two phrases or dances may have the same name.
- Undo goes back to when the program was started. Undo and redo open the page where the edit was made.
- A phrase with no counts isn't printed, and nor is a dance with no parts or only such phrases, even if its tunes are mixed. Each print replaces charts.html.
- A floor plan is split in half, as often as it takes, if its ringed numbers don't all fit, or if two parts begin on different squares less than 2 mm apart on paper.
- On a printed chart, footprints that share a square shrink to fit side by side, in the order of their counts. A foot whose first movement is in place gets no outline of its start.
- A tune takes two rows from the floor on the screen, and so does "Mixed tunes".
- On the screen, a shared square shows one footprint, with a + if the numbers don't all fit under it. With a tune it's …, since 2+ is a call.
- A folder can be open in only one copy of the program. A steps.json that's damaged, or that something else changes while it's open, is never overwritten, within README.md's limits. Such a change, or a removal, is found at the next save, even the last one when there's been no edit since.
- A rescue file that's changed or removed while it's in use is treated like steps.json, and so is one whose last save fails: the book goes to a new one, numbered after the highest that's then in the folder. The program never removes a rescue file, or makes the folder again if that's gone.
- If the folder may no longer be listed, or its highest rescue number is too large to add one to, a rescue takes the lowest free number, so that rule 6 holds.
- The notice of rescued work lasts until the next action.
- Closing the window keeps every edit that the screen has shown. A key that's still unread, as in the instant of a save, is dropped.
- Ctrl-C and SIGINT are ignored during the last save.
- Ctrl-Z and printing both save first.
- A save that fails is shown in the top row and tried again. If it still fails at the end, and so does the rescue, the book is printed on the terminal, in steps.json's format.
- After a rescue or a printed book, the exit code is 1, unless a signal stopped the program.
