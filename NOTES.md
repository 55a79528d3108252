# Notes

## Open questions about the spec
None.

## Rules that must always hold
1. A row is flagged exactly when the foot that bears the weight is asked to step, point or touch. On any other row, that foot stays put or hops.
2. The other side is the same step in a mirror: the other foot and the opposite turns, with the same flags, calls, length and timing warnings. Mirroring twice restores the original exactly.
3. Two phrases join only if the first ends on the foot that the second requires, and the dancer doesn't slide or turn at the join.
4. A printed chart shows each of its footprints with its call, and writes out every row underneath, warnings included. Screen and paper agree on the calls, lengths and timing warnings.
5. Every number or call on a chart or a floor plan prints in type of at least 3 mm, clear of the others, and shows its footprint, or where its part begins. README.md gives the limit.
6. The teacher's work is never silently lost or overwritten, within the limits that README.md gives.
   - A crash costs at most the last quarter of a second.
   - While the folder can be written, quitting or closing the window leaves her latest work in a file there, and the next start names any rescue.
   - After the window closes, or a signal asks it to stop, the program gives the save at least a minute, and ends as soon as the work is saved. There are two exceptions. On a frozen terminal it uses all of its time to stop, even if the work is saved. A SIGINT that follows another signal, while the screen is still open, ends it without waiting.
   - A rescue never overwrites or removes a file that this run didn't write, or that something else has changed since.
7. An edit to a row changes only what its key names.
8. Timing never changes a footprint, the weight, the facing, a weight flag or whether two phrases join, and "too quick" never hides a weight flag.
9. A part is warned of as off the bar exactly when its count 1 isn't a whole number of bars after the dance's first.
10. A repeat adds the same phrases, in the same order, each on the other foot. It changes no earlier part, no phrase and no other dance, and one `u` takes it all back.
11. Keys that only move about never change the book, even if their pieces come up to half a second apart, and a key with Alt does nothing. README.md gives the limits.
12. Apart from undo and redo, no phrase or dance is deleted without a `y` to a question that names it.
13. Following the program's advice never loses work, or changes the wrong part.

## Other rules
**Dancing**
- Only one foot bears the weight at a time, and the two feet may share a square.
- Every phrase begins with the feet one square to each side of the center line, facing the front. The mirror is that line.
- A phrase requires the foot that bears the weight before its first row. So one that leads with the right foot requires the left.
- A step, point or touch with the standing foot is flagged even if it lands on the same square, since the foot has to leave the floor to make it.
- A hop with the free foot is a spring onto that foot, and a turn during the free foot's point or touch is a swivel. Neither is flagged.
- A flagged row is still followed as it's written: the foot goes to its square, and the weight stays on it. It doesn't stop a phrase from being chained or printed.
- One row can turn up to a full turn. The floor ends 9,999 squares from the center.
- At a join, the next phrase's grid is laid under the standing foot and turned the way that the dancer faces. The free foot stays where it was, so its first distance may differ from the one on the phrase's own chart.

**Timing**
- A hold can be quick too. With no tune, the lead-in and the quick rows are kept but ignored.
- In a dance with no tune or mixed tunes, the numbers run on from part to part, and no row is too quick.
- Quick rows that open a phrase follow the count before its first whole row, even while it has none. In a dance, they share their room across any parts that have no whole row.
- A part with no count 1 gets no bar, and is never off the bar.
- Parts after a bad join count toward a dance's tune, so one of them can make it "Mixed tunes", though it isn't drawn. They get no bar and no timing warning until the join is mended.
- A dance's length is measured from its lead-in, as a phrase's is. So "8 bars" that open with a lead-in end one count before bar 8 does. Its difference from 8, 16, 24… bars is always given in counts.

**Editing**
- A new row is whole. Enter on a hold makes it a step at the cursor, of the foot that's free on that row.
- A part that's added may spoil the join after it. The parts that `R` adds are ordinary ones, and its refusal names the feet, or the part to mend first.
- A phrase can't be deleted while a dance uses it. Deleting the only phrase or dance leaves an empty one.
- At `D`'s question, any key but `y` just closes it, even a key with Alt or a paste. Ctrl-C and Ctrl-Z close it, and still quit or suspend.
- A blank name keeps the old one, and two phrases or dances may have the same name.
- Undo goes back to when the program was started. Undo and redo open the page where the edit was made.
- If a `[` or an `O` is taken for the rest of an Esc, the key that follows it as quickly is taken too.

**The screen**
- A name that would crowd out the words after it is shortened, with an ellipsis. A message shows at most 50 columns of it. Printed pages have it in full.
- A tune takes two rows from the floor, and so does "Mixed tunes".
- A shared square shows one footprint, with a + if the numbers don't all fit under it. With a tune it's …, since 2+ is a call.
- The notice of rescued work lasts until the next action.

**Printing**
- A phrase with no rows isn't printed, and nor is a dance with no parts or only such phrases, even if its tunes are mixed. Each print replaces charts.html.
- `P` counts a row that's both flagged and too quick as two warnings. A part that's off the bar is one, though each of its charts says so.
- A chart ends early to keep a count with its quick rows, unless it has more than seven. It never has rows of two parts, even quick ones that share a count.
- On a chart, footprints that share a square shrink to fit side by side, in the order that they're danced. A foot whose first movement is in place gets no outline of its start.
- If a chart has no room for its rings near their footprints, they all go down the side, and a line may then pass over other footprints.
- On a floor plan, if any number needs a ring, they all get one. The plan is split in half, as often as it takes, if those don't all fit, or if two parts begin on different squares less than 2 mm apart on paper.

**Saving**
- Ctrl-Z and printing both save first. Ctrl-C and SIGINT are ignored during the last save.
- A key that's still unread when the window closes, as in the instant of a save, is dropped.
- An outside change to steps.json, or its removal, is found at the next save, even the last one when there's been no edit since.
- A rescue file that's changed or removed while it's in use is treated like steps.json, and so is one whose last save fails: the book goes to a new one. The program never removes a rescue file, or makes the folder again if that's gone.
- If the folder may no longer be listed, or its highest rescue number is too large to add one to, a rescue takes the lowest free number, so that rule 6 holds.
- A book that's printed on the terminal is in steps.json's format.
