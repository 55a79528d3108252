# Dance Footprint Charts

A full-screen terminal program for writing down dance steps. Place footprints count by count, and it follows the dancer's weight and facing, flags counts that can't be danced, counts them to a tune, works out the other side, chains phrases into dances and prints take-home charts.

    stet build
    tmp/main my-steps

It needs a terminal of about 80 by 24 or more. Your work is saved as you go, in my-steps/steps.json. To start from a short reel:

    cp -r examples/reel my-reel
    tmp/main my-reel

## Stopping
Quitting or closing the window keeps every edit that you've seen, and the program ends as soon as your work is saved. `q` and Ctrl-C wait for the disk, however long it takes. After the window closes, or a signal asks the program to stop, **the save has 90 seconds,** so a disk that stalls for longer can lose the latest edits. Until it ends, the folder counts as open. SIGKILL doesn't wait, and nor does a SIGINT that follows another signal while the screen is still open.

## Limits on saving
- A crash costs at most the last quarter of a second. A slow disk, a frozen terminal, or a burst of keys in a dance of thousands of rows can delay a save beyond that.
- If the folder is renamed while it's open, later edits are shown as "Not saved". They're lost if the window is closed. `q` prints the book on the terminal.
- The folder needs a disk that has locks, which some network drives don't, and steps.json can't be a link to outside it.

## Rescued work
If something else changes or removes steps.json while the program is open, or the last save fails, the whole book is saved beside it as steps-rescued-N.json, where N is one more than the folder's highest. Your edits then go to that file, and the top row names it. The program names it again as it ends, and exits with 1. Only if the rescue fails too is the book printed on the terminal.

While the folder has any such file, the program opens steps.json as usual, with a notice that names the highest-numbered one. That's the last to be made, but the work in it may be older than the open book. To use it, quit, and first give steps.json an unused name, so that you keep both. Then rename the rescue to steps.json. An unwanted rescue can be deleted.

If steps.json can't be read, or isn't a book, the program says why, changes nothing and exits with 1. It names the highest-numbered rescue then too, and again you should move steps.json to an unused name before you use it.

## Making up a phrase
For a skip threes, press `←` `l` `h`, then `↑` `↑` `→` `r`, then `↓` `l`, then `↑` `↑` `r`. Press `m` to see the other side, and `P` to print both.

| Key | What it does |
|-|-|
| arrows | Move the cursor on the floor |
| `l` `r` `o` | Place a left or right footprint, or hold, on a new row after the selected one |
| `s` `h` `p` `t` | Mark the footprint as a step, hop, point or touch |
| `[` `]` | Turn a quarter left or right on this row |
| `,` `.` Home End | Select a row |
| Enter, `f`, `x` | Move its footprint to the cursor, swap its foot, or erase it. At Start, `f` swaps the standing foot |
| `T`, `&`, `i` | Change the tune, make the row quick or whole, or turn the lead-in on or off |
| `m` | Go over to the other side, or back. You can edit either, and the other follows |
| `n` `N` `D`, PgUp PgDn | Make, name or delete a phrase, or go to another. `D` asks first: `y` deletes, and any other key just closes the question |
| `u` `U` | Undo, redo |
| Tab, `P`, `?`, `q` | Switch between phrases and dances, print, list the keys, quit |

On the floor, `R↑s` over `4` is the right foot, facing the front, in a step on count 4. The foot that bears the weight is highlighted. A step or a hop takes the weight, and a point or a touch doesn't. A flagged count is red, with a `!`.

**Keys that come in pieces.** A terminal sends an arrow, Home, PgDn or the like as Esc and a few characters, which a poor connection can deliver apart. Such a key still acts as itself if its pieces are up to half a second apart, though its Esc may close a dialog first. A key with Alt, which is sent as Esc and that key, does nothing. These can look like typing, so there are two limits:
- After a longer gap, the rest may be read as typing. `←` then ends in a `D`, and `↑` may begin with a `[`.
- A key that you press within about 0.6 seconds of Esc, Alt-`[` or Alt-`O` is taken for the rest of that key, and so is the one after a `[` or an `O` that's taken that way. It usually does nothing, so press it again. The time doesn't run while the program is busy, as in a slow save.

## Counting to the music
A row is one footprint or hold, and its call is its label. With no tune, rows are just numbered. `T` takes a phrase round the tunes, and back to none.

| Tune | Counts to a bar | Room after a count |
|-|-|-|
| reel | 4 | & |
| jig | 2 | &, a |
| slip jig | 3 | &, a |
| hornpipe | 4 | &, a |

Whole rows are called 1, 2, 3 and on. `&` makes a row quick, so that it takes no count and follows the one before: 2&, then 2a. One that has no room is called 2+, and warned of as too quick, with a `♪`.

`i` puts the first whole row before count 1. Whatever precedes count 1 is called by its place in the bar before, so `T` `i` makes the skip threes a reel of 1 bar, called (4) 1 2 3. With no tune, the lead-in and the quick rows are kept but ignored.

Books from before there were tunes open with none. Once one has been saved again, the older program can't open it.

## Chaining a dance
Press Tab, and then `a` to add a phrase on either side. `L→R` means that it starts on the left foot and ends on the right. One that starts on the wrong foot is refused. Select a part with `,` and `.`, mirror it with `m`, or remove it with `x`. If a change spoils a join, the dance is marked there, and is only drawn and printed up to that point. To mend it, select the part that doesn't join and mirror it, or select the one before and add a phrase.

`R` repeats the whole dance on the other foot. After the last part, it adds every part again, in the same order, each on its opposite side. They're ordinary parts, which use the same phrases, and one `u` takes them all back. The dancer has to be able to go straight on, so `R` is refused if the dance has a bad join, or ends on the foot that it starts on. First reel does end on that foot, so to try `R` there, remove its last part with `x` first.

A dance has a tune if all its parts share one. Each part is then called as on its own chart, though quick rows that meet at a join share the room after one count. The screen and the charts say which bar a part's count 1 is in. A part that's off the bar, or has a row that's too quick, gets a `♪` in the list. The dance's length is compared with the nearest of 8, 16, 24… bars. With mixed tunes, there's a warning, and the rows are numbered from first to last.

## Printing
`P` writes charts.html in your folder. Open it in a browser to put it on paper. Each phrase starts a page, with both of its sides, and so does each dance, with a floor plan. A numbered chart has up to eight rows, with the movements written out underneath. It ends early to keep a count with its quick rows, if they'd fit on one.

A chart's numbers or calls are in type of at least 3 mm, and clear of each other, as long as the page is printed at full size on A4 or Letter paper. One that would be smaller on its footprint goes in a ring, with a line that ends in a dot on that footprint. If there's no room for the rings nearby, they all go down the side, and a line may then pass over other footprints on its way.

**The limit** is on the footprints, which shrink with the floor. They're about 2 mm apart or more while a chart covers up to 18 squares each way, or 54 if none share a square. Beyond that the calls are just as large, but the dots of neighboring footprints may run together.

A floor plan's numbers are in type of at least 3 mm, for any dance, as long as the page is printed at full size on A4 or Letter paper. If any would be smaller on its footprint, they're all put in rings, each with a line to where its part begins. A dance that has too many for one plan gets several.

## What's proved
These hold for every phrase, dance and book. They're about what the program works out. That the screen and the pages show it faithfully is only tested, and it isn't proved that the program never crashes.

**Dancing** (here a count is any row, whole or quick)
- A count is flagged exactly when the foot that bears the weight steps, points or touches. On any count that isn't flagged, that foot stays on its square or hops. Only the foot that's marked on a count moves.
- The weight is on the foot that last stepped or hopped, and the facing changes by just the turn that's marked.
- On the other side, each count has the same movement, the other foot and the opposite turn. Mirroring twice restores the original exactly.
- After every count on the other side, the feet, weight and facing are the reflection of the original's, and the same counts are flagged.
- A chain goes on for exactly as long as each phrase ends on the foot that the next requires, and each begins with the dancer as the last one left her.
- In a phrase by itself, each foot lands where it was placed. In a dance, it lands on its square of the phrase's grid, laid under the standing foot and turned the way that the dancer faces. So wherever a phrase is danced, it has the same weight, turns and flags, and its footprints are never stretched apart or flipped. The free foot sets off from where the last phrase left it, so its first distance may differ from the phrase's own chart.

**Timing**
- Phrases that differ only in their timing have the same feet, weight, facing and weight flag on every row, and join the same phrases.
- Each row is counted as "Counting to the music" says, and is too quick exactly when the tune has no room for it. In a dance with a tune, that room is shared across joins. Both sides of a phrase have the same calls and length.
- A dance has a tune exactly when all its parts share one, and its length is then the number of whole rows that are danced. A part is off the bar exactly when its count 1 isn't a whole number of bars after the dance's first. Each part's count 1 is placed in the right bar, on the right count. A part with no count 1 gets no bar, and is never off the bar.

Only tested: that the timing stops at a bad join, the comparison with 8, 16, 24… bars, the number of warnings, and the numbering of a dance that has no tune.

**Editing**
- A single part is added exactly when it joins the one before, or is to be the first, and it goes in at that place. It may spoil the join after it, and the chain then stops there.
- A dance is repeated exactly when it has parts, they all join, and it ends on the other foot from the one that it starts on. It then gains the same phrases in the same order, each on the other side, and every part joins the one before, to the new end. No earlier part, no phrase and no other dance changes, and a refusal changes nothing.
- Removing or mirroring a part changes that part alone. Adding, renaming or deleting a phrase or a dance leaves the others as they were, and deleting a phrase never changes which phrases a dance has.
- Asking to delete changes nothing in the book. Apart from undo and redo, only a yes while that question is open can leave it with fewer phrases or dances.
- An edit to a phrase changes or erases only the selected row, adds a whole one after it, changes the tune or the lead-in, or at Start swaps the standing foot. Only the timing edits change the tune, the lead-in or whether a row is quick, and they change no footprint.
- A mark changes only the footprint's movement, a turn only its turn, a swap only its foot, and a move only its square. A move on a held count makes it a step at the cursor, of the foot that's free at that count.

Only tested: that a key makes the right edit to the selected row, part, phrase or dance, that an edit to the other side reaches the original, which edits to a phrase are refused, the reason that's given for a refusal, that only `y` says yes, that the question names what goes, and undo, even of a repeat.

**Charts**
- Every footprint in a chart's rows is listed for drawing, with its square, foot, movement, facing, call and flag.
- A floor plan's list has where each of its parts begins, and where the last one ends.

Only tested: dividing the rows among the charts and the parts among the plans, and carrying their numbers on from one to the next.

**Saving**
- When the screen closes, a last save is tried, unless the program has crashed or been killed. If that fails, a rescue is tried, and the program falls back on printing to the terminal exactly when that fails too. A run whose last save fails, or that ends in a rescue file, counts as a failure.
- Starting a rescue only ever makes a new file, and replaces or removes none.
- If steps.json can't be opened, for any reason, the rescue that was found in the folder is reported. Finding the highest, and the words of the report, are only tested.
- A changed book only counts as saved once the write has succeeded.

Only tested: that the last save has time to finish, that edits are saved as you go, that what's saved or printed is your book, that a file which something else has changed is noticed and left alone, a rescue's number, and the closing message and exit code.

## What's only tested
- **The printed pages** are read back from their markup and compared with the dancing: each foot's square, shape, direction, symbol, call and flag, the trails, and the lines underneath. Calls and bars are compared with a slow model that counts the dance aloud, and with the screen. The numbers and calls on charts and floor plans are measured in millimeters, from the markup and the style. How a browser lays them out isn't tested.
- **The words** are followed by a pupil who has no drawing, and who has to end up where the dancer does on every count. "In front of", "behind" and "up against" are tested by examples.
- **The screens and keys,** by examples, and **undo** against a plain list of versions, and that it shows the page that it changes. Keys that only move about, and keys with Alt, are drawn at random and sent with gaps between their bytes.
- **Saving,** with a kill or a power cut a quarter of a second after a key, steady typing, Ctrl-Z, full and failing disks, a file that's damaged, or changed or removed from outside, and two copies at once. **Rescues** are tested in the same ways, and with drawn mixes of edits, outside changes and ways to stop. The advice about them is followed word for word, and no book may be lost. An outside change in the very instant that a save replaces the file can't be noticed, and is lost. That's an accepted limit, for steps.json and for a rescue file, and the tests allow for that one file operation alone. The quarter of a second is tested on a disk that takes up to 20 ms to sync. A much slower disk, or a terminal that has stopped taking output, can make it longer, and such a terminal also keeps the screen from closing, so that a signal takes its whole 90 seconds to end the program.
- **Stopping during a stalled save,** by the window, each signal, `q` and Ctrl-C, on the built program. test/stall.py stalls the disk for 8 seconds, and slow/stall.sh for a minute. Both need strace.

## The code
| In src/ | What it has |
|-|-|
| floor, phrase, dancer, chain | The rules: squares, mirroring, weight and facing, and joins |
| timing, dance_timing | Calls, lengths and bars, for a phrase and for a dance |
| book, storage | All of the phrases and dances, their file, and rescues |
| pen, arranger, app | Editing a phrase, editing a dance, and the rest of the interface's state |
| keyboard, keys, view, phrase_view, dance_view, floor_view | Joining a key's pieces, what each key does, and the screens |
| words, marks | The movements and timing in words, and as numbered footprints, for both screen and paper |
| diagram, callouts, handout | The printed pages |
