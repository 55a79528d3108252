# Dance Footprint Charts

This terminal program turns the steps that a dance teacher makes up into take-home charts. You place footprints on a floor grid. It follows the dancer's weight and facing, flags what can't be danced, works out the other side, and chains phrases into dances.

## Your first dance
Build the program from the top of this project, and start it on a new or empty folder, where it will keep your work. It needs a terminal of about 80 by 24 or more.

    stet build
    tmp/main my-steps

1. **Make a phrase.** Press `←` and `l` to place the left foot. It's flagged in red, with a `!`, because that foot bears the weight. Press `h` to make it a hop, and the flag goes. Now press `↑` `↑` `→` `r`, then `↓` `l`, then `↑` `↑` `r`. That's a skip threes, and the list shows which foot she's on after each footprint:

           Start on the left
         1 L hop   on L ↑
         2 R step  on R ↑
         3 L step  on L ↑
         4 R step  on R ↑

   On the floor, `R↑s` over `4` is the right foot, facing the front, in a step on count 4. It's highlighted because it bears the weight.
2. **See its other side.** Press `m`. The title becomes "Phrase 1, other side", and the line under the floor says "4. Step onto the left foot, 1 forward, in front of the right."
3. **Chain a dance.** Press Tab, then `a` and Enter, and then `a` and Enter again. The list shows `1 L→R Phrase 1` and `2 R→L Phrase 1`, over "8 counts". `L→R` means that a part starts on the left foot and ends on the right.
4. **Print it.** Press `P`, and it says "Printed 4 charts." Press `q` to quit, and open my-steps/charts.html in a browser to put it on paper. It has both sides of the phrase, and then the dance's floor plan and its two parts.

For a longer dance to explore, copy the folder examples/reel and start the program on the copy.

## The keys
A phrase is a list of rows. Each row is one footprint or a hold, and the screen often calls it a count. A step or a hop takes the weight, and a point or a touch doesn't.

| In a phrase | What it does |
|-|-|
| arrows | Move the cursor on the floor. |
| `l` `r` `o` | Add a left footprint, a right one or a hold, after the selected row. |
| `s` `h` `p` `t` | Mark the footprint as a step, hop, point or touch. |
| `[` `]` | Turn a quarter left or right on this row. |
| `,` `.` Home End | Select a row. |
| Enter, `f`, `x` | Move its footprint to the cursor, swap its foot, or erase it. At Start, `f` swaps the standing foot. |
| `T`, `&`, `i` | Change the tune, make the row quick or whole, or turn the lead-in on or off. |
| `m` | Go over to the other side, or back. You can edit either, and the other follows. |

| In a dance | What it does |
|-|-|
| `a` | Add a phrase after the selected part. One that starts on the wrong foot is refused. |
| `,` `.` Home End | Select a part. |
| `m`, `x` | Mirror that part, or remove it. |
| `R` | Repeat the whole dance on the other foot. This is refused if the dance has a bad join, or ends on the foot that it starts on. |
| arrows | Scroll the floor. |

| In either | What it does |
|-|-|
| Tab | Switch between phrases and dances. |
| PgUp PgDn | Go to another phrase or dance. |
| `n`, `N`, `D` | Make one, name it or delete it. `D` asks first, and only `y` deletes. |
| `u`, `U` | Undo or redo. |
| `P`, `?`, `q` | Print, list the keys, or quit. |

If a change spoils a join, the dance is only drawn and printed up to there. To mend it, select the part that doesn't join and mirror it, or select the one before and add a phrase.

A key with Alt does nothing. A poor connection can deliver a key such as an arrow in pieces, and it still works if they're up to half a second apart, though it may close a dialog first. That has two limits:
- After a longer gap, the rest may be read as typing, such as a `D` or a `[`.
- A key that you press within about 0.6 seconds of Esc, Alt-`[` or Alt-`O` usually does nothing, so press it again. That time doesn't run while the program is busy.

## Timing
With no tune, rows are just numbered. `T` takes a phrase round the tunes, and back to none.

| Tune | Counts to a bar | Room after a count |
|-|-|-|
| reel | 4 | & |
| jig | 2 | &, a |
| slip jig | 3 | &, a |
| hornpipe | 4 | &, a |

Whole rows are called 1, 2, 3 and on. A quick row takes no count, and is called after the one before, as 2& and then 2a. One that has no room is called 2+, and is marked `♪` as too quick.

A lead-in puts the first whole row before count 1. Whatever precedes count 1 is called by its place in the bar before, so `T` and `i` make the skip threes a reel of 1 bar, called (4) 1 2 3.

A dance has a tune if all its parts share one. Each part is then called as on its own chart, though quick rows that meet at a join share the room after one count. You're told which bar each part's count 1 is in, and how the dance's length compares with the nearest of 8, 16, 24… bars. A part is off the bar if its count 1 doesn't begin one. It then gets a `♪`, as it does for a row that's too quick. With mixed tunes there's a warning, and the rows are numbered from first to last.

## Printing
`P` writes charts.html in your folder. Each phrase starts a page, with both of its sides, and so does each dance, with a floor plan. A chart has up to eight rows, with the movements written out underneath.

At full size on A4 or Letter paper, every number and call is in type of at least 3 mm, and clear of the others. One that would be smaller goes in a ring, with a line to its footprint. The footprints themselves shrink with the floor. They're about 2 mm apart or more while a chart covers up to 18 squares each way, or 54 if none share a square, and beyond that they may run together.

## Saving
Your work is saved as you go, in steps.json in your folder. Quitting or closing the window keeps every edit that you've seen, and `q` and Ctrl-C wait for the disk however long it takes. A save that fails is shown as "Not saved", and is tried again. A folder can be open in only one copy of the program, until that has ended.

Saving has these limits:
- A crash costs at most the last quarter of a second. A slow disk, a frozen terminal, or a burst of keys in a dance of thousands of rows can make that longer.
- After the window closes, or a signal asks the program to stop, the save has 90 seconds. A disk that stalls for longer can lose the latest edits. The program ends as soon as the work is saved, except on a frozen terminal, where a signal takes the whole time.
- SIGKILL doesn't wait for the save, and nor does a SIGINT that follows another signal while the screen is still open.
- If something else changes steps.json or a rescue file in the very instant that a save replaces it, that change is lost.
- If the folder is renamed while it's open, later edits aren't saved. `q` prints the book on the terminal, but closing the window loses them.
- The folder needs a disk that has locks, which some network drives don't, and steps.json can't be a link to outside it.
- A steps.json that's a named pipe makes the start wait.
- A book from before there were tunes opens with none. Once it's saved again, that older program can't open it.

## Rescues
If something else changes or removes steps.json while it's open, or the last save fails, your whole book is saved beside it as steps-rescued-N.json, where N is one more than the folder's highest. Your edits then go to that file, which the program names in its top row and again as it ends. If the rescue fails too, the book is printed on the terminal. Either way the exit code is 1, unless a signal stopped the program.

While the folder has any rescues, each start names the highest-numbered one, whose work may be older than the open book. To use it, quit, and first give steps.json an unused name, so that you keep both. Then rename the rescue to steps.json. An unwanted rescue can be deleted.

If steps.json can't be read, or isn't a book, the program says why, names the highest rescue, changes nothing and exits with 1.

## What's proved
These hold for every phrase, dance and book. They're about what the program works out, and not about how it's shown. It isn't proved that the program never crashes.

**Dancing**
- A row is flagged exactly when the foot that bears the weight steps, points or touches. On any other row, that foot stays on its square or hops. Only the marked foot moves.
- The weight is on the foot that last stepped or hopped, and the facing changes by just the marked turn.
- On the other side, each row has the same movement and flag, the other foot and the opposite turn, and the dancer is the original's reflection. Mirroring twice restores the original exactly.
- A chain goes on for exactly as long as each phrase ends on the foot that the next requires, and each begins with the dancer as the last one left her.
- In a phrase by itself, each foot lands where it was placed. In a dance, the phrase keeps its weight, turns and flags, and its footprints are never stretched apart or flipped.

**Timing**
- Timing changes no foot, weight, facing, weight flag or join.
- With a tune, each row is counted as "Timing" says, and is too quick exactly when there's no room for it. Both sides have the same calls and length.
- A dance has a tune exactly when all its parts share one, and its length is then the number of whole rows that are danced. Each part's count 1 is placed in the right bar, and is off the bar exactly when it isn't a whole number of bars after the dance's first.

**Editing**
- A part is added exactly when it joins the one before, or is to be the first. Removing or mirroring a part changes that part alone.
- A dance is repeated exactly when it has parts, they all join, and it doesn't end on the foot that it starts on. It gains the same phrases in the same order, each on the other side, and they all join. Nothing else changes.
- Adding, renaming or deleting a phrase or a dance leaves the others as they were. Apart from undo and redo, only a yes to the question about deleting can leave the book with fewer of either.
- An edit to a phrase changes or erases only the selected row, adds one after it, or changes the tune, the lead-in or the standing foot. A mark, turn, swap or move changes only that one thing about a footprint.

**Charts**
- Every footprint in a chart's rows is listed for drawing, with its square, foot, movement, facing, call and flag. A floor plan's list has where each of its parts begins, and where the last one ends.

**Saving**
- When the screen closes, a last save is tried, unless the program has crashed or been killed. If that fails a rescue is tried, and the program falls back on the terminal exactly when that fails too.
- A changed book only counts as saved once a write has succeeded, and starting a rescue never replaces or removes a file.
- If steps.json can't be opened, any rescue that was found is reported.

## What's only tested
- **The screens and keys** are tested by examples and random keys. That covers whether a key makes the right edit to the right thing, edits to the other side, the reasons for a refusal, that only `y` says yes, undo, and keys that come in pieces.
- **The rest of the timing** is tested by examples and against a slow model that counts aloud. That covers stopping at a bad join, the comparison with 8 bars, the number of warnings, and a dance with no tune.
- **The printed pages** are read back from their markup, compared with the dancing and measured in millimeters. That covers dividing the rows among charts, and the parts among plans. How a browser lays them out isn't tested.
- **The words** are followed by a simulated pupil who has no drawing, and who has to end up where the dancer does.
- **Saving and rescues** are tested with kills, power cuts, failing disks, outside changes and two copies at once. That covers saving as you go, what the file holds, noticing a change, finding the highest rescue, the advice and the exit codes. The time that a crash may cost is tested on a disk that syncs within 20 ms.
- **Stopping during a stalled save** is tested on the built program, by test/stall.py and slow/stall.sh, which need strace.

## The code
NOTES.md has the rules that a change must keep.

| In src/ | What it has |
|-|-|
| floor, phrase, dancer, chain | They have the rules for squares, mirroring, weight, facing and joins. |
| timing, dance_timing, danced | They count a phrase or a dance, and hand it to the screen and the pages. |
| book, page, storage | They hold the phrases and dances, and their files. |
| pen, arranger, app | They edit a phrase, a dance and the book. |
| keyboard, keys | They join a key's pieces, and say what every key does. |
| view, and each `_view` | They draw the screens. |
| words, marks | They give the movements as sentences and as footprints. |
| handout, diagram, symbols, callouts | They make the printed pages. |
| main, session, folder, workspace, advice, failure | They start and stop the program, save, print and tell of rescues. |

Each .tests file is named for its module or its subject. The shared helpers are in samples, key_codes, screens (the view with no terminal) and machine (the real main). The models in counting, paper and printing have to stay apart from the code that they check.
