# Dance Footprint Charts

A full-screen terminal program for writing down dance steps. Place footprints count by count, and it follows the dancer's weight and facing, flags counts that can't be danced, works out the other side, chains phrases into dances and prints take-home charts.

    stet build
    tmp/main my-steps

It needs a terminal of about 80 by 24 or more. Your work is saved as you go, in my-steps/steps.json. To start from a short reel:

    cp -r examples/reel my-reel
    tmp/main my-reel

## Making up a phrase
For a skip threes, press `←` `l` `h`, then `↑` `↑` `→` `r`, then `↓` `l`, then `↑` `↑` `r`. Press `m` to see the other side, and `P` to print both.

| Key | What it does |
|-|-|
| arrows | Move the cursor on the floor |
| `l` `r` `o` | Place a left or right footprint, or hold, on a new count after the selected one |
| `s` `h` `p` `t` | Mark the footprint as a step, hop, point or touch |
| `[` `]` | Turn a quarter left or right on this count |
| `,` `.` Home End | Select a count |
| Enter, `f`, `x` | Move its footprint to the cursor, swap its foot, or erase it. At Start, `f` swaps the standing foot |
| `m` | Go over to the other side, or back. You can edit either, and the other follows |
| `n` `N` `D`, PgUp PgDn | Make, name or delete a phrase, or go to another |
| `u` `U` | Undo, redo |
| Tab, `P`, `?`, `q` | Switch between phrases and dances, print, list the keys, quit |

On the floor, `R↑s` over `4` is the right foot, facing the front, in a step on count 4. The foot that bears the weight is highlighted. A step or a hop takes the weight, and a point or a touch doesn't. A flagged count is red, with a `!`.

## Chaining a dance
Press Tab, and then `a` to add a phrase on either side. `L→R` means that it starts on the left foot and ends on the right. One that starts on the wrong foot is refused. Select a part with `,` and `.`, mirror it with `m`, or remove it with `x`. If a change spoils a join, the dance is marked there, and is only drawn and printed up to that point.

## Printing
`P` writes charts.html in your folder. Open it in a browser to put it on paper. Each phrase starts a page, with both of its sides, and so does each dance, with a floor plan. A numbered chart has up to eight counts, with the movements written out underneath.

## What's proved
These hold for every phrase:
- A count is flagged exactly when the foot that bears the weight steps, points or touches. On any count that isn't flagged, that foot stays on its square or hops.
- The weight is on the foot that last stepped or hopped, and the facing changes by just the turn that's marked.
- Mirroring twice restores the original exactly.
- After every count on the other side, the feet, weight and facing are the reflection of the original's, and the same counts are flagged.
- A chain goes on for exactly as long as each phrase ends on the foot that the next requires, and each begins with the dancer as the last one left her. A part is added to a dance only if it joins the one before.
- Deleting a phrase never changes which phrases a dance has.

## What's only tested
Where the footprints of a chained phrase land, the wording of the movements, the screens and keys, undo, what the printed pages contain, and saving, which is tried with failing disks, a power cut and two copies at once. How a browser lays the pages out isn't tested. Indexes and arithmetic that aren't proved safe are checked at run time.

## The code
| In src/ | What it has |
|-|-|
| floor, phrase, dancer, chain | The rules: squares, mirroring, weight and facing, and joins |
| book, storage | All of the phrases and dances, and their file |
| pen, arranger, app | Editing a phrase, editing a dance, and the rest of the interface's state |
| keys, view, phrase_view, dance_view, floor_view | The keys and the screens |
| words, marks | The movements in words and as numbered footprints, for both screen and paper |
| diagram, handout | The printed pages |
