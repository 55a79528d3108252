# Reviews

## 2027-01-09, of 9ea7750
Two bugs were found, both in when the work is saved, and both under rare conditions. None was found in the dancing, the timing, `R`, undo or the printed pages.

### What was tried
All of it was on the built program, on a terminal of 80 by 24.
- **Keys:** 300 random runs of 400 keys, against a separate model. The saved books agreed, and so did the calls, distances and warnings of 53,000 printed rows. `P`'s count of warnings agreed on 40 more books.
- **Paper:** 9,800 charts and floor plans, from crowded squares to the floor's edge, measured from their markup for type size, overlaps and missing calls. There was no browser to lay them out.
- **Stopping:** signals, Ctrl-C, Ctrl-Z and closing the window just after an edit, with each dialog open, and with a frozen terminal or a slow disk.
- **Files:** a steps.json that's empty, doubled, newer, linked, or cut short or replaced while open. Also writes that fail, two copies at once, odd paths, and names with markup or control characters.
- **Size:** a dance of 1,280,000 rows prints in 24 s.

### Bugs, worst first
**1. Closing the window while the disk stalls loses an edit, with no warning.**
- Input: open a copy of examples/reel. Make the next sync take 8 s, as a busy USB stick or network drive might, with `strace -f -p PID -e trace=fsync,fdatasync -e inject=fsync,fdatasync:delay_enter=8000000:when=1`. Press `l`, and close the window a second later.
- Right answer: Skip threes has 5 counts, in steps.json or in a rescue file that the next start names. Rule 7 promises that while the folder can be written, with no limit for a slow disk, and rule 6 says that the save waits for one.
- What it did: the screen showed the fifth count, and no "Not saved". The program ended with 4 counts in steps.json, and no rescue file. The next start gave no notice. The edit was only in a hidden `.saving~` file, which the next save removed. It's kept if the stall is 4 s, or with `q` and syncs of 6 s.

**2. In a very long dance, a burst of keys puts the save off.**
- Input: a dance of 500 parts, each of 64 rows, which is the size in test/large.py. Press Tab and `x`. Once that's drawn, send 300 `↑` at once, as a fast scroll wheel might, and kill the program a second later.
- Right answer: the dance has 499 parts. By rule 6 a crash costs at most a quarter of a second, and neither the disk nor the terminal was slow.
- What it did: it still had 500. With no kill, the save came after 1.5 s, and after a burst of 2,000 `,` it took 10.6 s. It's on time for a key held at 30 a second, and for 300 `↑` in a dance of 64 parts of 16 rows.

### For the owner to decide
Each of these was seen, and may be deliberate.
- **The rescue notice can lead her to overwrite newer work.** Open a book, let something else put a newer steps.json there, and quit with no edit. The older book is rescued, and every start then says "To use it, quit and rename it to steps.json". It doesn't say that this replaces the newer one, or any work done since. Should it?
- **Edits made after the folder is renamed are lost if the window is closed.** The top row does say "Not saved". But the last resort is to print the book on the terminal, which has gone. Should there be another place to keep it?
- **`R` refuses First reel as it comes,** and any dance that ends on the foot that it starts on, though the ticket has the dancer always go straight on. The notice is right, and nothing changes. This is the first question in NOTES.md.
- **"Mirror part 2 with m" shows while a later part is selected, and `m` then mirrors that one.** In First reel, press Tab, Home, `.`, `m` and End to see it. Should it say to select part 2 first?
- **A steps.json that links to a file outside the folder is refused,** with "access is denied" and advice that's meant for a programmer. Nothing is lost, and a link to the whole folder works.
- **An outside change in the instant of a save is lost,** as the owner has accepted. It was seen by delaying the rename, so on a slow disk that instant is longer.
