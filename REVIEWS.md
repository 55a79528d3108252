# Reviews

## 2027-01-09, of 9ea7750
Two bugs were found, both in when the work is saved, and both under rare conditions. None was found in the dancing, the timing, `R`, undo or the printed pages.

### What was tried
All of it was on the built program, on a terminal of 80 by 24.
- **Keys:** 300 random runs of 400 keys, against a separate model. The saved books agreed, and so did the calls, distances and warnings of 53,000 printed rows. `P`'s count of warnings agreed on 40 more books.
- **Paper:** 9,800 charts and floor plans, from crowded squares to the floor's edge, measured from their markup for type size, overlaps and missing calls. There was no browser to lay them out.
- **Stopping:** signals, Ctrl-C, Ctrl-Z and closing the window just after an edit, with each dialog open, and with a frozen terminal or a slow disk.
- **Files:** a steps.json that's empty, doubled, newer, linked, or cut short or replaced while open. Also writes that fail, two copies at once, odd paths, and names with markup or control characters.
- **Size:** a dance of 1,280,000 rows prints in 24 s.

### Bugs, worst first
**1. Closing the window while the disk stalls loses an edit, with no warning.**
- Input: open a copy of examples/reel. Make the next sync take 8 s, as a busy USB stick or network drive might, with `strace -f -p PID -e trace=fsync,fdatasync -e inject=fsync,fdatasync:delay_enter=8000000:when=1`. Press `l`, and close the window a second later.
- Right answer: Skip threes has 5 counts, in steps.json or in a rescue file that the next start names. Rule 7 promises that while the folder can be written, with no limit for a slow disk, and rule 6 says that the save waits for one.
- What it did: the screen showed the fifth count, and no "Not saved". The program ended with 4 counts in steps.json, and no rescue file. The next start gave no notice. The edit was only in a hidden `.saving~` file, which the next save removed. It's kept if the stall is 4 s, or with `q` and syncs of 6 s.

**2. In a very long dance, a burst of keys puts the save off.**
- Input: a dance of 500 parts, each of 64 rows, which is the size in test/large.py. Press Tab and `x`. Once that's drawn, send 300 `↑` at once, as a fast scroll wheel might, and kill the program a second later.
- Right answer: the dance has 499 parts. By rule 6 a crash costs at most a quarter of a second, and neither the disk nor the terminal was slow.
- What it did: it still had 500. With no kill, the save came after 1.5 s, and after a burst of 2,000 `,` it took 10.6 s. It's on time for a key held at 30 a second, and for 300 `↑` in a dance of 64 parts of 16 rows.

### For the owner to decide
Each of these was seen, and may be deliberate.
- **The rescue notice can lead her to overwrite newer work.** Open a book, let something else put a newer steps.json there, and quit with no edit. The older book is rescued, and every start then says "To use it, quit and rename it to steps.json". It doesn't say that this replaces the newer one, or any work done since. Should it?
- **Edits made after the folder is renamed are lost if the window is closed.** The top row does say "Not saved". But the last resort is to print the book on the terminal, which has gone. Should there be another place to keep it?
- **`R` refuses First reel as it comes,** and any dance that ends on the foot that it starts on, though the ticket has the dancer always go straight on. The notice is right, and nothing changes. This is the first question in NOTES.md.
- **"Mirror part 2 with m" shows while a later part is selected, and `m` then mirrors that one.** In First reel, press Tab, Home, `.`, `m` and End to see it. Should it say to select part 2 first?
- **A steps.json that links to a file outside the folder is refused,** with "access is denied" and advice that's meant for a programmer. Nothing is lost, and a link to the whole folder works.
- **An outside change in the instant of a save is lost,** as the owner has accepted. It was seen by delaying the rename, so on a slow disk that instant is longer.

## 2027-01-09, of 998a885
This second review looked where the first didn't. It found two more bugs, both rare. The code is the same, so the two above are still open.

### What was tried
All of it was on the built program.
- **The screen,** read back from the terminal: 20,000 random keys with no warning cut off and the selection always in view, and the floors of 300 dances against a separate model. Also resizing from 0 by 0 to 500 by 200, on both screens and in each dialog.
- **What a terminal sends:** function keys, keys with Alt, Ctrl or Shift, pastes, mouse reports, bad UTF-8, bursts of 3,000 arrows, and an arrow that arrives in two pieces. Also pipes for input and output.
- **Older books:** 20 that were made by the program of 7b3c961, before tunes, open and save with nothing changed. That program then refuses them, and leaves them alone.
- **Files:** a steps.json with each line in turn removed or doubled, one folder inside another, a second copy through a link, and two rescues in a row. Also disks that can't sync, lock, rename or set permissions.
- **Not tried:** the pages in a browser, since there's still none here.

### Bugs, worst first
**1. An arrow key that arrives in two pieces deletes or changes her work.**
- Input: open a copy of examples/reel, and press Tab. Send `←` as the bytes `ESC [`, and then `D` 100 ms later, as a poor remote connection might. Press `←` again, and `q`.
- Right answer: the floor scrolls, or at worst the key is dropped. The book is the same, since she pressed only arrows.
- What it did: it deleted First reel, and saved a book whose only dance is empty. "Deleted First reel" showed until the next key, and after `q` there's no undo.
- On the phrase screen, it deleted a new phrase that no dance used, and the next `l` went into Point and turn. `↑`, End or PgDn, with the gap after `ESC`, saved a quarter turn left on the selected row, with no notice.
- A gap of 60 ms is enough, and 50 ms is fine. The gap was made by hand: no burst of keys caused one, even during a slow save.

**2. Rescued work isn't mentioned at the next start if steps.json can't be read.**
- Input: put a steps-rescued-1.json beside steps.json, and make steps.json unreadable, as a bad sector would. `strace -f -P FOLDER/steps.json -e inject=preadv2:error=EIO tmp/main FOLDER` does that.
- Right answer: the refusal names steps-rescued-1.json. NOTES.md says that it does when steps.json is damaged, and if she closed the window on the rescue, this may be the first that she hears of it.
- What it did: it said only that steps.json had an error, and exited with 1. It's the same if access is denied. It was also seen from start to finish: replace steps.json while it's open, with a folder or with a link out of the folder, press `l`, close the window and start again. The work is safe in the rescue file, but nothing says so. The file is named only if steps.json can be read, and isn't a book.

### For the owner to decide
Each of these was seen, and may be deliberate.
- **Following the rescue notice twice overwrites the newer rescue with the older.** With two rescue files, rename steps-rescued-2.json to steps.json, as the notice says. The next start gives the same advice for steps-rescued-1.json, which is older, and so does every start after it. Nothing says that an unwanted one can be deleted. This adds to the first question of the review above.
- **Alt with a key acts as that key alone.** Some Mac terminals send Option-`→` as Alt-`f`, and those bytes swap the selected row's foot and save it, with no notice. Alt-Backspace erases the row. Should they do nothing?
- **`D` deletes a whole dance or phrase with one key, and undo ends when she quits.** That's what makes bug 1 costly, and Caps Lock with `d` sends the same key. Should it ask first?
- **A folder on a disk that has no locks can't be opened,** as on some network drives. It says "the disk or system doesn't support that", and nothing is lost.
