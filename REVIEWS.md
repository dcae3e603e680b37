# Reviews

## 8 Jan 2027, at 870a433
I found two bugs, one of which loses the whole book. I found none in the chains, the offers, the waiting list or early check-ins. Every case below was seen in the built program, on a terminal of 80 by 24, with today as 8 Jan 2027.

### Bugs
**1. Doing what the "Not saved" message says, and then quitting, loses every booking.**
- Input: run `tmp/main demo --sample`, which has 16 stays. From another terminal, run `truncate -s 100 demo/book.json`, and then press `p`. The screen says "Not saved: book.json can't be read (must be JSON, but ends too soon). Mend it, or move it away to save the book that's on the screen." Run `mv demo/book.json demo/bad.json`, press `q`, and run `tmp/main demo`.
- Right answer: the 16 stays are still there, or else the host is warned before quitting that they aren't saved. NOTES.md says that the host "moves it away to keep the book on the screen", and README.md says of `q` that "Every change has been saved already".
- What it did: `q` exited with 0 and no warning, and left no book.json. The restart opened an empty book, also with no warning. The screen had held the only good copy. Moving the cursor, or waiting over a minute before `q`, doesn't help. The book is kept only if the host makes another change after moving the file, and nothing says so.
- The same happens after "something else has changed book.json", when an older copy has replaced the file.

**2. A pasted name with invisible direction marks is printed with "�" on the housekeeping list.** This one is only cosmetic.
- Input: in an empty book, press `n`, paste "Amal Benali" with U+202A before it and U+202C after it, and book two nights from today. Text copied from an app that mixes Arabic and French can carry these marks. Press `h` and `p`, or run `--housekeeping`.
- Right answer: "Amal Benali arrives for 2 nights." The form, the approval and the lanes all show just "Amal Benali", so the host can't see anything to remove. The owner had the same fault mended for a pasted tab.
- What it did: the screen, the file and standard output all have "�Amal Benali� arrives for 2 nights."

### For the owner to decide
These follow NOTES.md or README.md as they're written, but could hurt.
- **Moving an overdue guest gets no bed made up.** Amal, booked in Jasmine for 7–11 Jan, hasn't checked in, and `m` moves the stay to Atlas. Today's list has Jasmine as Empty, and Atlas as a Stayover with "Tidy and change towels." Only yesterday's list says to make up Atlas.
- **A refusal may not say that an overdue guest is all that's in the way.** A is booked in Jasmine for 7–11 Jan and hasn't come, and B is checked in to Olive for the same nights. A couple who can't manage stairs, for 9–11 Jan, get "No chain opens any room. Whoever is moved, somebody has no room…". Yet they fit once `m` moves A to Atlas. Should A be named, as a promise would be?
- **An edit into the past has no warning, though an inquiry has one.** Changing an arrival to 2026-01-11, a slip for 2027, frees the guest's real nights. Only the year in the approval's title shows it, and the lanes then say "Overdue: Amal (11 Jan – 14 Jan)", with no year.
- **A mistaken early check-in can't be taken back after one more change.** The arrival can't be edited, and the stay can't be canceled. The host has to check the guest out, cancel and book them again, and today's list keeps a cleaning for the unused room.
- **An early guest whose room is held** (the open question in NOTES.md). The advice to press `e` works when the other stay can move. It's a dead end if Fay checked in and out of Jasmine today, and Amal is promised Jasmine: `e` says that Fay "can't be moved". Canceling Fay's stay lets Amal in, but neither message says so.
- **An outside edit during a save is lost without warning,** as README.md says. On the book of over 8,000 stays, that happened to a file put in place 10 to 70 ms after the key.

### What else I tried
- Early check-ins with undo, a same-day check-out, a held room, a late guest, a promise and a waiting entry.
- Midnight during the early question, a chain, an offer, an entry's search and a check-out, and undo after it. Several time zones.
- Arabic, Chinese, emoji, invisible, multi-line and long names, the ends of the calendar, and millions of nights.
- Scrolling a chain of 18 moves, seven named promises and 30 waiting entries, and removing the last entry.
- A book that's cut short, replaced, given unknown fields or reached through links, its folder moved while in use, a second copy of the program, and pipes.
- 20,000 random key sequences on 40 random books, with resizes down to 1 by 1. Nothing panicked, no room was shared, and no checked-in or promised guest moved.
- Ten more crowded years with 30 waiting, where a refusal of 60 nights took at most 0.8 s, and test/large.py, whose slowest step took 2 s.

## 8 Jan 2027, at 3334637
This review looked where the one above didn't. I found two small bugs in what the screen says, and none in what's booked or saved. The code hasn't changed, so the two bugs above are still open. Every case below was seen in the built program, on a terminal of 80 by 24, with today as 8 Jan 2027.

### Bugs
**3. In the panel under the lanes, a long name hides a stay's dates and the warning about a late guest.**
- Input: "Maria del Carmen Fernandez de la Torre and Jean-Baptiste Moreau" is still checked in to Jasmine for 4–7 Jan. Bo is booked there for 8–10 Jan, and Gil is waiting for 13–14 Jan, and fits. Open the book.
- Right answer: the panel says that the guest "hasn't checked out of Jasmine", as it does when nobody is waiting, and the "Overdue" line gives their dates and room. NOTES.md has a late guest named in their lane, and a bare name doesn't warn of anything. The name is from the owner's ticket that had the same fault mended in the approval's title.
- What it did: the warning is only "Maria del Carmen Fernandez de la Torre and Jean-Baptiste Moreau (4 Jan – 7 …". The "Overdue" line ends at "(4…". The stay's bar is off the left edge, so from another lane nothing says which room it's about. `i` on Bo is rightly refused, and then a stray "…" is drawn in the panel's bottom border.
- It cuts dates even with rows to spare. Book that name for 8–10 Jan in an empty book, and the stay's line ends at "(8 Jan – 10…", with no month and no number of nights.

**4. `i` says that a guest who never came has checked in.**
- Input: Amal was booked in Jasmine for 4–7 Jan, and never checked in. Close the stay with `o` and `y`, and then press `i` on it.
- Right answer: a refusal that's true, such as "Amal has checked out.", which is how the panel describes the stay.
- What it did: "Amal has already checked in."

### For the owner to decide
None of these breaks a rule in NOTES.md or README.md, but each could hurt.
- **A chain can make a guest with two bookings in a row change rooms.** Amal is checked in to Jasmine for 6–8 Jan, and has a second booking there for 8–11 Jan. Olive has a checked-in guest. Bo, who can't manage stairs, asks for 8–10 Jan, and the chain moves Amal's second booking to Atlas. The move is listed, but nothing says that Amal is in Jasmine now. Should there be a warning?
- **A stray `u` can lose a booking unnoticed.** Book Bo for 10–13 Jun, go back to today, and press `u`, which is next to `i`. It says only "Undone. Press u again to redo it.", and Bo's nights are out of sight. Checking Amal in then loses Bo for good. Should undo say what it took back?
- **For up to a minute after midnight, `y` can do nothing and say nothing.** The screen keeps yesterday's date until a key or its timer. `y` on an early check-in, on an offer that has now begun or on an entry that has now lapsed rightly saves nothing, but "The date has changed" never appears. `n` on the early question opens a new inquiry. A test expects the missing message, so it may be deliberate.
- **The cursor stays on yesterday when the program is left open overnight.** `h` and `p` then print yesterday's housekeeping list. It has yesterday's date on it, but there's no warning.
- **A bed that's added during a stay is never made up.** Amal is checked in to Cedar for 7–11 Jan, and `e` adds a single bed. Today's and tomorrow's lists say only "Tidy and change towels." The bed appears on yesterday's.
- **Rooms with French names can look the same in the lanes.** "Chambre Jasmin" and "Chambre Jaune" are both "Chambre J…". The panel and the housekeeping list have them whole.

### What else I tried
- 2,400 inquiries typed into 300 random books of my own, half of them with random rooms, and compared with a separate solver. That covered the fewest moves, the ties on late guests and waste, whom each move makes way for (in chains of up to three), each offer's dates, room and moves, and the promises and their order. All agreed, including 521 chains and 1,209 refusals with offers.
- Names with quotes, backslashes, JSON, escapes, control characters and invalid UTF-8, all of which left a book that reads back. Signed, hexadecimal and overflowing numbers of nights.
- An older book, a byte-order mark with Windows line ends, a repeated field, the same book twice in one file, missing fields and six rooms.
- A save and a print that hit a limit on file size, Ctrl-Z and `fg` in a form, a hang-up during an approval, Ctrl-C straight after `y`, a repeated `y`, a paste into the lanes, and function and keypad keys.
- The options in other orders, and folders such as `.`, `../demo` and `demo/`.
- Refusals of 3, 10 and 60 nights in six crowded years with 30 waiting, which took at most 0.6 s. Booking and undoing 2,000 times in one sitting left the program under 5 MB.
