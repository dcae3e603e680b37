# Guesthouse Room Shuffle

Room lanes for a guesthouse with seven rooms, in a terminal. When no room is free for the whole of a new inquiry, it finds the fewest reassignments that would open one, and shows them for approval. If none would, it offers other dates and a waiting list.

```text
                    Sun Mon Tue Wed Thu Fri Sat Sun Mon Tue Wed Thu Fri Sat Sun
                    10  11  12  13  14  15  16  17  18  19  20  21  22  23  24
▸ Jasmine    0↑1D    ·  +Visser                  ·  Haddad       ·   ·   ·   ·
  Olive      0↑1D1S ‹Okafor      ·   ·  Lindqvist        ·   ·   ·   ·   ·   ·
  Saffron    1↑1D   ‹●…  ·   ·  →Moreau          ·   ·   ·   ·   ·   ·   ·   ·
  Mint       1↑2S   ‹Dubois  ·  Silva        ·   ·   ·   ·   ·   ·   ·   ·   ·
  Cedar      1↑1D2S ‹Schmidt             ·  ◆Alaoui          ·   ·   ·   ·   ·
  Indigo     2↑1D1S García           ·   ·   ·  Murphy           ·   ·   ·   ·
  Atlas      2↑1D   ‹◆Kowalski   ·  →Rossi          Chen     ·   ·   ·   ·   ·
  Free rooms         1   1   2   2   2   2   2   3   2   3   5   7   7   7   7
╭ Visser, Mon 11 Jan 2027 – Sun 17 Jan 2027 ───────────────────────────────────╮
│ Jasmine for Visser, with 2 other stays moved.                                │
│ 1. Moreau (13 Jan – 17 Jan): Jasmine → Saffron, to make way for Visser       │
│ 2. Rossi (14 Jan – 18 Jan): Saffron → Atlas, to make way for Moreau          │
```

## Running it
Build it with `stet build`, and use a terminal of at least 80 by 24.

    tmp/main                       # opens the book in ./guesthouse, or starts an empty one
    tmp/main demo --sample         # starts a book of sample stays in ./demo
    tmp/main demo --housekeeping   # prints today's list. For another day, add --day 2027-01-11

To see a chain in the sample, press → three times, then `n`. Type a name, Tab twice, `6` and Enter. That offers a chain of one move, and ↑ twice gives the one above. `y` approves it.

| Key | What it does |
|-|-|
| arrows, `[` `]`, Page Up and Down, `t` | Move by a room or a night, a week or four weeks, or back to today |
| `n` | Take a new inquiry, with its beds, trouble with stairs and any promised room |
| `m` | Move the stay under the cursor to another lane, with a chain if that's taken |
| `e` | Edit the stay's name, dates or needs, with a chain if it no longer fits |
| `y`, ↑ ↓, Esc | While a chain is shown: approve it, try another room, or go back |
| `1` `2` `3`, `w` | When an inquiry is refused: see the chain for the earlier, later or shorter offer, or put the inquiry on the waiting list |
| `w` | Show the waiting list, and who fits now. There, Enter searches for an entry, and `x` removes it |
| `p` | Promise the stay its room, or take the promise back |
| `i`, `o` | Check in the stay under the cursor, or check out whoever is in that room. For a guest who is up to seven days early, `i` asks, and `y` makes today their arrival |
| `x`, `u` | Cancel the stay unless its guest is checked in, or undo the last change |
| `h` | Show the housekeeping list for the cursor's day. There, `p` prints it to a text file in the book's folder |
| `r` | Change the room's name, floor and beds |
| `q` | Quit. Each change is saved as it's made, in book.json, and `q` saves the book again if that file is missing. If that fails, or the file is unreadable or has a different book, it says so and asks first |

Ctrl-C, closing the terminal and a signal to stop also save the book if its file is missing. But they never ask, and never write over a file. So if book.json is damaged, has a different book or can't be saved, they lose the book that's on the screen.

## What's proved
Three things are only tested, for every rule below: that nothing panics or hangs, that the keys and forms ask for the right thing about the right guest, and that the answer is put into the right words on the screen or the page.

A guest is *overdue* if they were due before today and haven't checked in, and *late* if they're still checked in and were due out before today.

**The book** (src/book.stet). The first three hold for every book, even one that was read from an edited file.
- Two stays never share a room on the same night.
- Two guests are never checked in to the same room, whatever their dates.
- Everyone who hasn't checked out has a room with enough beds, and no more stairs than they can manage.
- No change moves a guest who is checked in or promised a room. For undo, which puts back the earlier book whole, that's only tested.
- A chain applies completely or not at all. It's refused only if it would break one of those four rules.
- A promise changes only that stay's promise. A check-out changes only its status and the nights that it gives up. Canceling removes only that stay, and editing a room changes only that room.
- A check-in changes only that stay's status, and makes today the arrival of a guest who is early. It does both or neither, and never changes a departure, needs or a promise.
- A check-in is refused just when the guest is due more than seven days from today or has already checked in or out, another stay has the room on one of the extra nights, or somebody else is checked in to it.
- Canceling is refused just when the guest is checked in.
- A checked-in guest's check-out is recorded with its room and day, and no later change loses that, not even canceling the stay. Part of this is only tested: what undo and a restart do to the record, and that approving a chain keeps it once the stay is canceled.
- Adding or removing a waiting inquiry changes no stay, and nothing that's done to a stay or a room changes the waiting list. Adding is refused just when the arrival is before today, or the same inquiry is waiting.

**The chain that's offered** (src/planner.stet and src/search.stet). A request is an inquiry, a move or an edit, with any room that the host has picked for it.
- Guests who have checked in or out, or were promised a room, keep their rooms. So does an overdue guest, unless theirs is the stay that the host is moving or editing.
- If the request can be met without moving those guests, a chain is found, and the book accepts it. No other way has fewer moves, in a book of up to 100 million stays. Nor does one with as few moves give out fewer late guests' rooms for tonight.
- No stay is lost, and nobody's dates or needs change, apart from the one stay that the host is editing. The rooms, promises, statuses and waiting list are as they were.
- An inquiry is booked for the dates that were asked for, and in its promised room if it has one.
- Each listed move happens, and nobody else is moved but the guest that the chain is for.

**Offers and the waiting list** (src/offers.stet, src/openings.stet and src/waiting.stet). A chain here moves only guests who may be moved, as above, and has at most 500 million moves.
- Offers are worked out just when an inquiry has no chain, though it would get a room in an empty house. Each offer has a chain, keeps the guest's name, needs and promised room, and doesn't begin before today.
- The earlier and the later offer are the nearest arrivals, within 14 days, that have a chain for as many nights. The shorter offer is the longest run of the nights asked for that has a chain. Among runs that tie, the fewest moves win, and then the earliest. If an offer says "none", there's none.
- A promise is named just when taking it back alone would give the dates asked for a chain.
- An entry is "lapsed" just when its arrival is before today. Otherwise it "fits" just when it has a chain, and its number of moves is the fewest. That holds for the book and the date on the screen, after every change, undo, start and new day.
- The room and the number of moves on an offer's line, the order of the promises and working offers out again at midnight are only tested.

**Saving** (src/app.stet, src/main.stet and src/storage.stet). These say what's never saved. It's only tested that a good change does get saved, that the file gets all of it even if the power fails, and that the chain up for approval is the one that the search found.
- Looking for a chain changes neither the book nor any file. Approving saves nothing but the chain that was up for approval. If the search began from a waiting entry, the same save takes an entry off the list. That it's the booked guest's entry is only tested.
- Every approval checks again that the chain moves no overdue guest, in case the date has changed. The host can still move one with `m`, or by putting off their arrival.
- An early guest's new arrival and their check-in go into the same save. `i` by itself saves no change to anyone's dates, and the question about an early guest goes away when the date changes. When it's asked, and that `y` checks in the guest that it names, are only tested.
- A change that's being saved takes effect on the screen just when the save succeeds, or the file is read back and has it.
- The file is checked before every change, and isn't saved over if it's unreadable or something else has changed the book. An edit in the instant between that check and the save can still be lost.
- `q` quits only if the file has just been found to have the screen's book, that book has just been saved, or the host has answered yes to the question.
- Quitting saves only the approved book, only if the file is missing, and by a call that refuses to replace a file. Answering the question touches no file. That Ctrl-C, closing the terminal and signals do save is only tested.
- A new book is started only if the file is missing, so a damaged one isn't replaced.
- A stay, a waiting inquiry or a canceled stay's check-out is the same after being turned into the file's record and back. That the whole book is written and read back is only tested.

**A new day** (src/app.stet)
- In the lanes and the lists, a cursor that's shown on today follows the date, and one on any other night stays there. That it stays put under a form, a search's result or a question is only tested.
- The change of date itself never changes the room and night that a key in the lanes goes by. It's only tested that keys go by the moved cursor once the screen has shown it, and no sooner.

**Housekeeping** (src/housekeeping.stet)
- Every room gets the job that its stays call for on that day. The rooms are listed by job: changeover, arrival, departure, stayover, empty. A guest leaves on the day of their recorded check-out, today if they're late, and otherwise on their departure date.
- On the day of a recorded check-out, that room's task says to strip the beds and clean. That each guest has a line of their own, on just one day, is only tested.
- The beds chosen for an arrival are ones that the room has, and are enough for the party if the room has enough.

## What's checked at run time
- A stay lasts at least one night, and no name is blank.
- The forms, and reading the file, refuse two rooms of one name, and a room or a party with no bed.

## What's only tested
- Among chains that tie on moves and late guests' rooms, the one that wastes least is offered, and each move comes after the one that it makes way for. Plans are compared with brute force on random books of up to 18 stays and some late guests, with random rooms and every kind of stay and request.
- Offers are compared with planning every pair of dates, and named promises with taking each one back, on random books. A refusal and the waiting list keep their dates whole, with random names.
- The reason that's given when there's no chain, on fixed examples.
- What each key does, and that a chain waits for `y`. After each key of a random run, the whole book, with its waiting list, is compared with a model, through undo, cancellations, new days and a full disk.
- After a crash, a power cut or a full disk, the file has all of a chain or an early check-in or none of it, and an entry's guest is either booked or waiting, even during an undo. A second copy of the program can't open the same book.
- The housekeeping page's words, including the warning about a guest who hasn't checked out. They're compared with a model on random books. Random names print without their direction marks and tabs, in columns that line up.
- Each guest's cleaning is compared with a diary through random check-outs, cancellations, undo, new days and restarts. A book from before check-outs were recorded still opens.
- The screen's warning about a guest who hasn't checked out, and where Esc leaves the cursor, on random books. The approval's title keeps its dates, with random names.
- The panel under the lanes keeps its warning, dates and border, with random names, sizes and notices.
- The forms, the rest of the screen and the page's layout, on fixed examples.
- test/large.py books a stay among 8,372 others, which include three years of bookings that can all be moved. The search took half a second and 100 MB there, and a refusal with its offers a little over a second and 200 MB.
- test/busy_year.py checks that the slowest keys take under a second, on three hard years with 30 waiting. A refused inquiry of 60 nights took up to half a second, and a change a tenth. Much longer refusals are slower: 320 nights took about a second. The script needs an optimized build, as from `stet test --thorough --scripts`.
