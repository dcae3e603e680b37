# Guesthouse Room Shuffle

Room lanes for a guesthouse with seven rooms, in a terminal. When no room is free for the whole of a new inquiry, it finds the fewest reassignments that would open one, and shows them for approval.

```text
                    Sun Mon Tue Wed Thu Fri Sat Sun Mon Tue Wed Thu Fri Sat Sun
                    10  11  12  13  14  15  16  17  18  19  20  21  22  23  24
▸ Jasmine    0↑1D    ·  +Visser                  ·  Haddad       ·   ·   ·   ·
  Olive      0↑1D1S ‹Okafor      ·   ·  Lindqvist        ·   ·   ·   ·   ·   ·
  Saffron    1↑1D   ‹●…  ·   ·  →Moreau          ·   ·   ·   ·   ·   ·   ·   ·
  Mint       1↑2S   ‹Dubois  ·  Silva        ·   ·   ·   ·   ·   ·   ·   ·   ·
  Cedar      1↑1D2S ‹Schmidt             ·  ◆Alaoui          ·   ·   ·   ·   ·
  Indigo     2↑1D1S García           ·   ·   ·  Murphy           ·   ·   ·   ·
  Atlas      2↑1D   ‹◆Kowalski   ·  →Rossi          Chen     ·   ·   ·   ·   ·
  Free rooms         1   1   2   2   2   2   2   3   2   3   5   7   7   7   7
╭ Visser, Mon 11 Jan 2027 – Sun 17 Jan 2027 ───────────────────────────────────╮
│ Jasmine for Visser, with 2 other stays moved.                                │
│ 1. Moreau (13 Jan – 17 Jan): Jasmine → Saffron, to make way for Visser       │
│ 2. Rossi (14 Jan – 18 Jan): Saffron → Atlas, to make way for Moreau          │
```

## Running it
Build it with `stet build`, and use a terminal of at least 80 by 24.

    tmp/main                       # opens the book in ./guesthouse, or starts an empty one
    tmp/main demo --sample         # starts a book of sample stays in ./demo
    tmp/main demo --housekeeping   # prints today's list. For another day, add --day 2027-01-11

To see a chain in the sample, press → three times, then `n`. Type a name, Tab twice, `6` and Enter. That offers a chain of one move, and ↑ twice gives the one above. `y` approves it.

| Key | What it does |
|-|-|
| arrows, `[` `]`, Page Up and Down, `t` | Move by a room or a night, a week or four weeks, or back to today |
| `n` | Take a new inquiry, with its beds, trouble with stairs and any promised room |
| `m` | Move the stay under the cursor to another lane, with a chain if that's taken |
| `e` | Edit the stay's name, dates or needs, with a chain if it no longer fits |
| `y`, ↑ ↓, Esc | While a chain is shown: approve it, try another room, or go back |
| `p` | Promise the stay its room, or take the promise back |
| `i`, `o` | Check in the stay under the cursor, or check out whoever is in that room |
| `x`, `u` | Cancel the stay, or undo the last change |
| `h` | Show the housekeeping list for the cursor's day. There, `p` prints it to a text file in the book's folder |
| `r` | Change the room's name, floor and beds |
| `q` | Quit. Every change has been saved already, in book.json |

## What's proved
These hold for every book, and every way of changing one (src/book.stet).
- Two stays never share a room on the same night, even in a book that was read from an edited file.
- Everyone who hasn't checked out has a room with enough beds, and no more stairs than they can manage.
- No change moves a guest who is checked in or promised a room. Undo is only tested, since it puts back the earlier book whole.
- A chain applies completely or not at all. It's refused only if it would break one of those three rules.
- A chain loses no stay and changes nobody's dates, apart from the one stay that the host is editing. An inquiry is booked for the dates that were asked for, and in its promised room if it has one.
- Nobody is checked in to a room that another guest is still checked in to.

The search itself isn't proved. The book checks each chain that it finds, on every call, before the host sees it.

## What's only tested
- The search finds a chain whenever there is one, and has the fewest moves. It's compared with trying every room for every stay, on small random books.
- The moves that are shown are the ones that happen, and only after `y`.
- After a crash, a power cut or a full disk, the file has all of a chain or none of it. A second copy of the program can't open the same book.
- The forms, the screen, reading and writing the file, and the housekeeping list.
- test/large.py books a stay among 8,372 others, which include three years of bookings that can all be moved. The search took half a second and 100 MB there.
