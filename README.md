# Guesthouse Room Shuffle

This terminal program keeps the bookings of a guesthouse with seven rooms, and draws each room as a lane of nights. Often no room is free for the whole of a new visit, though one would be if a few other guests were given different rooms. Such a set of moves is called a *chain*. The program finds the shortest chain and shows it to you for approval. Nobody's dates change, and nobody changes rooms midway.

If there's no chain, it offers other dates and a waiting list. It also checks guests in and out, and prints the housekeeping list. All of your rooms, stays and waiting inquiries make up the *book*, which is saved as book.json.

## Fitting in a guest
In a terminal of at least 80 by 24, build the program and start a sample book in a new folder called demo:

    stet build
    tmp/main demo --sample

Press → three times, and then `n` for a new inquiry. Type `Visser`, press Tab twice, type `6` and press Enter. The sample's dates depend on today's. On 8 January 2027, the screen has this:

```text
                    Sun Mon Tue Wed Thu Fri Sat Sun Mon Tue Wed Thu Fri Sat Sun
                    10  11  12  13  14  15  16  17  18  19  20  21  22  23  24
  Jasmine    0↑1D    ·   ·   ·  Moreau           ·  Haddad       ·   ·   ·   ·
  Olive      0↑1D1S ‹Okafor      ·   ·  Lindqvist        ·   ·   ·   ·   ·   ·
▸ Saffron    1↑1D   ‹●… +Visser                  ·   ·   ·   ·   ·   ·   ·   ·
  Mint       1↑2S   ‹Dubois  ·  Silva        ·   ·   ·   ·   ·   ·   ·   ·   ·
  Cedar      1↑1D2S ‹Schmidt             ·  ◆Alaoui          ·   ·   ·   ·   ·
  Indigo     2↑1D1S García           ·   ·   ·  Murphy           ·   ·   ·   ·
  Atlas      2↑1D   ‹◆Kowalski   ·  →Rossi          Chen     ·   ·   ·   ·   ·
  Free rooms         1   1   2   2   2   2   2   3   2   3   5   7   7   7   7
╭ Visser, Mon 11 Jan 2027 – Sun 17 Jan 2027 ───────────────────────────────────╮
│ Saffron for Visser, with 1 other stay moved.                                 │
│ 1. Rossi (14 Jan – 18 Jan): Saffron → Atlas, to make way for Visser          │
```

Press `y` to approve the chain, and `q` to quit. Then you can run these:

    tmp/main demo                  # opens that book again
    tmp/main demo --housekeeping   # prints today's list. For another day, add --day 2027-01-11
    tmp/main                       # opens your own book in ./guesthouse, or starts an empty one

| Key | What it does |
|-|-|
| arrows, `[` `]`, Page Up and Down, `t` | Move by a room or a night, a week or four weeks, or back to today. |
| `n` | Take a new inquiry, with its beds, trouble with stairs and any promised room. |
| `m`, `e` | Move or edit the stay under the cursor, with a chain if that needs one. |
| `y`, ↑ ↓, Esc | While a chain is shown, approve it, try another room or go back. |
| `1` `2` `3`, `w` | When an inquiry is refused, see the earlier, later or shorter offer, or put it on the waiting list. |
| `w` | Show the waiting list. There, Enter searches for an entry, and `x` removes it. |
| `p` | Promise the stay its room, or take the promise back. |
| `i`, `o` | Check in the stay under the cursor, up to seven days early, or check out whoever is in that room. |
| `x`, `u` | Cancel the stay, or undo the last change. |
| `h` | Show the housekeeping list for the cursor's day. There, `p` prints it to a text file in the book's folder. |
| `r` | Change the room's name, floor and beds. A new book starts with seven made-up rooms. |
| `q` | Quit. |

## Limits
A guest is *overdue* if they were due before today and haven't checked in. They're *late* if they were due out before today and are still checked in. The lanes mark both as "overdue".

- Each change is saved as it's made, but never over a book.json that's unreadable or that something else has changed. An outside edit in the instant between that check and the save can still be lost.
- `q` saves the book again if its file is missing. If that fails, or the file is unreadable or has a different book, it says so and asks before quitting.
- Ctrl-C, closing the terminal and a signal to stop also save the book if its file is missing. But they never ask, and never write over a file. So if book.json is damaged, has a different book or can't be saved, they lose the book that's on the screen.
- Housekeeping lists an overdue guest as a stayover, even in a room that they've just been moved to. It doesn't make up a bed that's added during a stay.
- Two bookings in a row for one guest are separate stays, so a chain can move the second unless it's promised.
- Undo goes back only one change, even for a mistaken early check-in.
- An edit into the past gets no warning.

[NOTES.md](NOTES.md) has the rest of the rules, and [AGENTS.md](AGENTS.md) has a map of the code.

## What's proved
`stet prove --thorough` proves the following for every input.

**The book keeps the house's rules,** even if it was read from an edited file. Two stays never share a room on the same night, and two guests are never checked in to one room. Everyone who hasn't checked out has enough beds, and no more stairs than they can manage.

**A change does only what it's for.** A chain or a check-in happens completely or not at all, and is refused only if it would break a rule. Nothing that you do to a stay or a room moves a guest who is checked in or promised a room, or cancels one who is checked in. Undo is only tested. The waiting list holds no nights and moves nobody.

**The search finds the shortest chain whenever there is one.** It moves no overdue guest unless you ask it to, loses no stay and changes no dates but those that you're editing. The moves that it lists are just the ones that it makes. Among the shortest chains, it gives out the fewest late guests' rooms for tonight. "Shortest" and "fewest" hold for up to 100 million stays.

**Offers and the waiting list miss nothing.** The offers are the nearest earlier and later arrivals within 14 days, and the longest run of the nights asked for, that have a chain and don't begin before today. A promise is named just when taking it back alone would make room. A waiting entry that hasn't lapsed "fits" just when it has a chain in the current book, and its number of moves is the fewest. Chains of over 500 million moves don't count here.

**Searching saves nothing, and approving saves only the chain that's up for approval.** The file is checked before each change, and the book on the screen changes just when the save succeeds or the file is found to have it. `q` quits only if the file has the screen's book or you've answered yes, and quitting never writes over a file.

**At midnight, a cursor on today follows the date** in the lanes and the lists, and a question about an early check-in goes away.

**Housekeeping gives every room the job that its stays call for.** A room is stripped and cleaned on the day of a recorded check-out. The beds that are chosen for an arrival are ones that the room has, and are enough if it has enough.

## What's only tested
`stet test --thorough --scripts` tests the rest, with fixed examples, simulated failures and random runs that are compared with simple models.

- Nothing panics or hangs.
- Each key and form asks for the right thing about the right guest, even at midnight, and the chain that's up for approval is the one that the search found.
- The screen and the printed list have the right words and layout, even with long or odd names. That includes warnings, the reason for a refusal, and the room and the moves on an offer's line.
- Undo, which puts back the earlier book whole, moves no guest who is checked in or promised a room. Each guest's cleaning stays on one day's list through chains, cancellations, undo and restarts.
- A good change does get saved, and the whole book reads back, as does an older one. After a crash, a power cut or a full disk, the file has all of a change or none of it, so a waiting guest is either booked or still waiting.
- Ctrl-C, closing the terminal and signals save a missing file, and a second copy of the program can't open the same book.
- Among chains that still tie, the one that wastes least is offered, and each move is listed after the one that it makes way for.

The forms, and reading the file, check on every call that each stay has a night, each room and party has a bed, no name is blank and no two rooms share one.

## Speed
These timings are for the optimized build, which `stet build` writes to tmp/main and `stet release` to out/main. `stet test --thorough --scripts` tests that kind of build too. `stet run`, `stet build --dev` and a plain `stet test --scripts` use one that's several times slower.

- test/busy_year.py checks that the slowest keys take under a second, in three hard years with 30 waiting. On a slow computer, a refused inquiry of 60 nights took up to 0.9 s. Much longer refusals take longer, and a computer that's slower still can fail the script.
- test/large.py books a stay among 8,372 others. On that computer, the search took half a second, and a refusal with its offers a second and a half, in about 120 MB.
