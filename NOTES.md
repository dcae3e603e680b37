# Notes

## Rules that must always hold
1. Two stays never share a room on the same night. One may arrive on the day another leaves.
2. A guest who has checked in, or was promised a room, is never moved.
3. Every guest has one room for the whole visit, with the beds they need and no more stairs than they can manage.
4. A chain applies completely or not at all, even if the power fails.
5. A chain never changes anyone's dates, and never loses a stay.
6. Nothing changes until the host approves it, and then exactly what was shown happens.
7. I never turn a guest away when some chain would have made room, and never move more guests than I have to.
8. Two guests are never checked in to the same room at once, whatever their dates.
9. When a checked-in guest checks out, that day's list has their room to be stripped and cleaned, whatever I do afterward, unless I undo the check-out.
10. A checked-in guest can't be canceled.
11. Avoiding a late guest's room never costs a booking or an extra move.
12. Every offer, and every waiting entry that "fits", can be booked as shown. No nearer date, longer run or fitting entry is missed.
13. A waiting inquiry holds no night, moves nobody and is never booked without my approval.
14. Booking an entry leaves that guest either booked or still waiting, never both or neither, even after an undo, a failed save or a power cut.
15. An early check-in changes the arrival and checks the guest in together, or does neither. It never changes their departure, needs or promise.
16. `q` never ends the program with the screen's book unsaved, unless I've said yes to that.
17. Quitting never writes over a file, or saves anything that I haven't approved.
18. A new day never makes a key act on a stay that I didn't pick.

## Other rules
README.md says what a chain is, and who is overdue or late.

### Rooms and names
- A room has, and a party asks for, at most nine beds of each kind. A spare double can serve as a single, but two singles never count as a double.
- A room can't be changed in a way that wouldn't suit a guest who has it and hasn't checked out.
- The forms save each tab in a name as one space, and drop any space at its ends. The housekeeping list also prints a tab as one space, leaves out direction marks (U+061C, U+200E, U+200F, U+202A to U+202E and U+2066 to U+2069), and gives any other control character as "�".
- The approval's title, the offers, the waiting list and the panel under the lanes shorten a name that doesn't fit, and never the dates. In that panel, a room's name is shortened only once the guest's is down to ten columns.

### Chains
- A chain has no cut-off, and the host decides whether it's too long.
- Of the shortest chains, the one that gives out the fewest late guests' rooms for tonight is offered, though the host can still choose such a room. A room is given out for tonight to a stay that didn't have it for tonight before, even by an edit. If chains still tie, the least waste in the rooms given out wins: each unused place to sleep counts one, as does each further flight that the party could have climbed.
- The search leaves an overdue guest where they are, since they may be in the room already, but the host can move them with `m`. An edit that has a stay begin before today keeps its room too. If a guest becomes overdue while a chain that moves them is on the screen, `y` searches again and saves nothing.
- An inquiry may begin before today, with a warning, so that guests who are already here can be entered.

### Offers and the waiting list
- An inquiry is refused when no chain opens any room that it may have, and trying another room then changes only the reason. Edits, moves, needs that no room (or the promised one) suits, and a blocked room while another is open get neither offers nor `w`.
- Offers keep the guest's needs and any promised room, and the earlier and the later one keep the number of nights. Among shorter runs that tie, the fewest moves win, and then the earliest. An offer's chain is the one that typing its dates would give.
- The promises that a refusal names are in order of arrival and then lane.
- `w` saves a refused inquiry as it was asked, unless its arrival is before today or an identical one is waiting. Identical means the same dates, needs and promised room, and the name spelled the same.
- The waiting list is in the order added. Each entry is judged alone: "lapsed" if its arrival is before today, and otherwise "fits" or "no room". A lapsed entry can only be removed. While any fit, the lanes' screen says how many, and names the first.
- An entry leaves the list only when it's approved from there, on its own dates or an offer's, or is removed. Approving returns to the lanes, and removing to the list.

### Checking in and out
- A guest can check in once the room's last guest has checked out. After that their arrival can't be edited. After checking out nothing can, and `i` says that they've checked out.
- Before the arrival day, `i` asks first, and `y` makes today the arrival, checks the guest in to their own room and puts the cursor on tonight. If another stay has the room on any of the extra nights, or somebody is still checked in to it, `i` says who and doesn't ask. For a room that another stay holds, it points to `e`, which finds any chain.
- Checking out early frees the remaining nights, but never the first.
- A past stay that was never checked in can be checked out, to close it.
- A late guest holds no extra nights. They're named when the cursor is in their lane, when a chain gives out their room, and on today's housekeeping list.

### Housekeeping
- The rooms are listed by job: Changeover, Arrival, Departure, Stayover and Empty.
- Each stay has its own "leaves. Strip the beds and clean." line, on one day's list. For a guest who checked in and then out, it's the day of the check-out. For a late guest it's today, after "Knock first". Otherwise it's the departure date, as it is for a stay that was closed without a check-in, or a check-out whose day an older book didn't record.
- With that line, an Empty room becomes a Departure and an Arrival a Changeover, and another guest's Stayover remains one. A guest who checks out on their arrival day isn't listed as arriving.
- Canceling a stay removes it from the book and frees its nights. Its cleaning remains listed only if the day of its check-out was recorded.

### The screen and the date
- When the panel under the lanes is short of rows, it drops the legend, the room, the needs, the status, the "Overdue" line and the stay's line, in that order. The warning about a late guest stays, even if a very long notice has to be cut for it.
- Backing out of a move or an edit puts the cursor back on that stay.
- Today is the date in the computer's time zone. The screen notices a new day at the next key, or within a minute.
- A cursor on the old today then moves at once to the new today, in its lane, and an open housekeeping list turns with it. On any other night, or under a form, a search's result or a question, it stays put, even once that's closed. A key in the lanes that's typed before they show the move goes by where the cursor was, though `h` gives the new day's list. The cursor moves once whatever that key opened is closed, unless the host has put it on a night or backed out of a move or an edit.
- On a new day the waiting list is judged again, and offers on the screen are worked out again. An offer's chain gives way to the new offers if its dates have begun or no longer fit, and an entry's search gives way to the list if the entry has lapsed.
- With the starting rooms, a year of bookings and 30 waiting, no key takes over a second, even for a refused inquiry of 60 nights.

### Undo and saving
- Undo lasts until quitting, even past midnight. Saving a stay or a room just as it was isn't a change.
- A change that can't be saved doesn't happen. If the file can't be read back either, the host is told that it may have the change.
- A file that's damaged or breaks a rule is refused, and never replaced by a new book.
- If something else changes or damages the file while the screen is open, the host restarts to open that file, or moves it away to keep the book on the screen, which the next change or quitting then saves.
- Quitting makes the book's folder again if that's missing too. `y` to "Quit anyway?" saves nothing, even if the file has been moved away since the question. If Ctrl-C or a signal leaves the book unsaved, standard error says why.
