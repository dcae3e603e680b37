# Notes

## Open questions about the spec
None.

## Rules that must always hold
1. Two stays never share a room on the same night. One may arrive on the day another leaves.
2. A guest who has checked in, or was promised a room, is never moved.
3. Every guest has one room for the whole visit, with the beds they need and no more stairs than they can manage.
4. A chain applies completely or not at all, even if the power fails.
5. A chain never changes anyone's dates, and never loses a stay.
6. Nothing changes until the host approves it, and then exactly what was shown happens.
7. I never turn a guest away when some chain would have made room, and never move more guests than I have to.
8. Two guests are never checked in to the same room at once, whatever their dates.
9. When a checked-in guest checks out, that day's list has their room to be stripped and cleaned, whatever I do afterward, unless I undo the check-out.
10. A checked-in guest can't be canceled.
11. Avoiding a late guest's room never costs a booking or an extra move.
12. Every offer, and every waiting entry that "fits", can be booked as shown. No nearer date, longer run or fitting entry is missed.
13. A waiting inquiry holds no night, moves nobody and is never booked without my approval.
14. Booking an entry leaves that guest either booked or still waiting, never both or neither, even after an undo, a failed save or a power cut.
15. An early check-in changes the arrival and checks the guest in together, or does neither.
16. An early check-in never changes the guest's departure, needs or promise.
17. `q` never ends the program with the screen's book unsaved, unless I've said yes to that.
18. Quitting never writes over a file, or saves anything that I haven't approved.
19. A new day never makes a key act on a stay that I didn't pick.

## Other rules
- A new book starts with seven made-up rooms, and the host can change each one's name, floor and beds.
- A spare double bed can serve as a single. Two singles never count as a double.
- A room has, and a party asks for, at least one bed and at most nine of each kind. Two rooms can't be given the same name.
- The forms save each tab in a guest's or a room's name as one space, and drop any space at its ends.
- A chain has no cut-off. The one with the fewest moves is offered, and the host decides whether it's too long.
- Among chains of the same length, the one that gives out the fewest late guests' rooms for tonight is offered, though the host can still choose such a room. A room is given out for tonight to a stay that didn't have it for tonight before, even by an edit of that stay's dates.
- Among chains that still tie, the one that wastes the fewest beds and low floors is offered. Each unused place to sleep counts one, as does each further flight that the party could have climbed, in the rooms that the chain gives out.
- The approval's title, the offers and the waiting list shorten a name that doesn't fit, and never the dates.
- So do a stay's line, the warning about a late guest and the "Overdue" line in the panel under the lanes. There a room's name is shortened only once the guest's is down to ten columns.
- When that panel is short of rows, it drops the legend, the room, the needs, the status, the "Overdue" line and the stay's line, in that order. The warning stays, even if a very long notice has to be cut for it.
- An inquiry is refused when no chain opens any room that it may have. It then gets three offers: as many nights from the nearest earlier arrival that has a chain, the same from the nearest later one, each at most 14 days away, and the longest unbroken run of its nights that has a chain. Among runs that tie, the fewest moves win, and then the earliest.
- Offers keep the guest's needs and any promised room, and never begin before today. An offer's chain is the one that typing its dates would give.
- A refusal names each guest whose promise, taken back alone, would let the dates asked for fit, in order of arrival and then lane.
- Trying another room on a refusal changes only the reason. Edits, moves, needs that no room (or the promised one) suits, and a blocked room while another is open get neither offers nor `w`.
- `w` saves a refused inquiry as it was asked, unless its arrival is before today or an identical one is waiting. Identical means the same dates, needs and promised room, and the name spelled the same.
- The waiting list is in the order added. Each entry is judged alone against the current book: "lapsed" if its arrival is before today, and otherwise "fits", with its moves, or "no room". A lapsed entry can only be removed.
- Approving an entry, on its own dates or an offer's, books it and takes it off the list in one change, and returns to the lanes. Removing one returns to the list.
- Booking an inquiry that's typed with `n` leaves an identical entry on the waiting list.
- While any entries fit, the lanes' screen says how many, and names the first.
- At midnight the waiting list is judged again, and offers on the screen are worked out again. An offer's chain gives way to the new offers if its dates have begun or no longer fit, and an entry's search gives way to the list if the entry has lapsed.
- With the starting rooms, a year of bookings and 30 waiting, no key takes over a second, even for a refused inquiry of 60 nights.
- The host can take back a promise, as a step of its own. Until then nothing moves that guest.
- A guest who was due before today and hasn't checked in is overdue. The search leaves them where they are, since they may be in the room already, but the host can move them with `m`. An edit that has a stay begin before today keeps its room too. If a guest becomes overdue while a chain that moves them is on the screen, `y` searches again and saves nothing.
- An inquiry may begin before today, with a warning, so that guests who are already here can be entered.
- A guest can check in from seven days before their arrival on, once the room's last guest has checked out. After that their arrival can't be edited, and after checking out nothing can.
- Before the arrival day, `i` asks first. `y` makes today the arrival, checks the guest in to their own room and puts the cursor on tonight, as one change. If the date changes, the question goes away and nothing is saved.
- An early check-in is refused, with no question, if another stay has the room on any of the extra nights, or somebody is still checked in to it. The host is told who. If another stay holds the room, `i` moves nobody, and points to `e`, which finds any chain.
- Checking out early frees the remaining nights, but never the first.
- A guest who is still checked in, and was due out before today, is late. They hold no extra nights. They're named when the cursor is in their lane, when a chain gives out their room, and on today's housekeeping list.
- A past stay that was never checked in can be checked out, to close it. `i` on a closed or checked-out stay says that the guest has checked out.
- Each stay's "leaves. Strip the beds and clean." line is on one day's list. For a guest who checked in and then out, it's the day of the check-out. For a late guest it's today, after "Knock first". Otherwise it's the departure date, as it is for a stay that was closed without a check-in, or a check-out whose day an older book didn't record.
- With that line, an Empty room becomes a Departure and an Arrival a Changeover, and another guest's Stayover remains one. Each guest who leaves a room that day gets a line.
- A guest who checks out on their arrival day isn't listed as arriving.
- The housekeeping list is shown on the screen, written to a text file or sent to standard output. The program doesn't talk to a printer.
- In guests' and rooms' names, that list leaves out direction marks (U+061C, U+200E, U+200F, U+202A to U+202E and U+2066 to U+2069), and gives each tab as one space and any other control character as "�". The book keeps the names as they were saved.
- Canceling a stay removes it from the book and frees its nights. Its cleaning remains listed only if the day of its check-out was recorded.
- A room can't be changed in a way that wouldn't suit a guest who has it and hasn't checked out.
- When the date changes, a cursor on the old today moves at once to the new today, in its lane, and an open housekeeping list turns with it. If it's on any other night, or a form, a search's result or a question is open at that moment, it stays put, even once that's closed.
- A key in the lanes that's typed before they show that move goes by where the cursor was, though `h` gives the new day's list. The cursor moves afterward, once any question or form that the key opened is closed, unless the host has put it on a night or backed out of a move or an edit.
- Backing out of a move or an edit puts the cursor back on that stay.
- Undo goes back one change, and is forgotten at quitting. It lasts past midnight, so it can put an overdue guest back in their earlier room. Saving a stay or a room just as it was isn't a change.
- A change that can't be saved doesn't happen. If the file can't be read back either, the host is told that it may have the change.
- A file that's damaged or breaks a rule is refused and left as it is.
- If something else changes or damages the file while the screen is open, nothing is saved over it. The host restarts to open that file, or moves it away to keep the book on the screen, which the next change or quitting then saves.
- Quitting makes the book's folder again if that's missing too. `y` to "Quit anyway?" saves nothing, even if the file has been moved away since the question.
- If Ctrl-C or a signal leaves the screen's book unsaved, standard error says why. The exit status is the same either way.
- Today is the date in the computer's time zone.
