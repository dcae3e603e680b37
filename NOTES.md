# Notes

## Open questions about the spec
- **What are the seven rooms?** The spec doesn't describe them. A new book starts with seven made-up rooms, and the host can change each one's name, floor and beds.
- **How short is a short chain?** There is no cut-off. The program offers the chain with the fewest moves, and the host decides whether it's too long.
- **What does "prints" mean for the housekeeping list?** The list is shown on the screen, written to a text file, or sent to standard output. The program doesn't talk to a printer.
- **Can a promise be taken back?** Yes, by the host, as a step of its own. Until then nothing moves that guest.
- **When is a room cleaned if its guest leaves late?** The housekeeping list goes by the booked dates. It warns of a guest who hasn't checked out, but doesn't list the cleaning again on the day that they really go, unless the host extends the stay with `e` first. So the next arrival's list says only to make up the beds. The alternative is to record the day of each check-out, which would list a second cleaning whenever the host had just forgotten `o`.
- **Should a guest who hasn't checked out on time hold tonight?** They don't, so their room can be offered, with a warning, even when others are empty. Holding it could turn an inquiry away over a forgotten `o`.
- **Can a room be let again on the day that its guest checks in and out?** No. They keep their first night, and that day's list still has them arriving, unless the host cancels the stay. The alternative is to free the night and list a cleaning.
- **Should a guest who has checked in be cancelable?** They are, with the usual question. Their room is then free, and no cleaning is listed. The alternative is to insist on a check-out.
- **Should undo last past midnight?** It does, so it can put an overdue guest back in their earlier room, and says only "Undone". The alternative is to forget it each day.

## Rules that must always hold
1. Two stays never share a room on the same night. One may arrive on the day another leaves.
2. A guest who has checked in, or was promised a room, is never moved.
3. Every guest has one room for the whole visit, with the beds they need and no more stairs than they can manage.
4. A chain applies completely or not at all, even if the power fails.
5. A chain never changes anyone's dates, and never loses a stay.
6. Nothing changes until the host approves it, and then exactly what was shown happens.
7. I never turn a guest away when some chain would have made room, and never move more guests than I have to.
8. Two guests are never checked in to the same room at once, whatever their dates.

## Other rules
- A spare double bed can serve as a single. Two singles never count as a double.
- A room has, and a party asks for, at least one bed and at most nine of each kind. Two rooms can't be given the same name.
- Among chains of the same length, the one that wastes the fewest beds and low floors is offered. Each unused place to sleep counts one, as does each further flight that the party could have climbed, in the rooms that the chain gives out.
- A guest who was due before today and hasn't checked in is overdue. The search leaves them where they are, since they may be in the room already, but the host can move them with `m`. An edit that has a stay begin before today keeps its room too. If a guest becomes overdue while a chain that moves them is on the screen, `y` searches again and saves nothing.
- An inquiry may begin before today, with a warning, so that guests who are already here can be entered.
- A guest can check in from their arrival day on, once the room's last guest has checked out. After that their arrival can't be edited, and after checking out nothing can.
- Checking out early frees the remaining nights, but never the first. A guest who hasn't checked out on time holds no extra nights. They're named when the cursor is in their lane, when a chain gives out their room, and on today's housekeeping list.
- A past stay that was never checked in can be checked out, to close it.
- Any stay can be canceled, which removes it from the book.
- A room can't be changed in a way that wouldn't suit a guest who has it and hasn't checked out.
- Backing out of a move or an edit puts the cursor back on that stay.
- Undo goes back one change, and is forgotten at quitting. Saving a stay or a room just as it was isn't a change.
- A change that can't be saved doesn't happen. If the file can't be read back either, the host is told that it may have the change.
- A file that's damaged or breaks a rule is refused and left as it is.
- If something else changes or damages the file while the screen is open, nothing is saved over it. The host restarts to open that file, or moves it away to keep the book on the screen.
- Today is the date in the computer's time zone.
