#!/usr/bin/env python3
"""Runs the built program, PROGRAM, on twenty years of past stays and three years of bookings.

The bookings are the search's hardest case: every room suits every guest, nobody is pinned, and the
house is never empty, so nearly every arrangement of the rooms stays possible throughout.
"""
import datetime
import json
import os
import subprocess

from screen import BOOK, DOWN, LEFT, PROGRAM, RIGHT, TODAY, day, open_screen, press, quit_screen


def make_book():
    beds = {"doubles": 1, "singles": 0}
    rooms = [{"name": f"Room{n}", "floor": "courtyard", "beds": beds} for n in range(7)]
    # Each room is free for one night in seven, and no two of them on the same night.
    stays = [
        {
            "guest": f"Guest{room}.{arrival}",
            "arrival": day(arrival),
            "departure": day(arrival + 6),
            "needs": {"beds": beds, "stairs": "no_trouble"},
            "room": room,
            "is_promised": False,
            "status": "checked_out" if arrival < -6 else "checked_in" if arrival < 0 else "booked",
        }
        for room in range(7)
        for arrival in range(room - 20 * 364, 3 * 364, 7)
    ]
    return {"rooms": rooms, "stays": stays}


before = make_book()
os.mkdir("guesthouse", 0o700)
with open(BOOK, "w") as file:
    json.dump(before, file)

child, terminal = open_screen()
press(terminal, f"nVisser\t\x15{day(1000)}\t3\r", "for Visser, with")
press(terminal, "y", "Done:")
quit_screen(child, terminal)

with open(BOOK) as file:
    *others, added = json.load(file)["stays"]
assert (added["guest"], added["arrival"], added["departure"]) == ("Visser", day(1000), day(1003))
assert len(others) == len(before["stays"])
moved = [(old, new) for old, new in zip(before["stays"], others) if old != new]
assert moved, "no room was free for three nights"
for old, new in moved:
    assert old["status"] == "booked" and {**old, "room": new["room"]} == new
in_order = sorted(others + [added], key=lambda stay: (stay["room"], stay["arrival"]))
for first, second in zip(in_order, in_order[1:]):
    assert first["room"] != second["room"] or first["departure"] <= second["arrival"]
print(f"{len(others)} stays, {len(moved)} moved")

listed = subprocess.check_output([PROGRAM, "--housekeeping", "--day", day(1000)], text=True)
assert "Visser arrives for 3 nights." in listed

# Visser filled the house, so the next guest is refused, waits and is booked on the later offer.
child, terminal = open_screen()
press(terminal, f"nBo\t\x15{day(1000)}\t3\r", "Shorter:")
press(terminal, "w", "list.")
press(terminal, "w\r2", "for Bo, with")
press(terminal, "y", "Done:")
quit_screen(child, terminal)

with open(BOOK) as file:
    saved = json.load(file)
assert saved["waiting"] == [] and saved["stays"][-1]["arrival"] == day(1003)

# Room6's guest came yesterday. They leave early, and then their stay is canceled.
child, terminal = open_screen()
press(terminal, DOWN * 6 + "oy", "checked out.")
press(terminal, LEFT + "xy", "canceled.")
quit_screen(child, terminal)

# Room1's guest leaves today, and the next, who is due tomorrow, turns up early.
child, terminal = open_screen()
press(terminal, DOWN + "oy", "checked out.")
quit_screen(child, terminal)
child, terminal = open_screen()
press(terminal, DOWN + RIGHT + "iy", "checked in.")
quit_screen(child, terminal)

with open(BOOK) as file:
    [early] = [stay for stay in json.load(file)["stays"] if stay["guest"] == "Guest1.1"]
assert (early["status"], early["departure"]) == ("checked_in", day(7))
assert day(0) <= early["arrival"] <= datetime.date.today().isoformat()

# Midnight may have passed since the script began.
lists = [
    subprocess.check_output([PROGRAM, "--housekeeping", "--day", day(offset)], text=True)
    for offset in range((datetime.date.today() - TODAY).days + 1)
]
assert "[ ] Room6  Departure   Guest6.-1 leaves. Strip the beds and clean." in "".join(lists)
