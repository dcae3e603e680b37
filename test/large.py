#!/usr/bin/env python3
"""Runs the built program, PROGRAM, on twenty years of past stays and three years of bookings.

The bookings are the search's hardest case: every room suits every guest, nobody is pinned, and the
house is never empty, so nearly every arrangement of the rooms stays possible throughout.
"""
import datetime
import fcntl
import json
import os
import pty
import select
import struct
import subprocess
import termios
import time

PROGRAM = os.environ["PROGRAM"]
TODAY = datetime.date.today()
BOOK = "guesthouse/book.json"
DOWN, LEFT = "\x1b[B", "\x1b[D"


def day(offset):
    return (TODAY + datetime.timedelta(days=offset)).isoformat()


def make_book():
    beds = {"doubles": 1, "singles": 0}
    rooms = [{"name": f"Room{n}", "floor": "courtyard", "beds": beds} for n in range(7)]
    # Each room is free for one night in seven, and no two of them on the same night.
    stays = [
        {
            "guest": f"Guest{room}.{arrival}",
            "arrival": day(arrival),
            "departure": day(arrival + 6),
            "needs": {"beds": beds, "stairs": "no_trouble"},
            "room": room,
            "is_promised": False,
            "status": "checked_out" if arrival < -6 else "checked_in" if arrival < 0 else "booked",
        }
        for room in range(7)
        for arrival in range(room - 20 * 364, 3 * 364, 7)
    ]
    return {"rooms": rooms, "stays": stays}


def open_screen():
    child, terminal = pty.fork()
    if child == 0:
        fcntl.ioctl(0, termios.TIOCSWINSZ, struct.pack("HHHH", 24, 80, 0, 0))
        os.execve(PROGRAM, [PROGRAM], {**os.environ, "TERM": "xterm"})
    press(terminal, "", "Room0, night of")
    return child, terminal


def quit_screen(child, terminal):
    os.write(terminal, b"q")
    try:
        while os.read(terminal, 1 << 16):
            pass
    except OSError:  # This is how Linux reports that the program has closed its terminal.
        pass
    _, status = os.waitpid(child, 0)
    assert status == 0, status


def press(terminal, keys, expected):
    """Types the keys and waits for the text."""
    started = time.monotonic()
    os.write(terminal, keys.encode())
    output = b""
    while expected.encode() not in output:
        ready, _, _ = select.select([terminal], [], [], 30)
        assert ready, f"it didn't show {expected!r}, but {output[-1000:]!r}"
        output += os.read(terminal, 1 << 16)
    print(f"{expected}: {time.monotonic() - started:.2f} s")


before = make_book()
os.mkdir("guesthouse", 0o700)
with open(BOOK, "w") as file:
    json.dump(before, file)

child, terminal = open_screen()
press(terminal, f"nVisser\t\x15{day(1000)}\t3\r", "for Visser, with")
press(terminal, "y", "Done:")
quit_screen(child, terminal)

with open(BOOK) as file:
    *others, added = json.load(file)["stays"]
assert (added["guest"], added["arrival"], added["departure"]) == ("Visser", day(1000), day(1003))
assert len(others) == len(before["stays"])
moved = [(old, new) for old, new in zip(before["stays"], others) if old != new]
assert moved, "no room was free for three nights"
for old, new in moved:
    assert old["status"] == "booked" and {**old, "room": new["room"]} == new
in_order = sorted(others + [added], key=lambda stay: (stay["room"], stay["arrival"]))
for first, second in zip(in_order, in_order[1:]):
    assert first["room"] != second["room"] or first["departure"] <= second["arrival"]
print(f"{len(others)} stays, {len(moved)} moved")

listed = subprocess.check_output([PROGRAM, "--housekeeping", "--day", day(1000)], text=True)
assert "Visser arrives for 3 nights." in listed

# Room6's guest came yesterday. They leave early, and then their stay is canceled.
child, terminal = open_screen()
press(terminal, DOWN * 6 + "oy", "checked out.")
press(terminal, LEFT + "xy", "canceled.")
quit_screen(child, terminal)

# Midnight may have passed since the script began.
lists = [
    subprocess.check_output([PROGRAM, "--housekeeping", "--day", day(offset)], text=True)
    for offset in range((datetime.date.today() - TODAY).days + 1)
]
assert "[ ] Room6  Departure   Guest6.-1 leaves. Strip the beds and clean." in "".join(lists)
