#!/usr/bin/env python3
"""Times the slowest keys, with the starting rooms, a year of bookings and 30 waiting.

Every guest can have any room, and the stays are staggered, so nearly every arrangement of the rooms
stays possible all year. The inquiry of 60 nights is refused because night 320 is full.

The limit is for an optimized build, so give `stet test --scripts` --thorough or --optimized.
"""
import json
import os

from screen import BOOK, DOWN, LEFT, RIGHT, day, open_screen, press, quit_screen

SOLO = {"beds": {"doubles": 0, "singles": 1}, "stairs": "no_trouble"}
FULL_NIGHT = 320

# For each room, the nights in a stay, and the days from one arrival to the next.
YEARS = {
    "a free night each week": [(6, 7)] * 7,
    "a guest who stays all year": [(5, 6)] * 6 + [(359, 365)],
    "many single nights": [(5, 5)] * 5 + [(1, 1), (1, 365)],
}


def visit(guest, arrival, nights):
    dates = {"arrival": day(arrival), "departure": day(arrival + nights)}
    return {"guest": guest, **dates, "needs": SOLO}


def make_stays(lanes):
    stays = []
    for room, (nights, period) in enumerate(lanes):
        ranges = [(arrival, nights) for arrival in range(room + 1, 365, period)]
        if not any(arrival <= FULL_NIGHT < arrival + nights for arrival, _ in ranges):
            ranges.append((FULL_NIGHT, 1))
        booking = {"room": room, "is_promised": False, "status": "booked"}
        stays += [{**visit("Guest", *dates), **booking} for dates in ranges]
    return stays


def cpu_seconds(child):
    with open(f"/proc/{child}/stat") as file:
        user, system = file.read().rpartition(")")[2].split()[11:13]
    return (int(user) + int(system)) / os.sysconf("SC_CLK_TCK")


def slowest_key(book):
    with open(BOOK, "w") as file:
        json.dump(book, file)

    child, terminal = open_screen()
    inquiry = f"nVisser\t\x15{day(FULL_NIGHT - 50)}\t60{DOWN}{LEFT}{DOWN}{RIGHT}\r"
    steps = [
        (RIGHT + "iy", "checked in."),  # The first room's first guest is due tomorrow.
        ("u", "redo"),
        (inquiry, "Shorter:"),
        ("w", "list."),
        ("w", "Waiting list"),
        (DOWN * 30 + "\r", "Shorter:"),
        ("1", "approve"),
        ("y", "Done:"),
        ("u", "redo"),
    ]
    seconds = 0
    for keys, expected in steps:
        started = cpu_seconds(child)
        press(terminal, keys, expected)
        seconds = max(seconds, cpu_seconds(child) - started)
    quit_screen(child, terminal)

    with open(BOOK) as file:
        saved = json.load(file)
    assert saved["stays"] == book["stays"]
    assert saved["waiting"] == book["waiting"] + [visit("Visser", FULL_NIGHT - 50, 60)]
    return seconds


# A new book has the starting rooms.
quit_screen(*open_screen())
with open(BOOK) as file:
    rooms = json.load(file)["rooms"]

waiting = [visit(f"Waiting{n}", 10 + n, 10 * (n + 1)) for n in range(30)]
for name, lanes in YEARS.items():
    print(f"With {name}:")
    book = {"rooms": rooms, "stays": make_stays(lanes), "waiting": waiting}

    # Other tests share the machine, so this counts processor time, in the best of a few runs.
    assert any(slowest_key(book) < 1 for _ in range(5)), "over a second. Is the build optimized?"
