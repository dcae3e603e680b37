"""Drives the built program, PROGRAM, on a terminal of its own."""
import datetime
import fcntl
import os
import pty
import select
import struct
import termios
import time

PROGRAM = os.environ["PROGRAM"]
TODAY = datetime.date.today()
BOOK = "guesthouse/book.json"
DOWN, RIGHT, LEFT = "\x1b[B", "\x1b[C", "\x1b[D"


def day(offset):
    return (TODAY + datetime.timedelta(days=offset)).isoformat()


def open_screen():
    child, terminal = pty.fork()
    if child == 0:
        fcntl.ioctl(0, termios.TIOCSWINSZ, struct.pack("HHHH", 24, 80, 0, 0))
        os.execve(PROGRAM, [PROGRAM], {**os.environ, "TERM": "xterm"})
    press(terminal, "", ", night of")
    return child, terminal


def quit_screen(child, terminal):
    os.write(terminal, b"q")
    try:
        while os.read(terminal, 1 << 16):
            pass
    except OSError:  # This is how Linux reports that the program has closed its terminal.
        pass
    _, status = os.waitpid(child, 0)
    assert status == 0, status


def press(terminal, keys, expected):
    """Types the keys and waits for the text."""
    started = time.monotonic()
    os.write(terminal, keys.encode())
    output = b""
    while expected.encode() not in output:
        ready, _, _ = select.select([terminal], [], [], 30)
        assert ready, f"it didn't show {expected!r}, but {output[-1000:]!r}"
        output += os.read(terminal, 1 << 16)
    print(f"{expected}: {time.monotonic() - started:.2f} s")
