#!/usr/bin/env python3
"""Holds a key down in the built program, $PROGRAM, on large plots with a harvest marked, and checks
that the screen and the file keep up."""
import fcntl
import json
import os
import pty
import random
import select
import signal
import struct
import subprocess
import termios
import time

KEYS_PER_SECOND = 30


def write_grove(metres):
    """The grove from REVIEWS.md. Its northmost row is empty."""
    rng = random.Random(1)
    squares = [{"x": x, "y": y} for x in range(2 * metres) for y in range(1, 2 * metres)]
    stems = [
        [spot, {"year": 2027 - rng.randrange(8), "thickness": rng.randrange(20, 130)}]
        for spot in squares
        if spot["y"] % 40 != 20 and rng.random() < 0.08
    ]
    plot = {
        "year": 2027,
        "width": metres,
        "depth": metres,
        "stems": stems,
        "path": [spot for spot in squares if spot["y"] % 40 == 20],
        "cutting_age": 3,
        "marked": [],
        "harvested": [],
        "mapped": len(stems),
    }
    with open("grove.json", "w") as file:
        json.dump(plot, file)


def saved_line(layer):
    with open("grove.json") as file:
        return sorted(spot["x"] for spot in json.load(file).get(layer, []) if spot["y"] == 0)


class Terminal:
    def __init__(self):
        self.keyboard, terminal = pty.openpty()
        fcntl.ioctl(terminal, termios.TIOCSWINSZ, struct.pack("4H", 24, 80, 0, 0))
        command = [os.environ["PROGRAM"], "grove.json"]
        self.program = subprocess.Popen(command, stdin=terminal, stdout=terminal)
        os.close(terminal)
        self.output, self.drawn_at, self.longest_pause = b"", time.monotonic(), 0

    def watch_until(self, end):
        while select.select([self.keyboard], [], [], max(end - time.monotonic(), 0))[0]:
            self.output += os.read(self.keyboard, 65536)
            now = time.monotonic()
            self.longest_pause = max(self.longest_pause, now - self.drawn_at)
            self.drawn_at = now

    def wait_for(self, text, end):
        while text.encode() not in self.output:
            assert time.monotonic() < end, f"it didn't show {text} in time"
            self.watch_until(time.monotonic() + 0.02)

    def press(self, keys, text):
        self.output = b""
        os.write(self.keyboard, keys)
        self.wait_for(text, time.monotonic() + 60)

    def hold(self, key, times, layer, squares, limit):
        """Afterward the line has to be that many squares long, with the cursor at its end."""
        start = time.monotonic()
        self.output, self.drawn_at, self.longest_pause = b"", start, 0
        for count in range(times):
            self.watch_until(start + count / KEYS_PER_SECOND)
            os.write(self.keyboard, key)

        end = time.monotonic() + limit
        self.wait_for(f" {(squares - 1) / 2:g} m E, 0 m S ", end)
        assert self.longest_pause <= limit, f"the screen stood still for {self.longest_pause} s"
        while saved_line(layer) != list(range(squares)):
            self.watch_until(time.monotonic() + 0.1)
            assert time.monotonic() < end, "the line wasn't saved in time"

    def hang_up(self):
        self.program.send_signal(signal.SIGHUP)
        try:
            while os.read(self.keyboard, 65536):
                pass
        except OSError:
            pass  # On Linux, this is how a read says that the program has closed the terminal.
        assert self.program.wait() == -signal.SIGHUP


def check_drawing(metres, marks, limit, key, layer):
    write_grove(metres)
    terminal = Terminal()
    try:
        terminal.press(b"", "Plan for")
        terminal.press(b"s", f"Marked {marks:,} stems")
        terminal.press(key, "Drawing")
        terminal.hold(b"l", 150, layer, 151, limit)
        terminal.hold(b"u", 30, layer, 121, limit)
        terminal.hold(b"r", 30, layer, 151, limit)
        terminal.hang_up()
        assert saved_line(layer) == list(range(151))
    finally:
        terminal.program.kill()


for key, layer in [(b"o", "obstacles"), (b"d", "path")]:
    check_drawing(200, 3863, 2, key, layer)
    check_drawing(300, 8763, 5, key, layer)
