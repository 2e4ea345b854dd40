#!/usr/bin/env python3
"""Holds a key down in the built program, $PROGRAM, on large plots with a harvest marked, and checks
that the screen and the file keep up."""
import random
import signal
import time

from harness import Terminal, random_stems, read_plot, write_plot

KEYS_PER_SECOND = 30


def write_grove(metres):
    """It has a path every 20 m. Its northmost row is left empty, to draw on."""
    squares = [(x, y) for x in range(2 * metres) for y in range(1, 2 * metres)]
    path = [(x, y) for x, y in squares if y % 40 == 20]
    stems = random_stems(random.Random(1), [(x, y) for x, y in squares if y % 40 != 20])
    write_plot("grove", metres, stems, path, cutting_age=3)


def saved_line(layer):
    return sorted(spot["x"] for spot in read_plot("grove").get(layer, []) if spot["y"] == 0)


def hold(terminal, key, times, layer, squares, limit):
    """Afterward the line has to be that many squares long, with the cursor at its end."""
    terminal.start_watching()
    start = time.monotonic()
    for count in range(times):
        terminal.watch_until(start + count / KEYS_PER_SECOND)
        terminal.send(key)

    end = time.monotonic() + limit
    terminal.wait_for(f" {(squares - 1) / 2:g} m E, 0 m S ", end)
    assert terminal.longest_pause <= limit, f"the screen stood still for {terminal.longest_pause} s"
    while saved_line(layer) != list(range(squares)):
        terminal.watch_until(time.monotonic() + 0.1)
        assert time.monotonic() < end, "the line wasn't saved in time"


def check_drawing(metres, marks, limit, key, layer):
    write_grove(metres)
    with Terminal("grove") as terminal:
        terminal.press(b"", "Plan for")
        terminal.press(b"s", f"Marked {marks:,} stems")
        terminal.press(key, "Drawing")
        hold(terminal, b"l", 150, layer, 151, limit)
        hold(terminal, b"u", 30, layer, 121, limit)
        hold(terminal, b"r", 30, layer, 151, limit)
        terminal.program.send_signal(signal.SIGHUP)
        assert terminal.wait_for_exit() == -signal.SIGHUP
        assert saved_line(layer) == list(range(151))


for key, layer in [(b"o", "obstacles"), (b"d", "path")]:
    check_drawing(200, 3863, 2, key, layer)
    check_drawing(300, 8763, 5, key, layer)
