"""What the Python scripts share: plots to open, and the built program, $PROGRAM, on a terminal."""
import fcntl
import json
import os
import pty
import select
import struct
import subprocess
import termios
import time


def random_stems(rng, squares):
    """Puts a stem of up to 7 years old on about one square in twelve."""
    return {
        spot: {"year": 2027 - rng.randrange(8), "thickness": rng.randrange(20, 130)}
        for spot in squares
        if rng.random() < 0.08
    }


def as_json(squares):
    return [{"x": x, "y": y} for x, y in squares]


def write_plot(name, metres, stems, path, cutting_age, marked=(), **other_fields):
    """Writes a square plot for 2027 to NAME.json. Each square is given as (x, y)."""
    plot = {
        "year": 2027,
        "width": metres,
        "depth": metres,
        "stems": list(zip(as_json(stems), stems.values())),
        "path": as_json(path),
        "cutting_age": cutting_age,
        "marked": as_json(marked),
        "harvested": [],
        "mapped": len(stems),
        **other_fields,
    }
    with open(f"{name}.json", "w") as file:
        json.dump(plot, file)


def read_plot(name):
    with open(f"{name}.json") as file:
        return json.load(file)


class Terminal:
    """Opens NAME.json on a terminal of 80 × 24. Use it in a `with`, which kills a program that's
    still running at its end."""

    def __init__(self, name):
        self.keyboard, terminal = pty.openpty()
        fcntl.ioctl(terminal, termios.TIOCSWINSZ, struct.pack("4H", 24, 80, 0, 0))
        command = [os.environ["PROGRAM"], f"{name}.json"]
        self.program = subprocess.Popen(command, stdin=terminal, stdout=terminal)
        os.close(terminal)
        self.start_watching()

    def __enter__(self):
        return self

    def __exit__(self, *_):
        self.program.kill()
        os.close(self.keyboard)

    def send(self, keys):
        os.write(self.keyboard, keys)

    def start_watching(self):
        """Forgets what has been drawn so far, and how long the screen has stood still."""
        self.output, self.drawn_at, self.longest_pause = b"", time.monotonic(), 0

    def watch_until(self, end):
        while select.select([self.keyboard], [], [], max(end - time.monotonic(), 0))[0]:
            self.output += os.read(self.keyboard, 65536)
            now = time.monotonic()
            self.longest_pause = max(self.longest_pause, now - self.drawn_at)
            self.drawn_at = now

    def wait_for(self, text, end):
        while text.encode() not in self.output:
            assert time.monotonic() < end, f"it didn't show {text} in time"
            self.watch_until(time.monotonic() + 0.02)

    def press(self, keys, text):
        """Types the keys, and waits for the text to be drawn."""
        self.start_watching()
        self.send(keys)
        self.wait_for(text, time.monotonic() + 60)

    def wait_for_exit(self):
        """Reads to the end, since the program can't end while the terminal's buffer is full."""
        try:
            while os.read(self.keyboard, 65536):
                pass
        except OSError:
            pass  # On Linux, this is how a read says that the program has closed the terminal.
        return self.program.wait()
