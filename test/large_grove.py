#!/usr/bin/env python3
"""Plans large plots with the built program, $PROGRAM, and checks the printed list and next year's
file against the spec's three rules, the obstacles and the clear ground."""
import math
import random
import re

from harness import Terminal, as_json, random_stems, read_plot, write_plot

COMPASS = "N NNE NE ENE E ESE SE SSE S SSW SW WSW W WNW NW NNW".split()
ROW = r"<tr><td>☐</td><td>(\d+)</td><td>([\d.]+) m E, ([\d.]+) m S</td>.*? mm</td><td>(\w+)</td>"


def type_keys(name, keys):
    with Terminal(name) as terminal:
        terminal.press(b"", "Plan for")
        terminal.send(keys)
        assert terminal.wait_for_exit() == 0


def write_grove(name, metres, stems, path, marked=(), obstacles=(), clear=None):
    """Without `clear`, this writes the layout from before obstacles and clear ground."""
    if clear is None:
        layout = {"has_open_edges": False}
    else:
        layout = {"clear_ground": clear, "obstacles": as_json(obstacles)}
    write_plot(name, metres, stems, path, cutting_age=4, marked=marked, **layout)


def check_harvest(name, metres, stems, path, least_cuts, obstacles=frozenset(), clear=None):
    write_grove(name, metres, stems, path, obstacles=obstacles, clear=clear)
    clear = clear or {"north": 0, "east": 0, "south": 0, "west": 0}
    reach = {side: math.inf if figure == 99 else figure * 2 for side, figure in clear.items()}

    # Suggest, show every lane, print, go on to next year and quit.
    type_keys(name, b"svpnyq")
    with open(f"{name}-2027.html", encoding="utf-8") as file:
        sheet = file.read()
    assert sheet.count("stroke-width='4'") == len(obstacles)
    rows = re.findall(ROW, sheet)
    assert len(rows) >= least_cuts, len(rows)

    standing = dict(stems)
    for expected, (number, east, south, direction) in enumerate(rows, 1):
        x, y = round(float(east) * 2), round(float(south) * 2)
        stem = standing.pop((x, y))
        assert int(number) == expected and 2027 - stem["year"] >= 4

        # Walk along the fallen stem, in steps of 5 cm. A square is 50 cm across.
        angle = math.radians(22.5 * COMPASS.index(direction))
        for step in range(60 + stem["thickness"] * 5 // 2 + 1):
            at = (x + math.sin(angle) * step / 10, y - math.cos(angle) * step / 10)
            square = (round(at[0]), round(at[1]))
            if math.dist(at, square) < 0.48:
                assert square not in standing, (number, square)
                assert square == (x, y) or square not in obstacles, (number, square)
                assert -reach["west"] <= square[0] < metres * 2 + reach["east"], (number, square)
                assert -reach["north"] <= square[1] < metres * 2 + reach["south"], (number, square)

    after = read_plot(name)
    assert after["year"] == 2028 and after["clear_ground"] == clear
    assert {(spot["x"], spot["y"]) for spot in after["obstacles"]} == obstacles
    assert {(spot["x"], spot["y"]): stem for spot, stem in after["stems"]} == standing
    assert len(after["harvested"]) == len(rows) and after["mapped"] == len(stems)


def check_blocked_harvest(name, metres, stems, path):
    marked = {spot for spot, stem in stems.items() if 2027 - stem["year"] >= 4}
    write_grove(name, metres, stems, path, marked)

    # Print, record every marked stem, undo that, redo it and quit.
    type_keys(name, b"pnburq")
    with open(f"{name}-2027.html", encoding="utf-8") as file:
        assert 0 < len(re.findall(ROW, file.read())) < len(marked)

    after = read_plot(name)
    standing = {(spot["x"], spot["y"]): stem for spot, stem in after["stems"]}
    cut = {(each["spot"]["x"], each["spot"]["y"]): each["stem"] for each in after["harvested"]}
    assert cut.keys() == marked and {**standing, **cut} == stems
    assert len(standing) + len(after["harvested"]) == after["mapped"] == len(stems)


def check_lane_marking(name, metres, stems, path):
    """Adds the thickest stem there can be in the north-west corner, where the cursor starts. An
    obstacle leaves it only the lane to the east, which is full of old and young stems."""
    lane = {(x, 0): {"year": 2026 - x % 2 * 6, "thickness": 50} for x in range(1, 107)}
    stems = {**stems, **lane, (0, 0): {"year": 2020, "thickness": 400}}
    old = {spot for spot, stem in stems.items() if 2027 - stem["year"] >= 4}
    marked = old - lane.keys()
    clear = {"north": 0, "east": 0, "south": 0, "west": 0}
    write_grove(name, metres, stems, path, marked, {(0, 1), (1, 1), (2, 1)}, clear)

    # Mark the lane, try again, undo, redo and quit.
    type_keys(name, b"aaurq")
    after = read_plot(name)
    assert {(spot["x"], spot["y"]) for spot in after["marked"]} == old
    assert {(spot["x"], spot["y"]): stem for spot, stem in after["stems"]} == stems


rng = random.Random(1)
path = [(x, y) for y in (100, 300) for x in range(400)]
squares = [(x, y) for x in range(400) for y in range(400) if y not in (100, 300)]
four_hectares = random_stems(rng, squares)
check_harvest("hectares", 200, four_hectares, path, least_cuts=2500)

# This has the same name, so it replaces that large sheet.
check_blocked_harvest("hectares", 200, four_hectares, path)

check_lane_marking("lane", 200, four_hectares, path)

# A fence, a wire over the path, a barn and some trees, with different ground beyond each side.
obstacles = {(200, y) for y in range(400)} | {(x, 100) for x in range(400)}
obstacles |= {(x, y) for x in range(20, 80) for y in range(320, 360)}
obstacles |= {(rng.randrange(400), rng.randrange(400)) for _ in range(2000)}
clear = {"north": 99, "east": 3, "south": 0, "west": 12}
check_harvest("fenced", 200, four_hectares, path, 2000, obstacles, clear)

corners = {(x, y): {"year": 1000, "thickness": 400} for x in (0, 19999) for y in (0, 19999)}
check_harvest("widest", 10000, corners, [], least_cuts=2)
check_lane_marking("widest-lane", 10000, corners, [])

# The widest plot is fenced all round, and its stems stand on the fence.
sides = {(at, edge) for at in range(20000) for edge in (0, 19999)}
fence = sides | {(y, x) for x, y in sides}
clear = {"north": 98, "east": 98, "south": 98, "west": 98}
check_harvest("widest-fenced", 10000, corners, [], 2, fence, clear)
