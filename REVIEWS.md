# Reviews

## 2027-01-09, at 2bd0750

I ran the built program in a terminal, and found two bugs. Both need a plot of several hectares with a harvest marked. I found no wrong plan, wrong total or panic.

### Bugs

For both, make a plot with this script, as `python3 grove.py METRES > grove.json`. Open it, press `s`, wait for the marks, and press `o`. Then hold `l` for 5 s, at 30 keys a second, to draw a 75 m fence.

    import json, random, sys
    m, r = int(sys.argv[1]), random.Random(1)
    squares = [{"x": x, "y": y} for x in range(2 * m) for y in range(1, 2 * m)]
    path = [s for s in squares if s["y"] % 40 == 20]
    stems = [[s, {"year": 2027 - r.randrange(8), "thickness": r.randrange(20, 130)}]
             for s in squares if s["y"] % 40 != 20 and r.random() < 0.08]
    print(json.dumps(dict(year=2027, width=m, depth=m, stems=stems, path=path,
                          cutting_age=3, marked=[], harvested=[], mapped=len(stems))))

1. **A hangup or SIGTERM loses what was typed, while the program is catching up.**
   - Input: METRES is 200, the four hectares that README.md names (12,215 stems, 3,863 marked). Send SIGHUP or SIGTERM as the key is let go.
   - Right answer: the fence's 151 squares are saved, or I'm told that they weren't. README.md says that the map is saved as you work, and rule 7 in NOTES.md that it's never lost without my being told.
   - What it did: four runs saved 34, 34, 43 and 10 squares, and none said that work was lost. The last was cut off, with "stopped: the grace period after a signal ran out". The lost squares had been typed, but I saw no case where they had been shown. Ending with `q` saves all 151.
2. **Holding a key while drawing freezes the screen, for up to minutes.**
   - Input: METRES is 300 (27,864 stems, 8,763 marked). Press `q` as the key is let go.
   - Right answer: the cursor keeps up, or nearly, so that I can see where to end the fence. Without the `s`, the same keys are done in 5.5 s.
   - What it did: it took 142 s, and once drew nothing for 113 s. With METRES 200 it took 31 s, and drew nothing for 20 s. Ctrl-C has to wait as long as `q`. One hectare keeps up.

### For the owner to decide

Each of these follows the tickets, README.md or NOTES.md, but could hurt a grower. I saw each one.

- **The best lane may be one that `a` can't clear, when another could be.** On 23 × 1 m, after `LL5llll1hh5m`, both lanes have one stem. The one that's shown, E, has a young stem, so `a` only warns. Marking the old one to the west, with `hhm`, lets both fall. On 32 × 1 m, after `LLh5l5ll5mLLhh5mll5l5hhh`, the stems at 11 and 20 m E each have only the other in their best lane, so `a` warns on both. Marking those at 9.5 and 10 m E frees them.
- **`a` marks stems in a lane that has to stay shut** (the open question in NOTES.md). On 12 × 1 m, `5mll5ll1hhhha` marks one more stem, which frees nothing.
- **Work is lost unseen if the file is replaced and the window is then closed.** Map three stems, copy back a version with one, and close the terminal. The screen gave no warning, and the file has one stem.
- **Undo doesn't take back a mistyped thickness.** Map a 120 mm stem, map the next as 12 mm by mistake, and press `u`. A digit then maps a 12 mm stem, whose lane is 4.5 m where 18 m is needed.
- **Two maps can share a sheet.** Printing `grove.json` replaces the sheet of a map named `grove`, with no warning. A note that's added to a sheet by hand is lost in the same way.
- **The limits on lanes in README.md are real.** A lane passes through a slanting fence whose squares touch only at their corners, and between two 400 mm stems that are 71 cm apart. A plot that's widened from 5 to 25 m has its 20 m of clear ground to the north along all 25 m.

### What else I tried

- 400 random plots, with obstacles and uneven clear ground, against a model in Python: what `a` marks, 17,621 printed cuts and their "Only after", that each suggestion falls, `s` twice, and `y` and `b` with undo.
- 150 runs of 500 random keys, each reopened afterward. Also pastes, function keys, a small screen, the years 1000 and 9999, and the largest plot.
- Files that are empty, cut short, doubled or break a rule. Links, a missing folder, and long or odd names. Two copies on one map, and a file that's removed during a run.
- Groves of up to 36,000 stems, from thin to full. No single key took over 2 s.

There's no browser here, so I didn't see the sheet's layout.
