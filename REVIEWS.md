# Reviews

## 2027-01-09, at 2bd0750

I ran the built program in a terminal, and found two bugs. Both need a plot of several hectares with a harvest marked. I found no wrong plan, wrong total or panic.

### Bugs

For both, make a plot with this script, as `python3 grove.py METRES > grove.json`. Open it, press `s`, wait for the marks, and press `o`. Then hold `l` for 5 s, at 30 keys a second, to draw a 75 m fence.

    import json, random, sys
    m, r = int(sys.argv[1]), random.Random(1)
    squares = [{"x": x, "y": y} for x in range(2 * m) for y in range(1, 2 * m)]
    path = [s for s in squares if s["y"] % 40 == 20]
    stems = [[s, {"year": 2027 - r.randrange(8), "thickness": r.randrange(20, 130)}]
             for s in squares if s["y"] % 40 != 20 and r.random() < 0.08]
    print(json.dumps(dict(year=2027, width=m, depth=m, stems=stems, path=path,
                          cutting_age=3, marked=[], harvested=[], mapped=len(stems))))

1. **A hangup or SIGTERM loses what was typed, while the program is catching up.**
   - Input: METRES is 200, the four hectares that README.md names (12,215 stems, 3,863 marked). Send SIGHUP or SIGTERM as the key is let go.
   - Right answer: the fence's 151 squares are saved, or I'm told that they weren't. README.md says that the map is saved as you work, and rule 7 in NOTES.md that it's never lost without my being told.
   - What it did: four runs saved 34, 34, 43 and 10 squares, and none said that work was lost. The last was cut off, with "stopped: the grace period after a signal ran out". The lost squares had been typed, but I saw no case where they had been shown. Ending with `q` saves all 151.
2. **Holding a key while drawing freezes the screen, for up to minutes.**
   - Input: METRES is 300 (27,864 stems, 8,763 marked). Press `q` as the key is let go.
   - Right answer: the cursor keeps up, or nearly, so that I can see where to end the fence. Without the `s`, the same keys are done in 5.5 s.
   - What it did: it took 142 s, and once drew nothing for 113 s. With METRES 200 it took 31 s, and drew nothing for 20 s. Ctrl-C has to wait as long as `q`. One hectare keeps up.

### For the owner to decide

Each of these follows the tickets, README.md or NOTES.md, but could hurt a grower. I saw each one.

- **The best lane may be one that `a` can't clear, when another could be.** On 23 × 1 m, after `LL5llll1hh5m`, both lanes have one stem. The one that's shown, E, has a young stem, so `a` only warns. Marking the old one to the west, with `hhm`, lets both fall. On 32 × 1 m, after `LLh5l5ll5mLLhh5mll5l5hhh`, the stems at 11 and 20 m E each have only the other in their best lane, so `a` warns on both. Marking those at 9.5 and 10 m E frees them.
- **`a` marks stems in a lane that has to stay shut** (the open question in NOTES.md). On 12 × 1 m, `5mll5ll1hhhha` marks one more stem, which frees nothing.
- **Work is lost unseen if the file is replaced and the window is then closed.** Map three stems, copy back a version with one, and close the terminal. The screen gave no warning, and the file has one stem.
- **Undo doesn't take back a mistyped thickness.** Map a 120 mm stem, map the next as 12 mm by mistake, and press `u`. A digit then maps a 12 mm stem, whose lane is 4.5 m where 18 m is needed.
- **Two maps can share a sheet.** Printing `grove.json` replaces the sheet of a map named `grove`, with no warning. A note that's added to a sheet by hand is lost in the same way.
- **The limits on lanes in README.md are real.** A lane passes through a slanting fence whose squares touch only at their corners, and between two 400 mm stems that are 71 cm apart. A plot that's widened from 5 to 25 m has its 20 m of clear ground to the north along all 25 m.

### What else I tried

- 400 random plots, with obstacles and uneven clear ground, against a model in Python: what `a` marks, 17,621 printed cuts and their "Only after", that each suggestion falls, `s` twice, and `y` and `b` with undo.
- 150 runs of 500 random keys, each reopened afterward. Also pastes, function keys, a small screen, the years 1000 and 9999, and the largest plot.
- Files that are empty, cut short, doubled or break a rule. Links, a missing folder, and long or odd names. Two copies on one map, and a file that's removed during a run.
- Groves of up to 36,000 stems, from thin to full. No single key took over 2 s.

There's no browser here, so I didn't see the sheet's layout.

## 2027-01-09, a second review, at 7805b25

I ran the built program where the first review didn't look: what the sheet's drawing shows, resizing, typing ahead and the way from the sheet to the year's end. I found two small bugs, and no wrong plan, wrong total or panic. The code hasn't changed, so the two bugs above still stand.

### Bugs

1. **On the sheet, a cut's arrow can be wholly hidden under another cut's number.**
   - Input: on a new 30 × 20 m map, type `LLLJJhk5mlj5mp`. Cut 1 falls N, and cut 2, on the next square to the north-west, falls SE across its stump. Or, on 12 × 1 m, type `5ml5l5hhap`.
   - Right answer: each number has an arrow that can be seen. The legend says to "fell along the arrow", and rule 6 in NOTES.md that the printed map gives the same directions as the screen.
   - What it did: cut 1's white ring covers all of cut 2's arrow. The only arrow on the map points N and is right beside both numbers, so cut 2 seems to fall N as well. Its thin line and its row in the list are right. On 12 × 1 m, cut 3 has no arrow, and cut 2 has only a tip.
   - How often: on 60 random plots that were marked with `m` and `a`, 7 had a cut with no arrow. With `s` alone, none did.
2. **A resize is lost without a word if the file is replaced or removed during that run.**
   - Input: make `grove.json` with `l5l5l5q`, and keep a copy. Run `tmp/main grove.json --width 40`, and wait a second, until the file has the new width. Put the copy back, or remove the file. Then press `q`.
   - Right answer: the map is printed with exit code 1 if the file was replaced, and the file is made again if it was removed. NOTES.md says so of "a run that changed the map", and rule 7 that the map is never lost without my being told.
   - What it did: it said nothing, and exited with 0. The plot was 30 m wide again, or there was no file at all. If a stem is also mapped in that run, both cases come out right.

### For the owner to decide

- **Unmarking by the sheet's numbers records the wrong stems.** The year's-end box says to unmark any stem that wasn't cut, but each unmarking renumbers the rest, and nothing says so. Type `J`, then `5mllll` five times, then `p`. Suppose that the sheet's 2 and 4 weren't cut. Tab to 2 and unmark it, do the same for 4, and type `ny`. The screen's 4 was by then the sheet's 5. So a standing stem is recorded as harvested, and a cut one is carried on. Going by places avoids this.
- **By the sheet's own figures, a stem can land 30 cm past a closed north or west edge,** where README.md says 7 cm. The legend measures places from the north-west corner, but the plan puts that corner 25 cm further out each way. Type `ddLJ`, map a 36 mm stem from 2020 with Enter, and type `mp`. It's at 5 m E, 5 m S and falls 7.5 m NW, which ends at −0.3 m each way. The list doesn't say "past the edge".
- **A window that was left open prints an old plan over the new one.** Open a map twice. In one copy, change the marks, print and quit. Then `p` in the other replaces that sheet with the old marks, and gives no warning. The sheet then names other stems than the saved map marks.
- **A large harvest's numbers may be too small to read.** On four hectares, those from 100 work out at under 5 pt on paper, and those from 1,000, which are most of them, at under 3.5 pt.
- **A key that arrives in two parts can change a stem's age.** I put 0.1 s after the first byte, as a poor remote link might. Shift-Right then made a stem of age 5 into one of age 2, and Delete made one of age 2 old enough to mark, with no message. With 0.02 s, Shift-Right changed no stem.

### What else I tried

- 60 sheets of up to 121 × 89 m, with stems on the edges, read back as SVG. Each stem is on just one page, and the 2,058 numbers agree with the list. Shuffling a file's stems and marks doesn't change the order.
- Typing ahead through the boxes, and bursts of 14 KB of arrows and other keys while the program was busy. Resizing the window, down to 1 × 1. Ctrl-Z inside a box, with another copy saving before `fg`.
- Closing the terminal 100 times, 30 ms after a change to a small map, lost nothing. After each of 40 kills at about the time of a save, the map opened and saved again.
- A limit on file size, a map's folder renamed during the run, a file's permissions, a map outside the working folder, names in Japanese or not in UTF-8, and bad options.
- Dense groves of up to 10,000 stems with every one marked and one open side, and four hectares with 3 m tracks. No key took over half a second, and no opening over a second. On four hectares, 100 changes to undo take 230 MB.

There's still no browser here. I worked out what's hidden from the SVG's shapes and their order, and looked at the first case with a small renderer of my own. The page layout remains unseen.
