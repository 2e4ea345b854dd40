# Bamboo Harvest Map

A full-screen terminal program for planning a bamboo harvest. Map the stems, draw the hauling path and any obstacles, and mark what to cut. It shows the gaps that would open, finds a cutting order with a clear lane for each stem, prints a numbered field map, and carries the standing stems into next year.

## Running it

    stet build
    tmp/main grove.json
    tmp/main east.json --width 40 --depth 25 --year 2027

The file is made if it's missing, and saved as you work. A new plot is 30 by 20 m. `--width` and `--depth` also resize an old one, at its east and south edges. The metres that are added come off that side's clear ground, down to 0, though a 99 stays. Shrinking changes no figure, and is refused if it would leave a stem, the path or an obstacle outside.

For a first look, type `J5l1L6JdLLdsp`. That maps three stems, draws a path, takes the program's suggestion and writes the field map. Then press Tab to see the cut and its lane.

| Key | What it does |
|-|-|
| arrows or `hjkl` | Move half a metre, or 5 m with Shift. North is up. |
| Enter | Map or correct a stem: the year it came up, and its thickness. |
| `0` to `9` | Map a stem of that age, as thick as the last one, or correct a stem's age. |
| `d` | Start or stop drawing the hauling path. |
| `o` | Start or stop drawing an obstacle, such as a fence, shed, tree or wire. No lane crosses it. It may share a square with a stem or the path. |
| `x` | Erase a stem, or a square of path or obstacle, that was mapped by mistake. On a shared square it erases only the obstacle, and a second `x` erases the rest. |
| `+` `-` | Change the cutting age, which starts at 3. |
| `m` or Space, `s`, `c` | Mark or unmark a stem, mark suggested stems, clear the marks. |
| `a` | On a blocked stem, mark the stems in the best lane that's shown for it, except any that are below the cutting age. The status line says how many were marked, and whether the stem can now fall. If one of them is blocked too, go there and press `a` again. |
| Tab, Shift-Tab | Go through the cuts in order, and then the blocked stems, showing each one's lane. |
| `v` | Show every lane. |
| `g` | Set the whole metres of clear ground beyond the north, east, south and west edges, which stems may fall onto. Each is from 0 to 99, where 99 means no limit. |
| `e` | Set all four to 0 if any is above 0, and otherwise to 99, which is "open edges". |
| `p` | Write the field map to the working folder, to print from a browser. `grove.json` gives `grove-2027.html`, and `north/grove.json` gives `north-grove-2027.html`. Only a field map with the same heading is replaced. If anything else has that name, you're told to move it. |
| `n` | Go on to next year. `y` records the planned cuts as harvested. If some marked stems are blocked but you brought them down anyway, `b` records every marked stem. |
| `u` `r` | Undo, redo. While you're drawing, these take back or repeat a step of what you're drawing, and you draw on from there. Undoing or redoing anything else stops the drawing. |
| `?` `q` | Help, quit. |

A stem is drawn as `•`, `o` or `O`, by thickness, with its age. A cut shows its number, `!!` is a marked stem with nowhere to fall, `==` is the path, `XX` is an obstacle and `░░` is a new gap.

## Limits

- **A stem's length is estimated** from its thickness: 3 m, plus 1.25 m for each centimetre. A taller or bushier species needs more room, so look along each lane before you cut.
- **Lanes go by the middles of squares.** A lane is half a metre wide, whatever the thickness of the stems. A slanting one can pass 27 cm from the middle of a standing stem's square, and its tip can land 7 cm past a closed edge or the end of the clear ground.
- **An obstacle gets no more room than a stem does.** Draw it wider to give it more. A slanting lane can pass between two squares that touch only at a corner, though not through a line that's drawn in one go. A stem that stands on an obstacle may fall away from it, to either side of a fence.
- **The edges start closed.** No stem may fall outside the plot until you press `g` or `e`.
- **A figure holds along its whole side.** After widening or deepening the plot, check that the ground beside the new part is as clear as the rest.
- **A stem below the cutting age can't be marked,** even by hand or with `a`, so a lane that has one stays shut. To cut one, lower the age with `-`.
- **A square is half a metre across and holds one stem.** So the program is for running bamboo, and not for tight clumps.
- **A link that leads out of the working folder is refused,** with "access is denied". Open the map by its real path.

NOTES.md has the other choices that were made.

## What's proved

The proofs are about the map and the plan as the program holds them. They stop short of the keys, the screen and the printed sheet. `stet prove --list-claims` has their exact words.

- **Age.** No stem below the cutting age is suggested, marked or put in the cutting order.
- **Lanes.** Each lane in the order has its stem's estimated length, crosses only stems that come earlier, crosses no obstacle, and stays inside the plot's rectangle, grown on each side by that side's clear ground. No stem is cut twice. All of this goes by the middles of squares, so a lane can clip the corner of a square with a standing stem or an obstacle, or end a few centimetres past the clear ground. That a lane's direction matches its compass name is only tested, and a real stem may be longer than the estimate.
- **Nothing is left out needlessly.** A marked stem is left out of the order only if, after every other cut, each of its 16 lanes would still hit a stem or an obstacle, or leave the clear ground.
- **A blocked stem's best lane** also crosses no obstacle and stays on the clear ground. There's none only if no lane does. The stems that are named as in it are just those that would still stand there after every cut. That it has the fewest stems in it is only tested.
- **Marking a lane.** `a` marks exactly the stems in the best lane that are old enough. It takes no mark off, changes nothing else on the map and leaves the cursor where it is. It warns just when it marks nothing, and then leaves undo and redo as they were. That the key does this, that the screen shows that same lane, that the new marks are one change for undo, and the words and numbers in the status line, are only tested.
- **Totals.** Standing and harvested stems add up to the mapped total.
- **Next year.** Exactly the stems that were chosen are gone: those in the order, or else every marked one. The rest keep their places, years and thicknesses. The plot keeps its size, path, obstacles, cutting age and clear ground, and has no marks. Each cut is recorded once, with the year that ended, and earlier harvests don't change. That `y` and `b` make those choices, and the numbers in the box and the notice, are only tested.
- **Edits.** Mapping, erasing, marking, laying path or putting an obstacle on one square changes no other square, no setting and no past harvest. Erasing a square with an obstacle takes only that. Changing the cutting age takes off just the marks of stems that are now too young. Resizing is refused just when it would leave a stem, the path or an obstacle outside. It takes the added metres off the east and south figures, unless they're 99, and never lets a lane reach further east or south than it could before, except onto the plot itself.
- **The walk.** The walk through the marked stems starts at the one nearest the path, and always goes on to the nearest of the rest. The lane that's picked for a stem is the clear one that points most nearly at the path. That the order is built from this walk and these lanes is only tested, as are measuring a distance and choosing the point to aim at.
- **Suggestions.** They never take the marks past half of the old stems, rounded up, and none is within 1 m of a marked stem or of another. Which stems are suggested, that each has a lane, and that no more could have been, is only tested.
- **Gaps.** The ground that's opened is exactly the plot's squares within 1 m of a cut and of no stem that stays, and it always belongs to the current plan. Grouping it into separate gaps is only tested.
- **Saving.** A map's JSON reads back as the same map, and one from before there was clear ground gets 99s just if its edges were open. A changed map counts as saved only once a save of it has succeeded. Only the code that saves the map and the code that prints the field map can write a file. What a save does on the disk, and when one is tried, is only tested.

## What's only tested

- **The order, the suggestions, the gaps' sizes, a blocked stem's best lane, and the keys with undo** are compared with plain models, on random plots.
- **What `a` says** is compared with the marks and a fresh plan, on random plots, and what it marks with the lane that the sidebar named.
- **Drawing.** Undo and redo leave no hole in a path or a fence that's being drawn, under random keys. No lane slips through a slanting fence.
- **Earlier versions.** A map from before there were obstacles still opens, and a sheet from then is still replaced. On 200 plots with no obstacles, and edges all closed or all open, the plan and the suggestions are what they were then.
- **Clear ground.** The box that sets it, `e`, and the figures on the screen and the sheet.
- **The screen.** Every square of the map is compared with the plan. The sidebar's order is compared with the printed list, also when it has scrolled.
- **The printed sheet.** Its marks, numbers, obstacles, lanes, arrowheads and list are read back and compared with the plan. No test shows it in a browser, so its page layout isn't checked.
- **Printing.** The sheet's name and heading, and that it replaces only a field map with the same heading, also when two maps are printed at once.
- **Saving,** after Ctrl-Z, a signal, a kill or a power cut, on a failing disk, with several copies saving at once, and when something else replaces or removes the file.
- **Size.** The built program plans and harvests four hectares, with `y` and with `b`, and the widest plot that's allowed, each also with obstacles and clear ground. On both it marks the longest lane with `a`.

## What's checked at run time

A file is checked as it's read. It's refused, and left alone, if it marks a young stem, has a stem or an obstacle outside the plot, a stem on the path or a figure out of range, or has totals that don't add up. The range of each number is checked as it's typed or read. The program isn't proved free of panics.
