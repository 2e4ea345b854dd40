# Bamboo Harvest Map

This is a full-screen terminal program for a bamboo grower, who cuts some of the older stems each year and leaves the younger ones to feed the grove. You map the stems and the hauling path, and mark what to cut. The program finds a cutting order in which each stem has a clear *lane*, which is the strip of ground that it falls across, and it shows the gaps that would open. It prints a numbered field map, called the *sheet*, and carries the standing stems into next year.

## A first look

Build the program, and start it on a file that doesn't exist yet, in a terminal of at least 80 by 24.

    stet build
    tmp/main grove.json --year 2027

Then type these keys. The capitals matter.

| Type | What happens |
|-|-|
| `J5l1L6` | You map three stems, aged 5, 1 and 6. The sidebar says "3 stems mapped". |
| `JdLLd` | You draw 10 m of hauling path to the south of them. |
| `s` | The program suggests a harvest, and says "Marked 1 stem, the oldest first." |
| `p` | It says "Wrote grove-2027.html. Open it in a browser to print it." |
| Tab | The cursor goes to the cut, and arrows show its lane. The sidebar says "Cut 1: falls S, 9.5 m". |
| `ny` | You go on to 2028. It says "Harvested 1 stem. The rest are a year older." |
| `q` | The program ends, and the map is saved in `grove.json`. |

The sheet says that the harvest opens 1 gap of 3.25 m², and its list has this one row.

| No. | Place | Year | Thickness | Falls | Lane | To path | Only after |
|-|-|-|-|-|-|-|-|
| 1 | 5.5 m E, 5 m S | 2021 | 50 mm | S | 9.5 m | 5.0 m | |

## From an empty plot to next year

1. **Start a plot,** as in `tmp/main east.json --width 40 --depth 25`. A new plot is 30 by 20 m and is planned for this year, unless you say otherwise. The file is made if it's missing, and is saved as you work.
2. **Map the stems.** Move to each one, press Enter, and give the year that it came up and its thickness. If it's as thick as the last one, just type its age.
3. **Draw the ground.** Press `d`, move along the hauling path and press `d` again. Draw fences, sheds and wires in the same way with `o`. If stems may fall outside the plot, press `g` and say how far.
4. **Mark the harvest.** Set the cutting age with `+` and `-`. Then press `s` for a suggestion, or mark stems yourself with `m`.
5. **Check the plan.** Tab goes through the cuts in order. A marked stem with nowhere to fall is *blocked*. Its *best lane* is the one with the fewest stems in it, and `a` marks those of them that are old enough.
6. **Print the sheet.** Press `p`, open the file in a browser and print it. Cut the stems in the sheet's order, and haul each one away before you cut the next.
7. **Go on to next year.** Open the map again, and unmark any stem that you didn't cut, going by its place and not its number. Then press `n` and `y`.

Later, `--width` and `--depth` resize a plot at its east and south edges. The metres that are added come off that side's clear ground, down to 0, though a 99 stays. Shrinking changes no figure, and is refused if it would leave a stem, the path or an obstacle outside.

## The keys and the screen

| Key | What it does |
|-|-|
| arrows or `hjkl` | Move half a metre, or 5 m with Shift. North is up. |
| Enter | Map or correct a stem: the year it came up, and its thickness. |
| `0` to `9` | Map a stem of that age, as thick as the last one, or correct a stem's age. |
| `d` | Start or stop drawing the hauling path. |
| `o` | Start or stop drawing an obstacle, such as a fence, shed, tree or wire. No lane crosses it. It may share a square with a stem or the path. |
| `x` | Erase a stem, or a square of path or obstacle, that was mapped by mistake. On a shared square it erases only the obstacle, and a second `x` erases the rest. |
| `+` `-` | Change the cutting age, which starts at 3. |
| `m` or Space, `s`, `c` | Mark or unmark a stem, mark suggested stems, or clear the marks. If unmarking a stem gives another cut a new number, or blocks it, the status line says so. |
| `a` | On a blocked stem, mark the stems in the best lane that's shown for it, except any that are below the cutting age. The status line says how many were marked, and whether the stem can now fall. If one of them is blocked too, go there and press `a` again. |
| Tab, Shift-Tab | Go through the cuts in order, and then the blocked stems, showing each one's lane. |
| `v` | Show every lane. |
| `g` | Set the whole metres of clear ground beyond the north, east, south and west edges, which stems may fall onto. Each is from 0 to 99, where 99 means no limit. |
| `e` | Set all four to 0 if any is above 0, and otherwise to 99, which is "open edges". |
| `p` | Write the sheet to the working folder, to print from a browser. `grove.json` gives `grove-2027.html`, and `north/grove.json` gives `north-grove-2027.html`. Only a sheet with the same heading is replaced. If anything else has that name, you're told to move it. |
| `n` | Go on to next year. First unmark any stem that you didn't cut, and unmark by place, not by number, since each unmarking can renumber the rest. `y` records the planned cuts as harvested. If some marked stems are blocked but you brought them down anyway, `b` records every marked stem. |
| `u` `r` | Undo or redo a change. Undoing the mapping or correcting of a stem also takes back the year and thickness that the next one starts from. While you're drawing, these take back or repeat a step of what you're drawing, and you draw on from there. Undoing or redoing anything else stops the drawing. |
| `?` `q` | Show the help, or quit. |

A stem is drawn as `•`, `o` or `O`, by thickness, with its age. A cut shows its number, `!!` is a marked stem with nowhere to fall, `==` is the path, `XX` is an obstacle and `░░` is a new gap.

While you draw, the plan waits until you pause, and the last line says "Plan catching up". Nothing is printed, suggested, marked or harvested until it has.

## Limits

- **A stem's length is estimated** from its thickness: 3 m, plus 1.25 m for each centimetre. A taller or bushier species needs more room, so look along each lane before you cut.
- **Lanes go by the middles of squares.** A lane is half a metre wide, whatever the thickness of the stems. A slanting one can pass 27 cm from the middle of a standing stem's square, and its tip can land 7 cm past a closed edge or the end of the clear ground.
- **Places are measured from the middle of the north-west square.** So by the sheet's figures, a tip can land about 30 cm past a closed north or west edge.
- **An obstacle gets no more room than a stem does.** Draw it wider to give it more. A slanting lane can pass between two squares that touch only at a corner, though not through a line that's drawn in one go. A stem that stands on an obstacle may fall away from it, to either side of a fence.
- **The edges start closed.** No stem may fall outside the plot until you press `g` or `e`.
- **A figure holds along its whole side.** After widening or deepening the plot, check that the ground beside the new part is as clear as the rest.
- **A stem below the cutting age can't be marked,** even by hand or with `a`, so a lane that has one stays shut. To cut one, lower the age with `-`.
- **A square is half a metre across and holds one stem.** So the program is for running bamboo, and not for tight clumps.
- **Only unmarking with `m` or Space warns of new numbers.** Other changes can renumber the cuts too, so print again after any change.
- **`p` prints its own window's plan,** even if another copy has saved a newer one. Maps named `grove` and `grove.json` share a sheet, and notes that you add to a sheet are lost when it's printed again.
- **Boxed arrows, and numbers from 100 up, are small on paper.** A cut gets a box if it's within 1 m of another.
- **A replaced file is noticed only at the next save or at the end,** when a closed window can't show the warning. A signal drops keys that haven't been shown yet.
- **On a large plot, holding a key that plans at once stalls the screen.** `m` is one such key.
- **On a poor link, a key that arrives in two parts can be read as a digit,** which maps a stem or changes its age.
- **A symbolic link that leads out of the working folder is refused,** with "access is denied". Open the map by its real path.

NOTES.md has the program's other rules, and AGENTS.md says where things are in the code.

## What's proved

The proofs are about the map and the plan as the program holds them. The keys, undo and redo, the screen with its messages, and the printed sheet are only tested. `stet prove --list-claims` has the proofs' exact words.

Every rule about lanes goes by the middles of squares and by a stem's estimated length. So a lane can clip the corner of a square with a standing stem or an obstacle, or end a few centimetres past the clear ground, and a real stem may be longer than its lane.

- **Age.** No stem below the cutting age is suggested, marked or put in the cutting order.
- **Lanes.** Each lane in the order is as long as its stem, and crosses only stems that are cut earlier. It crosses no obstacle, and stays on the plot or the clear ground around it. No stem is cut twice. That a lane's direction matches its compass name is only tested.
- **Nothing is left out needlessly.** A marked stem is blocked only if, after all the cuts, it still couldn't fall in any of the 16 directions without hitting a stem or an obstacle, or leaving the clear ground.
- **A blocked stem's best lane** crosses no obstacle, and stays on the plot or the clear ground. A blocked stem has a best lane whenever some direction allows that. The stems that are said to be in its way are exactly those that would still stand there after all the cuts. That no other lane has fewer is only tested. Another lane may be easier to clear, since a stem that's too young to cut counts the same as any other.
- **Marking a lane with `a`.** It marks exactly the stems in the best lane that are old enough. It takes no mark off, changes nothing else on the map and leaves the cursor where it is. If it marks nothing, it warns and leaves nothing to undo.
- **An up-to-date plan.** Suggesting, `a`, Tab, the warning after an unmarking, printing and the year's end all take the plan of the map as it is now, which depends on nothing but that map. Moving, undoing and redoing never work out a plan. That the plan catches up by itself, that the screen says when it's behind, and that the counts in the year's-end box are up to date, are only tested.
- **Totals.** Standing and harvested stems add up to the mapped total.
- **Next year.** Exactly the stems that you chose are gone: those in the order, or else every marked one. The rest keep their places, years and thicknesses. The plot keeps its size, path, obstacles, cutting age and clear ground, and has no marks. Each cut is recorded once, with the year that ended, and earlier harvests don't change.
- **Edits.** Mapping, erasing, marking, laying path or putting an obstacle on one square changes no other square, no setting and no past harvest. Erasing a square with an obstacle takes only the obstacle. Changing the cutting age unmarks only the stems that are now too young.
- **Resizing** is refused exactly when it would leave a stem, the path or an obstacle outside. The added metres come off the clear ground to the east and south, unless that's 99. It never lets a lane reach further east or south than it could before, except onto the plot itself.
- **The route.** The program goes through the marked stems from the one nearest the path, always on to the nearest of the rest. It gives each the clear lane that points most nearly at the path. That the cutting order follows this route and these lanes, and comes back for stems that had to wait, is only tested. So are measuring a distance and choosing which point of the path to aim at.
- **Suggestions** never take the marks past half of the stems that are old enough, rounded up. None is within 1 m of a marked stem or of another suggestion. That the oldest come first, that each can fall, and that no more could have been suggested, is only tested.
- **Gaps.** A square of the plot is in a gap exactly when it's within 1 m of a stem in the current cutting order, and more than 1 m from every stem that stays. Grouping those squares into separate gaps is only tested.
- **Saving.** Turning a map into JSON and back gives the same map. Converting a map from an earlier version gives it 99s if its edges were open, and changes nothing else. A changed map counts as saved only once a save of it has succeeded. Only saving the map and printing the sheet can write a file. Opening the file, writing it, and that a save is tried after each change and before the program ends, are only tested.

## What's only tested

`stet prove` checks the proofs above, and `stet test --scripts` runs the tests of what follows.

- **The order, the suggestions, the gaps' sizes, a blocked stem's best lane, and the keys with undo** are compared with plain models, on random plots.
- **What `a` says** is compared with the marks and a fresh plan, on random plots, and what it marks with the lane that the sidebar named.
- **The warning after an unmarking** is compared with the sheets that are printed before and after it, on random plots.
- **Drawing.** Undo and redo leave no hole in a path or a fence that's being drawn, under random keys. No lane slips through a slanting fence. Random keys that are typed fast give the same map, messages and printed plan as when they're typed slowly.
- **Earlier versions.** A map from before there were obstacles still opens, and a sheet from then is still replaced. On 200 plots with no obstacles, and edges all closed or all open, the plan and the suggestions are what they were then.
- **Clear ground.** Tests set it with `g` and `e`, and read its figures back from the screen and the sheet.
- **The screen.** Every square of the map is compared with the plan. The sidebar's order is compared with the printed list, also when it has scrolled.
- **The printed sheet.** Its marks, numbers, obstacles, lanes, arrows and list are read back and compared with the plan. Each number has its own arrow, and neither covers another cut or a stem, also in a solid block of cuts and where pages meet. No test shows it in a browser, so its page layout isn't checked.
- **Printing.** Tests check the sheet's name and heading, and that it replaces only a sheet with the same heading, also when two maps are printed at once.
- **Saving** is tested after Ctrl-Z, a signal, a kill or a power cut, on a failing disk, with several copies saving at once, and when something else replaces or removes the file, also after only a resize.
- **Size.** The built program plans and harvests four hectares, with `y` and with `b`, and the widest plot that's allowed, each also with obstacles and clear ground. On both it marks the longest lane with `a`. With a key held down to draw, undo or redo, its screen and its file keep within 2 s on four hectares, and within 5 s on nine.

## What's checked at run time

A file is checked as it's read. It's refused, and left alone, if it marks a young stem, has a stem or an obstacle outside the plot, a stem on the path or a figure out of range, or has totals that don't add up. The range of each number is checked as it's typed or read. The program isn't proved free of panics.
