# Notes

## Open questions about the spec
None.

## Rules that must always hold
1. No stem below the chosen age is ever suggested, marked or put in the cutting order.
2. A planned lane crosses only the places of stems that were cut earlier in the order. It never crosses an obstacle or goes beyond the clear ground.
3. Standing and harvested stems always add up to the mapped total.
4. A marked stem is left out of the order only if it has nowhere to fall.
5. The year's end records exactly the stems that I chose, each once, and carries every other stem on as it was mapped.
6. The printed map gives the same numbers and directions as the screen. Every cut on it shows its own arrow, in the direction that the list gives.
7. My map is never lost or overwritten without my being told.
8. Printing never replaces a file that isn't a sheet with the same heading.
9. `a` marks no stem outside the lane that was shown, takes no mark off, and changes nothing else on the map. What the status line then says agrees with the marks and the plan.
10. Nothing is printed, suggested, marked or harvested from a plan that's out of date.
11. The same map gives the same order, lanes and gaps, however fast it was typed.

## Other rules
These are the ones that neither SPEC.md nor README.md gives.

### The map
- Years run from 1000 to 9999, a thickness from 1 to 400 mm, the cutting age from 1 to 99, and a side of the plot from 1 to 10,000 m.
- A stem's age is the plan's year less the year that it came up. A new plot's year goes by UTC.
- The mapped total includes the harvests of all past years. Erasing a stem lowers it.
- A new stem starts from the year and thickness of the last one that was mapped, corrected or kept as it was, even if that has been erased. When a map is opened, the year is the plan's, and the thickness is that of the latest to have been mapped of those that still stand, or 50 mm if there are none.
- A stem and the path never share a square, so drawing the path skips a stem. Drawing an obstacle skips nothing. Starting to draw one of the two stops the other.
- In a stem's box and the one that `g` opens, Enter keeps a field as shown and Esc cancels. The numbers are checked at the last field. Bad ones give one warning, and leave the box open.

### The plan
- A lane keeps 25 cm from the middle of every standing stem's square, beside it and beyond its tip. It may cross the path and earlier lanes. It may not cross an obstacle's square, even once a stem there has been cut.
- The ground beyond a corner is clear as far as both of its sides are.
- A lane aims at the nearest square of path, or at the middle of the plot if there's no path.
- A blocked stem has no number and opens no gap. The order still walks by way of it, so unmarking one can renumber the cuts. The year's-end box offers `b` just when some stem is blocked.
- Of stems that are equally old, a suggestion takes the thickest. It comes round again for stems whose lanes it has cleared.
- The marks that `a` adds aren't held to the share or the spacing of suggestions. If it marks nothing, its warning says why: the cursor isn't on a blocked stem, the stem has no best lane, every stem in that lane is marked already, or those that aren't are too young.
- A stem that becomes too young, by a correction or a higher cutting age, loses its mark with a warning.
- The plan lags after a step of drawing, and after undoing or redoing to a step that was never planned, even if I've stopped drawing. It catches up once the cursor has rested for 0.15 s, when I stop drawing, or when a key needs it. Every other change is planned at once.

### Undo
- The last 100 changes can be undone, including going on to next year, until the program ends. The four figures of `g` are one change, and so are the marks that `a` adds. A key that leaves the map as it was isn't a change.
- Undo and redo put the cursor where the change was made, which for a step of drawing is where it ended. But undoing a step of the kind that I'm drawing puts it where that step began. A step of the other kind, and the square that `d` or `o` laid, stop the drawing like any other change.

### The screen
- An obstacle is shown over path and gaps. A stem on it is still shown, and the sidebar names all that's under the cursor.
- The screen and the sheet give the four figures of clear ground, or say "open edges" for four 99s, or nothing for four 0s.
- If a blocked stem has no best lane, the sidebar says that obstacles or edges leave it no room.
- While the plan lags, the old numbers, lanes and gaps stay on the screen, but no best lane is shown, and the sidebar says only "Marked" of a marked stem. "Plan catching up" is shown only if something is marked.
- In the sidebar's cutting order, a place that wouldn't fit is written without its units, as `197.5E 176.5S`.
- The status line says which kind of drawing is on. A warning that's too long for it goes on to the next line.

### The map's file
- If something else changes the file, it isn't overwritten, and if it removes the file, that's made again. At the end of a run, the file is only checked if the run changed the map. A resize is such a change. Giving the same size isn't, and nor is starting a new plot and leaving it empty.
- A map that can't be saved shows a warning, and is printed as JSON at the end, with exit code 1.
- A map from before there was clear ground opens with 0s if its edges were closed. Its file isn't rewritten until the map changes.

### The sheet
- Its heading has the map's path as it was typed, without `.json` or any `./`. Its file's name has that path's parts joined by `-`, without any `..` or empty part, and then the year. If that's too long for the disk, `p` says that it can't write it.
- A file is taken for the same sheet if it begins as that does, up to the end of the heading. A folder, a link or a protected file of that name has to be moved.
- A plot over 30 m across is split into pages, and those with no stem, path or obstacle are left out. A lane that crosses to another page is only a line there.
- A cut's arrowhead is joined to the ring around its number. A boxed cut has its number and a smaller arrow in a box that fills its own square.
- An obstacle is a heavy black frame around its square, so that it differs from the path in black and white and shows under a stem.
