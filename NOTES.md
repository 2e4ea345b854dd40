# Notes

## Open questions about the spec
None.

## Rules that must always hold
1. No stem below the chosen age is ever suggested, marked or put in the cutting order.
2. A falling lane crosses only the places of stems that were cut earlier in the order.
3. Standing and harvested stems always add up to the mapped total.
4. A marked stem is left out of the order only if it has nowhere to fall.
5. The year's end records exactly the stems that I chose, each once, and carries every other stem on as it was mapped.
6. The printed map gives the same numbers and directions as the screen.
7. My map is never lost or overwritten without my being told.
8. Printing never replaces a file that isn't a field map with the same heading.
9. No planned lane crosses an obstacle or goes beyond the clear ground.
10. `a` marks no stem outside the lane that was shown, takes no mark off, and changes nothing else on the map.
11. What the status line says after `a` agrees with the marks and the plan.
12. Nothing is printed, suggested, marked or harvested from a plan that's out of date.
13. The same map gives the same order, lanes and gaps, however fast it was typed.
14. Every printed cut shows its own arrow, in the direction that the list gives.

## Other rules
- A stem's age is the plan's year less the year that it came up. A new plot's year is the current one in UTC.
- Raising the cutting age, or correcting a stem to be too young, takes its mark off, with a warning.
- A new stem starts from the year and thickness of the last one that was mapped or corrected. Undoing that puts back what it started from before, and redoing it gives that stem's again. Nothing else changes them, not even `x`. When a map is opened, the year is the plan's, and the thickness is that of the latest to have been mapped of those that still stand, or 50 mm if there are none.
- A stem and the path never share a square. Drawing the path skips a stem.
- An obstacle may share a square with a stem or the path, whichever came first, so drawing one skips nothing. It's shown over path and gaps. A stem on it is still shown, and the sidebar names all that's under the cursor.
- No lane crosses an obstacle's square, even once a stem there has been cut. A stem's own square isn't part of its lane, so a stem on an obstacle may fall away from it. Obstacles don't change the totals or the gaps.
- The ground beyond a corner is clear as far as both of its sides are.
- In the box that `g` opens, Enter keeps a field as shown and Esc cancels. The numbers are checked at the last field, as in a stem's box, and a bad one gives a warning and leaves the box open. All four are one change for undo.
- A map that was saved before there were figures opens with 99s if its edges were open, and otherwise with 0s. Its file isn't rewritten until the map changes.
- The screen and the sheet give the four figures, or say "open edges" for four 99s, or nothing for four 0s.
- Suggestions and a blocked stem's best lane keep to the obstacles and the clear ground too. If no lane of a stem does, none is shown, and the sidebar says that obstacles or edges leave it no room.
- A lane keeps 25 cm from the middle of every standing stem's square, beside it and beyond its tip. It may cross the path and earlier lanes, since each stem is hauled away before the next is cut.
- Of its clear lanes, a stem takes the one that points most nearly at the nearest square of path, or at the middle of the plot if there's no path.
- The order starts at the marked stem nearest the path and walks on to the nearest each time. It comes round again for stems that had to wait.
- A suggestion takes the oldest stems, and the thickest of equals, until half of those that are old enough are marked, rounded up. It passes over a stem that can't fall or is within 1 m of a marked one, and comes round again for those whose lanes it has cleared.
- The marks that `a` adds are one change for undo, and aren't held to the share or the spacing of suggestions.
- If the best lane has stems below the cutting age, `a` marks the others, and the lane stays shut.
- If `a` marks nothing, it leaves nothing to undo, and a warning says why: the cursor isn't on a blocked stem, the stem has no best lane, every stem in that lane is marked already, or those that aren't are too young.
- Only `m` and Space warn that the numbers have changed, and only when they take a mark off. That may be a blocked stem's, since the order walks by way of those too.
- A gap is ground within 1 m of a cut stem, and more than 1 m from every stem that stays.
- In the sidebar's cutting order, a place that wouldn't fit is written without its units, as `197.5E 176.5S`.
- A blocked stem has no number and opens no gap. It's harvested only by `b`, which the year's-end box offers just when some stem is blocked. Next year starts with no marks.
- The mapped total includes the harvests of all past years. Erasing a stem lowers it.
- The last 100 changes can be undone, including going on to next year, until the program ends. Undo and redo put the cursor where the change was made, which for a step of drawing is where it ended.
- While I draw, the plan is worked out once the cursor has rested for 0.15 s, when the drawing stops, or when a key needs it. Undoing or redoing to a step that was never planned leaves it behind in the same way, even if I've stopped drawing. Every other change is planned at once.
- While the plan is behind and something is marked, the last line says "Plan catching up". The old numbers, lanes and gaps stay on the screen, but no blocked stem's best lane is shown, and the sidebar says only "Marked" of a marked stem. `a` then goes by the best lane of the new plan.
- With a key held down to draw, the screen never stands still for over 2 s on four hectares, or 5 s on nine. The line is shown and saved within that time of letting go.
- Starting to draw the path or an obstacle stops the other, and the status line says which is on.
- While I'm drawing, undoing a step of the same kind puts the cursor where that step began, and drawing goes on, as it does after such a step is redone. Undoing or redoing anything else stops the drawing, even a step of the other kind, or the square that `d` or `o` laid. A move that lays nothing new isn't a change, so undo passes over it.
- If something else changes the file, it isn't overwritten, and if it removes the file, that's made again. This is noticed at the next save, and at the end of a run that changed the map. A resize is such a change. Giving the same size isn't, and nor is starting a new plot and leaving it empty.
- A map that can't be saved shows a warning, and is printed as JSON at the end, with exit code 1.
- A field map's heading has the map's path as it was typed, without `.json` or any `./`. Its file's name has that path's parts joined by `-`, without any `..` or empty part, and then the year. If that's too long for the disk, `p` says that it can't write it.
- A file is taken for the same field map if it begins as that does, up to the end of the heading. Changes further down are lost when it's replaced. A folder, a link or a protected file of that name has to be moved.
- A warning that's too long for one line goes on to the next.
- A printed plot over 30 m across is split into pages, and those with no stem, path or obstacle are left out.
- On the sheet a cut's arrowhead is joined to the ring around its number. A cut within 1 m of another has its number and a smaller arrow in a box that fills its own square. A lane that crosses to another page is only a line there.
- On the sheet an obstacle is a heavy black frame around its square, so that it differs from the path in black and white and shows under a stem.
- Years run from 1000 to 9999, a thickness from 1 to 400 mm, the cutting age from 1 to 99, and a side of the plot from 1 to 10,000 m.
