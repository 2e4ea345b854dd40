# Notes

## Open questions about the spec
None.

## Rules that must always hold
1. No stem below the chosen age is ever suggested, marked or put in the cutting order.
2. A falling lane crosses only the places of stems that were cut earlier in the order.
3. Standing and harvested stems always add up to the mapped total.
4. A marked stem is left out of the order only if it has nowhere to fall.
5. The year's end records exactly the stems that I chose, each once, and carries every other stem on as it was mapped.
6. The printed map gives the same numbers and directions as the screen.
7. My map is never lost or overwritten without my being told.
8. Printing never replaces a file that isn't a field map with the same heading.

## Other rules
- A stem's age is the plan's year less the year that it came up. A new plot's year is the current one in UTC.
- Raising the cutting age, or correcting a stem to be too young, takes its mark off, with a warning.
- A new stem starts from the thickness of the last one that was mapped or corrected. When a map is opened, that's the latest to have been mapped of those that still stand, or 50 mm if there are none.
- A stem and the path never share a square. Drawing skips a stem.
- A lane keeps 25 cm from the middle of every standing stem's square, beside it and beyond its tip. It may cross the path and earlier lanes, since each stem is hauled away before the next is cut.
- Of its clear lanes, a stem takes the one that points most nearly at the nearest square of path, or at the middle of the plot if there's no path.
- The order starts at the marked stem nearest the path and walks on to the nearest each time. It comes round again for stems that had to wait.
- A suggestion takes the oldest stems, and the thickest of equals, until half of those that are old enough are marked, rounded up. It passes over a stem that can't fall or is within 1 m of a marked one, and comes round again for those whose lanes it has cleared.
- A gap is ground within 1 m of a cut stem, and more than 1 m from every stem that stays.
- In the sidebar's cutting order, a place that wouldn't fit is written without its units, as `197.5E 176.5S`.
- A blocked stem has no number and opens no gap. It's harvested only by `b`, which the year's-end box offers just when some stem is blocked. Next year starts with no marks.
- The mapped total includes the harvests of all past years. Erasing a stem lowers it.
- The last 100 changes can be undone, including going on to next year, until the program ends. Undo and redo put the cursor where the change was made, which for a step of path is where it ended.
- While I'm drawing, undoing a step of path puts the cursor where that step began, and drawing goes on, as it does after a step is redone. Undoing or redoing anything else stops the drawing, even the square that `d` laid. A move that lays no new path isn't a change, so undo passes over it.
- If something else changes the file, it isn't overwritten, and if it removes the file, that's made again. This is noticed at the next save, and at the end of a run that changed the map.
- A map that can't be saved shows a warning, and is printed as JSON at the end, with exit code 1.
- A field map's heading has the map's path as it was typed, without `.json` or any `./`. Its file's name has that path's parts joined by `-`, without any `..` or empty part, and then the year. If that's too long for the disk, `p` says that it can't write it.
- A file is taken for the same field map if it begins as that does, up to the end of the heading. Changes further down are lost when it's replaced. A folder, a link or a protected file of that name has to be moved.
- A warning that's too long for one line goes on to the next.
- A printed plot over 30 m across is split into pages, and those with no stem or path are left out.
- Years run from 1000 to 9999, a thickness from 1 to 400 mm, the cutting age from 1 to 99, and a side of the plot from 1 to 10,000 m.
