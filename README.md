# Bamboo Harvest Map

A full-screen terminal program for planning a bamboo harvest. Map the stems, draw the hauling path and mark what to cut. It shows the gaps that would open, finds a cutting order with a clear lane for each stem, prints a numbered field map, and carries the standing stems into next year.

## Running it

    stet build
    tmp/main grove.json
    tmp/main east.json --width 40 --depth 25 --year 2027

The file is made if it's missing, and saved as you work. A new plot is 30 by 20 m. `--width` and `--depth` also resize an old one, at its east and south edges.

For a first look, type `J5l1L6JdLLdsp`. That maps three stems, draws a path, takes the program's suggestion and writes the field map. Then press Tab to see the cut and its lane.

| Key | What it does |
|-|-|
| arrows or `hjkl` | Move half a metre, or 5 m with Shift. North is up. |
| Enter | Map or correct a stem: the year it came up, and its thickness. |
| `0` to `9` | Map a stem of that age, as thick as the last one, or correct a stem's age. |
| `d` | Start or stop drawing the hauling path. |
| `x` | Erase a stem or a square of path that was mapped by mistake. |
| `+` `-` | Change the cutting age, which starts at 3. |
| `m` or Space, `s`, `c` | Mark or unmark a stem, mark suggested stems, clear the marks. |
| Tab, Shift-Tab | Go through the cuts in order, and then the blocked stems, showing each one's lane. |
| `v` | Show every lane. |
| `e` | Let stems fall past the plot's edges, or stop letting them. |
| `p` | Write the field map to the working folder, as `grove-2027.html`, to print from a browser. |
| `n` | Record the planned cuts as harvested, and go on to next year. |
| `u` `r` `?` `q` | Undo, redo, help, quit. |

A stem is drawn as `•`, `o` or `O`, by thickness, with its age. A cut shows its number, `!!` is a marked stem with nowhere to fall, `==` is the path and `░░` is a new gap.

A lane is half a metre wide, and its length is **estimated** from the stem's thickness: 3 m, plus 1.25 m for each centimetre. Look along it before you cut. NOTES.md has the other choices that were made.

## What's proved

- No stem below the cutting age is suggested, marked or put in the cutting order.
- Each lane in the order has its stem's estimated length, and crosses only stems that come earlier. No stem is cut twice.
- A marked stem is left out of the order only if, after every other cut, each of its 16 lanes would still hit a stem or go past a closed edge.
- Standing and harvested stems add up to the mapped total.
- Next year's plot has exactly the stems that weren't in the order, with their places, years and thicknesses unchanged.

## What's only tested

- That the screen and the printed map show the plan faithfully, and that the keys do what they say.
- The compass bearings, where the plot's edges lie, the gaps, which clear lane is chosen, and which of the old stems are suggested.
- Saving, including on a failing disk and with two copies open, and undo.

A file is checked as it's read, and refused if it marks a young stem or its totals don't add up.
