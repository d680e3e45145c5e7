# Reviews

## 2027-01-09, after `--by-name`

**No bug was found.** The built program was tried on:
- 80 random gardens in whole metres, from pole to pole, with shared names and trees over the spot. By name,
  their days, lists, headlines and reports match test/model.py, for the year and four seasons. Each "Without"
  rating for one season, by name and not, matches a second run with those obstacles deleted.
- 300 courtyards and horseshoes, turned and moved onto map grids, and 500 gardens at the limits of size.
  No courtyard was wrongly refused, and nothing panicked or drew a NaN.
- Gardens that are cut short, doubled or misspelt, wrong options, and the program piped into itself.
  `--out` was tried on a link, a dangling link, a named pipe and a folder, and printing on a full disk.
- Names with markup, control characters, emoji or 1 MB of text. Three pictures were looked at in Chromium.
- 15,000 trees of one name with a season (109 s, 45 MB), and a building of 5,000 corners (2 s).

### For the owner to decide
Each of these looks deliberate, but could hurt a user.

1. **`--out` can still destroy a garden.** `sed s/51.5/40/ g.json | sunpaths - -o g.json` replaces g.json
   with the picture and exits 0, and so does `sunpaths other.json -o g.json`. Only the exact bytes that were
   read are protected. Should any file that holds a garden be refused?
2. **Messages number obstacles in two ways.** In examples/london.json, give Brick wall, which is obstacle 4,
   a height of 0. The message is `line 9: "obstacles[3].height": …`, which counts from 0 and has no name,
   while obstacle 3 is another wall. Other mistakes read `obstacle 6 (Birch): …`. The line is right, but it's
   no help in a file of one line. The ticket asks for "the piece's own number". Should they all give it?
3. **A name that only looks the same splits a line, with no warning.** At latitude 51.5, take walls from
   `[-4, -3]` to `[4, -3]`, 4 high, and from `[-4, -3.2]` to `[4, -3.2]`, 4.3 high, with `--by-name --report
   --season Mar`. If both are `Hedge`, removing it gives `full sun, 9:32 a day`. If one has a trailing space, or
   an accent that's encoded differently, there are two lines that look alike, and both say `part shade`.
   The ticket does ask for exact matches. Should near matches get a warning?
4. **By name, a hedge can crowd another line's only number off the chart.** At latitude 51.5, take a wall from
   `[-1, -12]` to `[1, -12]`, 4 high, and 31 trees called `Hedge`, 0.5 apart from `[-7.5, -8]` to `[7.5, -8]`
   (height 2, spread 1, crown_base 0, `Apr-Oct`). The wall takes 39 hours a year, and has its number without
   `--by-name`. With it, the hedge's number is repeated and the wall has none. Should each line get one first?
5. **Long names can't always be read in the picture.** `Boundary fence to the east` and `… to the west` are both
   listed as `Boundary fence to the…`, and their tie reads `Boundary fence … and Boundary fence …`. On paper
   there's no tooltip. In Chromium, the Armenian `Մեծ ծիրանենի արևմտյան պատի մոտ` runs 13 pixels into its months
   in leaf. Greek, Hebrew, Arabic, Georgian and Vietnamese names fitted.
