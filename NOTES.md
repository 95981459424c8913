# Notes

## Rules that must always hold
1. Every spike in my window is counted once: on the map, as lost tracking or as stillness.
2. A place's rate is its spikes divided by the time spent there, and a moment that's excluded adds to neither.
3. A place that the animal didn't visit stays blank. It's never shown as silent, or filled in from its neighbors.
4. I'm never given a spacing when too little of the box was visited, or too few spikes were mapped.
5. A spacing and an orientation that I'm given are the cell's, and a cell with one or two fields, or with none, gets no spacing, apart from rare chance.
6. The window stays inside the session, and the maps and numbers on the screen are that window's.
7. The pinned window stays as I pinned it, wherever I slide.
8. I'm only told that the pattern holds if the two grids and maps agree, and so never when the spacing measured along one of the grid's axes has changed by more than 10%.
9. A steady cell isn't said to have changed, or to have gained or lost its grid, apart from rare chance, whatever the two windows' lengths, however much it fires between its fields, and whether or not it bursts. Where both windows already have 100 mapped spikes, listing every spike four times doesn't change any cell's result.
10. The Match row is the pinned window's, and is blank wherever the two windows can't be compared.
11. Every spike and every moment of the session is in exactly one row of the table.
12. A row says just what the viewer would say of that window with that pin, whether it's shown, saved or printed.
13. Saving never changes a file that's already there, and a save that fails leaves no partial table.
14. I'm told 100% visited exactly when the animal visited every place of the arena, round or not.

## Other rules
- "A pinned earlier one" means pinned earlier, so the window may slide to either side of it.
- A coarse `--place-size` and a wide `--smoothing` are taken as given, with no warning but README.md's advice.
- Between two samples, the animal is taken to be halfway between them.
- Tracking is lost between two samples if either has no position or is outside the box, if they're more than 0.5 s apart, or if they're further apart than 10 cm plus 2 m/s allows.
- With `--round`, resting in a place that isn't the arena's is stillness. It's the place that decides, so a position just beyond the circle is mapped if its place is the arena's. The title line says how many places are.
- With `--round`, the warning of positions outside the box still goes by the square.
- The animal is still below `--min-speed`, measured from 0.25 s before to 0.25 s after. That reaches past lost tracking, to positions within 10 cm of the last tracked one. A glimpse that's shorter than 0.25 s is taken to have lasted that long, so it's still unless the animal is fast.
- A place where the animal was only ever still is unvisited. The path shows it there, but not those spikes.
- The session runs from the first sample or spike to the last. Spikes before the first sample, or from the last one on, are lost tracking.
- A window begins 5 minutes long unless `--window` says otherwise, and the keys take it from 10 s to the whole session. A change of length keeps its start if there's room.
- Places are stretched a little to fill the box exactly. A side has at most 128, since the autocorrelogram's work grows as the fourth power of that.
- Times are rounded to microseconds, and have to be within 4 billion seconds of 0. A generated recording is at most a day long.
- The positions' separator is guessed, so semicolons work too. Columns are named without regard to case or surrounding spaces, and a header that then repeats a name is refused.
- A line that can't be read, or a position whose time isn't later than the last, stops the program with exit code 1 and the line's number. A wrong option exits with 2, as `--round` does without files or with a box whose sides differ. A refused `--window` or `--pin` also gives the session's start and end.
- The autocorrelogram, the estimates and the comparison use the smoothed rates, even while raw ones are shown. A correlation needs 20 pairs of visited places.
- A grid needs its six nearest peaks to be 45° to 75° apart, the furthest to be within 1.4 times the nearest, their mean height to be at least 0.3 and the gridness to be at least 0.3. At each of them, at least 15% of the whole map's variance has to repeat, so that stray spikes around one or two fields don't pass. That's waived if the mean height is at least 0.7 and the rate map has three fields, as a wide grid's does. Going down from the highest rate to 30% of it, a place is a new field if it's over half a spacing from those so far. The spacing is the six peaks' mean distance.
- A grid's axis is compared with the pinned grid's axis that's within 30° of it.
- A window's mapped spike belongs to the same burst as the mapped spike before it, if it comes less than 10 ms later, and a lone spike is a burst of one. Only chance is judged by bursts. The counts, the rates, the maps and the limit of 100 mapped spikes count every spike.
- Two grids differ by more than chance if one measure is both past its limit and past what chance gives. For a spacing, chance gives 230% divided by the square root of the number of bursts, the peaks' mean height and the number of spacings across the box. The two windows' margins add as squares, and each 1% allows a turn of 0.57°, or 1.73% along one axis. For the maps' match, it gives 0.25 below a grid's mean height, or 25 divided by its bursts if that's more, and the match has to be lower than that for both grids.
- Those margins count a burst for less in a flat map. A smoothed map's contrast is its variance divided by the square of its mean, and a sharp grid's is taken to be twice the cube of its peaks' mean height, or 0.5 if that's more. Below that, the number of bursts is cut in proportion.
- If a grid is found in only one window, the result is "Can't tell" if the other is too short to be likely to show it, even if the cell is silent there. That's when the grid would give under 35% of that window's map's variance, or when that window has under 100 mapped spikes and would have had under 100 at the grid's mean rate too. Length is time spent moving, and the grid's variance is what its own map has beyond that of random bursts.
- If the other window is long enough, it's still "Can't tell" unless the maps have no match at all, as when the cell is silent, or their match is under 0.5 and lower than chance gives. Here that's measured down from the grid's mean height, or from that share of the variance if it's less.
- The Match row's windows are evenly spread, and each column shows the nearest. It's blank where either window has no mapped spikes.
- Each rate map's colors run from 0 to its own peak. A map with fewer pixels than places or shifts skips some, blank or not, and its title says "reduced". An autocorrelogram's middle is never skipped. With no colors, the maps are drawn in shades.
- The maps have all their labels on a screen that's at least 68 columns wide, whatever the box's shape. On a narrower one, a label that doesn't fit is shortened or left out.
- The table's rows follow the current window even while the maps are flipped, and its peak rates are the smoothed ones even while raw rates are shown. What's left at either end is a row, however short.
- While the table is open, the keys that move the window, play or pin do nothing. Enter puts the window's start at the row's, or as near as the session allows.
- A narrow screen gives its room to the table's columns in this order, and skips one that doesn't fit: times, the grid, result, mean rate, map match, mapped spikes, share visited. Spacing, orientation and gridness come and go together, since the reason for no spacing is written across them.
- `t` pauses play even if the table is refused, and closing the table doesn't resume it. `s` doesn't pause it. What either has to say takes the place of the bottom line until the next key.
- In a saved table, seconds have six decimals and rates two, and other numbers are rounded as on the screen.
- `s` gives the file's name, or says why it couldn't save. A name isn't free for a saved table if anything has it, even a folder or a broken link.
- `--window` and `--pin` are rounded to microseconds, as the files' times are. `--pin` alone leaves the first window where it usually is.
- `--table` warns of positions outside the box before it makes the table, so it warns even if the table is then refused. A refused table prints no rows, and exits with 2. If it can't write its output it exits with 1, or quietly with 141 if a pipe's reader has gone.
