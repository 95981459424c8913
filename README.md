# Firing Map Time Window

A terminal viewer that shows whether a grid cell's firing pattern holds over a long recording. Slide a window along the session, and it redraws the animal's path, the firing rate at each place and that map's autocorrelogram. It estimates the grid's spacing and orientation, and compares the window with one that you've pinned.

## Running it
Build it with `stet build`, which writes tmp/main. It needs a terminal of about 80 by 24 or more, and from 34 rows it shows the pinned maps too. A map that has too little room for all its values says "reduced", as the autocorrelogram does below 128 by 32 with the default options.

    tmp/main                                     # a generated hour, whose grid turns halfway through
    tmp/main --cell stretching --minutes 90
    tmp/main positions.csv spikes.txt --box 100x100 --corner -50,-50

To see what it's for, run the first, press `p`, and then space. `--help` lists the other options and generated cells.

| Keys | What they do |
|-|-|
| ← →, or h l | Slide by a tenth of the window |
| PgUp PgDn, or H L | Slide by the whole window |
| Home End, or g G | Go to the start or the end |
| ↑ ↓, or + - | Lengthen or shorten the window |
| space | Play or pause |
| p, u | Pin the window, or unpin |
| f | Flip between the window's maps and the pinned ones |
| r | Show raw or smoothed rates |
| ?, q | Explain the screen, or quit |

## Your own recordings
Use seconds on one clock, and centimeters with y upward. positions.csv has a header that names `time`, `x` and `y`, and may have other columns. A coordinate that's blank, `NaN` or `NA` means that tracking was lost.

    time,x,y
    0.00,-12.5,30.1
    0.02,-12.1,30.4
    0.04,NaN,NaN

spikes.txt has one firing time on each line, in any order, and may begin with the heading `time`.

    0.013
    0.031

`--box` is the size of the real box, and `--corner` is where its bottom left corner is. Keep `--place-size` under a third of the spacing that you expect, since a coarser map can't show the grid, and can show a wider one that isn't there.

When the program judges whether a difference could be chance, a burst counts as one. A window's mapped spike belongs to the same burst as the mapped spike before it, if it comes less than 10 ms later, and a lone spike is a burst of one. The counts on the screen, the rates, the maps and the limit of 100 mapped spikes count every spike.

## What's proved
These hold for what the program works out. Drawing it and printing it are only tested.
- Every spike in a window is counted once: in its place, as still or as lost tracking. So is every moment, each under its own heading, and a spike is treated just as its moment is. Tracking is lost next to a missing position, and across a gap of over half a second. The other reasons for lost tracking, telling moving from still, and finding a position's place are only tested.
- A place's raw rate is its spikes divided by the time spent moving there. Its smoothed rate is the window's blurred spikes divided by its blurred time, with the same bell curve for both.
- A place's rate, raw or smoothed, is blank exactly when no time was spent moving there.
- A window's autocorrelogram is made from its smoothed rates, with each shift's correlation in its place, and its grid is the one that was found in those two maps. Pairing up the places at a shift, the correlation's formula, and finding and measuring the grid, are only tested.
- There's no spacing when fewer places were visited than `--min-coverage` asks for, or fewer than 100 spikes were mapped.
- A change in spacing and orientation is given exactly when both windows have a grid and don't overlap, and it's the change from the pinned grid to the current one. "The pattern holds" exactly when that's within 8% and 5°, and the two smoothed maps correlate by at least 0.5. "The grid has changed" is only said outside the 8% or the 5°, and "Same shape, out of line" only inside both. Choosing between those and "Too noisy to tell" is only tested.
- A grid is only said to have come or gone if it was found in just that window, and never while the maps correlate by 0.5 or more. Below that, choosing between it and "Can't tell" is only tested.
- The Match row belongs to the pin that it's shown with. Each of its values is the map match that a window of the pin's length would show at that time, and is blank if the two overlap or either visited too little.
- The window stays inside the session, and sliding keeps its length. Its maps and numbers are never left over from another window, and moving it doesn't change the pinned one.

## What's only tested
The figures are for generated cells, five-minute windows, a 1 m box and the default options. The tests try a sample of such cells, and the figures also take in a larger sweep that was run once. No real animal's recording has been tried, and there's no shuffle test of significance.
- **The spacing and the orientation.** For a cell that peaks at 16 Hz, with a spacing of 30 to 60 cm, they're within 8% and 3°. At 3 Hz, the spacing is within about 8% in 19 windows of 20. With uneven fields or more stray spikes, it can be a quarter off. A grid that's under 20 cm is often not found, and so is any grid in a box that's barely wider than its spacing. Bursts hide a weak grid too: a 45 cm one that peaks at 3 Hz in bursts is found in three windows of five. There are also tests on ideal maps, and on files from a separate generator.
- **That a wide grid is found.** Some are missed, most of all when one field is near the middle and the walls cut off the rest. These are the shares of windows that get a spacing, for a steady grid that peaks at 12 Hz, with fields whose standard deviation is a sixth of the spacing. They're lower with narrower fields or with bursts, and from 75 cm they can be under a tenth if a field is in the very middle.

  | Spacing | Fields anywhere | A field 10 cm from the middle |
  |-|-|-|
  | 70 cm | 99% | 99% |
  | 75 cm | 94% | 88% |
  | 80 cm | 75% | 48% |

- **That a cell with no grid gets no spacing.** It sometimes does. A cell that fires at random gets one in up to one window in a hundred, and a cell with one or two round fields in up to one in two hundred. That rises to one in a hundred if it has two fields and bursts, and is weak or fires often outside them. With three or four fields it's about one in twenty, since three that happen to lie in an even triangle look like a grid. More smoothing makes it worse: with `--smoothing 8`, a cell that fires at random gets one in about one window in forty.
- **That a steady grid isn't said to have changed.** At 3 Hz or less, that or "out of line" is said in up to one comparison in a hundred. Such a cell is often "Too noisy to tell", and its Match row may be yellow. Its grid may also be missed in one of the two windows, as may a wide one, and the result is then "Can't tell". Below 3 Hz, up to one comparison in fifty says that only one window has a grid. Longer windows help with all of these. A grid of 70 cm or more is said to have changed in up to one comparison in two hundred, but in two in a hundred if it fires at 1 Hz between its fields, and in four in a hundred if its fields are a third wider than in the table.
- **That bursts aren't taken for a change.** A steady cell that fires in bursts of three to five, and peaks at 2 to 16 Hz, is said to have changed or to be out of line in about one comparison in five hundred, or fewer. It's said to have gained or lost its grid in up to one in fifty. Counting the bursts is only tested, as is that listing every spike four times leaves the result alone, where both windows already have 100 mapped spikes.
- **That a real change is reported,** on cells that turn, shift, stretch and fade. A 45 cm grid at 3 Hz has to change by about 17% or 10° to be told from chance. A cell that bursts needs larger changes or longer windows, and with under 100 bursts in a window, even a shift or the loss of its grid is often "Too noisy to tell" or "Can't tell".
- The correlations, against the textbook formula, and still and lost time, against a plain version of the rules and with a tracker that keeps failing.
- Reading the files and the options, the keys and the screen. The two maps are read back cell by cell.

Indexes and sums that aren't proved to be in range are checked as the program runs.

## The code
| In src/ | What it does |
|-|-|
| formats, generator | Read a recording, or make one up |
| span, arena, tracking, recording | Say where the animal was and what it was doing, at each moment and each spike |
| tally, field, rates, correlation, lattice, analysis | Work out one window's counts, bursts, maps and grid |
| comparison, survey | Compare with the pinned window |
| app | Holds the window and the pin |
| view, captions, maps, heat_map, path_plot, timeline | Draw the screen, and take the keys |
| options, main | Read the command line, and start |
