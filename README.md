# Firing Map Time Window

A terminal viewer that shows whether a grid cell's firing pattern holds over a long recording. Slide a window along the session, and it redraws the animal's path, the firing rate at each place and that map's autocorrelogram. It estimates the grid's spacing and orientation, and compares the window with one that you've pinned.

## Running it
Build it with `stet build`, which writes tmp/main. It needs a terminal of about 80 by 24 or more, and from 34 rows it shows the pinned maps too.

    tmp/main                                     # a generated hour, whose grid turns halfway through
    tmp/main --cell stretching --minutes 90
    tmp/main positions.csv spikes.txt --box 100x100 --corner -50,-50

To see what it's for, run the first, press `p`, and then space. `--help` lists the other options and generated cells.

| Keys | What they do |
|-|-|
| ← →, or h l | Slide by a tenth of the window |
| PgUp PgDn, or H L | Slide by the whole window |
| Home End, or g G | Go to the start or the end |
| ↑ ↓, or + - | Lengthen or shorten the window |
| space | Play or pause |
| p, u | Pin the window, or unpin |
| f | Flip between the window's maps and the pinned ones |
| r | Show raw or smoothed rates |
| ?, q | Explain the screen, or quit |

## Your own recordings
Use seconds on one clock, and centimeters with y upward. positions.csv has a header that names `time`, `x` and `y`, and may have other columns. A coordinate that's blank, `NaN` or `NA` means that tracking was lost.

    time,x,y
    0.00,-12.5,30.1
    0.02,-12.1,30.4
    0.04,NaN,NaN

spikes.txt has one firing time on each line, in any order, and may begin with the heading `time`.

    0.013
    0.031

`--box` is the size of the real box, and `--corner` is where its bottom left corner is. Keep `--place-size` under a third of the spacing that you expect, since a coarser map can't show the grid, and can show a wider one that isn't there.

## What's proved
These hold for what the program works out. Drawing it and printing it are only tested.
- Every spike in a window is counted once: in its place, as still or as lost tracking. So is every moment, and a spike is treated just as its moment is. Telling moving from still and lost, and finding a position's place, are only tested.
- A place's raw rate is its spikes divided by the time spent moving there. The smoothed rates' values are only tested.
- A place's rate, raw or smoothed, is blank exactly when no time was spent moving there.
- There's no spacing when fewer places were visited than `--min-coverage` asks for. A change in spacing is only given if both windows have one and don't overlap.
- The window stays inside the session, and sliding keeps its length. Its maps and numbers are never left over from another window, and moving it doesn't change the pinned one.

## What's only tested
- **The spacing and the orientation.** On generated cells with spacings of 30 to 60 cm, five minutes in a 1 m box give them to 8% and 3°. There are also tests on ideal maps, and on files from a separate generator. No real animal's recording has been tried.
- **That noise isn't taken for a grid.** It sometimes is: a cell that fires at random gets a spacing in up to one window in a hundred. There's no shuffle test of significance.
- The correlations, against the textbook formula, and the verdicts and the Match row, on cells that hold, turn, shift, stretch and fade.
- Reading the files and the options, the keys and the screen.

Indexes and sums that aren't proved to be in range are checked as the program runs.

## The code
| In src/ | What it does |
|-|-|
| formats, generator | Read a recording, or make one up |
| span, arena, tracking, recording | Say where the animal was and what it was doing, at each moment and each spike |
| tally, field, rates, correlation, lattice, analysis | Work out one window's counts, maps and grid |
| comparison, survey | Compare with the pinned window |
| app | Holds the window and the pin |
| view, captions, maps, heat_map, path_plot, timeline | Draw the screen, and take the keys |
| options, main | Read the command line, and start |
