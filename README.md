# Firing Map Time Window

A terminal viewer that shows whether a grid cell's firing pattern holds over a long recording. Slide a window along the session, and it redraws the animal's path, the firing rate at each place and that map's autocorrelogram. It estimates the grid's spacing and orientation, and compares the window with one that you've pinned. It also gives the whole session as a table, to browse and save.

## Running it
Build it with `stet build`, which writes tmp/main. It needs a terminal of about 80 by 24 or more, and from 34 rows it shows the pinned maps too. A map that has too little room for all its values says "reduced", as the autocorrelogram does below 128 by 32 with the default options.

    tmp/main                                     # a generated hour, whose grid turns halfway through
    tmp/main --cell stretching --minutes 90
    tmp/main positions.csv spikes.txt --box 100x100 --corner -50,-50
    tmp/main positions.csv spikes.txt --box 100 --round    # a cylinder, 100 cm across
    tmp/main --table --pin 0,300 > cell.csv      # the session's table, with no terminal

To see what it's for, run the first, press `p`, and then space. `--help` lists the other options and generated cells.

| Keys | What they do |
|-|-|
| ← →, or h l | Slide by a tenth of the window |
| PgUp PgDn, or H L | Slide by the whole window |
| Home End, or g G | Go to the start or the end |
| ↑ ↓, or + - | Lengthen or shorten the window |
| space | Play or pause |
| p, u | Pin the window, or unpin |
| f | Flip between the window's maps and the pinned ones |
| r | Show raw or smoothed rates |
| t | Pause, and open the session's table |
| s | Save that table, whether or not it's open |
| ?, q | Explain the screen, or quit |

`--window FROM,TO` sets the first window, and `--pin FROM,TO` pins one, in seconds on the recording's own clock. They may differ in length. Each has to lie inside the session, and last at least ten seconds or the whole session. Otherwise the program exits with 2, and gives the session's start and end.

## The session's table
One row is the current window, and the others are as long, back to back before and after it. What's left at either end is one shorter row. Each is compared with the pinned window, if there is one. A table of over 10,000 rows is refused, so lengthen the window.

`t` opens it at the current window's row. ↑, ↓, PgUp, PgDn, Home and End move the selection, Enter slides the window to that row, and `t` or Esc closes the table and changes nothing. A screen under 80 columns wide drops whole columns. With the default options, a day of ten-second rows opens in about a quarter of a second on four cores. With 128 by 128 places, it takes about 17 s.

`s` saves every row in the current folder as table-1.csv, or under the lowest number that's free, and the screen gives the name or says why it couldn't. `--table` prints just what `s` would save, and exits. It needs no terminal and writes no file. If the table is refused, it prints no rows and exits with 2. If over 5% of the positions are outside the box, it writes the viewer's warning once on standard error, and goes on.

Saved times are on the recording's own clock, though the screen counts from the session's start. Seconds have six decimals and rates two, and other numbers are rounded as on the screen. What a row doesn't have is empty.

| Columns | What they hold |
|-|-|
| `start_s`, `end_s` | The row's window, which includes its start and not its end |
| `spikes`, `mapped`, `still`, `lost` | All its spikes, and what became of them |
| `moving_s`, `visited_percent` | The time spent moving, and the share of the arena's places visited |
| `mean_hz`, `peak_hz` | Mapped spikes divided by time spent moving, and the smoothed map's highest rate. A row with no time spent moving has neither |
| `spacing_cm`, `orientation_deg`, `gridness` | The grid, if one was found |
| `no_spacing` | Otherwise `too_little_visited`, `too_few_spikes` or `no_grid` |
| `pin_start_s`, `pin_end_s` | The pinned window |
| `match`, `stretch_percent`, `turn_deg` | The map match, and the change in mean spacing and in orientation from the pinned grid to the row's |
| `result` | One of the words below |

The pattern holds if the mean spacing is within 8%, the spacing along each of the grid's three axes is within 10%, the orientation is within 5° and the maps match by 0.5. Where the mean is within its limit and an axis isn't, the Result line gives the axis that changed most in place of the spacing, as in "one axis +12.3%". A grid that's found in only one window gets "Can't tell" if the other is too short to be likely to show it.

The result is about the pattern alone. A cell whose rate has fallen to 40% can still be told `holds`, so look at the rates too.

| `result` | In the table on the screen | On the Result line |
|-|-|-|
| `holds` | holds | The pattern holds |
| `changed` | changed | The grid has changed |
| `out_of_line` | out of line | Same shape, out of line |
| `too_noisy` | too noisy | Too noisy to tell |
| `only_pinned_has_grid` | only pinned | Only the pinned window has a grid |
| `only_row_has_grid` | only here | This window has a grid, but the pinned one has none |
| `found_in_one` | can't tell | Can't tell: a grid was found in only one window |
| `neither_has_grid` | none found | No grid was found in either window |
| `too_few_spikes` | few spikes | Can't tell: there are too few spikes to find a grid |
| `too_little_visited` | few places | Can't compare: too little of the box was visited |
| `overlapping` | overlapping | Slide clear of the pinned window to compare with it |

## Your own recordings
Use seconds on one clock, and centimeters with y upward. positions.csv has a header that names `time`, `x` and `y`, and may have other columns. A coordinate that's blank, `NaN` or `NA` means that tracking was lost.

    time,x,y
    0.00,-12.5,30.1
    0.02,-12.1,30.4
    0.04,NaN,NaN

spikes.txt has one firing time on each line, in any order, and may begin with the heading `time`.

    0.013
    0.031

`--box` is the size of the real box, and `--corner` is where its bottom left corner is. Places are 5 cm wide by default. If both sides of the box are under 1 m, they're a twentieth of the shorter side, but at least 2.5 cm, and it takes longer to visit enough of them than it would 5 cm ones. A `--place-size` is taken as given. Keep it under a third of the spacing that you expect, since a coarser map can't show the grid, and can show a wider one that isn't there.

When the program judges whether a difference could be chance, a burst counts as one, or as less if the cell fires between its fields too. A window's mapped spike belongs to the same burst as the mapped spike before it, if it comes less than 10 ms later, and a lone spike is a burst of one. The counts on the screen, the rates, the maps and the limit of 100 mapped spikes count every spike.

## A round arena
`--round` says that the arena is the circle that just fits in `--box`. It needs files, and a box whose sides are equal, or the program exits with 2. `--corner` is still the square's bottom left corner, and the square is divided into places as usual.

A place belongs to the arena if its middle is inside the circle, and the title line says how many do, as in "100 cm round, 316 places". The share visited is the share of those, in the viewer, in the table and for `--min-coverage`. The other places are blank on the rate maps.

Time spent moving in one of those other places counts as lost tracking, and so do its spikes. Some of them reach inside the circle. In a 100 cm cylinder with the default places, that's 2% of the floor, all within 3 cm of the wall. An animal that hugs the wall loses more, and a smaller `--place-size` loses less. The warning about positions outside the box goes by the square, so `--round` on a square box's recording only shows as a lot of lost tracking.

## What's proved
These hold for what the program works out. Reading the files and the options, acting on the keys, and drawing or printing the answers are only tested. So is whether a spacing or a result is true of the cell.
- Every spike in a window is counted once: in its place, as still or as lost tracking. So is every moment, each under its own heading, and a spike is treated just as its moment is. Tracking is lost next to a missing position, and across a gap of over half a second. The other reasons for lost tracking, telling moving from still, and finding a position's place are only tested.
- A place's raw rate is its spikes divided by the time spent moving there. Its smoothed rate is the window's blurred spikes divided by its blurred time, with the same bell curve for both.
- A place's rate, raw or smoothed, is blank exactly when no time was spent moving there. With `--round`, time in a place that isn't the arena's never counts as moving, so that place is always blank and has no mapped spikes.
- The share visited is the share of the arena's places in which time was spent moving, rounded down. It's 100% exactly when that's all of them. Without `--round`, every place is the arena's. With it, telling which places have their middle inside the circle is only tested, for every number of places that's allowed.
- A window's autocorrelogram is made from its own smoothed rates, and its grid is looked for in those two maps. Pairing up the places at a shift, the correlation's formula, and finding and measuring the grid, are only tested.
- There's no spacing when fewer of the arena's places were visited than `--min-coverage` asks for, or fewer than 100 spikes were mapped.
- A change in spacing and orientation is given exactly when both windows have a grid and don't overlap, and it's the change from the pinned grid to the current one. "The pattern holds" exactly when that's within 8% and 5°, the spacing along each axis is within 10% of that along any pinned axis that's within 30° of it, and the two smoothed maps correlate by at least 0.5. "The grid has changed" is only said outside the 8%, the 5° or the 10%, and "Same shape, out of line" only inside all three. Choosing between those and "Too noisy to tell" is only tested. So are an axis's length and direction, that it has a pinned axis to match, and picking the one that changed most.
- A grid is only said to have come or gone if it was found in just that window, and never while the maps correlate by 0.5 or more. If the other window has under 100 mapped spikes, it's only said if that window was long enough to have 100 at the first one's mean rate. Beyond that, choosing between that result and "Can't tell" is only tested.
- The Match row belongs to the pin that it's shown with. Each of its values is the map match that a window of the pin's length would show at that time, and is blank if the two overlap or either visited too little. It tries only 120 windows, so it can miss a brief change in a long session.
- The window stays inside the session, and sliding keeps its length. Its maps and numbers are never left over from another window, and moving it doesn't change the pinned one.
- Every moment of the session is in exactly one row of the table. Each row counts just the spikes in its time, and they add up to the session's. One row is the current window, and the rest are as long, apart from a shorter one at either end. The table is refused exactly when that takes over 10,000 rows.
- A row's counts, time spent moving, share visited, peak rate, grid and comparison are the ones that the viewer works out for that window with that pin. Its mean rate is its mapped spikes divided by its time spent moving, and it lacks the two rates exactly when that time is 0. Picking a map's highest rate is only tested.
- A window is accepted from the command line exactly when it lies inside the session and lasts ten seconds or the whole session.
- The program only ever saves a whole new file, under a name that's free. On a few kinds of disk, such as some shared folders, it could still replace a file that another program made under that name in the same instant.

## What's only tested
The figures are for generated cells, five-minute windows, a 1 m square box and the default options, unless they say otherwise. The tests try a sample of such cells, and the figures also take in larger sweeps that were run by hand. No real animal's recording has been tried, and there's no shuffle test of significance.
- **The spacing and the orientation.** For a cell that peaks at 16 Hz, with a spacing of 30 to 60 cm, they're within 8% and 3°. At 3 Hz, the spacing is within about 8% in 19 windows of 20. With uneven fields or more stray spikes, it can be a quarter off. A grid that's under 20 cm is often not found, and so is any grid in a box that's barely wider than its spacing. Bursts hide a weak grid too: a 45 cm one that peaks at 3 Hz in bursts is found in three windows of five. There are also tests on ideal maps, and on files from a separate generator.
- **That a wide grid is found.** Some are missed, most of all when one field is near the middle and the walls cut off the rest. These are the shares of windows that get a spacing, for a steady grid that peaks at 12 Hz, with fields whose standard deviation is a sixth of the spacing. They're lower with narrower fields or with bursts, and from 75 cm they can be under a tenth if a field is in the very middle.

  | Spacing | Fields anywhere | A field 10 cm from the middle |
  |-|-|-|
  | 70 cm | 99% | 99% |
  | 75 cm | 94% | 88% |
  | 80 cm | 75% | 48% |

- **That a grid is found in a small box.** A 12 Hz grid whose spacing is 70% of the side is missed in 1% to 5% of windows in a 50 cm box, and in up to a quarter in a 40 cm one. In a 30 cm box it's seldom found, and in a 50 cm cylinder it's missed over half the time.
- **That a cell with no grid gets no spacing.** It sometimes does. A cell that fires at random gets one in up to one window in a hundred, and a cell with one or two round fields in up to one in two hundred. That rises to one in a hundred if it has two fields and bursts, and is weak or fires often outside them. With three or four fields it's about one in twenty, since three that happen to lie in an even triangle look like a grid. More smoothing makes it worse: with `--smoothing 8`, a cell that fires at random gets one in about one window in forty. So does a small arena, round or square: at 50 to 76 cm, it's two or three windows in a hundred.
- **That a steady grid isn't said to have changed.** That or "out of line" is said in about one comparison in 650, over grids of 25 to 80 cm that fire at up to 20 Hz between their fields, in boxes of 50 to 150 cm and windows of 3 to 30 minutes. For the worst kinds, which are 60 cm or more, it's about one in a hundred. A cell that's weak, or fires between its fields, is often "Too noisy to tell", and its Match row may be yellow. At 3 Hz, that's a quarter of comparisons at 45 cm, and half at 60 cm. Longer windows help.
- **That a steady grid isn't said to have come or gone.** A weak or a wide one may be missed in one of the two windows, and the result is then "Can't tell". Over the same cells, about one comparison in 3,000 says that only one window has a grid, and up to two in a hundred for a grid that's barely found. It's no more where one window is five or ten times as long as the other.
- **That a grid that's pulled out of shape doesn't hold.** Only its three axes are measured, and each with some error. A 45 cm grid at 12 Hz that gets 15% wider still holds in 7% of comparisons, and one that gets 12% wider and 11% shorter in 20%. If it's steady, it holds in 99%, whether or not it's even.
- **That bursts aren't taken for a change.** A steady cell that fires in bursts of three to five, and peaks at 2 to 16 Hz, is said to have changed or to be out of line in about one comparison in five hundred, or up to one in a hundred if it also fires between its fields. It's said to have gained or lost its grid in up to one in fifty. Counting the bursts is only tested, as is that listing every spike four times leaves the result alone, where both windows already have 100 mapped spikes.
- **That a real change is reported,** on cells that turn, shift, stretch and fade. A 45 cm grid at 3 Hz has to change by about 17% or 10° to be told from chance. One with 5 Hz fields that widens by a quarter is told so nine times in ten if they stand on 2 Hz, and under half the time on 5 Hz. A cell that bursts needs larger changes or longer windows, and with under 100 bursts in a window, even a shift or the loss of its grid is often "Too noisy to tell" or "Can't tell".
- **A round arena.** In a 1 m cylinder, a cell with no grid gets a spacing, and a steady grid is said to have changed, about as seldom as above. But a wide grid is missed more often, since less of it fits. With fields anywhere, 86% of windows get a spacing at 70 cm, 36% at 75 cm and 6% at 80 cm.
- The correlations, against the textbook formula, and still and lost time, against a plain version of the rules and with a tracker that keeps failing.
- Choosing a saved table's name, and that a failed save leaves no partial table, with a disk that's full or fails at each step, and with several saves at once.
- Reading the files and the options, the table's layout and CSV, the keys and the screen. The two maps are read back cell by cell.

Indexes and sums that aren't proved to be in range are checked as the program runs.

## Where it can mislead
- **Uneven firing can look like a change.** A steady 60 cm grid is said to have changed in 2% to 5% of comparisons if it prefers one heading, and in 2% if its rate wavers from second to second.
- **So can slower bursts.** With a burst's spikes 12 ms apart, that's said of a steady 45 cm grid in 1% to 3%.
- **So can finer places, for a wide grid.** With `--place-size 2.5` in a 1 m box, it's said of a steady 75 cm grid in 3% to 7%.
- **A grid that has only shifted can be told "The grid has changed".** That happens when chance also puts one axis past 10%, or the mean spacing past 8%. An axis does so in a quarter of the shifts of a 3 Hz grid.
- **A much stretched grid is called gone.** One that gets half as wide again is no longer found, and nine comparisons in ten say that only the pinned window has a grid.
- **A tracker that jitters puts a resting animal's spikes on the map:** 22% of them if the jitter's standard deviation is 0.5 cm, and 70% at 1 cm.
- **A tracker that fails without writing a blank is believed.** If it writes 0,0 or repeats its last position, those spikes count as still. If it follows a reflection, they're mapped there.

## The code
| In src/ | What it does |
|-|-|
| formats, generator | Read a recording, or make one up |
| span, arena, tracking, recording | Say where the animal was and what it was doing, at each moment and each spike |
| tally, field, rates, correlation, lattice, analysis | Work out one window's counts, bursts, maps and grid |
| comparison, survey | Compare with the pinned window |
| app | Holds the window and the pin |
| session_table, table_csv, saving | Work out the session's table, write it as CSV, and save it |
| view, captions, maps, heat_map, path_plot, timeline, table_layout | Draw the screen, and take the keys |
| options, main | Read the command line, and start |
