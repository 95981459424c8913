# Firing Map Time Window

This program shows whether a grid cell's firing pattern holds over a long recording. It runs in a terminal. You give it an animal's positions and the times at which one nerve cell fired, which are called spikes. You then slide a window of time along the session, and it maps where the cell fired in that window.

- A **grid cell** is a brain cell that fires at evenly spaced spots as an animal explores a box. The spots are called its fields, and they lie at the corners of even triangles.
- A **place** is one of the small squares that the floor is divided into, usually 5 cm wide. Its rate is its spikes divided by the time spent moving there, and the rate map shows that for every place.
- The **pin** is a window that you keep, so that other windows can be compared with it.
- The **autocorrelogram** is a map of how well the rate map matches shifted copies of itself. A grid gives it six peaks around the middle. Their distance from the middle is the grid's spacing, and their angle is its orientation.

After the example, you can look up [your own files](#using-your-own-files), [the results](#the-results), [the table's columns](#the-sessions-table), [what's proved](#whats-proved), [the error rates](#whats-only-tested) and [where it can mislead](#where-it-can-mislead).

## A first result
Build the program, and run it in a terminal of at least 80 by 24. With no files, it generates an hour of a cell whose grid turns halfway through.

    stet build
    tmp/main

Press `p` to pin the first five minutes, and then `G` to go to the last five. The top of the screen shows the animal's path, the rate map and the autocorrelogram. These lines are below them.

    Window 55:00–1:00:00 · 619 spikes: 568 mapped, 27 still, 24 lost tracking
           93% visited · spacing 40.7 cm · orientation 31.2° · gridness 1.45
    Pinned 0:00–5:00 · 690 spikes: 572 mapped, 71 still, 47 lost tracking
           95% visited · spacing 40.5 cm · orientation 12.9° · gridness 1.48
    Result The grid has changed: spacing +0.4% · turn +18.4° · map match 0.15
    Match           ███████████████████████▇▇▇▆▅▅▃▂▁▁▁▁▁▁▁▁▁▁▁▁▁▂▁▁▁▁▁▁▁▁▁▁▁▁▁▁▁▂▂▂▂
    Time   ═══════───────────────────────────────────────────────────────────■■■■■■■
           0:00            15:00             30:00             45:00         1:00:00

- **Window** and **Pinned** describe the two windows. A spike is mapped unless the animal was still or the tracker had lost it. Gridness is higher the more clearly the peaks form a hexagon, and a grid needs at least 0.3.
- **Result** compares them. Here the fields are as far apart as they were, but the grid has turned by 18.4° counterclockwise. The map match is the correlation of the two rate maps, so 1 is a perfect match, and 0.15 is almost none.
- **Match** shows that match all along the session. Its bars fall at 30:00, which is when the grid turned.
- **Time** marks the pinned window with ═ and the current one with ■.

To get the whole session as a table, press `t`, or print it from the command line. This prints five of its columns.

    tmp/main --table --window 0,600 --pin 0,600 | cut -d, -f1,11,12,17,20

It gives a row for each ten minutes. The pattern holds until 1,800 s, and has changed from there on.

    start_s,spacing_cm,orientation_deg,match,result
    0.000000,40.6,12.3,,overlapping
    600.000000,40.5,12.4,0.95,holds
    1200.000000,40.7,12.4,0.95,holds
    1800.000000,40.7,31.7,0.09,changed
    2400.000000,40.6,31.6,0.08,changed
    3000.000000,41.0,31.6,0.08,changed

## The keys
| Keys | What they do |
|-|-|
| ← →, or h l | Slide by a tenth of the window |
| PgUp PgDn, or H L | Slide by the whole window |
| Home End, or g G | Go to the start or the end |
| ↑ ↓, or + - | Lengthen or shorten the window |
| space | Play or pause |
| p, u | Pin the window, or unpin |
| f | Flip between the window's maps and the pinned ones |
| r | Show raw or smoothed rates |
| t | Pause, and open the session's table |
| s | Save that table, whether or not it's open |
| ?, q | Explain the screen, or quit |

A screen of 34 rows or more shows the pinned maps too. A map that has too little room for all its values says "reduced", as the autocorrelogram does below 128 by 32 with the default options.

## Using your own files
You need two text files, with times in seconds on one clock, and positions in centimeters with y upward. The positions' file has a header that names `time`, `x` and `y`, and may have other columns. A coordinate that's blank, `NaN` or `NA` means that tracking was lost.

    time,x,y
    0.00,-12.5,30.1
    0.02,-12.1,30.4
    0.04,NaN,NaN

The spikes' file has one time on each line, in any order, and may begin with the heading `time`.

    0.013
    0.031

Give both files, the size of the real box, and where its bottom left corner is, unless that's 0,0.

    tmp/main positions.csv spikes.txt --box 100x100 --corner -50,-50

If over 5% of the positions are outside that box, the screen warns you, and `--table` warns once on standard error and goes on. `--help` lists all the options, and these are the ones that you're likeliest to need.

- **`--window FROM,TO` and `--pin FROM,TO`** set the first window and the pin, in seconds on the recording's own clock. They may differ in length. Each has to lie inside the session, and last at least ten seconds or the whole session.
- **`--place-size CM`** sets the width of a place. Keep it under a third of the spacing that you expect, since a coarser map can't show the grid, and can show a wider one that isn't there. The default is 5 cm. If both sides of the box are under 1 m, it's a twentieth of the shorter side, but at least 2.5 cm. Smaller places take longer to visit.
- **`--round`** says that the arena is the circle that just fits in a square `--box`. A place belongs to it if its middle is inside the circle, and the share visited is the share of those places. The others are blank, and moving in them counts as lost tracking.

## The results
The pattern holds if the mean spacing is within 8% of the pinned grid's, the spacing along each of the grid's three axes is within 10%, the orientation is within 5° and the maps match by 0.5. Where the mean is within its limit and an axis isn't, the Result line gives the axis that changed most, as in "one axis +12.3%".

| On the Result line | In the table on the screen | In a saved table | What it means |
|-|-|-|-|
| The pattern holds | holds | `holds` | Every measure is within its limit. |
| The grid has changed | changed | `changed` | The windows differ by more than chance, and the spacing, an axis or the orientation is past its limit. |
| Same shape, out of line | out of line | `out_of_line` | Those are within their limits, but the maps match too poorly for chance, as when a grid has shifted. |
| Too noisy to tell | too noisy | `too_noisy` | The pattern doesn't seem to hold, but a steady cell could differ as much. Longer windows help. |
| Only the pinned window has a grid | only pinned | `only_pinned_has_grid` | The grid seems to have gone. |
| This window has a grid, but the pinned one has none | only here | `only_row_has_grid` | A grid seems to have come. |
| Can't tell: a grid was found in only one window | can't tell | `found_in_one` | The other window is so short, or the maps are so alike, that its grid may have been missed. |
| No grid was found in either window | none found | `neither_has_grid` | A grid was looked for in both. |
| Can't tell: there are too few spikes to find a grid | few spikes | `too_few_spikes` | No grid was found, and a window has under 100 mapped spikes. |
| Can't compare: too little of the box was visited | few places | `too_little_visited` | A window has less visited than `--min-coverage`, which is 70% by default. |
| Slide clear of the pinned window to compare with it | overlapping | `overlapping` | The windows share some time, so they aren't compared. |

## The session's table
One row is the current window, and the others are as long, back to back before and after it. What's left at either end is one shorter row. Each is compared with the pin, if there is one. A table of over 10,000 rows is refused, so lengthen the window.

`t` opens it at the current window's row. ↑, ↓, PgUp, PgDn, Home and End move the selection, Enter slides the window to that row, and `t` or Esc closes the table and changes nothing. A day of ten-second rows opens in about a quarter of a second on four cores, or in about 17 s with 128 by 128 places.

`s` saves it in the current folder as table-1.csv, or under the lowest number that's free. `--table` prints the same and exits, and needs no terminal. Saved times are on the recording's own clock, though the screen counts from the session's start. What a row doesn't have is empty.

| Columns | What they hold |
|-|-|
| `start_s`, `end_s` | The row's window, which includes its start and not its end |
| `spikes`, `mapped`, `still`, `lost` | All its spikes, and what became of them |
| `moving_s`, `visited_percent` | The time spent moving, and the share of the arena's places visited |
| `mean_hz`, `peak_hz` | Mapped spikes divided by time spent moving, and the smoothed map's highest rate. A row with no time spent moving has neither |
| `spacing_cm`, `orientation_deg`, `gridness` | The grid, if one was found |
| `no_spacing` | Otherwise `too_little_visited`, `too_few_spikes` or `no_grid` |
| `pin_start_s`, `pin_end_s` | The pinned window |
| `match`, `stretch_percent`, `turn_deg` | The map match, and the change in mean spacing and in orientation from the pinned grid to the row's |
| `result` | One of [the words above](#the-results) |

## What's proved
These rules are proved of what the program works out. Whether a spacing or a result is true of the cell is only tested, and so are [the steps around these rules](#what-else-is-only-tested).

- **Every spike and every moment in a window is counted once:** in its place, as still or as lost tracking. A spike is treated just as its moment is. Tracking is lost next to a missing position, and across a gap of over half a second.
- **A place's raw rate is its spikes divided by the time spent moving there.** Its smoothed rate blurs both in the same way first.
- **A place is blank exactly when no time was spent moving there.** The share visited is the share of the arena's places that aren't blank, rounded down. A place that isn't the arena's is always blank.
- **There's no spacing when too little was visited,** or fewer than 100 spikes were mapped. Otherwise, the grid is looked for in the window's own maps.
- **"The pattern holds" is said exactly when the measures are within their limits,** if both windows have a grid and don't overlap. "The grid has changed" is only said when the spacing, an axis or the orientation is past its limit, and "Same shape, out of line" only when none is.
- **A grid is only said to have come or gone if it was found in just one window.** That's never said while the maps match by 0.5, or if the other window has under 100 mapped spikes and was too short to have 100 at the first one's rate.
- **The Match row belongs to the current pin.** Each value is the match that a window of the pin's length would show at that time.
- **The window stays inside the session.** Its maps and numbers are never left over from another window, and sliding changes neither its length nor the pin. `--window` and `--pin` accept exactly the windows that are described above.
- **Every spike and every moment of the session is in exactly one row of the table.** A row has the counts, grid and result that the viewer works out for its window. The table is refused exactly when it would have over 10,000 rows.
- **Saving only makes a whole new file, under a name that's free.** On a few kinds of disk, such as some shared folders, it could still replace a file that another program made under that name in the same instant.

## What's only tested
No real animal's recording has been tried, and there's no shuffle test of significance. These error rates are for generated cells, five-minute windows, a 1 m square box and the default options, unless they say otherwise. A grid's size is its spacing, and its rate is its peak. The tests try a sample of such cells, and the figures also take in larger sweeps that were run by hand.

### How well a grid is measured
For a 16 Hz grid of 30 to 60 cm, the spacing is within 8% and the orientation within 3°. At 3 Hz, the spacing is within about 8% in 19 windows of 20. With uneven fields or more stray spikes, it can be a quarter off.

### How often a grid is found
A grid that's under 20 cm is often missed, and so is one that barely fits in the box. These are the shares of windows in which a wide 12 Hz grid is found, if its fields' standard deviation is a sixth of the spacing. They're lower with narrower fields or with bursts, and from 75 cm they can be under a tenth if a field is in the very middle.

| Spacing | Fields anywhere | A field 10 cm from the middle | Fields anywhere in a 1 m cylinder |
|-|-|-|-|
| 70 cm | 99% | 99% | 86% |
| 75 cm | 94% | 88% | 36% |
| 80 cm | 75% | 48% | 6% |

A small arena or bursts can hide a grid too.

| The grid | Windows that miss it |
|-|-|
| 12 Hz and 70% of the side, in a 50 cm box | 1% to 5% |
| The same, in a 40 cm box | Up to a quarter |
| The same, in a 30 cm box | Most |
| The same, in a 50 cm cylinder | Over half |
| 3 Hz and 45 cm, in bursts | 2 in 5 |

### How often a cell with no grid gets a spacing
| The cell | Windows with a spacing |
|-|-|
| Fires at random | Up to 1 in 100 |
| The same, with `--smoothing 8` | About 1 in 40 |
| The same, in an arena of 50 to 76 cm, round or square | 2 or 3 in 100 |
| Has one or two round fields | Up to 1 in 200 |
| Has two fields and bursts, and is weak or often fires outside them | 1 in 100 |
| Has three or four fields, which may happen to lie in an even triangle | About 1 in 20 |

### How often a steady grid is said to differ
| The grid | Changed or out of line | Come or gone |
|-|-|-|
| Overall: 25 to 80 cm, with up to 20 Hz between its fields, in boxes of 50 to 150 cm and windows of 3 to 30 minutes | About 1 in 650 | About 1 in 3,000 |
| The worst of those | About 1 in 100, from 60 cm up | Up to 2 in 100, if it's barely found |
| 2 to 16 Hz, in bursts of three to five spikes | About 1 in 500, or up to 1 in 100 if it also fires between its fields | Up to 1 in 50 |

A grid comes or goes no more often where one window is five or ten times as long as the other. A 1 m cylinder gives false spacings and false changes about as seldom as the box does.

A cell that's weak, or fires between its fields, is often "Too noisy to tell", and its Match row may be yellow. At 3 Hz, that's a quarter of comparisons at 45 cm, and half at 60 cm. At 12 Hz, a steady 45 cm grid holds in 99%, whether or not it's even.

### How often a real change is reported
| The grid | What it's told |
|-|-|
| 3 Hz and 45 cm | It has to change by about 17% or 10° to be told from chance. |
| Widens by a quarter, with 5 Hz fields that stand on 2 Hz | It has changed, nine times in ten. |
| The same, standing on 5 Hz | It has changed, under half the time. |
| 12 Hz and 45 cm, and gets 15% wider | It still holds in 7% of comparisons. |
| The same, but gets 12% wider and 11% shorter | It still holds in 20%. |

A cell that bursts needs larger changes or longer windows, since a burst counts as one spike when chance is judged. With under 100 bursts in a window, even a shift or the loss of its grid is often "Too noisy to tell" or "Can't tell".

### What else is only tested
Tests alone cover reading the files and the options, acting on the keys, drawing and printing, and choosing a saved table's name. They include saving on a failing disk, and saving several tables at once.

They also cover the steps that feed the proved rules. Those are finding a position's place and a round arena's places, telling moving from still, the other reasons for lost tracking, counting bursts, the correlations, picking a peak rate, and finding and measuring a grid and its axes. Judging chance is only tested too, and so is the choice of "Too noisy to tell" or "Can't tell" that rests on it.

Indexes and sums that aren't proved to be in range are checked as the program runs.

## Where it can mislead
- **The result is about the pattern alone.** A cell whose rate has fallen to 40% can still be told that it holds, so look at the rates too.
- **Uneven firing can look like a change.** A steady 60 cm grid is said to have changed in 2% to 5% of comparisons if it prefers one heading, and in 2% if its rate wavers from second to second.
- **So can slower bursts.** With a burst's spikes 12 ms apart, that's said of a steady 45 cm grid in 1% to 3%.
- **So can finer places, for a wide grid.** With `--place-size 2.5` in a 1 m box, it's said of a steady 75 cm grid in 3% to 7%.
- **A grid that has only shifted can be told "The grid has changed".** That happens when chance also puts one axis past 10%, or the mean spacing past 8%. An axis does so in a quarter of the shifts of a 3 Hz grid.
- **A much stretched grid is called gone.** One that gets half as wide again is no longer found, and nine comparisons in ten say that only the pinned window has a grid.
- **A tracker that jitters puts a resting animal's spikes on the map:** 22% of them if the jitter's standard deviation is 0.5 cm, and 70% at 1 cm.
- **A tracker that fails without writing a blank is believed.** If it writes 0,0 or repeats its last position, those spikes count as still. If it follows a reflection, they're mapped there.
- **`--round` loses some of the floor by the wall.** In a 1 m cylinder with the default places, that's 2% of it, all within 3 cm of the wall. An animal that hugs the wall loses more, and a smaller `--place-size` loses less.
- **`--round` on a square box's recording gets no warning.** It only shows as a lot of lost tracking.
- **The Match row can miss a brief change in a long session,** since it tries only 120 windows.

## The code
NOTES.md has the rules that must always hold, and the finer ones that this page leaves out. To check a change, run `stet prove --thorough` and `stet test --thorough --scripts`.

| In src/ | What it does |
|-|-|
| options, loading, main | Read the command line, load the recording, and start |
| formats, generator | Read a recording, or make one up |
| span, arena, tracking, recording | Say where the animal was and what it was doing, at each moment and each spike |
| tally, field, rates, correlation, lattice, analysis | Work out one window's counts, bursts, maps and grid |
| change, chance, comparison, survey | Measure the change from the pin, judge whether it could be chance, and give the result and the Match row |
| app | Holds the window and the pin |
| session_table, table_csv, saving | Work out the session's table, write it as CSV, and save it |
| viewer, view, maps_screen, table_screen, help | Hold the screens' state, show them, and take the keys |
| captions, maps, heat_map, path_plot, timeline, table_layout | Word and draw the screens' parts |

A module's tests are beside it. comparison_sweeps.tests and small_box_sweeps.tests hold the error rates to their limits, and fixtures.tests says how to make a cell. To run the whole program in a test, use commands.tests, and to press keys in the view, use screens.tests.
