# Reviews

## 2027-01-07, at 8b8017a
I found two bugs, and both break rule 8 of NOTES.md. Neither needs `--round`.

Both use this script. `python3 cell.py SEED FIELD FLOOR` writes an hour of a **steady** 45 cm grid, with perfect tracking and no bursts. The cell fires at FLOOR Hz everywhere, and FIELD Hz more in the middle of a field. The totals below are for seeds 1 to 40.

```python
import random, sys
from math import *
seed, field, floor = map(float, sys.argv[1:])
random.seed(seed)
nodes = [(45 * i + 22.5 * j - 10, 38.97 * j + 5) for i in range(-2, 4) for j in range(-1, 4)]
p, s, x, y, h = open("p.csv", "w"), open("s.txt", "w"), 50, 50, 0
print("time,x,y", file=p)
for n in range(180001):
    print(f"{n / 50:.2f},{x:.2f},{y:.2f}", file=p)
    rate = floor + field * exp(-min(dist((x, y), c) for c in nodes) ** 2 / 112.5)
    if n < 180000 and random.random() < rate / 50: print(f"{n / 50 + .01:.2f}", file=s)
    h += random.gauss(0, .1)
    while not (0 < x + .4 * cos(h) < 100 and 0 < y + .4 * sin(h) < 100): h = random.random() * tau
    x, y = x + .4 * cos(h), y + .4 * sin(h)
```

### Bug 1: a steady grid that also fires between its fields is said to have changed
    python3 cell.py 30 5 2
    tmp/main p.csv s.txt --box 100 --pin 0,300 --table

**Right answer:** `holds` or `too_noisy`, since the cell never changes. Rule 8 allows only rare chance, and README.md's worst figure for a grid under 70 cm is one comparison in a hundred.

**It gave** `changed` in 6 of the 11 comparisons. The row at 300 s has a stretch of 14.5%, from 839 mapped spikes, with 97% visited and a gridness of 1.23. That's the worst seed. With `30 5 5`, it's 8 of 11.

| FIELD, FLOOR | Pin and windows | `changed` |
|-|-|-|
| 5, 2 | 5 minutes | 16 of 440 (4%) |
| 5, 5 | 5 minutes | 67 of 440 (15%), in 29 of the 40 sessions |
| 10, 5 | 3 minutes | 22 of 760 (3%) |
| 12, 0.1, as a control | 3 or 5 minutes | 0 of 1,200 |

A second generator, with random phases and orientations, gave 34 of 120 for `5 5` in the box, and 23 of 120 in a cylinder with `--round`.

### Bug 2: with a pin that's longer than the window, a weak steady cell is said to have lost its grid
    python3 cell.py 7 2 1
    tmp/main p.csv s.txt --box 100 --pin 0,1800 --window 0,180 --table

**Right answer:** `found_in_one` ("Can't tell") where a row's grid is missed, by rule 8. README.md lets the two lengths differ, and says that longer windows help. With `--window 0,1800`, the program itself finds the grid in the second half, and says `holds`.

**It gave** `only_pinned_has_grid` in 7 of the 10 comparisons. With `7 1 0.1` it's 8 of 10, in rows that have `too_few_spikes` for a grid to be looked for at all. The better the baseline, the more often the grid is said to have gone:

| FIELD, FLOOR | 5-minute pin and windows | 30-minute pin, 5-minute windows | 30-minute pin, 3-minute windows |
|-|-|-|-|
| 1, 0.1 | 7 of 440 | 52 of 240 (22%) | 245 of 400 (61%) |
| 2, 1 | 17 of 440 | 41 of 240 (17%) | 224 of 400 (56%) |
| 3, 1 | 3 of 440 | 0 of 240 | 40 of 400 (10%) |
| 12, 0.1, as a control | 0 of 440 | 0 of 240 | 0 of 400 |

### For the owner to decide
README.md or NOTES.md names each of these gaps, and each could hurt a user.
- **Following a cylinder's wall is called lost tracking** (NOTES.md's open question). With `--box 100 --round` and perfect tracking, an animal that circles 1 cm from the wall loses 23% of its spikes, and at 2 cm it loses 10%.
- **A wrong arena gets no warning from `--table`.** A 100 cm box given as `--box 70` is "94% visited" and gets a spacing, with 52% of its spikes lost. With `--box 100 --round` it's 95% visited, with 22% lost, and the viewer has no warning for that either.
- **A tracker that drops single frames loses far more than those frames.** With every third position NaN, 69% of the spikes were lost, and with every second one, all of them.
- **The Match row can hide a brief change.** In a day's recording, the grid shifted for five minutes. The table gave a match of -0.39 and `out_of_line`, but no bar of the Match row fell below 0.5 at 80 columns.
- **`holds` ignores the rate.** A cell that fell to a quarter of its rate got `holds` in every row.
- **README.md's figures are for a 1 m arena, and a smaller one gives more false grids.** A cell that fires at random at 3 Hz got a spacing in 0.7% of 1,800 windows in a 100 cm cylinder, and in 1.6% to 2.2% at 60 and 76 cm, round or square.

### Tried, with no bug found
- Files with a BOM, CRLF, other separators, quoted and extra columns or odd numbers, and files that were empty, doubled, swapped, cut short, linked or piped. Times at the limits, the options' edges, and printing to a full disk.
- `--round` from 1 to 128 places a side. Strong grids of 22 to 60 cm in round, square and long arenas, with other place sizes and smoothing. Ring, band and square-lattice cells got no spacing.
- A day at 50 positions a second: its table took under a second, or 3 s for hour-long rows at 128 places a side, and its spikes added up.
- The viewer on a terminal, resized from 1 by 1 to 300 by 90: pinning, unpinning and saving twice, flipping, playing from the end, help over the table and Enter on a row. A saved table matched `--table` byte for byte.
