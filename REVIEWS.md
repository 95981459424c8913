# Reviews

## 2027-01-07, at 8b8017a
I found two bugs, and both break rule 8 of NOTES.md. Neither needs `--round`.

Both use this script. `python3 cell.py SEED FIELD FLOOR` writes an hour of a **steady** 45 cm grid, with perfect tracking and no bursts. The cell fires at FLOOR Hz everywhere, and FIELD Hz more in the middle of a field. The totals below are for seeds 1 to 40.

```python
import random, sys
from math import *
seed, field, floor = map(float, sys.argv[1:])
random.seed(seed)
nodes = [(45 * i + 22.5 * j - 10, 38.97 * j + 5) for i in range(-2, 4) for j in range(-1, 4)]
p, s, x, y, h = open("p.csv", "w"), open("s.txt", "w"), 50, 50, 0
print("time,x,y", file=p)
for n in range(180001):
    print(f"{n / 50:.2f},{x:.2f},{y:.2f}", file=p)
    rate = floor + field * exp(-min(dist((x, y), c) for c in nodes) ** 2 / 112.5)
    if n < 180000 and random.random() < rate / 50: print(f"{n / 50 + .01:.2f}", file=s)
    h += random.gauss(0, .1)
    while not (0 < x + .4 * cos(h) < 100 and 0 < y + .4 * sin(h) < 100): h = random.random() * tau
    x, y = x + .4 * cos(h), y + .4 * sin(h)
```

### Bug 1: a steady grid that also fires between its fields is said to have changed
    python3 cell.py 30 5 2
    tmp/main p.csv s.txt --box 100 --pin 0,300 --table

**Right answer:** `holds` or `too_noisy`, since the cell never changes. Rule 8 allows only rare chance, and README.md's worst figure for a grid under 70 cm is one comparison in a hundred.

**It gave** `changed` in 6 of the 11 comparisons. The row at 300 s has a stretch of 14.5%, from 839 mapped spikes, with 97% visited and a gridness of 1.23. That's the worst seed. With `30 5 5`, it's 8 of 11.

| FIELD, FLOOR | Pin and windows | `changed` |
|-|-|-|
| 5, 2 | 5 minutes | 16 of 440 (4%) |
| 5, 5 | 5 minutes | 67 of 440 (15%), in 29 of the 40 sessions |
| 10, 5 | 3 minutes | 22 of 760 (3%) |
| 12, 0.1, as a control | 3 or 5 minutes | 0 of 1,200 |

A second generator, with random phases and orientations, gave 34 of 120 for `5 5` in the box, and 23 of 120 in a cylinder with `--round`.

### Bug 2: with a pin that's longer than the window, a weak steady cell is said to have lost its grid
    python3 cell.py 7 2 1
    tmp/main p.csv s.txt --box 100 --pin 0,1800 --window 0,180 --table

**Right answer:** `found_in_one` ("Can't tell") where a row's grid is missed, by rule 8. README.md lets the two lengths differ, and says that longer windows help. With `--window 0,1800`, the program itself finds the grid in the second half, and says `holds`.

**It gave** `only_pinned_has_grid` in 7 of the 10 comparisons. With `7 1 0.1` it's 8 of 10, in rows that have `too_few_spikes` for a grid to be looked for at all. The better the baseline, the more often the grid is said to have gone:

| FIELD, FLOOR | 5-minute pin and windows | 30-minute pin, 5-minute windows | 30-minute pin, 3-minute windows |
|-|-|-|-|
| 1, 0.1 | 7 of 440 | 52 of 240 (22%) | 245 of 400 (61%) |
| 2, 1 | 17 of 440 | 41 of 240 (17%) | 224 of 400 (56%) |
| 3, 1 | 3 of 440 | 0 of 240 | 40 of 400 (10%) |
| 12, 0.1, as a control | 0 of 440 | 0 of 240 | 0 of 400 |

### For the owner to decide
README.md or NOTES.md names each of these gaps, and each could hurt a user.
- **Following a cylinder's wall is called lost tracking** (NOTES.md's open question). With `--box 100 --round` and perfect tracking, an animal that circles 1 cm from the wall loses 23% of its spikes, and at 2 cm it loses 10%.
- **A wrong arena gets no warning from `--table`.** A 100 cm box given as `--box 70` is "94% visited" and gets a spacing, with 52% of its spikes lost. With `--box 100 --round` it's 95% visited, with 22% lost, and the viewer has no warning for that either.
- **A tracker that drops single frames loses far more than those frames.** With every third position NaN, 69% of the spikes were lost, and with every second one, all of them.
- **The Match row can hide a brief change.** In a day's recording, the grid shifted for five minutes. The table gave a match of -0.39 and `out_of_line`, but no bar of the Match row fell below 0.5 at 80 columns.
- **`holds` ignores the rate.** A cell that fell to a quarter of its rate got `holds` in every row.
- **README.md's figures are for a 1 m arena, and a smaller one gives more false grids.** A cell that fires at random at 3 Hz got a spacing in 0.7% of 1,800 windows in a 100 cm cylinder, and in 1.6% to 2.2% at 60 and 76 cm, round or square.

### Tried, with no bug found
- Files with a BOM, CRLF, other separators, quoted and extra columns or odd numbers, and files that were empty, doubled, swapped, cut short, linked or piped. Times at the limits, the options' edges, and printing to a full disk.
- `--round` from 1 to 128 places a side. Strong grids of 22 to 60 cm in round, square and long arenas, with other place sizes and smoothing. Ring, band and square-lattice cells got no spacing.
- A day at 50 positions a second: its table took under a second, or 3 s for hour-long rows at 128 places a side, and its spikes added up.
- The viewer on a terminal, resized from 1 by 1 to 300 by 90: pinning, unpinning and saving twice, flipping, playing from the end, help over the table and Enter on a row. A saved table matched `--table` byte for byte.

## 2027-01-07, at fd22ee7
The code is as it was for the review above, so its two bugs still stand. I looked where it didn't, and found two more, both with the default options.

Both use this script. `python3 rat.py SEED BOX RATE` writes an hour in a square box, with perfect tracking and no bursts. The cell fires at 0.1 Hz plus RATE, in which `t` is the time and `h` is the animal's heading. The totals in the two bugs are for seeds 1 to 40.

```python
import random, sys
from math import *
seed, box, rate = int(sys.argv[1]), int(sys.argv[2]), compile(sys.argv[3], "", "eval")
random.seed(seed)
cx, cy, tilt, gain = box * random.random(), box * random.random(), tau * random.random(), 1
def grid(spacing, wide=1, tall=1):  # 1 in the middle of a field, and 0 between fields
    u, v, k = (x - cx) / wide, (y - cy) / tall, 2 * tau / sqrt(3) / spacing
    waves = sum(cos(k * (u * cos(tilt + i * pi / 3) + v * sin(tilt + i * pi / 3))) for i in range(3))
    return ((waves + 1.5) / 4.5) ** 3
p, s, x, y, h = open("p.csv", "w"), open("s.txt", "w"), box / 2, box / 2, 0
print("time,x,y", file=p)
for n in range(180001):
    t = n / 50
    print(f"{t:.2f},{x:.2f},{y:.2f}", file=p)
    if n % 100 == 0: gain = random.uniform(0, 2)
    if n < 180000 and random.random() < (.1 + eval(rate)) / 50: print(f"{t + .01:.2f}", file=s)
    h += random.gauss(0, .1)
    while not (0 < x + .4 * cos(h) < box and 0 < y + .4 * sin(h) < box): h = random.random() * tau
    x, y = x + .4 * cos(h), y + .4 * sin(h)
```

### Bug 3: in a small box, a plain grid is never found, and one that has widened is said to have gone
    python3 rat.py 2 50 '12 * grid(28 if t < 300 else 35)'
    tmp/main p.csv s.txt --box 50 --pin 0,300 --table

**Right answer:** a spacing of about 35 cm after the first row, and `changed`. The program itself says `changed` in all 11 comparisons with `--place-size 2.5`. README.md warns of a box that's "barely wider" than the spacing, but this one is 43% wider, and at that ratio its table finds 99% of grids. Its advice on `--place-size` allows over 11 cm here.

**It gave** `no_grid` and `only_pinned_has_grid` in all 11, with 100% visited and 342 to 538 mapped spikes. Over the 40 seeds, that result came in 178 of 440 comparisons, and `changed` in none.

A steady `12 * grid(35)` gets `neither_has_grid` every time, even while its maps match by 0.98, and 30-minute windows don't help. These are the five-minute rows of a steady grid that got a spacing:

| Box | Spacing | Default places | `--place-size 2.5` |
|-|-|-|-|
| 50 cm | 35 cm | 0 of 480 | 477 |
| 50 cm | 33 cm | 13 of 480 | 480 |
| 50 cm | 30 cm | 361 of 480 | 480 |
| 60 cm | 45 cm | 39 of 480 | 408 |
| 100 cm, as a control | 70 cm | 478 of 480 | 478 |

### Bug 4: a steady 60 cm grid that fires more on some passes than on others is said to have changed
This cell prefers one heading, as many real grid cells do.

    python3 rat.py 17 100 '30 * grid(60) * exp(2 * cos(h) - 2)'
    tmp/main p.csv s.txt --box 100 --pin 0,300 --table

**Right answer:** `holds` or `too_noisy`, by rule 8, since the cell never changes. README.md's worst figure for a grid under 70 cm is one comparison in a hundred. It's milder than bug 1, but this cell is almost silent between its fields, so try it after that one is fixed.

**It gave** `changed` in 6 of the 11 comparisons, with turns of 6.8° to 10.4°. That's the worst seed.

| RATE | `changed` or `out_of_line` |
|-|-|
| `30 * grid(60) * exp(2 * cos(h) - 2)` | 9 of 440 (2%), in 4 sessions |
| `30 * grid(60) * exp(4 * cos(h) - 4)` | 18 of 440 (4%) |
| `20 * grid(60) * gain`, which wavers every 2 s | 6 of 440 (1.4%), in 5 sessions |
| `9 * grid(60)` and `20 * grid(60)`, as controls | 0 of 880 |

At 45 cm, the first and the third gave none. A second generator, with bell-shaped fields, gave 16 and 21 of 264 for the first two.

### For the owner to decide
Each of these follows from a rule or a gap in README.md or NOTES.md, and each could hurt a user.
- **A grid that's squeezed out of shape is told `holds`,** since only the mean spacing is compared. With `12 * (grid(45) if t < 300 else grid(45, 1.12, .89))` in a 1 m box, it gets 12% wider and 11% shorter, and 413 of 440 comparisons say that it holds.
- **A grid that's stretched along one axis is said to have gone.** With `grid(45, 1.5)` there, 396 of 440 say `only_pinned_has_grid`. A steady grid that's 1.35 times as wide as it's tall got a spacing in only 56% of windows.
- **Slower bursts are taken for a change.** A steady 45 cm grid that peaks at 12 Hz was `changed` in 25 of 880 comparisons when a burst's spikes were 12 ms apart, and in none when they were 5 ms apart.
- **Finer places give a wide grid more false changes,** and README.md only warns of coarse ones. A steady 75 cm grid was `changed` in 26 of 880 with `--place-size 2.5`, and in 2 with the default. This bears on fixing bug 3.
- **A jittery tracker puts a resting animal's spikes on the map.** An animal that never moved had 22% of its spikes mapped when the jitter's standard deviation was 0.5 cm, and 70% at 1 cm.
- **A tracker that fails without writing a blank is believed.** When it wrote 0,0 or repeated its last position for 2 s in every 10, those spikes were called still, and none lost. When it followed a reflection 60 cm away, they were all mapped.

### Tried, with no bug found
- Steady grids in 1.5 and 2 m boxes, with no smoothing, with uneven fields, at 90 Hz, and with a slow or wall-following animal. Border and heading cells got no spacing, and grids of 16, 100 and 130 cm got no wrong one.
- A Unix clock with the spikes in reverse, and every spike listed four times, left the results alone. With `--min-coverage 40`, two windows in opposite halves of the box were `too_noisy`.
- Saving where the names were taken by a link, a broken link, a looped link, a folder and a pipe. Keys pressed behind the help did nothing.
- 600 random keys and mouse events with each of 12 extreme sets of options, SIGTERM, SIGHUP and SIGINT during play, a terminal that closes, and terminals with 16 colors or none.
- Playing, pinning and opening the table with two-hour windows at 128 places a side. The longest wait was 8 s, for 60 slides typed at once.
