#!/usr/bin/env python3
"""Runs the built program, PROGRAM, on a terminal of its own: on a long recording in files, and on
the largest one that it can generate."""
import csv, fcntl, math, os, pty, random, re, resource, select, struct, subprocess, termios, time

ESCAPES = re.compile(r"\x1b\[[0-9;?<>= ]*[A-Za-z]")


def visit(arguments, steps, prepare=None):
    """Each step is some keys, and text that has to be drawn. `prepare` runs in the new process.
    Returns all that was drawn."""
    ours, theirs = pty.openpty()
    fcntl.ioctl(theirs, termios.TIOCSWINSZ, struct.pack("HHHH", 40, 120, 0, 0))
    child = subprocess.Popen(
        [os.environ["PROGRAM"], *arguments.split()], stdin=theirs, stdout=theirs, stderr=theirs,
        env={**os.environ, "TERM": "xterm-256color"}, start_new_session=True, preexec_fn=prepare)
    output = b""

    def drawn():
        return ESCAPES.sub("", output.decode(errors="replace"))

    try:
        for keys, text in steps:
            started = time.monotonic()
            os.write(ours, keys.encode())
            while text not in drawn():
                assert select.select([ours], [], [], 90)[0], f"no {text!r} in {drawn()[-2000:]}"
                output += os.read(ours, 1 << 16)
            print(f"{time.monotonic() - started:.2f} s for {keys!r}: {text}")

        # Keep reading, since it can't end while the terminal's buffer is full.
        os.write(ours, b"q")
        deadline = time.monotonic() + 30
        while child.poll() is None and time.monotonic() < deadline:
            if select.select([ours], [], [], 0.1)[0]:
                output += os.read(ours, 1 << 16)
        assert child.poll() == 0, "it didn't end cleanly"
        return drawn()
    finally:
        child.kill()


def printed_table(arguments):
    command = [os.environ["PROGRAM"], "--table", *arguments.split()]
    return subprocess.run(command, stdin=subprocess.DEVNULL, capture_output=True, check=True).stdout


def bounce(distance):
    """Goes from 60 to -60 and back."""
    return abs(distance % 240 - 120) - 60


def is_in_field(x, y):
    """Whether the point is within 9 cm of a node of a grid, 45 cm apart and turned by 20°."""
    angle, row_height = math.radians(20), 45 * math.sin(math.pi / 3)
    along = x * math.cos(angle) + y * math.sin(angle)
    across = y * math.cos(angle) - x * math.sin(angle)
    row = round(across / row_height)
    node = round((along - row * 22.5) / 45) * 45 + row * 22.5
    return math.hypot(along - node, across - row * row_height) < 9


def write_recording():
    """Writes three hours at 50 samples a second, in Unix time, with a blind second minute. Returns
    how many spikes of the first five minutes should be mapped, and how many lost."""
    rng, mapped, lost, last = random.Random(1), 0, 0, 3 * 3600 * 50
    with open("positions.csv", "w") as positions, open("spikes.txt", "w") as spikes:
        print("time,x,y", file=positions)
        for at in range(last + 1):
            seconds = at / 50
            x, y = bounce(23 * seconds), bounce(14.3 * seconds)
            point = "NaN,NaN" if 3000 < at < 6000 else f"{x:.2f},{y:.2f}"
            print(f"{1.8e9 + seconds:.2f},{point}", file=positions)
            if at < last and is_in_field(x, y) and rng.random() < 0.3:
                print(f"{1.8e9 + seconds + 0.01:.2f}", file=spikes)
                if 3000 <= at < 6000:
                    lost += 1
                elif at < 15000:
                    mapped += 1
    return mapped, lost


mapped, lost = write_recording()
screen = visit("positions.csv spikes.txt --box 120 --corner -60,-60 --min-speed 0", [
    ("", f"0:00–5:00 · {mapped + lost:,} spikes: {mapped} mapped, 0 still, {lost} lost tracking"),
    ("pG", "The pattern holds"),
])
estimates = re.findall(r"spacing ([\d.]+) cm · orientation ([\d.]+)°", screen)
assert len(estimates) >= 2, screen
for spacing, orientation in estimates:
    assert abs(float(spacing) - 45) < 1 and abs(float(orientation) - 20) < 1, estimates

# The table's spikes are counted again from the file, in Unix time.
table = printed_table("positions.csv spikes.txt --box 120 --corner -60,-60"
                      " --window 1800000100.01,1800000700.01 --pin 1800003000,1800003900")
rows = list(csv.DictReader(table.decode().splitlines()))
spike_times = [float(line) for line in open("spikes.txt")]
assert len(rows) == 19 and sum(int(row["spikes"]) for row in rows) == len(spike_times)
for row in rows:
    start, end = float(row["start_s"]), float(row["end_s"])
    assert int(row["spikes"]) == sum(start <= spike < end for spike in spike_times), row
    assert abs(float(row["mean_hz"]) - int(row["mapped"]) / float(row["moving_s"])) < 0.0051, row
assert [row["result"] for row in rows[1:]] == ["holds"] * 4 + ["overlapping"] * 3 + ["holds"] * 11

# In a round arena with the most places, the corners' spikes go from mapped to lost.
finest = "positions.csv spikes.txt --box 120 --corner -60,-60 --place-size 0.9375 --window 1800000000,1800003600"
visit(finest + " --round", [("", "120 cm round, 12,892 places"), ("pG", "Window 2:00:00–3:00:00")])
in_box, in_circle = (list(csv.DictReader(printed_table(finest + option).decode().splitlines()))
                     for option in ("", " --round"))
assert len(in_box) == len(in_circle) == 3
for before, after in zip(in_box, in_circle):
    assert (before["spikes"], before["still"]) == (after["spikes"], after["still"]), after
    assert int(before["mapped"]) - int(after["mapped"]) == int(after["lost"]) - int(before["lost"]) > 0, after

# A day of ten-second rows, saved beside names that a real disk has to refuse.
os.mkdir("table-1.csv")
os.symlink("../gone.csv", "table-2.csv")
day = "--minutes 1440 --window 0,10 --pin 0,300"
visit(day, [
    ("", "Window 0:00–0:10"),
    ("t", "8,640 rows"),
    ("\x1b[F", "23:59:50–24:00:00"),
    ("s", "table-3.csv"),
])
table = printed_table(day)
assert len(table.splitlines()) == 1 + 8640 and table == open("table-3.csv", "rb").read()

# A save that fails partway leaves nothing behind.
names = sorted(os.listdir())
visit("", [("", "Window 0:00–5:00"), ("s", "too large"), ("l", "Window 0:30–5:30")],
      prepare=lambda: resource.setrlimit(resource.RLIMIT_FSIZE, (300, 300)))
assert sorted(os.listdir()) == names

visit("--minutes 1440 --box 640", [
    ("", "128 × 128 places"),
    ("+" * 21, "Window 0:00–4:00:00"),
    ("p", "Pinned 0:00–4:00:00"),
    ("G", "The grid has changed"),
    ("+" * 10, "Window 0:00–24:00:00"),
])
