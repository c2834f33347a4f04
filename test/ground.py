#!/usr/bin/env python3
"""Makes grids and uses them with the built program: on several cores, and at the largest sizes."""
import os
import random
import struct
import subprocess
import sys
from pathlib import Path

PROGRAM = os.environ["PROGRAM"]
MB = 1 << 20
AREA = "--from 0,0 --to 40,30 --cell 0.5"
VIEW = "view --eye 20,-60,130 --target 20,15,115 --width 400 --height 300 -o p.png -m m.png"

# A child's peak memory starts at its parent's, so the program is run by a process that's still small.
MEASURE = """
import os, sys
_, status, usage = os.wait4(os.spawnv(os.P_NOWAIT, sys.argv[1], sys.argv[1:]), 0)
print(status, usage.ru_maxrss, file=sys.stderr)
"""


def start(command, cores=4, stdin=subprocess.PIPE):
    return subprocess.Popen(
        [sys.executable, "-S", "-c", MEASURE, PROGRAM, *command.split()],
        stdin=stdin,
        stdout=subprocess.PIPE,
        stderr=subprocess.PIPE,
        env={**os.environ, "STET_CORES": str(cores)},
    )


def peak_of(process):
    report = process.stderr.read().split()
    assert process.wait() == 0 and len(report) == 2 and report[0] == b"0", report
    return int(report[1]) * 1024


def run(command, cores=4, piped=()):
    """Returns what's printed, and the peak memory in bytes."""
    process = start(command, cores)
    with process.stdin:
        process.stdin.writelines(piped)
    return process.stdout.read().decode(), peak_of(process)


def las(points, copies=1):
    header = bytearray(b"LASF".ljust(227, b"\0"))
    struct.pack_into("<BB", header, 24, 1, 2)
    struct.pack_into("<HIIBHI", header, 94, 227, 227, 0, 0, 20, copies * len(points))
    struct.pack_into("<3d", header, 131, 0.01, 0.01, 0.01)
    return [bytes(header)] + [b"".join(struct.pack("<3i3xB4x", *point) for point in points)] * copies


def plain_rows(points):
    inside = [point for point in points if 0 <= point[0] < 4000 and 0 <= point[1] < 3000]
    counted = [point for point in inside if point[3] == 2] or [point for point in inside if point[3] not in (7, 18)]
    lowest = {}
    for x, y, z, _ in counted:
        lowest[x // 50, y // 50] = min(z, lowest.get((x // 50, y // 50), z))
    return [
        [f"{lowest[column, row] / 100:.3f}" if (column, row) in lowest else "-9999" for column in range(80)]
        for row in reversed(range(60))
    ]


def pictures():
    return Path("p.png").read_bytes(), Path("m.png").read_bytes()


# A wood on a 30% slope, in centimetres, that's a little larger than the grid.
rng = random.Random(1)
wood = []
for _ in range(200_000):
    x, y = rng.randint(-100, 4100), rng.randint(-100, 3100)
    wood.append((x, y, 10_000 + 3 * x // 10 + rng.randint(0, 2000), rng.choice([0, 1, 5, 7, 18])))
earth = [(x, y, 10_000 + 3 * x // 10, 2) for x, y, _, _ in wood[:12_000]]

# In any order and on any number of cores, the grid is the plain one, and the picture is the same.
for points in [wood[:], wood + [(500, 500, 10_999, 2)], wood + earth]:
    rows, drawings = plain_rows(points), set()
    for cores in [1, 4, 7]:
        Path("scan.las").write_bytes(b"".join(las(points)))
        grid, grid_peak = run(f"ground scan.las {AREA}", cores)
        assert [line.split() for line in grid.splitlines()[6:]] == rows, cores
        Path("ground.asc").write_text(grid)
        printed, view_peak = run(f"{VIEW} scan.las --ground ground.asc", cores)
        drawings.add((printed, pictures()))
        rng.shuffle(points)
    assert len(drawings) == 1
    known = sum(0 <= x < 4000 and 0 <= y < 3000 and rows[59 - y // 50][x // 50] != "-9999" for x, y, _, _ in points)
    assert printed.endswith(f"no ground {len(points) - known}\n"), printed

# The same come from 200 times as many points, which take no more memory than a few buffers do.
expected = pictures()
larger_grid, peak = run(f"ground - {AREA}", piped=las(points, 200))
assert larger_grid == grid and peak < grid_peak + 32 * MB, (grid_peak, peak)
_, peak = run(f"{VIEW} - --ground ground.asc", piped=las(points, 200))
assert pictures() == expected and peak < view_peak + 32 * MB, (view_peak, peak)

# Layers that meet have each point with known ground once between them.
layers = [run(f"{VIEW} scan.las --ground ground.asc --layer {layer}")[0] for layer in ["-9,0", "0,1.3", "1.3,99"]]
assert sum(int(printed.split()[4]) for printed in layers) == known, (layers, known)

# The largest grid takes 8 bytes a cell to make and to use, even as one row.
Path("ends.xyz").write_text("0.5 0.5 110\n99999999.5 0.5 110\n100000000.5 0.5 110\n")
maker = start("ground ends.xyz --from 0,0 --to 100000000,1", stdin=subprocess.DEVNULL)
user = start(f"{VIEW} ends.xyz --ground /dev/stdin", stdin=maker.stdout)
maker.stdout.close()
assert user.stdout.read() == b"points 3\nin view 1\nfilled pixels 0\nno ground 1\n"
assert max(peak_of(maker), peak_of(user)) < 8 * 100_000_000 + 64 * MB

# With no corners, the grid is the one from the corners of its cells: on any number of cores, for a scan
# that sweeps across it either way or has no order, and from a pipe.
for scan in [wood, wood + earth]:
    Path("scan.las").write_bytes(b"".join(las(scan)))
    given, _ = run("ground scan.las --from -1,-1 --to 41.5,31.5 --cell 0.5")
    for cores, order in [(1, sorted(scan)), (4, sorted(scan, key=lambda point: -point[1])), (7, scan)]:
        Path("scan.las").write_bytes(b"".join(las(order)))
        grid, grid_peak = run("ground scan.las --cell 0.5", cores)
        assert grid == given, cores
grid, peak = run("ground - --cell 0.5", piped=las(scan, 200))
assert grid == given and peak < grid_peak + 32 * MB, (grid_peak, peak)

# The largest takes 12.5 bytes a cell, if it's almost all there and then has to grow on every side.
Path("grows.xyz").write_text("1 1 110\n9998 9998 110\n" * 10_000 + "0 0 110\n9999 9999 110\n")
maker = start("ground grows.xyz", cores=1, stdin=subprocess.DEVNULL)
user = start(f"{VIEW} grows.xyz --ground /dev/stdin", stdin=maker.stdout)
maker.stdout.close()
assert user.stdout.read().endswith(b"no ground 0\n")
assert peak_of(maker) < 12.5 * 100_000_000 + 64 * MB and peak_of(user)


def unsettled(count):
    """Points at different places, whose cells all depend on how the grid's corner rounds."""
    return (b"%d.999999 %d.5 7\n" % (i % 1000, i // 1000) for i in range(count))


# A million such places are held until the corner is known. More are refused, and take no more memory.
grid, held_peak = run("ground -", piped=unsettled(1_000_000))
assert grid == run("ground - --from 0,0 --to 1001,1000", piped=unsettled(1_000_000))[0]
assert held_peak < 200 * MB, held_peak
for count in [1_000_001, 4_000_000]:
    process = start("ground -")
    printed, report = process.communicate(b"".join(unsettled(count)))
    *message, status, kilobytes = report.split()
    assert printed == b"" and int(status) == 2 << 8 and b"--from" in message, report
    assert int(kilobytes) * 1024 < 200 * MB, report
