#!/usr/bin/env python3
"""Makes grids and uses them with the built program: on several cores, and at the largest sizes."""
import random
from pathlib import Path

from harness import MB, attempt, las_pieces, run, run_pipeline, saved_pair, write_las

CORNERS = "--from 0,0 --to 40,30 --cell 0.5"
VIEW = "view --eye 20,-60,130 --target 20,15,115 --width 400 --height 300 -o p.png -m m.png"


def make_wood():
    """Unclassified plants and noise on a 30% slope, in centimetres, that reach a little beyond CORNERS."""
    rng, points = random.Random(1), []
    for _ in range(200_000):
        x, y = rng.randint(-100, 4100), rng.randint(-100, 3100)
        points.append((x, y, 10_000 + 3 * x // 10 + rng.randint(0, 2000), rng.choice([0, 1, 5, 7, 18])))
    return tuple(points)


WOOD = make_wood()
WOOD_AND_EARTH = WOOD + tuple((x, y, 10_000 + 3 * x // 10, 2) for x, y, _, _ in WOOD[:12_000])


def plain_rows(points):
    inside = [point for point in points if 0 <= point[0] < 4000 and 0 <= point[1] < 3000]
    counted = [point for point in inside if point[3] == 2] or [point for point in inside if point[3] not in (7, 18)]
    lowest = {}
    for x, y, z, _ in counted:
        lowest[x // 50, y // 50] = min(z, lowest.get((x // 50, y // 50), z))
    return [
        [f"{lowest[column, row] / 100:.3f}" if (column, row) in lowest else "-9999" for column in range(80)]
        for row in reversed(range(60))
    ]


def count_with_ground(points):
    rows = plain_rows(points)
    return sum(0 <= x < 4000 and 0 <= y < 3000 and rows[59 - y // 50][x // 50] != "-9999" for x, y, _, _ in points)


def save_scan_and_grid(points, cores=4):
    """Saves scan.las and ground.asc, and returns the run that made the grid."""
    write_las("scan.las", points)
    made = run(f"ground scan.las {CORNERS}", cores)
    Path("ground.asc").write_text(made.stdout)
    return made


def check_any_order_and_cores(scan):
    """The grid is the plain one, and the picture above it is always the same."""
    rng, points, rows, drawings = random.Random(2), list(scan), plain_rows(scan), set()
    for cores in [1, 4, 7]:
        grid = save_scan_and_grid(points, cores).stdout
        assert [line.split() for line in grid.splitlines()[6:]] == rows, cores
        printed = run(f"{VIEW} scan.las --ground ground.asc", cores).stdout
        drawings.add((printed, saved_pair()))
        rng.shuffle(points)
    assert len(drawings) == 1
    assert printed.endswith(f"no ground {len(scan) - count_with_ground(scan)}\n"), printed


def check_more_points_take_no_more_memory(scan):
    """200 times as many, from a pipe, make the same grids and picture, and only add a few buffers."""
    many = las_pieces(scan, 200)
    save_scan_and_grid(scan)
    for options in [CORNERS, "--cell 0.5"]:
        small, large = run(f"ground scan.las {options}"), run(f"ground - {options}", piped=many)
        assert large.stdout == small.stdout, options
        assert large.peak_bytes < small.peak_bytes + 32 * MB, (options, small.peak_bytes, large.peak_bytes)

    small, expected = run(f"{VIEW} scan.las --ground ground.asc"), saved_pair()
    large = run(f"{VIEW} - --ground ground.asc", piped=many)
    assert saved_pair() == expected and large.peak_bytes < small.peak_bytes + 32 * MB, (small, large)


def check_layers_that_meet(scan):
    """Between them, they have each point with known ground once."""
    save_scan_and_grid(scan)
    layers = [run(f"{VIEW} scan.las --ground ground.asc --layer {layer}") for layer in ["-9,0", "0,1.3", "1.3,99"]]
    assert sum(int(layer.stdout.split()[4]) for layer in layers) == count_with_ground(scan), layers


def check_grid_without_corners(scan):
    """It's the one that its corners give, whether the scan sweeps across it either way or has no order."""
    write_las("scan.las", scan)
    given = run("ground scan.las --from -1,-1 --to 41.5,31.5 --cell 0.5").stdout
    for cores, order in [(1, sorted(scan)), (4, sorted(scan, key=lambda point: -point[1])), (7, scan)]:
        write_las("scan.las", order)
        assert run("ground scan.las --cell 0.5", cores).stdout == given, cores


def check_largest_grid_with_corners():
    """It takes 8 bytes a cell to make and to use, even as one row."""
    Path("ends.xyz").write_text("0.5 0.5 110\n99999999.5 0.5 110\n100000000.5 0.5 110\n")
    made, drawn = run_pipeline("ground ends.xyz --from 0,0 --to 100000000,1", f"{VIEW} ends.xyz --ground /dev/stdin")
    assert drawn.stdout == "points 3\nin view 1\nfilled pixels 0\nno ground 1\n"
    assert max(made.peak_bytes, drawn.peak_bytes) < 8 * 100_000_000 + 64 * MB, (made, drawn)


def check_largest_grid_without_corners():
    """It takes 12.5 bytes a cell, if it's almost all there and then has to grow on every side."""
    Path("grows.xyz").write_text("1 1 110\n9998 9998 110\n" * 10_000 + "0 0 110\n9999 9999 110\n")
    made, drawn = run_pipeline("ground grows.xyz", f"{VIEW} grows.xyz --ground /dev/stdin", first_cores=1)
    assert drawn.stdout.endswith("no ground 0\n")
    assert made.peak_bytes < 12.5 * 100_000_000 + 64 * MB, made


def unsettled(count):
    """Points at different places, whose cells all depend on how the grid's corner rounds."""
    return (b"%d.999999 %d.5 7\n" % (i % 1000, i // 1000) for i in range(count))


def check_unsettled_points():
    """A million such places are held until the corner is known. More are refused, and take no more memory."""
    held = run("ground -", piped=unsettled(1_000_000))
    assert held.stdout == run("ground - --from 0,0 --to 1001,1000", piped=unsettled(1_000_000)).stdout
    assert held.peak_bytes < 200 * MB, held.peak_bytes
    for count in [1_000_001, 4_000_000]:
        refused = attempt("ground -", piped=unsettled(count))
        assert (refused.exit_code, refused.stdout) == (2, "") and "--from" in refused.stderr, refused
        assert refused.peak_bytes < 200 * MB, refused


check_any_order_and_cores(WOOD)
check_any_order_and_cores(WOOD + ((500, 500, 10_999, 2),))
check_any_order_and_cores(WOOD_AND_EARTH)
check_more_points_take_no_more_memory(WOOD_AND_EARTH)
check_layers_that_meet(WOOD_AND_EARTH)
check_grid_without_corners(WOOD)
check_grid_without_corners(WOOD_AND_EARTH)
check_largest_grid_with_corners()
check_largest_grid_without_corners()
check_unsettled_points()
