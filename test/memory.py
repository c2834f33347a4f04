#!/usr/bin/env python3
"""Checks README.md's bounds on memory, on the pictures that come closest to them."""
from array import array
from pathlib import Path

from harness import MB, las_header, run

# In metres. The thickest section holds millions of these, and tells them all apart.
DEPTH_STEP = 1 / 512


def write_wall(width, height, depth_at):
    """Saves a scan of a near frame, and inside it a point for each pixel that has a depth."""
    records = array("i")
    for y in range(height):
        for x in range(width):
            depth = depth_at(x, y) if 0 < x < width - 1 and 0 < y < height - 1 else 0
            if depth is not None:
                records.extend((2 * x + 1, depth, 2 * (height - y) - 1, 0, 0))
    header = las_header(len(records) // 5, scales=(0.5, DEPTH_STEP, 0.5))
    Path("wall.las").write_bytes(header + records.tobytes())


def draw(width, height, max_gap, cores):
    """Returns the number of filled pixels, and the peak memory in bytes."""
    command = f"section wall.las --from 0,5000 --to {width},5000 --thickness 10000 --min-jump {DEPTH_STEP / 4}"
    command += f" --heights 0,{height} --width {width} --max-radius 0 --max-gap {max_gap} -o p.png -m m.png"
    result = run(command, cores)
    return int(result.stdout.split()[-1]), result.peak_bytes


def check(width, height, depth_at, max_gap, expected_filled, bytes_a_pixel):
    write_wall(width, height, depth_at)
    pixels = width * height
    for cores in [1, 4]:
        _, unfilled_peak = draw(width, height, 0, cores)
        for_each_core = 8 * MB + 512 * width + 256 * height + (2 * pixels if pixels <= 1 << 22 else 0)
        assert unfilled_peak < 10 * pixels + cores * for_each_core, (depth_at, cores, unfilled_peak)

        filled, peak = draw(width, height, max_gap, cores)
        assert filled == expected_filled, (depth_at, cores, filled)
        added = peak - unfilled_peak
        assert added < bytes_a_pixel * pixels + 2048 * height + cores * 4 * MB, (depth_at, cores, added)


def nothing(x, y):
    return None


def mesh(x, y):
    return 0 if x % 6 == 0 or y % 6 == 0 else None


def winding_ramp(x, y):
    """Each pixel is farther than the last, so a flood has a pool and a way back for every one."""
    return 2000 * y + (x if y % 2 else 2000 - x)


WIDTH, HEIGHT = 1501, 1405
INSIDE = (WIDTH - 2) * (HEIGHT - 2)

# Most of each picture is filled: as many pinholes, as one flat gap, and as the worst for a flood.
check(WIDTH, HEIGHT, mesh, 5, 25 * (WIDTH // 6) * (HEIGHT // 6), 30)
check(WIDTH, HEIGHT, nothing, 65535, INSIDE, 50)
check(WIDTH, HEIGHT, winding_ramp, 65535, INSIDE, 75)

# The tallest and the widest pictures cost the most for their size.
check(5, 65535, nothing, 65535, 3 * 65533, 50)
check(65535, 40, nothing, 65535, 65533 * 38, 50)
