#!/usr/bin/env python3
"""Runs the built program on large scans, and reads its pictures with another PNG decoder."""
import os
import random
import struct
import subprocess
import sys
import zlib
from pathlib import Path

WIDTH, HEIGHT = 1000, 600
VIEW = f"view --eye 0,-6,5 --target 0,0,5 --width {WIDTH} --height {HEIGHT} -o p.png -m m.png".split()


def las_header(count):
    header = bytearray(b"LASF".ljust(227, b"\0"))
    struct.pack_into("<BB", header, 24, 1, 2)
    struct.pack_into("<HIIBHI", header, 94, 227, 227, 0, 0, 20, count)
    struct.pack_into("<3d", header, 131, 0.01, 0.01, 0.01)
    return bytes(header)


def read_png(path, channels):
    """Returns the pixels, having checked every checksum."""
    file, at, stream = Path(path).read_bytes(), 8, b""
    assert file[:8] == b"\x89PNG\r\n\x1a\n"
    assert struct.unpack_from(">IIBB", file, 16) == (WIDTH, HEIGHT, 8, {1: 0, 3: 2}[channels])
    while at < len(file):
        (size,) = struct.unpack_from(">I", file, at)
        chunk = file[at + 4 : at + 8 + size]
        assert struct.unpack_from(">I", file, at + 8 + size) == (zlib.crc32(chunk),)
        stream += chunk[4:] if chunk[:4] == b"IDAT" else b""
        at += 12 + size
    rows = bytearray(zlib.decompress(stream))
    assert len(rows) == HEIGHT * (1 + WIDTH * channels) and not any(rows[:: 1 + WIDTH * channels])
    del rows[:: 1 + WIDTH * channels]
    return [bytes(rows[i : i + channels]) for i in range(0, len(rows), channels)]


# A child's peak memory starts at its parent's, so the program is run by a process that's still small.
MEASURE = """
import os, sys
_, status, usage = os.wait4(os.spawnv(os.P_NOWAIT, sys.argv[1], sys.argv[1:]), 0)
print(status, usage.ru_maxrss)
"""


def draw(arguments, cores=4, piped=()):
    """Returns the bytes of the picture and the mask, and the peak memory in kilobytes."""
    process = subprocess.Popen(
        [sys.executable, "-S", "-c", MEASURE, os.environ["PROGRAM"], *VIEW, *arguments],
        stdin=subprocess.PIPE,
        stdout=subprocess.PIPE,
        env={**os.environ, "STET_CORES": str(cores)},
    )
    with process.stdin:
        process.stdin.writelines(piped)
    status, peak = map(int, process.stdout.read().split()[-2:])
    assert process.wait() == 0 and status == 0, status
    return (Path("p.png").read_bytes(), Path("m.png").read_bytes()), peak


# A thinly sampled trunk in front of a thicket, on a centimetre grid so that many depths tie.
rng = random.Random(1)
points = [(rng.randint(-60, 60), 0, rng.randint(200, 800)) for _ in range(10_000)]
points += [(rng.randint(-700, 700), rng.randint(300, 600), rng.randint(0, 999)) for _ in range(190_000)]
records = [struct.pack("<3i8x", *point) for point in points]
Path("scan.las").write_bytes(las_header(len(records)) + b"".join(records))
expected, small_peak = draw(["scan.las"], cores=1)

# Any order, on any number of cores, makes the same files.
for cores in [2, 4, 7]:
    rng.shuffle(records)
    Path("shuffled.las").write_bytes(las_header(len(records)) + b"".join(records))
    assert draw(["shuffled.las"], cores)[0] == expected, cores

# So does text.
text = "".join(f"{x / 100} {y / 100} {z / 100} 7\n" for x, y, z in points)
Path("scan.xyz").write_text(text)
assert draw(["scan.xyz"])[0] == draw(["-"], piped=[text.encode()])[0] == expected


def info(text):
    Path("info.xyz").write_bytes(text.encode())
    result = subprocess.run([os.environ["PROGRAM"], "info", "info.xyz"], capture_output=True, text=True)
    return (result.stdout + result.stderr).splitlines()[0].removeprefix("splat: info.xyz: ")


# No line is lost or miscounted, wherever the cores' spans cut it.
lines = "1 2 3\n" * 500_000
for shift in range(6):
    assert info("\ufeff" + "\n" * shift + lines + "4 5 6") == "points 500001"
    assert info("\n" * shift + lines + "oops\n" + lines + "oops").startswith(f"line {500_001 + shift} doesn't")
for count in [0, 140_000, 174_000]:
    assert info(lines[: 6 * count] + "#" * 262_143 + "\n" + lines) == f"points {count + 500_000}"
    assert info(lines[: 6 * count] + "#" * 262_144 + "\n" + lines).endswith("a line of over 256 KB")


def expect_damage(scan, message):
    """Whichever cores meet the damage, in a file or a pipe, it's named and nothing is printed."""
    Path("damaged").write_bytes(scan)
    for cores in ["1", "4", "7"]:
        for name, piped in [("damaged", b""), ("-", scan)]:
            command, env = [os.environ["PROGRAM"], "info", name], {**os.environ, "STET_CORES": cores}
            result = subprocess.run(command, input=piped, capture_output=True, env=env)
            assert (result.returncode, result.stdout) == (1, b""), result
            assert result.stderr.decode().startswith(f"splat: {name}: {message}"), result


# Zeros are found in any span, even two records that are far apart, or a run that's longer than a line can be.
for zeroed in [{0, 199_999}, {70_000, 140_000}, range(100_000, 200_000)]:
    damaged = b"".join(bytes(20) if i in zeroed else record for i, record in enumerate(records))
    expect_damage(las_header(len(records)) + damaged, "more than one of its points is all zero bytes")
commented = b"1 2 3 #\n" * 500_000
for start in [6, (1 << 18) - 2, (1 << 20) - 2, (1 << 20) + 6, len(commented) - 2]:
    for size in [1, 4096, 2_000_000]:
        damaged = commented[:start] + bytes(size) + commented[start + size :]
        expect_damage(damaged, f"line {start // 8 + 1} has a zero byte")

# The same files come from 500 times as many points, which is 2 GB, and those take no more memory
# than a few buffers do.
files, large_peak = draw(["-"], piped=[las_header(500 * len(records))] + [b"".join(records)] * 500)
assert files == expected
assert large_peak < small_peak + 64_000, (small_peak, large_peak)

# A large gap limit floods the whole picture at once, which takes a few more bytes a pixel.
for limit in ["300", "65535"]:
    _, wide_peak = draw(["scan.las", "--max-gap", limit], cores=1)
    _, narrow_peak = draw(["scan.las"], cores=1)
    assert wide_peak < narrow_peak + 16 * WIDTH * HEIGHT / 1024, (limit, narrow_peak, wide_peak)

# Without shading, filling changes no pixel that the mask leaves black.
draw(["scan.las", "--shade", "0", "--heights", "0,10", "--max-gap", "0"])
measured = read_png("p.png", 3)
assert set(read_png("m.png", 1)) == {b"\0"}
draw(["scan.las", "--shade", "0", "--heights", "0,10"])
filled, mask = read_png("p.png", 3), read_png("m.png", 1)
assert set(mask) == {b"\0", b"\xff"}
assert all(before == after for before, after, mark in zip(measured, filled, mask) if mark == b"\0")

# A shaded picture of this size has more than one chunk of data.
draw(["scan.las"])
assert expected[0].count(b"IDAT") > 1 and len(read_png("p.png", 3)) == WIDTH * HEIGHT
