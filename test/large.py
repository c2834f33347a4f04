#!/usr/bin/env python3
"""Runs the built program on large scans, and reads its pictures with another PNG decoder."""
import random
import struct
import zlib
from pathlib import Path

from harness import MB, attempt, las_header, las_pieces, las_record, run, saved_pair, write_las

WIDTH, HEIGHT = 1000, 600
VIEW = f"view --eye 0,-6,5 --target 0,0,5 --width {WIDTH} --height {HEIGHT} -o p.png -m m.png"


def make_thicket():
    """A thinly sampled trunk in front of a thicket, in whole centimetres so that many depths tie."""
    rng = random.Random(1)
    trunk = [(rng.randint(-60, 60), 0, rng.randint(200, 800)) for _ in range(10_000)]
    behind = [(rng.randint(-700, 700), rng.randint(300, 600), rng.randint(0, 999)) for _ in range(190_000)]
    return tuple(trunk + behind)


THICKET = make_thicket()


def draw(arguments, cores=4, piped=()):
    """Returns the bytes of the picture and the mask."""
    run(f"{VIEW} {arguments}", cores, piped)
    return saved_pair()


def read_png(path, channels):
    """Returns the pixels, having checked every checksum."""
    file, at, stream = Path(path).read_bytes(), 8, b""
    assert file[:8] == b"\x89PNG\r\n\x1a\n"
    assert struct.unpack_from(">IIBB", file, 16) == (WIDTH, HEIGHT, 8, {1: 0, 3: 2}[channels])
    while at < len(file):
        (size,) = struct.unpack_from(">I", file, at)
        chunk = file[at + 4 : at + 8 + size]
        assert struct.unpack_from(">I", file, at + 8 + size) == (zlib.crc32(chunk),)
        stream += chunk[4:] if chunk[:4] == b"IDAT" else b""
        at += 12 + size
    rows = bytearray(zlib.decompress(stream))
    assert len(rows) == HEIGHT * (1 + WIDTH * channels) and not any(rows[:: 1 + WIDTH * channels])
    del rows[:: 1 + WIDTH * channels]
    return [bytes(rows[i : i + channels]) for i in range(0, len(rows), channels)]


def info(text):
    """Returns the first line that's printed for a text file, or else why it's refused."""
    Path("info.xyz").write_bytes(text.encode())
    result = attempt("info info.xyz")
    return (result.stdout + result.stderr).splitlines()[0].removeprefix("splat: info.xyz: ")


def expect_damage(scan, message):
    """Whichever cores meet the damage, in a file or a pipe, it's named and nothing is printed."""
    Path("damaged").write_bytes(scan)
    for cores in [1, 4, 7]:
        for name, piped in [("damaged", []), ("-", [scan])]:
            result = attempt(f"info {name}", cores, piped)
            assert (result.exit_code, result.stdout) == (1, ""), result
            assert result.stderr.startswith(f"splat: {name}: {message}"), result


def check_any_order_cores_and_format():
    """They all make the same files."""
    rng, points, expected = random.Random(2), list(THICKET), draw("thicket.las", cores=1)
    for cores in [2, 4, 7]:
        rng.shuffle(points)
        write_las("shuffled.las", points)
        assert draw("shuffled.las", cores) == expected, cores

    text = "".join(f"{x / 100} {y / 100} {z / 100} 7\n" for x, y, z in THICKET)
    Path("thicket.xyz").write_text(text)
    assert draw("thicket.xyz") == draw("-", piped=[text.encode()]) == expected


def check_lines_across_spans():
    """No line is lost or miscounted, wherever the cores' spans cut it."""
    lines = "1 2 3\n" * 500_000
    for shift in range(6):
        assert info("\ufeff" + "\n" * shift + lines + "4 5 6") == "points 500001"
        assert info("\n" * shift + lines + "oops\n" + lines + "oops").startswith(f"line {500_001 + shift} doesn't")
    for count in [0, 140_000, 174_000]:
        assert info(lines[: 6 * count] + "#" * 262_143 + "\n" + lines) == f"points {count + 500_000}"
        assert info(lines[: 6 * count] + "#" * 262_144 + "\n" + lines).endswith("a line of over 256 KB")


def check_zeros_in_las():
    """They're found in any span, even two records that are far apart."""
    for zeroed in [{0, 199_999}, {70_000, 140_000}, range(100_000, 200_000)]:
        records = b"".join(bytes(20) if i in zeroed else las_record(*point) for i, point in enumerate(THICKET))
        expect_damage(las_header(len(THICKET)) + records, "more than one of its points is all zero bytes")


def check_zeros_in_text():
    """They're found in any span, even a run that's longer than a line can be."""
    commented = b"1 2 3 #\n" * 500_000
    for start in [6, (1 << 18) - 2, (1 << 20) - 2, (1 << 20) + 6, len(commented) - 2]:
        for size in [1, 4096, 2_000_000]:
            damaged = commented[:start] + bytes(size) + commented[start + size :]
            expect_damage(damaged, f"line {start // 8 + 1} has a zero byte")


def check_more_points_take_no_more_memory():
    """500 times as many, which is 2 GB, make the same files, and only add a few buffers."""
    small, expected = run(f"{VIEW} thicket.las", cores=1), saved_pair()
    large = run(f"{VIEW} -", piped=las_pieces(THICKET, 500))
    assert saved_pair() == expected
    assert large.peak_bytes < small.peak_bytes + 62.5 * MB, (small, large)


def check_memory_with_a_large_gap_limit():
    """It floods the whole picture at once, which takes a few more bytes a pixel."""
    narrow = run(f"{VIEW} thicket.las", cores=1)
    for limit in [300, 65535]:
        wide = run(f"{VIEW} thicket.las --max-gap {limit}", cores=1)
        assert wide.peak_bytes < narrow.peak_bytes + 16 * WIDTH * HEIGHT, (limit, narrow, wide)


def check_mask_marks_every_change():
    """Without shading, filling changes no pixel that the mask leaves black."""
    draw("thicket.las --shade 0 --heights 0,10 --max-gap 0")
    measured = read_png("p.png", 3)
    assert set(read_png("m.png", 1)) == {b"\0"}
    draw("thicket.las --shade 0 --heights 0,10")
    filled, mask = read_png("p.png", 3), read_png("m.png", 1)
    assert set(mask) == {b"\0", b"\xff"}
    assert all(before == after for before, after, mark in zip(measured, filled, mask) if mark == b"\0")


def check_picture_of_several_chunks():
    picture, _ = draw("thicket.las")
    assert picture.count(b"IDAT") > 1 and len(read_png("p.png", 3)) == WIDTH * HEIGHT


write_las("thicket.las", THICKET)
check_any_order_cores_and_format()
check_lines_across_spans()
check_zeros_in_las()
check_zeros_in_text()
check_more_points_take_no_more_memory()
check_memory_with_a_large_gap_limit()
check_mask_marks_every_change()
check_picture_of_several_chunks()
