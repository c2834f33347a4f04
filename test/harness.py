"""What the scripts share: running the built program, measuring its memory and making LAS files."""
import os
import struct
import subprocess
import sys
from contextlib import suppress
from pathlib import Path
from typing import NamedTuple

MB = 1 << 20

# A child's peak memory starts at its parent's, so the program is run by a process that's still small.
MEASURE = """
import os, sys
_, status, usage = os.wait4(os.spawnv(os.P_NOWAIT, sys.argv[1], sys.argv[1:]), 0)
print(os.waitstatus_to_exitcode(status), usage.ru_maxrss, file=sys.stderr)
"""


class Result(NamedTuple):
    exit_code: int
    stdout: str
    stderr: str
    peak_bytes: int


def start(command, cores=4, stdin=subprocess.DEVNULL):
    return subprocess.Popen(
        [sys.executable, "-S", "-c", MEASURE, os.environ["PROGRAM"], *command.split()],
        stdin=stdin,
        stdout=subprocess.PIPE,
        stderr=subprocess.PIPE,
        env={**os.environ, "STET_CORES": str(cores)},
    )


def finish(process):
    stdout = "" if process.stdout.closed else process.stdout.read().decode()
    *errors, report = process.stderr.read().decode().splitlines(keepends=True)
    assert process.wait() == 0, (errors, report)
    exit_code, kilobytes = map(int, report.split())
    return Result(exit_code, stdout, "".join(errors), kilobytes * 1024)


def succeeded(result):
    assert (result.exit_code, result.stderr) == (0, ""), result
    return result


def attempt(command, cores=4, piped=()):
    """Runs a command that may be refused. `piped` is its standard input, in pieces."""
    process = start(command, cores, subprocess.PIPE)
    with suppress(BrokenPipeError), process.stdin:  # A refusal may come before the input's end.
        process.stdin.writelines(piped)
    return finish(process)


def run(command, cores=4, piped=()):
    return succeeded(attempt(command, cores, piped))


def run_pipeline(first, second, first_cores=4):
    """Runs `first | second`, and returns both results."""
    writer = start(first, first_cores)
    reader = start(second, stdin=writer.stdout)
    writer.stdout.close()
    read = finish(reader)
    return succeeded(finish(writer)), succeeded(read)


def saved_pair():
    return Path("p.png").read_bytes(), Path("m.png").read_bytes()


def las_record(x, y, z, las_class=0):
    return struct.pack("<3i3xB4x", x, y, z, las_class)


def las_header(count, scales=(0.01, 0.01, 0.01)):
    """Version 1.2, with records of 20 bytes and no offset."""
    header = bytearray(b"LASF".ljust(227, b"\0"))
    struct.pack_into("<BB", header, 24, 1, 2)
    struct.pack_into("<HIIBHI", header, 94, 227, 227, 0, 0, 20, count)
    struct.pack_into("<3d", header, 131, *scales)
    return bytes(header)


def las_pieces(points, copies=1):
    """A scan of points in centimetres. Its copies share their memory, so it can be huge."""
    return [las_header(copies * len(points))] + [b"".join(las_record(*point) for point in points)] * copies


def write_las(name, points):
    Path(name).write_bytes(b"".join(las_pieces(points)))
