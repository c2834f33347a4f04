#!/usr/bin/env python3
"""Times builds of splat on a plot of 200 million points, and checks that they all save the same files.

usage: time.py FOREST FOLDER SPLAT...

FOREST is the built demo. The scans take 7 GB, and are kept in FOLDER for the next run.
"""
import hashlib
import os
import subprocess
import sys
import time
from pathlib import Path

RUNS = 3
PLOT = " ".join(f"{seed}.las" for seed in range(8))
WHOLE = "--eye 712050,9649935,40 --target 712050,9650025,22 --fov 75"
TRUNKS = "--eye 712012,9650021,4 --target 712060,9650032,12"
LOADS = {
    "whole": f"view {PLOT} {WHOLE}",
    "trunks": f"view {PLOT} {TRUNKS}",
    "print": f"view {PLOT} {TRUNKS} --width 7680 --height 4320 --max-radius 16 --max-gap 15",
    "section": f"section {PLOT} --from 712000,9650030 --to 712100,9650030 --heights 0,55 --width 3840",
    "text": f"view 0.xyz {WHOLE}",
    "pipe": f"view - {WHOLE}",
}


def make(name, *options):
    if not Path(name).exists():
        with open(name, "wb") as scan:
            subprocess.run([forest, "25000000", "--survey", *options], stdout=scan, check=True)


def run(splat, load):
    """Returns the seconds, the peak megabytes and a digest of all that was written."""
    start = time.monotonic()
    cat = subprocess.Popen(["cat", "0.las" if load == "pipe" else os.devnull], stdout=subprocess.PIPE)
    command = [splat, *LOADS[load].split(), "-o", f"{load}.png", "-m", f"{load}-mask.png"]
    process = subprocess.Popen(command, stdin=cat.stdout, stdout=subprocess.PIPE)
    _, status, usage = os.wait4(process.pid, 0)
    seconds = time.monotonic() - start
    assert status == 0 and cat.wait() == 0
    digest = hashlib.sha256(process.stdout.read())
    digest.update(subprocess.check_output(["cksum", f"{load}.png", f"{load}-mask.png"]))
    return seconds, usage.ru_maxrss / 1024, digest.digest()


forest, folder, *splats = [Path(name).resolve() for name in sys.argv[1:]]
folder.mkdir(exist_ok=True)
os.chdir(folder)
make("0.xyz", "--text")
for seed in range(8):
    make(f"{seed}.las", "--seed", str(seed))

for load in LOADS:
    digests = set()
    for splat in splats:
        seconds, megabytes, written = zip(*(run(splat, load) for _ in range(RUNS)))
        digests.update(written)
        print(f"{load:8} {splat.name:8} {min(seconds):6.2f} s {max(megabytes):5.0f} MB", flush=True)
    assert len(digests) == 1, "the outputs differ"
