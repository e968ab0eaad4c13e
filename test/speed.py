#!/usr/bin/env python3
"""Holds a line of --figures to a time. It's the processor's time, so other tests don't add to it."""
import os
import resource
import subprocess
from pathlib import Path

SIXTEENTHS = "square A-C B-D AB1/4-CD1/4 AB1/2-CD1/2 AB3/4-CD3/4 BC1/4-DA1/4 BC1/2-DA1/2 BC3/4-DA3/4"


def check_time(line, limit):
    Path("mine.txt").write_text(line)
    before = resource.getrusage(resource.RUSAGE_CHILDREN).ru_utime
    key = subprocess.check_output([os.environ["PROGRAM"], "--figures", "mine.txt"], encoding="utf-8")
    seconds = resource.getrusage(resource.RUSAGE_CHILDREN).ru_utime - before
    assert seconds < limit, f"{line} took {seconds:.1f} s"
    return key


assert check_time(SIXTEENTHS, 1).count(": 1/16, 1 step\n") == 16
assert "1/2 × 1/4 × 1/2 = 1/16" in check_time(f"{SIXTEENTHS} shade 1", 1)
assert "2 × 1/2 × 1/4 × 1/2 = 1/8" in check_time(f"{SIXTEENTHS} shade 1 16", 1)
