#!/usr/bin/env python3
"""The program prints its help, and says so if the key can't be written."""
from pathlib import Path

from program import figures, key_of, run

assert "usage" in key_of("--help")

# Every write to this device fails, as on a full disk. Not every system has it.
FULL = Path("/dev/full")
if FULL.exists():
    for options in [["-n", 1, "--seed", 7], figures(["square A-C shade 1"])]:
        with FULL.open("w") as full:
            ran = run(*options, stdout=full)
        assert (ran.returncode, ran.stderr) == (101, "The program couldn't write its standard output.\n")
