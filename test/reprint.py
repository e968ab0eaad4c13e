#!/usr/bin/env python3
"""Holds seeds to the cards that they've dealt before, since those may have been printed.

printed.txt has a paragraph for each run: its options, a checksum of all its cards' lines, and then
each card's number of steps with a checksum of its explanation. To add a run, give this script its
options, and append what it prints. Never record one again to make this pass.
"""
import re
import sys
import textwrap
import zlib
from pathlib import Path

from program import key_of


def checksum(lines):
    return format(zlib.crc32("\n".join(lines).encode()), "08x")


def record_of(rows):
    """How printed.txt records the explanation that has these rows in the key."""
    # A step's first row starts with its number, and the rows of its sums are indented further.
    count = sum(bool(re.match(r"  \d\. ", row)) for row in rows)
    return f"{count}:{checksum(rows)[:4]}"


def steps_in(record):
    return int(record.split(":")[0])


def deal(options):
    """Returns the checksum of a run's lines, and a record of each card's explanation."""
    _seed, *entries, _end = key_of(*options, "--lines").split("\n\n")
    lines, records = [], []
    for entry in entries:
        _heading, line, *rows = entry.split("\n")
        lines.append(line)
        records.append(record_of(rows))
    return checksum(lines), records


def check_runs():
    for run in Path(__file__).with_name("printed.txt").read_text().strip().split("\n\n"):
        options, printed_lines, *rows = run.split("\n")
        lines, explanations = deal(options.split())
        assert lines == printed_lines, f"{options} deals other puzzles"
        for number, (now, printed) in enumerate(zip(explanations, " ".join(rows).split(), strict=True), 1):
            # NOTES.md lets a later version change an explanation, but only to one with fewer steps.
            is_shorter = steps_in(now) < steps_in(printed)
            assert now == printed or is_shorter, f"{options} explains card {number} another way"


if sys.argv[1:]:
    lines, explanations = deal(sys.argv[1:])
    print(" ".join(sys.argv[1:]), lines, textwrap.fill(" ".join(explanations), 100), "", sep="\n")
else:
    check_runs()
