#!/usr/bin/env python3
"""Holds seeds to the cards that they've dealt before, since those may have been printed.

printed.txt has a paragraph for each run: its options, a checksum of all its cards' lines, and then
each card's number of steps with a checksum of its explanation. To add a run, give this script its
options, and append what it prints. Never record one again to make this pass.
"""
import os
import subprocess
import sys
import textwrap
import zlib
from pathlib import Path


def checksum(lines):
    return format(zlib.crc32("\n".join(lines).encode()), "08x")


def deal(options):
    key = subprocess.check_output([os.environ["PROGRAM"], *options, "--lines"], encoding="utf-8")
    cards = [entry.split("\n") for entry in key.split("\n\n")[1:-1]]
    steps = [sum(row[2].isdigit() for row in card) for card in cards]
    explanations = [f"{count}:{checksum(card[2:])[:4]}" for count, card in zip(steps, cards)]
    return checksum(card[1] for card in cards), explanations


def check_runs():
    for run in Path(__file__).with_name("printed.txt").read_text().strip().split("\n\n"):
        options, printed_lines, *rows = run.split("\n")
        lines, explanations = deal(options.split())
        assert lines == printed_lines, f"{options} deals other puzzles"
        for number, (now, printed) in enumerate(zip(explanations, " ".join(rows).split(), strict=True), 1):
            assert now == printed or now[0] < printed[0], f"{options} explains card {number} another way"


if sys.argv[1:]:
    lines, explanations = deal(sys.argv[1:])
    print(" ".join(sys.argv[1:]), lines, textwrap.fill(" ".join(explanations), 100), "", sep="\n")
else:
    check_runs()
