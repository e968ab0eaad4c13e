"""Runs the built program, $PROGRAM, for the scripts in this folder."""
import os
import subprocess
from pathlib import Path


def run(*options, stdout=subprocess.PIPE):
    """Returns the finished process, whatever its exit code."""
    command = [os.environ["PROGRAM"], *map(str, options)]
    return subprocess.run(command, stdout=stdout, stderr=subprocess.PIPE, encoding="utf-8")


def key_of(*options):
    """Returns what's printed by a run that has to succeed."""
    ran = run(*options)
    assert ran.returncode == 0, f"{options} exits with {ran.returncode}: {ran.stderr}"
    return ran.stdout


def figures(lines):
    """Saves these lines in a file, and returns the options that read it."""
    Path("mine.txt").write_text("".join(line + "\n" for line in lines))
    return ["--figures", "mine.txt"]
