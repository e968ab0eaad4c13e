"""Runs the built program, $PROGRAM, for the scripts in this folder."""
import os
import subprocess
import tempfile
from pathlib import Path


def run(*options, stdout=subprocess.PIPE):
    """Returns the finished process, whatever its exit code."""
    command = [os.environ["PROGRAM"], *map(str, options)]
    return subprocess.run(command, stdout=stdout, stderr=subprocess.PIPE, encoding="utf-8")


def key_of(*options):
    """Returns what's printed by a run that has to succeed."""
    ran = run(*options)
    assert ran.returncode == 0, f"{options} exits with {ran.returncode}: {ran.stderr}"
    return ran.stdout


def make(*options):
    """Saves in a folder of its own. Returns the key, and the text of each saved file by its name."""
    with tempfile.TemporaryDirectory(dir=".") as folder:
        key = key_of(*options, "-o", folder)
        return key, {path.name: path.read_bytes().decode() for path in Path(folder).iterdir()}


def figures(lines):
    """Saves these lines in a file, and returns the options that read it."""
    Path("mine.txt").write_text("".join(line + "\n" for line in lines))
    return ["--figures", "mine.txt"]
