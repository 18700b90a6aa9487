"""Runs the built program, in the current folder."""
import os
import subprocess
from pathlib import Path


def run_pinfit(*arguments, stdout=subprocess.PIPE):
    command = [os.environ["PROGRAM"], *arguments]
    return subprocess.run(command, stdout=stdout, stderr=subprocess.PIPE, text=True, timeout=120)


def write(files):
    """Writes a chip's file and a board's, and returns their names."""
    Path("chip").write_text("\n".join(files.chip))
    Path("board").write_text("\n".join(files.board))
    return ["chip", "board"]


def run(files, *options, keeping=None):
    """Returns the exit code and the output. `keeping` is the text to give to --keep."""
    arguments = write(files)
    if keeping is not None:
        Path("old").write_text(keeping)
        arguments += ["--keep", "old"]
    done = run_pinfit(*arguments, *options)
    assert done.stderr == "", done.stderr
    return done.returncode, done.stdout
