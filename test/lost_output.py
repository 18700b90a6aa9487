#!/usr/bin/env python3
"""Checks that the built program exits with 4 if its output can't be written."""
import os

from boards import one_signal_too_many
from command import run_pinfit, write


def check_lost(*arguments, stdout):
    done = run_pinfit(*arguments, stdout=stdout)
    assert done.returncode == 4 and "the output is incomplete" in done.stderr, done


# A report that nobody is left to read doesn't end with a verdict's exit code.
reader, writer = os.pipe()
os.close(reader)
check_lost(*write(one_signal_too_many(banks=16)), stdout=writer)

# Nor does help that can't be written.
with open("/dev/full", "w") as full:
    check_lost("--help", stdout=full)
