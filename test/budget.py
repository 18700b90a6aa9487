#!/usr/bin/env python3
"""Checks that a step of the budget takes about as long on any chip, so the budget limits the wait.

It compares processor times with each other, so the speed of the machine doesn't matter.
"""
import os
import resource
import subprocess

STEPS = 5_000_000
SLACK = 4


def bank_name(bank):
    return "P" + "".join(chr(65 + bank // 26**place % 26) for place in range(3))


def hard_board(banks, size):
    """A full chip whose signals don't split into whole banks of each voltage."""
    chip = [f"bank {bank_name(bank)} {size} 1.8V 3.3V" for bank in range(banks)]
    board = []
    for n in range(banks * size):
        volts = "1.8V" if n <= banks // 2 * size else "3.3V"
        board.append(f"request r{n} gpio {volts}\nsignal s run=low")
    return chip, board


def seconds_for(steps):
    command = [os.environ["PROGRAM"], "chip", "board", "--budget", str(steps)]
    before = resource.getrusage(resource.RUSAGE_CHILDREN).ru_utime
    done = subprocess.run(command, capture_output=True, text=True, timeout=120)
    assert done.returncode in (1, 3) and "budget" in done.stdout.splitlines()[0], done
    return resource.getrusage(resource.RUSAGE_CHILDREN).ru_utime - before


def search_seconds(chip, board):
    """The time that it takes to spend the budget, without the time to read the files."""
    for name, lines in [("chip", chip), ("board", board)]:
        with open(name, "w") as file:
            file.write("\n".join(lines))
    return seconds_for(STEPS) - seconds_for(0)


usual = search_seconds(*hard_board(banks=14, size=8))
seconds = search_seconds(*hard_board(banks=250, size=8))
assert seconds < SLACK * usual, f"{seconds:.2f} s on 250 banks, and {usual:.2f} s on 14"
