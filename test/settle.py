#!/usr/bin/env python3
"""Checks that the default budget settles the kinds of board that README.md says it does."""
import random

from boards import Board, Files
from command import run

THREE = ["1.8V", "2.8V", "3.3V"]


def verdict(done):
    """A search that's settled ends in a fit or a narrowed conflict."""
    code, output = done
    assert code in (0, 1) and "budget" not in output, output[:200]
    return "fit" if code == 0 else "conflict"


def with_voltages(board, chip_voltages, request_voltages):
    """Each bank and request that took both voltages takes what these functions return instead."""
    chip = [line.replace("1.8V 3.3V", " ".join(chip_voltages())) for line in board.chip]
    lines = [line.replace("1.8V 3.3V", " ".join(request_voltages())) for line in board.lines]
    return Files(chip, lines)


def at_more_voltages(board, seed):
    """The board at one voltage, at two, at three, and at three that each line lists its own way."""
    rng = random.Random(seed)
    return [
        with_voltages(board, lambda: THREE, lambda: ["3.3V"]),
        board.files(),
        with_voltages(board, lambda: THREE, lambda: THREE),
        with_voltages(board, lambda: rng.sample(THREE, 3), lambda: rng.sample(THREE, 3)),
    ]


# A board that's settled at one voltage gets the same verdict when everything accepts more.
for seed in range(50):
    for board in at_more_voltages(Board(seed, 8, 32, 160, [2, 4], gpio=0, either=1), seed):
        assert verdict(run(board)) == "fit"

revisions = []
for seed in range(200):
    first = Board(seed, 7, 12, 70, [2], gpio=0, either=1)
    tables = [run(board) for board in at_more_voltages(first, seed)]
    assert {verdict(table) for table in tables} == {"fit"}
    first.add_peripheral()
    revised = at_more_voltages(first, seed)
    verdicts = {verdict(run(board)) for board in revised}
    verdicts.add(verdict(run(revised[1], keeping=tables[1][1])))
    assert len(verdicts) == 1, seed
    revisions += verdicts
assert revisions.count("fit") > 10 and revisions.count("conflict") > 10

# Here some devices take only 1.8V and some only 3.3V, so no one voltage will do for all.
for seed in range(50):
    board = Board(seed, 8, 32, 160, [2, 4], gpio=0, either=0.9)
    assert verdict(run(with_voltages(board, lambda: THREE, lambda: THREE))) == "fit"

# Two requests that want one bank at two voltages are named, although the rest of the board is hard.
for seed in [0, 3, 5]:
    board = Board(seed, 8, 32, 256, [1, 2, 2], gpio=0, either=0.5)
    line = len(board.lines) + 1
    board.chip.append("bank PZ 4 1.8V 3.3V")
    board.lines += ["request x gpio 1.8V", "signal s run=low pins=PZ"]
    board.lines += ["request y gpio 3.3V", "signal s run=low pins=PZ"]
    done = run(board.files())
    assert done == (1, (
        "These 2 requests conflict. Any 1 of them would fit.\n\n"
        f"x (gpio, line {line}) needs this:\n  1.8V s=PZ0-3\n\n"
        f"y (gpio, line {line + 2}) needs this:\n  3.3V s=PZ0-3\n"
    )), (seed, done)
