#!/usr/bin/env python3
"""Checks that the default budget settles the kinds of board that README.md says it does."""
import random

from boards import Board
from command import run

THREE = ["1.8V", "2.8V", "3.3V"]


def verdict(done):
    """A search that's settled ends in a fit or a narrowed conflict."""
    code, output = done
    assert code in (0, 1) and "budget" not in output, output[:200]
    return "fit" if code == 0 else "conflict"


def at_more_voltages(board, seed):
    """The board at one voltage, at two, at three, and at three that each line lists its own way."""
    rng, at_two = random.Random(seed), board.files()
    # Every line draws an order, even one with no voltages. Fewer draws would change the boards.
    chip_orders = [rng.sample(THREE, 3) for _ in at_two.chip]
    board_orders = [rng.sample(THREE, 3) for _ in at_two.board]
    return [
        board.files(lambda line: THREE, lambda line: ["3.3V"]),
        at_two,
        board.files(lambda line: THREE, lambda line: THREE),
        board.files(lambda line: chip_orders[line], lambda line: board_orders[line]),
    ]


# A board that's settled at one voltage gets the same verdict when everything accepts more.
for seed in range(50):
    for files in at_more_voltages(Board(seed, 8, 32, 160, [2, 4], gpio=0, either=1), seed):
        assert verdict(run(files)) == "fit"

revisions = []
for seed in range(200):
    first = Board(seed, 7, 12, 70, [2], gpio=0, either=1)
    tables = [run(files) for files in at_more_voltages(first, seed)]
    assert {verdict(table) for table in tables} == {"fit"}
    first.add_peripheral()
    revised = at_more_voltages(first, seed)
    verdicts = {verdict(run(files)) for files in revised}
    verdicts.add(verdict(run(revised[1], keeping=tables[1][1])))
    assert len(verdicts) == 1, seed
    revisions += verdicts
assert revisions.count("fit") > 10 and revisions.count("conflict") > 10

# Here some devices take only 1.8V and some only 3.3V, so no one voltage will do for all.
for seed in range(50):
    board = Board(seed, 8, 32, 160, [2, 4], gpio=0, either=0.9)
    assert verdict(run(board.files(lambda line: THREE, lambda line: THREE))) == "fit"

# Two requests that want one bank at two voltages are named, although the rest of the board is hard.
for seed in [0, 3, 5]:
    files = Board(seed, 8, 32, 256, [1, 2, 2], gpio=0, either=0.5).files()
    line = len(files.board) + 1
    files.chip.append("bank PZ 4 1.8V 3.3V")
    files.board.extend(["request x gpio 1.8V", "signal s run=low pins=PZ"])
    files.board.extend(["request y gpio 3.3V", "signal s run=low pins=PZ"])
    done = run(files)
    assert done == (1, (
        "These 2 requests conflict. Any 1 of them would fit.\n\n"
        f"x (gpio, line {line}) needs this:\n  1.8V s=PZ0-3\n\n"
        f"y (gpio, line {line + 2}) needs this:\n  3.3V s=PZ0-3\n"
    )), (seed, done)
