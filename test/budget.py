#!/usr/bin/env python3
"""Checks that a step of the budget takes about as long on any chip, so the budget limits the wait.

It compares processor times with each other, so the speed of the machine doesn't matter. That speed
drifts on a shared machine, so each board is timed in turn with a baseline board.
"""
import random
import resource
import statistics

from boards import Files, bank_names
from command import run

STEPS = 5_000_000
SLACK = 4
BASELINE = dict(banks=14, size=8)
BANKS = bank_names(26**3, letters=3)  # One chip has over 15,000 banks.


def hard_board(
    banks, size, voltages=0, routes=0, spare_banks=0, spare_voltages=0, is_overfull=False
):
    """A full chip whose signals don't split into whole banks of each voltage.

    The other parameters give a step more to look at: further voltages that some requests accept,
    routes to each bank for 13 of them, and banks and voltages that none can use. An overfull board
    has one signal too many instead, so its budget goes on narrowing the conflict.
    """
    high = " ".join(["3.3V"] + [f"4.{n:03}V" for n in range(voltages)])
    spare = " ".join(f"5.{n:03}V" for n in range(spare_voltages))
    chip = [f"bank {BANKS[bank]} {size} 1.8V {high} {spare}" for bank in range(banks)]
    chip += [f"bank {BANKS[banks + bank]} 1 12V" for bank in range(spare_banks)]
    board = []
    for n in range(banks * size + is_overfull):
        volts = "1.8V" if n <= banks // 2 * size and not is_overfull else high
        is_routed = routes > 0 and n < 13
        if is_routed:
            chip += [f"route p{n} s={BANKS[bank]}:{3 + n}" for bank in range(banks)] * routes
        board.append(f"request r{n} {f'p{n}' if is_routed else 'gpio'} {volts}\nsignal s run=low")
    return Files(chip, board)


def seconds_for(files, steps, keeping):
    before = resource.getrusage(resource.RUSAGE_CHILDREN).ru_utime
    code, output = run(files, "--budget", str(steps), keeping=keeping)
    assert code in (1, 3) and "budget" in output.splitlines()[0], output
    return resource.getrusage(resource.RUSAGE_CHILDREN).ru_utime - before


def search_seconds(files, keeping=None):
    """The time to spend the budget, without the time to read the files."""
    return seconds_for(files, STEPS, keeping) - seconds_for(files, 0, keeping)


def times_the_baseline(shape):
    baseline, files = hard_board(**BASELINE), hard_board(**shape)
    return statistics.median(search_seconds(files) / search_seconds(baseline) for _ in range(3))


def refit_times_the_baseline(shape, share):
    """The same for the refit search, where OLD has this share of the signals."""
    baseline, files = hard_board(**BASELINE), hard_board(**shape)
    size = shape["size"]
    count = int(shape["banks"] * size * share)
    rows = [f"{BANKS[n // size]}{n % size} 3.3V r{n}.s" for n in range(count)]
    old = "\n".join(["PIN VOLTS SIGNAL"] + rows)

    def ratio():
        baseline_seconds = search_seconds(baseline)
        fit_seconds = search_seconds(files)
        return (search_seconds(files, keeping=old) - fit_seconds) / baseline_seconds

    return statistics.median(ratio() for _ in range(3))


shapes = [
    dict(banks=250, size=8),
    dict(banks=24, size=8, voltages=30),
    dict(banks=24, size=2, routes=20),
    dict(banks=24, size=2, spare_banks=15_000),
    dict(banks=24, size=2, spare_voltages=1000),
]
# Narrowing goes over every mask again and again. These have from 80,000 to 2 million of them.
for banks, size in [(100, 8), (250, 8), (500, 4), (1000, 2)]:
    shapes.append(dict(banks=banks, size=size, is_overfull=True))
rng = random.Random(0)
for _ in range(10):
    shapes.append(dict(
        banks=rng.choice([24, 62, 200]),
        size=rng.choice([2, 4, 8]),
        voltages=rng.choice([0, 2, 12]),
        routes=rng.choice([0, 1, 8]),
        spare_banks=rng.choice([0, 1000]),
    ))

ratios = [(times_the_baseline(shape), shape) for shape in shapes]
keeping = shapes[:4] + [dict(banks=24, size=32), dict(banks=62, size=2, voltages=12, routes=8)]
for shape, share in zip(keeping, [0.9, 0, 0, 0.9, 0.9, 0]):
    ratios.append((refit_times_the_baseline(shape, share), f"{shape} with --keep"))
slow = [f"{ratio:.1f} times as long on {shape}" for ratio, shape in ratios if ratio > SLACK]
assert not slow, "\n".join(slow)
