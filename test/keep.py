#!/usr/bin/env python3
"""Revises boards of a real size with the built program, and checks the changes that it lists."""
from boards import Board, Files
from command import run

LEAST = "No fit changes less."
UNSURE = "The budget ran out, so another fit may change less."


def table_of(output):
    """Each signal's pin and each bank's voltage, in the chip's order."""
    rows = [line.split() for line in output.split("\n\n")[0].splitlines()[1:]]
    return {row[2]: row[0] for row in rows}, {row[0][:3]: row[1] for row in rows}


def voltage_changes(old, new):
    """A line for each device whose signals get a different voltage, in the board's order."""
    (old_pins, old_supplies), (pins, supplies) = table_of(old), table_of(new)
    found = {
        (int(s.split(".")[0][1:]), old_supplies[old_pins[s][:3]], supplies[p[:3]])
        for s, p in pins.items() if s in old_pins
    }
    return [f"voltage p{n} {was} -> {now}" for n, was, now in sorted(found) if was != now]


def difference(old, new):
    """The lines that should list the changes, and their cost."""
    (old_pins, old_supplies), (pins, supplies) = table_of(old), table_of(new)
    moved = [f"moved {s} {old_pins[s]} -> {p}" for s, p in pins.items() if old_pins.get(s, p) != p]
    added = [f"added {s} {p}" for s, p in pins.items() if s not in old_pins]
    removed = [f"removed {s} {p}" for s, p in old_pins.items() if s not in pins]
    changed = [
        f"supply {bank} {old_supplies.get(bank, 'none')} -> {volts}"
        for bank, volts in supplies.items() if old_supplies.get(bank) != volts
    ]
    summary = (
        f"Signals: {len(pins) - len(moved) - len(added)} stayed, {len(moved)} moved, "
        f"{len(added)} added, {len(removed)} removed. Supplies: {len(changed)} changed."
    )
    listed = moved + added + removed + changed + voltage_changes(old, new)
    return [summary] + ["  " + line for line in listed], (len(moved), len(changed))


def revise(board, is_planted=False):
    """Adds a peripheral, and returns how many signals moved, or None if it doesn't fit."""
    first = board.files()
    code, old = (0, board.planted_table()) if is_planted else run(first)
    assert code == 0, old
    board.add_peripheral()
    revised = board.files()
    without, (code, new) = run(revised), run(revised, keeping=old)
    if code != 0:
        assert (code, new) == without
        return None

    lines, cost = difference(old, new)
    assert new.split("\n\n")[-1].splitlines() == lines + [LEAST], new
    assert without[0] == 3 or cost <= difference(old, without[1])[1]

    # The output can be the next OLD, and dropping the peripheral again moves nothing.
    code, last = run(Files(revised.chip, first.board), "--budget", "0", keeping=new)
    lines, last_cost = difference(new, last)
    assert last.split("\n\n")[-1].splitlines() == lines + [LEAST] and last_cost == (0, 0), last
    return cost[0]


# The default budget settles an ordinary revision, on chips from roomy to nearly full.
moves = [
    revise(Board(seed, 7, size, 70, widths, gpio, either))
    for size in [12, 16, 32]
    for widths in [[1, 2, 2], [2, 4, 4, 6]]
    for gpio, either in [(0.3, 0), (0.3, 0.5), (0.1, 0.8)]
    for seed in range(15)
]
assert sum(count is not None and count >= 10 for count in moves) > 20, moves

# On these larger boards, the first dive ends far from the best fit.
larger = dict(banks=30, size=32, signals=500, widths=[1, 2, 2, 4, 4, 6], gpio=0.25, either=0.3)
assert [revise(Board(seed, **larger), is_planted=True) for seed in [3, 8, 9]] == [48, 11, 51]

# This one has to move 60 signals, and needs more than the default budget to be sure of that.
board = Board(1, **larger)
old = board.planted_table()
board.add_peripheral()
code, new = run(board.files(), keeping=old)
lines, cost = difference(old, new)
assert code == 0 and cost >= (60, 1) and new.split("\n\n")[-1].splitlines() == lines + [UNSURE], new

# A chip of 8,192 pins.
assert revise(Board(0, 256, 32, 2500, [1, 2, 2, 4, 4, 6], 0.25, 0.3), is_planted=True) is not None
