#!/usr/bin/env python3
"""Runs the built program on large boards, and checks what it prints with controller.py."""
import re

from boards import RUNNING, SLEEPING, VOLTS, BoardWithModes, one_signal_too_many
from command import run
from controller import VOLT, Controller


def read_table(board, rows):
    """Checks the table against the board, and returns each pin's signal."""
    signals = {}
    for row in rows:
        name, volts, signal = row.split()[:3]
        pin = (board.banks.index(name[:3]), int(name[3:]))
        assert pin not in signals and volts == board.wanted[signal][VOLTS]
        signals[pin] = signal
    assert sorted(signals.values()) == sorted(board.wanted)
    pins = {signal: pin for pin, signal in signals.items()}
    for name, routes in board.routes.items():
        assert [pins[f"{name}.s{n}"] for n in range(len(routes[0]))] in routes
    return signals


def check(board, *options):
    """Returns the output, and the banks that sleep switches off."""
    code, output = run(board.files(), *options)
    assert code == 0, output
    table, boot, sleep, wake, _ = [part.splitlines()[1:] for part in output.split("\n\n")]
    signals = read_table(board, table)
    busy = {pin[0] for pin, signal in signals.items() if board.wanted[signal][SLEEPING] != "off"}
    idle = {bank for bank, _ in signals} - busy if "--power-down" in options else set()

    controller = Controller(board, signals, idle)
    controller.switch(boot, RUNNING, is_boot=True)
    supplies = [((VOLT, bank), 0xFFFFFFFF) for bank in sorted(idle)]
    needed = controller.needed_masks(SLEEPING) + supplies
    assert controller.switch(sleep, SLEEPING) == needed
    needed = supplies + controller.needed_masks(RUNNING)
    assert controller.switch(wake, RUNNING) == needed

    # The levels are left alone for one more round, and then firmware drives its outputs.
    for is_driven in [False, True, True, True]:
        if is_driven:
            controller.drive_outputs(board.rng)
        controller.switch(sleep, SLEEPING)
        controller.switch(wake, RUNNING)
    return output, idle


# Chips of a real size that are full to the last pin, and then one of 8,192 pins.
for seed in range(10):
    check(BoardWithModes(seed, banks=8, fill=1.0))
check(BoardWithModes(0, banks=256, fill=0.3))

# --power-down adds a line to sleep and to wake for each idle bank, which their headings count.
for seed, banks, fill in [(seed, 8, 1.0) for seed in range(10)] + [(0, 256, 0.3)]:
    board = BoardWithModes(seed, banks, fill, released=0.97)
    without, _ = check(board)
    output, idle = check(board, "--power-down")
    assert idle
    for title in ["sleep (running to sleeping): ", "wake (sleeping to running): "]:
        count = int(without.split(title)[1].split()[0].replace(",", ""))
        without = without.replace(f"{title}{count:,}", f"{title}{count + len(idle):,}")
    assert re.sub(r".* mask 0xffffffff  \w+\.VOLT\n", "", output) == without

# A board that fits isn't called impossible when the budget is short.
board = BoardWithModes(0, banks=8, fill=1.0)
code, output = run(board.files(), "--budget", "1000")
assert code == 3 and "may still fit" in output, output

# One pin too many, which plain backtracking would never finish with.
code, output = run(one_signal_too_many(banks=16))
assert code == 1 and output.startswith("These 513 requests conflict. Any 512 of them would fit.")
