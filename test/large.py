#!/usr/bin/env python3
"""Runs the built program on large boards, and checks what it prints with a controller of its own."""
import os
import random
import re

from boards import Files, bank_names
from command import run, run_pinfit

MODES = ["low", "high", "off", "off+up", "input", "input+up", "input+down"]
PULLS = ["", "+up", "+down"]
LEVELS = ["low", "high"]
RUNNING, SLEEPING = 1, 2  # where a signal's modes are in Planted.wanted


class Planted:
    """A board that's known to fit, with each real route hidden among two decoys."""

    def __init__(self, seed, banks, fill, released=0):
        self.rng = rng = random.Random(seed)
        self.banks = bank_names(banks)
        self.released = released  # the share of the signals that are made to sleep as `off`
        self.chip = [f"bank {bank} 32 1.8V 3.3V" for bank in self.banks]
        self.board = []
        self.codes = {}  # for each pin, the signals of its codes from 3 up
        self.wanted = {}  # for each signal, its voltage and its two modes
        self.routes = {}  # for each peripheral, the lists of pins that it can take
        groups = []
        for bank in range(banks):
            volts, first = rng.choice(["1.8V", "3.3V"]), 0
            while first < 32:
                size = min(32 - first, rng.choice([1, 2, 2, 4, 4, 6, 8]))
                if rng.random() < fill:
                    groups.append((bank, first, size, volts))
                first += size
        rng.shuffle(groups)
        for number, group in enumerate(groups):
            self.add_request(f"p{number}", *group)

    def add_request(self, name, bank, first, size, volts):
        rng = self.rng
        is_gpio = rng.random() < 0.25
        modes = MODES if is_gpio else MODES + ["on", "on+up", "on+down"]
        self.board.append(f"request {name} {'gpio' if is_gpio else name} {volts}")
        for n in range(size):
            running = rng.choice(modes)
            sleeping = rng.choice([running, rng.choice(modes)])
            if self.released and rng.random() < self.released:
                sleeping = "off"
            self.board.append(f"signal s{n} run={running} sleep={sleeping}")
            self.wanted[f"{name}.s{n}"] = (volts, running, sleeping)
        if is_gpio:
            return
        starts = [(rng.randrange(len(self.banks)), rng.randrange(33 - size)) for _ in range(2)]
        starts.insert(rng.randrange(3), (bank, first))
        self.routes[name] = [[(b, start + n) for n in range(size)] for b, start in starts]
        for pins in self.routes[name]:
            words = []
            for n, pin in enumerate(pins):
                self.codes.setdefault(pin, []).append(f"{name}.s{n}")
                words.append(f"s{n}={self.banks[pin[0]]}{pin[1]}:{2 + len(self.codes[pin])}")
            self.chip.append(f"route {name} {' '.join(words)}")

    def files(self):
        return Files(self.chip, self.board)

    def mode(self, registers, pin, signal):
        bank, n = pin
        level = registers[bank][1] >> n & 1
        pull = PULLS[registers[bank][2 + n // 16] >> n % 16 * 2 & 3]
        function = registers[bank][4 + n // 8] >> n % 8 * 4 & 15
        if function == 2:
            return LEVELS[level]
        if function > 2:
            assert self.codes[pin][function - 3] == signal
        return {0: "off", 1: "input"}.get(function, "on") + pull

    def needed_masks(self, registers, signals, goal):
        """The whole of each field that's wrong for the goal, and on waking the levels to reload."""
        masks = {}
        for (bank, n), signal in signals.items():
            mode, sleeping = self.wanted[signal][goal], self.wanted[signal][SLEEPING]
            role, plus, pull = mode.partition("+")
            fields = []  # a register, a shift, a width's mask, and the value that's needed
            if role in LEVELS:
                fields.append((1, n, 1, LEVELS.index(role) if sleeping in LEVELS else "reload"))
            else:
                fields.append((2 + n // 16, n % 16 * 2, 3, PULLS.index(plus + pull)))
            code = {"off": 0, "input": 1, "low": 2, "high": 2}.get(role)
            if role == "on":
                code = 3 + self.codes[bank, n].index(signal)
            fields.append((4 + n // 8, n % 8 * 4, 15, code))
            for register, shift, bits, value in fields:
                if registers[bank][register] >> shift & bits != value:
                    masks[register, bank] = masks.get((register, bank), 0) | bits << shift
        return sorted(masks.items())

    def check(self, *options):
        code, output = run(self.files(), *options)
        assert code == 0, output
        table, boot, sleep, wake, _ = [part.splitlines()[1:] for part in output.split("\n\n")]
        signals = {}
        for row in table:
            name, volts, signal = row.split()[:3]
            pin = (self.banks.index(name[:3]), int(name[3:]))
            assert pin not in signals and volts == self.wanted[signal][0]
            signals[pin] = signal
        assert sorted(signals.values()) == sorted(self.wanted)
        pins = {signal: pin for pin, signal in signals.items()}
        for name, routes in self.routes.items():
            assert [pins[f"{name}.s{n}"] for n in range(len(routes[0]))] in routes

        registers = [[0] * 8 for _ in self.banks]
        self.switch(registers, signals, boot, RUNNING, is_boot=True)
        busy = {pin[0] for pin, signal in signals.items() if self.wanted[signal][SLEEPING] != "off"}
        self.idle = {bank for bank, _ in signals} - busy if "--power-down" in options else set()
        supplies = [((0, bank), 0xFFFFFFFF) for bank in sorted(self.idle)]
        needed = self.needed_masks(registers, signals, SLEEPING) + supplies
        assert self.switch(registers, signals, sleep, SLEEPING) == needed
        needed = supplies + self.needed_masks(registers, signals, RUNNING)
        assert self.switch(registers, signals, wake, RUNNING) == needed

        # The levels are left alone for one more round, and then firmware drives its outputs.
        for is_driven in [False, True, True, True]:
            for (bank, n), signal in signals.items():
                if is_driven and self.wanted[signal][RUNNING] in LEVELS:
                    registers[bank][1] ^= self.rng.randrange(2) << n
            self.switch(registers, signals, sleep, SLEEPING)
            self.switch(registers, signals, wake, RUNNING)
        return output

    def switch(self, registers, signals, writes, goal, is_boot=False):
        """Makes the writes while it watches the pins, and returns their registers and masks."""
        steady = {}  # for each wired pin that has to hold still, the mode that it's in
        for pin, signal in signals.items():
            if not is_boot and self.wanted[signal][RUNNING] == self.wanted[signal][SLEEPING]:
                steady[pin] = self.mode(registers, pin, signal)

        masks, has_set_function = [], False
        for write in writes:
            address, _, value, *masked, _ = write.split()
            assert masked[:1] == ([] if is_boot else ["mask"])
            value, mask = int(value, 16), int(masked[1], 16) if masked else 0xFFFFFFFF
            assert value & ~mask == 0
            bank, register = divmod((int(address, 16) - 0x02000000) // 4, 8)
            is_power_off = goal == SLEEPING and register == 0 and bank in self.idle
            assert register >= 4 or not has_set_function or is_power_off
            has_set_function |= register >= 4
            # VOLT is only written with no pin in use, and the others only with the bank powered.
            assert not any(registers[bank][2:]) if register == 0 else registers[bank][0] != 0
            registers[bank][register] = registers[bank][register] & ~mask | value
            masks.append(((register, bank), mask))
            for pin in [(bank, n) for n in range(32)]:
                if pin in steady or pin not in signals:
                    assert self.mode(registers, pin, signals.get(pin)) == steady.get(pin, "off")
        for pin, signal in signals.items():
            assert self.mode(registers, pin, signal) == steady.get(pin, self.wanted[signal][goal])
            is_off = goal == SLEEPING and pin[0] in self.idle
            volts = "0.0V" if is_off else self.wanted[signal][0]
            assert f"{registers[pin[0]][0] / 1000}V" == volts
        return masks


# Chips of a real size that are full to the last pin, and then one of 8,192 pins.
for seed in range(10):
    Planted(seed, banks=8, fill=1.0).check()
Planted(0, banks=256, fill=0.3).check()

# --power-down adds a line to sleep and to wake for each idle bank, which their headings count.
for seed, banks, fill in [(seed, 8, 1.0) for seed in range(10)] + [(0, 256, 0.3)]:
    planted = Planted(seed, banks, fill, released=0.97)
    usual = planted.check()
    output = planted.check("--power-down")
    assert planted.idle
    for title in ["sleep (running to sleeping): ", "wake (sleeping to running): "]:
        count = int(usual.split(title)[1].split()[0].replace(",", ""))
        usual = usual.replace(f"{title}{count:,}", f"{title}{count + len(planted.idle):,}")
    assert re.sub(r".* mask 0xffffffff  \w+\.VOLT\n", "", output) == usual

# A board that fits isn't called impossible when the budget is short.
planted = Planted(0, banks=8, fill=1.0)
code, output = run(planted.files(), "--budget", "1000")
assert code == 3 and "may still fit" in output, output

# One pin too many, which plain backtracking would never finish with.
chip = [f"bank {bank} 32 3.3V" for bank in bank_names(16)]
board = [f"request r{n} gpio 3.3V\nsignal s run=low" for n in range(513)]
code, output = run(Files(chip, board))
assert code == 1 and output.startswith("These 513 requests conflict. Any 512 of them would fit.")

# A report that nobody is left to read doesn't end with a verdict's exit code.
reader, writer = os.pipe()
os.close(reader)
done = run_pinfit("chip", "board", stdout=writer)
assert done.returncode == 4 and "the output is incomplete" in done.stderr, done

# Nor does help that can't be written.
with open("/dev/full", "w") as full:
    done = run_pinfit("--help", stdout=full)
assert done.returncode == 4 and "the output is incomplete" in done.stderr, done
