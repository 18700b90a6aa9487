"""Draws chips and boards of a real size. A seed always draws the same board."""
import random
from collections import namedtuple
from itertools import islice, product
from string import ascii_uppercase

VOLTAGES = ["1.8V", "3.3V"]

# The lines of a chip's file and of a board's.
Files = namedtuple("Files", "chip board")


def bank_names(count, letters=2):
    """PAA, PAB and so on, since a bank's name can't have a digit."""
    assert count <= len(ascii_uppercase) ** letters
    return ["P" + "".join(name) for name in islice(product(ascii_uppercase, repeat=letters), count)]


class Board:
    """A board that's known to fit, with three routes for each peripheral.

    `gpio` is the share of its requests that are gpio, and `either` the share that take both
    voltages.
    """

    def __init__(self, seed, banks, size, signals, widths, gpio, either):
        self.rng = rng = random.Random(seed)
        self.size, self.either = size, either
        self.banks = bank_names(banks)
        self.chip = [f"bank {bank} {size} 1.8V 3.3V" for bank in self.banks]
        self.lines, self.codes, self.rows, groups = [], {}, [], []
        for bank in self.banks:
            volts, pins = rng.choice(VOLTAGES), [f"{bank}{n}" for n in range(size)]
            while pins:
                width = rng.choice(widths)
                groups.append((pins[:width], volts))
                pins = pins[width:]
        rng.shuffle(groups)
        for pins, volts in groups:
            if signals > 0:
                self.add_request(pins[:signals], volts, rng.random() < gpio)
            signals -= len(pins)

    def some_pins(self, width):
        bank = self.rng.choice(self.banks)
        return [f"{bank}{n}" for n in self.rng.sample(range(self.size), width)]

    def add_request(self, pins, volts, is_gpio=False):
        name = f"p{len(self.lines)}"
        self.rows += [f"{pin} {volts} {name}.s{n}" for n, pin in enumerate(pins)]
        volts = "1.8V 3.3V" if self.rng.random() < self.either else volts
        self.lines.append(f"request {name} {'gpio' if is_gpio else name} {volts}")
        self.lines += [f"signal s{n} run=low" for n in range(len(pins))]
        if is_gpio:
            return
        routes = [pins, self.some_pins(len(pins)), self.some_pins(len(pins))]
        for route in self.rng.sample(routes, 3):
            for pin in route:
                self.codes[pin] = self.codes.get(pin, 2) + 1
            words = [f"s{n}={pin}:{self.codes[pin]}" for n, pin in enumerate(route)]
            self.chip.append(f"route {name} {' '.join(words)}")

    def files(self):
        return Files(self.chip, self.lines)

    def planted_table(self):
        rows = sorted(self.rows, key=lambda row: (row[:3], int(row.split()[0][3:])))
        return "\n".join(["PIN VOLTS SIGNAL"] + rows)

    def add_peripheral(self):
        self.add_request(self.some_pins(self.rng.choice([2, 4, 6])), self.rng.choice(VOLTAGES))
