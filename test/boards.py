"""Draws chips and boards of a real size. A seed always draws the same board."""
import random
from collections import namedtuple
from itertools import islice, product
from string import ascii_uppercase

VOLTAGES = ["1.8V", "3.3V"]
MODES = ["low", "high", "off", "off+up", "input", "input+up", "input+down"]
VOLTS, RUNNING, SLEEPING = 0, 1, 2  # positions in an entry of BoardWithModes.wanted

# The lines of a chip's file and of a board's.
Files = namedtuple("Files", "chip board")

# `volts` is None if the device takes either voltage.
Request = namedtuple("Request", "name peripheral volts signal_count")


def bank_names(count, letters=2):
    """PAA, PAB and so on, since a bank's name can't have a digit."""
    assert count <= len(ascii_uppercase) ** letters
    return ["P" + "".join(name) for name in islice(product(ascii_uppercase, repeat=letters), count)]


class Board:
    """A board that's known to fit, with three routes for each peripheral.

    `gpio` is the share of its requests that are gpio, and `either` the share that take both
    voltages.
    """

    def __init__(self, seed, banks, size, signals, widths, gpio, either):
        self.rng = rng = random.Random(seed)
        self.size, self.either = size, either
        self.banks = bank_names(banks)
        self.requests, self.route_lines, self.codes, self.rows, groups = [], [], {}, [], []
        for bank in self.banks:
            volts, pins = rng.choice(VOLTAGES), [f"{bank}{n}" for n in range(size)]
            while pins:
                width = rng.choice(widths)
                groups.append((pins[:width], volts))
                pins = pins[width:]
        rng.shuffle(groups)
        for pins, volts in groups:
            if signals > 0:
                self.add_request(pins[:signals], volts, rng.random() < gpio)
            signals -= len(pins)

    def some_pins(self, width):
        bank = self.rng.choice(self.banks)
        return [f"{bank}{n}" for n in self.rng.sample(range(self.size), width)]

    def add_request(self, pins, volts, is_gpio=False):
        name = f"p{len(self.requests) + len(self.rows)}"  # after its line's index in the file
        self.rows += [f"{pin} {volts} {name}.s{n}" for n, pin in enumerate(pins)]
        only = None if self.rng.random() < self.either else volts
        self.requests.append(Request(name, "gpio" if is_gpio else name, only, len(pins)))
        if is_gpio:
            return
        routes = [pins, self.some_pins(len(pins)), self.some_pins(len(pins))]
        for route in self.rng.sample(routes, 3):
            for pin in route:
                self.codes[pin] = self.codes.get(pin, 2) + 1
            words = [f"s{n}={pin}:{self.codes[pin]}" for n, pin in enumerate(route)]
            self.route_lines.append(f"route {name} {' '.join(words)}")

    def files(self, bank_voltages=lambda line: VOLTAGES, either_voltages=lambda line: VOLTAGES):
        """The files as they are now, which later requests don't change.

        The functions are given a line's index in its file. They return the voltages to list there,
        for a bank or for a request that takes either voltage.
        """
        chip = [
            f"bank {bank} {self.size} {' '.join(bank_voltages(line))}"
            for line, bank in enumerate(self.banks)
        ]
        board = []
        for request in self.requests:
            volts = request.volts or " ".join(either_voltages(len(board)))
            board.append(f"request {request.name} {request.peripheral} {volts}")
            board += [f"signal s{n} run=low" for n in range(request.signal_count)]
        return Files(chip + self.route_lines, board)

    def planted_table(self):
        rows = sorted(self.rows, key=lambda row: (row[:3], int(row.split()[0][3:])))
        return "\n".join(["PIN VOLTS SIGNAL"] + rows)

    def add_peripheral(self):
        self.add_request(self.some_pins(self.rng.choice([2, 4, 6])), self.rng.choice(VOLTAGES))


class BoardWithModes:
    """A board that's known to fit, whose signals have all kinds of modes.

    Each real route is hidden among two decoys. A pin is a bank's position and a number.
    """

    def __init__(self, seed, banks, fill, released=0):
        self.rng = rng = random.Random(seed)
        self.banks = bank_names(banks)
        self.released = released  # the share of the signals that are made to sleep as `off`
        self.chip = [f"bank {bank} 32 1.8V 3.3V" for bank in self.banks]
        self.board = []
        self.codes = {}  # for each pin, the signals of its codes from 3 up
        self.wanted = {}  # for each signal, its voltage and its two modes
        self.routes = {}  # for each peripheral, the lists of pins that it can take
        groups = []
        for bank in range(banks):
            volts, first = rng.choice(VOLTAGES), 0
            while first < 32:
                size = min(32 - first, rng.choice([1, 2, 2, 4, 4, 6, 8]))
                if rng.random() < fill:
                    groups.append((bank, first, size, volts))
                first += size
        rng.shuffle(groups)
        for number, group in enumerate(groups):
            self.add_request(f"p{number}", *group)

    def add_request(self, name, bank, first, size, volts):
        rng = self.rng
        is_gpio = rng.random() < 0.25
        modes = MODES if is_gpio else MODES + ["on", "on+up", "on+down"]
        self.board.append(f"request {name} {'gpio' if is_gpio else name} {volts}")
        for n in range(size):
            running = rng.choice(modes)
            sleeping = rng.choice([running, rng.choice(modes)])
            if self.released and rng.random() < self.released:
                sleeping = "off"
            self.board.append(f"signal s{n} run={running} sleep={sleeping}")
            self.wanted[f"{name}.s{n}"] = (volts, running, sleeping)
        if is_gpio:
            return
        starts = [(rng.randrange(len(self.banks)), rng.randrange(33 - size)) for _ in range(2)]
        starts.insert(rng.randrange(3), (bank, first))
        self.routes[name] = [[(b, start + n) for n in range(size)] for b, start in starts]
        for pins in self.routes[name]:
            words = []
            for n, pin in enumerate(pins):
                self.codes.setdefault(pin, []).append(f"{name}.s{n}")
                words.append(f"s{n}={self.banks[pin[0]]}{pin[1]}:{2 + len(self.codes[pin])}")
            self.chip.append(f"route {name} {' '.join(words)}")

    def files(self):
        return Files(self.chip, self.board)


def one_signal_too_many(banks):
    """Banks of 32 pins, with a gpio request for every pin and one more."""
    chip = [f"bank {bank} 32 3.3V" for bank in bank_names(banks)]
    board = [f"request r{n} gpio 3.3V\nsignal s run=low" for n in range(banks * 32 + 1)]
    return Files(chip, board)
