"""A pin controller that's written from README.md, and shares nothing with the program's."""
from boards import RUNNING, SLEEPING, VOLTS

VOLT, LEVEL, PULL0, FUNC0 = 0, 1, 2, 4  # positions among a bank's registers
PULLS = ["", "+up", "+down"]
LEVELS = ["low", "high"]


class Controller:
    """Starts from a reset, and holds the pins to what a BoardWithModes wants.

    `signals` has each wired pin's signal, and `idle` the banks that sleep has to switch off.
    """

    def __init__(self, board, signals, idle):
        self.codes, self.wanted = board.codes, board.wanted
        self.signals, self.idle = signals, idle
        self.registers = [[0] * 8 for _ in board.banks]

    def mode(self, pin, signal):
        bank, n = pin
        level = self.registers[bank][LEVEL] >> n & 1
        pull = PULLS[self.registers[bank][PULL0 + n // 16] >> n % 16 * 2 & 3]
        function = self.registers[bank][FUNC0 + n // 8] >> n % 8 * 4 & 15
        if function == 2:
            return LEVELS[level]
        if function > 2:
            assert self.codes[pin][function - 3] == signal
        return {0: "off", 1: "input"}.get(function, "on") + pull

    def needed_masks(self, goal):
        """The whole of each field that's wrong for the goal, and on waking the levels to reload."""
        masks = {}
        for (bank, n), signal in self.signals.items():
            mode, sleeping = self.wanted[signal][goal], self.wanted[signal][SLEEPING]
            role, plus, pull = mode.partition("+")
            fields = []  # a register, a shift, a width's mask, and the value that's needed
            if role in LEVELS:
                fields.append((LEVEL, n, 1, LEVELS.index(role) if sleeping in LEVELS else "reload"))
            else:
                fields.append((PULL0 + n // 16, n % 16 * 2, 3, PULLS.index(plus + pull)))
            code = {"off": 0, "input": 1, "low": 2, "high": 2}.get(role)
            if role == "on":
                code = 3 + self.codes[bank, n].index(signal)
            fields.append((FUNC0 + n // 8, n % 8 * 4, 15, code))
            for register, shift, bits, value in fields:
                if self.registers[bank][register] >> shift & bits != value:
                    masks[register, bank] = masks.get((register, bank), 0) | bits << shift
        return sorted(masks.items())

    def drive_outputs(self, rng):
        """Gives each running output a random level, as firmware may."""
        for (bank, n), signal in self.signals.items():
            if self.wanted[signal][RUNNING] in LEVELS:
                self.registers[bank][LEVEL] ^= rng.randrange(2) << n

    def switch(self, writes, goal, is_boot=False):
        """Makes the writes while it watches the pins, and returns their registers and masks."""
        steady = {}  # for each wired pin that has to hold still, the mode that it's in
        for pin, signal in self.signals.items():
            if not is_boot and self.wanted[signal][RUNNING] == self.wanted[signal][SLEEPING]:
                steady[pin] = self.mode(pin, signal)

        masks, has_set_function = [], False
        for write in writes:
            address, _, value, *masked, _ = write.split()
            assert masked[:1] == ([] if is_boot else ["mask"])
            value, mask = int(value, 16), int(masked[1], 16) if masked else 0xFFFFFFFF
            assert value & ~mask == 0
            bank, register = divmod((int(address, 16) - 0x02000000) // 4, 8)
            is_power_off = goal == SLEEPING and register == VOLT and bank in self.idle
            assert register >= FUNC0 or not has_set_function or is_power_off
            has_set_function |= register >= FUNC0
            words = self.registers[bank]
            # VOLT is only written with no pin in use, and the others only with the bank powered.
            assert not any(words[PULL0:]) if register == VOLT else words[VOLT] != 0
            words[register] = words[register] & ~mask | value
            masks.append(((register, bank), mask))
            for pin in [(bank, n) for n in range(32)]:
                if pin in steady or pin not in self.signals:
                    assert self.mode(pin, self.signals.get(pin)) == steady.get(pin, "off")
        for pin, signal in self.signals.items():
            assert self.mode(pin, signal) == steady.get(pin, self.wanted[signal][goal])
            is_off = goal == SLEEPING and pin[0] in self.idle
            volts = "0.0V" if is_off else self.wanted[signal][VOLTS]
            assert f"{self.registers[pin[0]][VOLT] / 1000}V" == volts
        return masks
