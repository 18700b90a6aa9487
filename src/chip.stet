// A chip's voltage banks, and the pins on which each of its peripherals can come out.
//
//     bank PA 16 1.8V 3.3V
//     route uart0 tx=PA0:3 rx=PA1:3,PA5:4
import ./pins { BankPins, Pin, Pull, max_bank_size }
import ./source { Line }
import ./voltage { Millivolts }

pub type BankSize = Int where 1 <= it <= max_bank_size

// A value of a pin's 4-bit FUNC field that gives it to a peripheral. 0 to 2 are off, input and
// output on every pin.
pub type MuxCode = Int where 3 <= it <= 15

// What a pin does, as the board sees it.
pub type Setting = off(Pull) | input(Pull) | low | high | peripheral(code: MuxCode, pull: Pull)

// An output has no pull.
pub fn Setting.pull(self) -> Pull? {
  match self {
    :off(pull) | :input(pull) | :peripheral(_, pull) => pull
    :low | :high => none
  }
}

// Every pin can be a plain input or output, so a board asks for this peripheral without a route.
pub const gpio = "gpio"

pub data Bank { name: Text, size: BankSize, voltages: List<Millivolts> }

// Pins that carry a signal when their FUNC field holds this code.
pub data Mux { pins: BankPins, code: MuxCode }

// One way to bring a peripheral out. All of its signals have to come from the same route.
pub data Route { signals: Map<Text, List<Mux>> }

pub data SignalName { peripheral: Text, signal: Text }

pub type Chip {
  pub readonly banks: List<Bank> = [],
  pub readonly routes: Map<Text, List<Route>> = Map(),
  bank_positions: Map<Text, Size> = Map(),
  mux_signals: Map<(Pin, Int), SignalName> = Map(),
}
  // A route only names pins that the chip has.
  claim every _, options in @routes {
    every route in options { is_on_chip(@banks, route.signals) }
  }

pub spec fn is_on_chip(banks: [Bank], signals: Map<Text, List<Mux>>) -> Bool {
  every _, muxes in signals {
    every mux in muxes { is_in_bank(banks, mux.pins) }
  }
}

pub spec fn is_in_bank(banks: [Bank], group: BankPins) -> Bool {
  banks.get(group.bank) is some(bank)
    and every number in 0..32 { number < bank.size or (group.mask >> number) & 1 == 0 }
}

pub fn Chip.parse(text: Str) -> Chip {
  var chip = Chip {}
  for line in source.lines_of(text) {
    match line.keyword {
      "bank" => chip.add_bank(line)
      "route" => chip.add_route(line)
      else => fail line.mistake("expected 'bank' or 'route', but found '{line.keyword}'")
    }
  }

  chip
}

pub fn Chip.pin_name(self, pin: Pin) -> Text { "{@banks[pin.bank].name}{pin.number}" }

// Returns the signal that a code connects to a pin, if the chip has one there.
pub fn Chip.signal_at(self, pin: Pin, code: Int) -> read SignalName? {
  @mux_signals.get((pin, code))
}

pub fn Chip.whole_bank(self, bank: Size) -> BankPins {
  claim bank < @banks.size
  claim every pin: Pin {
    result.has(pin) == (pin.bank == bank and pin.number < @banks[bank].size)
  }

  BankPins { bank, mask: pins.mask_of_range(0, @banks[bank].size - 1) }
}

// Reads a pin (PA3), a range (PA3-7) or a whole bank (PA).
pub fn Chip.parse_pins(self, line: Line, word: Str) -> BankPins {
  claim if succeeds { is_in_bank(@banks, result) }

  name = word[..word.skip(0, letters)]
  bank = @bank_positions.get(name) else fail line.mistake("'{word}' isn't in any bank")
  if name == word { return @whole_bank(bank) }

  (from, to) = word[name.size..].cut('-')
  size = @banks[bank].size
  if source.parse_number(from) is some(first)
      and source.parse_number(to else from) is some(last)
      and 0 <= first <= last < size {
    return BankPins { bank, mask: pins.mask_of_range(first, last) }
  }

  fail line.mistake("'{word}' isn't a pin or a range within {name}0-{size - 1}")
}

// Reads a pin (PA3), and refuses a range or a bank even if it has only one.
pub fn Chip.parse_pin(self, line: Line, word: Str) -> Pin {
  group = @parse_pins(line, word)
  if word.has('-') or @bank_positions.has(word) {
    fail line.mistake("expected one pin, but found '{word}'")
  }

  Pin { bank: group.bank, number: group.mask.trailing_zeros() }
}

const letters = ascii_set_where(c => c.is_letter())

fn Chip.add_bank(edit self, line: Line) {
  [name, count, ..] = line.words else fail line.mistake("expected 'bank NAME PINS VOLTAGE...'")

  // With a digit in a bank's name, P11 could be a pin of P or of P1.
  if name.skip(0, letters) != name.size { fail line.mistake("a bank's name has only letters") }
  if @bank_positions.has(name) { fail line.mistake("there's already a bank {name}") }
  size = parse_bank_size(count) else fail line.mistake("a bank has 1 to {max_bank_size} pins")
  voltages = voltage.parse_all(line, line.words[2..])
  @bank_positions[name] = @banks.size
  @banks.push(Bank { name, size, voltages })
}

fn parse_bank_size(word: Str) -> BankSize? { BankSize.of(try source.parse_number(word)) }

fn Chip.add_route(edit self, line: Line) {
  [peripheral, _, ..] =
    line.words else fail line.mistake("expected 'route PERIPHERAL SIGNAL=PIN:CODE...'")
  line.check_name(peripheral)
  if peripheral == gpio {
    fail line.mistake("every pin can be {gpio}, so it has no routes")
  }

  var signals = Map<Text, List<Mux>>()
  for word in line.words[1..] {
    invariant is_on_chip(@banks, signals)

    (signal, some(choices)) =
      word.cut('=') else fail line.mistake("expected SIGNAL=PIN:CODE, but found '{word}'")
    line.check_name(signal)
    if signals.has(signal) { fail line.mistake("{signal} is listed twice") }

    var muxes = List<Mux>()
    for choice in choices.split(',') {
      invariant every listed in muxes { is_in_bank(@banks, listed.pins) }

      mux = @parse_mux(line, choice)
      if muxes.any(
        other => other.pins.bank == mux.pins.bank and other.pins.mask & mux.pins.mask != 0
      ) {
        fail line.mistake("{signal} lists a pin twice")
      }

      @record_mux(line, mux, SignalName { peripheral, signal })
      muxes.push(mux)
    }

    signals[signal] = muxes
  }

  @routes.get_or_insert(peripheral, []).push(Route { signals })
}

fn Chip.parse_mux(self, line: Line, word: Str) -> Mux {
  (name, some(digits)) =
    word.cut(':') else fail line.mistake("expected PIN:CODE, but found '{word}'")
  code = parse_code(digits) else fail line.mistake("the code in '{word}' has to be from 3 to 15")
  Mux { pins: @parse_pins(line, name), code }
}

fn parse_code(word: Str) -> MuxCode? { MuxCode.of(try source.parse_number(word)) }

// If one code stood for two signals, a pin that was given either would serve both.
fn Chip.record_mux(edit self, line: Line, mux: Mux, name: SignalName) {
  mux.pins.each_pin(pin => {
    if @signal_at(pin, mux.code) is some(other) and other != name {
      fail line.mistake("{@pin_name(pin)}:{mux.code} is already {other.peripheral}.{other.signal}")
    }

    @mux_signals[(pin, mux.code)] = name
  })
}
