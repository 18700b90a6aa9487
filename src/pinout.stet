// The pins and voltages of an earlier fit, read from the table at the top of its report.
//
//     PIN  VOLTS  SIGNAL
//     PA0  3.3V   console.tx
import ./board { Request, Signal }
import ./chip { Chip }
import ./pins { Pin }
import ./source { Line, Mistake }
import ./voltage { Millivolts }

// A signal is known by these names from one revision to the next.
pub data Label { request: Text, signal: Text }

pub fn Label.new(request: Request, signal: Signal) -> Label {
  Label { request: request.name, signal: signal.name }
}

pub inline fn Label.text(self) -> Text { "{@request}.{@signal}" }

// `supplies` has the voltage of each bank that was used.
pub data Pinout { pins: Map<Label, Pin> = Map(), supplies: Map<Size, Millivolts> = Map() }

pub fn Pinout.pin_of(self, request: Request, signal: Signal) -> Pin? {
  @pins.get(Label.new(request, signal))
}

pub fn Pinout.supply_of(self, bank: Size) -> Millivolts? { @supplies.get(bank) }

// The table has to suit the chip, but needn't suit any board.
pub fn Pinout.parse(text: Str, target: Chip) -> Pinout {
  lines = source.lines_of(text)
  if lines.first() is not some(first) or not is_heading(first) {
    fail Mistake {
      line: lines.first()?.number else 1,
      message: "expected a heading that begins 'PIN VOLTS SIGNAL'",
    }
  }

  var pinout = Pinout {}, taken = Set<Pin>()
  for line in lines[1..] {
    if line.keyword == "boot" { break }
    (pin, millivolts, label) = parse_row(line, target)
    if not taken.add(pin) { fail line.mistake("{target.pin_name(pin)} is listed twice") }
    if pinout.pins.has(label) { fail line.mistake("{label.text()} is listed twice") }
    if pinout.supplies.get(pin.bank) is some(supply) and supply != millivolts {
      fail line.mistake("{target.banks[pin.bank].name} is already at {voltage.text(supply)}")
    }

    pinout.pins[label] = pin
    pinout.supplies[pin.bank] = millivolts
  }

  pinout
}

fn is_heading(line: Line) -> Bool {
  line.keyword == "PIN" and line.words is ["VOLTS", "SIGNAL", ..]
}

fn parse_row(line: Line, target: Chip) -> (Pin, Millivolts, Label) {
  [volts, name, ..] = line.words else fail line.mistake("expected 'PIN VOLTAGE REQUEST.SIGNAL'")
  pin = target.parse_pin(line, line.keyword)
  millivolts = voltage.parse_one(line, volts)
  bank = target.banks[pin.bank]
  if not bank.voltages.has(millivolts) { fail line.mistake("{bank.name} can't have {volts}") }

  (request, some(signal)) =
    name.cut('.') else fail line.mistake("expected REQUEST.SIGNAL, but found '{name}'")
  line.check_name(request)
  line.check_name(signal)
  (pin, millivolts, Label { request, signal })
}
