// What a board needs from the chip. A request takes a peripheral at a voltage, and the lines after
// it name the signals that are wired up.
//
//     request console uart0 3.3V
//       signal tx sleep=high
//       signal rx run=on+up pins=PA0-7
import ./chip { Chip }
import ./pins { BankPins, Pin, Pull }
import ./source { Line, Mistake }
import ./voltage { Millivolts }

// What a signal's pin does in one configuration. `on` gives it to the peripheral. An output has no
// pull, because the chip disconnects the resistor while it drives the pin.
pub type Mode = off(Pull) | input(Pull) | on(Pull) | low | high

// `only_pins` is none if the board can use any pin.
pub data Signal { name: Text, only_pins: List<BankPins>?, run: Mode, sleep: Mode }

// The device has one supply, so all of its signals get the same one of its voltages.
pub data Request {
  name: Text,
  line: Int,
  peripheral: Text,
  voltages: List<Millivolts>,
  signals: List<Signal>,
}

pub fn Request.is_gpio(self) -> Bool { @peripheral == chip.gpio }

pub fn Signal.allows(self, pin: Pin) -> Bool {
  some(groups) = @only_pins else return true
  groups.any(group => group.has(pin))
}

// Every request that's returned has at least one signal.
pub fn parse(text: Str, target: Chip) -> List<Request> {
  var requests = List<Request>(), names = Set<Text>(), users = Map<Text, Text>()
  for line in source.lines_of(text) {
    match line.keyword {
      "request" => {
        request = parse_request(line, target)
        if not names.add(request.name) {
          fail line.mistake("there's already a request named {request.name}")
        }

        if users.get(request.peripheral) is some(user) {
          fail line.mistake("{request.peripheral} is already taken by {user}")
        }

        if not request.is_gpio() { users[request.peripheral] = request.name }
        requests.push(request)
      }
      "signal" => {
        edit request = requests.last() else fail line.mistake("a signal has to follow a request")
        signal = parse_signal(line, request, target)
        request.signals.push(signal)
      }
      else => fail line.mistake("expected 'request' or 'signal', but found '{line.keyword}'")
    }
  }

  if requests.first_where(request => request.signals.is_empty()) is some(empty) {
    fail Mistake { line: empty.line, message: "{empty.name} has no signals" }
  }

  requests
}

fn parse_request(line: Line, target: Chip) -> Request {
  [name, peripheral, ..] =
    line.words else fail line.mistake("expected 'request NAME PERIPHERAL VOLTAGE...'")
  line.check_name(name)
  if peripheral != chip.gpio and not target.routes.has(peripheral) {
    fail line.mistake("the chip has no {peripheral}")
  }

  voltages = voltage.parse_all(line, line.words[2..])
  Request { name, line: line.number, peripheral, voltages, signals: [] }
}

fn parse_signal(line: Line, request: Request, target: Chip) -> Signal {
  [name, ..] = line.words else fail line.mistake("expected 'signal NAME'")
  line.check_name(name)
  if request.signals.any(other => other.name == name) {
    fail line.mistake("{request.name} already has a signal {name}")
  }

  if not request.is_gpio()
      and not target.routes[request.peripheral].any(route => route.signals.has(name)) {
    fail line.mistake("{request.peripheral} has no signal {name}")
  }

  var only_pins: List<BankPins>? = none, run: Mode? = none, sleep: Mode? = none
  for word in line.words[1..] {
    match word.cut('=') {
      ("pins", some(list)) if only_pins is none =>
        only_pins = list.split(',').map(part => target.parse_pins(line, part))
      ("run", some(mode)) if run is none => run = parse_mode(line, mode)
      ("sleep", some(mode)) if sleep is none => sleep = parse_mode(line, mode)
      else => fail line.mistake("expected pins=, run= and sleep= at most once, but found '{word}'")
    }
  }

  running = run else Mode.on(:floating)
  sleeping = sleep else running
  if request.is_gpio() and (running is :on(_) or sleeping is :on(_)) {
    fail line.mistake("a gpio signal needs a run= mode, and can't be 'on'")
  }

  Signal { name, only_pins, run: running, sleep: sleeping }
}

fn parse_mode(line: Line, word: Str) -> Mode {
  (role, resistor) = word.cut('+')
  pull: Pull = match resistor {
    none => :floating
    some("up") => :up
    some("down") => :down
    else => fail line.mistake("the pull in '{word}' has to be +up or +down")
  }

  match role {
    "off" => :off(pull)
    "input" => :input(pull)
    "on" => :on(pull)
    "low" | "high" if pull != :floating => fail line.mistake("an output can't have a pull")
    "low" => :low
    "high" => :high
    else => fail line.mistake("'{word}' isn't a mode: use on, off, input, low or high")
  }
}
