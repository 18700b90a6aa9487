// Small random chips and boards, and a plain solver for them that shares no code with the program.
import random { Rng }

const bank_names = ["PA", "PB", "PC"]
const voltage_names = ["1.8V", "2.5V", "3.3V"]
const gpio_modes = ["off", "off+down", "input", "input+up", "input+down", "low", "high"]
const peripheral_modes = ["on", "on+up", "on+down"]
const bank_size = 4
const pin_count = 12

// Pins are numbered across the banks, and a voltage is a position in voltage_names.
pub data WorldSignal { allowed: List<Int>, run: Text, sleep: Text }

// `routes[r][s]` has the pins for signal s on route r. A gpio request has no routes.
pub data WorldRequest {
  voltages: List<Int>,
  routes: List<List<List<Int>>>,
  signals: List<WorldSignal>,
}

// If there are `numbers`, each bank has 32 pins, and these are the ones that the world uses.
pub data World {
  bank_voltages: List<List<Int>>,
  requests: List<WorldRequest>,
  numbers: List<Int>? = none,
}

pub fn World.new(seed: u64) -> World {
  var rng = random.new(seed)
  bank_voltages = List.filled_by(3, _ => some_of(edit rng, 3, rng.between(2, 3)))
  World { bank_voltages, requests: List.filled_by(rng.between(2, 6), _ => new_request(edit rng)) }
}

// Scatters the world's pins over whole banks, always with the lowest and the highest bit.
pub fn World.spread(seed: u64) -> World {
  var rng = random.new(seed), numbers = List<Int>()
  for _ in bank_names {
    var picked = some_of(edit rng, 30, 2).map(n => n + 1) + [0, 31]
    rng.shuffle(edit picked)
    numbers.append(picked)
  }

  World { ..World.new(seed), numbers }
}

fn some_of(edit rng: Rng, limit: Int, count: Int) -> List<Int> {
  rng.sample(List.filled_by(limit, n => Int(n)), count)
}

fn new_request(edit rng: Rng) -> WorldRequest {
  route_count = rng.below(4)
  signals = List.filled_by(rng.between(1, 3), _ => {
    run = new_mode(edit rng, route_count == 0)
    sleep = if rng.chance(0.4) { run } else { new_mode(edit rng, route_count == 0) }
    is_held = rng.chance(if route_count == 0 { 0.8 } else { 0.1 })
    allowed_count = if is_held { rng.between(1, 6) } else { pin_count }
    WorldSignal { allowed: some_of(edit rng, pin_count, allowed_count), run, sleep }
  })

  routes = List.filled_by(route_count, _ => signals.map(_ => {
    some_of(edit rng, pin_count, if rng.chance(0.05) { 0 } else { rng.between(1, 3) })
  }))

  WorldRequest { voltages: some_of(edit rng, 3, rng.between(1, 2)), routes, signals }
}

fn new_mode(edit rng: Rng, is_gpio: Bool) -> Text {
  if is_gpio or rng.chance(0.5) { gpio_modes[rng.below(7)] } else { peripheral_modes[rng.below(3)] }
}

fn World.pin_name(self, pin: Int) -> Text {
  number = if @numbers is some(numbers) { numbers[pin] } else { pin % bank_size }
  "{bank_names[pin / bank_size]}{number}"
}

fn voltages_text(voltages: [Int]) -> Text { voltages.map(v => "{voltage_names[v]}").join(" ") }

// Request r takes peripheral pr, and its signals are s0, s1 and so on. Returns none if the world
// can't be written down, because a pin has too many codes or no route has some signal.
pub fn World.chip_text(self) -> Text? {
  var text = "", next_code = List.filled(pin_count, 3)
  for bank, voltages in @bank_voltages {
    size = if @numbers is none { bank_size } else { 32 }
    text.add("bank {bank_names[bank]} {size} {voltages_text(voltages)}\n")
  }

  for r, request in @requests {
    for s in 0..request.signals.size {
      if request.routes.size > 0 and request.routes.all(route => route[s].is_empty()) {
        return none
      }
    }

    for route in request.routes {
      if route.all(pins => pins.is_empty()) { return none }
      text.add("route p{r}")
      for s, pins in route {
        for at, pin in pins {
          if next_code[pin] > 15 { return none }
          text.add(if at == 0 { " s{s}=" } else { "," })
          text.add("{@pin_name(pin)}:{next_code[pin]}")
          next_code[pin] += 1
        }
      }

      text.add("\n")
    }
  }

  text
}

pub fn World.board_text(self) -> Text {
  var text = ""
  for r, request in @requests {
    peripheral = if request.routes.is_empty() { "gpio" } else { "p{r}" }
    text.add("request r{r} {peripheral} {voltages_text(request.voltages)}\n")
    for s, signal in request.signals {
      text.add("signal s{s} run={signal.run} sleep={signal.sleep}")
      if signal.allowed.size < pin_count or @numbers is not none {
        text.add(" pins={signal.allowed.map(pin => @pin_name(pin)).join(",")}")
      }

      text.add("\n")
    }
  }

  text
}

// Expects a report's table of pins to have a row for each signal, as the world allows.
pub fn World.check_table(self, lines: [Str]) {
  rows = lines.map(line => line.words().list())
  var taken = Set<Int>(), supplies = Map<Int, Int>()
  expect rows.size == @requests.sum(request => request.signals.size)
  for r, request in @requests {
    var pins = List<Int>(), voltages = Set<Int>()
    for s, signal in request.signals {
      row = rows.first_where(row => row[2] == "r{r}.s{s}") else panic("r{r}.s{s} has no row")
      pin = signal.allowed.first_where(pin => @pin_name(pin) == row[0]) else panic("a stray pin")
      voltage = voltage_names.find_where(name => name == row[1]) else panic("a stray voltage")
      expect taken.add(pin) and supplies.get_or_insert(pin / bank_size, voltage) == voltage
      expect request.voltages.has(voltage) and @bank_voltages[pin / bank_size].has(voltage)
      expect row[3] == signal.run.replace("on", "p{r}.s{s}")
      sleep = if signal.sleep == signal.run { "same" } else { signal.sleep }
      expect row[4] == sleep.replace("on", "p{r}.s{s}")
      pins.push(pin)
      voltages.add(voltage)
    }

    expect voltages.size == 1
    expect request.routes.is_empty()
      or request.routes.any(route => every s, pin in pins { route[s].has(pin) })
  }
}

// Tries every voltage for each bank, every route and voltage for each request, and every pin.
pub fn World.can_fit(self, selected: [Size]) -> Bool {
  requests = selected.map(r => @requests[r])
  @bank_voltages[0].any(a => @bank_voltages[1].any(b => @bank_voltages[2].any(c => {
    var dead_ends = Set<(Int, List<Int>)>()
    fits(requests, [a, b, c], [], edit dead_ends)
  })))
}

fn fits(
  requests: [WorldRequest],
  supplies: [Int],
  used: [Int],
  edit dead_ends: Set<(Int, List<Int>)>,
) -> Bool {
  request = requests.first() else return true
  if not dead_ends.add((requests.size, used.sorted())) { return false }
  routes = if request.routes.is_empty() {
    [request.signals.map(signal => signal.allowed)]
  } else {
    request.routes
  }

  for route in routes {
    for voltage in request.voltages {
      var partial: List<List<Int>> = [copy used]
      for s, signal in request.signals {
        pins =
          route[s].filter(pin => signal.allowed.has(pin) and supplies[pin / bank_size] == voltage)
        partial = partial.flat_map(
          taken => pins.filter(pin => not taken.has(pin)).map(pin => taken + [pin])
        )
      }

      for taken in partial {
        if fits(requests[1..], supplies, taken, edit dead_ends) { return true }
      }
    }
  }

  false
}

// A row of an earlier table. Its request or its signal may not be on today's board.
pub data OldRow { request: Int, signal: Int, pin: Int, voltage: Int }

// Gives pins to most of the world's signals and to a few others, often where they could stay.
pub fn World.old_rows(self, seed: u64) -> List<OldRow> {
  var rng = random.new(seed +% 1), rows = List<OldRow>()
  supplies = @bank_voltages.map(voltages => voltages[rng.below(voltages.size)])
  for r, request in @requests {
    route = rng.choice(request.routes)
    for s in 0..=request.signals.size {
      likely = if route is some(pins) { pins.get(s) } else { request.signals.get(s)?.allowed }
      pin = if rng.chance(0.8) {
        rng.choice(likely else []) else continue
      } else {
        rng.below(pin_count)
      }

      if rng.chance(0.1) or rows.any(row => row.pin == pin) { continue }
      rows.push(OldRow { request: r, signal: s, pin, voltage: supplies[pin / bank_size] })
    }
  }

  rng.shuffle(edit rows)
  rows
}

pub fn World.old_text(self, rows: [OldRow]) -> Text {
  lines = rows.map(
    row => "{@pin_name(row.pin)} {voltage_names[row.voltage]} r{row.request}.s{row.signal}\n"
  )
  "PIN VOLTS SIGNAL\n" + lines.join("")
}

// The lines that should name each device's new voltage, given the rows of the new printed table.
pub fn World.voltage_lines(self, rows: [OldRow], table: [Str]) -> List<Text> {
  var lines = List<Text>()
  for r in 0..@requests.size {
    for voltage, was in voltage_names {
      for row in rows.filter(row => row.request == r and row.voltage == voltage) {
        line = table.first_where(line => line.contains(" r{r}.s{row.signal} ")) else continue
        now = line.words().list()[1]
        if now != was { lines.push_unique("  voltage r{r} {was} -> {now}") }
      }
    }
  }

  lines
}

// Tries every fit, and returns the fewest moves, and with those the fewest changed supplies.
pub fn World.least_change(self, rows: [OldRow]) -> (Int, Int)? {
  var costs = List<(Int, Int)>()
  for a in @bank_voltages[0] {
    for b in @bank_voltages[1] {
      for c in @bank_voltages[2] {
        supplies = [a, b, c]
        for used, moves in @fewest_moves(rows, supplies) {
          changed = [0, 1, 2].count(
            bank => (used >> (bank * bank_size)) & 15 != 0
              and not rows.any(row => row.pin / bank_size == bank and row.voltage == supplies[bank])
          )
          costs.push((moves, changed))
        }
      }
    }
  }

  costs.min()
}

// For each set of pins that the whole board can take at these supplies, as a mask.
fn World.fewest_moves(self, rows: [OldRow], supplies: [Int]) -> Map<Int, Int> {
  var so_far = Map.of_pairs([(0, 0)])
  for r, request in @requests {
    var next = Map<Int, Int>()
    anywhere = request.signals.map(signal => signal.allowed)
    for route in if request.routes.is_empty() { [anywhere] } else { request.routes } {
      for voltage in request.voltages {
        var partial = copy so_far
        for s, signal in request.signals {
          was = rows.first_where(row => row.request == r and row.signal == s)?.pin
          var longer = Map<Int, Int>()
          for pin in route[s] {
            if not signal.allowed.has(pin) or supplies[pin / bank_size] != voltage { continue }
            move = if was is none or was == pin { 0 } else { 1 }
            for used, moves in partial {
              if (used >> pin) & 1 == 0 { keep_least(edit longer, used | (1 << pin), moves + move) }
            }
          }

          partial = longer
        }

        for used, moves in partial { keep_least(edit next, used, moves) }
      }
    }

    so_far = next
  }

  so_far
}

fn keep_least(edit fewest: Map<Int, Int>, used: Int, moves: Int) {
  fewest[used] = min(moves, fewest.get(used) else moves)
}
