// Words the results for a person.
import unicode
import ./answers { Revision }
import ./board { Request }
import ./changes { Changes }
import ./chip { Chip, Setting }
import ./controller
import ./fit { Conflict }
import ./pinout { Label }
import ./pins { BankPins, Pin }
import ./replay { Change, Replay, Step }
import ./voltage
import ./ways { Way }
import ./wiring { Wiring }

// With a trace, each write is followed by what it did to the pins.
pub fn plan(
  target: Chip,
  requests: [Request],
  wiring: Wiring,
  replayed: Replay,
  has_trace: Bool,
) -> Text {
  claim result
    == pin_table(target, requests, wiring)
      + "\n"
      + listing(target, "boot (reset to running)", replayed.boot, has_trace)
      + "\n"
      + listing(target, "sleep (running to sleeping)", replayed.sleep, has_trace)
      + "\n"
      + listing(target, "wake (sleeping to running)", replayed.wake, has_trace)
      + "\n"
      + summary(wiring)

  [
    pin_table(target, requests, wiring),
    sequence_text(target, "boot (reset to running)", replayed.boot, has_trace),
    sequence_text(target, "sleep (running to sleeping)", replayed.sleep, has_trace),
    sequence_text(target, "wake (sleeping to running)", replayed.wake, has_trace),
    summary(wiring),
  ].join("\n")
}

// A heading, and then a line for each write, in order. Only a trace comes between them.
spec fn listing(target: Chip, title: Str, steps: [Step], has_trace: Bool) -> [u8] {
  heading(title, steps.size) + steps.flat_map(step => step_lines(target, step, has_trace))
}

spec fn step_lines(target: Chip, step: Step, has_trace: Bool) -> [u8] {
  write = step.write
  address = Int.of(controller.documented_address(write.bank, write.register)) else return []
  bank = target.banks.get(write.bank) else return []
  name = "{bank.name}.{write.register.label}"
  line = match write.mask {
    none => "  0x{address.hex(8)} = 0x{write.value.hex(8)}  {name}\n"
    some(mask) => "  0x{address.hex(8)} = 0x{write.value.hex(8)} mask 0x{mask.hex(8)}  {name}\n"
  }

  if has_trace { line + trace_text(target, step.changes) } else { line }
}

fn summary(wiring: Wiring) -> Text {
  steady = wiring.wires.count(wire => wire.run == wire.sleep)
  "Replayed on the simulated controller: {(wiring.wires.size - steady).with_noun("pin", "pins")}"
    + " switched cleanly, and {steady} held still.\n"
}

fn heading(title: Str, write_count: Int) -> Text {
  "{title}: {write_count.with_noun("write", "writes")}\n"
}

fn sequence_text(target: Chip, title: Str, steps: [Step], has_trace: Bool) -> Text {
  claim result == listing(target, title, steps, has_trace)

  var text = heading(title, steps.size)
  for at, step in steps {
    invariant text
      == heading(title, steps.size)
        + steps[..at].flat_map(done => step_lines(target, done, has_trace))

    spec before = text
    write = step.write
    address = controller.address_of(write.bank, write.register)
    name = "{target.banks[write.bank].name}.{write.register.label}"
    text.add("  0x{address.hex(8)} = 0x{write.value.hex(8)}")
    if write.mask is some(mask) { text.add(" mask 0x{mask.hex(8)}") }
    text.add("  {name}\n")
    if has_trace { text.add(trace_text(target, step.changes)) }
    prove text == before + step_lines(target, step, has_trace)
  }

  text
}

fn trace_text(target: Chip, changes: [Change]) -> Text {
  var text = ""
  for change in changes {
    from = setting_text(target, change.pin, change.from)
    to = setting_text(target, change.pin, change.to)
    text.add("      {target.pin_name(change.pin)}: {from} -> {to}\n")
  }

  text
}

fn pin_table(target: Chip, requests: [Request], wiring: Wiring) -> Text {
  var rows: List<List<Text>> = [["PIN", "VOLTS", "SIGNAL", "RUNNING", "SLEEPING"]]
  for wire in wiring.wires.sorted_by(wire => wire.pin) {
    request = requests[wire.request]
    rows.push([
      target.pin_name(wire.pin),
      voltage.text(wire.millivolts),
      Label.new(request, request.signals[wire.signal]).text(),
      setting_text(target, wire.pin, wire.run),
      if wire.sleep == wire.run { "same" } else { setting_text(target, wire.pin, wire.sleep) },
    ])
  }

  unicode.format_table(rows, [])
}

fn setting_text(target: Chip, pin: Pin, setting: Setting) -> Text {
  match setting {
    :off(pull) => "off{pull.suffix}"
    :input(pull) => "input{pull.suffix}"
    :low => "low"
    :high => "high"
    :peripheral(code, pull) => {
      name = target.signal_at(pin, code) else panic("a pin only gets a code from the chip's routes")
      "{name.peripheral}.{name.signal}{pull.suffix}"
    }
  }
}

// This follows the plan. It's empty if there was no earlier fit to keep.
pub fn revision(target: Chip, revised: Revision?) -> Text {
  // I'm only told that no fit changes less if the search made sure of it.
  claim match revised {
    none => result.is_empty()
    some(found) if found.is_least => result.ends_with("No fit changes less.\n")
    some(_) => result.ends_with("The budget ran out, so another fit may change less.\n")
  }

  some(found) = revised else return ""
  ending = if found.is_least {
    "No fit changes less.\n"
  } else {
    "The budget ran out, so another fit may change less.\n"
  }

  "\n" + changes_text(target, found.changes) + ending
}

fn changes_text(target: Chip, found: Changes) -> Text {
  var text = "Signals: {found.stayed} stayed, {found.moved.size} moved, {found.added.size} added,"
    + " {found.removed.size} removed. Supplies: {found.supplies.size} changed.\n"
  for move in found.moved {
    text.add(
      "  moved {move.label.text()} {target.pin_name(move.from)} -> {target.pin_name(move.to)}\n"
    )
  }

  for entry in found.added {
    text.add("  added {entry.label.text()} {target.pin_name(entry.pin)}\n")
  }

  for entry in found.removed {
    text.add("  removed {entry.label.text()} {target.pin_name(entry.pin)}\n")
  }

  for change in found.supplies {
    from = if change.from is some(millivolts) { voltage.text(millivolts) } else { "none" }
    text.add("  supply {target.banks[change.bank].name} {from} -> {voltage.text(change.to)}\n")
  }

  for change in found.voltages {
    from = voltage.text(change.from)
    text.add("  voltage {change.request} {from} -> {voltage.text(change.to)}\n")
  }

  text
}

// Lists each request with all the ways to meet it, so that the reader can see where they collide.
pub fn conflict(target: Chip, requests: [Request], found: Conflict) -> Text {
  count = found.requests.size
  var text = if count == 1 {
    "This request can't be met, even by itself.\n"
  } else if found.is_minimal {
    "These {count} requests conflict. Any {count - 1} of them would fit.\n"
  } else {
    "These {count} requests conflict. The budget ran out before the list could be narrowed.\n"
  }

  for position in found.requests {
    request = requests[position]
    text.add("\n{request.name} ({request.peripheral}, line {request.line})")
    options = ways.of(target, request)
    if options.is_empty() {
      voltages = request.voltages.map(millivolts => voltage.text(millivolts)).join(" or ")
      text.add(" has no way to reach an allowed pin for every signal at {voltages}\n")
    } else {
      text.add(" needs {if options.size == 1 { "this" } else { "one of these" }}:\n")
      for way in options { text.add("  {way_text(target, request, way)}\n") }
    }
  }

  text
}

fn way_text(target: Chip, request: Request, way: Way) -> Text {
  var text = voltage.text(way.millivolts)
  for position, groups in way.choices {
    names = groups.map(group => ranges_text(target, group)).join(",")
    text.add(" {request.signals[position].name}={names}")
  }

  text
}

// Writes pins as the input files do, as in PA0-3,PA7.
fn ranges_text(target: Chip, group: BankPins) -> Text {
  var ranges = List<Text>(), remaining = group.mask
  while remaining != 0 {
    first = remaining.trailing_zeros()
    last = first + (~(remaining >> first)).trailing_zeros() - 1
    name = target.pin_name(Pin { bank: group.bank, number: first })
    ranges.push(if last == first { name } else { "{name}-{last}" })
    remaining &= ~pins.mask_of_range(first, last)
  }

  ranges.join(",")
}

pub fn out_of_budget(steps: Int) -> Text {
  "The search used up its budget of {steps.with_noun("step", "steps")} without an answer.\n"
    + "The board may still fit. Try a larger --budget.\n"
}

test "pins are written as ranges" {
  target = Chip.parse("bank PA 32 3.3V")
  expect ranges_text(target, BankPins { bank: 0, mask: 0xffff_ffff }) == "PA0-31"
  expect ranges_text(target, BankPins { bank: 0, mask: 0x8000_00b3 }) == "PA0-1,PA4-5,PA7,PA31"
}
