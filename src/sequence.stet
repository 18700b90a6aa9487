// Turns a wiring into the values of the registers, and into the writes that get from one
// configuration to the next.
import ./chip { Setting }
import ./controller { Fields, Image, Register, fields_in, register_count }
import ./pins { PinNumber, Pull, max_bank_size }
import ./wiring { Wiring }

pub data Write { bank: Size, register: Register, value: u32 }

// `boot` starts from a reset, and ends in the running configuration, as `wake` does.
pub data Sequences { boot: List<Write>, sleep: List<Write>, wake: List<Write> }

pub fn plan(bank_count: Size, wiring: Wiring) -> Sequences {
  reset = List.filled(bank_count, controller.reset_image)
  var running = copy reset, sleeping = copy reset
  for wire in wiring.wires {
    bank = wire.pin.bank
    running[bank] = with_pin(running[bank], wire.pin.number, fields_for(wire.run, wire.sleep))
    sleeping[bank] = with_pin(sleeping[bank], wire.pin.number, fields_for(wire.sleep, wire.run))
    running[bank][Int(Register.volt)] = wire.millivolts
    sleeping[bank][Int(Register.volt)] = wire.millivolts
  }

  Sequences {
    boot: writes_between(reset, running),
    sleep: writes_between(running, sleeping),
    wake: writes_between(sleeping, running),
  }
}

// A field that the setting ignores gets what the pin's other setting needs. That saves a write in
// each switch. It also means that a pin which stops being an output keeps its level until then, and
// one that becomes an output keeps its pull, so neither passes through a third state.
fn fields_for(setting: Setting, other: Setting) -> Fields {
  pull = pull_of(setting) else pull_of(other) else Pull.floating
  is_high = setting is :high or (setting is not :low and other is :high)
  function: u32 = match setting {
    :off(_) => controller.off_code
    :input(_) => controller.input_code
    :low | :high => controller.output_code
    :peripheral(code, _) => u32(code)
  }

  Fields { level: if is_high { 1 } else { 0 }, pull: pull.code, function }
}

fn pull_of(setting: Setting) -> Pull? {
  match setting {
    :off(pull) | :input(pull) | :peripheral(_, pull) => pull
    :low | :high => none
  }
}

fn with_pin(image: Image, pin: PinNumber, fields: Fields) -> Image {
  level = Int(Register.level)
  pull = Int(Register.pull0) + pin / 16
  function = Int(Register.func0) + pin / 8

  var changed = image
  changed[level] = with_bits(image[level], 1, pin, fields.level)
  changed[pull] = with_bits(image[pull], 3, pin % 16 * 2, fields.pull)
  changed[function] = with_bits(image[function], 15, pin % 8 * 4, fields.function)
  changed
}

inline fn with_bits(word: u32, mask: u32, shift: Int, value: u32) -> u32 {
  (word & ~(mask << shift)) | (value << shift)
}

// Writes each register that differs, once. Going by register and then by bank puts every voltage
// first, then every level and pull, and the functions last.
fn writes_between(from: [Image], to: [Image]) -> List<Write> {
  require from.size == to.size

  var writes = List<Write>()
  for register in Register.all {
    for bank in 0..to.size {
      value = to[bank][Int(register)]
      if value != from[bank][Int(register)] { writes.push(Write { bank, register, value }) }
    }
  }

  writes
}
