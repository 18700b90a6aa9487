// The chip's pin controller: its registers, what they mean, and a simulation of it.
import ./chip { Chip, MuxCode, Setting }
import ./pins { Pin, PinNumber, Pull, max_bank_size }

// Each bank has these 32-bit registers, in this order. They're all 0 after a reset.
pub table Register | label: Str {
  volt             | "VOLT"   // the bank's supply in millivolts
  level            | "LEVEL"  // 1 bit for each pin, which only matters while it's an output
  pull0            | "PULL0"  // 2 bits for each pin, which don't matter while it's an output
  pull1            | "PULL1"
  func0            | "FUNC0"  // 4 bits for each pin
  func1            | "FUNC1"
  func2            | "FUNC2"
  func3            | "FUNC3"
}

pub const register_count = 8

// A word for each of one bank's registers.
pub type Words = [u32; register_count]

// The values that the registers hold.
pub type Image = Words

pub const reset_image: Image = [0; register_count]

// The FUNC codes that every pin has. The rest are MuxCodes.
pub const off_code = 0
pub const input_code = 1
pub const output_code = 2

const base_address = 0x0200_0000
const register_bytes = 4

pub fn address_of(bank: Size, register: Register) -> Int {
  claim result == documented_address(bank, register)

  base_address + (bank * register_count + Int(register)) * register_bytes
}

// The README's memory map, written out so that it can't follow a change to the table above.
pub spec fn documented_address(bank: Int, register: Register) -> Int {
  offset = match register {
    :volt => 0x00
    :level => 0x04
    :pull0 => 0x08
    :pull1 => 0x0c
    :func0 => 0x10
    :func1 => 0x14
    :func2 => 0x18
    :func3 => 0x1c
  }

  0x0200_0000 + 0x20 * bank + offset
}

// One pin's share of its bank's registers.
pub data Fields { level: u32, pull: u32, function: u32 }

pub fn fields_in(words: Words, pin: PinNumber) -> Fields {
  Fields {
    level: (words[Int(Register.level)] >> pin) & 1,
    pull: (words[Int(Register.pull0) + pin / 16] >> (pin % 16 * 2)) & 3,
    function: (words[Int(Register.func0) + pin / 8] >> (pin % 8 * 4)) & 15,
  }
}

// Returns what a pin with these fields does, or none if they hold a reserved code.
pub fn Fields.setting(self) -> Setting? {
  pull: Pull = match @pull {
    0 => :floating
    1 => :up
    2 => :down
    else => return none
  }

  if @function == off_code { return :off(pull) }
  if @function == input_code { return :input(pull) }
  if @function == output_code {
    return if @level == 1 { :high } else { :low }
  }

  :peripheral(try MuxCode.of(Int(@function)), pull)
}

// What a register that held `word` holds after a write.
pub fn written(word: u32, value: u32, mask: u32?) -> u32 {
  bits = mask else return value
  (word & ~bits) | (value & bits)
}

// A write that would harm a real chip, or whose effect isn't defined.
pub type Fault =
  | bad_address
  | unsupported_voltage
  | voltage_changed_under_load
  | unpowered_bank
  | missing_pin
  | undefined_code

pub type Controller { target: read Chip, pub readonly images: List<Image> }

pub fn Controller.after_reset(target: Chip) -> Controller {
  Controller { target, images: List.filled(target.banks.size, reset_image) }
}

pub fn Controller.setting(self, pin: Pin) -> Setting {
  fields_in(@images[pin.bank], pin.number).setting()
    else panic("a write of a reserved code is refused")
}

// Returns 0 if the bank has no power.
pub fn Controller.millivolts(self, bank: Size) -> u32 { @images[bank][Int(Register.volt)] }

// Stores the bits under the mask, or else the whole register, and returns its bank. A write that
// faults changes nothing.
pub fn Controller.write(edit self, address: Int, value: u32, mask: u32? = none) -> ignorable Size {
  if address < base_address or address % register_bytes != 0 { fail Fault.bad_address }
  word = (address - base_address) / register_bytes
  bank = word / register_count
  if bank >= @images.size { fail Fault.bad_address }

  var image = @images[bank]
  image[word % register_count] = written(image[word % register_count], value, mask)
  @check_change(bank, image)
  @images[bank] = image
  bank
}

fn Controller.check_change(self, bank: Size, image: Image) {
  supply = image[Int(Register.volt)]
  if supply != 0 and not @target.banks[bank].voltages.any(millivolts => millivolts == supply) {
    fail Fault.unsupported_voltage
  }

  for number in 0..max_bank_size {
    fields = fields_in(image, number)
    if fields == Fields { level: 0, pull: 0, function: 0 } { continue }
    if number >= @target.banks[bank].size { fail Fault.missing_pin }

    setting = fields.setting() else fail Fault.undefined_code
    if setting is :peripheral(code, _) and @target.signal_at(Pin { bank, number }, code) is none {
      fail Fault.undefined_code
    }

    if setting == :off(:floating) { continue }
    if supply != @millivolts(bank) { fail Fault.voltage_changed_under_load }
    if supply == 0 { fail Fault.unpowered_bank }
  }
}
