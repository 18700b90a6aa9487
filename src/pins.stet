// Pins, and sets of them as bitmasks.

// A bank's LEVEL register has one bit for each pin.
pub const max_bank_size = 32

pub type PinNumber = Int where 0 <= it < max_bank_size

// `bank` is a position in the chip's list of banks.
pub data Pin { bank: Size, number: PinNumber }

// Pins are in the chip's order: by bank, and then by number.
pub Pin is Ordered

// Some of one bank's pins. Pin n is bit n of the mask.
pub data BankPins { bank: Size, mask: u32 }

pub inline fn Pin.bit(self) -> u32 { u32(1) << @number }

pub inline fn BankPins.has(self, pin: Pin) -> Bool {
  claim result == (@bank == pin.bank and (@mask >> pin.number) & 1 == 1)

  @bank == pin.bank and @mask & pin.bit() != 0
}

// Visits the pins in ascending order.
pub inline fn BankPins.each_pin<E>(self, visit: fn(Pin) fails E) {
  var remaining = @mask
  while remaining != 0 {
    visit(Pin { bank: @bank, number: remaining.trailing_zeros() })
    remaining &= remaining - 1
  }
}

// Returns the mask of the pins from first to last, including both.
pub fn mask_of_range(first: PinNumber, last: PinNumber) -> u32 {
  claim every n in 0..32 { ((result >> n) & 1 == 1) == (first <= n <= last) } by bits

  (u32.max_value() <<% first) & (u32.max_value() >> (max_bank_size - 1 - last))
}

expect mask_of_range(0, 31) == 0xffff_ffff and mask_of_range(4, 6) == 0x70

// A pin's pull resistor, with what its 2-bit PULL field holds and how a mode spells it.
pub table Pull | code: u32 | suffix: Str {
  floating     | 0         | ""
  up           | 1         | "+up"
  down         | 2         | "+down"
}
