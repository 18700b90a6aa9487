const banks = "bank PA 8 1.8V 3.3V  # switchable\n\nbank PB 32 3.3V\n"

// Returns what's wrong with a line that comes after the banks.
fn mistake_in(line: Str) -> Text {
  _ = Chip.parse("{banks}{line}") catch e { return "{e.line}: {e.message}" }
  "nothing"
}

test "it reads banks and routes" {
  chip = Chip.parse("{banks}route uart0 tx=PA0:3 rx=PA1-2:3,PB31:15\nroute uart0 tx=PB:4")
  expect chip.banks[0] == Bank { name: "PA", size: 8, voltages: [1800, 3300] }
  expect chip.routes["uart0"][0].signals["rx"] == [
    Mux { pins: BankPins { bank: 0, mask: 0b110 }, code: 3 },
    Mux { pins: BankPins { bank: 1, mask: 0x8000_0000 }, code: 15 },
  ]
  expect chip.routes["uart0"][1].signals["tx"][0].pins.mask == 0xffff_ffff
  expect chip.signal_at(Pin { bank: 0, number: 2 }, 3)?.signal == "rx"
  expect chip.signal_at(Pin { bank: 0, number: 2 }, 4) is none
}

test "a bad bank is refused" {
  expect mistake_in("pin PA0") == "4: expected 'bank' or 'route', but found 'pin'"
  expect mistake_in("bank PC") == "4: expected 'bank NAME PINS VOLTAGE...'"
  expect mistake_in("bank P1 4 3.3V") == "4: a bank's name has only letters"
  expect mistake_in("bank PA 4 3.3V") == "4: there's already a bank PA"
  expect mistake_in("bank PC {each("0", "33", "x")} 3.3V") == "4: a bank has 1 to 32 pins"
  expect mistake_in("bank PC 4") == "4: expected a voltage, such as 3.3V"
  expect mistake_in("bank PC 4 3.3") == "4: '3.3' isn't a voltage, such as 3.3V"
  expect mistake_in("bank PC 4 3.3V 3.30V") == "4: 3.30V is listed twice"
}

test "a bad route is refused" {
  expect mistake_in("route a") == "4: expected 'route PERIPHERAL SIGNAL=PIN:CODE...'"
  expect mistake_in("route gpio x=PA0:3") == "4: every pin can be gpio, so it has no routes"
  expect mistake_in("route a.b x=PA0:3")
    == "4: 'a.b' isn't a name: use letters, digits and underscores"
  expect mistake_in("route a x") == "4: expected SIGNAL=PIN:CODE, but found 'x'"
  expect mistake_in("route a x=PA0") == "4: expected PIN:CODE, but found 'PA0'"
  expect mistake_in("route a x=PA0:2") == "4: the code in 'PA0:2' has to be from 3 to 15"
  expect mistake_in("route a x=PA0:16") == "4: the code in 'PA0:16' has to be from 3 to 15"
  expect mistake_in("route a x=PC0:3") == "4: 'PC0' isn't in any bank"
  expect mistake_in("route a x=PA0:3 x=PA1:3") == "4: x is listed twice"
  expect mistake_in("route a x=PA0:3,PA0-1:4") == "4: x lists a pin twice"
}

test "a pin has to be inside its bank" {
  word = each("PA8", "PA3-8", "PA3-2", "PA-1", "PA1-", "PAé", "PA99999999999999999999")
  expect mistake_in("route a x={word}:3") == "4: '{word}' isn't a pin or a range within PA0-7"
}

test "a code means one signal on each pin, though routes may share it" {
  expect mistake_in("route a x=PA1:3\nroute b y=PA0-3:3") == "5: PA1:3 is already a.x"
  expect mistake_in("route a x=PA1:3 y=PA1:3") == "4: PA1:3 is already a.x"
  expect mistake_in("route a x=PA1:3\nroute a x=PA1:3") == "nothing"
}

// Names the nth of a test's many banks. A bank's name can't have a digit, so it counts in letters.
pub fn nth_bank_name(prefix: Str, n: Size) -> Text { "{prefix}{"X".repeat(n)}" }
