import ./source { Line }

// A bank's VOLT register holds this number, and 0 there means that the bank has no power.
pub type Millivolts = u32 where it > 0

type Volts = Decimal(3)

// Reads a list of one or more voltages, such as `1.8V 3.3V`.
pub fn parse_all(line: Line, words: [Str]) -> List<Millivolts> {
  var voltages = List<Millivolts>()
  for word in words {
    millivolts = parse_one(line, word)
    if voltages.has(millivolts) { fail line.mistake("{word} is listed twice") }
    voltages.push(millivolts)
  }

  if voltages.is_empty() { fail line.mistake("expected a voltage, such as 3.3V") }
  voltages
}

pub fn parse_one(line: Line, word: Str) -> Millivolts {
  parse(word) else fail line.mistake("'{word}' isn't a voltage, such as 3.3V")
}

fn parse(word: Str) -> Millivolts? {
  volts = try Volts.read(try word.strip_suffix("V"))
  Millivolts.of(try u32.of(volts.units))
}

pub fn text(millivolts: Millivolts) -> Text {
  "{Volts.units(Int(millivolts)).text().without_trailing_zeros()}V"
}

expect parse("3.3V") == 3300 and parse("1.825V") == 1825 and parse("5V") == 5000
expect text(3300) == "3.3V" and text(1825) == "1.825V" and text(10_000) == "10V"

test "a voltage is a positive whole number of millivolts that fits the register" {
  expect parse(each("3.3", "V", "0V", "-1V", "1.8001V", "4294967.296V", "3,3V")) is none
}
