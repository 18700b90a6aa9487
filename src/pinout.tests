fn parse(text: Str) -> Pinout {
  Pinout.parse(text, Chip.parse("bank PA 32 1.8V 3.3V\nbank PB 1 3.3V"))
}

fn mistake_in(text: Str) -> Text {
  _ = parse(text) catch e { return "{e.line}: {e.message}" }
  "nothing"
}

// Returns what's wrong with a row that follows a good one.
fn mistake_in_row(row: Str) -> Text { mistake_in("PIN VOLTS SIGNAL\nPA0 3.3V a.x\n\n{row}") }

test "it reads the first three words of each row, in any order, up to boot" {
  lines = [
    "# Revision A",
    "PIN  VOLTS  SIGNAL  RUNNING",
    "PB0  3.30V  panel.led  high  low",
    "",
    "PA31 1.8V   radio.led  # D2",
    "boot (reset to running): 1 write",
    "PA0  3.3V   not.read",
  ]
  expect parse(lines.map(line => "{line}").join(each("\n", "\r\n", "\r"))) == Pinout {
    pins: Map.of_pairs([
      (Label { request: "panel", signal: "led" }, Pin { bank: 1, number: 0 }),
      (Label { request: "radio", signal: "led" }, Pin { bank: 0, number: 31 }),
    ]),
    supplies: Map.of_pairs([(0, 1800), (1, 3300)]),
  }
}

test "a table needs its heading, but no rows" {
  expected = "expected a heading that begins 'PIN VOLTS SIGNAL'"
  expect parse("PIN VOLTS SIGNAL") == Pinout {}
  expect mistake_in(each("", "# nothing\n")) == "1: {expected}"
  expect mistake_in("\n{each("PIN VOLTS", "PIN SIGNAL VOLTS", "pin volts signal", "boot")}")
    == "2: {expected}"
  expect mistake_in("PA0 3.3V a.x\nPIN VOLTS SIGNAL") == "1: {expected}"
}

test "a row is one pin, a voltage and a signal" {
  expect mistake_in_row(each("PA1", "PA1 3.3V", "PA1 3.3V # a.y"))
    == "4: expected 'PIN VOLTAGE REQUEST.SIGNAL'"
  for word in ["PA", "PB", "PA1-2", "PA1-1"] {
    expect mistake_in_row("{word} 3.3V a.y") == "4: expected one pin, but found '{word}'"
  }

  expect mistake_in_row("PA1,PA2 3.3V a.y") == "4: 'PA1,PA2' isn't a pin or a range within PA0-31"
  expect mistake_in_row("PA1 3.3 a.y") == "4: '3.3' isn't a voltage, such as 3.3V"
  expect mistake_in_row("PA1 3.3V y") == "4: expected REQUEST.SIGNAL, but found 'y'"
  for (word, name) in [("a.", ""), (".y", ""), ("a.y.z", "y.z"), ("a.cs#", "cs#")] {
    expect mistake_in_row("PA1 3.3V {word}")
      == "4: '{name}' isn't a name: use letters, digits and underscores"
  }
}

test "a row has to suit the chip" {
  expect mistake_in_row("PC0 3.3V a.y") == "4: 'PC0' isn't in any bank"
  expect mistake_in_row("PB1 3.3V a.y") == "4: 'PB1' isn't a pin or a range within PB0-0"
  expect mistake_in_row("PB0 1.8V a.y") == "4: PB can't have 1.8V"
}

test "of two rows that disagree, the later is named" {
  expect mistake_in_row("{each("PA0", "PA00")} 3.3V a.y") == "4: PA0 is listed twice"
  expect mistake_in_row("PB0 3.3V a.x") == "4: a.x is listed twice"
  expect mistake_in_row("PA1 1.8V a.y") == "4: PA is already at 3.3V"
}
