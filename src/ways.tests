const chip_text = """
  bank PA 4 1.8V 3.3V
  bank PB 2 3.3V
  route uart0 tx=PA0:3,PB0:3 rx=PA1:3
  route uart0 tx=PB1:3 rx=PA2:3 rts=PA3:3
  """

// Gives each way as its route, its voltage, and each signal's banks and masks.
fn ways_for(text: Str) -> List<Text> {
  target = Chip.parse(chip_text)
  of(target, board.parse(text, target)[0]).map(way => {
    masks = way.choices.map(groups => groups.map(group => "{group.bank}:{group.mask}").join(","))
    "{way.route else -1} {way.millivolts} {masks.join(" ")}"
  })
}

test "a way only uses banks that support its voltage" {
  expect ways_for("request a uart0 1.8V 3.3V\nsignal tx\nsignal rx")
    == ["0 1800 0:1 0:2", "0 3300 0:1,1:1 0:2", "1 3300 1:2 0:4"]
  expect ways_for("request a uart0 5V\nsignal tx").is_empty()
}

test "a route that lacks a signal is no way" {
  expect ways_for("request a uart0 3.3V\nsignal rts") == ["1 3300 0:8"]
}

test "gpio can go on any pin that the board allows" {
  expect ways_for("request a gpio 3.3V\nsignal x run=low") == ["-1 3300 0:15,1:3"]
  expect ways_for("request a gpio 3.3V\nsignal x run=low pins=PA0,PA2-3") == ["-1 3300 0:13"]
}
