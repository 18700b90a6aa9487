fn parse_board(text: Str) -> List<Request> {
  parse(text, Chip.parse("bank PA 8 1.8V 3.3V\nroute uart0 tx=PA0:3 rx=PA1:3"))
}

fn mistake_in(text: Str) -> Text {
  _ = parse_board(text) catch e { return "{e.line}: {e.message}" }
  "nothing"
}

const console = "request console uart0 3.3V\n"

test "a signal is on while running, and stays as it is in sleep, unless the board says otherwise" {
  requests = parse_board("{console}signal tx sleep=high\nsignal rx run=on+up")
  expect requests[0].signals == [
    Signal { name: "tx", only_pins: none, run: :on(:floating), sleep: :high },
    Signal { name: "rx", only_pins: none, run: :on(:up), sleep: :on(:up) },
  ]
}

test "a signal can be held to some pins" {
  requests = parse_board("request key gpio 1.8V 3.3V\nsignal a pins=PA1,PA4-5 run=input+down")
  signal = requests[0].signals[0]
  expect requests[0].voltages == [1800, 3300] and signal.run == :input(:down)
  number = each(0..8)
  expect signal.allows(Pin { bank: 0, number }) == [1, 4, 5].has(number)
}

test "a bad request is refused" {
  expect mistake_in("use a") == "1: expected 'request' or 'signal', but found 'use'"
  expect mistake_in("request a") == "1: expected 'request NAME PERIPHERAL VOLTAGE...'"
  expect mistake_in("request a spi0 3.3V") == "1: the chip has no spi0"
  expect mistake_in("request a uart0") == "1: expected a voltage, such as 3.3V"
  expect mistake_in(console) == "1: console has no signals"
  expect mistake_in("{console}request console gpio 3.3V")
    == "2: there's already a request named console"
  expect mistake_in("{console}request gps uart0 3.3V") == "2: uart0 is already taken by console"
}

test "a bad signal is refused" {
  expect mistake_in("signal tx") == "1: a signal has to follow a request"
  expect mistake_in("{console}signal") == "2: expected 'signal NAME'"
  expect mistake_in("{console}signal rts") == "2: uart0 has no signal rts"
  expect mistake_in("{console}signal tx\nsignal tx") == "3: console already has a signal tx"
  expect mistake_in("{console}signal tx pins=") == "2: '' isn't in any bank"
  expect mistake_in("{console}signal tx run=on run=low")
    == "2: expected pins=, run= and sleep= at most once, but found 'run=low'"
}

test "a bad mode is refused" {
  expect mistake_in("{console}signal tx run=hi")
    == "2: 'hi' isn't a mode: use on, off, input, low or high"
  expect mistake_in("{console}signal tx run=on+") == "2: the pull in 'on+' has to be +up or +down"
  expect mistake_in("{console}signal tx run={each("low", "high")}+up")
    == "2: an output can't have a pull"
  expect mistake_in("request led gpio 3.3V\nsignal a {each("", "run=on", "run=low sleep=on")}")
    == "2: a gpio signal needs a run= mode, and can't be 'on'"
}
