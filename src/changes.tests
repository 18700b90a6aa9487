import ./answers { Revision }
import ./budget { Budget }
import ./chip { Chip }
import ./fit
import ./report

// Each board here can be met in only one way. The banks aren't in the order of their names.
fn changes_text(old_rows: Str, board_text: Str) -> Text {
  target = Chip.parse("bank PB 16 1.8V 3.3V\nbank PA 4 1.8V 3.3V\nbank PC 4 3.3V")
  requests = board.parse(board_text, target)
  :fits(wiring) = fit.decide(target, requests, Budget.new(1000)) else panic("the board fits")
  earlier = Pinout.parse("PIN VOLTS SIGNAL\n{old_rows}", target)
  report.revision(target, Revision { changes: between(earlier, requests, wiring), is_least: true })
}

test "the kinds come in their order, and each follows the chip's banks and pins" {
  old_rows = """
    PC1  3.3V fan.enable
    PB10 3.3V fan.speed
    PB9  3.3V panel.gone
    PB0  3.3V panel.red
    PB1  3.3V panel.green
    PB2  3.3V panel.blue
    PB3  3.3V panel.key
    """
  board_text = """
    request chime gpio 3.3V
      signal red   run=low pins=PA1
    request radio gpio 3.3V
      signal irq   run=low pins=PA0
    request panel gpio 1.8V
      signal red   run=low pins=PB10
      signal green run=low pins=PB9
      signal blue  run=low pins=PB0
      signal key   run=low pins=PB3
      signal fresh run=low pins=PB15
    """
  expect changes_text(old_rows, board_text) == """

    Signals: 1 stayed, 3 moved, 3 added, 3 removed. Supplies: 2 changed.
      moved panel.blue PB2 -> PB0
      moved panel.green PB1 -> PB9
      moved panel.red PB0 -> PB10
      added panel.fresh PB15
      added radio.irq PA0
      added chime.red PA1
      removed panel.gone PB9
      removed fan.speed PB10
      removed fan.enable PC1
      supply PB 3.3V -> 1.8V
      supply PA none -> 3.3V
      voltage panel 3.3V -> 1.8V
    No fit changes less.

    """
}

test "a bank keeps its supply when all of its signals are replaced" {
  expect changes_text("PA0 1.8V a.x", "request b gpio 1.8V\nsignal x run=low pins=PA0") == """

    Signals: 0 stayed, 0 moved, 1 added, 1 removed. Supplies: 0 changed.
      added b.x PA0
      removed a.x PA0
    No fit changes less.

    """
}
