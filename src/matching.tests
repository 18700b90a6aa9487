import ./budget { OutOfBudget }

fn matching_of(masks: [u32]) -> Matching {
  var matching = Matching.new(masks.size, 1)
  for signal, mask in masks { matching.set_choices(signal, [BankPins { bank: 0, mask }]) }
  matching
}

test "earlier signals move aside for a later one" {
  var matching = matching_of([0b011, 0b110, 0b001]), budget = Budget.new(100)
  expect matching.complete(edit budget) is none
  expect [0, 1, 2].map(signal => matching.pin_of(signal).number) == [1, 2, 0]
}

test "33 signals for 32 pins are found out quickly" {
  var matching = matching_of(List.filled(33, u32.max_value())), budget = Budget.new(100)
  expect matching.complete(edit budget)?.size == 33
}

test "running out of budget isn't taken for a crowd" {
  var matching = matching_of([1, 1]), budget = Budget.new(each(0..3))
  expect matching.complete(edit budget) fails OutOfBudget {}
}

type SignalNumber = Int where 0 <= it < 5
type ThreePins = u32 where it < 8
data Change { signal: SignalNumber, first_bank: ThreePins, second_bank: ThreePins }

// Either answer is its own evidence, so this needs no second solver.
test "after any changes, every signal has its own pin or there's a real crowd" (
  changes: List<Change>,
) {
  var matching = Matching.new(5, 2), budget = Budget.new(1_000_000)
  var masks = List.filled(5, [u32(7), 7])
  for signal in 0..5 {
    matching.set_choices(signal, [BankPins { bank: 0, mask: 7 }, BankPins { bank: 1, mask: 7 }])
  }

  for change in changes {
    masks[change.signal] = [change.first_bank, change.second_bank]
    matching.set_choices(change.signal, [
      BankPins { bank: 0, mask: change.first_bank },
      BankPins { bank: 1, mask: change.second_bank },
    ])

    if matching.complete(edit budget) is some(crowd) {
      var reachable: u32 = 0
      for signal in crowd { reachable |= masks[signal][0] | (masks[signal][1] << 3) }
      expect reachable.count_ones() < Set.of(crowd).size
    } else {
      placed = List.filled_by(5, signal => matching.pin_of(signal))
      expect Set.of(placed).size == 5
      for signal, pin in placed { expect masks[signal][pin.bank] & pin.bit() != 0 }
    }
  }
}
