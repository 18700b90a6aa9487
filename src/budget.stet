// Limits a search by its work and not by the clock, so that it ends the same way on every machine.
// It's unique, so that a copy can't spend the same steps again.
pub unique type Budget { pub readonly steps_left: Int } where steps_left >= 0

pub data OutOfBudget {}

pub fn Budget.new(steps: Int) -> Budget {
  require steps >= 0

  Budget { steps_left: steps }
}

// Looking at this many masks takes about as long as the rest of the work on a signal.
const masks_per_step = 16

// A step is one look at a signal. A signal has a mask for each bank, route and voltage that it can
// use, and that may be hundreds, so the masks set the price when they're most of the work.
pub fn Budget.spend(edit self, signals: Size, masks: Size) {
  spec price = max(signals, masks / masks_per_step)
  claim fails == (price > old @steps_left)
  claim if succeeds { @steps_left == old @steps_left - price }

  steps = max(signals, masks / masks_per_step)
  if steps > @steps_left { fail OutOfBudget {} }
  @steps_left -= steps
}
