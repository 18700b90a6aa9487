// Limits a search by its work and not by the clock, so that it ends the same way on every machine.
// A step is one look at one signal. It's unique, so that a copy can't spend the same steps again.
pub unique type Budget { pub readonly steps_left: Int } where steps_left >= 0

pub data OutOfBudget {}

pub fn Budget.new(steps: Int) -> Budget {
  require steps >= 0

  Budget { steps_left: steps }
}

pub fn Budget.spend(edit self, steps: Size) {
  claim fails == (steps > old @steps_left)
  claim if succeeds { @steps_left == old @steps_left - steps }

  if steps > @steps_left { fail OutOfBudget {} }
  @steps_left -= steps
}
