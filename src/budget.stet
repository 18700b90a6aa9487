// Limits a search by its work and not by the clock, so that it ends the same way on every machine.
// It's unique, so that a copy can't spend the same steps again.
pub unique type Budget {
  pub readonly steps_left: Int,
  pub readonly is_cached: Bool = true,  // whether the search's masks fit in a processor's cache
} where steps_left >= 0

pub data OutOfBudget {}

pub fn Budget.new(steps: Int) -> Budget {
  require steps >= 0

  Budget { steps_left: steps }
}

// A search stores each mask twice, so this many fill about 2 MB.
const max_cached_masks = 100_000

// Sets the price of masks for a search that has this many in all.
pub fn Budget.begin_search(edit self, mask_count: Size) {
  claim @steps_left == old @steps_left

  @is_cached = mask_count <= max_cached_masks
}

// Looking at this many masks takes about as long as the rest of the work on a signal. A mask that
// has to come from memory takes four times as long.
inline fn Budget.masks_per_step(self) -> Int {
  if @is_cached { 16 } else { 4 }
}

// A step is one look at a signal. A signal has a mask for each bank, route and voltage that it can
// use, and that may be hundreds, so the masks set the price when they're most of the work.
pub fn Budget.spend(edit self, signals: Size, masks: Size) {
  spec price = max(signals, masks / (old @masks_per_step()))
  claim fails == (price > old @steps_left)
  claim if succeeds { @steps_left == old @steps_left - price }

  steps = max(signals, masks / @masks_per_step())
  if steps > @steps_left { fail OutOfBudget {} }
  @steps_left -= steps
}

test "masks cost more in a large search, and less again once it's narrowed" {
  var budget = Budget.new(1000)
  budget.begin_search(100_001)
  budget.spend(signals: 1, masks: 160)
  expect budget.steps_left == 960

  budget.begin_search(100_000)
  budget.spend(signals: 1, masks: 160)
  expect budget.steps_left == 950
}
