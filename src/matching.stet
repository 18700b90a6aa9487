// Gives each signal a pin of its own from its choices, moving other signals aside where it has to.
// This is bipartite matching by augmenting paths, which looks at a whole bank with each mask.
//
// Backtracking alone would try some 32! orders before it saw that 33 signals don't fit 32 pins.
import ./budget { Budget }
import ./pins { BankPins, Pin, max_bank_size }

pub type Matching {
  choices: List<List<BankPins>>,         // for each signal
  assigned: List<Pin?>,                  // for each signal
  waiting: Deque<Size>,                  // the signals that have no pin
  taken: List<u32>,                      // for each bank
  holders: List<[Size; max_bank_size]>,  // for each taken pin, its signal

  // These belong to `place`, and are only kept here to save allocations.
  visits: List<Visit>,
  visited: List<u32>,
}

// A signal that's asked to move, and the position of the visit that wants its pin.
data Visit { signal: Size, asked_by: Size? }

// No signal has any choices at first.
pub fn Matching.new(signal_count: Size, bank_count: Size) -> Matching {
  var waiting = Deque<Size>()
  for signal in 0..signal_count { waiting.push_back(signal) }
  Matching {
    choices: List.filled_by(signal_count, _ => List<BankPins>()),
    assigned: List<Pin?>.filled(signal_count, none),
    waiting,
    taken: List.filled(bank_count, u32(0)),
    holders: List.filled(bank_count, [Size(0); max_bank_size]),
    visits: [],
    visited: List.filled(bank_count, u32(0)),
  }
}

// The signal keeps its pin if that's still a choice, so backtracking has nothing to undo here.
pub fn Matching.set_choices(edit self, signal: Size, choices: [BankPins]) {
  @choices[signal].clear()
  @choices[signal].extend(choices)
  if @assigned[signal] is some(pin) and not choices.any(group => group.has(pin)) {
    @taken[pin.bank] &= ~pin.bit()
    @assigned[signal] = none
    @waiting.push_back(signal)
  }
}

pub fn Matching.pin_of(self, signal: Size) -> Pin {
  @assigned[signal] else panic("pins are only read after `complete` has placed every signal")
}

// Places every signal and returns none, or else returns a crowd: some signals that have fewer pins
// between them than they need.
pub fn Matching.complete(edit self, edit budget: Budget) -> List<Size>? {
  while @waiting.first() is some(signal) {
    is_placed = @place(signal)
    budget.spend(@visits.size)
    if not is_placed { return @visits.map(visit => visit.signal) }
    _ = @waiting.pop_front()
  }

  none
}

// Searches breadth first for a chain of moves that ends on a free pin. If there's none, the visited
// signals can only use the pins that all but the first of them hold.
fn Matching.place(edit self, newcomer: Size) -> Bool {
  @visited.fill(0)
  @visits.clear()
  @visits.push(Visit { signal: newcomer, asked_by: none })
  var at = 0
  while at < @visits.size {
    signal = @visits[at].signal
    if @free_pin(signal) is some(pin) {
      @move_along(at, pin)
      return true
    }

    for group in @choices[signal] {
      unvisited = BankPins { bank: group.bank, mask: group.mask & ~@visited[group.bank] }
      @visited[group.bank] |= group.mask
      unvisited.each_pin(pin => {
        @visits.push(Visit { signal: @holders[pin.bank][pin.number], asked_by: at })
      })
    }

    at += 1
  }

  false
}

fn Matching.free_pin(self, signal: Size) -> Pin? {
  for group in @choices[signal] {
    free = group.mask & ~@taken[group.bank]
    if free != 0 {
      return Pin { bank: group.bank, number: free.trailing_zeros() }
    }
  }

  none
}

// Moves the last signal of a chain to the free pin, and each earlier one to the pin that it wanted.
fn Matching.move_along(edit self, last: Size, free: Pin) {
  @taken[free.bank] |= free.bit()
  var visit = @visits[last], pin = free
  loop {
    @holders[pin.bank][pin.number] = visit.signal
    vacated = replace(edit @assigned[visit.signal], pin)
    asker = visit.asked_by else return
    pin = vacated else panic("a signal is only asked to move if it has a pin")
    visit = @visits[asker]
  }
}
