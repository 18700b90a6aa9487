// Gives each signal a pin of its own from its choices, moving other signals aside where it has to.
// This is bipartite matching by augmenting paths, which looks at a whole bank with each mask.
//
// Backtracking alone would try some 32! orders before it saw that 33 signals don't fit 32 pins.
part proofs/matching

import ./budget { Budget }
import ./layout { is_among }
import ./pins { BankPins, Pin, PinNumber, max_bank_size }

pub type Matching {
  pub readonly choices: List<List<BankPins>>,  // for each signal
  pub readonly assigned: List<Pin?>,           // for each signal
  waiting: Deque<Size>,                        // the signals that have no pin
  taken: List<u32>,                            // for each bank
  holders: List<[Size; max_bank_size]>,        // for each taken pin, its signal

  // These belong to `place`, and are only kept here to save allocations.
  visits: List<Visit>,
  visited: List<u32>,
  masks_seen: Size = 0,  // by the last call of `place`
}
  claim records_agree(@assigned, @taken, @holders, none)
  // No two signals have the same pin.
  claim every a, held in @assigned {
    every b in 0..a { held is none or held != @assigned[b] }
  }

// These signals can only use the pins that all but the first of them hold, which is one too few.
pub spec fn is_crowd(crowd: [Size], choices: [List<BankPins>], assigned: [Pin?]) -> Bool {
  crowd.size > 0 and crowd.all_distinct(signal => signal) and every signal in crowd {
    signal < choices.size and every pin: Pin {
      not is_among(pin, choices[signal])
        or any at in 1..crowd.size { assigned.get(crowd[at]) is some(held) and held == pin }
    }
  }
}

// A signal that's asked to move, and the position of the visit that wants its pin.
data Visit { signal: Size, asked_by: Size? }

// No signal has any choices at first.
pub fn Matching.new(signal_count: Size, bank_count: Size) -> Matching {
  claim result.choices.size == signal_count

  var waiting = Deque<Size>()
  for signal in 0..signal_count { waiting.push_back(signal) }
  Matching {
    choices: List.filled_by(signal_count, _ => List<BankPins>()),
    assigned: List<Pin?>.filled(signal_count, none),
    waiting,
    taken: List.filled(bank_count, u32(0)),
    holders: List.filled(bank_count, [Size(0); max_bank_size]),
    visits: [],
    visited: List.filled(bank_count, u32(0)),
  }
}

// The signal keeps its pin if that's still a choice, so backtracking has nothing to undo here.
pub fn Matching.set_choices(edit self, signal: Size, choices: [BankPins]) {
  claim @choices.size == old @choices.size and signal < @choices.size
  claim @choices[signal] == choices
  claim every other in 0..@choices.size {
    other == signal or @choices[other] == (old @choices)[other]
  }

  @choices[signal].clear()
  @choices[signal].extend(choices)
  if @assigned[signal] is some(pin) and not choices.any(group => group.has(pin)) {
    @taken[pin.bank] &= ~pin.bit()
    @assigned[signal] = none
    @waiting.push_back(signal)
  }
}

pub fn Matching.pin_of(self, signal: Size) -> Pin {
  @assigned[signal] else panic("pins are only read after `complete` has placed every signal")
}

// Places every signal and returns none, or else returns a crowd: some signals that have fewer pins
// between them than they need.
pub fn Matching.complete(edit self, edit budget: Budget) -> List<Size>? {
  claim fails == Budget.spend failed _
  claim @choices == old @choices
  claim if succeeds and result is some(crowd) { is_crowd(crowd, @choices, @assigned) }

  while @waiting.first() is some(signal) {
    is_placed = @place(signal)
    budget.spend(signals: @visits.size, masks: @masks_seen)
    if not is_placed { return @visits.map(visit => visit.signal) }
    _ = @waiting.pop_front()
  }

  none
}

// Searches breadth first for a chain of moves that ends on a free pin. If there's none, the visited
// signals can only use the pins that all but the first of them hold.
fn Matching.place(edit self, newcomer: Size) -> Bool {
  require @assigned[newcomer] is none
  claim result or is_crowd(@visits.map(visit => visit.signal), @choices, @assigned)

  @visited.fill(0)
  @visits.clear()
  @masks_seen = 0
  @visits.push(Visit { signal: newcomer, asked_by: none })
  var at = 0
  while at < @visits.size {
    invariant is_walk(newcomer, @visits, @visited, @assigned)
    invariant every done in @visits[..at] {
      done.signal < @choices.size and are_marked(@visited, @choices[done.signal])
    }

    signal = @visits[at].signal
    @masks_seen += @choices[signal].size
    if @free_pin(signal) is some(pin) {
      @move_along(at, pin)
      return true
    }

    for position, group in @choices[signal] {
      invariant are_marked(@visited, @choices[signal][..position])

      var unvisited = group.mask & ~@visited[group.bank]
      while unvisited != 0 {
        invariant is_walk(newcomer, @visits, @visited, @assigned)
        invariant group.bank < @visited.size and unvisited == group.mask & ~@visited[group.bank]

        pin = Pin { bank: group.bank, number: unvisited.trailing_zeros() }
        proof lowest_bit_is_marked(group.mask, @visited[group.bank], pin.number)
        prove group.has(pin) and not is_marked(@visited, pin) and is_marked(@taken, pin)
        spec earlier_marks = @visited
        @visits.push(Visit { signal: @holders[pin.bank][pin.number], asked_by: at })
        @visited[pin.bank] |= pin.bit()
        unvisited &= unvisited - 1
        prove every other: Pin {
          is_marked(@visited, other) == (other == pin or is_marked(earlier_marks, other))
        }
      }
    }

    at += 1
  }

  false
}

fn Matching.free_pin(self, signal: Size) -> Pin? {
  claim signal < @choices.size
  claim if result is some(pin) {
    not is_marked(@taken, pin)
  } else {
    are_marked(@taken, @choices[signal])
  }

  for group in @choices[signal] {
    free = group.mask & ~@taken[group.bank]
    if free != 0 {
      return Pin { bank: group.bank, number: free.trailing_zeros() }
    }
  }

  none
}

// Moves the last signal of a chain to the free pin, and each earlier one to the pin that it wanted.
fn Matching.move_along(edit self, last: Size, free: Pin) {
  proved require not is_marked(@taken, free) and has_free_root(@visits, @assigned)

  @taken[free.bank] |= free.bit()
  var visit = @visits[last], pin = free
  loop {
    invariant records_agree(@assigned, @taken, @holders, pin)
    invariant has_free_root(@visits, @assigned) and @visits.has(visit)

    @holders[pin.bank][pin.number] = visit.signal
    vacated = replace(edit @assigned[visit.signal], pin)
    asker = visit.asked_by else return
    pin = vacated else panic("a signal is only asked to move if it has a pin")
    visit = @visits[asker]
  }
}
