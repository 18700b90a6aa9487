// Why a search that ends has the fit that changes least. A better one would be in some lead, and no
// lead is left.
part of refit

spec fn costs_less(problem: Problem, rival: [Placement], cost: Cost) -> Bool {
  moves = problem.moves_in(rival)
  moves < cost.moves or (moves == cost.moves and problem.supplies_changed_by(rival) < cost.supplies)
}

spec fn beats(problem: Problem, rival: [Placement], cost: Cost) -> Bool {
  problem.is_met_by(rival) and costs_less(problem, rival, cost)
}

spec fn leads_to(problem: Problem, lead: Lead, rival: [Placement]) -> Bool {
  lead.case.holds(problem, rival) and not costs_less(problem, rival, lead.floor)
}

// The best so far is a real fit, with its real changes.
spec fn RefitSearch.is_sound(self) -> Bool {
  @best is not some(best)
    or (is_fit(@target, @requests, best.wiring)
      and is_difference(best.changes, @earlier, @requests, best.wiring.wires)
      and @cost.moves == best.changes.moved.size
      and @cost.supplies == best.changes.supplies.size)
}

// It's the same search, and has lost nothing that it had found.
spec fn RefitSearch.improves_on(self, before: RefitSearch) -> Bool {
  identical(@target, before.target)
    and @requests == before.requests
    and identical(@earlier, before.earlier)
    and @problem == before.problem
    and not before.cost.is_below(@cost)
    and (before.best is none or @best is not none)
}

proof fn nothing_changes(target: Chip, requests: [Request], earlier: Pinout, found: Candidate) {
  require is_difference(found.changes, earlier, requests, found.wiring.wires)
  require any placements: List<Placement> {
    wires_the_board(target, requests, placements, found.wiring.wires)
      and is_as_it_was(requests, earlier, placements)
  }

  claim found.changes.moved.is_empty()
    and found.changes.added.is_empty()
    and found.changes.supplies.is_empty()
  claim no_fit_changes_less(target, requests, earlier, found.changes)

  prove every wire in found.wiring.wires {
    earlier.supplies.get(wire.pin.bank) == wire.millivolts and every label: Label {
      not changes.is_named(requests, wire, label) or earlier.pins.get(label) == wire.pin
    }
  }

  if found.changes.moved.first() is some(move) { prove found.changes.moved.has(move) }
  if found.changes.added.first() is some(entry) { prove found.changes.added.has(entry) }
  if found.changes.supplies.first() is some(change) { prove found.changes.supplies.has(change) }
  prove every other: List<Placement> { changes.moves_by(other, earlier, requests) >= 0 }
}
