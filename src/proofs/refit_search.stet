// Why a search that ends has the fit that changes least. A better one would be in some lead, and no
// lead is left.
part of refit_search

spec fn costs_less(problem: Problem, rival: [Placement], cost: Cost) -> Bool {
  moves = problem.moves_in(rival)
  moves < cost.moves or (moves == cost.moves and problem.supplies_changed_by(rival) < cost.supplies)
}

spec fn beats(problem: Problem, rival: [Placement], cost: Cost) -> Bool {
  problem.is_met_by(rival) and costs_less(problem, rival, cost)
}

spec fn leads_to(problem: Problem, lead: Lead, rival: [Placement]) -> Bool {
  lead.case.holds(problem, rival) and not costs_less(problem, rival, lead.floor)
}

// The best so far is a real fit, with its real changes.
spec fn RefitSearch.is_sound(self) -> Bool {
  @best is not some(best)
    or (is_fit(@target, @requests, best.wiring)
      and is_difference(best.changes, @earlier, @requests, best.wiring.wires)
      and @cost.moves == best.changes.moved.size
      and @cost.supplies == best.changes.supplies.size)
}

// It's the same search, and has lost nothing that it had found.
spec fn RefitSearch.improves_on(self, before: RefitSearch) -> Bool {
  identical(@target, before.target)
    and @requests == before.requests
    and identical(@earlier, before.earlier)
    and @problem == before.problem
    and not before.cost.is_below(@cost)
    and (before.best is none or @best is not none)
}
