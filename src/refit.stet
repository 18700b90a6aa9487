// Answers a run with --keep: the earlier pins if they still do, and otherwise the fit that changes
// least, as far as the budget goes.
part proofs/refit

import ./answers { Answer, Revision }
import ./board { Request }
import ./budget { Budget, OutOfBudget }
import ./changes { Changes, is_difference }
import ./chip { Chip }
import ./fit
import ./layout { Placement, is_solution }
import ./pinout { Label, Pinout }
import ./refit_search { Candidate, RefitSearch }
import ./unchanged { is_as_it_was }
import ./wiring { is_fit, wires_the_board }

// No fit moves fewer signals than are listed, and none that moves as many changes fewer supplies.
pub spec fn no_fit_changes_less(
  target: Chip,
  requests: [Request],
  earlier: Pinout,
  listed: Changes,
) -> Bool {
  every other: List<Placement> {
    moves = changes.moves_by(other, earlier, requests)
    supplies = changes.supplies_changed_by(other, earlier, target.banks.size)
    not is_solution(target, requests, other)
      or moves > listed.moved.size
      or (moves == listed.moved.size and supplies >= listed.supplies.size)
  }
}

// The fit search comes first, and has the whole budget, so that keeping pins never loses a fit or
// alters a conflict. The refit search has as much again, since it may succeed where that gave up.
pub fn decide(target: Chip, requests: [Request], earlier: Pinout, steps: Int) -> Answer {
  // The fit search is given the same board and budget as without --keep.
  claim fit.decide.calls.size <= 1
  claim before fit.decide(decided, asked, given) {
    identical(decided, target) and asked == requests and given.steps_left == steps
  }

  // Without a revision, the verdict is that search's. A fit that it found is never lost.
  claim if result.revision is none {
    any fit.decide(_, _, _) returned searched { searched == result.verdict }
  }

  claim (result.revision is not none) == (result.verdict is :fits(_))
  claim every fit.decide(_, _, _) returned searched {
    searched is not :fits(_) or result.verdict is :fits(_)
  }

  // Keeping pins bends no rule.
  claim if result.verdict is :fits(found) { is_fit(target, requests, found) }

  claim if result.verdict is :fits(found) and result.revision is some(revision) {
    is_difference(revision.changes, earlier, requests, found.wires)
      and if revision.is_least {
        no_fit_changes_less(target, requests, earlier, revision.changes)
      } else {
        Budget.spend failed _
      }
  }

  // If the earlier pins and voltages meet the whole board, then at any budget they're the answer.
  claim if any placements: List<Placement> {
    is_solution(target, requests, placements) and is_as_it_was(requests, earlier, placements)
  } {
    result.revision is some(revision)
      and revision.is_least
      and revision.changes.moved.is_empty()
      and revision.changes.added.is_empty()
      and revision.changes.supplies.is_empty()
  }

  if unchanged.as_it_was(target, requests, earlier) is some(wiring) {
    found = Candidate.new(earlier, requests, wiring)
    proof nothing_changes(target, requests, earlier, found)
    return answer_with(found, is_least: true)
  }

  verdict = fit.decide(target, requests, Budget.new(steps))
  if verdict is :conflict(_) { return Answer { verdict } }

  first = if verdict is :fits(wiring) {
    some(Candidate.new(earlier, requests, wiring))
  } else {
    none
  }

  var search = RefitSearch.new(target, requests, earlier, first)
  var budget = Budget.new(steps)
  var is_least = true
  search.run(edit budget) catch OutOfBudget {} { is_least = false }
  best = search.best else return Answer { verdict }
  answer_with(best, is_least)
}

fn answer_with(found: Candidate, is_least: Bool) -> Answer {
  Answer { verdict: :fits(found.wiring), revision: Revision { changes: found.changes, is_least } }
}
