// Decides whether a board fits a chip, and if it doesn't, narrows down why.
part proofs/fit

import ./board { Request }
import ./budget { Budget, OutOfBudget }
import ./chip { Bank, Chip }
import ./layout { Layout, Placement, can_fit }
import ./fit_search { Demand, can_meet, is_ascending, is_well_formed, meets }
import ./wiring { Wiring, wires_the_board }

// The requests at these positions can't all be met. If the conflict is minimal, any one of them can
// be dropped and the others fit. Otherwise the budget ran out before that was known.
pub data Conflict { requests: List<Size>, is_minimal: Bool }

pub type Verdict = fits(Wiring) | conflict(Conflict) | out_of_budget

pub fn decide(target: Chip, requests: [Request], take budget: Budget) -> Verdict {
  // A conflict is only reported if a search ended in it.
  claim if result is :conflict(found) { was_found(found.requests) }

  // The verdict says that the budget ran out if it did, and only then.
  claim (Budget.spend failed _)
    == (result is :out_of_budget or (result is :conflict(found) and not found.is_minimal))

  // The requests in a conflict can't all be met, on any pins and at any voltages.
  claim if result is :conflict(found) { not can_fit(target, requests, found.requests) }

  // If it's called minimal, then without any one of its requests, the others fit.
  claim if result is :conflict(found) and found.is_minimal {
    every dropped in found.requests {
      can_fit(target, requests, found.requests.filter(other => other != dropped))
    }
  }

  // A board that fits has every signal wired as it asked.
  claim if result is :fits(found) {
    any placements: List<Placement> { wires_the_board(target, requests, placements, found.wires) }
  }

  // The search's answer always passes its check, so the panic below is never reached.
  claim Wiring.check never failed

  demands = requests.map(request => Demand.new(target, request))

  everything = List.filled_by(demands.size, position => Size(position))
  outcome = fit_search.solve(target.banks, demands, everything, edit budget) catch OutOfBudget {} {
    return :out_of_budget
  }

  match outcome {
    :placed(placements) => :fits(Wiring.check(target, requests, placements) catch flaw {
      panic("the search's answer has a flaw: {flaw}")
    })
    :conflict(culprits) => :conflict(narrow(target.banks, demands, culprits, edit budget))
  }
}

// Drops each culprit in turn, and leaves it out if the rest still conflict.
fn narrow(
  banks: [Bank],
  demands: [Demand],
  take culprits: List<Size>,
  edit budget: Budget,
) -> Conflict {
  proved require is_ascending(culprits) and not can_meet(demands, culprits)
  proved require every demand in demands { is_well_formed(banks, demand) }
  claim not can_meet(demands, result.requests)
  claim if result.is_minimal {
    every dropped in result.requests { is_needed(demands, result.requests, dropped) }
  }

  claim result.requests == old culprits or was_found(result.requests)
  claim result.is_minimal == Budget.spend never failed _

  // The culprits before this position are needed. So any smaller conflict begins with them too.
  var needed = 0
  while needed < culprits.size {
    invariant is_ascending(culprits) and not can_meet(demands, culprits)

    // Without any one of those, the rest can be met.
    invariant every kept in culprits[..needed] { is_needed(demands, culprits, kept) }

    var others = copy culprits
    _ = others.remove(needed)
    outcome = fit_search.solve(banks, demands, others, edit budget) catch OutOfBudget {} {
      return Conflict { requests: culprits, is_minimal: false }
    }

    match outcome {
      :placed(_) => {
        proof rest_can_be_met(demands, culprits, others, culprits[needed])
        needed += 1
      }
      :conflict(fewer) => {
        proof needed_ones_stay(demands, culprits, fewer, needed)
        culprits = fewer
      }
    }
  }

  Conflict { requests: culprits, is_minimal: true }
}

spec fn was_found(culprits: [Size]) -> Bool {
  any fit_search.solve(_, _, _, _) returned :conflict(found) { found == culprits }
}
