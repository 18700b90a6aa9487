// Shares the fit search's budget among clusters of requests, so that a hard one can't starve the
// others.
import ./budget { Budget }

// Most clusters are settled within their first turn. Backtracking in one may undo another's
// choices, so each later turn is as long as all those before it, and little of the work is lost.
const first_turn_steps = 100_000

// The cluster that's being worked on, and what was left of the budget when that was noted.
data Work { cluster: Size, steps_left: Int }

pub type Turns { steps_spent: List<Int>, work: Work? = none }

pub fn Turns.new(cluster_count: Size) -> Turns {
  Turns { steps_spent: List.filled(cluster_count, 0) }
}

// The cluster pays for the steps that are spent from now until the next call.
pub fn Turns.work_on(edit self, cluster: Size, budget: Budget) {
  if @work is some(work) {
    @steps_spent[work.cluster] += work.steps_left - budget.steps_left
  }

  @work = Work { cluster, steps_left: budget.steps_left }
}

pub fn Turns.used_by(self, cluster: Size) -> Int {
  (@steps_spent[cluster] / first_turn_steps).bit_width()
}

test "a cluster's turns end when it has spent 100,000 steps, 200,000, 400,000 and so on" {
  var turns = Turns.new(2), budget = Budget.new(1_000_000), used = List<Int>()
  turns.work_on(1, budget)
  for _ in 0..9 {
    budget.spend(signals: 50_000, masks: 0)
    turns.work_on(1, budget)
    used.push(turns.used_by(1))
  }

  expect used == [0, 1, 1, 2, 2, 2, 2, 3, 3] and turns.used_by(0) == 0
}
