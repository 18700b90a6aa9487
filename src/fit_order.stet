// The order in which the fit search tries things. It's all safe to adjust, since no claim rests on
// it: an Order can't change the search's state, or leave out an option. It does decide which fit or
// conflict is found first, and which boards the budget settles, as test/settle.py checks.
//
// Requests are in one cluster if they can use the same bank, or are linked by others that can.
// Clusters can't get in each other's way. They take turns, so that a hard one can't hide another's
// conflict.
part of fit_search

import graph { UnionFind }
import ./turns { Turns }

type Order {
  request_clusters: List<Size>,
  bank_clusters: List<Size?>,  // none if no request can use the bank
  request_dead_ends: List<Size>,
  bank_dead_ends: List<Size>,
  turns: Turns,
}

fn Order.new(request_count: Size, banks: [BankState]) -> Order {
  (request_clusters, cluster_count) = clusters_of(request_count, banks)
  Order {
    bank_clusters: banks.map(bank => bank.users.first().map(user => request_clusters[user])),
    request_clusters,
    request_dead_ends: List.filled(request_count, Size(0)),
    bank_dead_ends: List.filled(banks.size, Size(0)),
    turns: Turns.new(cluster_count),
  }
}

// Returns each request's cluster, numbered from 0, and how many there are.
fn clusters_of(request_count: Size, banks: [BankState]) -> (List<Size>, Size) {
  var linked = UnionFind.new()
  for bank in banks {
    for user in bank.users { _ = linked.union(bank.users[0], user) }
  }

  // A request's label is the first request in its cluster.
  var clusters = List<Size>(), count: Size = 0
  for request, first in linked.labels(request_count) {
    if first == request {
      clusters.push(count)
      count += 1
    } else {
      clusters.push(clusters[first])
    }
  }

  (clusters, count)
}

fn Order.cluster_of(self, choice: Choice) -> Size {
  match choice {
    :route(request) | :voltage(request) => @request_clusters[request]
    :supply(bank) => @bank_clusters[bank] else panic("a supply is only chosen for a bank in use")
  }
}

// The choice's cluster pays for the steps that are spent from now until the next call.
fn Order.work_on(edit self, choice: Choice, budget: Budget) {
  @turns.work_on(@cluster_of(choice), budget)
}

fn Order.note_dead_end(edit self, blame: Blame) {
  for request in blame.requests.iter() { @request_dead_ends[request] += 1 }
  for bank in blame.banks.iter() { @bank_dead_ends[bank] += 1 }
}

fn Order.prefers(self, choice: Choice, other: Choice) -> Bool { @urgency(choice) > @urgency(other) }

// The cluster that has used the fewest turns goes first. Then comes the choice that has been in the
// most dead ends, so that the hard part of a board is tried first.
fn Order.urgency(self, choice: Choice) -> (Int, Size) {
  dead_ends = match choice {
    :route(request) | :voltage(request) => @request_dead_ends[request]
    :supply(bank) => @bank_dead_ends[bank]
  }

  (-@turns.used_by(@cluster_of(choice)), dead_ends)
}

// Scores each of a bank's voltages, and the highest is tried first. The matching can't see that a
// bank is wasted until nearly every other has its supply too. So a voltage's score is how many of
// the bank's pins it would fill.
fn Order.supply_scores(
  self,
  bank: Size,
  requests: [RequestState],
  banks: [BankState],
) -> List<Int> {
  shortfalls = @shortfalls(@cluster_of(:supply(bank)), requests, banks)
  state = banks[bank]
  state.voltages.map(supply => (shortfalls.get(supply) else 0).clamp(0, state.size))
}

// For each voltage, the cluster's signals that want it, less the pins that already have it. A
// request that still has a choice counts toward its lowest, so that those with the same choices
// agree.
fn Order.shortfalls(
  self,
  cluster: Size,
  requests: [RequestState],
  banks: [BankState],
) -> Map<Millivolts, Int> {
  var shortfalls = Map<Millivolts, Int>()
  for request, state in requests {
    if @request_clusters[request] != cluster { continue }
    lowest = state.demand.ways.min_by(way => way.millivolts) else continue
    wanted = state.millivolts else lowest.millivolts
    shortfalls.get_or_insert(wanted, 0) += state.demand.signal_count
  }

  for bank, own_cluster in @bank_clusters {
    if own_cluster != cluster { continue }
    state = banks[bank]
    supply = if state.voltages is [only] { only } else { state.supply else continue }
    shortfalls.get_or_insert(supply, 0) -= state.size
  }

  shortfalls
}
