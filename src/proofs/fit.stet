// Why narrowing a conflict never has to look at a request twice.
part of fit

spec fn is_needed(demands: [Demand], culprits: [Size], dropped: Size) -> Bool {
  can_meet(demands, culprits.filter(other => other != dropped))
}

proof fn fewer_can_be_met(demands: [Demand], more: [Size], fewer: [Size]) {
  require can_meet(demands, more), every position in fewer { more.has(position) }
  claim can_meet(demands, fewer)
}

proof fn rest_can_be_met(demands: [Demand], culprits: [Size], others: [Size], dropped: Size) {
  require can_meet(demands, others),
    every other in culprits { other == dropped or others.has(other) }
  claim is_needed(demands, culprits, dropped)
}

// A request that one conflict needs is in any conflict within it, and is needed there too.
proof fn needed_one_stays(demands: [Demand], culprits: [Size], fewer: [Size], kept: Size) {
  require is_needed(demands, culprits, kept), not can_meet(demands, fewer)
  require every culprit in fewer { culprits.has(culprit) }
  claim fewer.has(kept) and is_needed(demands, fewer, kept)

  spec rest = culprits.filter(other => other != kept)
  if not fewer.has(kept) { fewer_can_be_met(demands, rest, fewer) }
}

proof fn begins_alike(more: [Size], fewer: [Size], count: Int) {
  require is_ascending(more), is_ascending(fewer), every each in fewer { more.has(each) }
  require 0 <= count <= more.size, every at in 0..count { fewer.has(more[at]) }
  claim count <= fewer.size and every at in 0..count { fewer[at] == more[at] }
  decreases count

  if count > 0 { begins_alike(more, fewer, count - 1) }
}

proof fn needed_ones_stay(demands: [Demand], culprits: [Size], fewer: [Size], needed: Int) {
  require is_ascending(culprits), is_ascending(fewer), not can_meet(demands, fewer)
  require every culprit in fewer { culprits.has(culprit) }
  require 0 <= needed <= culprits.size
  require every kept in culprits[..needed] { is_needed(demands, culprits, kept) }
  claim needed <= fewer.size and every kept in fewer[..needed] { is_needed(demands, fewer, kept) }

  prove every at in 0..needed {
    fewer.has(culprits[at]) and is_needed(demands, fewer, culprits[at])
  } by {
    needed_one_stays(demands, culprits, fewer, culprits[at])
  }

  begins_alike(culprits, fewer, needed)
}
