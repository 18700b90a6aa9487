import ./worlds { World }

fn cost_of(revision: Revision) -> (Int, Int) {
  (revision.changes.moved.size, revision.changes.supplies.size)
}

test "it changes as little as the plain solver does" {
  set_time_limit(120s)
  var many_moves = 0, many_supplies = 0, conflicts = 0
  for seed in 0..3000 {
    world = World.spread(u64(seed))
    target = Chip.parse(world.chip_text() else continue)
    rows = world.old_rows(u64(seed))
    earlier = Pinout.parse(world.old_text(rows), target)
    answer = decide(target, board.parse(world.board_text(), target), earlier, Budget.new(1_000_000))
    expect answer.revision.map(cost_of) == world.least_change(rows)
    if answer.revision is some(revision) {
      expect answer.verdict is :fits(_) and revision.is_least
      if cost_of(revision).0 >= 3 { many_moves += 1 }
      if cost_of(revision).1 >= 2 { many_supplies += 1 }
    } else {
      expect answer.verdict is :conflict(_)
      conflicts += 1
    }
  }

  expect many_moves > 200 and many_supplies > 200 and conflicts > 200
}
