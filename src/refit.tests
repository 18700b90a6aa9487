import ./chip
import ./worlds { World }

fn cost_of(revision: Revision) -> (Int, Int) {
  (revision.changes.moved.size, revision.changes.supplies.size)
}

test "it changes as little as the plain solver does" {
  set_time_limit(120s)
  var many_moves = 0, many_supplies = 0, conflicts = 0
  for seed in 0..3000 {
    world = World.spread(u64(seed))
    target = Chip.parse(world.chip_text() else continue)
    rows = world.old_rows(u64(seed))
    earlier = Pinout.parse(world.old_text(rows), target)
    answer = decide(target, board.parse(world.board_text(), target), earlier, 1_000_000)
    expect answer.revision.map(cost_of) == world.least_change(rows)
    if answer.revision is some(revision) {
      expect answer.verdict is :fits(_) and revision.is_least
      if cost_of(revision).0 >= 3 { many_moves += 1 }
      if cost_of(revision).1 >= 2 { many_supplies += 1 }
    } else {
      expect answer.verdict is :conflict(_)
      conflicts += 1
    }
  }

  expect many_moves > 200 and many_supplies > 200 and conflicts > 200
}

test "wherever the budget runs out, no fit is lost and nothing false is said" {
  set_time_limit(120s)
  var unsure = 0, gave_up = 0
  for seed in 0..100 {
    world = World.new(u64(seed))
    target = Chip.parse(world.chip_text() else continue)
    requests = board.parse(world.board_text(), target)
    rows = world.old_rows(u64(seed))
    earlier = Pinout.parse(world.old_text(rows), target)
    least = world.least_change(rows)
    for steps in 0..1000 by 7 {
      without = fit.decide(target, requests, Budget.new(steps))
      answer = decide(target, requests, earlier, steps)
      match answer.revision {
        none => {
          expect without is not :fits(_) and answer.verdict == without
          if without is :out_of_budget { gave_up += 1 }
        }
        some(revision) => {
          expect answer.verdict is :fits(_) and least is some(cost) and cost <= cost_of(revision)
          if revision.is_least { expect cost_of(revision) == least } else { unsure += 1 }
        }
      }
    }
  }

  expect unsure > 100 and gave_up > 100
}

// The board only fits if the one small bank is at 3.3V, and the fit search tries that last.
test "a small revision is settled even if the fit search gives up" {
  var chip_text = "", board_text = "", old_text = "PIN VOLTS SIGNAL\n"
  for n in 0..24 {
    chip_text.add("bank {chip.nth_bank_name("P", n)} {if n == 0 { 3 } else { 4 }} 1.8V 3.3V\n")
  }

  for number in 0..4 {
    for n in 0..24 {
      if n == 0 and number == 3 { continue }
      volts = if n % 2 == 0 { "3.3V" } else { "1.8V" }
      board_text.add("request r{n}_{number} gpio {volts}\nsignal s run=low\n")
      if n + number > 0 {
        old_text.add("{chip.nth_bank_name("P", n)}{number} {volts} r{n}_{number}.s\n")
      }
    }
  }

  target = Chip.parse(chip_text)
  requests = board.parse(board_text, target)
  expect fit.decide(target, requests, Budget.new(100_000)) is :out_of_budget
  answer = decide(target, requests, Pinout.parse(old_text, target), 100_000)
  expect answer.revision is some(revision) and revision.is_least and cost_of(revision) == (0, 0)
}
