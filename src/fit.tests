import ./worlds { World }

fn decide_text(chip_text: Str, board_text: Str, steps: Int = 1_000_000) -> Verdict {
  target = Chip.parse(chip_text)
  decide(target, board.parse(board_text, target), Budget.new(steps))
}

test "an empty board fits, even with no budget" {
  expect decide_text("", "", 0) is :fits(found) and found.wires.is_empty()
}

test "a request can conflict all by itself" {
  verdict = decide_text(
    "bank PA 4 3.3V",
    "request a gpio 3.3V\nsignal x run=low\nrequest b gpio 5V\nsignal x run=low",
  )

  expect verdict is :conflict(found) and found == Conflict { requests: [1], is_minimal: true }
}

test "a conflict is real, and needs each of its requests" {
  var large_conflicts = 0
  for seed in 2000..4000 {
    world = World.new(u64(seed))
    chip_text = world.chip_text() else continue
    :conflict(found) = decide_text(chip_text, world.board_text()) else continue
    expect found.is_minimal and not world.can_fit(found.requests)
    for dropped in found.requests {
      expect world.can_fit(found.requests.filter(r => r != dropped))
    }

    if found.requests.size >= 3 { large_conflicts += 1 }
  }

  expect large_conflicts > 50
}

test "wherever the budget runs out, nothing false is said" {
  var gave_up = 0, cut_short = 0
  for seed in 0..150 {
    world = World.new(u64(seed))
    chip_text = world.chip_text() else continue
    target = Chip.parse(chip_text)
    requests = board.parse(world.board_text(), target)
    var steps = 0
    loop {
      match decide(target, requests, Budget.new(steps)) {
        :out_of_budget => gave_up += 1
        :fits(_) => break
        :conflict(found) => {
          expect not world.can_fit(found.requests)
          if not found.is_minimal {
            cut_short += 1
          } else {
            expect found.requests.all(
              dropped => world.can_fit(found.requests.filter(r => r != dropped))
            )
            break
          }
        }
      }

      steps += 1
    }
  }

  expect gave_up > 1000 and cut_short > 100
}
