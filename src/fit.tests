import random
import ./chip
import ./worlds { World }

fn decide_text(chip_text: Str, board_text: Str, steps: Int = 1_000_000) -> Verdict {
  target = Chip.parse(chip_text)
  decide(target, board.parse(board_text, target), Budget.new(steps))
}

test "an empty board fits, even with no budget" {
  expect decide_text("", "", 0) is :fits(found) and found.wires.is_empty()
}

test "a request can conflict all by itself" {
  verdict = decide_text(
    "bank PA 4 3.3V",
    "request a gpio 3.3V\nsignal x run=low\nrequest b gpio 5V\nsignal x run=low",
  )

  expect verdict is :conflict(found) and found == Conflict { requests: [1], is_minimal: true }
}

test "a conflict is real, and needs each of its requests" {
  var large_conflicts = 0
  for seed in 2000..4000 {
    world = World.new(u64(seed))
    chip_text = world.chip_text() else continue
    :conflict(found) = decide_text(chip_text, world.board_text()) else continue
    expect found.is_minimal and not world.can_fit(found.requests)
    for dropped in found.requests {
      expect world.can_fit(found.requests.filter(r => r != dropped))
    }

    if found.requests.size >= 3 { large_conflicts += 1 }
  }

  expect large_conflicts > 50
}

test "wherever the budget runs out, nothing false is said" {
  var gave_up = 0, cut_short = 0
  for seed in 0..150 {
    world = World.new(u64(seed))
    chip_text = world.chip_text() else continue
    target = Chip.parse(chip_text)
    requests = board.parse(world.board_text(), target)
    var steps = 0
    loop {
      match decide(target, requests, Budget.new(steps)) {
        :out_of_budget => gave_up += 1
        :fits(_) => break
        :conflict(found) => {
          expect not world.can_fit(found.requests)
          if not found.is_minimal {
            cut_short += 1
          } else {
            expect found.requests.all(
              dropped => world.can_fit(found.requests.filter(r => r != dropped))
            )
            break
          }
        }
      }

      steps += 1
    }
  }

  expect gave_up > 1000 and cut_short > 100
}

// Two requests that need 8 and 7 of these 14 banks, which takes a long search to find out. No world
// has their voltages, so they share no bank with one.
fn hard_part() -> (Text, List<Text>) {
  banks = List.filled_by(14, n => "bank {chip.nth_bank_name("H", n)} 8 5V 12V\n").join("")
  requests = [(5, 57), (12, 55)].map(((volts, count)) => {
    "request at{volts} gpio {volts}V\n"
      + List.filled_by(count, n => "signal s{n} run=low\n").join("")
  })

  (banks, requests)
}

test "a conflict is named wherever it stands among hard requests that share no bank with it" {
  set_time_limit(120s)
  (hard_banks, hard_requests) = hard_part()
  expect decide_text(hard_banks, hard_requests.join("")) is :out_of_budget

  // This many of the hard requests come before the world's.
  ahead = each(0..=2)
  var conflicts = 0
  for seed in 0..100 {
    world = World.new(u64(seed))
    chip_text = world.chip_text() else continue
    if world.can_fit(List.filled_by(world.requests.size, r => Size(r))) { continue }
    board_text =
      hard_requests[..ahead].join("") + world.board_text() + hard_requests[ahead..].join("")
    verdict = decide_text(hard_banks + chip_text, board_text)
    expect verdict is :conflict(found)
      and found.is_minimal
      and not world.can_fit(found.requests.map(position => Size(position - ahead)))
    conflicts += 1
  }

  expect conflicts > 30
}

const one_each = ["1.8V", "3.3V", "2.5V", "1.2V"]
const two_each = ["1.8V 1.9V", "3.3V 3V", "2.5V 2.8V", "1.2V 1.1V"]

// Each request is a position in `kinds`, which has the voltages that it takes, and a number of
// signals. Every bank takes them all.
fn decide_gpio(bank_count: Int, bank_size: Int, kinds: [Str], requests: [(Int, Int)]) -> Verdict {
  var chip_text = "", board_text = ""
  for n in 0..bank_count {
    chip_text.add("bank {chip.nth_bank_name("P", n)} {bank_size} {kinds.join(" ")}\n")
  }

  for position, (kind, count) in requests {
    board_text.add("request g{position} gpio {kinds[kind]}\n")
    for n in 0..count { board_text.add("signal s{n} run=low\n") }
  }

  decide_text(chip_text, board_text)
}

test "four plain gpio requests are fitted in any order" {
  (bank_count, bank_size, counts) = each((20, 8, [4, 67, 30, 34]), (14, 16, [10, 59, 60, 68]))
  var requests = [0, 1, 2].map(voltage => (voltage, counts[voltage]))
  requests.swap(0, each(0..2))
  requests.swap(2, each(0..3))
  requests.insert(each(0..4), (3, counts[3]))
  expect decide_gpio(bank_count, bank_size, one_each, requests) is :fits(_)
}

// Each board needs every bank, and some have several requests at a voltage.
test "plain gpio is fitted whenever there are enough equal banks" {
  set_time_limit(120s)
  kinds = each(one_each, two_each)
  for seed in 0..200 {
    var rng = random.new(u64(seed)), requests = List<(Int, Int)>(), bank_count = 0
    bank_size = rng.between(2, 32)
    for voltage in 0..rng.between(2, 4) {
      needed = rng.between(1, 10)
      bank_count += needed
      var left = needed * bank_size - rng.below(bank_size)
      while left > 0 {
        count = if rng.chance(0.5) { left } else { rng.between(1, left) }
        requests.push((voltage, count))
        left -= count
      }
    }

    rng.shuffle(edit requests)
    expect decide_gpio(bank_count, bank_size, kinds, requests) is :fits(_)
  }
}
