// pinfit CHIP BOARD [--keep OLD] [--budget STEPS] [--power-down] [--trace]
import cli
import io
import system
import ./answers { Answer, Revision }
import ./board { Request }
import ./budget { Budget }
import ./chip { Chip }
import ./fit
import ./pinout { Pinout }
import ./refit
import ./replay
import ./report
import ./sequence
import ./source { Mistake }
import ./wiring { Wiring }

type Steps = Int where it >= 0, "can't be negative"

// Fits a board's peripherals onto a chip's shared pins, and prints the register writes to use them.
data Options {
  chip: cli.File,               // the chip's banks and routes
  board: cli.File,              // the board's requests
  keep: cli.File?,              // an earlier fit's output, to change as little as possible
  budget: Steps = 100_000_000,  // give up the search after this many steps
  power_down: Bool,             // switch off the supplies of idle banks during sleep
  trace: Bool,                  // show what each write does to the simulated pins
}

Options is cli.Cli {
  chip as "CHIP", board as "BOARD", keep as "--keep OLD", budget as "--budget STEPS"
}

table Ending    | exit_code: u8 {
  fits          | 0
  conflict      | 1
  bad_input     | 2
  out_of_budget | 3
  output_lost   | 4
}

data BadInput { message: Text }

fn read_file<T: Owned>(file: cli.File, parse: fn(Str) -> T fails Mistake) -> T {
  text = io.read_text(file.path()) catch e { fail BadInput { message: "{e.unquoted()}" } }
  parse(text) catch e {
    fail BadInput { message: "{file.text()}:{e.line}: {e.message}" }
  }
}

fn decide(target: Chip, requests: [Request], earlier: Pinout?, steps: Int) -> Answer {
  // The fit search is given the same board and budget, whether or not there's a fit to keep.
  claim fit.decide.calls.size <= 1
  claim before fit.decide(decided, asked, given) {
    identical(decided, target) and asked == requests and given.steps_left == steps
  }

  // The answer is passed on as it is, so all that fit.decide or refit.decide claims is true of it.
  claim if earlier is some(pinout) {
    any refit.decide(decided, asked, kept, given) returned revised {
      identical(decided, target)
        and asked == requests
        and identical(kept, pinout)
        and given == steps
        and revised == result
    }
  } else {
    result.revision is none and any fit.decide(_, _, _) returned found { found == result.verdict }
  }

  match earlier {
    some(pinout) => refit.decide(target, requests, pinout, steps)
    none => Answer { verdict: fit.decide(target, requests, Budget.new(steps)) }
  }
}

// This is the exit code that the README gives for the verdict, and this is its report.
spec fn tells_verdict(exit_code: u8, text: [u8]) -> Bool {
  any decide(target, requests, _, _) returned decided {
    match decided.verdict {
      :fits(wiring) =>
        exit_code == 0 and tells_plan(target, requests, wiring, decided.revision, text)
      :conflict(found) => exit_code == 1 and text == report.conflict(target, requests, found)
      :out_of_budget => exit_code == 3
        and any report.out_of_budget(_) returned told { text == told }
    }
  }
}

// The report lists the very writes that were planned for this wiring, and then any changes.
spec fn tells_plan(
  target: Chip,
  requests: [Request],
  wiring: Wiring,
  revision: Revision?,
  text: [u8],
) -> Bool {
  any report.plan(_, _, _, replayed, has_trace) returned _ {
    (any sequence.plan(_, _, powers_down) returned _ {
      replayed.follows(sequence.plan(target.banks.size, wiring, powers_down))
    })
      and text
        == report.plan(target, requests, wiring, replayed, has_trace)
          + report.revision(target, revision)
  }
}

fn answer(options: Options) -> (Ending, Text) {
  claim if succeeds { tells_verdict(result.0.exit_code, result.1) }
  claim decide.calls.size == if succeeds { 1 } else { 0 }

  // The verdict is about the chip and the whole board, as they were read.
  claim before decide(decided, asked, _, _) {
    (any Chip.parse(_) returned parsed { identical(parsed, decided) })
      and any board.parse(_, _) returned parsed { parsed == asked }
  }

  // So is the earlier fit, if one was given.
  claim before decide(_, _, kept, _) {
    if kept is some(pinout) {
      any Pinout.parse(_, _) returned parsed { identical(parsed, pinout) }
    } else {
      options.keep is none
    }
  }

  // The search gets the whole budget that was given, and the report follows the options.
  claim before decide(_, _, _, given) { given == options.budget }
  claim before report.out_of_budget(steps) { steps == options.budget }
  claim before sequence.plan(_, _, powers_down) { powers_down == options.power_down }
  claim before report.plan(_, _, _, _, has_trace) { has_trace == options.trace }

  target = read_file(options.chip, text => Chip.parse(text))
  requests = read_file(options.board, text => board.parse(text, target))
  earlier = options.keep.map(file => read_file(file, text => Pinout.parse(text, target)))
  decided = decide(target, requests, earlier, options.budget)
  match decided.verdict {
    :fits(wiring) => {
      sequences = sequence.plan(target.banks.size, wiring, options.power_down)
      replayed = replay.run(target, wiring, sequences, options.power_down) catch problem {
        panic("the planned writes failed their replay: {problem}")
      }

      plan = report.plan(target, requests, wiring, replayed, options.trace)
      (:fits, plan + report.revision(target, decided.revision))
    }
    :conflict(found) => (:conflict, report.conflict(target, requests, found))
    :out_of_budget => (:out_of_budget, report.out_of_budget(options.budget))
  }
}

// Returns the exit code, which is the given one unless the text couldn't be written.
fn print_and_end(text: Str, exit_code: u8) -> u8 {
  io.write_stdout(text) catch e {
    return io.report(Ending.output_lost.exit_code, "pinfit: the output is incomplete: {e}")
  }

  exit_code
}

fn main() -> u8 {
  // Whatever is printed, it's by a write whose failure is noticed, and that gives exit code 4.
  claim Console.print never called and Console.line never called and Exit.quit never called
  claim (result == 4) == io.write_stdout failed _

  // There's at most one verdict. It's all that is printed, and it sets the exit code.
  claim decide.calls.size <= 1
  claim not decide called
    or (result == 4 and io.write_stdout failed _)
    or (io.printed() is some(text) and tells_verdict(result, text))

  // Without a verdict, help was asked for, or the command line or a file was refused.
  claim answer never failed _ or result == 2
  claim decide called
    or cli.report called
    or cli.read failed cli.Error { reason: :help, .. }
    or (answer failed _ and result == 2 and io.write_stdout never called)

  options = cli.read<Options>("pinfit", prints_help: false) catch e {
    if e.reason is not :help { return cli.report(e) }
    return print_and_end(e.help.map(line => "{line.unquoted()}\n").join(""), 0)
  }

  (ending, text) = answer(options) catch e {
    return io.report(Ending.bad_input.exit_code, "pinfit: {system.unquoted_line(e.message)}")
  }

  print_and_end(text, ending.exit_code)
}
