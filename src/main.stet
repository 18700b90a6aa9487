// pinfit CHIP BOARD [--budget STEPS] [--trace]
import cli
import io
import system
import ./board
import ./budget { Budget }
import ./chip { Chip }
import ./fit
import ./replay
import ./report
import ./sequence
import ./source { Mistake }

type Steps = Int where it >= 0, "can't be negative"

// Fits a board's peripherals onto a chip's shared pins, and prints the register writes to use them.
data Options {
  chip: cli.File,               // the chip's banks and routes
  board: cli.File,              // the board's requests
  budget: Steps = 100_000_000,  // give up the search after this many steps
  trace: Bool,                  // show what each write does to the simulated pins
}

Options is cli.Cli { chip as "CHIP", board as "BOARD", budget as "--budget STEPS" }

table Ending    | exit_code: u8 {
  fits          | 0
  conflict      | 1
  bad_input     | 2
  out_of_budget | 3
  output_lost   | 4
}

data BadInput { message: Text }

fn read_file<T: Owned>(file: cli.File, parse: fn(Str) -> T fails Mistake) -> T {
  text = io.read_text(file.path()) catch e { fail BadInput { message: "{e.unquoted()}" } }
  parse(text) catch e {
    fail BadInput { message: "{file.text()}:{e.line}: {e.message}" }
  }
}

fn answer(options: Options) -> (Ending, Text) {
  target = read_file(options.chip, text => Chip.parse(text))
  requests = read_file(options.board, text => board.parse(text, target))
  match fit.decide(target, requests, Budget.new(options.budget)) {
    :fits(wiring) => {
      replayed = replay.run(
        target,
        wiring,
        sequence.plan(target.banks.size, wiring),
      ) catch problem {
        panic("the planned writes failed their replay: {problem}")
      }

      (:fits, report.plan(target, requests, wiring, replayed, options.trace))
    }
    :conflict(found) => (:conflict, report.conflict(target, requests, found))
    :out_of_budget => (:out_of_budget, report.out_of_budget(options.budget))
  }
}

fn main() -> u8 {
  options = cli.read<Options>("pinfit") catch e { return cli.report(e) }
  (ending, text) = answer(options) catch e {
    return io.report(Ending.bad_input.exit_code, "pinfit: {system.unquoted_line(e.message)}")
  }

  io.write_stdout(text) catch e {
    return io.report(Ending.output_lost.exit_code, "pinfit: the output is incomplete: {e}")
  }

  ending.exit_code
}
