// The search for the fit that changes least splits all the fits into cases, by the way that a
// request takes and by what happens to a bank's supply.
import ./board { Request }
import ./chip { Bank, Chip }
import ./pinout { Label, Pinout }
import ./pins { BankPins, Pin }
import ./voltage { Millivolts }
import ./ways { Way }

// What one request needs, and where each of its signals was. An added signal has no old pin.
pub data Wish { ways: List<Way>, old_pins: List<Pin?> }

// A board, and what it would like to keep. A bank that wasn't used has no old supply.
pub data Problem { banks: List<Bank>, old_supplies: List<Millivolts?>, wishes: List<Wish> }

pub fn Problem.new(target: Chip, requests: [Request], earlier: Pinout) -> Problem {
  Problem {
    banks: target.banks,
    old_supplies: List.filled_by(target.banks.size, bank => earlier.supply_of(bank)),
    wishes: requests.map(request => Wish {
      ways: ways.of(target, request),
      old_pins: request.signals.map(signal => earlier.pin_of(request, signal)),
    }),
  }
}

// A bank that's `unchanged` has its old supply or isn't used. One that's `changed` is used.
pub type Supply = undecided | unchanged | changed(Millivolts)

// The fits that agree with these choices. There's a way for each request, unless that's undecided,
// and a supply for each bank.
pub data Case { ways: List<Size?>, supplies: List<Supply> }

pub type Choice = way(request: Size) | supply(bank: Size)

pub fn Case.everything(problem: Problem) -> Case {
  Case {
    ways: List<Size?>.filled(problem.wishes.size, none),
    supplies: List.filled(problem.banks.size, Supply.undecided),
  }
}

// Returns a case for each option of a choice that's still undecided.
pub fn Case.split(self, problem: Problem, choice: Choice) -> List<Case> {
  match choice {
    :way(request) =>
      List.filled_by(problem.wishes[request].ways.size, way => @with_way(request, way))
    :supply(bank) => {
      others = problem.banks[bank].voltages.filter(each => each != problem.old_supplies[bank])
      [@with_supply(bank, :unchanged)] + others.map(other => @with_supply(bank, :changed(other)))
    }
  }
}

fn Case.with_way(self, request: Size, way: Size) -> Case {
  require @ways[request] is none

  var narrower = copy self
  narrower.ways[request] = way
  narrower
}

fn Case.with_supply(self, bank: Size, supply: Supply) -> Case {
  require @supplies[bank] == :undecided

  var narrower = copy self
  narrower.supplies[bank] = supply
  narrower
}

pub inline fn Case.allows_way(self, request: Size, way: Size) -> Bool {
  @ways[request] is none or @ways[request] == way
}

pub inline fn Case.allows_supply(
  self,
  problem: Problem,
  bank: Size,
  millivolts: Millivolts,
) -> Bool {
  match @supplies[bank] {
    :undecided => true
    :unchanged => problem.old_supplies[bank] == millivolts
    :changed(supply) => supply == millivolts
  }
}

// Every fit in the case changes at least this many supplies.
pub fn Case.changed_count(self) -> Size { @supplies.count(supply => supply is :changed(_)) }
