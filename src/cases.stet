// The search for the fit that changes least splits all the fits into cases, by a request's route
// and voltage, and by what happens to a bank's supply.
import ./board { Request }
import ./chip { Bank, Chip }
import ./pinout { Label, Pinout }
import ./pins { BankPins, Pin }
import ./voltage { Millivolts }
import ./ways { Way }

// What one request needs, and where each of its signals was. An added signal has no old pin.
pub data Wish { ways: List<Way>, old_pins: List<Pin?> }

// A board, and what it would like to keep. A bank that wasn't used has no old supply.
pub data Problem { banks: List<Bank>, old_supplies: List<Millivolts?>, wishes: List<Wish> }

pub fn Problem.new(target: Chip, requests: [Request], earlier: Pinout) -> Problem {
  Problem {
    banks: target.banks,
    old_supplies: List.filled_by(target.banks.size, bank => earlier.supply_of(bank)),
    wishes: requests.map(request => Wish {
      ways: ways.of(target, request),
      old_pins: request.signals.map(signal => earlier.pin_of(request, signal)),
    }),
  }
}

// A bank that's `unchanged` has its old supply or isn't used. One that's `changed` is used.
pub type Supply = undecided | unchanged | changed(Millivolts)

// The fits that agree with these choices. A request's route or voltage is none while it's
// undecided.
pub data Case { routes: List<Size?>, voltages: List<Millivolts?>, supplies: List<Supply> }

// A route is chosen apart from its voltage, or every route would be tried again at each voltage.
pub type Choice = route(request: Size) | voltage(request: Size) | supply(bank: Size)

pub fn Case.everything(problem: Problem) -> Case {
  Case {
    routes: List<Size?>.filled(problem.wishes.size, none),
    voltages: List<Millivolts?>.filled(problem.wishes.size, none),
    supplies: List.filled(problem.banks.size, Supply.undecided),
  }
}

// Returns a case for each option of a choice that's still undecided.
pub fn Case.split(self, problem: Problem, choice: Choice) -> List<Case> {
  match choice {
    :route(request) => {
      routes = Set.of(problem.wishes[request].ways.map(way => way.route))
      routes.map(route => @with_route(request, route))
    }
    :voltage(request) => {
      voltages = Set.of(problem.wishes[request].ways.map(way => way.millivolts))
      voltages.map(millivolts => @with_voltage(request, millivolts))
    }
    :supply(bank) => {
      others = problem.banks[bank].voltages.filter(each => each != problem.old_supplies[bank])
      [@with_supply(bank, :unchanged)] + others.map(other => @with_supply(bank, :changed(other)))
    }
  }
}

fn Case.with_route(self, request: Size, route: Size?) -> Case {
  require @routes[request] is none

  var narrower = copy self
  narrower.routes[request] = route
  narrower
}

fn Case.with_voltage(self, request: Size, millivolts: Millivolts) -> Case {
  require @voltages[request] is none

  var narrower = copy self
  narrower.voltages[request] = millivolts
  narrower
}

fn Case.with_supply(self, bank: Size, supply: Supply) -> Case {
  require @supplies[bank] == :undecided

  var narrower = copy self
  narrower.supplies[bank] = supply
  narrower
}

pub inline fn Case.allows_way(self, request: Size, way: Way) -> Bool {
  (@routes[request] is none or @routes[request] == way.route)
    and (@voltages[request] is none or @voltages[request] == way.millivolts)
}

pub inline fn Case.allows_supply(
  self,
  problem: Problem,
  bank: Size,
  millivolts: Millivolts,
) -> Bool {
  match @supplies[bank] {
    :undecided => true
    :unchanged => problem.old_supplies[bank] == millivolts
    :changed(supply) => supply == millivolts
  }
}

// Every fit in the case changes at least this many supplies.
pub fn Case.changed_count(self) -> Size { @supplies.count(supply => supply is :changed(_)) }
