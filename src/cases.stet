// The search for the fit that changes least splits all the fits into cases, by a request's route
// and voltage, and by what happens to a bank's supply.
import ./board { Request }
import ./chip { Bank, Chip }
import ./pinout { Label, Pinout }
import ./pins { BankPins, Pin }
import ./voltage { Millivolts }
import ./ways { Way }

// What one request needs, and where each of its signals was. An added signal has no old pin.
pub data Wish { ways: List<Way>, old_pins: List<Pin?> }

// A board, and what it would like to keep. A bank that wasn't used has no old supply.
pub data Problem { banks: List<Bank>, old_supplies: List<Millivolts?>, wishes: List<Wish> }

pub fn Problem.new(target: Chip, requests: [Request], earlier: Pinout) -> Problem {
  Problem {
    banks: target.banks,
    old_supplies: List.filled_by(target.banks.size, bank => earlier.supply_of(bank)),
    wishes: requests.map(request => Wish {
      ways: ways.of(target, request),
      old_pins: request.signals.map(signal => earlier.pin_of(request, signal)),
    }),
  }
}

pub fn Problem.mask_count(self) -> Size {
  @wishes.sum(wish => wish.ways.sum(way => way.choices.sum(groups => groups.size)))
}

// A bank that's `unchanged` has its old supply or isn't used. One that's `changed` is used.
pub type Supply = undecided | unchanged | changed(Millivolts)

// The fits that agree with these choices. A request's route or voltage is none while it's
// undecided.
pub data Case { routes: List<Size?>, voltages: List<Millivolts?>, supplies: List<Supply> }

// A route is chosen apart from its voltage, or every route would be tried again at each voltage.
pub type Choice = route(request: Size) | voltage(request: Size) | supply(bank: Size)

pub fn Case.everything(problem: Problem) -> Case {
  Case {
    routes: List<Size?>.filled(problem.wishes.size, none),
    voltages: List<Millivolts?>.filled(problem.wishes.size, none),
    supplies: List.filled(problem.banks.size, Supply.undecided),
  }
}

pub fn Case.choice_count(self) -> Size { @routes.size + @voltages.size + @supplies.size }

pub type Decision =
  | route(request: Size, route: Size?)
  | voltage(request: Size, millivolts: Millivolts)
  | supply(bank: Size, supply: Supply)

pub fn Problem.options(self, choice: Choice) -> List<Decision> {
  match choice {
    :route(request) => Set.of(@wishes[request].ways.map(way => way.route))
      .keys()
      .map(route => Decision.route(request, route))
    :voltage(request) => Set.of(@wishes[request].ways.map(way => way.millivolts))
      .keys()
      .map(millivolts => Decision.voltage(request, millivolts))
    :supply(bank) => {
      others = @banks[bank].voltages.filter(millivolts => millivolts != @old_supplies[bank])
      [Decision.supply(bank, :unchanged)]
        + others.map(other => Decision.supply(bank, :changed(other)))
    }
  }
}

// Returns the part of the case that agrees with a decision. Its choice has to be still undecided.
pub fn Case.after(self, decision: Decision) -> Case {
  require match decision {
    :route(request, _) => @routes[request] is none
    :voltage(request, _) => @voltages[request] is none
    :supply(bank, _) => @supplies[bank] == :undecided
  }

  var part = copy self
  match decision {
    :route(request, route) => part.routes[request] = route
    :voltage(request, millivolts) => part.voltages[request] = millivolts
    :supply(bank, supply) => part.supplies[bank] = supply
  }

  part
}

pub inline fn Case.allows_way(self, request: Size, way: Way) -> Bool {
  (@routes[request] is none or @routes[request] == way.route)
    and (@voltages[request] is none or @voltages[request] == way.millivolts)
}

pub inline fn Case.allows_supply(
  self,
  problem: Problem,
  bank: Size,
  millivolts: Millivolts,
) -> Bool {
  match @supplies[bank] {
    :undecided => true
    :unchanged => problem.old_supplies[bank] == millivolts
    :changed(supply) => supply == millivolts
  }
}

// Every fit in the case changes at least this many supplies.
pub fn Case.changed_count(self) -> Size { @supplies.count(supply => supply is :changed(_)) }
