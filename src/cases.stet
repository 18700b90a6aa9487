// The refit search splits all the fits into cases, by a request's route and voltage, and by what
// happens to a bank's supply.
part proofs/cases

import ./board { Request }
import ./changes
import ./chip { Bank, Chip }
import ./choice { Choice }
import ./layout { Layout, Placement, is_allowed, is_solution }
import ./pinout { Label, Pinout }
import ./pins { Pin }
import ./voltage { Millivolts }
import ./ways { Way, any_admits }

// What one request needs, and where each of its signals was. An added signal has no old pin.
pub data Wish { ways: List<Way>, old_pins: List<Pin?> }

// A board, and what it would like to keep. A bank that wasn't used has no old supply.
pub data Problem { banks: List<Bank>, old_supplies: List<Millivolts?>, wishes: List<Wish> }

pub fn Problem.new(target: Chip, requests: [Request], earlier: Pinout) -> Problem {
  claim result.stands_for(target, requests, earlier)

  problem = Problem {
    banks: target.banks,
    old_supplies: List.filled_by(target.banks.size, bank => earlier.supply_of(bank)),
    wishes: requests.map(request => Wish.new(target, request, earlier)),
  }

  proof problem_is_faithful(problem, target, requests, earlier)
  problem
}

fn Wish.new(target: Chip, request: Request, earlier: Pinout) -> Wish {
  claim result.stands_for(target, request, earlier)

  Wish {
    ways: ways.of(target, request),
    old_pins: request.signals.map(signal => earlier.pin_of(request, signal)),
  }
}

// It has every fit of the board, and counts their changes as the report would.
pub spec fn Problem.stands_for(self, target: Chip, requests: [Request], earlier: Pinout) -> Bool {
  every placements: List<Placement> {
    if is_solution(target, requests, placements) {
      @is_met_by(placements)
        and @moves_in(placements) == changes.moves_by(placements, earlier, requests)
        and @supplies_changed_by(placements)
          == changes.supplies_changed_by(placements, earlier, target.banks.size)
    }
  }
}

// There's a placement for each wish, and together they're a fit.
pub spec fn Problem.is_met_by(self, placements: [Placement]) -> Bool {
  placements.size == @wishes.size
    and Layout.of(placements).has_no_clash()
    and every request, placement in placements {
      any_admits(@wishes[request].ways, placement)
        and placement.pins.size == @wishes[request].old_pins.size
        and every pin in placement.pins {
          @banks.get(pin.bank) is some(bank) and bank.voltages.has(placement.millivolts)
        }
    }
}

pub spec fn Problem.old_supply(self, bank: Int) -> Millivolts? {
  if 0 <= bank < @old_supplies.size { @old_supplies[bank] } else { none }
}

pub spec fn Problem.changes_supply(self, placements: [Placement], bank: Int) -> Bool {
  any placement in placements {
    is_in_bank(placement, bank) and @old_supply(bank) != placement.millivolts
  }
}

pub spec fn is_in_bank(placement: Placement, bank: Int) -> Bool {
  any pin in placement.pins { pin.bank == bank }
}

pub spec fn Problem.supplies_changed_by(self, placements: [Placement]) -> Int {
  range_list(0, @banks.size).count(bank => @changes_supply(placements, bank))
}

pub spec fn Problem.moves_in(self, placements: [Placement]) -> Int {
  range_list(0, @wishes.size)
    .sum(request => moves_of(@old_pins_of(request), pins_of(placements, request)))
}

pub spec fn Problem.old_pins_of(self, request: Int) -> [Pin?] {
  @wishes.get(request)?.old_pins else []
}

pub spec fn pins_of(placements: [Placement], request: Int) -> [Pin] {
  placements.get(request)?.pins else []
}

pub spec fn moves_of(old_pins: [Pin?], pins: [Pin]) -> Int {
  range_list(0, old_pins.size)
    .count(signal => old_pins.get(signal) is some(some(pin)) and pins.get(signal) != pin)
}

pub fn Problem.mask_count(self) -> Size { @wishes.sum(wish => ways.mask_count(wish.ways)) }

// A bank that's `unchanged` has its old supply or isn't used. One that's `changed` is used.
pub type Supply = undecided | unchanged | changed(Millivolts)

// The fits that agree with these choices. A request's route or voltage is none while it's
// undecided.
pub data Case { routes: List<Size?>, voltages: List<Millivolts?>, supplies: List<Supply> }

pub spec fn Case.holds(self, problem: Problem, placements: [Placement]) -> Bool {
  @supplies.size == problem.banks.size
    and (every request, placement in placements { @is_open_to(problem, request, placement) })
    and every bank, supply in @supplies {
      supply is not :changed(_) or problem.changes_supply(placements, bank)
    }
}

pub spec fn Case.is_open_to(self, problem: Problem, request: Int, placement: Placement) -> Bool {
  (@routes.get(request) is not some(some(route)) or placement.route == route)
    and (@voltages.get(request) is not some(some(millivolts)) or placement.millivolts == millivolts)
    and every pin in placement.pins { @can_supply(problem, pin.bank, placement.millivolts) }
}

pub spec fn Case.can_supply(self, problem: Problem, bank: Int, millivolts: Millivolts) -> Bool {
  match @supplies.get(bank) {
    none | some(:undecided) => true
    some(:unchanged) => problem.old_supply(bank) == millivolts
    some(:changed(supply)) => supply == millivolts
  }
}

pub fn Case.everything(problem: Problem) -> Case {
  claim every placements: List<Placement> { result.holds(problem, placements) }

  Case {
    routes: List<Size?>.filled(problem.wishes.size, none),
    voltages: List<Millivolts?>.filled(problem.wishes.size, none),
    supplies: List.filled(problem.banks.size, Supply.undecided),
  }
}

pub fn Case.choice_count(self) -> Size { @routes.size + @voltages.size + @supplies.size }

// One way to make a choice. A case splits into a part for each branch.
pub type Branch =
  | route(request: Size, route: Size?)
  | voltage(request: Size, millivolts: Millivolts)
  | supply(bank: Size, supply: Supply)

pub spec fn Problem.agrees(self, placements: [Placement], branch: Branch) -> Bool {
  match branch {
    :route(request, route) =>
      placements.get(request) is some(placement) and placement.route == route
    :voltage(request, millivolts) =>
      placements.get(request) is some(placement) and placement.millivolts == millivolts
    :supply(_, :undecided) => true
    :supply(bank, :unchanged) => not @changes_supply(placements, bank)
    :supply(bank, :changed(supply)) => @changes_supply(placements, bank)
      and every placement in placements {
        not is_in_bank(placement, bank) or placement.millivolts == supply
      }
  }
}

pub fn Problem.branches(self, choice: Choice) -> List<Branch> {
  // The options leave out no fit.
  claim every placements: List<Placement> {
    not @is_met_by(placements) or any branch in result { @agrees(placements, branch) }
  }

  match choice {
    :route(request) => Set.of(@wishes[request].ways.map(way => way.route))
      .keys()
      .map(route => Branch.route(request, route))
    :voltage(request) => Set.of(@wishes[request].ways.map(way => way.millivolts))
      .keys()
      .map(millivolts => Branch.voltage(request, millivolts))
    :supply(bank) => {
      others = @banks[bank].voltages.filter(millivolts => millivolts != @old_supplies[bank])
      [Branch.supply(bank, :unchanged)] + others.map(other => Branch.supply(bank, :changed(other)))
    }
  }
}

// Returns the part of the case that agrees with a branch. Its choice has to be still undecided.
pub fn Case.after(self, branch: Branch) -> Case {
  require match branch {
    :route(request, _) => @routes[request] is none
    :voltage(request, _) => @voltages[request] is none
    :supply(bank, _) => @supplies[bank] == :undecided
  }

  claim every problem: Problem {
    every placements: List<Placement> {
      if @holds(problem, placements) and problem.agrees(placements, branch) {
        result.holds(problem, placements)
      }
    }
  }

  var part = copy self
  match branch {
    :route(request, route) => part.routes[request] = route
    :voltage(request, millivolts) => part.voltages[request] = millivolts
    :supply(bank, supply) => part.supplies[bank] = supply
  }

  part
}

pub inline fn Case.allows_way(self, request: Size, way: Way) -> Bool {
  (@routes[request] is none or @routes[request] == way.route)
    and (@voltages[request] is none or @voltages[request] == way.millivolts)
}

pub inline fn Case.allows_supply(
  self,
  problem: Problem,
  bank: Size,
  millivolts: Millivolts,
) -> Bool {
  match @supplies[bank] {
    :undecided => true
    :unchanged => problem.old_supplies[bank] == millivolts
    :changed(supply) => supply == millivolts
  }
}

// Every fit in the case changes at least this many supplies.
pub fn Case.changed_count(self) -> Size {
  claim every problem: Problem {
    every placements: List<Placement> {
      if @holds(problem, placements) { result <= problem.supplies_changed_by(placements) }
    }
  }

  @supplies.count(supply => supply is :changed(_))
}
