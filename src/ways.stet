// Boils the chip's options and a request's needs down to masks, which are all that the search sees.
import ./board { Request, Signal }
import ./chip { Chip }
import ./pins { BankPins }
import ./voltage { Millivolts }

// One route at one voltage. `choices` has the pins that each signal could take, and none is empty.
pub data Way { route: Size?, millivolts: Millivolts, choices: List<List<BankPins>> }

// Returns the ways to meet a request on an otherwise empty chip, in the order of the chip's routes
// and then of the request's voltages.
pub fn of(target: Chip, request: Request) -> List<Way> {
  var ways = List<Way>()
  route_count = if request.is_gpio() { 1 } else { target.routes[request.peripheral].size }
  for position in 0..route_count {
    route: Size? = if request.is_gpio() { none } else { position }
    for millivolts in request.voltages {
      choices = request.signals.map(signal => {
        offered = offered_pins(target, request, route, signal)
        offered.filter_map(group => usable_part(target, signal, millivolts, group))
      })

      if choices.all(groups => not groups.is_empty()) {
        ways.push(Way { route, millivolts, choices })
      }
    }
  }

  ways
}

fn offered_pins(target: Chip, request: Request, route: Size?, signal: Signal) -> List<BankPins> {
  position = route else return List.filled_by(target.banks.size, bank => target.whole_bank(bank))
  muxes = target.routes[request.peripheral][position].signals.get(signal.name) else return []
  muxes.map(mux => mux.pins)
}

fn usable_part(target: Chip, signal: Signal, millivolts: Millivolts, group: BankPins) -> BankPins? {
  if not target.banks[group.bank].voltages.has(millivolts) { return none }
  only_pins = signal.only_pins else return group

  var mask: u32 = 0
  for allowed in only_pins {
    if allowed.bank == group.bank { mask |= allowed.mask & group.mask }
  }

  if mask == 0 { none } else { BankPins { bank: group.bank, mask } }
}
