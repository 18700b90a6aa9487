// The difference between an earlier fit's table and a new one.
import ./board { Request }
import ./layout { Placement }
import ./pinout { Label, Pinout }
import ./pins { Pin }
import ./voltage { Millivolts }
import ./wiring { Wire, Wiring }

pub data Entry { label: Label, pin: Pin }

pub data Move { label: Label, from: Pin, to: Pin }

// `from` is none if the earlier fit didn't use the bank.
pub data SupplyChange { bank: Size, from: Millivolts?, to: Millivolts }

// A signal of this request was at one voltage, and is now at another. `position` is the request's
// place on the board.
pub data VoltageChange { position: Size, request: Text, from: Millivolts, to: Millivolts }

// The voltages are in the board's order, and then by `from`. The other lists are in the chip's
// order, by the new pin for a move.
pub data Changes {
  stayed: Size,
  moved: List<Move>,
  added: List<Entry>,
  removed: List<Entry>,
  supplies: List<SupplyChange>,
  voltages: List<VoltageChange>,
}

// The new table has a row that gives the signal this pin.
pub spec fn has_row(requests: [Request], wires: [Wire], label: Label, pin: Pin) -> Bool {
  any wire in wires { wire.pin == pin and is_named(requests, wire, label) }
}

pub spec fn is_named(requests: [Request], wire: Wire, label: Label) -> Bool {
  requests.get(wire.request) is some(request)
    and request.signals.get(wire.signal) is some(signal)
    and label == Label { request: request.name, signal: signal.name }
}

pub spec fn is_supply_change(change: SupplyChange, earlier: Pinout, wires: [Wire]) -> Bool {
  change.from == earlier.supplies.get(change.bank)
    and change.from != change.to
    and any wire in wires {
      wire.pin.bank == change.bank and wire.millivolts == change.to
    }
}

// The wire's signal is in both tables, at different voltages, whether or not it moved.
pub spec fn is_voltage_change(
  change: VoltageChange,
  earlier: Pinout,
  requests: [Request],
  wire: Wire,
) -> Bool {
  request = requests.get(wire.request) else return false
  signal = request.signals.get(wire.signal) else return false
  old_pin = earlier.pins.get(Label { request: request.name, signal: signal.name }) else return false
  change.position == wire.request
    and change.request == request.name
    and earlier.supplies.get(old_pin.bank) == change.from
    and change.to == wire.millivolts
    and change.from != change.to
}

// Each list has all the changes of its kind and no others, once each.
pub spec fn is_difference(
  changes: Changes,
  earlier: Pinout,
  requests: [Request],
  wires: [Wire],
) -> Bool {
  (every move: Move {
    changes.moved.has(move)
      == (earlier.pins.get(move.label) == move.from
        and move.from != move.to
        and has_row(requests, wires, move.label, move.to))
  })
    and (every entry: Entry {
      changes.added.has(entry)
        == (not earlier.pins.has(entry.label) and has_row(requests, wires, entry.label, entry.pin))
    })
    and (every entry: Entry {
      changes.removed.has(entry)
        == (earlier.pins.get(entry.label) == entry.pin
          and every wire in wires { not is_named(requests, wire, entry.label) })
    })
    and (every change: SupplyChange {
      changes.supplies.has(change) == is_supply_change(change, earlier, wires)
    })
    and (every change: VoltageChange {
      changes.voltages.has(change)
        == any wire in wires { is_voltage_change(change, earlier, requests, wire) }
    })
    and changes.moved.all_distinct(move => move.to)
    and changes.added.all_distinct(entry => entry.pin)
    and changes.removed.all_distinct(entry => entry.label)
    and changes.supplies.all_distinct(change => change.bank)
    and changes.voltages.all_distinct(change => change)
    and changes.stayed == wires.size - changes.moved.size - changes.added.size
}

// How many signals any fit would move.
pub spec fn moves_by(placements: [Placement], earlier: Pinout, requests: [Request]) -> Int {
  range_list(0, requests.size)
    .sum(position => moves_in_request(placements, earlier, requests, position))
}

pub spec fn moves_in_request(
  placements: [Placement],
  earlier: Pinout,
  requests: [Request],
  position: Int,
) -> Int {
  request = requests.get(position) else return 0
  placement = placements.get(position) else return 0
  range_list(0, request.signals.size).count(
    index => request.signals.get(index) is some(signal)
      and earlier.pins.get(Label { request: request.name, signal: signal.name }) is some(pin)
      and placement.pins.get(index) != pin
  )
}

// How many supplies it would change.
pub spec fn supplies_changed_by(placements: [Placement], earlier: Pinout, bank_count: Int) -> Int {
  range_list(0, bank_count).count(bank => any placement in placements {
    any pin in placement.pins {
      pin.bank == bank and earlier.supplies.get(pin.bank) != placement.millivolts
    }
  })
}

pub fn between(earlier: Pinout, requests: [Request], wiring: Wiring) -> Changes {
  claim is_difference(result, earlier, requests, wiring.wires)

  entries = entries_of(requests, wiring)
  moved = moves_among(earlier, entries)
  added = added_to(earlier, entries)
  Changes {
    stayed: entries.size - moved.size - added.size,
    moved,
    added,
    removed: removed_from(earlier, entries),
    supplies: supply_changes(earlier, wiring),
    voltages: voltage_changes(earlier, requests, wiring),
  }
}

// Returns the new table's rows.
fn entries_of(requests: [Request], wiring: Wiring) -> List<Entry> {
  claim every entry: Entry {
    result.has(entry) == has_row(requests, wiring.wires, entry.label, entry.pin)
  }

  claim result.size == wiring.wires.size and result.all_distinct(entry => entry.pin)

  in_order(wiring.wires.map(wire => entry_of(requests, wire)))
}

fn moves_among(earlier: Pinout, entries: [Entry]) -> List<Move> {
  proved require entries.all_distinct(entry => entry.pin)
  claim every move: Move {
    result.has(move)
      == (earlier.pins.get(move.label) == move.from
        and move.from != move.to
        and entries.has(Entry { label: move.label, pin: move.to }))
  }

  claim result.all_distinct(move => move.to)

  entries.filter_map(entry => move_of(earlier, entry))
}

fn added_to(earlier: Pinout, entries: [Entry]) -> List<Entry> {
  proved require entries.all_distinct(entry => entry.pin)
  claim every entry: Entry {
    result.has(entry) == (not earlier.pins.has(entry.label) and entries.has(entry))
  }

  claim result.all_distinct(entry => entry.pin)

  entries.filter(entry => not earlier.pins.has(entry.label))
}

fn entry_of(requests: [Request], wire: Wire) -> Entry {
  request = requests[wire.request]
  Entry { label: Label.new(request, request.signals[wire.signal]), pin: wire.pin }
}

fn in_order(entries: [Entry]) -> List<Entry> { entries.sorted_by(entry => entry.pin) }

fn move_of(earlier: Pinout, entry: Entry) -> Move? {
  from = try earlier.pins.get(entry.label)
  if from == entry.pin { none } else { Move { label: entry.label, from, to: entry.pin } }
}

fn removed_from(earlier: Pinout, entries: [Entry]) -> List<Entry> {
  claim every entry: Entry {
    result.has(entry)
      == (earlier.pins.get(entry.label) == entry.pin
        and every other in entries { other.label != entry.label })
  }

  claim result.all_distinct(entry => entry.label)

  labels = Set.of(entries.map(entry => entry.label))
  var removed = List<Entry>()
  for label, pin in earlier.pins {
    invariant every entry: Entry {
      removed.has(entry)
        == (earlier.pins.get(entry.label) == entry.pin
          and not _rest.has(entry.label)
          and not labels.has(entry.label))
    }

    invariant removed.all_distinct(entry => entry.label)

    if not labels.has(label) { removed.push(Entry { label, pin }) }
  }

  in_order(removed)
}

fn supply_changes(earlier: Pinout, wiring: Wiring) -> List<SupplyChange> {
  claim every change: SupplyChange {
    result.has(change) == is_supply_change(change, earlier, wiring.wires)
  }

  claim result.all_distinct(change => change.bank)

  var changes = List<SupplyChange>(), seen = Set<Size>()
  for at, wire in wiring.wires {
    invariant every change: SupplyChange {
      changes.has(change) == is_supply_change(change, earlier, wiring.wires[..at])
    }

    invariant every bank: Size {
      seen.has(bank) == any done in wiring.wires[..at] { done.pin.bank == bank }
    }

    invariant changes.all_distinct(change => change.bank)

    from = earlier.supply_of(wire.pin.bank)
    if seen.add(wire.pin.bank) and from != wire.millivolts {
      changes.push(SupplyChange { bank: wire.pin.bank, from, to: wire.millivolts })
    }
  }

  changes.sorted_by(change => change.bank)
}

fn voltage_changes(earlier: Pinout, requests: [Request], wiring: Wiring) -> List<VoltageChange> {
  claim every change: VoltageChange {
    result.has(change)
      == any wire in wiring.wires { is_voltage_change(change, earlier, requests, wire) }
  }

  claim result.all_distinct(change => change)

  changes = Set.of(wiring.wires.filter_map(wire => voltage_change_of(earlier, requests, wire)))
  changes.keys().sorted_by(change => (change.position, change.from))
}

fn voltage_change_of(earlier: Pinout, requests: [Request], wire: Wire) -> VoltageChange? {
  request = requests[wire.request]
  old_pin = try earlier.pin_of(request, request.signals[wire.signal])
  from = try earlier.supply_of(old_pin.bank)
  if from == wire.millivolts { return none }
  VoltageChange { position: wire.request, request: request.name, from, to: wire.millivolts }
}
