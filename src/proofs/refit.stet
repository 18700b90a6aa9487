// Why a fit that keeps every pin and voltage has no changes, and no other fit has fewer.
part of refit

proof fn nothing_changes(target: Chip, requests: [Request], earlier: Pinout, found: Candidate) {
  require is_difference(found.changes, earlier, requests, found.wiring.wires)
  require any placements: List<Placement> {
    wires_the_board(target, requests, placements, found.wiring.wires)
      and is_as_it_was(requests, earlier, placements)
  }

  claim found.changes.moved.is_empty()
    and found.changes.added.is_empty()
    and found.changes.supplies.is_empty()
  claim no_fit_changes_less(target, requests, earlier, found.changes)

  prove every wire in found.wiring.wires {
    earlier.supplies.get(wire.pin.bank) == wire.millivolts and every label: Label {
      not changes.is_named(requests, wire, label) or earlier.pins.get(label) == wire.pin
    }
  }

  if found.changes.moved.first() is some(move) { prove found.changes.moved.has(move) }
  if found.changes.added.first() is some(entry) { prove found.changes.added.has(entry) }
  if found.changes.supplies.first() is some(change) { prove found.changes.supplies.has(change) }
  prove every other: List<Placement> { changes.moves_by(other, earlier, requests) >= 0 }
}
