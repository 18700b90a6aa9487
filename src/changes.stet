// The difference between an earlier fit's table and a new one.
import ./board { Request }
import ./pinout { Label, Pinout }
import ./pins { Pin }
import ./voltage { Millivolts }
import ./wiring { Wire, Wiring }

pub data Entry { label: Label, pin: Pin }

pub data Move { label: Label, from: Pin, to: Pin }

// `from` is none if the earlier fit didn't use the bank.
pub data SupplyChange { bank: Size, from: Millivolts?, to: Millivolts }

// Each list is in the chip's order, by the new pin for a move.
pub data Changes {
  stayed: Size,
  moved: List<Move>,
  added: List<Entry>,
  removed: List<Entry>,
  supplies: List<SupplyChange>,
}

pub fn between(earlier: Pinout, requests: [Request], wiring: Wiring) -> Changes {
  entries = in_order(wiring.wires.map(wire => entry_of(requests, wire)))
  Changes {
    stayed: entries.count(entry => earlier.pins.get(entry.label) == entry.pin),
    moved: entries.filter_map(entry => move_of(earlier, entry)),
    added: entries.filter(entry => not earlier.pins.has(entry.label)),
    removed: in_order(removed_from(earlier, entries)),
    supplies: supply_changes(earlier, wiring).sorted_by(change => change.bank),
  }
}

fn entry_of(requests: [Request], wire: Wire) -> Entry {
  request = requests[wire.request]
  Entry {
    label: Label { request: request.name, signal: request.signals[wire.signal].name },
    pin: wire.pin,
  }
}

fn in_order(entries: [Entry]) -> List<Entry> {
  entries.sorted_by(entry => (entry.pin.bank, entry.pin.number))
}

fn move_of(earlier: Pinout, entry: Entry) -> Move? {
  from = try earlier.pins.get(entry.label)
  if from == entry.pin { none } else { Move { label: entry.label, from, to: entry.pin } }
}

fn removed_from(earlier: Pinout, entries: [Entry]) -> List<Entry> {
  labels = Set.of(entries.map(entry => entry.label))
  var removed = List<Entry>()
  for label, pin in earlier.pins {
    if not labels.has(label) { removed.push(Entry { label, pin }) }
  }

  removed
}

fn supply_changes(earlier: Pinout, wiring: Wiring) -> List<SupplyChange> {
  var changes = List<SupplyChange>(), seen = Set<Size>()
  for wire in wiring.wires {
    from = earlier.supply_of(wire.pin.bank)
    if seen.add(wire.pin.bank) and from != wire.millivolts {
      changes.push(SupplyChange { bank: wire.pin.bank, from, to: wire.millivolts })
    }
  }

  changes
}
