// What both searches branch on. Each gives the signals pins while some choices are still open, and
// then inspects those pins to see which choice it has to make.
import ./layout { Placement }

// A route is chosen apart from its voltage, or every route would be tried again at each voltage.
pub type Choice = route(request: Size) | voltage(request: Size) | supply(bank: Size)

// The pins are a real fit, or else they mix the options of a choice that's still open.
pub type Inspection = settled(List<Placement>) | straddles(Choice)
