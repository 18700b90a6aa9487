fn leads_at(floors: [Int]) -> List<Lead> {
  case = Case { routes: [], voltages: [], supplies: [] }
  floors.map(moves => Lead { case, floor: Cost { moves, supplies: 0 }, choice: :route(0) })
}

// Splits one case, and then its best part. Returns the floors of the rest, as they come.
fn order_with(room: Size) -> List<Int> {
  var leads = Leads.new(room), floors = List<Int>()
  leads.add(leads_at([2, 1, 3]))
  expect leads.pop()?.floor.moves == 1
  leads.add(leads_at([6, 4, 5]))
  while leads.pop() is some(lead) { floors.push(lead.floor.moves) }
  floors
}

test "a dive goes on with its best part, and then the lowest floor comes next" {
  expect order_with(room: 9) == [4, 2, 3, 5, 6]
}

test "with no more room, it goes depth first and loses no lead" {
  expect order_with(room: 2) == [4, 5, 6, 2, 3]
}
