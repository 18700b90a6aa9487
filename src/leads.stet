// The cases that are still to be searched, and which of them comes next.
//
// The search dives into the best part of each case that it splits, so that it soon has a fit. When
// a dive ends, it starts again from the lowest floor of all, or a bad start could use up its
// budget.
import ./cases { Case }
import ./choice { Choice }

// What a fit changes. Moves count first.
pub data Cost { moves: Int, supplies: Int }

pub fn Cost.is_below(self, other: Cost) -> Bool {
  @moves < other.moves or (@moves == other.moves and @supplies < other.supplies)
}

// A case that may have a better fit, though none below its floor, and the choice to split it by.
pub data Lead { case: Case, floor: Cost, choice: Choice }

// Once `room` leads are set aside, a dive keeps its own. So a large budget doesn't fill the memory.
pub type Leads { dive: List<Lead> = [], set_aside: Heap<Lead> = Heap(), room: Size }

pub spec fn Leads.has(self, lead: Lead) -> Bool { @dive.has(lead) or @set_aside.items().has(lead) }

pub fn Leads.new(room: Size) -> Leads { Leads { room } }

// Adds the parts of one case.
pub fn Leads.add(edit self, take parts: List<Lead>) {
  claim every lead: Lead {
    @has(lead) == ((old self).has(lead) or (old parts).has(lead))
  }

  parts.sort_with(is_lower)
  while parts.pop() is some(lead) {
    invariant every each: Lead {
      (@has(each) or parts.has(each)) == ((old self).has(each) or (old parts).has(each))
    }

    if parts.is_empty() or @set_aside.size >= @room {
      @dive.push(lead)
    } else {
      @set_aside.push(lead, is_lower)
    }
  }
}

pub fn Leads.pop(edit self) -> Lead? {
  claim every lead: Lead { (old self).has(lead) == (@has(lead) or result == lead) }
  claim result is not none or every lead: Lead { not @has(lead) }

  @dive.pop() else @set_aside.pop(is_lower)
}

fn is_lower(a: Lead, b: Lead) -> Bool { a.floor.is_below(b.floor) }
