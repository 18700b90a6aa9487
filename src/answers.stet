// What a run decides about a board, before it's put into words.
import ./changes { Changes }
import ./fit { Verdict }

// Unless `is_least`, the budget ran out, and another fit may change less.
pub data Revision { changes: Changes, is_least: Bool }

// There's a revision if the board fits, and there was an earlier fit to keep.
pub data Answer { verdict: Verdict, revision: Revision? = none }
