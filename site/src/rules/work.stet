// What's kept of a puzzle that isn't finished. It may come back edited, so it's checked first.
import json { Json }
import ./plan { Plan }
import ./puzzle { Card, Puzzle, gestures_of, is_legal_row }

// A try is a row that was walked to its end. The fields after the tries are a Plan's.
pub data Work {
  row: List<Card>,
  tries: List<List<Card>>,
  hinted_way: List<Card>,
  hint_size: Int,
  crossed_out: List<Card> = [],
  shows_crossing: Bool = false,
}

pub Work is Json { is_saved = true }

pub fn Work.of(plan: Plan, tries: [List<Card>]) -> Work {
  Work {
    row: plan.cards,
    tries,
    hinted_way: plan.hinted_way,
    hint_size: plan.hint_size,
    crossed_out: plan.crossed_out,
    shows_crossing: plan.shows_crossing,
  }
}

// The plan to go on with, or none if the puzzle's rules don't allow this work.
pub fn Work.resume(self, puzzle: Puzzle) -> Plan? {
  claim if result is some(plan) { plan.puzzle == puzzle and Work.of(plan, @tries) == self }

  // Every try can be drawn, and none arrives, which would show as a painting.
  claim if result is not none {
    every row in @tries {
      row.size > 0
        and is_legal_row(row, puzzle.hand.size, puzzle.room)
        and not puzzle.brings_everyone(gestures_of(row, puzzle.hand))
    }
  }

  // Help is only offered after a wrong turn.
  claim if result is some(plan) and plan.hint_size > 0 { @tries.size > 0 }
  claim if result is some(plan) and plan.crossed_out.size > 0 { @tries.size > 0 }

  if not @tries.all(row => is_wrong_turn(row, puzzle)) { return none }
  if (@hint_size > 0 or @crossed_out.size > 0) and @tries.is_empty() { return none }
  Plan.checked(puzzle, @row, @hinted_way, @hint_size, @crossed_out, @shows_crossing)
}

fn is_wrong_turn(row: [Card], puzzle: Puzzle) -> Bool {
  not row.is_empty() and is_legal_row(row, puzzle.hand.size, puzzle.room) and not puzzle.is_way(row)
}

// No honest work is refused, and its plan comes back the same, so the next hint is the same too.
pub proof fn comes_back_as_it_was_left(plan: Plan, tries: [List<Card>]) {
  require every row in tries {
    row.size > 0
      and is_legal_row(row, plan.puzzle.hand.size, plan.puzzle.room)
      and not plan.puzzle.is_way(row)
  }

  require (plan.hint_size == 0 and plan.crossed_out.is_empty()) or tries.size > 0
  claim Work.of(plan, tries).resume(plan.puzzle) == some(plan)
}
