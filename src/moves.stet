// Where people and projects are on each day. Both move in the same way.
pub module

import json { Json }
import time { Date }
import ./chart { Absence, Change, Chart, Name, Position }

// From `on`, the person or project is in `to`. None means that they've left, or that it's over.
pub data Move is Json { on: Date, to: Name? }

// Each person's or project's moves, in any order.
pub type Moves = Map<Name, List<Move>>

pub data BadMove { mover: Text, on: Date, flaw: Flaw }
pub type Flaw = absent(Text, Absence) | two_places

pub BadMove is Shown {
  fn text(self) -> Text {
    reason = match @flaw {
      :absent(department, absence) => "{department} {absence.message}"
      :two_places => "another move that day disagrees"
    }

    "the move of {@mover} on {@on} can't be made: {reason}"
  }
}

// Says that nobody has two moves on one day that disagree.
pub spec fn are_consistent(all_moves: Moves) -> Bool {
  opaque

  every _, moves in all_moves {
    every move in moves {
      every other in moves { move.on != other.on or move.to == other.to }
    }
  }
}

// A move may be to a department that has ended, since its end may have been backdated.
pub fn validate(chart: Chart, all_moves: Moves) fails BadMove {
  claim if succeeds { are_consistent(all_moves) }

  for mover, moves in all_moves {
    var destinations = Map<Date, Name?>()
    for done, move in moves {
      invariant every earlier in moves[..done] {
        destinations.has(earlier.on) and destinations[earlier.on] == earlier.to
      }

      if move.to is some(department)
          and chart.absence(department, move.on) is some(absence)
          and absence != :ended {
        fail BadMove { mover, on: move.on, flaw: :absent(department, absence) }
      }

      if destinations.get_or_insert(move.on, move.to) != move.to {
        fail BadMove { mover, on: move.on, flaw: :two_places }
      }
    }
  }
}

// Says that `mover` is in `department` on `day`: their latest move leads there, at once or by way
// of mergers, which may have come before the move.
pub spec fn moved_to(
  changes: [Change],
  all_moves: Moves,
  mover: Name?,
  department: Text,
  day: Date,
) -> Bool {
  name = mover else return false
  moves = all_moves.get(name) else return false
  any move in moves {
    move.on <= day and every other in moves {
      if move.on <= other.on <= day {
        other.to is some(to) and chart.is_carried(changes, to, none, department, day)
      }
    }
  }
}

// Says that `mover` isn't listed, has no move yet or has left.
pub spec fn is_unknown(all_moves: Moves, mover: Name?, day: Date) -> Bool {
  name = mover else return true
  moves = all_moves.get(name) else return true
  every move in moves {
    move.on > day or move.to is none or any other in moves { move.on < other.on <= day }
  }
}

// Returns the last department that `mover` can be traced to by `day`, which may have split or
// closed since. Returns none for someone who has no move yet, or has left.
pub fn locate(chart: Chart, all_moves: Moves, mover: Name?, day: Date) -> Position? {
  claim every changes: List<Change>, department: Text {
    if chart.is_made_from(changes)
        and moved_to(changes, all_moves, mover, department, day)
        and chart.exists(department, day) {
      result is some(position) and position.department == department
    }
  }

  claim every changes: List<Change> {
    if chart.is_made_from(changes) and are_consistent(all_moves) and result is some(position) {
      moved_to(changes, all_moves, mover, position.department, day)
    }
  }

  claim if is_unknown(all_moves, mover, day) { result is none }

  moves = try all_moves.get(try mover)
  latest = try latest_move(moves, day)

  // With no `since`, the department's end reaches even those who joined after it. Its earlier
  // changes are all spin-offs, which move nobody.
  chart.follow(Position { department: try latest.to }, day)
}

fn latest_move(moves: [Move], day: Date) -> Move? {
  claim (result is none) == moves.all(move => move.on > day)
  claim if result is some(latest) {
    moves.has(latest) and latest.on <= day and moves.all(move => not latest.on < move.on <= day)
  }

  moves.filter(move => move.on <= day).max_by(move => move.on)
}
