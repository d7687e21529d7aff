// What members have done to the equipment, and so how it stood at any moment.
import ./pointing { Pointing, straight_up }

pub type Note = Text where 1 <= it.size <= 2000

// `moved_to` is none for a change that left the antenna where it was, such as a new amplifier.
pub data Change { at: Moment, moved_to: Pointing?, note: Note, by: Text }

fn Change.is_move_by(self, moment: Moment) -> Bool { @moved_to is not none and @at <= moment }

// The changes may be in any order. A move applies from its own instant on.
pub fn pointing_at(changes: [Change], moment: Moment) -> Pointing {
  claim is_pointing_at(changes, moment, result)
  claim never allocates  // A read asks this for each run, so it mustn't copy the log.

  latest =
    changes.find_max_by(change => (change.is_move_by(moment), change.at)) else return straight_up
  if changes[latest].at > moment { straight_up } else { changes[latest].moved_to else straight_up }
}

// Either the antenna was moved there and not moved again, or it has never moved and points up.
pub spec fn is_pointing_at(changes: [Change], moment: Moment, pointing: Pointing) -> Bool {
  never_moved = every change in changes { change.moved_to is none or change.at > moment }
  moved_there = any move in changes {
    move.moved_to == some(pointing)
      and move.at <= moment
      and every other in changes { other.moved_to is none or not (move.at < other.at <= moment) }
  }

  moved_there or (never_moved and pointing == straight_up)
}

// The store checks this on every write. Without it, a moment could have two pointings.
pub spec fn has_no_tied_moves(changes: [Change]) -> Bool {
  every one in changes {
    every other in changes {
      if one.at == other.at and one.moved_to is not none and other.moved_to is not none {
        one.moved_to == other.moved_to
      }
    }
  }
}

// Returns when the equipment next changes after `start`, or `limit` if that comes first.
pub fn unchanged_until(changes: [Change], start: Moment, limit: Moment) -> Moment {
  claim result <= limit and (result == limit or result > start)
  claim every change in changes { not (start < change.at < result) }
  claim never allocates

  var end = limit
  for change in changes {
    if start < change.at < end { end = change.at }
  }

  end
}
