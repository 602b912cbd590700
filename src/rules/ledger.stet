// The stock of one edition: the copies that the network holds outside the racks.
import time { DayNumber }

// Copies that came into stock, or left it if `change` is negative.
pub data Move { day: DayNumber, change: Int }

// The stock at the end of a day. The moves may be in any order.
pub spec fn held(moves: [Move], day: Int) -> Int {
  moves.sum(move => if move.day <= day { move.change } else { 0 })
}

pub fn on_hand(moves: [Move], day: DayNumber) -> Int {
  claim result == held(moves, day)

  moves.sum(move => if move.day <= day { move.change } else { 0 })
}

// A move can be recorded late, so it mustn't take copies that a later day has already used.
pub fn has_room_for(moves: [Move], new: Move) -> Bool {
  claim result == every day: Int {
    if day >= new.day { held(moves, day) + new.change >= 0 }
  }

  if on_hand(moves, new.day) + new.change < 0 { return false }
  for move in moves {
    if move.day > new.day and on_hand(moves, move.day) + new.change < 0 { return false }
  }

  prove every day: Int {
    if day >= new.day { held(moves, day) + new.change >= 0 }
  } by {
    prove if day >= new.day {
      held(moves, day) == held(moves, last_change(moves, new.day, day))
    }
  }

  true
}

// The last day in `from..=to` that has a move, or else `from`. The stock is the same until `to`.
spec fn last_change(moves: [Move], from: Int, to: Int) -> Int {
  claim if from <= to { from <= result <= to }
  claim result == from or any move in moves { move.day == result }
  claim every move in moves {
    if move.day <= to { move.day <= result }
  }

  last = moves.last() else return from
  earlier = last_change(moves[..moves.size - 1], from, to)
  if earlier < last.day <= to { last.day } else { earlier }
}
