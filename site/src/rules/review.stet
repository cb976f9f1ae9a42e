// Judges each move of a climb by what it did to the teenager's chances.
import ./climb { Climb, reserves_foretell }
import ./standing { can_be_won }
import ./strategy { best_choice }

pub type Verdict = still_safe | overspent | reopened | still_lost

table verdict_for(was_safe: Bool, is_safe: Bool) -> Verdict {
  true  | true  => :still_safe
  true  | false => :overspent
  false | true  => :reopened
  false | false => :still_lost
}

pub fn verdict(climb: Climb, index: Int) -> Verdict {
  require 0 <= index < climb.played.size
  spec before = climb.standings[index]
  spec after = climb.standings[index + 1]
  spec was_winnable = can_be_won(climb.house, before)
  spec is_winnable = can_be_won(climb.house, after)
  claim (result == :overspent) == (was_winnable and not is_winnable)
  claim (result == :reopened) == (not was_winnable and is_winnable)

  // Nobody is blamed for the other side's move, or for a move that they couldn't have bettered.
  claim if result == :reopened { climb.played[index].move.role == :parent }
  claim if result == :overspent {
    climb.played[index].move.role == :teenager
      and best_choice(before) is some(better)
      and before.can_afford(better.reserve)
  }

  proof reserves_foretell(climb.house, before, climb.played[index], after)
  verdict_for(climb.standings[index].is_safe(), climb.standings[index + 1].is_safe())
}

// Returns the indexes of the moves that earned this verdict, earliest first.
pub fn moves_judged(climb: Climb, wanted: Verdict) -> List<Int> {
  claim every index in result {
    0 <= index < climb.played.size and verdict(climb, index) == wanted
  }

  claim every index in 0..climb.played.size { verdict(climb, index) != wanted or result.has(index) }

  var found = List<Int>()
  for index in 0..climb.played.size {
    if verdict(climb, index) == wanted { found.push(index) }
  }

  found
}
