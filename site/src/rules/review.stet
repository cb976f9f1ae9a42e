// Judges each move of a climb by what it did to the teenager's chances.
import ./climb { Climb, reserves_foretell }
import ./house { Quiet }
import ./solver { Reserve, hopeless, is_reserve }
import ./standing { can_be_won }
import ./strategy { best_choice, plays_perfectly }
import ./winnable { is_winnable, is_winnable_after }

pub type Verdict = still_safe | overspent | reopened | still_lost

table verdict_for(was_safe: Bool, is_safe: Bool) -> Verdict {
  true  | true  => :still_safe
  true  | false => :overspent
  false | true  => :reopened
  false | false => :still_lost
}

pub fn verdict(climb: Climb, index: Int) -> Verdict {
  require 0 <= index < climb.played.size
  spec before = climb.standings[index]
  spec after = climb.standings[index + 1]
  spec was_winnable = can_be_won(climb.house, before)
  spec is_winnable_now = can_be_won(climb.house, after)
  claim (result == :overspent) == (was_winnable and not is_winnable_now)
  claim (result == :reopened) == (not was_winnable and is_winnable_now)

  // Nobody is blamed for the other side's move, or for a move that they couldn't have bettered.
  claim if result == :reopened { climb.played[index].move.role == :parent }
  claim if result == :overspent {
    climb.played[index].move.role == :teenager
      and best_choice(before) is some(better)
      and before.can_afford(better.reserve)
  }

  proof reserves_foretell(climb.house, before, climb.played[index], after)
  verdict_for(climb.standings[index].is_safe(), climb.standings[index + 1].is_safe())
}

// Returns the indexes of the moves that earned this verdict, earliest first.
pub fn moves_judged(climb: Climb, wanted: Verdict) -> List<Int> {
  claim every index in result {
    0 <= index < climb.played.size and verdict(climb, index) == wanted
  }

  claim every index in 0..climb.played.size { verdict(climb, index) != wanted or result.has(index) }

  var found = List<Int>()
  for index in 0..climb.played.size {
    if verdict(climb, index) == wanted { found.push(index) }
  }

  found
}

pub type Damage =
  | woke(cost: Int, held: Quiet)
  | fell_short(left: Quiet, needed: Reserve)
  | past_saving(left: Quiet)

// What an overspent move did.
pub fn damage(climb: Climb, index: Int) -> Damage {
  require 0 <= index < climb.played.size and verdict(climb, index) == :overspent
  spec after = climb.standings[index + 1]
  claim match result {
    :woke(cost, held) => after.ending() == :heard
      and cost == climb.played[index].cost
      and climb.standings[index].quiet == held
      and held < cost
    :fell_short(left, needed) => after.quiet == left
      and left < needed < hopeless
      and is_reserve(climb.house, after.position, needed)
    :past_saving(left) => after.quiet == left
      and every quiet: Quiet { not is_winnable(climb.house, after.position, quiet) }
  }

  held = climb.standings[index].quiet else panic("a move was made after the house had woken")
  left = climb.standings[index + 1].quiet else return :woke(climb.played[index].cost, held)
  needed = climb.standings[index + 1].reserve
  if needed == hopeless { :past_saving(left) } else { :fell_short(left, needed) }
}

pub type LastWord = always_winnable | never_winnable | slip(index: Int)

// Finds the slip that decided the climb. There isn't one if the same side was ahead all night.
pub fn last_word(climb: Climb) -> LastWord {
  spec end = climb.played.size
  claim (result == :always_winnable) == (every moment in 0..=end { was_winnable_at(climb, moment) })
  claim (result == :never_winnable)
    == (every moment in 0..=end { not was_winnable_at(climb, moment) })

  // The slip changed who was ahead, and that never changed again.
  claim if result is :slip(index) {
    0 <= index < end and every later in index + 1..=end {
      was_winnable_at(climb, later) != was_winnable_at(climb, index)
    }
  }

  is_safe = climb.latest().is_safe()
  if climb.standings.find_last_where(standing => standing.is_safe() != is_safe) is some(index) {
    return :slip(index)
  }

  if is_safe { :always_winnable } else { :never_winnable }
}

pub spec fn was_winnable_at(climb: Climb, moment: Int) -> Bool {
  require 0 <= moment <= climb.played.size

  can_be_won(climb.house, climb.standings[moment])
}

// Nobody is sent back to a moment from which they can't win, or to the winner's move. The loser is
// whoever is behind at the last moment, so this covers a game that was given up too.
pub proof fn trying_again_can_win(climb: Climb, index: Int) {
  require last_word(climb) == :slip(index)

  spec before = climb.standings[index]
  spec parent_lost = was_winnable_at(climb, climb.played.size)
  claim if climb.latest().ending() is some(ending) { parent_lost == (ending == :in_bed) }
  claim before.ending() is none and (before.position.mover == :parent) == parent_lost
  claim verdict(climb, index) == (if parent_lost { Verdict.reopened } else { Verdict.overspent })
  claim best_choice(before) is some(better)
    and before.position.after(better.move) is not none
    and before.quiet is some(quiet)
    and is_winnable_after(climb.house, before.position, better.move, quiet) != parent_lost

  reserves_foretell(climb.house, before, climb.played[index], climb.standings[index + 1])
  plays_perfectly(climb.house, before)
}
