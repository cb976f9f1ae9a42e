// What it means for a climb to be winnable. This is the definition that the solver and the review
// are proved against. It never runs, so it simply tries every line of play.
import ./house { House, Quiet, Turns }
import ./noise { cost_of, spend }
import ./position { Move, Position }

// The teenager has a way to reach bed unheard, whichever legal replies the parent makes.
pub spec fn is_winnable(house: House, position: Position, quiet: Quiet) -> Bool {
  decreases (position.moves_left(), 1)

  if position.is_over() { return position.is_in_bed() }

  match position.mover {
    :teenager => any move: Move { is_winnable_after(house, position, move, quiet) }
    :parent => every move: Move {
      position.after(move) is none or is_winnable_after(house, position, move, quiet)
    }
  }
}

// The move is legal, doesn't wake the house, and leaves the climb winnable.
pub spec fn is_winnable_after(house: House, position: Position, move: Move, quiet: Quiet) -> Bool {
  decreases (position.moves_left(), 0)

  next = position.after(move) else return false
  left = spend(quiet, cost_of(house, position, move, next)) else return false
  is_winnable(house, next, left)
}

// The climb is winnable for a teenager who does nothing but wait until this many turns are left.
pub spec fn is_winnable_waiting(
  house: House,
  position: Position,
  until: Turns,
  quiet: Quiet,
) -> Bool {
  decreases position.moves_left()

  if position.is_over() or position.turns_left <= until {
    return is_winnable(house, position, quiet)
  }

  match position.mover {
    :teenager => position.after(:wait) is some(next)
      and is_winnable_waiting(house, next, until, min(quiet + 1, 12))
    :parent => every move: Move {
      if position.after(move) is some(next) { is_winnable_waiting(house, next, until, quiet) }
    }
  }
}

// This holds of the last shift before the hum too, when no more waits are left.
pub proof fn waiting_meets_every_shift(
  house: House,
  position: Position,
  until: Turns,
  quiet: Quiet,
) {
  require position.mover == :parent and not position.is_over()
  claim is_winnable_waiting(house, position, until, quiet) == every move: Move {
    if position.after(move) is some(next) { is_winnable_waiting(house, next, until, quiet) }
  }

  prove every move: Move {
    if position.after(move) is some(next) {
      next.turns_left == position.turns_left
        and is_winnable_after(house, position, move, quiet) == is_winnable(house, next, quiet)
    }
  }
}

// Whoever can win by waiting can win, so the button is never green in a climb that's lost.
pub proof fn waiting_is_a_way_to_win(house: House, position: Position, until: Turns, quiet: Quiet) {
  require is_winnable_waiting(house, position, until, quiet)
  claim is_winnable(house, position, quiet)
  decreases position.moves_left()

  if position.is_over() or position.turns_left <= until { return }
  if position.after(:wait) is some(next) {
    waiting_is_a_way_to_win(house, next, until, min(quiet + 1, 12))
  } else {
    prove every move: Move {
      position.after(move) is none or is_winnable_after(house, position, move, quiet)
    } by {
      if position.after(move) is some(next) { waiting_is_a_way_to_win(house, next, until, quiet) }
    }
  }
}
