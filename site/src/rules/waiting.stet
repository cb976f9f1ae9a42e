// The parent's turn while the teenager is waiting for the hum. The teenager won't be free to move
// after the shift, so the ordinary reserves would promise too much.
import ./house { House, Stair, Turns }
import ./position { Move }
import ./solver { Reserve, Solver, is_reserve_waiting }
import ./standing { Choice, Standing, is_accurate, is_choice }
import ./strategy { best_choice }
import ./winnable {
  is_winnable, is_winnable_after, is_winnable_waiting, waiting_is_a_way_to_win,
  waiting_meets_every_shift,
}

// A `WaitingOffer` that has been taken up. Every reserve in its standing counts the waits that are
// still to come.
pub data Waiting { until: Turns, standing: Standing }

// It's the ordinary moment with the same shifts, and each reserve is exact for the waiting.
pub spec fn Waiting.is_accurate(self, house: House, ordinary: Standing) -> Bool {
  (position, reserve) = (ordinary.position, @standing.reserve)

  @standing.position == position
    and @standing.quiet == ordinary.quiet
    and is_reserve_waiting(house, position, @until, reserve)
    and (every stair: Stair {
      @standing.stair_reserves.get(stair) == (if stair == position.stair { reserve } else { none })
    })
    and are_the_shifts(house, ordinary.choices, @until, @standing.choices)
    and @standing.waiting_offer is none
}

spec fn are_the_shifts(house: House, ordinary: [Choice], until: Turns, shifts: [Choice]) -> Bool {
  shifts.size == ordinary.size and every i in 0..shifts.size {
    shifts[i] == Choice { ..ordinary[i], reserve: shifts[i].reserve }
      and is_reserve_waiting(house, shifts[i].to, until, shifts[i].reserve)
  }
}

pub fn Waiting.new(edit solver: Solver, ordinary: Standing, until: Turns) -> Waiting {
  claim result.until == until and result.is_accurate(solver.house, ordinary)
  claim identical(solver.house, old solver.house)

  var choices = List<Choice>()
  for shift in ordinary.choices {
    choices.push(Choice { ..shift, reserve: solver.reserve_waiting(shift.to, until) })
  }

  (position, quiet) = (ordinary.position, ordinary.quiet)
  reserve = solver.reserve_waiting(position, until)
  var stair_reserves = Map<Stair, Reserve>()
  stair_reserves[position.stair] = reserve
  Waiting {
    until,
    standing: Standing { position, quiet, reserve, choices, stair_reserves, waiting_offer: none },
  }
}

// The parent can force a win, and couldn't after this shift.
pub fn Waiting.is_let_go_by(self, shift: Move) -> Bool {
  not @standing.is_safe()
    and @standing.choice(shift) is some(choice)
    and @standing.can_afford(choice.reserve)
}

pub spec fn can_be_won_waiting(house: House, standing: Standing, until: Turns) -> Bool {
  standing.quiet is some(quiet) and is_winnable_waiting(house, standing.position, until, quiet)
}

// A shift's reserve says whether the waiting can be won after it. None takes away a reserve that's
// held, and the waiting never makes one safe that ordinarily isn't.
pub proof fn shifts_foretell(house: House, ordinary: Standing, waiting: Waiting, move: Move) {
  require is_accurate(house, ordinary) and waiting.is_accurate(house, ordinary)
  require ordinary.ending() is none and ordinary.position.mover == :parent
  require ordinary.position.after(move) is not none
  claim waiting.standing.choice(move) is some(shift)
    and ordinary.position.after(move) == shift.to
    and ordinary.quiet is some(quiet)
    and waiting.standing.can_afford(shift.reserve)
      == is_winnable_waiting(house, shift.to, waiting.until, quiet)

  claim if waiting.standing.choice(move) is some(shift) and waiting.standing.is_safe() {
    waiting.standing.can_afford(shift.reserve)
  }

  claim if waiting.standing.choice(move) is some(shift)
      and waiting.standing.can_afford(shift.reserve) {
    ordinary.choice(move) is some(choice) and ordinary.can_afford(choice.reserve)
  }

  next = ordinary.position.after(move) else return
  quiet = ordinary.quiet else return
  waiting_meets_every_shift(house, ordinary.position, waiting.until, quiet)
  prove ordinary.choice(move) is some(choice) and is_choice(house, ordinary.position, choice)
  prove is_winnable_after(house, ordinary.position, move, quiet) == is_winnable(house, next, quiet)
  if is_winnable_waiting(house, next, waiting.until, quiet) {
    waiting_is_a_way_to_win(house, next, waiting.until, quiet)
  }
}

// If the waiting lets the parent force a win, the best shift by its reserves keeps that win.
pub proof fn best_shift_wins(house: House, ordinary: Standing, waiting: Waiting) {
  require is_accurate(house, ordinary) and waiting.is_accurate(house, ordinary)
  require ordinary.ending() is none and ordinary.position.mover == :parent
  require not waiting.standing.is_safe()
  claim best_choice(waiting.standing) is some(best)
    and ordinary.position.after(best.move) == best.to
    and ordinary.quiet is some(quiet)
    and not is_winnable_waiting(house, best.to, waiting.until, quiet)

  quiet = ordinary.quiet else return
  waiting_meets_every_shift(house, ordinary.position, waiting.until, quiet)
  prove any move: Move {
    ordinary.position.after(move) is some(next)
      and not is_winnable_waiting(house, next, waiting.until, quiet)
  }
}
