// What `Game.play` claims, and the lemmas about whole moves. The page runs none of this.
part of game

spec fn Game.allows(self, move: Move) -> Bool {
  @is_playing() and @climb.latest().position.after(move) is not none
}

// A legal move is made, and is followed by one wait if the hum hasn't come. Any other does nothing.
spec fn adds_just_the_move(before: Game, move: Move, after: Game) -> Bool {
  if not before.allows(move) { return identical(after, before) }

  (count, turn) = (before.climb.played.size, before.climb.latest().position.turns_left)
  if before.waiting_until() is some(until) and until != turn {
    begin_alike(before.climb, after.climb, count)
      and after.climb.played.size == count + 2
      and after.climb.played[count].move == move
      and after.climb.played[count + 1].move == :wait
      and after.waiting_until() == until
  } else {
    after.climb.standings == before.climb.standings + [after.climb.latest()]
      and after.climb.played.last()?.move == move
      and after.shown_index() == after.climb.played.size
      and after.waiting_until() is none
  }
}

// A move that nobody asked for is never made once the waiting has stopped, or during a hum. When
// the waiting ends by itself, it's the teenager's move and the refrigerator is humming.
spec fn waits_only_until_the_hum(before: Game, after: Game) -> Bool {
  (hums, now) = (after.night.house.hums, after.climb.latest().position)
  was_waiting = before.waiting_until() is not none

  (every i in before.climb.played.size + 1..after.climb.played.size {
    was_waiting and not hums.has(after.climb.standings[i].position.turns_left)
  })
    and if was_waiting and after.waiting_until() is none {
      after.is_playing() and now.mover == :teenager and hums.has(now.turns_left)
    }
}

// What was on show comes true, whatever the game adds to the move. No shift takes away a reserve
// that was held, and each move leaves the climb safe exactly when its own figure said so.
spec fn keeps_its_promises(before: Game, move: Move, after: Game) -> Bool {
  if not before.allows(move) { return true }

  (promised, is_safe) = (before.shown(), after.shown().is_safe())
  (if move.role == :parent and promised.is_safe() { is_safe })
    and promised.choice(move) is some(choice)
    and is_safe == promised.can_afford(choice.reserve)
}

// The button leaves the game that pressing Wait would have, apart from knowing when to stop.
pub proof fn the_button_presses_wait(game: Game) {
  require game.waiting_offer() is not none
  claim if after_button(game) is some(pressed) and after_move(game, :wait) is some(by_hand) {
    pressed.is_same_but_for_waiting(by_hand)
  }
}

// So does each shift after it, given the same shift.
pub proof fn the_waiting_presses_wait(game: Game, shift: Move) {
  require game.waiting_until() is not none and game.climb.latest().position.after(shift) is not none

  spec is_humming = game.night.house.hums.has(game.climb.latest().position.turns_left)
  claim if after_move(game, shift) is some(pressed)
      and after_move(Game { ..game, phase: :playing }, shift) is some(shifted)
      and after_move(shifted, :wait) is some(waited) {
    pressed.is_same_but_for_waiting(if is_humming { shifted } else { waited })
  }
}

// Working out the waiting's reserves may also add to what the climb's solver remembers.
spec fn Game.is_same_but_for_waiting(self, other: Game) -> Bool {
  @is_playing()
    and identical(Game { ..self, phase: :playing, climb: other.climb }, other)
    and identical(@climb.standings, other.climb.standings)
    and identical(@climb.played, other.climb.played)
}

// The page always finds a move, and never lets a win go. Nor does the review, which knows only of
// ordinary waits, ever mark that move.
pub proof fn the_page_keeps_its_win(game: Game) {
  require game.is_playing()
  claim game.best_move() is some(move)
    and game.climb.latest().choice(move) is some(choice)
    and game.climb.latest().can_afford(choice.reserve) == game.climb.latest().is_safe()
    and after_move(game, move) is some(next)
    and next.shown().is_safe() == game.shown().is_safe()

  (house, now) = (game.night.house, game.climb.latest())
  plays_perfectly(house, now)
  if game.phase is :waiting(waiting) and best_choice(now) is some(usual) {
    shifts_foretell(house, now, waiting, usual.move)
    if not waiting.standing.is_safe() {
      best_shift_wins(house, now, waiting)
      if best_choice(waiting.standing) is some(best) {
        shifts_foretell(house, now, waiting, best.move)
      }
    }
  }
}

// These are just for the claims above, which can only name an edit's outcome as an optional.
fn after_button(take game: Game) -> Game? {
  game.wait_for_hum()
  game
}

fn after_move(take game: Game, move: Move) -> Game? {
  game.play(move)
  game
}
