// Making a move, waiting for the hum and giving up.
part of game

// Does nothing if the move isn't legal, or the game has ended. If the teenager is waiting for a hum
// that hasn't come, their next wait follows at once.
pub fn Game.play(edit self, move: Move) {
  claim adds_just_the_move(old self, move, self)
  claim waits_only_until_the_hum(old self, self)
  claim keeps_its_promises(old self, move, self)

  proof {
    if @allows(move) and @phase is :waiting(waiting) {
      shifts_foretell(@night.house, @climb.latest(), waiting, move)
    }
  }

  awaited = @waiting_until()
  if not @is_playing() or not @climb.play(move) { return }
  if awaited is some(until) and until != @climb.latest().position.turns_left {
    _ = @climb.play(:wait)
    @phase = :waiting(@climb.appraise_waiting(until))
  } else if @climb.latest().ending() is none {
    @phase = :playing
  } else {
    @phase = :ended(Review { selected: @climb.played.size })
  }
}

// Returns none unless it's the turn of a teenager who is a person, and a later turn hums.
pub fn Game.waiting_offer(self) -> WaitingOffer? {
  spec now = @climb.latest().position
  claim (result is not none)
    == (@is_playing()
      and @cast is :teenager | :both
      and now.mover == :teenager
      and any turn in 1..now.turns_left { @night.house.hums.has(turn) })

  if @is_playing() and @cast.has(:teenager) { @climb.latest().waiting_offer } else { none }
}

// Makes the first wait. Does nothing unless waiting for the hum is offered.
pub fn Game.wait_for_hum(edit self) {
  claim if (old self).waiting_offer() is some(offer) {
    @climb.standings == old @climb.standings + [@climb.latest()]
      and @climb.played.last()?.move == :wait
      and @waiting_until() == offer.until
      and @has_had_help == old @has_had_help
      and @shown().is_safe() == (old self).shown().can_afford(offer.reserve)
  } else {
    identical(self, old self)
  }

  offer = @waiting_offer() else return
  spec before = @climb.latest()
  prove before.can_afford(offer.reserve) == can_be_won_waiting(@night.house, before, offer.until)
  _ = @climb.play(:wait)
  prove can_be_won_waiting(@night.house, @climb.latest(), offer.until)
    == can_be_won_waiting(@night.house, before, offer.until)
  @phase = :waiting(@climb.appraise_waiting(offer.until))
}

// What the page would play for whoever's turn it is. Returns none if the night has ended.
pub fn Game.best_move(self) -> Move? {
  usual = try best_choice(@climb.latest())?.move

  // The usual shift comes first, since it still wins if the waiting is stopped.
  if @phase is :waiting(waiting) and waiting.is_let_go_by(usual) {
    return best_choice(waiting.standing)?.move
  }

  usual
}

pub fn Game.can_give_up(self) -> Bool {
  claim result
    == (@is_playing() and match @climb.latest().position.mover {
      :teenager => @cast is :teenager | :both and not @is_teenager_ahead()
      :parent => @cast is :parent | :both and @is_teenager_ahead()
    })

  mover = @climb.latest().position.mover
  @is_playing() and @cast.has(mover) and @now_counting_waits().is_safe() == (mover == :parent)
}

// Does nothing unless it's the turn of a person who can't force a win.
pub fn Game.give_up(edit self) {
  claim if (old self).can_give_up() {
    identical(self, Game { ..old self, phase: :ended(Review { selected: @climb.played.size }) })
  } else {
    identical(self, old self)
  }

  claim @is_given_up() == ((old self).is_given_up() or (old self).can_give_up())

  if not @can_give_up() { return }

  // A parent who can't win even with the waits to come can't win without them, as the review sees
  // it.
  if @phase is :waiting(waiting) and @climb.latest().quiet is some(quiet) {
    proof waiting_is_a_way_to_win(@night.house, @climb.latest().position, waiting.until, quiet)
  }

  @phase = :ended(Review { selected: @climb.played.size })
}
