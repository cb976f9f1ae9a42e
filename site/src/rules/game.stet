// A night as it's being played or replayed. The page keeps one of these, so whatever is clicked,
// its claims hold.
import ./climb { Climb }
import ./house { Turns }
import ./invent { NightNumber, night_numbered }
import ./kept { KeptGame, is_retraced, is_under_way }
import ./line { Branch, Line, begin_alike, is_marked }
import ./nights { Cast, Night, nights }
import ./position { Move }
import ./standing { Standing, WaitingOffer, can_be_won, is_accurate }
import ./stars { Win }
import ./strategy { best_choice, plays_perfectly }
import ./waiting { Waiting, best_shift_wins, can_be_won_waiting, shifts_foretell }
import ./winnable { is_winnable, waiting_is_a_way_to_win }

pub type Phase =
  | playing
  // From when the teenager starts waiting for the hum, until it's their move again.
  | waiting(Waiting)
  // The night has an ending, or else the person whose turn it was has given up.
  | ended(Review)

// The selected moment is a count of moves. While a line is open, that's on show instead.
pub data Review { selected: Int, line: Line? = none }

pub type Game {
  pub readonly night_number: NightNumber,
  pub readonly night: Night,
  pub readonly cast: Cast,
  pub readonly climb: Climb,
  phase: Phase = :playing,
  pub readonly shows_hints: Bool = false,
  // Whether this attempt has had hints, or a move taken back.
  has_had_help: Bool = false,
}
  // The number, the night and the climb all belong together.
  claim identical(@night, night_numbered(@night_number))
  claim not @night.start.is_over()
  claim identical(@climb.house, @night.house)
  claim @climb.standings[0].position == @night.start
  claim @climb.standings[0].quiet
    == (if @cast == :parent { @night.light_sleep } else { @night.deep_sleep })

  // On a made-up night, whoever plays against the page starts on the side that can win.
  claim if @night_number > nights.size {
    is_winnable(@night.house, @night.start, @night.deep_sleep)
      and not is_winnable(@night.house, @night.start, @night.light_sleep)
  }

  // Nobody plays on past the night's ending.
  claim @climb.latest().ending() is none or @phase is :ended(_)

  // Nobody has given up a game that they could still force, or given up for the page.
  claim if @phase is :ended(_) and @climb.latest().ending() is none {
    @cast.has(@climb.latest().position.mover)
      and can_be_won(@night.house, @climb.latest()) == (@climb.latest().position.mover == :parent)
  }

  // Only a person waits for the hum. It's always the parent's turn, just after a wait, and the hum
  // is the first one after that wait.
  claim if @phase is :waiting(waiting) {
    @cast is :teenager | :both
      and @climb.played.last()?.move == :wait
      and @climb.latest().position.mover == :parent
      and @night.house.next_hum(@climb.standings[@climb.played.size - 1].position.turns_left)
        == waiting.until
  }

  // The waiting's reserves are for this very moment.
  claim if @phase is :waiting(waiting) { waiting.is_accurate(@night.house, @climb.latest()) }

  // Only the button starts the waiting, so once it has stopped, nothing resumes it.
  claim every method except [wait_for_hum] {
    @waiting_until() is none or @waiting_until() == (old self).waiting_until()
  }

  // Nothing else that's clicked makes a move.
  claim every method except [begin, play, wait_for_hum, play_on_from_line] {
    @climb.played.size <= old @climb.played.size
  }

  // The review's moment exists, and its line is about a marked move of this very game.
  claim if @phase is :ended(review) { 0 <= review.selected <= @climb.played.size }
  claim if @phase is :ended(review) and review.line is some(line) { line.explains(@climb) }

  // Hints during play, taking a move back and playing on after the end count as help, and nothing
  // else does. Only a new attempt forgets it.
  claim if @shows_hints and @phase is not :ended(_) { @has_had_help }
  claim every method except [begin] {
    @has_had_help
      == (old @has_had_help
        or (@shows_hints and @is_playing())
        or @climb.played.size < old @climb.played.size
        or (@is_playing() and not (old self).is_playing()))
  }

  // An attempt keeps its night and its players, so a win can't be set up by playing both sides.
  claim every method except [begin] { @night_number == old @night_number and @cast == old @cast }

  // Only a move brings a win, and its stars don't change for as long as it's announced.
  claim every method except [play] { @win() is none or @win() == (old self).win() }

// Picks up the first of these games that it can, and otherwise starts as the teenager.
pub fn Game.new(night_number: NightNumber, latest_first: [(Cast, KeptGame)] = []) -> Game {
  claim result.night_number == night_number and result.win() is none
  claim result.waiting_until() is none
  claim if result.kept() is none {
    result.cast == :teenager and result.climb.played.is_empty() and not result.has_had_help
  } else {
    any (cast, kept) in latest_first { result.cast == cast and result.kept() == kept }
  }

  // The game that was played in last comes back, and is worth what it was.
  claim every left: Game {
    if left.night_number == night_number
        and latest_first.first() is some((cast, kept))
        and left.cast == cast
        and left.kept() == kept {
      result.is_same_climb(left) and result.has_had_help == left.has_had_help
    }
  }

  night = night_numbered(night_number)
  for (cast, kept) in latest_first {
    climb = kept.retrace(night, cast) else continue
    return Game { night_number, night, cast, climb, has_had_help: kept.has_had_help }
  }

  Game { night_number, night, cast: :teenager, climb: night.begin(:teenager) }
}

// Returns none unless the game is under way.
pub fn Game.kept(self) -> KeptGame? {
  spec has_persons_move = any choice in @climb.played {
    (@cast, choice.move.role) is (:both, _) | (:teenager, :teenager) | (:parent, :parent)
  }

  claim (result is not none) == (@is_playing() and has_persons_move)
  claim if result is some(kept) {
    kept.tells_of(@climb, @night, @cast) and kept.has_had_help == @has_had_help
  }

  if not @is_playing() or not is_under_way(@climb, @cast) { return none }
  KeptGame { moves: @climb.played.map(choice => choice.move), has_had_help: @has_had_help }
}

// The night, the players, every move, and the position and the meter at every moment are the same.
spec fn Game.is_same_climb(self, other: Game) -> Bool {
  @night_number == other.night_number
    and @cast == other.cast
    and @climb.played.size == other.climb.played.size
    and (every i in 0..@climb.played.size { @climb.played[i].move == other.climb.played[i].move })
    and is_retraced(other.climb, @climb)
}

pub fn Game.is_playing(self) -> Bool { @phase is not :ended(_) }

fn Game.is_given_up(self) -> Bool { not @is_playing() and @climb.latest().ending() is none }

// The turn of the hum that's being waited for.
pub fn Game.waiting_until(self) -> Turns? {
  if @phase is :waiting(waiting) { waiting.until } else { none }
}

// The moment of the real game that's selected, as a count of moves.
pub fn Game.shown_index(self) -> Int {
  claim 0 <= result <= @climb.played.size
  claim if @is_playing() { result == @climb.played.size }

  if @phase is :ended(review) { review.selected } else { @climb.played.size }
}

pub fn Game.line(self) -> read Line? {
  if @phase is :ended(review) and review.line is some(line) { line } else { none }
}

// The teenager can force a win, after making any waits that are still to come.
spec fn Game.is_teenager_ahead(self) -> Bool {
  match @waiting_until() {
    some(until) => can_be_won_waiting(@night.house, @climb.latest(), until)
    none => can_be_won(@night.house, @climb.latest())
  }
}

// The latest moment, with the reserves that hold for play. The page gets it from `shown`.
fn Game.now_counting_waits(self) -> read Standing {
  claim result.is_safe() == @is_teenager_ahead()

  if @phase is :waiting(waiting) { waiting.standing } else { @climb.latest() }
}

pub fn Game.can_give_up(self) -> Bool {
  claim result
    == (@is_playing() and match @climb.latest().position.mover {
      :teenager => @cast is :teenager | :both and not @is_teenager_ahead()
      :parent => @cast is :parent | :both and @is_teenager_ahead()
    })

  mover = @climb.latest().position.mover
  @is_playing() and @cast.has(mover) and @now_counting_waits().is_safe() == (mover == :parent)
}

// Returns none unless it's the turn of a teenager who is a person, and a later turn hums.
pub fn Game.waiting_offer(self) -> WaitingOffer? {
  spec now = @climb.latest().position
  claim (result is not none)
    == (@is_playing()
      and @cast is :teenager | :both
      and now.mover == :teenager
      and any turn in 1..now.turns_left { @night.house.hums.has(turn) })

  if @is_playing() and @cast.has(:teenager) { @climb.latest().waiting_offer } else { none }
}

// What the page would play for whoever's turn it is. Returns none if the night has ended.
pub fn Game.best_move(self) -> Move? {
  usual = try best_choice(@climb.latest())?.move

  // The usual shift comes first, since it still wins if the waiting is stopped.
  if @phase is :waiting(waiting) and waiting.is_let_go_by(usual) {
    return best_choice(waiting.standing)?.move
  }

  usual
}

pub fn Game.shown(self) -> read Standing {
  // Its prices and reserves are those of the night's own house.
  claim if @phase is :waiting(waiting) {
    Waiting { until: waiting.until, standing: result }.is_accurate(@night.house, @climb.latest())
  } else {
    is_accurate(@night.house, result)
  }

  claim if @is_playing() { identical(result, @now_counting_waits()) }

  :ended(review) = @phase else return @now_counting_waits()
  match review.line {
    some(line) => line.climb.standings[line.shown_index]
    none => @climb.standings[review.selected]
  }
}

// The win to announce, if there is one.
pub fn Game.win(self) -> Win? {
  // Only beating the page counts.
  spec outcome = (@cast, @climb.latest().ending())
  claim (result is not none)
    == (outcome is (:teenager, some(:in_bed)) | (:parent, some(:heard | :dawn)))
  claim if result is some(win) {
    win.night == @night_number
      and win.as_parent == (@cast == :parent)
      and win.stars() == (if @has_had_help { 1 } else { 2 })
  }

  ending = try @climb.latest().ending()
  if @cast != (if ending == :in_bed { Cast.teenager } else { Cast.parent }) { return none }
  Win { night: @night_number, as_parent: @cast == :parent, is_unaided: not @has_had_help }
}

// Picks up the kept game if it can, and otherwise starts afresh.
pub fn Game.begin(edit self, night_number: NightNumber, cast: Cast, kept: KeptGame? = none) {
  claim @night_number == night_number and @cast == cast
  claim @shows_hints == old @shows_hints and @waiting_until() is none
  claim match @kept() {
    some(back) => back.moves == kept?.moves
    none => @climb.played.is_empty() and @has_had_help == @shows_hints
  }

  // A game that was left comes back, and is never worth more for it. It's worth less only if the
  // hints are showing.
  claim every left: Game {
    if left.night_number == night_number
        and left.cast == cast
        and kept is not none
        and left.kept() == kept {
      @is_same_climb(left) and @has_had_help == (left.has_had_help or @shows_hints)
    }
  }

  if night_number != @night_number { @night = night_numbered(night_number) }
  @night_number = night_number
  @cast = cast
  @phase = :playing
  if kept is some(found) and found.retrace(@night, cast) is some(climb) {
    @climb = climb
    @has_had_help = found.has_had_help or @shows_hints
  } else {
    @climb = @night.begin(cast)
    @has_had_help = @shows_hints
  }
}

// Does nothing if the move isn't legal, or the game has ended. If the teenager is waiting for a hum
// that hasn't come, their next wait follows at once.
pub fn Game.play(edit self, move: Move) {
  spec before = (old @climb).latest()
  spec is_legal = (old self).is_playing() and before.position.after(move) is not none
  spec waits_on = (old self).waiting_until() is some(until) and until != before.position.turns_left
  claim if not is_legal { identical(self, old self) }
  claim if is_legal and not waits_on {
    @climb.standings == old @climb.standings + [@climb.latest()]
      and @climb.played.last()?.move == move
      and @shown_index() == @climb.played.size
      and @waiting_until() is none
  }

  spec count = old @climb.played.size
  claim if is_legal and waits_on {
    begin_alike(old @climb, @climb, count)
      and @climb.played.size == count + 2
      and @climb.played[count].move == move
      and @climb.played[count + 1].move == :wait
      and @waiting_until() == (old self).waiting_until()
  }

  // A move that nobody asked for is never made once the waiting has stopped, or during a hum.
  claim every i in count + 1..@climb.played.size {
    (old self).waiting_until() is not none
      and not @night.house.hums.has(@climb.standings[i].position.turns_left)
  }

  // When the waiting ends by itself, it's the teenager's move and the refrigerator is humming.
  claim if (old self).waiting_until() is not none and @waiting_until() is none {
    @is_playing()
      and @climb.latest().position.mover == :teenager
      and @night.house.hums.has(@climb.latest().position.turns_left)
  }

  // What was on show comes true, whatever the game adds to the move. No shift takes away a reserve
  // that was held, and each move leaves the climb safe exactly when its own figure said so.
  spec promised = (old self).shown()
  claim if is_legal and move.role == :parent and promised.is_safe() { @shown().is_safe() }
  claim if is_legal {
    promised.choice(move) is some(choice)
      and @shown().is_safe() == promised.can_afford(choice.reserve)
  }

  proof {
    if is_legal and @phase is :waiting(waiting) {
      shifts_foretell(@night.house, before, waiting, move)
    }
  }

  awaited = @waiting_until()
  if not @is_playing() or not @climb.play(move) { return }
  if awaited is some(until) and until != @climb.latest().position.turns_left {
    _ = @climb.play(:wait)
    @phase = :waiting(@climb.appraise_waiting(until))
  } else if @climb.latest().ending() is none {
    @phase = :playing
  } else {
    @phase = :ended(Review { selected: @climb.played.size })
  }
}

// Makes the first wait. Does nothing unless waiting for the hum is offered.
pub fn Game.wait_for_hum(edit self) {
  claim if (old self).waiting_offer() is some(offer) {
    @climb.standings == old @climb.standings + [@climb.latest()]
      and @climb.played.last()?.move == :wait
      and @waiting_until() == offer.until
      and @has_had_help == old @has_had_help
      and @shown().is_safe() == (old self).shown().can_afford(offer.reserve)
  } else {
    identical(self, old self)
  }

  offer = @waiting_offer() else return
  spec before = @climb.latest()
  prove before.can_afford(offer.reserve) == can_be_won_waiting(@night.house, before, offer.until)
  _ = @climb.play(:wait)
  prove can_be_won_waiting(@night.house, @climb.latest(), offer.until)
    == can_be_won_waiting(@night.house, before, offer.until)
  @phase = :waiting(@climb.appraise_waiting(offer.until))
}

// Does nothing unless it's the turn of a person who can't force a win.
pub fn Game.give_up(edit self) {
  claim if (old self).can_give_up() {
    identical(self, Game { ..old self, phase: :ended(Review { selected: @climb.played.size }) })
  } else {
    identical(self, old self)
  }

  claim @is_given_up() == ((old self).is_given_up() or (old self).can_give_up())
  claim if @is_given_up() { @win() is none and @kept() is none }

  if not @can_give_up() { return }

  // A parent who can't win even with the waits to come can't win without them, as the review sees
  // it.
  if @phase is :waiting(waiting) and @climb.latest().quiet is some(quiet) {
    proof waiting_is_a_way_to_win(@night.house, @climb.latest().position, waiting.until, quiet)
  }

  @phase = :ended(Review { selected: @climb.played.size })
}

// Hints in the review of a finished climb come too late to help.
pub fn Game.toggle_hints(edit self) {
  if @is_playing() { @has_had_help = true }
  @shows_hints = not @shows_hints
}

// Does nothing unless that's an earlier moment, or the one at which the game was given up.
pub fn Game.go_back_to(edit self, move_count: Int) {
  spec end = old @climb.played.size
  claim if 0 <= move_count < end or (move_count == end and (old self).is_given_up()) {
    @is_playing()
      and @climb.latest() == (old @climb.standings)[move_count]
      and @has_had_help
      and @waiting_until() is none
  } else {
    identical(self, old self)
  }

  if not (0 <= move_count <= @climb.played.size) { return }
  if move_count == @climb.played.size and not @is_given_up() { return }
  @climb.rewind(move_count)
  @phase = :playing
  @has_had_help = true
}

// Does nothing unless the game has ended, and has such a moment.
pub fn Game.show(edit self, index: Int) {
  claim @is_same_but_for_review(old self) and identical(@line(), (old self).line())
  claim if not @is_playing() and 0 <= index < @climb.standings.size { @shown_index() == index }

  if not (0 <= index <= @climb.played.size) { return }
  if edit @phase is :ended(review) { review.selected = index }
}

// Does nothing unless the game has ended, and that move is marked.
pub fn Game.open_line(edit self, index: Int, branch: Branch) {
  claim @is_same_but_for_line(old self)
  claim if not @is_playing() and is_marked(@climb, index) {
    @line() is some(line)
      and line.branch == branch
      and line.start_index == index
      and line.shown_index == index
  }

  if not is_marked(@climb, index) { return }
  if edit @phase is :ended(review) { review.line = Line(@climb, index, branch) }
}

// Does nothing unless a line is open, and has such a moment.
pub fn Game.show_in_line(edit self, index: Int) {
  claim @is_same_but_for_line(old self)

  if edit @phase is :ended(review) and edit review.line is some(line) { line.show(index) }
}

pub fn Game.close_line(edit self) {
  claim @is_same_but_for_line(old self) and @line() is none

  if edit @phase is :ended(review) { review.line = none }
}

// If the other game is still being played, nothing differs at all.
spec fn Game.is_same_but_for_review(self, other: Game) -> Bool {
  if other.is_playing() { return identical(self, other) }
  not @is_playing() and identical(self, Game { ..other, phase: @phase })
}

spec fn Game.is_same_but_for_line(self, other: Game) -> Bool {
  @is_same_but_for_review(other) and @shown_index() == other.shown_index()
}

// Makes the line the real game, as far as the moment on show. Does nothing at the line's ending.
pub fn Game.play_on_from_line(edit self) {
  claim if (old self).line() is some(line) and (old self).shown().ending() is none {
    @is_playing()
      and @has_had_help
      and @climb.played.size == line.shown_index
      and begin_alike(line.climb, @climb, line.shown_index)
      and begin_alike(old @climb, @climb, line.start_index)
  } else {
    identical(self, old self)
  }

  if @shown().ending() is not none { return }
  :ended(Review { line: some(line), .. }) = @phase else return
  @climb = line.climb
  @climb.rewind(line.shown_index)
  @phase = :playing
  @has_had_help = true
}

// The button leaves the game that pressing Wait would have, apart from knowing when to stop.
pub proof fn the_button_presses_wait(game: Game) {
  require game.waiting_offer() is not none
  claim if after_button(game) is some(pressed) and after_move(game, :wait) is some(by_hand) {
    pressed.is_same_but_for_waiting(by_hand)
  }
}

// So does each shift after it, given the same shift.
pub proof fn the_waiting_presses_wait(game: Game, shift: Move) {
  require game.waiting_until() is not none and game.climb.latest().position.after(shift) is not none

  spec is_humming = game.night.house.hums.has(game.climb.latest().position.turns_left)
  claim if after_move(game, shift) is some(pressed)
      and after_move(Game { ..game, phase: :playing }, shift) is some(shifted)
      and after_move(shifted, :wait) is some(waited) {
    pressed.is_same_but_for_waiting(if is_humming { shifted } else { waited })
  }
}

// Working out the waiting's reserves may also add to what the climb's solver remembers.
spec fn Game.is_same_but_for_waiting(self, other: Game) -> Bool {
  @is_playing()
    and identical(Game { ..self, phase: :playing, climb: other.climb }, other)
    and identical(@climb.standings, other.climb.standings)
    and identical(@climb.played, other.climb.played)
}

// The page always finds a move, and never lets a win go. Nor does the review, which knows only of
// ordinary waits, ever mark that move.
pub proof fn the_page_keeps_its_win(game: Game) {
  require game.is_playing()
  claim game.best_move() is some(move)
    and game.climb.latest().choice(move) is some(choice)
    and game.climb.latest().can_afford(choice.reserve) == game.climb.latest().is_safe()
    and after_move(game, move) is some(next)
    and next.shown().is_safe() == game.shown().is_safe()

  (house, now) = (game.night.house, game.climb.latest())
  plays_perfectly(house, now)
  if game.phase is :waiting(waiting) and best_choice(now) is some(usual) {
    shifts_foretell(house, now, waiting, usual.move)
    if not waiting.standing.is_safe() {
      best_shift_wins(house, now, waiting)
      if best_choice(waiting.standing) is some(best) {
        shifts_foretell(house, now, waiting, best.move)
      }
    }
  }
}

// These are just for the claims above, which can only name an edit's outcome as an optional.
fn after_button(take game: Game) -> Game? {
  game.wait_for_hum()
  game
}

fn after_move(take game: Game, move: Move) -> Game? {
  game.play(move)
  game
}
