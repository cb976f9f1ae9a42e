// A night as it's being played or replayed. The page keeps one of these, so whatever is clicked,
// its claims hold. This file has its states and what's on show, and the parts in game/ act on it.
import ./climb { Climb }
import ./house { Turns }
import ./invent { NightNumber, night_numbered }
import ./kept { KeptGame, is_retraced, is_under_way }
import ./line { Branch, Line, begin_alike, is_marked }
import ./nights { Cast, Night, nights }
import ./position { Move }
import ./standing { Standing, WaitingOffer, can_be_won, is_accurate }
import ./stars { Win }
import ./strategy { best_choice, plays_perfectly }
import ./waiting { Waiting, best_shift_wins, can_be_won_waiting, shifts_foretell }
import ./winnable { is_winnable, waiting_is_a_way_to_win }

part game/opening, game/playing, game/looking_back, game/proofs

pub type Phase =
  | playing
  // From when the teenager starts waiting for the hum, until it's their move again.
  | waiting(Waiting)
  // The night has an ending, or else the person whose turn it was has given up.
  | ended(Review)

// The selected moment is a count of moves. While a line is open, that's on show instead.
pub data Review { selected: Int, line: Line? = none }

pub type Game {
  pub readonly night_number: NightNumber,
  pub readonly night: Night,
  pub readonly cast: Cast,
  pub readonly climb: Climb,
  phase: Phase = :playing,
  pub readonly shows_hints: Bool = false,
  // Whether this attempt has had hints, or a move taken back.
  has_had_help: Bool = false,
}
  // The number, the night and the climb all belong together.
  claim identical(@night, night_numbered(@night_number))
  claim not @night.start.is_over()
  claim identical(@climb.house, @night.house)
  claim @climb.standings[0].position == @night.start
  claim @climb.standings[0].quiet
    == (if @cast == :parent { @night.light_sleep } else { @night.deep_sleep })

  // On a made-up night, whoever plays against the page starts on the side that can win.
  claim if @night_number > nights.size {
    is_winnable(@night.house, @night.start, @night.deep_sleep)
      and not is_winnable(@night.house, @night.start, @night.light_sleep)
  }

  // Nobody plays on past the night's ending.
  claim @climb.latest().ending() is none or @phase is :ended(_)

  // Nobody has given up a game that they could still force, or given up for the page.
  claim if @phase is :ended(_) and @climb.latest().ending() is none {
    @cast.has(@climb.latest().position.mover)
      and can_be_won(@night.house, @climb.latest()) == (@climb.latest().position.mover == :parent)
  }

  // Only a person waits for the hum. It's always the parent's turn, just after a wait, and the hum
  // is the first one after that wait.
  claim if @phase is :waiting(waiting) {
    @cast is :teenager | :both
      and @climb.played.last()?.move == :wait
      and @climb.latest().position.mover == :parent
      and @night.house.next_hum(@climb.standings[@climb.played.size - 1].position.turns_left)
        == waiting.until
  }

  // The waiting's reserves are for this very moment.
  claim if @phase is :waiting(waiting) { waiting.is_accurate(@night.house, @climb.latest()) }

  // Only the button starts the waiting, so once it has stopped, nothing resumes it.
  claim every method except [wait_for_hum] {
    @waiting_until() is none or @waiting_until() == (old self).waiting_until()
  }

  // Nothing else that's clicked makes a move.
  claim every method except [begin, play, wait_for_hum, play_on_from_line] {
    @climb.played.size <= old @climb.played.size
  }

  // The review's moment exists, and its line is about a marked move of this very game.
  claim if @phase is :ended(review) { 0 <= review.selected <= @climb.played.size }
  claim if @phase is :ended(review) and review.line is some(line) { line.explains(@climb) }

  // Hints during play, taking a move back and playing on after the end count as help, and nothing
  // else does. Only a new attempt forgets it.
  claim if @shows_hints and @phase is not :ended(_) { @has_had_help }
  claim every method except [begin] {
    @has_had_help
      == (old @has_had_help
        or (@shows_hints and @is_playing())
        or @climb.played.size < old @climb.played.size
        or (@is_playing() and not (old self).is_playing()))
  }

  // An attempt keeps its night and its players, so a win can't be set up by playing both sides.
  claim every method except [begin] { @night_number == old @night_number and @cast == old @cast }

  // Only a move brings a win, and its stars don't change for as long as it's announced.
  claim every method except [play] { @win() is none or @win() == (old self).win() }

pub fn Game.is_playing(self) -> Bool { @phase is not :ended(_) }

fn Game.is_given_up(self) -> Bool {
  claim if result { @win() is none and @kept() is none }

  not @is_playing() and @climb.latest().ending() is none
}

// The turn of the hum that's being waited for.
pub fn Game.waiting_until(self) -> Turns? {
  if @phase is :waiting(waiting) { waiting.until } else { none }
}

// The moment of the real game that's selected, as a count of moves.
pub fn Game.shown_index(self) -> Int {
  claim 0 <= result <= @climb.played.size
  claim if @is_playing() { result == @climb.played.size }

  if @phase is :ended(review) { review.selected } else { @climb.played.size }
}

pub fn Game.line(self) -> read Line? {
  if @phase is :ended(review) and review.line is some(line) { line } else { none }
}

// The teenager can force a win, after making any waits that are still to come.
spec fn Game.is_teenager_ahead(self) -> Bool {
  match @waiting_until() {
    some(until) => can_be_won_waiting(@night.house, @climb.latest(), until)
    none => can_be_won(@night.house, @climb.latest())
  }
}

// The latest moment, with the reserves that hold for play. The page gets it from `shown`.
fn Game.now_counting_waits(self) -> read Standing {
  claim result.is_safe() == @is_teenager_ahead()

  if @phase is :waiting(waiting) { waiting.standing } else { @climb.latest() }
}

pub fn Game.shown(self) -> read Standing {
  // Its prices and reserves are those of the night's own house.
  claim if @phase is :waiting(waiting) {
    Waiting { until: waiting.until, standing: result }.is_accurate(@night.house, @climb.latest())
  } else {
    is_accurate(@night.house, result)
  }

  claim if @is_playing() { identical(result, @now_counting_waits()) }

  :ended(review) = @phase else return @now_counting_waits()
  match review.line {
    some(line) => line.climb.standings[line.shown_index]
    none => @climb.standings[review.selected]
  }
}

// The win to announce, if there is one.
pub fn Game.win(self) -> Win? {
  // Only beating the page counts.
  spec outcome = (@cast, @climb.latest().ending())
  claim (result is not none)
    == (outcome is (:teenager, some(:in_bed)) | (:parent, some(:heard | :dawn)))
  claim if result is some(win) {
    win.night == @night_number
      and win.as_parent == (@cast == :parent)
      and win.stars() == (if @has_had_help { 1 } else { 2 })
  }

  ending = try @climb.latest().ending()
  if @cast != (if ending == :in_bed { Cast.teenager } else { Cast.parent }) { return none }
  Win { night: @night_number, as_parent: @cast == :parent, is_unaided: not @has_had_help }
}

// Hints in the review of a finished climb come too late to help.
pub fn Game.toggle_hints(edit self) {
  if @is_playing() { @has_had_help = true }
  @shows_hints = not @shows_hints
}
