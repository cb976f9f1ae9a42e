// A night as it's being played or replayed. The page keeps one of these, so whatever is clicked, its
// claims hold.
import ./climb { Climb }
import ./invent { NightNumber, night_numbered }
import ./nights { Cast, Night }
import ./position { Move }
import ./standing { Standing, is_accurate }

pub type Game {
  pub readonly night_number: NightNumber,
  pub readonly night: Night,
  pub readonly cast: Cast,
  pub readonly climb: Climb,
  // The moment that's on show, as a count of moves.
  pub readonly shown_index: Int = 0,
}
  // The number, the night and the climb all belong together.
  claim identical(@night, night_numbered(@night_number))
  claim identical(@climb.house, @night.house)
  claim @climb.standings[0].position == @night.start
  claim @climb.standings[0].quiet == (if @cast == :parent { @night.light_sleep } else { @night.deep_sleep })

  // The moment on show exists, and until the climb ends it's the latest one.
  claim 0 <= @shown_index <= @climb.played.size
  claim if @climb.now().ending() is none { @shown_index == @climb.played.size }

pub fn Game.new(night_number: NightNumber) -> Game {
  claim result.night_number == night_number and result.climb.played.is_empty()

  night = night_numbered(night_number)
  Game { night_number, night, cast: :teenager, climb: night.begin(:teenager) }
}

pub fn Game.is_playing(self) -> Bool { @climb.now().ending() is none }

pub fn Game.shown(self) -> read Standing {
  // Its prices and reserves are those of the house that's drawn.
  claim is_accurate(@night.house, result)
  claim if @is_playing() { identical(result, @climb.now()) }

  @climb.standings[@shown_index]
}

pub fn Game.begin(edit self, night_number: NightNumber, cast: Cast) {
  claim @night_number == night_number and @cast == cast and @climb.played.is_empty()

  if night_number != @night_number { @night = night_numbered(night_number) }
  @night_number = night_number
  @cast = cast
  @climb = @night.begin(cast)
  @shown_index = 0
}

// Returns false if the move isn't legal, or the climb has ended.
pub fn Game.play(edit self, move: Move) -> Bool {
  if not @climb.play(move) { return false }
  @shown_index = @climb.played.size
  true
}

// Does nothing unless that's an earlier moment.
pub fn Game.go_back_to(edit self, move_count: Int) {
  claim if 0 <= move_count < old @climb.played.size {
    @is_playing() and @climb.now() == (old @climb.standings)[move_count]
  } else {
    identical(self, old self)
  }

  if not (0 <= move_count < @climb.played.size) { return }
  @climb.rewind(move_count)
  @shown_index = move_count
}

// Does nothing unless the climb has ended, and has such a moment.
pub fn Game.show(edit self, index: Int) {
  claim identical(self, Game { ..old self, shown_index: @shown_index })

  if not @is_playing() and 0 <= index <= @climb.played.size { @shown_index = index }
}
