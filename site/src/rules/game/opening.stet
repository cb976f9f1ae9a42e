// Starting a game, and picking up one that was kept.
part of game

// Picks up the first of these games that it can, and otherwise starts as the teenager.
pub fn Game.new(night_number: NightNumber, latest_first: [(Cast, KeptGame)] = []) -> Game {
  claim result.night_number == night_number and result.win() is none
  claim result.waiting_until() is none
  claim if result.kept() is none {
    result.cast == :teenager and result.climb.played.is_empty() and not result.has_had_help
  } else {
    any (cast, kept) in latest_first { result.cast == cast and result.kept() == kept }
  }

  // The game that was played in last comes back, and is worth what it was.
  claim every left: Game {
    if left.night_number == night_number
        and latest_first.first() is some((cast, kept))
        and left.cast == cast
        and left.kept() == kept {
      result.is_same_climb(left) and result.has_had_help == left.has_had_help
    }
  }

  night = night_numbered(night_number)
  for (cast, kept) in latest_first {
    climb = kept.retrace(night, cast) else continue
    return Game { night_number, night, cast, climb, has_had_help: kept.has_had_help }
  }

  Game { night_number, night, cast: :teenager, climb: night.begin(:teenager) }
}

// Picks up the kept game if it can, and otherwise starts afresh.
pub fn Game.begin(edit self, night_number: NightNumber, cast: Cast, kept: KeptGame? = none) {
  claim @night_number == night_number and @cast == cast
  claim @shows_hints == old @shows_hints and @waiting_until() is none
  claim match @kept() {
    some(back) => back.moves == kept?.moves
    none => @climb.played.is_empty() and @has_had_help == @shows_hints
  }

  // A game that was left comes back, and is never worth more for it. It's worth less only if the
  // hints are showing.
  claim every left: Game {
    if left.night_number == night_number
        and left.cast == cast
        and kept is not none
        and left.kept() == kept {
      @is_same_climb(left) and @has_had_help == (left.has_had_help or @shows_hints)
    }
  }

  if night_number != @night_number { @night = night_numbered(night_number) }
  @night_number = night_number
  @cast = cast
  @phase = :playing
  if kept is some(found) and found.retrace(@night, cast) is some(climb) {
    @climb = climb
    @has_had_help = found.has_had_help or @shows_hints
  } else {
    @climb = @night.begin(cast)
    @has_had_help = @shows_hints
  }
}

// Returns none unless the game is under way.
pub fn Game.kept(self) -> KeptGame? {
  spec has_persons_move = any choice in @climb.played {
    (@cast, choice.move.role) is (:both, _) | (:teenager, :teenager) | (:parent, :parent)
  }

  claim (result is not none) == (@is_playing() and has_persons_move)
  claim if result is some(kept) {
    kept.tells_of(@climb, @night, @cast) and kept.has_had_help == @has_had_help
  }

  if not @is_playing() or not is_under_way(@climb, @cast) { return none }
  KeptGame { moves: @climb.played.map(choice => choice.move), has_had_help: @has_had_help }
}

// The night, the players, every move, and the position and the meter at every moment are the same.
spec fn Game.is_same_climb(self, other: Game) -> Bool {
  @night_number == other.night_number
    and @cast == other.cast
    and @climb.played.size == other.climb.played.size
    and (every i in 0..@climb.played.size { @climb.played[i].move == other.climb.played[i].move })
    and is_retraced(other.climb, @climb)
}
