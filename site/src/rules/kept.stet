// What's kept of a game that's under way. The rest is worked out again from its moves, so nothing
// that's been stored can make a position that the rules wouldn't.
import json { Json }
import ./climb { Climb }
import ./nights { Cast, Night }
import ./position { Move }

pub data KeptGame { moves: List<Move>, has_had_help: Bool }
KeptGame is Json { is_saved = true }

pub fn is_under_way(climb: Climb, cast: Cast) -> Bool {
  climb.latest().ending() is none and climb.played.any(choice => cast.has(choice.move.role))
}

// Returns none unless every move is legal, and they leave a game that's under way.
pub fn KeptGame.retrace(self, night: Night, cast: Cast) -> Climb? {
  claim if result is some(back) { @tells_of(back, night, cast) }
  claim every left: Climb {
    if @tells_of(left, night, cast) { result is some(back) and is_retraced(left, back) }
  }

  var climb = night.begin(cast)
  for index, move in @moves {
    invariant climb.played.size == index and opens(climb, night, cast)

    // So far the climb has had just the kept moves.
    invariant every i in 0..index { climb.played[i].move == @moves[i] }
    invariant every left: Climb {
      if @tells_of(left, night, cast) { is_retraced(left, climb) }
    }

    if not climb.play(move) { return none }
  }

  if is_under_way(climb, cast) { climb } else { none }
}

// The climb is under way on that night, and has had just these moves.
pub spec fn KeptGame.tells_of(self, climb: Climb, night: Night, cast: Cast) -> Bool {
  opens(climb, night, cast)
    and is_under_way(climb, cast)
    and climb.played.size == @moves.size
    and every i in 0..@moves.size { climb.played[i].move == @moves[i] }
}

spec fn opens(climb: Climb, night: Night, cast: Cast) -> Bool {
  identical(climb.house, night.house)
    and climb.standings[0].position == night.start
    and climb.standings[0].quiet
      == (if cast == :parent { night.light_sleep } else { night.deep_sleep })
}

// As far as it goes, the climb that's back has been through the same positions with the same meter.
pub spec fn is_retraced(left: Climb, back: Climb) -> Bool {
  back.played.size <= left.played.size and every i in 0..=back.played.size {
    back.standings[i].position == left.standings[i].position
      and back.standings[i].quiet == left.standings[i].quiet
  }
}
