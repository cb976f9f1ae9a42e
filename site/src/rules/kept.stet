// What's kept of a game that's under way. The rest is worked out again from its moves, so nothing
// that's been stored can make a position that the rules wouldn't.
import json { Json }
import ./climb { Climb }
import ./nights { Cast, Night }
import ./position { Move }

pub data KeptGame { moves: List<Move>, has_had_help: Bool }
KeptGame is Json { is_saved = true }

pub fn is_under_way(climb: Climb, cast: Cast) -> Bool {
  climb.now().ending() is none and climb.played.any(choice => cast.has(choice.move.role))
}

// Returns none unless every move is legal, and they leave a game that's under way.
pub fn KeptGame.retrace(self, night: Night, cast: Cast) -> Climb? {
  var climb = night.begin(cast)
  for move in @moves {
    if not climb.play(move) { return none }
  }

  if is_under_way(climb, cast) { climb } else { none }
}
