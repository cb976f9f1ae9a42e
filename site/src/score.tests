import ./rules/helpers { played_out }
import ./rules/nights { nights }
import ./rules/position { Move }

fn first_tones(move: Move) -> List<Tone> {
  climb = played_out(nights[0].begin(:teenager), [move])
  tones_for(climb.house, climb.played[0], climb.latest())
}

test "only a move that costs something creaks, and the refrigerator is heard starting up" {
  expect first_tones(:step) == [footfall, hum]
  expect first_tones(:stretch) == [creak(4.0), hum]
}
