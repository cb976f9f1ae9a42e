import ./rules/nights { nights }
import ./rules/position { Move }

fn first_tones(move: Move) -> List<Tone> {
  var climb = nights[0].begin(:teenager)
  expect climb.play(move)
  tones_for(climb.house, climb.played[0], climb.now())
}

test "only a move that costs something creaks, and the refrigerator is heard starting up" {
  expect first_tones(:step) == [footfall, hum]
  expect first_tones(:stretch) == [creak(4.0), hum]
}
