import ./helpers { played_out }
import ./house { Stair, Turns }
import ./solver { hopeless }
import ./standing { WaitingOffer }

const home = House { creaks: [0, 0, 0, 0, 0, 0, 0, 0, 0, 1, 2, 4], hums: [] }
const near_top = Position { stair: 10, cat: 1, basket: 3, door: :kitchen, turns_left: 2 }

fn climb_with(quiet: Quiet) -> Climb { Climb(home, near_top, quiet) }

test "a climb ends in bed, in a noise or at dawn" {
  expect played_out(climb_with(5), [:stretch]).latest().ending() == :in_bed
  expect played_out(climb_with(4), [:stretch]).latest().ending() == :heard
  expect played_out(climb_with(4), [:wait, :cat_up]).latest().ending() is none
  expect played_out(climb_with(4), [:wait, :cat_up, :stretch]).latest().ending() == :in_bed
  expect played_out(climb_with(4), [:wait, :cat_up, :step]).latest().ending() == :dawn
}

test "nobody moves out of turn, or after the house has woken" {
  var climb = climb_with(1)
  expect not climb.play(:cat_up)
  expect climb.play(:step) and climb.latest().ending() == :heard
  expect not climb.play(:cat_up)
}

test "rewinding gives back the quiet that was spent" {
  var climb = played_out(climb_with(6), [:step, :cat_up, :step])
  climb.rewind(2)
  expect climb.latest().quiet == 4 and climb.latest().position.stair == 11
}

fn offer_of(hums: List<Turns>, stair: Stair) -> WaitingOffer? {
  start = Position { ..near_top, stair, turns_left: 4 }
  Climb(House { ..home, hums }, start, 5).latest().waiting_offer
}

test "the hum to wait for is the next later one, in whatever order they're listed" {
  expect offer_of([1, 4, 2, 9], 10)?.until == 2
  expect offer_of([], 10) is none
  expect offer_of([0, 4, 5], 10) is none
}

test "waiting for the hum needs what's needed then, less what the waits give back" {
  // The wait gives 1, and the stretch into bed costs 5, of which the hum covers 3.
  expect offer_of([3], 10) == WaitingOffer { until: 3, reserve: 1 }

  // The hum comes on the last turn, when bed is still three stairs away.
  expect offer_of([1], 9) == WaitingOffer { until: 1, reserve: hopeless }
}
