import ./house { Creak, Door }
import ./position { Obstacle, Perch }

const home = House { creaks: [0, 0, 0, 0, 0, 0, 0, 0, 0, 1, 2, 4], hums: [] }
const near_top = Position { stair: 10, cat: 1, basket: 3, door: :kitchen, turns_left: 2 }

fn played_out(quiet: Quiet, moves: [Move]) -> Climb {
  var climb = Climb(home, near_top, quiet)
  for move in moves { expect climb.play(move) }
  climb
}

test "a climb ends in bed, in a noise or at dawn" {
  expect played_out(5, [:stretch]).now().ending() == :in_bed
  expect played_out(4, [:stretch]).now().ending() == :heard
  expect played_out(4, [:wait, :cat_up]).now().ending() is none
  expect played_out(4, [:wait, :cat_up, :stretch]).now().ending() == :in_bed
  expect played_out(4, [:wait, :cat_up, :step]).now().ending() == :dawn
}

test "nobody moves out of turn, or after the house has woken" {
  var climb = played_out(1, [])
  expect not climb.play(:cat_up)
  expect climb.play(:step) and climb.now().ending() == :heard
  expect not climb.play(:cat_up)
}

test "rewinding gives back the quiet that was spent" {
  var climb = played_out(6, [:step, :cat_up, :step])
  climb.rewind(2)
  expect climb.now().quiet == 4 and climb.now().position.stair == 11
}

// A second telling of the rules, which shares no code with the first and searches forward.
data Plain { stair: Int, cat: Int, basket: Int, door: Int, turns: Int, last: Obstacle?, quiet: Int }

fn teenager_wins(boards: House, now: Plain) -> Bool {
  if now.turns == 0 { return false }

  for stride in 0..=2 {
    stair = now.stair + stride
    if stair > 12 or (stride > 0 and stair == now.basket) { continue }
    var quiet = min(now.quiet + 1, 12)
    if stride > 0 {
      var loudness = boards.creaks[stair - 1] + stride - 1
      if stair == now.cat { loudness += 3 }
      if (stair - now.door).abs() <= 1 { loudness += 2 }
      if boards.hums.any(turns => turns == now.turns) { loudness -= min(loudness, 3) }
      quiet = now.quiet - loudness
    }

    if quiet < 0 { continue }
    next = Plain { ..now, stair, quiet, turns: now.turns - 1 }
    if stair == 12 or replies(next).all(reply => teenager_wins(boards, reply)) { return true }
  }

  false
}

fn replies(now: Plain) -> List<Plain> {
  var found = List<Plain>()
  for way in [-1, 1] {
    var cat = now.cat + way, basket = now.basket + way
    while cat == now.stair or cat == now.basket { cat += way }
    while basket == now.stair or basket == now.cat { basket += way }
    door = now.door + 4 * way
    if 1 <= cat <= 11 { found.push(Plain { ..now, cat, last: :cat }) }
    if 1 <= basket <= 11 { found.push(Plain { ..now, basket, last: :basket }) }
    if 1 <= door <= 11 { found.push(Plain { ..now, door, last: :door }) }
  }

  found.filter(reply => reply.last != now.last)
}

type FewTurns = Int where 1 <= it <= 5

test "each stair's reserve agrees with a plain search" (
  boards: House,
  cat: Perch,
  basket: Perch,
  door: Door,
  turns: FewTurns,
  last: Obstacle?,
) {
  start = Position { cat, basket, door, turns_left: turns, last_shifted: last }
  climb = Climb(boards, start, 0)
  for stair, reserve in climb.now().stair_reserves {
    plain = Plain { stair, cat, basket, door: 2 + 4 * Int(door), turns, last, quiet: reserve }
    expect reserve == 13 or teenager_wins(boards, plain)
    expect reserve == 0 or not teenager_wins(boards, Plain { ..plain, quiet: reserve - 1 })
  }
}
