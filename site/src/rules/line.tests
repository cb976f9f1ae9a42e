import random
import ./helpers { any_move, played_out }
import ./invent { night_numbered }
import ./plain { Referee, plain_of }

// The teenager overspends, the parent reopens the climb, and the last stretch wakes the house.
fn three_slips() -> Climb {
  played_out(night_numbered(5).begin(:both), [:step, :cat_up, :stretch, :door_down, :stretch])
}

fn moves_of(line: Line) -> List<Move> {
  line.climb.played[line.start_index..].map(choice => choice.move)
}

test "a move that woke the house allowed nothing more, and the wait would have got to bed" {
  real = three_slips()
  expect moves_of(Line(real, 4, :allowed)) == [:stretch]
  worked = Line(real, 4, :worked)
  expect moves_of(worked).size == 17 and moves_of(worked)[0] == :wait
  expect is_only_move(worked.climb, 4) and not is_only_move(real, 4)
  expect worked.climb.latest().ending() == :in_bed and worked.climb.latest().quiet == 0
}

test "just the moves that changed who was ahead are marked" {
  real = three_slips()
  expect [-1, 0, 1, 2, 3, 4, 5].filter(index => is_marked(real, index)) == [0, 3, 4]
}

test "a line's moments run from just before the marked move to its ending" {
  var line = Line(three_slips(), 4, :allowed)
  for (wanted, shown) in [(3, 4), (5, 5), (6, 5), (4, 4)] {
    line.show(wanted)
    expect line.shown_index == shown
  }
}

// Replays a line by the plain model, and returns whether the teenager won it.
fn referee_line(edit referee: Referee, line: Line) -> Bool {
  start = line.climb.standings[line.start_index]
  var now = plain_of(start.position, start.quiet else -1)
  for offset, move in moves_of(line) {
    winning =
      referee.moves(now).filter(((_, next)) => referee.teenager_wins(next) != now.is_parents_turn)
    expect is_only_move(line.climb, line.start_index + offset)
      == (winning.size == 1 and winning[0].0 == move)
    now = referee.after(now, move) else panic("that move isn't legal")
  }

  expect now.is_over()
  referee.teenager_wins(now)
}

test "by the plain model, every line is legal, has the right winner and the right only moves" {
  set_time_limit(5m)
  number = each(1, 2, 3, 4, 5, 6, 500, 9999)
  var rng = random.new(number), real = night_numbered(number).begin(:both)
  var referee = Referee(real.house), marks = 0
  for _ in 0..4 {
    real.rewind(0)
    while real.latest().ending() is none { expect real.play(any_move(real, edit rng)) }

    for index, choice in real.played {
      if not is_marked(real, index) { continue }
      marks += 1
      expect referee_line(edit referee, Line(real, index, :allowed))
        == (choice.move.role == :parent)
      expect referee_line(edit referee, Line(real, index, :worked))
        == (choice.move.role == :teenager)
    }
  }

  expect marks > 0
}
