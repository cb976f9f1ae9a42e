// The plain model of the rules, which shares no code with the game's. It searches forward with the
// meter in hand, where the solver adds costs up backward.
import ./climb { Climb }
import ./house { Door, House }
import ./invent { night_numbered }
import ./position { Move, Obstacle, Perch, Position }
import ./standing { Standing }

// The door is given by its stair. Once the house has woken, the quiet is below 0.
pub data Plain {
  stair: Int,
  cat: Int,
  basket: Int,
  door: Int,
  turns: Int,
  is_parents_turn: Bool,
  last: Obstacle?,
  quiet: Int,
  // Until this turn comes, the teenager can only wait.
  awaited: Int? = none,
}

pub fn plain_of(position: Position, quiet: Int) -> Plain {
  Plain {
    stair: position.stair,
    cat: position.cat,
    basket: position.basket,
    door: 2 + 4 * Int(position.door),
    turns: position.turns_left,
    is_parents_turn: position.mover == :parent,
    last: position.last_shifted,
    quiet,
  }
}

pub fn Plain.is_over(self) -> Bool { @quiet < 0 or @stair == 12 or @turns == 0 }

pub type Referee { pub readonly boards: House, known: Map<Plain, Bool> }

pub fn Referee.new(boards: House) -> Referee { Referee { boards, known: Map() } }

// Each legal move, with what it leads to.
pub fn Referee.moves(self, now: Plain) -> List<(Move, Plain)> {
  if now.is_over() { return [] }
  if now.is_parents_turn { shifts(now) } else { strides(@boards, now) }
}

pub fn Referee.after(self, now: Plain, move: Move) -> Plain? {
  @moves(now).first_where(((each_move, _)) => each_move == move)?.1
}

fn strides(boards: House, now: Plain) -> List<(Move, Plain)> {
  var found = List<(Move, Plain)>()
  for (move, stride) in [(Move.step, 1), (Move.stretch, 2), (Move.wait, 0)] {
    stair = now.stair + stride
    if stair > 12 or (stride > 0 and stair == now.basket) { continue }
    if stride > 0 and now.awaited is not none { continue }
    var quiet = min(now.quiet + 1, 12)
    if stride > 0 {
      var loudness = boards.creaks[stair - 1] + stride - 1
      if stair == now.cat { loudness += 3 }
      if (stair - now.door).abs() <= 1 { loudness += 2 }
      if boards.hums.any(turns => turns == now.turns) { loudness -= min(loudness, 3) }
      quiet = now.quiet - loudness
    }

    found.push((move, Plain { ..now, stair, quiet, turns: now.turns - 1, is_parents_turn: true }))
  }

  found
}

fn shifts(now: Plain) -> List<(Move, Plain)> {
  awaited = if now.awaited == now.turns { none } else { now.awaited }
  next = Plain { ..now, is_parents_turn: false, awaited }
  var found = List<(Move, Plain)>()
  for (move, way) in [(Move.cat_down, -1), (Move.cat_up, 1)] {
    var cat = now.cat + way
    while cat == now.stair or cat == now.basket { cat += way }
    if 1 <= cat <= 11 { found.push((move, Plain { ..next, cat, last: :cat })) }
  }

  for (move, way) in [(Move.basket_down, -1), (Move.basket_up, 1)] {
    var basket = now.basket + way
    while basket == now.stair or basket == now.cat { basket += way }
    if 1 <= basket <= 11 { found.push((move, Plain { ..next, basket, last: :basket })) }
  }

  for (move, door) in [(Move.door_down, now.door - 4), (Move.door_up, now.door + 4)] {
    if 1 <= door <= 11 { found.push((move, Plain { ..next, door, last: :door })) }
  }

  found.filter(((_, reply)) => reply.last != now.last)
}

pub fn Referee.teenager_wins(edit self, now: Plain) -> Bool {
  if now.is_over() { return now.quiet >= 0 and now.stair == 12 }
  if @known.get(now) is some(answer) { return answer }

  // Whoever moves has lost, unless they find a move that wins.
  var wins = now.is_parents_turn
  for (_, next) in @moves(now) {
    wins = @teenager_wins(next)
    if wins != now.is_parents_turn { break }
  }

  @known[now] = wins
  wins
}

// Tries each level of the meter in turn, and returns 13 if none is enough.
pub fn Referee.reserve(edit self, now: Plain, first_move: Move? = none) -> Int {
  for quiet in 0..=12 {
    var from = Plain { ..now, quiet }
    if first_move is some(move) {
      from = @after(from, move) else panic("that move isn't legal")
    }

    if @teenager_wins(from) { return quiet }
  }

  13
}

// The turn that Wait for the hum would wait for, if it can be pressed.
pub fn Referee.hum_ahead(self, now: Plain) -> Int? {
  if now.is_over() or now.is_parents_turn { return none }
  @boards.hums.filter(turn => 0 < turn < now.turns).map(turn => Int(turn)).max()
}

// Every way that things could stand at the teenager's move on that turn, after nothing but waits.
pub fn Referee.after_waiting(self, now: Plain, until: Int) -> List<Plain> {
  var reached: List<Plain> = [now]
  for _ in until..now.turns {
    var next = Set<Plain>()
    for from in reached {
      waited = @after(from, :wait) else panic("the night is over")
      for (_, shifted) in @moves(waited) { next.add(shifted) }
    }

    reached.clear()
    for plain in next { reached.push(plain) }
  }

  reached
}

pub fn Referee.reserve_waiting(edit self, now: Plain, until: Int) -> Int {
  for quiet in 0..=12 {
    outcomes = @after_waiting(Plain { ..now, quiet }, until)
    if outcomes.all(outcome => @teenager_wins(outcome)) { return quiet }
  }

  13
}

// Where the teenager is, and then wherever below the top they can land with this move.
pub fn Referee.numbered_places(self, now: Plain) -> List<Plain> {
  var places: List<Plain> = [now]
  for (_, next) in @moves(now) {
    if now.stair < next.stair < 12 { places.push(next) }
  }

  places
}

fn expect_agreement(edit referee: Referee, now: Plain, standing: Standing) {
  expect standing.quiet is some(quiet) and plain_of(standing.position, quiet) == now
  expect standing.reserve == referee.reserve(now)
  expect standing.choices.map(choice => choice.move) == referee.moves(now).map(((move, _)) => move)
  for choice in standing.choices {
    expect choice.reserve == referee.reserve(now, first_move: choice.move)
    expect referee.after(Plain { ..now, quiet: 0 }, choice.move)
      == plain_of(choice.to, -choice.cost)
  }

  places = referee.numbered_places(now)
  expect standing.stair_reserves.keys() == places.map(place => place.stair)
  for place in places {
    expect standing.stair_reserves[place.stair] == referee.reserve(place)
  }

  expect standing.waiting_offer?.until == referee.hum_ahead(now)
  if standing.waiting_offer is some(offer) {
    expect offer.reserve == referee.reserve_waiting(now, offer.until)
    expect referee.after_waiting(now, offer.until).all(outcome => {
      outcome.quiet == now.quiet + standing.gain_by_waiting(offer.until)
    })
  }
}

type FewTurns = Int where 1 <= it <= 5

test "every move and reserve agrees with the plain model, in any house and for up to 15 turns" (
  boards: House,
  cat: Perch,
  basket: Perch,
  door: Door,
  turns: FewTurns,
  last: Obstacle?,
) {
  set_time_limit(120s)
  var referee = Referee(boards)
  for turns_left in [turns, turns + 5, turns + 10] {
    start = Position { cat, basket, door, turns_left, last_shifted: last }
    expect_agreement(edit referee, plain_of(start, 0), Climb(boards, start, 0).latest())
  }
}

test "real nights agree with the plain model, all the way to bed" {
  set_time_limit(120s)
  night = night_numbered(each(1..=12))
  var referee = Referee(night.house), climb = night.begin(:both)
  for line in 0..6 {
    climb.rewind(0)
    var now = plain_of(night.start, night.deep_sleep)
    while not now.is_over() {
      expect_agreement(edit referee, now, climb.latest())
      safe = referee.moves(now).filter(((_, next)) => referee.teenager_wins(next))
      (move, next) = safe[(line + now.turns) % safe.size]
      expect climb.play(move)
      now = next
    }

    expect climb.latest().ending() == :in_bed and climb.latest().quiet == now.quiet
  }
}
