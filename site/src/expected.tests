// What the page ought to show, worked out from the second telling of the rules.
import test_tabs { BrowserTab, css, wait }
import ./helpers { text_of }
import ./rules/invent { night_numbered }
import ./rules/nights { Cast }
import ./rules/plain { Plain, Referee, plain_of }
import ./rules/position { Move }

// The move `moves[i]` led from `moments[i]` to `moments[i + 1]`.
pub data Attempt {
  number: Int,
  cast: Cast,
  referee: Referee,
  moments: List<Plain>,
  moves: List<Move> = [],
  shown: Int = 0,
  has_hints: Bool,
  was_helped: Bool,
}

pub fn Attempt.new(number: Int, cast: Cast, has_hints: Bool) -> Attempt {
  night = night_numbered(number)
  start = plain_of(night.start, if cast == :parent { night.light_sleep } else { night.deep_sleep })
  referee = Referee(night.house)
  Attempt { number, cast, referee, moments: [start], has_hints, was_helped: has_hints }
}

pub fn Attempt.now(self) -> Plain { @moments[@moves.size] }

pub fn Attempt.is_persons_turn(self, index: Int) -> Bool {
  @cast == :both
    or @cast == (if @moments[index].is_parents_turn { Cast.parent } else { Cast.teenager })
}

pub fn Attempt.add(edit self, move: Move) {
  @moments.push(@referee.after(@now(), move) else panic("that move isn't legal"))
  @moves.push(move)
  @shown = @moves.size
}

// Waits for the page's move, and reads it from the picture. It has to be legal, and no slip.
pub fn Attempt.await_reply(edit self, tab: BrowserTab) {
  wait(1s)
  picture = picture_of(tab)
  replies = @referee.moves(@now()).filter(((_, next)) => picture.starts_with(describe(next)))
  expect replies.size == 1
  expect @referee.teenager_wins(replies[0].1) == @referee.teenager_wins(@now())
  @add(replies[0].0)
}

pub fn Attempt.expect_shown(edit self, tab: BrowserTab) {
  shown = @moments[@shown]
  creaks = @referee.boards.creaks.map(creak => "{creak}")
  expect tab.texts(css(".board")) == creaks
  expect picture_of(tab)
    == "{describe(shown)} From the bottom, the boards creak {creaks.join(", ")}."
  @expect_timeline(tab, shown)
  @expect_meter(tab, shown)
  @expect_stair_reserves(tab, shown)
  @expect_moves(tab)
}

fn picture_of(tab: BrowserTab) -> Text { tab.attribute(css(".scene"), "aria-label") else "" }

fn describe(now: Plain) -> Text {
  place = if now.stair == 0 { "the hall" } else { "stair {now.stair}" }
  "The teenager has reached {place}. The cat is on stair {now.cat}, the basket is on stair "
    + "{now.basket}, and the {room(now.door)} door is open at stair {now.door}."
}

table room(door: Int) -> Str {
  2    => "kitchen"
  6    => "study"
  else => "bathroom"
}

fn clock(turns: Int) -> Text { "{(20 - turns) / 4}:{((20 - turns) % 4 * 15).zero_pad(2)}" }

fn Attempt.expect_timeline(self, tab: BrowserTab, shown: Plain) {
  hums = @referee.boards.hums.filter(turn => turn <= @moments[0].turns).sorted().reversed()
  turn = if shown.quiet < 0 { shown.turns + 1 } else { shown.turns }
  expect tab.texts(css(".hum .time")) == hums.map(clock)
  expect text_of(tab, "[aria-current=time] .time") == clock(turn)
  expect (tab.count(css(".fridge.humming")) == 1) == hums.has(turn)
}

fn Attempt.expect_meter(edit self, tab: BrowserTab, shown: Plain) {
  quiet = max(shown.quiet, 0)
  expect text_of(tab, ".level") == "{quiet} of 12 quiet" and tab.count(css(".pip.full")) == quiet
  if shown.is_over() {
    expect tab.count(css(".outlook, .pip.needed")) == 0
    return
  }

  reserve = @referee.reserve(shown)
  expect tab.count(css(".pip.needed")) == (if reserve == 13 { 0 } else { reserve })
  if reserve == 13 {
    expect text_of(tab, ".outlook.short") == "No reserve is safe from here."
  } else if quiet < reserve {
    expect text_of(tab, ".outlook.short") == "Safe reserve {reserve} · {reserve - quiet} short"
  } else {
    expect text_of(tab, ".outlook:not(.short)")
      == "Safe reserve {reserve} · {quiet - reserve} to spare"
  }
}

fn Attempt.expect_stair_reserves(edit self, tab: BrowserTab, shown: Plain) {
  var all = List<Text>(), short = List<Text>()
  for stair in 0..12 {
    if not @has_hints or shown.is_over() or stair == shown.basket { continue }
    reserve = @referee.reserve(Plain { ..shown, stair })
    label = if reserve == 13 { "×" } else { "{reserve}" }
    all.push(label)
    if shown.quiet < reserve { short.push(label) }
    if stair == shown.stair {
      expect text_of(tab, ".stair-reserve[transform^='translate({88 + 64 * stair} ']") == label
    }
  }

  expect tab.texts(css(".stair-reserve")) == all and tab.texts(css(".stair-reserve.short")) == short
}

fn Attempt.expect_moves(edit self, tab: BrowserTab) {
  now = @now()
  legal = @referee.moves(now)
  offered = if @is_persons_turn(@moves.size) { legal.size } else { 0 }
  expect tab.count(css(".move:not([aria-disabled=true])")) == offered
  expect tab.count(css(".target")) == offered
  expect tab.count(css(".price"))
    == (if now.is_parents_turn or @cast == :parent { 0 } else { legal.size })

  // The page's own moves have buttons only when it plays both roles.
  has_buttons = offered > 0 or @cast == :neither
  expect tab.count(css(".need")) == (if @has_hints and has_buttons { legal.size } else { 0 })
  if not has_buttons { return }

  for (move, next) in legal {
    if @has_hints {
      expect_need(tab, now, move, @referee.reserve(now, first_move: move))
    }

    if now.is_parents_turn { continue }
    gain = next.quiet - now.quiet
    price = if gain < 0 { "−{-gain}" } else if gain > 0 { "+{gain}" } else { "0" }
    color = if next.quiet < 0 { ".ruinous" } else { ":not(.ruinous)" }
    expect text_of(tab, "#move-{move.name} .price{color}") == price
    if offered > 0 {
      expect text_of(tab, ".target-{move.name}{color} text") == price
    }
  }
}

fn expect_need(tab: BrowserTab, now: Plain, move: Move, reserve: Int) {
  color = if now.quiet < reserve { ".short" } else { ":not(.short)" }
  expect text_of(tab, "#move-{move.name} .need{color}") == need(now, reserve)
}

fn need(now: Plain, reserve: Int) -> Text {
  if reserve == 13 { return "No reserve is safe" }
  if now.is_parents_turn { "They’d need {reserve}" } else { "Needs {reserve} quiet" }
}
