// What the page ought to show, worked out from the plain model in rules/plain.tests.
import test_tabs { BrowserTab, css, wait }
import ./helpers { at_stair, bar, line_row, picture_of, text_of }
import ./rules/invent { night_numbered }
import ./rules/nights { Cast }
import ./rules/plain { Plain, Referee, plain_of }
import ./rules/position { Move }

// The move `moves[i]` led from `moments[i]` to `moments[i + 1]`.
pub data Attempt {
  number: Int,
  cast: Cast,
  referee: Referee,
  moments: List<Plain>,
  moves: List<Move> = [],
  shown: Int = 0,
  has_hints: Bool,
  was_helped: Bool,
  gave_up: Bool = false,
  // The turn of the hum that's being waited for.
  awaited: Int? = none,
}

pub fn Attempt.new(number: Int, cast: Cast, has_hints: Bool) -> Attempt {
  night = night_numbered(number)
  start = plain_of(night.start, if cast == :parent { night.light_sleep } else { night.deep_sleep })
  referee = Referee(night.house)
  Attempt { number, cast, referee, moments: [start], has_hints, was_helped: has_hints }
}

pub fn Attempt.now(self) -> Plain { @moments[@moves.size] }

// What lies ahead includes any waits that are still to come. The moments are the review's, and
// don't.
fn Attempt.facing(self, index: Int) -> Plain { Plain { ..@moments[index], awaited: @awaited } }

pub fn Attempt.has_ended(self) -> Bool { @now().is_over() or @gave_up }

pub fn Attempt.may_give_up(edit self) -> Bool {
  now = @facing(@moves.size)
  not @has_ended()
    and @is_persons_turn(@moves.size)
    and @referee.teenager_wins(now) == now.is_parents_turn
}

pub fn Attempt.hum_to_wait_for(self) -> Int? {
  if @has_ended() or not @is_persons_turn(@moves.size) { return none }
  @referee.hum_ahead(@now())
}

pub fn Attempt.is_persons_turn(self, index: Int) -> Bool {
  @cast == :both
    or @cast == (if @moments[index].is_parents_turn { Cast.parent } else { Cast.teenager })
}

pub fn Attempt.is_under_way(self) -> Bool {
  not @has_ended() and @moves.any(move => @cast == :both or @cast.name == move.role.name)
}

pub fn Attempt.add(edit self, move: Move) {
  @moments.push(@referee.after(@now(), move) else panic("that move isn't legal"))
  @moves.push(move)
  @shown = @moves.size
  if @awaited is none or @now().is_parents_turn { return }
  if @referee.boards.hums.has(@now().turns) { @awaited = none } else { @add(:wait) }
}

pub fn Attempt.go_back_to(edit self, index: Int) {
  @moments.truncate(index + 1)
  @moves.truncate(index)
  @shown = index
  @was_helped = true
  @gave_up = false
  @awaited = none
}

pub fn Attempt.stars(self) -> Int {
  winner = if @now().stair == 12 and @now().quiet >= 0 { Cast.teenager } else { Cast.parent }
  if not @now().is_over() or @cast != winner { return 0 }
  if @was_helped { 1 } else { 2 }
}

// The moves that changed who was ahead.
pub fn Attempt.slips(edit self) -> List<Int> {
  var found = List<Int>()
  for index in 0..@moves.size {
    if @was_winnable(index) != @was_winnable(index + 1) { found.push(index) }
  }

  found
}

fn Attempt.was_winnable(edit self, index: Int) -> Bool { @referee.teenager_wins(@moments[index]) }

// Waits for the page's move, and reads it from the picture. It has to be legal, and no slip,
// with or without the waits that are to come. The wait is exactly the page's `thinking_time`, so
// that a whole game of them never drifts ahead of its moves.
pub fn Attempt.await_reply(edit self, tab: BrowserTab) {
  wait(1s)
  picture = picture_of(tab)
  replies = @referee.moves(@now()).filter(((_, next)) => picture.starts_with(describe(next)))
  expect replies.size == 1
  for from in [@now(), @facing(@moves.size)] {
    next = @referee.after(from, replies[0].0) else panic("that move isn't legal")
    expect @referee.teenager_wins(next) == @referee.teenager_wins(from)
  }

  @add(replies[0].0)
}

// The picture, the timeline and the meter.
fn Attempt.expect_moment(edit self, tab: BrowserTab) {
  shown = @facing(@shown)
  creaks = @referee.boards.creaks.map(creak => "{creak}")
  expect tab.texts(css(".board")) == creaks
  expect picture_of(tab)
    == "{describe(shown)} From the bottom, the boards creak {creaks.join(", ")}."
  @expect_timeline(tab, shown)
  @expect_meter(tab, shown)
  @expect_stair_reserves(tab, shown)
}

pub fn Attempt.expect_shown(edit self, tab: BrowserTab) {
  @expect_moment(tab)
  @expect_moves(tab)
  @expect_hum_button(tab)
  expect text_of(tab, ".waiting")
    == (if @awaited is some(turn) { "Waiting for the hum, until {clock(turn)}." } else { "" })
  expect tab.is_visible("Give up") == @may_give_up() and tab.count(css(".why, .what-if")) == 0
  if @has_ended() {
    @expect_summary(tab)
    @expect_marks(tab)
    @expect_chart(tab)
    @expect_caption(tab)
  } else {
    expect tab.count(css(".summary, .chart, .blame")) == 0
  }
}

fn describe(now: Plain) -> Text {
  place = if now.stair == 0 { "the hall" } else { "stair {now.stair}" }
  "The teenager has reached {place}. The cat is on stair {now.cat}, the basket is on stair "
    + "{now.basket}, and the {room(now.door)} door is open at stair {now.door}."
}

table room(door: Int) -> Str {
  2    => "kitchen"
  6    => "study"
  else => "bathroom"
}

fn clock(turns: Int) -> Text { "{(20 - turns) / 4}:{((20 - turns) % 4 * 15).zero_pad(2)}" }

fn Attempt.expect_timeline(self, tab: BrowserTab, shown: Plain) {
  hums = @referee.boards.hums.filter(turn => turn <= @moments[0].turns).sorted().reversed()
  turn = if shown.quiet < 0 { shown.turns + 1 } else { shown.turns }
  expect tab.texts(css(".hum .time")) == hums.map(clock)
  expect text_of(tab, "[aria-current=time] .time") == clock(turn)
  expect (tab.count(css(".fridge.humming")) == 1) == hums.has(turn)
}

fn Attempt.expect_meter(edit self, tab: BrowserTab, shown: Plain) {
  quiet = max(shown.quiet, 0)
  expect text_of(tab, ".level") == "{quiet} of 12 quiet" and tab.count(css(".pip.full")) == quiet
  if shown.is_over() {
    expect tab.count(css(".outlook, .pip.needed")) == 0
    return
  }

  reserve = @referee.reserve(shown)
  expect tab.count(css(".pip.needed")) == (if reserve == 13 { 0 } else { reserve })
  if reserve == 13 {
    expect text_of(tab, ".outlook.short") == "No reserve is safe from here."
  } else if quiet < reserve {
    expect text_of(tab, ".outlook.short") == "Safe reserve {reserve} · {reserve - quiet} short"
  } else {
    expect text_of(tab, ".outlook:not(.short)")
      == "Safe reserve {reserve} · {quiet - reserve} to spare"
  }
}

fn Attempt.expect_stair_reserves(edit self, tab: BrowserTab, shown: Plain) {
  if not @has_hints or shown.is_over() {
    expect tab.count(css(".stair-reserve")) == 0
    return
  }

  places = @referee.numbered_places(shown)
  expect tab.count(css(".stair-reserve")) == places.size
  for place in places {
    reserve = @referee.reserve(place)
    color = if place.quiet < reserve { ".short" } else { ":not(.short)" }
    expect text_of(tab, ".stair-reserve{color}{at_stair(place.stair)}")
      == (if reserve == 13 { "×" } else { "{reserve}" })
  }
}

fn Attempt.expect_moves(edit self, tab: BrowserTab) {
  now = @facing(@moves.size)
  legal = @referee.moves(now).filter(_ => not @gave_up)
  offered = if @is_persons_turn(@moves.size) { legal.size } else { 0 }
  hum_offers = if @hum_to_wait_for() is none { 0 } else { 1 }
  expect tab.count(css(".move:not([aria-disabled=true])")) == offered + hum_offers
  expect tab.count(css(".target")) == offered
  expect tab.count(css(".price"))
    == (if now.is_parents_turn or @cast == :parent { 0 } else { legal.size + hum_offers })

  // The page's own moves have buttons only when it plays both roles.
  has_buttons = offered > 0 or @cast == :neither
  expect tab.count(css(".need"))
    == (if @has_hints and has_buttons { legal.size + hum_offers } else { 0 })
  if not has_buttons { return }

  for (move, next) in legal {
    if @has_hints {
      expect_need(tab, now, "#move-{move.name}", @referee.reserve(now, first_move: move))
    }

    if now.is_parents_turn { continue }
    gain = next.quiet - now.quiet
    price = if gain < 0 { "−{-gain}" } else if gain > 0 { "+{gain}" } else { "0" }
    color = if next.quiet < 0 { ".ruinous" } else { ":not(.ruinous)" }
    expect text_of(tab, "#move-{move.name} .price{color}") == price
    if offered > 0 {
      expect text_of(tab, ".target-{move.name}{color} text") == price
    }
  }
}

fn Attempt.expect_hum_button(edit self, tab: BrowserTab) {
  (now, button) = (@now(), "#wait-for-hum")
  is_shown =
    not @has_ended() and (@cast == :teenager or (@cast == :both and not now.is_parents_turn))
  expect tab.count(css(button)) == (if is_shown { 1 } else { 0 })
  detail = text_of(tab, "{button} small:not(.need)")
  until = @hum_to_wait_for() else {
    expect detail == (if is_shown and not now.is_parents_turn { "No more hum tonight" } else { "" })
    return
  }

  gain = @referee.after_waiting(now, until)[0].quiet - now.quiet
  expect detail == "Until {clock(until)}" and not tab.is_disabled(css(button))
  expect text_of(tab, "{button} .price") == (if gain > 0 { "+{gain}" } else { "0" })
  if @has_hints {
    expect_need(tab, now, button, @referee.reserve_waiting(now, until))
  }
}

fn expect_need(tab: BrowserTab, now: Plain, button: Str, reserve: Int) {
  color = if now.quiet < reserve { ".short" } else { ":not(.short)" }
  expect text_of(tab, "{button} .need{color}") == need(now, reserve)
}

fn need(now: Plain, reserve: Int) -> Text {
  if reserve == 13 { return "No reserve is safe" }
  if now.is_parents_turn { "They’d need {reserve}" } else { "Needs {reserve} quiet" }
}

fn Attempt.expect_summary(edit self, tab: BrowserTab) {
  headline = if @gave_up {
    if @now().is_parents_turn { "The parent gave up" } else { "The teenager gave up" }
  } else if @now().quiet < 0 {
    "The light"
  } else if @now().stair == 12 {
    "In bed"
  } else {
    "Dawn"
  }

  expect text_of(tab, ".summary h2").starts_with(headline)
  expect text_of(tab, ".award").cut(' ').0 == ["", "★☆", "★★"][@stars()]

  explanation = text_of(tab, ".explanation")
  button = text_of(tab, ".summary .primary")
  expect tab.count(css(".summary button", text: "Show why")) == min(@slips().size, 1)
  if @slips().last() is some(index) {
    expect button == "Try again from {clock(@moments[index].turns)}"
    expect @fair_explanations(index).has(explanation)
  } else {
    opening = if @was_winnable(0) { "Every move kept" } else { "The climb was never winnable" }
    expect explanation.starts_with(opening)
    expect button == (if @number == 9999 { "" } else { "Next night" })
  }
}

// There's one for each move that ties for best.
fn Attempt.fair_explanations(edit self, index: Int) -> List<Text> {
  before = @moments[index]
  opening =
    "At {clock(before.turns)} the meter held {before.quiet}. “{event(before, @moments[index + 1])}”"
  needed = amount(@referee.reserve(before, first_move: @moves[index]))
  best = @referee.reserve(before)
  deed = @deed(index)
  var found = List<Text>()
  for (move, next) in @referee.moves(before) {
    if @referee.reserve(before, first_move: move) != best { continue }
    better = event(before, next)
    found.push(
      if before.is_parents_turn {
        "{opening} reopened the climb, which then needed only {needed}. After “{better}” it would have needed {amount(best)}."
      } else {
        "{opening} overspent: it {deed}. “{better}” needed only {best}."
      }
    )
  }

  found
}

// What a move did, if it overspent. Its cost is how far the meter fell, which may be below 0.
fn Attempt.deed(edit self, index: Int) -> Text {
  (before, after) = (@moments[index], @moments[index + 1])
  if after.quiet < 0 {
    return "cost {before.quiet - after.quiet}, with {before.quiet} on the meter, and woke the house"
  }

  var told = ""
  if after.stair == before.stair {
    told += "spent time that couldn’t be spared"
    told += if @referee.boards.hums.has(before.turns) {
      ", and missed the hum. It "
    } else {
      ". It "
    }
  }

  reserve = @referee.reserve(after)
  told += "left {after.quiet}"
  told
    + (if reserve == 13 {
      ", and no meter would have been enough"
    } else {
      " where {reserve} was needed"
    })
}

fn amount(reserve: Int) -> Text {
  if reserve == 13 { "more than any meter holds" } else { "{reserve}" }
}

fn event(from: Plain, to: Plain) -> Text {
  if to.cat != from.cat { return "Cat to stair {to.cat}" }
  if to.basket != from.basket { return "Basket to stair {to.basket}" }
  if to.door != from.door { return "Open the {room(to.door)}" }

  match to.stair - from.stair {
    0 => "Wait"
    1 => "Step to stair {to.stair}"
    else => "Stretch to stair {to.stair}"
  }
}

// The picture blames each of the first so many moves that overspent.
fn Attempt.expect_blames(edit self, tab: BrowserTab, move_count: Int) {
  slips = @slips()
  blamed = slips.filter(index => index < move_count and not @moments[index].is_parents_turn)
  expect tab.count(css(".blame")) == blamed.size
  stairs = blamed.map(index => @moments[index + 1].stair)
  for place, stair in stairs {
    expect tab.count(css(".blame{at_stair(stair)}")) == stairs.count(other => other == stair)
    near = stairs.filter(other => other == stair or max(other, stair) < 3 or min(other, stair) > 9)
    time = clock(@moments[blamed[place]].turns)
    expect text_of(tab, ".blame{at_stair(near[near.size - 1])} text")
      == (if near.size == 1 { "Overspent at {time}" } else { "Overspent {near.size} times" })
  }
}

fn Attempt.expect_marks(edit self, tab: BrowserTab) {
  @expect_blames(tab, @moves.size)
  slips = @slips()
  expect tab.count(css("#why-selected")) == slips.count(index => index == @shown)
  expect tab.count(css(".chart .overspent, .chart .reopened")) == slips.size
  for index in slips {
    x = 20.0 + (F64(index) + 0.5) * (300.0 / F64(@moments.size))
    kind = if @moments[index].is_parents_turn { "reopened" } else { "overspent" }
    expect tab.count(css(".chart .{kind}[d^='M{x.floor().to_fixed(0)}']")) == 1
  }
}

// Each selector matches one shape, if that's drawn rightly.
fn Attempt.expect_chart(edit self, tab: BrowserTab) {
  var shapes = List<Text>()
  for index, moment in @moments {
    color = if @referee.teenager_wins(moment) { ":not(.short)" } else { ".short" }
    column = "{bar(index)}{color}"
    shapes.push("{column} .bar[height='{8 * max(moment.quiet, 0)}']")
    reserve = if moment.is_over() { 13 } else { @referee.reserve(moment) }
    if reserve < 13 { shapes.push("{column} .reserve[y='{111 - 8 * reserve}']") }
  }

  expect tab.count(css(shapes.join(", "))) == shapes.size
  expect tab.count(css(".moment .bar, .moment .reserve")) == shapes.size
  expect tab.count(css("{bar(@shown)}.selected")) == 1
}

fn Attempt.expect_caption(edit self, tab: BrowserTab) {
  caption = text_of(tab, ".caption")
  if @shown == @moves.size {
    expect caption.starts_with("Pick a bar")
    return
  }

  (before, after) = (@moments[@shown], @moments[@shown + 1])
  needed = need(before, @referee.reserve(before, first_move: @moves[@shown]))
  remark = match (@referee.teenager_wins(before), @referee.teenager_wins(after)) {
    (true, true) => "{needed}. The climb stayed winnable."
    (true, false) => "This move overspent: it {@deed(@shown)}."
    (false, true) => "{needed}. This reopened the climb."
    (false, false) => "{needed}. The climb was already lost."
  }

  expect caption == "{clock(before.turns)}, before “{event(before, after)}”. {remark}"
}

// Reads the line that's open for the marked move at `start`, and returns it as a game of its own.
// Each row has to tell rightly of a legal move, and only the marked move itself may be a slip.
pub fn Attempt.read_line(self, tab: BrowserTab, start: Int, is_allowed: Bool) -> Attempt {
  var line = self
  line.go_back_to(start)
  for row in tab.texts(css(".line-move")) {
    from = line.now()
    legal = line.referee.moves(from)
    winning = legal.filter(((_, next)) => line.referee.teenager_wins(next) != from.is_parents_turn)
    told = legal.filter(((move, next)) => {
      row == row_for(from, next, is_only: winning.size == 1 and winning[0].0 == move)
    })

    expect told.size == 1
    line.add(told[0].0)
  }

  expect line.now().is_over() and (line.moves[start] == @moves[start]) == is_allowed
  expect line.slips().filter(index => index >= start) == (if is_allowed { [start] } else { [] })
  teenager_won = line.now().stair == 12 and line.now().quiet >= 0
  expect teenager_won == (@moments[start].is_parents_turn == is_allowed)
  expect text_of(tab, ".outcome") == outcome(line.moments[line.moves.size - 1], line.now())
  line.shown = start
  line
}

fn row_for(from: Plain, to: Plain, is_only: Bool) -> Text {
  told = "{clock(from.turns)} {event(from, to)}{if is_only { " only move" } else { "" }}"
  if from.is_parents_turn { return told }
  if to.quiet < 0 { "{told} heard" } else { "{told} {to.quiet} quiet" }
}

fn outcome(before: Plain, end: Plain) -> Text {
  (stride, time) = (["wait", "step", "stretch"][end.stair - before.stair], clock(before.turns))
  if end.quiet < 0 {
    return "It ends when the {stride} to stair {end.stair} at {time} wakes the house."
  }

  if end.stair == 12 {
    return "It ends with the {stride} into bed at {time}, leaving {end.quiet}."
  }

  place = if end.stair == 0 { "the hall" } else { "stair {end.stair}" }
  "It ends at dawn, 5:00, with the teenager no further than {place}."
}

pub fn Attempt.expect_shown_as_line(edit self, tab: BrowserTab, start: Int) {
  @expect_moment(tab)
  @expect_blames(tab, @shown)
  expect tab.count(css("{line_row(@shown - start)}[aria-current=step]")) == 1
  expect text_of(tab, ".what-if").ends_with("not the real game")
  expect tab.count(css(".summary, .move, .target, .give-up")) == 0
  expect tab.is_disabled("Play on from here") == (@shown == @moves.size)
}
