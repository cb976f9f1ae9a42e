// A player who clicks at random, and does the same to the game in expected.tests, so that the two
// can be compared.
import random
import test_tabs { BrowserTab, css }
import ./expected { Attempt }
import ./expected_storage { ExpectedStorage }
import ./helpers { open_game, select_bar, select_row, text_of }
import ./rules/nights { Cast }

pub data Player {
  tab: BrowserTab,
  rng: random.Rng,
  model: Attempt,
  stored: ExpectedStorage = ExpectedStorage(),
}

pub fn Player.new(number: Int, role: Cast, seed: Int) -> Player {
  tab = open_game(night: number)
  tab.click(role.label)
  Player { tab, rng: random.new(seed), model: Attempt(number, role, has_hints: false) }
}

pub fn Player.take_turn(edit self) {
  was_under_way = @model.is_under_way()
  if @model.is_persons_turn(@model.moves.size) { @make_move() } else { @model.await_reply(@tab) }
  @stored.record_play(@model, was_under_way)
}

// Most moves are good ones, or hardly any game would be won.
fn Player.make_move(edit self) {
  from = @model.now()
  legal = @model.referee.moves(from)
  good = legal.filter(((_, next)) => @model.referee.teenager_wins(next) != from.is_parents_turn)
  options = if good.is_empty() or @rng.below(4) == 0 { legal } else { good }
  (move, _) = options[@rng.below(options.size)]
  @tab.click(css(if @rng.below(2) == 0 { "#move-{move.name}" } else { ".target-{move.name}" }))
  @model.add(move)
}

// Hands the lead to the other side if it can, and otherwise keeps the climb going.
pub fn Player.blunder(edit self) {
  from = @model.now()
  was_winnable = @model.referee.teenager_wins(from)
  var legal = @model.referee.moves(from)
  @rng.shuffle(edit legal)
  lingering = legal.filter(((_, next)) => next.quiet >= 0 and next.stair < 12)
  slips = lingering.filter(((_, next)) => @model.referee.teenager_wins(next) != was_winnable)
  (move, _) = (slips + lingering + legal)[0]
  @tab.click(css("#move-{move.name}"))
  @model.add(move)
}

// On the parent's turn, the key is one of theirs.
fn Player.wait_for_hum(edit self) {
  if @model.has_ended() or @model.now().is_parents_turn { return }
  was_under_way = @model.is_under_way()
  until = @model.hum_to_wait_for()
  if until is not none and @rng.below(2) == 0 {
    @tab.click(css("#wait-for-hum"))
  } else {
    @tab.press("4")
  }

  if until is none { return }
  @model.awaited = until
  @model.add(:wait)
  @stored.record_play(@model, was_under_way)
}

pub fn Player.toggle_hints(edit self) {
  @tab.click("Hints")
  @model.has_hints = not @model.has_hints
  @stored.record_hints(edit @model)
}

// The things that a person might do next.
pub type Whim =
  | move
  | wait_for_hum
  | finish
  | hints
  | take_back
  | start_over
  | recast
  | choose_night
  | reload
  | replay
  | play_on
  | accept_offer
  | give_up
  | ask_why

pub fn Player.follow(edit self, whim: Whim) {
  is_over = @model.has_ended()
  match whim {
    :move => if not is_over { @take_turn() }
    :wait_for_hum => @wait_for_hum()
    :finish => while not @model.has_ended() { @take_turn() }
    :hints => @toggle_hints()
    :take_back => @take_back()
    :start_over => {
      @tab.click("Start over")
      @stored.drop(@model)
      @open_in_model(@model.number, @model.cast)
    }
    :recast => {
      role = Cast.all[@rng.below(4)]
      @tab.click(role.label)
      if role != @model.cast { @open_in_model(@model.number, role) }
    }
    :choose_night => @choose_night(1 + @rng.below(6))
    :reload => {
      @tab.reload()
      @model.has_hints = false
      @open_in_model(@model.number, @stored.latest_role(@model.number) else :teenager)
    }
    :replay => if is_over { @replay(@rng.below(@model.moments.size)) }
    :play_on => if is_over { @play_on() }
    :accept_offer => if is_over { @accept_offer() }
    :give_up => @give_up()
    :ask_why => if is_over { @ask_why() }
  }

  @stored.record_stars(@model)
}

// These two bring the model along, after a click that did the same to the page.
pub fn Player.open_in_model(edit self, number: Int, role: Cast) {
  @model = @stored.open(number, role, @model.has_hints)
}

fn Player.go_back_in_model(edit self, index: Int) {
  was_under_way = @model.is_under_way()
  @model.go_back_to(index)
  @stored.record_play(@model, was_under_way)
}

fn Player.take_back(edit self) {
  @tab.press("u")
  for index in reverse 0..@model.moves.size {
    if @model.is_persons_turn(index) { return @go_back_in_model(index) }
  }
}

// Picks a bar, and then goes up to two moments either way.
fn Player.replay(edit self, index: Int) {
  select_bar(@tab, index)
  distance = @rng.between(-2, 2)
  for _ in 0..distance.abs() {
    @tab.press(if distance < 0 { "left" } else { "right" })
  }

  @model.shown = (index + distance).clamp(0, @model.moves.size)
}

fn Player.play_on(edit self) {
  @replay(@rng.below(@model.moves.size))
  is_at_ending = @model.shown == @model.moves.size and not @model.gave_up
  expect @tab.is_disabled("Play on from here") == is_at_ending
  if is_at_ending { return }
  @tab.click("Play on from here")
  @go_back_in_model(@model.shown)
}

// Plays on, pressing the key before each move, until it's allowed or the night ends.
fn Player.give_up(edit self) {
  while not @model.has_ended() {
    expect @tab.is_visible("Give up") == @model.may_give_up()
    @tab.press("g")
    if @model.may_give_up() {
      @model.gave_up = true
      @model.awaited = none
      @stored.drop(@model)
    } else {
      @take_turn()
    }
  }
}

// Reads one or both lines of a marked move, and then leaves them in one of the ways that there are.
fn Player.ask_why(edit self) {
  slips = @model.slips()
  if slips.is_empty() { return }
  start = slips[@rng.below(slips.size)]
  if start == slips.last() and @rng.below(2) == 0 {
    @tab.click(css("#why-last-word"))
  } else {
    select_bar(@tab, start)
    @model.shown = start
    @tab.click(css("#why-selected"))
  }

  var imagined = @explore(start, is_allowed: true)
  if @rng.below(3) > 0 {
    @tab.click("What would have worked")
    imagined = @explore(start, is_allowed: false)
  }

  match @rng.below(5) {
    0 | 1 if imagined.shown < imagined.moves.size => {
      @tab.click("Play on from here")
      @model = imagined
      @model.go_back_to(@model.shown)
      @stored.record_play(@model, was_under_way: false)
    }
    2 => @follow([Whim.take_back, Whim.start_over, Whim.reload, Whim.choose_night][@rng.below(4)])
    else => @tab.click("Back to the review")
  }
}

// Checks the open line, at its start and a few other moments, none of which may change storage.
fn Player.explore(edit self, start: Int, is_allowed: Bool) -> Attempt {
  before = @read_storage()
  if @rng.below(4) == 0 { @toggle_hints() }
  var imagined = @model.read_line(@tab, start, is_allowed)
  imagined.expect_shown_as_line(@tab, start)
  for _ in 0..2 {
    row = @rng.between(0, imagined.moves.size - start)
    select_row(@tab, row)
    (key, distance) = [("left", -1), ("right", 1)][@rng.below(2)]
    @tab.press(key)
    imagined.shown = (start + row + distance).clamp(start, imagined.moves.size)
    imagined.expect_shown_as_line(@tab, start)
  }

  expect @read_storage() == before
  imagined
}

fn Player.read_storage(self) -> List<(Text, Text?)> {
  @tab.stored_keys(:local).map(key => (key, @tab.stored(:local, key)))
}

// The summary offers another try at the latest slip, or else the next night.
fn Player.accept_offer(edit self) {
  @tab.click(css(".summary .primary"))
  match @model.slips().last() {
    some(index) => @go_back_in_model(index)
    none => @open_in_model(@model.number + 1, @model.cast)
  }
}

pub fn Player.choose_night(edit self, number: Int) {
  @tab.click("Nights")
  for listed in 1..=6 {
    kept = [Cast.teenager, Cast.parent].map(role => @stored.stars(listed, role))
    expect text_of(@tab, ".night:nth-child({listed}) .stars")
      == kept.map(count => ["☆☆", "★☆", "★★"][count]).join(" | ")
  }

  @tab.click(css(".night:nth-child({number})"))
  if number != @model.number or @model.has_ended() { @open_in_model(number, @model.cast) }
}

// Time passes in every tab, so none can be left with a reply on its way.
pub fn Player.let_the_page_finish(edit self) {
  while not (@model.has_ended() or @model.is_persons_turn(@model.moves.size)) { @follow(:move) }
}
