// Plays at random, and compares the page with expected.tests after every click.
import random
import test_tabs { BrowserTab, css, open_tab, wait }
import ./expected { Attempt }
import ./expected_storage { ExpectedStorage }
import ./helpers { expect_clear_reserves, open_game, select_bar, select_row, text_of }

with test_tabs

type Player {
  tab: BrowserTab,
  rng: random.Rng,
  model: Attempt,
  stored: ExpectedStorage = ExpectedStorage(),
}

fn Player.new(number: Int, role: Cast, seed: Int) -> Player {
  tab = open_game(night: number)
  tab.click(role.label)
  Player { tab, rng: random.new(seed), model: Attempt(number, role, has_hints: false) }
}

fn Player.take_turn(edit self) {
  was_under_way = @model.is_under_way()
  if @model.is_persons_turn(@model.moves.size) { @make_move() } else { @model.await_reply(@tab) }
  @stored.record_play(@model, was_under_way)
}

// Most moves are good ones, or hardly any game would be won.
fn Player.make_move(edit self) {
  from = @model.now()
  legal = @model.referee.moves(from)
  good = legal.filter(((_, next)) => @model.referee.teenager_wins(next) != from.is_parents_turn)
  options = if good.is_empty() or @rng.below(4) == 0 { legal } else { good }
  (move, _) = options[@rng.below(options.size)]
  @tab.click(css(if @rng.below(2) == 0 { "#move-{move.name}" } else { ".target-{move.name}" }))
  @model.add(move)
}

// On the parent's turn, the key is one of theirs.
fn Player.wait_for_hum(edit self) {
  if @model.has_ended() or @model.now().is_parents_turn { return }
  was_under_way = @model.is_under_way()
  until = @model.hum_to_wait_for()
  if until is not none and @rng.below(2) == 0 {
    @tab.click(css("#wait-for-hum"))
  } else {
    @tab.press("4")
  }

  if until is none { return }
  @model.awaited = until
  @model.add(:wait)
  @stored.record_play(@model, was_under_way)
}

fn Player.toggle_hints(edit self) {
  @tab.click("Hints")
  @model.has_hints = not @model.has_hints
  @stored.record_hints(edit @model)
}

test "every price, reserve and mark is right throughout a night, whoever plays" {
  set_time_limit(10m)
  number = each(1, 2, 3, 4, 5, 6, 500, 9999)
  role = each(Cast.all)
  var player = Player(number, role, seed: number)
  player.toggle_hints()
  loop {
    player.model.expect_shown(player.tab)
    if player.model.now().is_over() { break }
    player.take_turn()
  }
}

// Hands the lead to the other side if it can, and otherwise keeps the climb going.
fn Player.blunder(edit self) {
  from = @model.now()
  was_winnable = @model.referee.teenager_wins(from)
  var legal = @model.referee.moves(from)
  @rng.shuffle(edit legal)
  lingering = legal.filter(((_, next)) => next.quiet >= 0 and next.stair < 12)
  slips = lingering.filter(((_, next)) => @model.referee.teenager_wins(next) != was_winnable)
  (move, _) = (slips + lingering + legal)[0]
  @tab.click(css("#move-{move.name}"))
  @model.add(move)
}

test "however often the teenager overspends, each label is in the picture and clear of the rest" {
  set_time_limit(10m)
  seed = each(0..12)
  var player = Player(1 + seed % 6, :both, seed)
  picture = player.tab.bounding_box(css(".scene"))
  while not player.model.now().is_over() { player.blunder() }
  player.model.expect_shown(player.tab)

  labels = player.tab.bounding_boxes(css(".blame rect"))
  for label in labels {
    expect labels.count(other => other.overlaps(label)) == 1
    expect picture.x <= label.x and label.x + label.width <= picture.x + picture.width
    expect picture.y <= label.y and label.y + label.height <= picture.y + picture.height
  }

  player.toggle_hints()
  for _ in player.model.moves {
    player.tab.press("left")
    expect_clear_reserves(player.tab)
  }
}

test "a double click makes one move, on any button or circle, all night long" {
  set_time_limit(10m)
  seed = each(0..4)
  var player = Player(1 + seed, :both, seed)
  while not player.model.now().is_over() {
    legal = player.model.referee.moves(player.model.now())
    (move, _) = legal[player.rng.below(legal.size)]
    if player.rng.below(3) == 0 {
      player.tab.double_click(css(".target-{move.name}"))
    } else {
      // The middle of a teenager's button is the gap between two of the parent's.
      button = css("#move-{move.name}")
      fraction = [0.25, 0.75][player.rng.below(2)]
      player.tab.point_at(button, fraction * player.tab.bounding_box(button).width, 30.0)
      player.tab.double_click(button)
    }

    player.model.add(move)
    wait(1s)
    player.model.expect_shown(player.tab)
  }
}

type Whim =
  | move
  | wait_for_hum
  | finish
  | hints
  | take_back
  | start_over
  | recast
  | choose_night
  | reload
  | replay
  | play_on
  | accept_offer
  | give_up
  | ask_why

fn Player.follow(edit self, whim: Whim) {
  is_over = @model.has_ended()
  match whim {
    :move => if not is_over { @take_turn() }
    :wait_for_hum => @wait_for_hum()
    :finish => while not @model.has_ended() { @take_turn() }
    :hints => @toggle_hints()
    :take_back => @take_back()
    :start_over => {
      @tab.click("Start over")
      @stored.drop(@model)
      @open_in_model(@model.number, @model.cast)
    }
    :recast => {
      role = Cast.all[@rng.below(4)]
      @tab.click(role.label)
      if role != @model.cast { @open_in_model(@model.number, role) }
    }
    :choose_night => @choose_night(1 + @rng.below(6))
    :reload => {
      @tab.reload()
      @model.has_hints = false
      @open_in_model(@model.number, @stored.latest_role(@model.number) else :teenager)
    }
    :replay => if is_over { @replay(@rng.below(@model.moments.size)) }
    :play_on => if is_over { @play_on() }
    :accept_offer => if is_over { @accept_offer() }
    :give_up => @give_up()
    :ask_why => if is_over { @ask_why() }
  }

  @stored.record_stars(@model)
}

// These two bring the model along, after a click that did the same to the page.
fn Player.open_in_model(edit self, number: Int, role: Cast) {
  @model = @stored.open(number, role, @model.has_hints)
}

fn Player.go_back_in_model(edit self, index: Int) {
  was_under_way = @model.is_under_way()
  @model.go_back_to(index)
  @stored.record_play(@model, was_under_way)
}

fn Player.take_back(edit self) {
  @tab.press("u")
  for index in reverse 0..@model.moves.size {
    if @model.is_persons_turn(index) { return @go_back_in_model(index) }
  }
}

// Picks a bar, and then goes up to two moments either way.
fn Player.replay(edit self, index: Int) {
  select_bar(@tab, index)
  distance = @rng.between(-2, 2)
  for _ in 0..distance.abs() {
    @tab.press(if distance < 0 { "left" } else { "right" })
  }

  @model.shown = (index + distance).clamp(0, @model.moves.size)
}

fn Player.play_on(edit self) {
  @replay(@rng.below(@model.moves.size))
  is_at_ending = @model.shown == @model.moves.size and not @model.gave_up
  expect @tab.is_disabled("Play on from here") == is_at_ending
  if is_at_ending { return }
  @tab.click("Play on from here")
  @go_back_in_model(@model.shown)
}

// Plays on, pressing the key before each move, until it's allowed or the night ends.
fn Player.give_up(edit self) {
  while not @model.has_ended() {
    expect @tab.is_visible("Give up") == @model.may_give_up()
    @tab.press("g")
    if @model.may_give_up() {
      @model.gave_up = true
      @model.awaited = none
      @stored.drop(@model)
    } else {
      @take_turn()
    }
  }
}

// Reads one or both lines of a marked move, and then leaves them in one of the ways that there are.
fn Player.ask_why(edit self) {
  slips = @model.slips()
  if slips.is_empty() { return }
  start = slips[@rng.below(slips.size)]
  if start == slips.last() and @rng.below(2) == 0 {
    @tab.click(css("#why-last-word"))
  } else {
    select_bar(@tab, start)
    @model.shown = start
    @tab.click(css("#why-selected"))
  }

  var imagined = @explore(start, is_allowed: true)
  if @rng.below(3) > 0 {
    @tab.click("What would have worked")
    imagined = @explore(start, is_allowed: false)
  }

  match @rng.below(5) {
    0 | 1 if imagined.shown < imagined.moves.size => {
      @tab.click("Play on from here")
      @model = imagined
      @model.go_back_to(@model.shown)
      @stored.record_play(@model, was_under_way: false)
    }
    2 => @follow([Whim.take_back, Whim.start_over, Whim.reload, Whim.choose_night][@rng.below(4)])
    else => @tab.click("Back to the review")
  }
}

// Checks the open line, at its start and a few other moments, none of which may change storage.
fn Player.explore(edit self, start: Int, is_allowed: Bool) -> Attempt {
  before = @read_storage()
  if @rng.below(4) == 0 { @toggle_hints() }
  var imagined = @model.read_line(@tab, start, is_allowed)
  imagined.expect_shown_as_line(@tab, start)
  for _ in 0..2 {
    row = @rng.between(0, imagined.moves.size - start)
    select_row(@tab, row)
    (key, distance) = [("left", -1), ("right", 1)][@rng.below(2)]
    @tab.press(key)
    imagined.shown = (start + row + distance).clamp(start, imagined.moves.size)
    imagined.expect_shown_as_line(@tab, start)
  }

  expect @read_storage() == before
  imagined
}

fn Player.read_storage(self) -> List<(Text, Text?)> {
  @tab.stored_keys(:local).map(key => (key, @tab.stored(:local, key)))
}

// The summary offers another try at the latest slip, or else the next night.
fn Player.accept_offer(edit self) {
  @tab.click(css(".summary .primary"))
  match @model.slips().last() {
    some(index) => @go_back_in_model(index)
    none => @open_in_model(@model.number + 1, @model.cast)
  }
}

fn Player.choose_night(edit self, number: Int) {
  @tab.click("Nights")
  for listed in 1..=6 {
    kept = [Cast.teenager, Cast.parent].map(role => @stored.stars(listed, role))
    expect text_of(@tab, ".night:nth-child({listed}) .stars")
      == kept.map(count => ["☆☆", "★☆", "★★"][count]).join(" | ")
  }

  @tab.click(css(".night:nth-child({number})"))
  if number != @model.number or @model.has_ended() { @open_in_model(number, @model.cast) }
}

// A win asks for the second star exactly when that night and role don't have it yet.
fn Player.expect_fair_award(self) {
  is_missing = @model.stars() > 0 and @stored.stars(@model.number, @model.cast) != 2
  expect text_of(@tab, ".award").contains("for the second star") == is_missing
}

test "the house, its numbers, the review and the stars are right whatever is clicked" {
  set_time_limit(10m)
  seed = each(0..16)
  var player = Player(1 + seed % 7, Cast.all[seed % 3], seed)
  for count in 0..40 {
    // Left to chance, few games would reach their review.
    whim = if count % 5 == 0 { Whim.finish } else { Whim.all[player.rng.below(Whim.all.size)] }
    player.follow(whim)
    player.model.expect_shown(player.tab)
    player.expect_fair_award()
    expect player.tab.address() == "/?night={player.model.number}"
  }

  player.follow(:choose_night)
}

test "giving up, every line and each way out of one are right, in games that are full of slips" {
  set_time_limit(10m)
  seed = each(0..12)
  var player = Player([1, 2, 3, 4, 5, 6, 500][seed % 7], Cast.all[seed % 3], seed)
  for _ in 0..3 {
    for whim in [
      [Whim.give_up, Whim.finish][player.rng.below(2)],
      Whim.ask_why,
      Whim.ask_why,
      Whim.reload,
    ] {
      player.follow(whim)
      player.model.expect_shown(player.tab)
    }
  }
}

const interruptions: List<Whim> = [
  :move, :move, :move, :move, :move, :move, :hints, :take_back, :take_back, :start_over, :recast,
  :reload, :choose_night, :give_up,
]

test "waiting for the hum makes just its own waits, whatever is clicked in the middle of it" {
  set_time_limit(10m)
  seed = each(0..8)
  role = [Cast.teenager, Cast.both][seed % 2]
  var player = Player([1, 2, 3, 4, 5, 6, 500, 9999][seed], role, seed), steps_in_waiting = 0
  for _ in 0..30 {
    if player.model.awaited is not none { steps_in_waiting += 1 }
    if player.model.cast != role {
      player.tab.click(role.label)
      player.open_in_model(player.model.number, role)
    } else if player.model.has_ended() {
      player.follow(:play_on)
    } else if player.model.hum_to_wait_for() is not none and player.rng.below(4) > 0 {
      player.follow(:wait_for_hum)
    } else {
      player.follow(interruptions[player.rng.below(interruptions.size)])
    }

    player.model.expect_shown(player.tab)
  }

  expect steps_in_waiting >= 5
}

// Few games are finished here, so most are left while they're under way.
const wanderings: List<Whim> = [
  :move, :move, :move, :move, :move, :move, :hints, :take_back, :take_back, :start_over, :recast,
  :recast, :reload, :reload, :choose_night, :finish, :play_on, :give_up, :ask_why, :wait_for_hum,
  :wait_for_hum,
]

test "two tabs each show their own climb, and come back to the game that was changed last" {
  set_time_limit(10m)
  seed = each(0..6)
  first = Player(1, Cast.all[seed % 3], seed)
  second = Player {
    tab: open_tab("/?night=1"),
    rng: random.new(100 + seed),
    model: Attempt(1, :teenager, has_hints: false),
  }

  var players = [first, second], rng = random.new(200 + seed)
  players[0].let_the_page_finish()
  for _ in 0..50 {
    index = rng.below(2)
    edit player = players[index]
    whim = wanderings[rng.below(wanderings.size)]
    if whim == :choose_night { player.choose_night(1 + rng.below(2)) } else { player.follow(whim) }
    player.let_the_page_finish()

    // The browser has one store for both.
    players[1 - index].stored = players[index].stored
    for edit either in players { either.model.expect_shown(either.tab) }
  }
}

// Time passes in every tab, so none can be left with a reply on its way.
fn Player.let_the_page_finish(edit self) {
  while not (@model.has_ended() or @model.is_persons_turn(@model.moves.size)) { @follow(:move) }
}
