// Plays at random, and compares the page with expected.tests after every click.
import random
import test_tabs { open_tab }
import ./expected { Attempt }
import ./helpers { text_of }
import ./player { Player, Whim }

with test_tabs

test "every price, reserve and mark is right throughout a night, whoever plays" {
  set_time_limit(10m)
  number = each(1, 2, 3, 4, 5, 6, 500, 9999)
  role = each(Cast.all)
  var player = Player(number, role, seed: number)
  player.toggle_hints()
  loop {
    player.model.expect_shown(player.tab)
    if player.model.now().is_over() { break }
    player.take_turn()
  }
}

// A win asks for the second star exactly when that night and role don't have it yet.
fn expect_fair_award(player: Player) {
  model = player.model
  is_missing = model.stars() > 0 and player.stored.stars(model.number, model.cast) != 2
  expect text_of(player.tab, ".award").contains("for the second star") == is_missing
}

test "the house, its numbers, the review and the stars are right whatever is clicked" {
  set_time_limit(10m)
  seed = each(0..16)
  var player = Player(1 + seed % 7, Cast.all[seed % 3], seed)
  for count in 0..40 {
    // Left to chance, few games would reach their review.
    whim = if count % 5 == 0 { Whim.finish } else { Whim.all[player.rng.below(Whim.all.size)] }
    player.follow(whim)
    player.model.expect_shown(player.tab)
    expect_fair_award(player)
    expect player.tab.address() == "/?night={player.model.number}"
  }

  player.follow(:choose_night)
}

test "giving up, every line and each way out of one are right, in games that are full of slips" {
  set_time_limit(10m)
  seed = each(0..12)
  var player = Player([1, 2, 3, 4, 5, 6, 500][seed % 7], Cast.all[seed % 3], seed)
  for _ in 0..3 {
    for whim in [
      [Whim.give_up, Whim.finish][player.rng.below(2)],
      Whim.ask_why,
      Whim.ask_why,
      Whim.reload,
    ] {
      player.follow(whim)
      player.model.expect_shown(player.tab)
    }
  }
}

const interruptions: List<Whim> = [
  :move, :move, :move, :move, :move, :move, :hints, :take_back, :take_back, :start_over, :recast,
  :reload, :choose_night, :give_up,
]

test "waiting for the hum makes just its own waits, whatever is clicked in the middle of it" {
  set_time_limit(10m)
  seed = each(0..8)
  role = [Cast.teenager, Cast.both][seed % 2]
  var player = Player([1, 2, 3, 4, 5, 6, 500, 9999][seed], role, seed), steps_in_waiting = 0
  for _ in 0..30 {
    if player.model.awaited is not none { steps_in_waiting += 1 }
    if player.model.cast != role {
      player.tab.click(role.label)
      player.open_in_model(player.model.number, role)
    } else if player.model.has_ended() {
      player.follow(:play_on)
    } else if player.model.hum_to_wait_for() is not none and player.rng.below(4) > 0 {
      player.follow(:wait_for_hum)
    } else {
      player.follow(interruptions[player.rng.below(interruptions.size)])
    }

    player.model.expect_shown(player.tab)
  }

  expect steps_in_waiting >= 5
}

// Few games are finished here, so most are left while they're under way.
const wanderings: List<Whim> = [
  :move, :move, :move, :move, :move, :move, :hints, :take_back, :take_back, :start_over, :recast,
  :recast, :reload, :reload, :choose_night, :finish, :play_on, :give_up, :ask_why, :wait_for_hum,
  :wait_for_hum,
]

test "two tabs each show their own climb, and come back to the game that was changed last" {
  set_time_limit(10m)
  seed = each(0..6)
  first = Player(1, Cast.all[seed % 3], seed)
  second = Player {
    tab: open_tab("/?night=1"),
    rng: random.new(100 + seed),
    model: Attempt(1, :teenager, has_hints: false),
  }

  var players = [first, second], rng = random.new(200 + seed)
  players[0].let_the_page_finish()
  for _ in 0..50 {
    index = rng.below(2)
    edit player = players[index]
    whim = wanderings[rng.below(wanderings.size)]
    if whim == :choose_night { player.choose_night(1 + rng.below(2)) } else { player.follow(whim) }
    player.let_the_page_finish()

    // The browser has one store for both.
    players[1 - index].stored = players[index].stored
    for edit either in players { either.model.expect_shown(either.tab) }
  }
}
