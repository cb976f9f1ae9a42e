// Plays at random, and compares the page with expected.tests after every click.
import random
import test_tabs { BrowserTab, css }
import ./expected { Attempt }
import ./helpers { open_muted }

with test_tabs

type Player { tab: BrowserTab, rng: random.Rng, model: Attempt }

fn Player.new(number: Int, role: Cast, seed: Int) -> Player {
  tab = open_muted(address: "/?night={number}")
  tab.click(role.label)
  Player { tab, rng: random.new(seed), model: Attempt(number, role, has_hints: false) }
}

// Most moves are good ones, or hardly any game would be won.
fn Player.take_turn(edit self) {
  if not @model.is_persons_turn(@model.moves.size) { return @model.await_reply(@tab) }

  from = @model.now()
  legal = @model.referee.moves(from)
  good = legal.filter(((_, next)) => @model.referee.teenager_wins(next) != from.is_parents_turn)
  options = if good.is_empty() or @rng.below(4) == 0 { legal } else { good }
  (move, _) = options[@rng.below(options.size)]
  @tab.click(css(if @rng.below(2) == 0 { "#move-{move.name}" } else { ".target-{move.name}" }))
  @model.add(move)
}

fn Player.toggle_hints(edit self) {
  @tab.click("Hints")
  @model.has_hints = not @model.has_hints
  if not @model.now().is_over() { @model.was_helped = true }
}

test "every price and reserve is right throughout a night, whoever plays" {
  set_time_limit(10m)
  number = each(1, 2, 3, 4, 5, 6, 500, 9999)
  role = each(Cast.all)
  var player = Player(number, role, seed: number)
  player.toggle_hints()
  loop {
    player.model.expect_shown(player.tab)
    if player.model.now().is_over() { break }
    player.take_turn()
  }
}
