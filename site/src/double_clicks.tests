// A double click counts once, even where its first click puts another control under the pointer.
import test_tabs { css, wait }
import ./helpers { open_game, select_bar, state_of, text_of }
import ./player { Player }

with test_tabs

test "a double click on the teenager's move doesn't make the parent's too" {
  tab = open_game(role: "Two players")
  tab.point_at(css("#move-step"), 30.0, 30.0)
  tab.double_click(css("#move-step"))
  expect text_of(tab, ".news") == "A silent step to stair 1."
}

test "a double click makes one move, on any button or circle, all night long" {
  set_time_limit(10m)
  seed = each(0..4)
  var player = Player(1 + seed, :both, seed)
  while not player.model.now().is_over() {
    legal = player.model.referee.moves(player.model.now())
    (move, _) = legal[player.rng.below(legal.size)]
    if player.rng.below(3) == 0 {
      player.tab.double_click(css(".target-{move.name}"))
    } else {
      // The middle of a teenager's button is the gap between two of the parent's.
      button = css("#move-{move.name}")
      fraction = [0.25, 0.75][player.rng.below(2)]
      player.tab.point_at(button, fraction * player.tab.bounding_box(button).width, 30.0)
      player.tab.double_click(button)
    }

    player.model.add(move)
    wait(1s)
    player.model.expect_shown(player.tab)
  }
}

test "a double click on Wait for the hum, or on a shift during the waiting, counts once" {
  set_time_limit(120s)
  tab = open_game(night: 5, role: "Two players")
  tab.resize(each(1280, 390), 800)
  shifts = each("#move-", ".target-")
  for (target, state) in [
    ("#wait-for-hum", "1:30 the hall 9"),
    ("{shifts}cat_down", "1:45 the hall 10"),
    ("{shifts}basket_up", "2:00 the hall 11"),
    ("{shifts}door_down", "2:00 the hall 11"),
  ] {
    tab.double_click(css(target))
    wait(1s)
    expect state_of(tab) == "Two players {state}"
  }

  expect text_of(tab, ".prompt") == "Your move, teenager" and tab.count(css(".waiting")) == 0
}

test "a double click on Give up or Show why does just that" {
  set_time_limit(120s)
  tab = open_game(night: 5, moves: ["Wait"])
  tab.resize(each(1280, 390), 800)
  tab.double_click("Give up")
  wait(1s)
  select_bar(tab, 0)
  tab.double_click(css("#why-selected"))
  expect tab.texts(css("[aria-current=step]")) == ["Start, from the real game at 1:15"]
}
