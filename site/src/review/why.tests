import test_tabs { BrowserTab, css, wait }
import ../helpers {
  expect_in_view, open_game, open_given_up, picture_of, play, select_bar, select_row, state_of,
  text_of,
}

with test_tabs

const worked = "What would have worked"

fn moves_of(tab: BrowserTab) -> List<Text> { tab.texts(css(".line-move")) }

fn open_why_wait_lost() -> BrowserTab {
  tab = open_given_up(5, "Teenager", ["Wait"])
  tab.click("Show why")
  tab
}

fn open_three_slips() -> BrowserTab {
  open_game(night: 5, role: "Two players", moves: [
    "Step", "Cat up", "Stretch", "Lower door", "Stretch",
  ])
}

test "what a wait allowed is a climb that wakes the house" {
  tab = open_why_wait_lost()
  moves = moves_of(tab)
  expect moves.size == 27
  expect moves[..3] == ["1:15 Wait 9 quiet", "1:30 Cat to stair 3", "1:30 Step to stair 1 8 quiet"]
  expect moves.first_where(move => move.contains("only move")) == "2:15 Open the study only move"
  expect moves[26] == "4:30 Stretch to stair 10 heard"
  expect text_of(tab, ".outcome") == "It ends when the stretch to stair 10 at 4:30 wakes the house."
}

test "what would have worked gets to bed with no blame, and looking at it changes nothing" {
  set_time_limit(120s)
  tab = open_given_up(5, "Teenager", ["Wait"])
  (review, stored) = (tab.screen(), tab.stored_keys(:local))
  tab.click("Show why")
  tab.click(worked)
  moves = moves_of(tab)
  expect moves.size == 25
  expect moves[..3] == [
    "1:15 Stretch to stair 2 only move 8 quiet",
    "1:30 Cat to stair 3",
    "1:30 Stretch to stair 4 4 quiet",
  ]
  expect text_of(tab, ".outcome") == "It ends with the stretch into bed at 4:15, leaving 5."
  for _ in 0..=25 {
    expect tab.count(css(".blame, .award")) == 0
    expect text_of(tab, ".memo") == "What would have worked: not the real game"
    tab.press("right")
  }

  expect tab.count(css(".tucked-in")) == 1 and tab.is_disabled("Later")
  tab.click("Nights")
  expect text_of(tab, ".night:nth-child(5) .stars") == "☆☆ | ☆☆"
  tab.click("Close")
  wait(5s)
  tab.click("Back to the review")
  expect tab.screen() == review and tab.stored_keys(:local) == stored
}

test "a line opens at its start, and blames a move only once it's been made" {
  tab = open_why_wait_lost()
  tab.press("left")
  expect state_of(tab) == "Teenager 1:15 the hall 8" and text_of(tab, ".blame") == ""
  expect tab.is_disabled("Earlier")
  tab.click("Later")
  expect state_of(tab) == "Teenager 1:30 the hall 9"
    and text_of(tab, ".blame") == "Overspent at 1:15"
  select_row(tab, 3)
  tab.click("What it allowed")
  expect state_of(tab) == "Teenager 1:45 stair 1 8"
  for key in ["up", "up", "down"] { tab.press(key) }
  expect text_of(tab, "[aria-current=step]") == "1:30 Cat to stair 3"
  expect text_of(tab, ".whereabouts") == "After “Cat to stair 3” at 1:30."
  tab.click(worked)
  expect state_of(tab) == "Teenager 1:15 the hall 8"
}

test "a shift that reopened the climb has its two lines" {
  tab = open_given_up(6, "Parent", ["Cat down"])
  tab.click("Show why")
  expect moves_of(tab).size == 22 and text_of(tab, ".outcome").ends_with("leaving 3.")
  expect text_of(tab, ".outcome").contains("into bed")
  tab.click(worked)
  expect moves_of(tab).size == 20 and moves_of(tab)[0] == "2:15 Basket to stair 5"
  expect text_of(tab, ".outcome") == "It ends when the stretch to stair 10 at 4:30 wakes the house."
}

test "the summary shows why for the last word's move, whichever is selected" {
  tab = open_three_slips()
  select_bar(tab, 0)
  tab.click(css(".summary button", text: "Show why"))
  expect moves_of(tab) == ["1:45 Stretch to stair 5 heard"]
  expect text_of(tab, ".blame") == "Overspent at 1:15"
  tab.click(worked)
  expect moves_of(tab).size == 17 and moves_of(tab)[0] == "1:45 Wait only move 7 quiet"
  expect text_of(tab, ".outcome").contains("into bed")
    and text_of(tab, ".outcome").ends_with("leaving 0.")
}

test "the replay shows why for each marked move, and comes back as it was left" {
  tab = open_three_slips()
  for index, count in [1, 0, 0, 1, 1, 0] {
    select_bar(tab, index)
    expect tab.count(css("#why-selected")) == count
  }

  select_bar(tab, 0)
  review = tab.screen()
  tab.click(css("#why-selected"))
  expect moves_of(tab)[1..4] == [
    "1:30 Cat to stair 5 only move",
    "1:30 Stretch to stair 3 6 quiet",
    "1:45 Basket to stair 7",
  ]
  select_row(tab, 4)
  tab.press("escape")
  expect tab.screen() == review and tab.is_focused(css("#why-selected"))
}

test "a review with no mark has no Show why" {
  expect not open_given_up(1, "Two players", ["Step"]).is_visible("Show why")
}

test "from a line, the tools and the roles act on the real game" {
  tab = open_three_slips()
  tab.click("Show why")
  tab.click(worked)
  select_row(tab, 9)
  (button, state) = each(
    ("Take back", "Two players 1:45 stair 3 6"),
    ("Start over", "Two players 1:15 the hall 8"),
    ("Parent", "Parent 1:15 the hall 5"),
  )
  tab.click(button)
  expect state_of(tab) == state and tab.count(css(".why, .memo")) == 0
}

test "a line that's played on from is kept, and wins one star" {
  tab = open_why_wait_lost()
  tab.click(worked)
  select_row(tab, 25)
  expect tab.is_disabled("Play on from here")
  tab.click("Earlier")
  tab.click("Play on from here")
  expect tab.count(css(".why, .memo")) == 0
  tab.reload()
  expect state_of(tab) == "Teenager 4:15 stair 10 5"
    and tab.is_visible("Picked up where you left off.")
  expect picture_of(tab)
    .contains("The cat is on stair 2, the basket is on stair 11, and the kitchen door is open")
  play(tab, ["Stretch"])
  expect text_of(tab, ".award").starts_with("★☆") and tab.count(css(".moment")) == 26
  expect tab.count(css(".overspent, .reopened, .blame")) == 0 and not tab.is_visible("Show why")
}

test "the page takes its turn in a line that's played on from, whose moves are the person's own" {
  tab = open_why_wait_lost()
  tab.click(worked)
  select_row(tab, 3)
  tab.click("Play on from here")
  expect text_of(tab, ".prompt") == "Something’s shifting…"
  wait(5s)
  expect state_of(tab) == "Teenager 1:45 stair 4 4"
    and text_of(tab, ".prompt") == "Your move, teenager"
  tab.click("Take back")
  expect state_of(tab) == "Teenager 1:30 stair 2 8"
}

test "playing on from a line keeps the real moves before the marked one, and drops the rest" {
  tab = open_three_slips()
  select_bar(tab, 3)
  tab.click(css("#why-selected"))
  tab.click(worked)
  tab.click("Play on from here")
  expect (tab.stored(:local, "game/5/both") else "").contains(
    `"moves":["step","cat_up","stretch"],"has_had_help":true`
  )
}

test "a line can end at dawn" {
  tab = open_game(night: 1)
  while not tab.is_visible("Give up") { play(tab, ["Wait"]) }
  tab.click("Give up")
  tab.click("Show why")
  expect text_of(tab, ".outcome")
    == "It ends at dawn, 5:00, with the teenager no further than stair 9."
  select_row(tab, moves_of(tab).size)
  expect state_of(tab).starts_with("Teenager 5:00 stair 9")
}

test "on a phone the picture and the chosen move stay in view all through a line" {
  set_time_limit(5m)
  (width, height) = each((390, 760), (360, 600), (844, 390))
  tab = open_given_up(5, "Teenager", ["Wait"])
  tab.resize(width, height)
  tab.click("Show why")
  tab.click("Later")
  later = tab.bounding_box("Later")
  for _ in 1..27 {
    tab.click("Later")
    for selector in [".stage", "[aria-current=step]"] { expect_in_view(tab, selector, height) }
    expect not tab.bounding_box(css(".stage"))
      .overlaps(tab.bounding_box(css("[aria-current=step]")))
    expect tab.bounding_box("Later") == later
  }

  expect not tab.overflows_horizontally(css("html"))
}
