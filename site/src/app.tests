import test_tabs { css, open_tab }

with test_tabs

test "the staircase shows each board's creak, and where everything is" {
  tab = open_tab("/")
  expect tab.texts(css(".board")).join(" ") == "0 3 1 1 1 0 2 2 1 0 0 3"
  expect tab.texts(css(".doorway")) == ["kitchen", "study", "bathroom +2"]
  expect tab.attribute(css(".figure.teenager"), "style") == "translate: 88px 676px;"
  expect tab.attribute(css(".figure.basket"), "style") == "translate: 472px 448px;"
  expect tab.attribute(css(".figure.cat"), "style") == "translate: 600px 372px;"
}
