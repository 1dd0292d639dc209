import test_tabs { css, open_tab }

with test_tabs

test "each piece is drawn on its own side and spot, at the stage for the scene's day" {
  tab = open_tab("/")
  tab.click("Open Sc 12")
  expect tab.texts(css("[data-side=front] .tag")) == ["1", "4", "9", "6", "2", "8", "5"]
  expect tab.texts(css("[data-side=back] .tag")) == ["7", "3"]
  expect tab.attribute(css(".piece[data-block='5'] > g"), "transform")
    == "translate(48 364) rotate(30) scale(1 1)"
  expect tab.attribute(css(".piece[data-block='5'] .art"), "data-stage") == "second"
}

test "each outline marks the creature's own left and right" {
  tab = open_tab("/")
  expect tab.texts(css(".captions text[x='-130']")) == ["R", "L"]
  expect tab.texts(css(".captions text[x='130']")) == ["L", "R"]
}

test "horns show from behind too, and flat pieces don't" {
  tab = open_tab("/")
  tab.click("Open Sc 12")
  expect tab.count(css("[data-side=back] .far-side [data-shape=horn]")) == 2
  expect tab.count(css(".far-side .art")) == 2
}
