import test_tabs { css, open_tab }

with test_tabs

test "each piece is drawn on its own side and spot, at the stage for the scene's day" {
  tab = open_tab("/")
  tab.click("Open Sc 12")
  expect tab.texts(css("[data-side=front] .tag")) == ["1", "4", "9", "6", "2", "8", "5"]
  expect tab.texts(css("[data-side=back] .tag")) == ["7", "3"]
  expect tab.attribute(css(".piece[data-block='5'] > g"), "transform")
    == "translate(48 364) rotate(30) scale(1 1)"
  expect tab.attribute(css(".piece[data-block='5'] .art"), "data-stage") == "second"
}
