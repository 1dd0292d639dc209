import test_tabs { BrowserTab, css, open_tab, wait }

with test_tabs

fn open_chart() -> BrowserTab {
  tab = open_tab("/")
  tab.click("Chart")
  tab
}

fn row(tab: BrowserTab, id: Int) -> Text {
  tab.texts(css("tr:has([aria-label^='#{id} ']) .scene-cell")).join(",")
}

test "a wound's row has its stage in each scene, in either order" {
  tab = open_chart()
  expect tab.texts(css(".scene-header"))[..3] == ["Sc 3 Day 1", "Sc 8 Day 1", "Sc 12 Day 2"]
  expect row(tab, 9) == ",,Red,Purple,Purple,Yellowing,Yellowing,,"
  tab.click("Filming order")
  expect tab.texts(css(".scene-header"))[..3]
    == ["Shoot day 1 Forest Sc 8 Day 1", "Sc 44 Day 30", "Sc 3 Day 1"]
  expect row(tab, 9) == ",,,Yellowing,Red,Purple,,Yellowing,Purple"
}

test "the filming order shows where each shoot day begins, and the story order doesn't" {
  tab = open_chart()
  expect tab.count(css(".opens-day")) == 0
  tab.click("Filming order")
  expect tab.texts(css("th.opens-day")) == [
    "Shoot day 1 Forest Sc 8 Day 1",
    "Shoot day 2 Studio Sc 26 Day 6",
    "Shoot day 3 High country Sc 38 Day 12",
  ]
  expect tab.texts(css("tr:has([aria-label^='#5 ']) .opens-day")) == ["Fresh", "Scabbed", "Scar"]
}

test "a piece's bar spans just the scenes that it's worn in, and marks its clashes" {
  tab = open_chart()
  expect tab.count(css(".bar[aria-label^='#8 ']")) == 4
  expect tab.count(css(".bar.clash")) == 2
  tab.click("#4 in Sc 38: Right shoulder, clashing")
  expect tab.value("Scene") == "38" and tab.value("Block name") == "Lichen plates"
}

test "blocks can be found by their spot" {
  tab = open_chart()
  tab.type("Find a block or a spot", "temple")
  wait(1s)
  expect tab.texts(css(".name b")) == ["Right horn", "Left horn", "Snapped horn"]
}

test "blocks can be narrowed to one kind" {
  tab = open_chart()
  tab.click("Filter by Kind")
  tab.click("Mud")
  expect tab.texts(css(".name b")) == ["Pit clay", "Clay splash"]
}
