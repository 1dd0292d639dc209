import test_tabs { BrowserTab, css, open_blank_tab, wait }

with test_tabs

fn open_tablet(browser: Str = "tablet") -> BrowserTab {
  tab = open_blank_tab(browser: browser)
  tab.add_touch_screen()
  tab.resize(1180, 900)
  tab.visit("/")
  tab
}

fn story(tab: BrowserTab) -> Text {
  numbers = tab.texts(css(".scene-button strong"))
  days = tab.texts(css(".scene-button .aside"))
  List
    .filled_by(numbers.size, at => "{numbers[at]}@{days[at]}")
    .join(" ")
    .replace("Sc ", "")
    .replace("Day ", "")
}

fn notices(tab: BrowserTab) -> List<Text> { tab.texts(css(".toast > span")) }

fn drag_above(tab: BrowserTab, scene: Str, other: Str) {
  tab.finger_down("Move Sc {scene}", 10.0, 10.0)
  tab.finger_move("Move Sc {other}", 10.0, -5.0)
  tab.finger_up()
  wait(1s)
}

test "a day that's typed is stored before a finger moves its scene" {
  tab = open_tablet()
  tab.type("Story day", "5")
  drag_above(tab, "17", "8")
  moved = "3@1 17@1 8@1 12@2 21A@5 26@6 33@10 38@12 44@30"
  expect story(tab) == moved and tab.value("Story day") == "1"
  expect notices(tab)
    == ["1 later scene moved to day 5 too.", "Sc 17 is now on day 1, to fit its new place."]

  tab.tap("Open Sc 3")
  expect story(tab) == moved and tab.value("Scene") == "3"
}

test "a yes to a finger's move counts, though a day was being typed" {
  tab = open_tablet()
  tab.type("Story day", "4")
  drag_above(tab, "44", "38")
  tab.tap("Move")
  expect story(tab) == "3@1 8@1 12@2 17@4 21A@4 26@6 33@10 44@12 38@12"
  expect notices(tab) == ["Sc 44 is now on day 12, to fit its new place."]
}
