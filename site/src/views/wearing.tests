import test_tabs { css, open_tab }

with test_tabs

test "the list has what's carried in, at its stage, and marks what begins" {
  tab = open_tab("/")
  tab.click("Open Sc 26")
  expect tab.texts(css(".wearing li")) == [
    "1 Right horn Right temple",
    "3 Back ridge Upper spine",
    "4 Lichen plates Right shoulder",
    "5 Stake gash Left thigh · Scabbed",
    "8 Iron shackle Left wrist",
    "9 Rifle-butt bruise Right ribs · Yellowing",
    "10 Snapped horn Left temple",
    "11 Dog claws Left chest · Scabbed",
    "12 Dog bite Right calf · Scabbed",
    "14 Flour-sack wrap Right forearm Begins",
    "15 Ada’s whistle Throat Begins",
  ]
  expect tab.texts(css(".gone small"))
    == ["Off from Sc 17", "Off from Sc 21A", "Off from Sc 21A", "Off from Sc 26"]
  tab.click("Open Sc 38")
  expect tab.texts(css(".gone button.piece-row")) == ["9 Rifle-butt bruise Faded away"]
}

test "a clash is flagged on the figure, in the list of scenes and in words" {
  tab = open_tab("/")
  expect tab.count(css(".clash-warning")) == 0 and tab.count(css(".tag.clash")) == 0
  tab.click("Open Sc 38")
  expect tab.texts(css(".clash-warning"))
    == ["Right shoulder is claimed by #4 Lichen plates and #17 Roofing-iron guard."]
  expect tab.texts(css(".tag.clash")) == ["4", "17"]
  expect tab.texts(css(".scene-button:has(.badge) strong")) == ["Sc 38"]
}

test "a piece that's put back on is carried forward, into a clash if its spot is taken" {
  tab = open_tab("/")
  tab.click("Open Sc 33")
  tab.click("Put back #2")
  expect tab.texts(css(".clash-warning"))
    == ["Left temple is claimed by #2 Left horn and #10 Snapped horn."]
  expect tab.texts(css(".scene-button:has(.badge) strong")) == ["Sc 33", "Sc 38", "Sc 44"]
}

test "mud that's kept on goes on drying" {
  tab = open_tab("/")
  tab.click("Open Sc 21A")
  tab.click("Keep on #6")
  tab.click("Open Sc 26")
  expect tab.texts(css(".wearing li")).has("6 Pit clay Right shin · Dusty")
}
