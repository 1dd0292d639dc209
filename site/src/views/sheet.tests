import test_tabs { BrowserTab, css }
import ./helpers {
  alter, day_names, open_saved, open_sheets, printed, shoot_days, start_new_book, tick, total,
}

with test_tabs

fn ready_lines(tab: BrowserTab, day: Int) -> List<Text> { tab.texts(css("#day-{day} .ready li")) }

fn about(tab: BrowserTab, day: Int, block: Int) -> List<Text> {
  ready_lines(tab, day).filter(line => line.starts_with("{block} "))
}

// Each line's block number, and how often it goes on if that's more than once.
fn tally(tab: BrowserTab, day: Int) -> Text {
  counts = ready_lines(tab, day).map(line => {
    "{line.cut(' ').0} {line.cut_text("Goes on ").1 else "never"}".replace(" once", "")
  })

  counts.join(", ")
}

test "each day opens with a page that lists its scenes, and marks those with a clash" {
  tab = open_sheets()
  expect tab.texts(css(".sheets h3")).join(",").replace("Sc ", "")
    == "Shoot day 1,8,44,3,Shoot day 2,26,12,17,Shoot day 3,38,33,21A"
  expect tab.texts(css("#day-2 :is(.about strong, dd)")) == ["Studio", "3", "28"]
  expect tab.texts(css("#day-3 .scenes li")) == [
    "Sc 38 Stand at the saddle Clash",
    "Sc 33 Fire on the tussock",
    "Sc 21A Crossing the braided river",
  ]
  expect tab.count(css(".day-page .badge")) == 1
}

// The two badges are drawn by different files, and sheet.css has to reach both.
test "a scene's badges sit together at the end of its line" {
  tab = open_sheets()
  tick(tab, "38")
  line = tab.bounding_box(css("#day-3 .scenes li:first-child"))
  [clash, shot] = tab.bounding_boxes(css("#day-3 .scenes .badge")) else panic("it has both")
  expect (shot.x + shot.width - line.x - line.width).abs() < 1.0
  expect 0.0 < shot.x - clash.x - clash.width < 10.0
}

test "a day has a line for each block, with how often it goes on and each of its stages" {
  tab = open_sheets()
  expect tally(tab, 1) == "1, 2 twice, 3, 4, 5, 6, 7, 10, 11, 12, 15, 16"
  expect about(tab, 1, 5) == [
    "5 Stake gash Left thigh · Fresh, then Scar (Gash, turned 30°) Silicone, mould G4 Goes on once",
  ]

  expect tally(tab, 2) == "1, 2, 3, 4, 5, 6, 7, 8, 9, 10 twice, 11 twice, 12 twice, 14, 15"
  expect about(tab, 2, 9)
    == ["9 Rifle-butt bruise Right ribs · Yellowing, Red, then Purple (Bruise) Goes on once"]
  expect about(tab, 2, 5)[0].contains("· Scabbed, then Clotted (")
  expect tally(tab, 3) == "1, 3, 4, 5, 8, 9, 10, 11, 12, 13, 14, 15, 16, 17"
}

test "a new size is another line, and a new name or note isn't" {
  tab = open_sheets()
  alter(tab, "26", 5, "For the crew", "Mould G5")
  alter(tab, "38", 4, "Size", "150")
  alter(tab, "38", 1, "Block name", "Chipped horn")
  expect ready_lines(tab, 1).size == 13
  expect about(tab, 1, 4) == [
    "4 Lichen plates Right shoulder (Scales, 120% size) Goes on twice",
    "4 Lichen plates Right shoulder (Scales, 150% size) Goes on once",
  ]
  expect about(tab, 1, 5)[0].ends_with(") Silicone, mould G4 Mould G5 Goes on once")
  expect about(tab, 1, 1) == ["1 Right horn Right temple (Horn) Goes on once"]
  expect about(tab, 3, 1) == ["1 Chipped horn Right temple (Horn) Goes on once"]
  expect about(tab, 3, 4) == [
    "4 Lichen plates Right shoulder (Scales, 150% size) Goes on once",
    "4 Lichen plates Right shoulder (Scales, 120% size) Goes on once",
  ]
}

test "joining two days counts their pieces together" {
  tab = open_sheets()
  tab.click("Join day 2 to the day before")
  expect about(tab, 1, 2) == ["2 Left horn Left temple (Horn) Goes on 3 times"]
}

const no_days: Str = embed "../rules/golden/no_days.json"

test "the sample as it was saved before there were days is one unnamed day, with the same lists" {
  joined = open_sheets()
  for _ in 0..2 { joined.click("Join day 2 to the day before") }

  tab = open_saved(no_days, browser: "trailer")
  tab.click("Sheets")
  expect shoot_days(tab) == "8 44 3 26 12 17 38 33 21A" and day_names(tab) == [""]
  expect total(tab) == "72 changes" and ready_lines(tab, 1).size == 17
  expect tab.texts(css(".changes")) == joined.texts(css(".changes"))
}

test "a bare creature needs nothing" {
  tab = open_sheets()
  start_new_book(tab)
  tab.click("Sheets")
  expect tab.is_visible("Nothing. The creature is bare all day.")
}

test "one day can be printed alone, and every day straight afterward" {
  tab = open_sheets()
  every_page = printed(tab)
  tab.click("Print this day: day 2")
  expect printed(tab) == "Shoot day 2,26,12,17" and tab.count(css(".sheets h3")) == 12
  tab.click("Print sheets")
  expect printed(tab) == every_page and every_page.split(',').list().size == 12
}
