import test_tabs { BoundingBox, BrowserTab, css, open_tab, wait }
import ../visit { Device, cards, dress, is_inside, open_on, swum }

with test_tabs

fn choose(tab: BrowserTab, heading: Str) {
  tab.click("Experiments")
  tab.click(heading)
}

test "the six are listed, and open in any order" {
  tab = open_tab("/?trial=9-edcba-aaaaaaaaaaaaaaaa")
  tab.click("Experiments")
  expect tab.texts(css(".catalog button")) == [
    "1. Lunch", "2. Leave no trace", "3. Peer review", "4. The budget", "5. Magic show",
    "6. Fair shares",
  ]
  tab.click("Close")
  expect tab.address() == "/?trial=9-edcba-aaaaaaaaaaaaaaaa"
  choose(tab, "4. The budget")
  expect tab.address() == "/?experiment=4&trial=42-abcde-_________d______"
  choose(tab, "1. Lunch")
  expect tab.address() == "/?experiment=1&trial=153-abcde-________________"
  expect tab.texts(css(".shelf")) == ["hot kettle", "corn cob"] and tab.count(css("dialog")) == 0
  expect tab.texts(css(".goals li")) == ["Popcorn on Edmund"] and tab.value("Crack no.") == "153"
}

test "Undo stops at the last opening or leaving" {
  tab = open_tab("/")
  tab.click("Surprise me")
  choose(tab, "2. Leave no trace")
  expect tab.is_disabled("Undo")
  tab.click("Surprise me")
  expect not tab.is_disabled("Undo")
  tab.click("Free swim")
  expect tab.is_disabled("Undo")
}

test "a published experiment still refuses a change, and keeps its stamp when it's started afresh" {
  set_time_limit(120s)
  address = "/?experiment=2&trial=153-bcade-c_____ba________"
  tab = open_tab(address)
  outfits = cards(tab)
  tab.click("To the end")
  expect tab.is_visible("Published!")
  dress(tab, :glove, :dot)
  expect tab.has_text(css(".toast"), "Agnes signed for the rubber glove, and must start with it.")
  expect swum(tab) == 0 and cards(tab) == outfits and tab.address() == address
  choose(tab, "2. Leave no trace")
  expect tab.address() == "/?experiment=2&trial=153-abcde-_______a________"
  expect tab.is_disabled("Undo") and tab.is_visible("Published!")
  expect tab.is_visible("Still to be worn: hot kettle, sombrero.")
}

test "Free swim keeps the crack, the line and the outfits, and lifts the terms" {
  tab = open_tab("/?experiment=3&trial=7-acdeb-____b_______ace_")
  before = cards(tab)
  tab.click("Free swim")
  expect tab.address() == "/?trial=7-acdeb-____b_______ace_" and cards(tab) == before
  expect tab.count(css(".shelf")) == 16 and tab.count(css(".brief")) == 0
  expect tab.is_focused("Experiments")
  tab.click("Undress all")
  expect tab.address() == "/?trial=7-acdeb-________________"
}

test "opening an experiment stops the swim, and puts down what was in hand" {
  set_time_limit(120s)
  tab = open_tab("/")
  tab.set_frame_rate(4)
  tab.click(each("wig", "Let them swim!"))
  choose(tab, "1. Lunch")
  wait(1s)
  expect tab.count(css(".lane button, .toast")) == 0 and tab.is_visible("Let them swim!")
}

test "on a small phone the list fits, and its last experiment can be reached" {
  set_time_limit(120s)
  tab = open_on(Device { width: 320, height: 568, is_touched: true }, "/")
  tab.tap("Experiments")
  wait(1s)
  window = BoundingBox { x: 0.0, y: 0.0, width: 320.0, height: 568.0 }
  expect is_inside(tab.bounding_box(css("dialog")), window)
  expect not tab.overflows_horizontally(css("dialog"))
  tab.tap("6. Fair shares")
  expect is_inside(tab.bounding_box(css(".brief")), window)
}
