import test_tabs { BrowserTab, css, open_tab }
import ../visit { is_inside }

with test_tabs

fn marks(tab: BrowserTab) -> List<Text> { tab.texts(css(".goals li")) }

test "the scientist writes the terms and the goals, and waits for the rest of the kit" {
  tab = open_tab("/?experiment=2&trial=153-bcade-______ba________")
  expect tab.texts(css(".brief h2")) == ["2. Leave no trace"]
  expect tab.texts(css(".terms li")) == [
    "Crack 153 only.",
    "The whole kit is worn, and nothing else.",
    "Each starts with 1 thing at most.",
    "Agnes signed for the rubber glove, and starts with it.",
  ]
  expect marks(tab) == ["Glove inflated", "Nothing stranded"]
  expect tab.texts(css(".readiness")) == ["Still to be worn: sombrero."]
  expect open_tab("/?experiment=6").is_visible("Each starts with 2 things at most.")
  expect open_tab("/").count(css(".brief")) == 0
}

test "the goals are marked at the finish, and only there" {
  tab = open_tab("/?experiment=2&trial=153-bcade-d_____ba________")
  tab.click("To the end")
  expect marks(tab)
    == ["Ticked: Glove inflated", "Crossed: Nothing stranded. The sombrero is stranded."]
  tab.type("Distance swum", "3260")
  expect marks(tab) == ["Glove inflated", "Nothing stranded"]
}

test "at any width, the brief is next to the picture, which dressing doesn't move" {
  set_time_limit(180s)
  tab = open_tab("/?experiment=6")
  for width in [320, 390, 820, 821, 1280] {
    tab.resize(width, 1600)
    tab.click("Undress all")
    (brief, frame) = (tab.bounding_box(css(".brief")), tab.bounding_box(css(".frame")))

    // On a narrow screen, the swim's buttons come between them.
    buttons = if width <= 820 { tab.bounding_box(css(".buttons:has(.go)")).height } else { 0.0 }
    expect 0.0 <= frame.y - (brief.y + brief.height + buttons) < 20.0
    tab.click("Surprise me")
    expect tab.bounding_box(css(".frame")) == frame

    tab.click("To the end")
    marked = tab.bounding_box(css(".brief"))
    expect tab.bounding_boxes(css(".brief svg")).all(word => is_inside(word, marked))
    expect not tab.overflows_horizontally(css("html"))
  }
}

test "a phone has room for the goals, the swim's buttons and the whole picture at once" {
  set_time_limit(120s)
  tab = open_tab("/?experiment=6")
  tab.resize(390, 844)
  (goals, frame) = (tab.bounding_box(css(".goals")), tab.bounding_box(css(".frame")))
  expect goals.y < tab.bounding_box("Let them swim!").y < frame.y
  expect frame.y + frame.height - goals.y < tab.bounding_box(css("#margin")).y
}
