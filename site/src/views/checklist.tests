import test_tabs { css }
import ../visit { open_with }

with test_tabs

test "two tabs that swim at once share their discoveries and their theories" {
  first = open_with([(:kettle, :agnes), (:corn, :agnes)])
  second = open_with([(:battery, :dot), (:wig, :dot), (:kettle, :dot), (:corn, :dot)])
  expect first.is_visible("New to science: 0 of 11")
  for tab in [first, second] {
    tab.set_frame_rate(4)
    tab.click("Let them swim!")
  }

  for tab in [first, second] { tab.click("To the end") }
  first.reload()
  for tab in [first, second] {
    expect tab.texts(css(".seen")) == ["the kettle pops the corn", "the battery frizzes the wig"]
    expect tab.is_visible("New to science: 2 of 11") and tab.count(css(".theories li")) == 3
  }
}
