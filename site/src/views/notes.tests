import test_tabs { css, open_tab }

with test_tabs

test "observations are made as things happen, with the newest first" {
  tab = open_tab("/")
  expect tab.is_visible("Nothing yet. Pencil ready. Feet cold.")
  tab.type("Distance swum", "304")
  first = "Agnes passes the sombrero to Bjorn. The spring molt, right on time."
  expect tab.texts(css(".observations li")) == [first]
  tab.click("To the end")
  expect tab.texts(css(".observations li")) == [
    "Clive passes the inflated glove to Dot. A high five. Well documented.",
    "On Clive, the kettle inflates the glove. A throat sac, as in frogs.",
    "Bjorn passes the hot kettle to Clive. Sharing body heat.",
    "Clive passes the tutu to Dot. The understudy gets a turn.",
    first,
  ]
}
