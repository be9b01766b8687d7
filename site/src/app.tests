import test_tabs { BrowserTab, css, open_tab, wait }

with test_tabs

test "handwriting is drawn a word at a time, and can be read as text" {
  tab = open_tab("/")
  expect tab.texts(css("h1")) == ["Narwhals in Single File"]
  expect tab.count(css("h1 svg")) == 4
}

fn ice_position(tab: BrowserTab) -> Text? { tab.attribute(css("#stage .ice"), "transform") }

test "the line waits, swims, holds still, and carries on to the end" {
  tab = open_tab("/")
  tab.set_frame_rate(5)
  wait(2s)
  expect ice_position(tab) == "translate(0 0)"
  tab.click("Let them swim!")
  wait(3s)
  tab.click("Hold still")
  held = ice_position(tab)
  wait(3s)
  expect ice_position(tab) == held and held != "translate(0 0)"
  tab.click("Carry on")
  always(() => tab.count(css("#stage .piece")) == 4, () => wait(20s))
  expect ice_position(tab) == "translate(-3264 0)"
  expect tab.count(css("#stage [data-form=inflated_glove]")) == 1
  tab.click("Swim again")
  expect tab.count(css("#stage [data-form=glove]")) == 1
}
