// Scrolling never changes the swim, the theories or the stamps.
import test_tabs { BrowserTab, css, wait }
import ./visit {
  Spot, ending_a, finish_on, larder, listed, open_on, phone, scroll_until, scrolled, shows_ending,
  spot_on, swum, trial_a, trial_b,
}

with test_tabs

const map = "Distance swum"
const lunch_served = "/?experiment=1&trial=153-abcde-______a____b____"

fn swipe_up_from_map(tab: BrowserTab, x: F64) {
  from = Spot { x, y: spot_on(tab, map).y }
  before = scrolled(tab)
  phone.slide(tab, from, from.plus(0.0, -130.0))
  expect scrolled(tab) > before + 100.0
}

test "swiping up from the map after a look only scrolls" {
  set_time_limit(120s)
  tab = finish_on(phone, [trial_a, trial_b])
  tab.scroll_by(css("h1"), 0.0, 1000.0)
  tab.tap("Show me theory 1")
  wait(2s)
  for x in [40.0, 350.0] {
    swipe_up_from_map(tab, x)
    expect shows_ending(tab, trial_a, ending_a) and tab.value(map) == "3264"
    expect tab.texts(css(".eureka")) == ["Aha! {larder}"] and listed(tab) == ["2", "1x", "0x"]
  }
}

test "swiping up from the map's end doesn't publish an experiment" {
  set_time_limit(120s)
  tab = open_on(phone, lunch_served)
  _ = scroll_until(tab, map, 600.0)
  swipe_up_from_map(tab, 350.0)
  expect swum(tab) == 0 and tab.value(map) == "0"
  expect listed(tab) == ["0"] and not tab.is_visible("Published!")
  phone.press(tab, spot_on(tab, map, across: 0.95))
  expect listed(tab) == ["1", "0x"] and tab.is_visible("Published!")
}

test "they swim on through a swipe from the map, and a tap on its middle stops them halfway" {
  set_time_limit(120s)
  tab = open_on(phone, "/?trial={trial_a}")
  tab.tap("Let them swim!")
  wait(2s)
  _ = scroll_until(tab, map, 600.0)
  before = swum(tab)
  swipe_up_from_map(tab, 40.0)
  wait(1s)
  expect 0 < before < swum(tab) <= before + 250 and tab.is_visible("Hold still")
  phone.press(tab, spot_on(tab, map))
  wait(1s)
  expect swum(tab) == 1632 and tab.value(map) == "1632" and tab.is_visible("Carry on")
}
