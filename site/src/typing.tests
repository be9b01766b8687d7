// A crack's number that has been typed, without Enter, before something else is pressed or dragged.
import test_tabs { BrowserTab, css }
import ./visit {
  cards, ending_a, map, open_on, phone, scroll_until, shows_ending, spot_on, trial_a,
}

with test_tabs

const field = "Crack no."
const trial_42 = "42-abcde-a___c_bc________"

fn drag_to_the_end(tab: BrowserTab) {
  _ = scroll_until(tab, map, 400.0)
  phone.slide(tab, spot_on(tab, map, across: 0.1), spot_on(tab, map, across: 0.99))
}

test "a finger's drag along the map swims the crack that was typed" {
  set_time_limit(120s)
  tab = open_on(phone, "/?trial={trial_a}")
  tab.type(field, "42")
  drag_to_the_end(tab)
  for _ in 0..2 {
    expect shows_ending(tab, trial_42, "Edmund tutu, sombrero, inflated glove")
    expect cards(tab)[3] == "Dot hot kettle" and tab.value(field) == "42"
    expect tab.is_visible("Edmund came out last, with 3 things and a smirk.")
    tab.tap(css(".theories h2"))
  }
}

test "a finger's drag along the map refuses a number that no crack has, and swims the old one" {
  set_time_limit(120s)
  tab = open_on(phone, "/?trial={trial_a}")
  tab.type(field, "0")
  drag_to_the_end(tab)
  expect tab.value(field) == "153" and tab.is_visible("Cracks are numbered from 1 to 9999.")
  expect shows_ending(tab, trial_a, ending_a)
}
