// Show me may scroll the page, which puts something else under a second click or tap.
import test_tabs { BrowserTab, css, wait }
import ./visit {
  Device, Spot, ending_a, finish_on, phone, scroll_until, shows_ending, spot_on, swum, trial_a,
  trial_b,
}

with test_tabs

const laptop = Device { width: 1366, height: 650 }

test "a double click on Show me shows that theory's ending, once" {
  set_time_limit(120s)
  tab = finish_on(laptop, [trial_a, trial_b])
  spot = scroll_until(tab, "Show me theory 1", 500.0)
  laptop.press(tab, spot)
  wait(150ms)
  laptop.press(tab, spot)
  expect shows_ending(tab, trial_a, ending_a)
  tab.click("Undo")
  expect tab.address() == "/?trial={trial_b}" and swum(tab) == 0
}

test "a second tap on Show me doesn't press Another crack, though a later one does" {
  set_time_limit(120s)
  tab = finish_on(phone, [trial_a, trial_b])
  spot = scroll_until(tab, "Show me theory 1", 668.0)
  phone.press(tab, spot)
  wait(550ms)
  phone.press(tab, spot)
  expect shows_ending(tab, trial_a, ending_a)
  wait(2s)
  phone.press(tab, spot)
  expect tab.value("Crack no.") != "153" and swum(tab) == 0
}
