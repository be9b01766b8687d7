// Show me may scroll the page, which puts something else under a second click or tap.
import random
import test_tabs { BrowserTab, css, wait }
import ./visit {
  Device, Spot, desktop, ending_a, expect_swipe_to_scroll, finish_on, map, phone, scroll_until,
  shows_ending, spot_on, swum, trial_a, trial_b,
}

with test_tabs

const laptop = Device { width: 1366, height: 650 }

test "a double click on Show me shows that theory's ending, once" {
  set_time_limit(120s)
  tab = finish_on(laptop, [trial_a, trial_b])
  spot = scroll_until(tab, "Show me theory 1", 500.0)
  laptop.press(tab, spot)
  wait(150ms)
  laptop.press(tab, spot)
  expect shows_ending(tab, trial_a, ending_a)
  tab.click("Undo")
  expect tab.address() == "/?trial={trial_b}" and swum(tab) == 0
}

test "a second tap on Show me doesn't press Another crack, though a later one does" {
  set_time_limit(120s)
  tab = finish_on(phone, [trial_a, trial_b])
  spot = scroll_until(tab, "Show me theory 1", 668.0)
  phone.press(tab, spot)
  wait(550ms)
  phone.press(tab, spot)
  expect shows_ending(tab, trial_a, ending_a)
  wait(2s)
  phone.press(tab, spot)
  expect tab.value("Crack no.") != "153" and swum(tab) == 0
}

// Presses theory 1's button, and returns that spot.
fn look(device: Device, tab: BrowserTab) -> Spot {
  spot = scroll_until(tab, "Show me theory 1", 150.0)
  device.down(tab, spot)
  device.up(tab)
  spot
}

test "a second press within 16 pixels does nothing, whatever part of the page is under it" {
  set_time_limit(300s)
  device = each(Device { width: 1280, height: 300 }, Device { ..phone, height: 400 })
  tab = finish_on(device, [trial_a, trial_b])
  spot = look(device, tab)
  wait(990ms)
  before = tab.screen()
  var luck = random.new(device.width)
  tab.scroll_by(css("main"), 0.0, -2000.0)
  while spot_on(tab, "Show me theory 1").y > 170.0 {
    angle = luck.float() * 6.283
    device.down(tab, spot.plus(15.5 * angle.cos(), 15.5 * angle.sin()))
    device.up(tab)
    expect tab.screen() == before and tab.is_focused("Show me theory 1")
    tab.scroll_by(css("main"), 0.0, 24.0)
  }
}

test "a press works if it's further off, or a second after the first" {
  set_time_limit(120s)
  (right, down, delay, is_ignored) =
    each((11.0, 11.0, 999ms, true), (12.0, 12.0, 200ms, false), (0.0, 0.0, 1001ms, false))
  device = Device { width: 1280, height: 300, is_touched: each(false, true) }
  tab = finish_on(device, [trial_a, trial_b])
  spot = look(device, tab)
  _ = scroll_until(tab, map, spot.y)

  // A press that's ignored doesn't begin another second.
  wait(100ms)
  device.down(tab, spot)
  device.up(tab)
  wait(delay - 100ms)
  device.down(tab, spot.plus(right, down))
  wait(500ms)
  device.up(tab)
  expect (swum(tab) == 3264) == is_ignored
}

test "keys and swipes work within that second" {
  set_time_limit(120s)
  tab = finish_on(phone, [trial_a, trial_b])
  spot = look(phone, tab)
  expect_swipe_to_scroll(tab, spot)
  tab.press_in("Undo", "enter")
  expect tab.address() == "/?trial={trial_b}"
}

test "a key's press of Show me doesn't stop a click" {
  set_time_limit(120s)
  tab = finish_on(desktop, [trial_a, trial_b])
  tab.resize(1280, 1200)
  spot = look(desktop, tab)
  wait(2s)
  tab.press_in("Show me theory 2", "enter")
  expect tab.address() == "/?trial={trial_b}"
  desktop.press(tab, spot)
  expect shows_ending(tab, trial_a, ending_a)
}

test "an ignored press on a button takes a typed number, and one elsewhere leaves it" {
  set_time_limit(120s)
  device = Device { width: 1280, height: 300, is_touched: each(false, true) }
  (target, trial, distance) =
    each(("Show me theory 2", "42-abcde-a___c_bc________", 0), (map, trial_a, 3264))
  tab = finish_on(device, [trial_a, trial_b])
  spot = look(device, tab)
  tab.type("Crack no.", "42")
  _ = scroll_until(tab, target, spot.y)
  device.press(tab, spot)
  expect tab.address() == "/?trial={trial}" and swum(tab) == distance
  expect tab.value("Crack no.") == "42" and tab.is_focused("Crack no.")
}
