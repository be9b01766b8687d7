import test_tabs { css, open_tab, wait }
import ../rules/crack { Crack }
import ../visit {
  cards, expect_swipe_to_scroll, map, open_on, phone, scroll_until, spot_on, swum, theory_numbers,
  trial_a,
}

with test_tabs

test "the map and the picture give the gaps of the crack that was chosen" {
  tab = open_tab("/")
  expect tab.texts(css(".gap")) == ["126", "110", "84", "70"]
  tab.type("Crack no.", "7")
  tab.press("enter")
  expect tab.texts(css(".gap")) == Crack(7).squeezes.map(squeeze => "{squeeze.gap}")
  expect tab.texts(css(".gauge")) == Crack(7).squeezes.map(squeeze => "{squeeze.gap} cm")
  tab.click("Another crack")
  expect tab.value("Crack no.") != "7"
}

test "a number that no crack has is put back, with a message that gives the range" {
  tab = open_tab("/")
  tab.type("Crack no.", each("", "0", "10000", "ice", "-3", "1.5", "7 up", "9".repeat(20)))
  tab.press(each("tab", "enter"))
  expect tab.value("Crack no.") == "153" and tab.is_disabled("Undo")
  expect tab.is_visible("Cracks are numbered from 1 to 9999.")
}

test "a crack's number is read as people write it" {
  tab = open_tab("/")
  tab.type("Crack no.", each(" 1200 ", "+1200", "01200", "1,200", "１２００", "١٢٠٠"))
  tab.press("enter")
  expect tab.address() == "/?trial=1200-abcde-a___c_bc________"
}

test "the slider stops the swim, and winds it both ways" {
  tab = open_tab("/")
  tab.click("Let them swim!")
  tab.type("Distance swum", "3000")
  tab.type("Distance swum", "304")
  wait(2s)
  expect tab.value("Distance swum") == "304" and tab.is_visible("Carry on")
  expect cards(tab)[..2] == ["Agnes nothing on", "Bjorn hot kettle, sombrero"]
}

test "the keys wind the swim, and going back to the start forgets no discovery" {
  tab = open_tab("/?trial={trial_a}")
  tab.focus(map)
  for _ in 0..2 { tab.press("right") }
  expect swum(tab) == 8 and tab.value(map) == "8"
  tab.press("end")
  expect swum(tab) == 3264 and theory_numbers(tab) == ["1", "0x"]
  tab.press("home")
  expect swum(tab) == 0 and tab.is_visible("New to science: 1 of 11")
}

test "the keys still wind the swim after a finger has tapped the map, or swiped from it" {
  set_time_limit(120s)
  tab = open_on(phone, "/?trial={trial_a}")
  phone.press(tab, scroll_until(tab, map, 400.0))
  expect swum(tab) == 1632
  tab.press_in(map, "right")
  expect swum(tab) == 1636
  expect_swipe_to_scroll(tab, spot_on(tab, map))
  tab.press("right")
  expect swum(tab) == 1640
}
