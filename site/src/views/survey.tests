import test_tabs { css, open_tab, wait }
import ../rules/crack { Crack }
import ../visit { cards }

with test_tabs

test "the map and the picture give the gaps of the crack that was chosen" {
  tab = open_tab("/")
  expect tab.texts(css(".gap")) == ["126", "110", "84", "70"]
  tab.type("Crack no.", "7")
  tab.press("enter")
  expect tab.texts(css(".gap")) == Crack(7).squeezes.map(squeeze => "{squeeze.gap}")
  expect tab.texts(css(".gauge")) == Crack(7).squeezes.map(squeeze => "{squeeze.gap} cm")
  tab.click("Another crack")
  expect tab.value("Crack no.") != "7"
}

test "a number that no crack has is put back, with a message that gives the range" {
  tab = open_tab("/")
  tab.type("Crack no.", each("", "0", "10000", "ice", "-3", "1.5", "7 up", "9".repeat(20)))
  tab.press(each("tab", "enter"))
  expect tab.value("Crack no.") == "153" and tab.is_disabled("Undo")
  expect tab.is_visible("Cracks are numbered from 1 to 9999.")
}

test "a crack's number is read as people write it" {
  tab = open_tab("/")
  tab.type("Crack no.", each(" 1200 ", "+1200", "01200", "1,200", "１２００", "١٢٠٠"))
  tab.press("enter")
  expect tab.address() == "/?trial=1200-abcde-a___c_bc________"
}

test "the slider stops the swim, and winds it both ways" {
  tab = open_tab("/")
  tab.click("Let them swim!")
  tab.type("Distance swum", "3000")
  tab.type("Distance swum", "304")
  wait(2s)
  expect tab.value("Distance swum") == "304" and tab.is_visible("Carry on")
  expect cards(tab)[..2] == ["Agnes nothing on", "Bjorn hot kettle, sombrero"]
}
