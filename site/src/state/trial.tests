import test_tabs { BrowserTab, css, open_tab, wait }
import ../visit { cards, desktop, dress, solved, spot_on, warnings, wearer }

with test_tabs

fn is_refused(tab: BrowserTab, reason: Str) -> Bool {
  warnings(tab) == 1 and tab.has_text(css(".toast"), reason)
}

test "nobody moves until the whole kit is worn, and the page says what's missing" {
  set_time_limit(120s)
  tab = open_tab("/?experiment=1")
  dress(tab, :kettle, :agnes)
  control = each("Let them swim!", "To the end", "Distance swum")
  for distance in ["400", "3264"] {
    if control == "Distance swum" { tab.type(control, distance) } else { tab.click(control) }
    wait(1s)
    expect tab.value("Distance swum") == "0" and tab.is_visible("Let them swim!")
    expect is_refused(tab, "Still to be worn: corn cob.")
  }

  dress(tab, :corn, :bjorn)
  expect warnings(tab) == 0
}

test "a second thing is refused, whether it's clicked or dragged, and stays in the margin" {
  set_time_limit(120s)
  tab = open_tab("/?experiment=1&trial=153-abcde-______a_________")
  if each(false, true) {
    desktop.slide(tab, spot_on(tab, "corn cob"), spot_on(tab, css("#lane-agnes")))
  } else {
    dress(tab, :corn, :agnes)
  }

  expect is_refused(tab, "Agnes may start with 1 thing at most.")
  expect wearer(tab, :corn).is_empty() and tab.is_disabled("Undo")
}

test "no control moves the signed thing, or changes the crack" {
  set_time_limit(120s)
  tab = open_tab("/?experiment=2")
  fresh = tab.address()
  signed = "Agnes signed for the rubber glove, and must start with it."
  fixed = "This experiment is in crack 153 only."
  always(
    () => tab.address() == fresh and tab.is_disabled("Undo"),
    () => {
      tab.click("rubber glove")
      tab.click("Back to the margin")
      expect is_refused(tab, signed)
      tab.click("Another crack")
      expect is_refused(tab, fixed)
      dress(tab, :glove, :bjorn)
      expect is_refused(tab, signed)
      tab.type("Crack no.", "154")
      tab.press("enter")
      expect is_refused(tab, fixed) and tab.value("Crack no.") == "153"
      tab.click("Undress all")
    },
  )
  expect cards(tab)[0] == "Agnes rubber glove"
}

test "a refusal doesn't stop a swim" {
  tab = open_tab(solved(:lunch))
  tab.set_frame_rate(4)
  tab.click("Let them swim!")
  wait(1s)
  tab.click("Another crack")
  expect warnings(tab) == 1 and tab.is_visible("Hold still") and tab.value("Distance swum") != "0"
}

test "dealing, undressing and undoing all leave the signed thing on" {
  set_time_limit(120s)
  tab = open_tab("/?experiment=2")
  fresh = tab.address()
  for _ in 0..10 {
    tab.click("Surprise me")
    wearers = wearer(tab, :glove) + wearer(tab, :kettle) + wearer(tab, :sombrero)
    expect wearers[0] == "for Agnes" and Set.of(wearers).size == 3 and warnings(tab) == 0
  }

  dealt = tab.address()
  tab.click("Undress all")
  expect tab.address() == fresh
  tab.click("Undo")
  expect tab.address() == dealt
}

test "dragging along the map is refused once, and so is dragging the signed thing away" {
  set_time_limit(120s)
  tab = open_tab("/?experiment=2")
  tab.point_at("Distance swum", 100.0, 20.0)
  tab.pointer_down()
  for x in [300.0, 500.0, 800.0] { tab.point_at("Distance swum", x, 20.0) }
  tab.pointer_up()
  expect tab.value("Distance swum") == "0" and is_refused(tab, "Still to be worn")
  desktop.slide(tab, spot_on(tab, css("[data-form=glove]")), spot_on(tab, css("aside"), down: 0.2))
  expect wearer(tab, :glove) == ["for Agnes"] and is_refused(tab, "Agnes signed")
}
