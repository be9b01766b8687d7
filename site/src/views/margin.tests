import test_tabs { css, open_tab, wait }
import ../rules/setup { Narwhal }
import ../visit {
  Device, desktop, finish_on, is_inside, open_on, spot_on, swum, tall_phone, trial_a, wearer,
}

with test_tabs

test "a thing is dragged onto a narwhal, then to another, and then back to the margin" {
  tab = open_tab("/")
  desktop.slide(tab, spot_on(tab, "magnet"), spot_on(tab, css("#lane-dot")))
  expect wearer(tab, :magnet) == ["for Dot"]
  expect tab.bounding_box(css("[data-form=magnet]")).overlaps(tab.bounding_box(css(".is-dot")))
  desktop.slide(tab, spot_on(tab, css("[data-form=sombrero]")), spot_on(tab, css("#lane-edmund")))
  expect wearer(tab, :sombrero) == ["for Edmund"]
  desktop.slide(
    tab,
    spot_on(tab, css("[data-form=sombrero]")),
    spot_on(tab, css("aside"), down: 0.2),
  )
  expect wearer(tab, :sombrero).is_empty() and tab.count(css("#stage .piece")) == 4
}

test "a drop that misses, or a drag that's called off, changes nothing" {
  tab = open_tab("/")
  before = tab.screen()
  desktop.slide(tab, spot_on(tab, "magnet"), spot_on(tab, css("h1")))
  tab.hover("tutu")
  tab.pointer_down()
  tab.point_at(css("#stage"), 150.0, 0.0)
  expect tab.texts(css(".aimed")) == ["Give to Edmund"]
  tab.press("escape")
  tab.pointer_up()

  // The tutu shows its tooltip for as long as it has the focus.
  tab.click(css("h1"))
  wait(1s)
  expect tab.screen() == before
}

test "a finger drags a thing too, unless it's interrupted" {
  tab = open_tab("/")
  is_interrupted = each(false, true)
  tab.finger_down("squid", 40.0, 30.0)
  wait(1s)
  tab.finger_move(css("#stage"), 400.0, 0.0)
  if is_interrupted { tab.cancel_touch() } else { tab.finger_up() }
  expect wearer(tab, :squid).join("") == if is_interrupted { "" } else { "for Dot" }
  expect tab.count(css(".dragged, .lane button")) == 0
}

test "a slow tap on a thing in the margin doesn't take it off its narwhal" {
  set_time_limit(120s)
  tab = open_on(tall_phone, "/")
  tab.finger_down("sombrero", 30.0, 30.0)
  wait(1s)
  tab.finger_up()
  expect wearer(tab, :sombrero) == ["for Agnes"]
}

test "a thing that's put down where it was picked up keeps its wearer, wherever that is" {
  set_time_limit(300s)
  address = "/?trial=153-abcde-a___e__________c"
  device = each(desktop, tall_phone)

  // The desktop has a touch screen too, though it's worked by its mouse.
  tab = open_on(Device { ..device, is_touched: true }, address)

  // The sombrero is worn, then aloft, and then on Edmund. The tutu ends up on the ice.
  for distance in [0, 200, 3264] {
    for thing in ["#shelf-sombrero", "#shelf-wig", "[data-form=sombrero]", "[data-form=tutu]"] {
      tab.type("Distance swum", "{distance}")
      tab.hover(css("h1"))
      device.pick_up(tab, spot_on(tab, css(thing)))
      expect tab.count(css(".dragged")) == 1
      device.up(tab)
      tab.press("escape")
      expect tab.address() == address
    }
  }
}

test "on a short phone, tapping a thing doesn't scroll away from Edmund" {
  set_time_limit(120s)
  tab = open_on(Device { width: 390, height: 600, is_touched: true }, "/")
  tab.scroll_by(css("main"), 0.0, 300.0)
  wait(1s)
  lane = tab.bounding_box(css("#lane-edmund"))
  tab.tap("wig")
  expect tab.bounding_box(css("#lane-edmund")) == lane
}

test "on a phone, any narwhal that's in sight is dressed and undressed without the page moving" {
  set_time_limit(300s)
  (width, height) = each((320, 568), (667, 375))
  tab = open_on(Device { width, height, is_touched: true }, "/?trial=153-abcde-________________")
  for narwhal in Narwhal.all {
    lane = css("#lane-{narwhal.name}")
    tab.scroll_by(css("#margin"), 0.0, tab.bounding_box(lane).y - 80.0)
    wait(1s)
    place = tab.bounding_box(lane)
    expect place.y.is_near(80.0, 1.0)
    for (thing, button, wearers) in [
      (css("#shelf-wig"), "Give to {narwhal.label}", "for {narwhal.label}"),
      (css("[data-form=wig]"), "Back to the margin", ""),
    ] {
      // A tap scrolls to its target if that's out of sight, which would move the lane too.
      for target in [thing, button] {
        tab.tap(target)
        expect tab.bounding_box(lane) == place
      }

      expect wearer(tab, :wig).join("") == wearers
    }
  }
}

test "on a small tablet, Back to the margin doesn't cover Edmund" {
  set_time_limit(120s)
  tab = open_on(Device { width: 834, height: 1194, is_touched: true }, "/")
  tab.tap("tutu")
  expect not tab.bounding_box("Back to the margin")
    .overlaps(tab.bounding_box(css("#stage .is-edmund")))
}

test "at any width, each place to put a thing has a spot of its own, which holds its words" {
  set_time_limit(120s)
  tab = open_on(Device { width: 320, height: 1200, is_touched: true }, "/")
  tab.tap("tutu")
  for width in [320, 390, 820, 821, 1024, 1280, 1920] {
    tab.resize(width, 1200)
    expect not tab.overflows_horizontally(css("html"))
    buttons = tab.bounding_boxes(css(":is(.lane, .take-off) button"))
    expect buttons.size == 6
    for button in buttons { expect buttons.count(other => other.overlaps(button)) == 1 }
    for word in tab.bounding_boxes(css(":is(.lane, .take-off) svg")) {
      expect buttons.any(button => is_inside(word, button))
    }
  }
}

test "the keyboard dresses a narwhal, and keeps its place in the margin" {
  tab = open_tab("/")
  tab.resize(each(1280, 390), 800)
  tab.press_in("wig", "enter")
  expect tab.is_focused("Give to Agnes")
  tab.press("tab")
  tab.press("enter")
  expect wearer(tab, :wig) == ["for Bjorn"] and tab.is_focused("wig")
  tab.press("enter")
  tab.press("escape")
  expect tab.count(css(".lane button")) == 0 and tab.is_focused("wig")
  tab.click("wig")
  tab.click("Back to the margin")
  expect wearer(tab, :wig).is_empty()
}

test "picking something up calls the line back, and swimming puts it down" {
  tab = open_tab("/")
  tab.set_frame_rate(5)
  tab.click("Let them swim!")
  wait(1s)
  tab.click("carrot")
  expect tab.count(css(".lane button")) == 5
  tab.click("Let them swim!")
  wait(1s)
  expect tab.count(css(".lane button")) == 0
}

test "a second click puts a thing down, which leaves the line at the start and nothing to undo" {
  set_time_limit(120s)
  tab = finish_on(desktop, [trial_a])
  tab.click("wig")
  expect tab.texts(css(".lane button")) == Narwhal.all.map(narwhal => "Give to {narwhal.label}")
  tab.click("wig")
  expect tab.count(css(".lane button")) == 0 and swum(tab) == 0
  expect tab.address() == "/?trial={trial_a}" and tab.is_disabled("Undo")
  for (width, line) in [
    (820, "Tap a thing below, and then a narwhal."),
    (821, "Field notes on some entirely natural behavior"),
  ] {
    tab.resize(width, 800)
    expect tab.texts(css("main > header p")) == [line]
  }
}

test "dealing and undressing can be undone" {
  tab = open_tab("/")
  tab.click("Surprise me")
  expect tab.count(css("#stage .piece")) == 10
  tab.click("Undress all")
  expect tab.count(css("#stage .piece")) == 0
  tab.click("Undo")
  expect tab.count(css("#stage .piece")) == 10
  tab.click("Undo")
  expect wearer(tab, :kettle) == ["for Bjorn"] and tab.is_disabled("Undo")
}
