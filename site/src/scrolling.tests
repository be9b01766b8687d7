// Scrolling never changes the swim, the theories or the stamps.
import random
import test_tabs { BrowserTab, css, wait }
import ./visit {
  Device, Spot, desktop, ending_a, expect_swipe_to_scroll, finish_on, larder, map, open_on, phone,
  scroll_until, shows_ending, solved, spot_on, swum, theory_numbers, trial_a, trial_b,
}

with test_tabs

fn swipe_up_from_map(tab: BrowserTab, x: F64) {
  expect_swipe_to_scroll(tab, Spot { x, y: spot_on(tab, map).y })
}

test "swiping up from the map after a look only scrolls" {
  set_time_limit(120s)
  tab = finish_on(phone, [trial_a, trial_b])
  tab.scroll_by(css("h1"), 0.0, 1000.0)
  tab.tap("Show me theory 1")
  wait(2s)
  for x in [40.0, 350.0] {
    swipe_up_from_map(tab, x)
    expect shows_ending(tab, trial_a, ending_a) and tab.value(map) == "3264"
    expect tab.texts(css(".eureka")) == ["Aha! {larder}"]
      and theory_numbers(tab) == ["2", "1x", "0x"]
  }
}

test "swiping up from the map's end doesn't publish an experiment" {
  set_time_limit(120s)
  tab = open_on(phone, solved(:lunch))
  _ = scroll_until(tab, map, 600.0)
  swipe_up_from_map(tab, 350.0)
  expect swum(tab) == 0 and tab.value(map) == "0"
  expect theory_numbers(tab) == ["0"] and not tab.is_visible("Published!")
  phone.press(tab, spot_on(tab, map, across: 0.95))
  expect theory_numbers(tab) == ["1", "0x"] and tab.is_visible("Published!")
}

test "they swim on through a swipe from the map, and a tap on its middle stops them halfway" {
  set_time_limit(120s)
  tab = open_on(phone, "/?trial={trial_a}")
  tab.tap("Let them swim!")
  wait(2s)
  _ = scroll_until(tab, map, 600.0)
  before = swum(tab)
  swipe_up_from_map(tab, 40.0)
  wait(1s)
  expect 0 < before < swum(tab) <= before + 250 and tab.is_visible("Hold still")
  phone.press(tab, spot_on(tab, map))
  wait(1s)
  expect swum(tab) == 1632 and tab.value(map) == "1632" and tab.is_visible("Carry on")
}

type Stage = at_start | halfway | playing | looking

// A finish from here would write a theory and earn a stamp, unless it's a look.
fn open_at(device: Device, stage: Stage) -> BrowserTab {
  tab = finish_on(device, ["153-eabcd-______a____b____"])
  tab.visit(solved(:lunch))
  match stage {
    :at_start => {}
    :halfway => tab.type(map, "1632")
    :playing => tab.click("Let them swim!")
    :looking => tab.click("Show me theory 1")
  }

  wait(2s)
  tab
}

// No time passes in a scroll, so this holds even for a swim that's playing.
fn progress(tab: BrowserTab) -> (Int, Text, Text, List<Text>) {
  notes = tab.texts(css(".go, main > header, .theories, .brief"))
  (swum(tab), tab.value(map), tab.address(), notes)
}

test "no scroll changes the swim, the theories or the stamps, wherever it starts" {
  set_time_limit(300s)
  (device, stage) = (each(phone, desktop), each(Stage.all))
  tab = open_at(device, stage)
  before = progress(tab)
  var luck = random.new(Int(stage))
  for part in [
    ".map", ".map", ".map", ".survey", ".go", "[data-form=kettle]", ".roster", ".theories",
  ] {
    _ = scroll_until(tab, css(part), 400.0)
    from = spot_on(tab, css(part), luck.float(), luck.float())

    // It goes up or down, and leans toward the middle of the screen by less than that.
    right = luck.float() * if from.x < F64(device.width) / 2.0 { 90.0 } else { -90.0 }
    down = if luck.below(2) == 0 { 100.0 } else { -100.0 }
    if device.is_touched {
      device.down(tab, from)
      device.move(tab, from.plus(right, down))
      if luck.below(4) == 0 { tab.cancel_touch() } else { device.up(tab) }
    } else {
      tab.scroll_by(css(part), right, down)
    }

    expect progress(tab) == before
  }
}

test "a finger's tap or drag along the map winds the swim to the same place as the mouse's" {
  set_time_limit(120s)
  tab = open_on(phone, "/?trial={trial_a}")
  mouse = Device { ..phone, is_touched: false }
  for (start, end) in [(0.9, 0.9), (0.4, 0.4), (0.1, 0.6), (0.5, 0.99), (0.7, 0.3), (0.8, 0.01)] {
    var distances = List<Int>()
    for device in [mouse, phone] {
      tab.type(map, "0")
      _ = scroll_until(tab, map, 400.0)
      device.down(tab, spot_on(tab, map, across: start))
      if end != start {
        device.move(tab, spot_on(tab, map, across: end, down: 0.9))
        distances.push(swum(tab))
      }

      device.up(tab)
      distances.push(swum(tab))
      expect tab.value(map) == "{swum(tab)}"
    }

    // The slider rounds to whole pixels, of about 13 cm.
    expect distances.all(distance => (distance - distances[0]).abs() <= 13)
  }
}
