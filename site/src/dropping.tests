// A thing goes to the narwhal that it's dropped on, even if the page has scrolled under it.
import random
import test_tabs { BrowserTab, css, wait }
import ./rules/setup { Narwhal }
import ./visit { Device, Spot, finish_on, open_on, scroll_until, spot_on, trial_a, wearer }

with test_tabs

const narrow = Device { width: 700, height: 600 }
const wide = Device { width: 1280, height: 560 }

fn turn_wheel(tab: BrowserTab, down: F64) {
  tab.scroll_by(css("body"), 0.0, down)
  wait(1s)
}

test "a wig that's held over Agnes goes to Dot, once the wheel has brought Dot under it" {
  set_time_limit(120s)
  tab = open_on(narrow, "/?trial={trial_a}")
  narrow.down(tab, spot_on(tab, "wig"))
  narrow.move(tab, spot_on(tab, css("#lane-agnes")))
  turn_wheel(tab, 480.0)
  narrow.up(tab)
  expect tab.address() == "/?trial=153-abcde-a__dc_bc________"
}

test "a carrot that's held over the notes goes to Clive, once the wheel has brought Clive under it" {
  set_time_limit(120s)
  tab = open_on(wide, "/?trial=153-abcde-a___c_bc_______e")
  turn_wheel(tab, 500.0)
  wide.down(tab, spot_on(tab, "carrot"))
  wide.move(tab, Spot { x: spot_on(tab, css("#lane-clive")).x, y: 400.0 })
  turn_wheel(tab, -500.0)
  wide.up(tab)
  expect tab.address() == "/?trial=153-abcde-a___c_bc_______c"
}

fn is_under(tab: BrowserTab, selector: Str, at: Spot) -> Bool {
  box = tab.bounding_box(css(selector))
  box.x <= at.x < box.x + box.width and box.y <= at.y < box.y + box.height
}

test "however the page is scrolled in a drag, the thing is offered and given to whoever is under it" {
  set_time_limit(300s)
  device = each(narrow, wide)
  tab = open_on(device, "/?trial={trial_a}")
  var luck = random.new(device.width), given = 0
  for _ in 0..12 {
    turn_wheel(tab, -2000.0)
    device.down(tab, spot_on(tab, "wig"))
    at = Spot {
      x: spot_on(tab, css(".lanes"), across: luck.float()).x,
      y: 50.0 + 400.0 * luck.float(),
    }

    device.move(tab, at)
    for _ in 0..=luck.below(2) { turn_wheel(tab, F64(luck.below(800) - 200)) }
    under = Narwhal.all.filter(narwhal => is_under(tab, "#lane-{narwhal.name}", at))
    expect tab.texts(css(".aimed")) == under.map(narwhal => "Give to {narwhal.label}")
    device.up(tab)
    expect wearer(tab, :wig) == under.map(narwhal => "for {narwhal.label}")
    given += under.size
  }

  expect 0 < given < 12
}

test "a thing that's barely moved goes to the narwhal that the wheel brings under it" {
  set_time_limit(120s)
  tab = open_on(narrow, "/?trial={trial_a}")
  from = spot_on(tab, css("[data-form=sombrero]"))
  is_lifted_first = each(true, false)
  narrow.down(tab, from)
  if is_lifted_first { narrow.move(tab, from.plus(8.0, 0.0)) }
  turn_wheel(tab, spot_on(tab, css("#lane-dot")).y - from.y)
  if not is_lifted_first { narrow.move(tab, from.plus(8.0, 0.0)) }
  narrow.up(tab)
  expect wearer(tab, :sombrero) == ["for Dot"]
}

test "one that's barely moved in the margin keeps its wearer, however the page is scrolled" {
  set_time_limit(120s)
  device = each(narrow, wide)
  tab = open_on(device, "/?trial={trial_a}")
  from = spot_on(tab, "tutu")
  device.down(tab, from)
  device.move(tab, from.plus(8.0, 0.0))
  turn_wheel(tab, 200.0)
  device.up(tab)
  expect tab.address() == "/?trial={trial_a}"
}

test "the picture's moving as the narwhals are called back isn't taken for a scroll" {
  set_time_limit(120s)
  device = Device { width: 320, height: 800, is_touched: each(true, false) }
  trial = "357-dbcae-deaaaaceeadaecce"
  tab = finish_on(device, [trial])
  turn_wheel(tab, each(0.0, 150.0))
  from = spot_on(tab, css("[data-form=wig]"))
  top = tab.bounding_box(css("#picture")).y - tab.bounding_box(css("body")).y
  device.down(tab, from)
  wait(1s)
  device.move(tab, from.plus(8.0, 0.0))
  expect tab.bounding_box(css("#picture")).y - tab.bounding_box(css("body")).y < top - 16.0
  expect tab.count(css(".dragged")) == 1
  device.up(tab)
  expect tab.address() == "/?trial={trial}"
}
