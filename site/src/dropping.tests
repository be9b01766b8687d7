// A thing goes to the narwhal that it's dropped on, even if the page has scrolled under it.
import test_tabs { BrowserTab, css, wait }
import ./visit { Device, Spot, open_on, scrolled, spot_on, trial_a }

with test_tabs

const narrow = Device { width: 700, height: 600 }
const wide = Device { width: 1280, height: 560 }

fn turn_wheel(tab: BrowserTab, down: F64) {
  tab.scroll_by(css("body"), 0.0, down)
  wait(1s)
}

test "a wig that's held over Agnes goes to Dot, once the wheel has brought Dot under it" {
  set_time_limit(120s)
  tab = open_on(narrow, "/?trial={trial_a}")
  narrow.down(tab, spot_on(tab, "wig"))
  narrow.move(tab, spot_on(tab, css("#lane-agnes")))
  turn_wheel(tab, 480.0)
  narrow.up(tab)
  expect tab.address() == "/?trial=153-abcde-a__dc_bc________"
}

test "a carrot that's held over the notes goes to Clive, once the wheel has brought Clive under it" {
  set_time_limit(120s)
  tab = open_on(wide, "/?trial=153-abcde-a___c_bc_______e")
  turn_wheel(tab, 500.0)
  wide.down(tab, spot_on(tab, "carrot"))
  wide.move(tab, Spot { x: spot_on(tab, css("#lane-clive")).x, y: 400.0 })
  turn_wheel(tab, -500.0)
  wide.up(tab)
  expect tab.address() == "/?trial=153-abcde-a___c_bc_______c"
}
