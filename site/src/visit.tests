// Steps and questions that the page tests share.
import test_tabs { BoundingBox, BrowserTab, css, open_blank_tab, wait }
import ./rules/code
import ./rules/experiments { Experiment }
import ./rules/samples { dressed, solution }
import ./rules/setup { Narwhal }
import ./rules/wardrobe { Item }

pub const trial_a = "153-abcde-a___c_bc________"
pub const trial_b = "21-edcba-_e______bc__d___"
pub const ending_a = "Edmund tutu, sombrero, inflated glove, hot kettle"
pub const ending_b = "Bjorn magnet, expensive thermometer, squid, Viking helmet"
pub const larder = "The narwhal at the back is the pod's larder."
pub const map = "Distance swum"

pub fn address_of(trial: Str, experiment: Experiment? = none) -> Text {
  if experiment is some(open) {
    "/?experiment={open.number}&trial={trial}"
  } else {
    "/?trial={trial}"
  }
}

// The address of a trial that publishes the experiment.
pub fn solved(experiment: Experiment) -> Text {
  address_of(solution(experiment), experiment: experiment)
}

pub fn open_with(outfits: [(Item, Narwhal)], device: Device = desktop) -> BrowserTab {
  open_on(device, address_of(code.encode(dressed(outfits))))
}

// A touch screen, which is worked by a finger, or else a window that's worked by a mouse.
pub data Device { width: Int, height: Int, is_touched: Bool = false }

pub const phone = Device { width: 390, height: 800, is_touched: true }
pub const tall_phone = Device { ..phone, height: 844 }
pub const desktop = Device { width: 1280, height: 800 }

pub fn open_on(device: Device, address: Str, browser: Str = "tab") -> BrowserTab {
  tab = open_blank_tab(browser: browser)
  if device.is_touched { tab.add_touch_screen() }
  tab.resize(device.width, device.height)
  tab.visit(address)
  tab.set_frame_rate(4)
  tab
}

// Opens each trial in turn in one tab, and goes to its end.
pub fn finish_on(
  device: Device,
  trials: [Str],
  experiment: Experiment? = none,
  browser: Str = "tab",
) -> BrowserTab {
  addresses = trials.map(trial => address_of(trial, experiment: experiment))
  tab = open_on(device, addresses[0], browser: browser)
  for index, address in addresses {
    if index > 0 { tab.visit(address) }
    if device.is_touched { tab.tap("To the end") } else { tab.click("To the end") }
  }

  tab
}

// In pixels from the window's top left corner.
pub data Spot { x: F64, y: F64 }

pub fn Spot.plus(self, right: F64, down: F64) -> Spot { Spot { x: @x + right, y: @y + down } }

// `across` and `down` are shares of the target's width and height.
pub fn spot_on(tab: BrowserTab, target: Str, across: F64 = 0.5, down: F64 = 0.5) -> Spot {
  box = tab.bounding_box(target)
  Spot { x: box.x + box.width * across, y: box.y + box.height * down }
}

pub fn scrolled(tab: BrowserTab) -> F64 { -tab.bounding_box(css("body")).y }

// Scrolls the target's middle toward that height in the window, and says where it ended up.
pub fn scroll_until(tab: BrowserTab, target: Str, y: F64) -> Spot {
  tab.scroll_by(css("main"), 0.0, spot_on(tab, target).y - y)
  spot_on(tab, target)
}

pub fn Device.down(self, tab: BrowserTab, at: Spot) {
  if @is_touched {
    tab.finger_down(css("body"), at.x, at.y + scrolled(tab))
  } else {
    @move(tab, at)
    tab.pointer_down()
  }
}

pub fn Device.move(self, tab: BrowserTab, to: Spot) {
  y = to.y + scrolled(tab)
  if @is_touched {
    tab.finger_move(css("body"), to.x, y)
  } else {
    tab.point_at(css("body"), to.x, y)
  }
}

pub fn Device.up(self, tab: BrowserTab) {
  if @is_touched { tab.finger_up() } else { tab.pointer_up() }
}

pub fn Device.press(self, tab: BrowserTab, at: Spot) {
  @down(tab, at)
  wait(50ms)
  @up(tab)
}

pub fn Device.slide(self, tab: BrowserTab, from: Spot, to: Spot) {
  @down(tab, from)
  @move(tab, to)
  @up(tab)
}

// Swipes up by 130 pixels, and expects the page to follow. The finger goes in short stretches,
// since on a busy machine Chromium may lose much of a long one.
pub fn expect_swipe_to_scroll(tab: BrowserTab, from: Spot) {
  before = scrolled(tab)
  phone.down(tab, from)
  for rise in 26..=130 by 26 { phone.move(tab, from.plus(0.0, -F64(rise))) }
  phone.up(tab)
  expect scrolled(tab) > before + 100.0
}

// Begins a drag, by resting a finger on the spot, or by pressing there and nudging the mouse.
pub fn Device.pick_up(self, tab: BrowserTab, at: Spot) {
  @down(tab, at)
  if @is_touched { wait(1s) } else { @move(tab, at.plus(7.0, 3.0)) }
}

// How far the picture shows them to have swum.
pub fn swum(tab: BrowserTab) -> Int {
  shift = tab.attribute(css("#stage .ice"), "transform") else panic("the ice has no position")
  along = shift.strip_prefix("translate(")?.strip_suffix(" 0)")?.to_int()
  -(along else panic("{shift} isn't along the crack"))
}

pub fn dress(tab: BrowserTab, item: Item, narwhal: Narwhal) {
  tab.click(css("#shelf-{item.name}"))
  tab.click("Give to {narwhal.label}")
}

pub fn warnings(tab: BrowserTab) -> Int { tab.count(css(".toast[data-kind=warning]")) }

// What the margin says about who has the item.
pub fn wearer(tab: BrowserTab, item: Item) -> List<Text> {
  tab.texts(css("#shelf-{item.name} .wearer"))
}

pub fn cards(tab: BrowserTab) -> List<Text> { tab.texts(css(".name-card")) }

pub fn shows_ending(tab: BrowserTab, trial: Str, card: Str) -> Bool {
  tab.address() == "/?trial={trial}" and tab.is_disabled("To the end") and cards(tab).has(card)
}

// Each theory's number, newest first, with an x if it's crossed out.
pub fn theory_numbers(tab: BrowserTab) -> List<Text> {
  tab.texts(css(".standing .idea")).map(idea => Text(idea.cut('.').0))
    + tab.texts(css(".crossed-out .idea")).map(idea => "{idea.cut('.').0}x")
}

pub fn is_inside(box: BoundingBox, outer: BoundingBox, border: F64 = 0.0) -> Bool {
  outer.x + border <= box.x
    and outer.y + border <= box.y
    and box.x + box.width <= outer.x + outer.width - border
    and box.y + box.height <= outer.y + outer.height - border
}
