// Steps and questions that the page tests share.
import test_tabs { BoundingBox, BrowserTab, css, open_blank_tab, open_tab }
import ./rules/code
import ./rules/samples { dressed }
import ./rules/setup { Narwhal }
import ./rules/wardrobe { Item }

pub fn open_with(outfits: [(Item, Narwhal)]) -> BrowserTab {
  open_tab("/?trial={code.encode(dressed(outfits))}")
}

pub fn open_on_touch_screen(address: Str, width: Int, height: Int) -> BrowserTab {
  tab = open_blank_tab()
  tab.add_touch_screen()
  tab.resize(width, height)
  tab.visit(address)
  tab
}

pub fn drag(tab: BrowserTab, target: Str, to_selector: Str) {
  box = tab.bounding_box(css(to_selector))
  tab.hover(target)
  tab.pointer_down()
  tab.point_at(css("body"), box.x + box.width / 2.0, box.y + min(box.height / 2.0, 200.0))
  tab.pointer_up()
}

pub fn dress(tab: BrowserTab, item: Item, narwhal: Narwhal) {
  tab.click(css("#shelf-{item.name}"))
  tab.click("Give to {narwhal.label}")
}

pub fn warnings(tab: BrowserTab) -> Int { tab.count(css(".toast[data-kind=warning]")) }

// What the margin says about who has the item.
pub fn wearer(tab: BrowserTab, item: Item) -> List<Text> {
  tab.texts(css("#shelf-{item.name} .wearer"))
}

pub fn cards(tab: BrowserTab) -> List<Text> { tab.texts(css(".name-card")) }

pub fn is_inside(box: BoundingBox, outer: BoundingBox, border: F64 = 0.0) -> Bool {
  outer.x + border <= box.x
    and outer.y + border <= box.y
    and box.x + box.width <= outer.x + outer.width - border
    and box.y + box.height <= outer.y + outer.height - border
}
