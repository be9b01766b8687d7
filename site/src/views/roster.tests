import test_tabs { css, open_tab, role, wait }
import ../rules/setup { Narwhal }
import ../visit { Device, cards, is_inside, open_on, tall_phone, wearer }

with test_tabs

test "the cards say who has what, before a swim and after it" {
  tab = open_tab("/")
  expect cards(tab) == [
    "Agnes sombrero",
    "Bjorn hot kettle",
    "Clive tutu, rubber glove",
    "Dot nothing on",
    "Edmund nothing on",
  ]
  tab.click("To the end")
  expect cards(tab) == [
    "Agnes nothing on",
    "Bjorn nothing on",
    "Clive nothing on",
    "Dot nothing on",
    "Edmund tutu, sombrero, inflated glove, hot kettle",
  ]
}

test "dragging a card moves its narwhal, outfit and all" {
  tab = open_tab("/")
  tab.hover(each(css("strong", text: "Agnes"), css(".load [data-tip=sombrero]")))
  tab.pointer_down()
  tab.point_at(css(".roster"), 20.0, 30.0)
  tab.pointer_up()
  wait(1s)
  expect cards(tab)[0] == "Bjorn hot kettle" and cards(tab)[4] == "Agnes sombrero"
  agnes = tab.bounding_box(css("#stage .is-agnes"))
  expect agnes.x < tab.bounding_box(css("#stage .is-edmund")).x
  expect agnes.overlaps(tab.bounding_box(css("#stage [data-form=sombrero]")))
}

test "on a phone, a tap on Bjorn's name dresses Bjorn, however much Agnes has on" {
  set_time_limit(120s)
  tab = open_on(
    Device { width: 320, height: 800, is_touched: true },
    "/?trial=153-abcde-aaa_aaaaaaaaaaaa",
  )
  tab.tap("wig")
  name = tab.bounding_box(css("strong", text: "Bjorn"))
  tab.finger_down(css("body"), name.x + 20.0, name.y + name.height / 2.0)
  tab.finger_up()
  expect wearer(tab, :wig) == ["for Bjorn"]
}

test "at any size and with any load, a card stays in its narwhal's lane, and shows all it has" {
  set_time_limit(300s)
  tab = open_on(Device { width: 320, height: 800, is_touched: true }, "/")
  for count in 1..=16 {
    loaded = Narwhal.all[count % 5]
    tab.visit("/?trial=153-abcde-{loaded.name[..1].repeat(count)}{"_".repeat(16 - count)}")
    for width in [320, 390, 820, 844, 1280] {
      tab.resize(width, 800)
      boxes = tab.bounding_boxes(css(".roster li"))

      // The outer cards reach their lanes' edges, so a pixel is allowed for rounding.
      for rank, lane in tab.bounding_boxes(css(".lane")) {
        expect is_inside(boxes[rank], lane, border: -1.0)
      }

      things = tab.bounding_boxes(css(".roster .thumbnail"))
      expect things.size == count
      for thing in things {
        expect is_inside(thing, boxes[Int(loaded)]) and min(thing.width, thing.height) >= 13.0
        expect things.count(other => other.overlaps(thing)) == 1
      }
    }
  }
}

test "the keyboard can find out what the thing on a card is called" {
  tab = open_tab("/?trial=153-abcde-________a_a_____")
  tab.click("To the end")
  tab.focus("Move Agnes")
  tab.press("tab")
  wait(1s)
  expect tab.texts(role(:tooltip)) == ["electromagnet, battery"]
}

test "whatever a tooltip tells the mouse, one tells the keyboard too" {
  set_time_limit(300s)
  tab = open_tab("/?trial=1-edabc-ed___a__a_d__b__")
  tab.press_in("To the end", "enter")

  // The sombrero is the page's first control, and Clive's card comes last.
  tab.focus("sombrero")
  var told = List<Text>(), is_past_last_handle = false
  for _ in 0..40 {
    wait(1s)
    told.append(tab.texts(role(:tooltip)))
    if is_past_last_handle { break }
    is_past_last_handle = tab.is_focused("Move Clive")
    tab.press("tab")
  }

  boxes = tab.bounding_boxes(css("[data-tip]"))
  expect boxes.size >= 16 + 6
  for box in boxes {
    tab.point_at(css("body"), box.x + 10.0, box.y + 10.0)
    wait(1s)
    expect tab.texts(role(:tooltip)) is [tip] and told.any(it => it.contains(tip))
  }
}

test "on a phone, a card is moved by a finger that rests on it, or by two taps" {
  set_time_limit(120s)
  tab = open_on(tall_phone, "/")
  if each(false, true) {
    tab.finger_down(css(".load [data-tip=sombrero]"), 10.0, 10.0)
    wait(1s)
    tab.finger_move(css(".roster"), 20.0, 270.0)
  } else {
    tab.tap("Move Agnes")
    tab.finger_down(css(".roster"), 60.0, 280.0)
  }

  tab.finger_up()
  wait(1s)
  expect tab.address() == "/?trial=153-bcade-a___c_bc________"
}
