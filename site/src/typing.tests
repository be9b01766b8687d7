// A crack's number that has been typed, without Enter, before something else is pressed or dragged.
import test_tabs { BrowserTab, css, wait }
import ./visit {
  Device, cards, desktop, ending_a, finish_on, larder, map, open_on, phone, scroll_until,
  shows_ending, solved, spot_on, swum, theory_numbers, trial_a, warnings,
}

with test_tabs

const field = "Crack no."
const trial_42 = "42-abcde-a___c_bc________"

fn drag_to_the_end(tab: BrowserTab) {
  _ = scroll_until(tab, map, 400.0)
  phone.slide(tab, spot_on(tab, map, across: 0.1), spot_on(tab, map, across: 0.99))
}

test "a finger's drag along the map swims the crack that was typed" {
  set_time_limit(120s)
  tab = open_on(phone, "/?trial={trial_a}")
  tab.type(field, "42")
  drag_to_the_end(tab)
  for _ in 0..2 {
    expect shows_ending(tab, trial_42, "Edmund tutu, sombrero, inflated glove")
    expect cards(tab)[3] == "Dot hot kettle" and tab.value(field) == "42"
    expect tab.is_visible("Edmund came out last, with 3 things and a smirk.")
    tab.tap(css(".theories h2"))
  }
}

test "a finger's drag along the map refuses a number that no crack has, and swims the old one" {
  set_time_limit(120s)
  tab = open_on(phone, "/?trial={trial_a}")
  tab.type(field, "0")
  drag_to_the_end(tab)
  expect tab.value(field) == "153" and tab.is_visible("Cracks are numbered from 1 to 9999.")
  expect shows_ending(tab, trial_a, ending_a)
}

test "one press on Swim again or Carry on swims the crack that was typed" {
  set_time_limit(120s)
  (device, label) = (each(desktop, phone), each("Swim again", "Carry on"))
  tab = finish_on(device, [trial_a])
  if label == "Carry on" { tab.type(map, "1632") }
  tab.type(field, "42")
  _ = scroll_until(tab, label, 400.0)
  device.press(tab, spot_on(tab, css(".go svg:last-child")))
  wait(3s)
  expect tab.address() == "/?trial={trial_42}" and tab.is_visible("Hold still")
  expect 0 < swum(tab) < 510
}

// Its cards and its headline take more room at the finish, so a new crack moves the page about.
const crowded = "357-dbcae-deaaaaceeadaecce"

test "one click on Show me takes the typed number, and then shows the ending" {
  set_time_limit(120s)
  tab = finish_on(desktop, [crowded])
  tab.type(field, "42")
  desktop.press(tab, scroll_until(tab, "Show me theory 1", 700.0))
  expect tab.address() == "/?trial={crowded}" and tab.value(field) == "357" and swum(tab) == 3264
  expect tab.texts(css(".inventory p", showing: "On the ice"))
    == ["On the ice: Viking helmet, inflated glove, squid."]
  expect theory_numbers(tab) == ["1", "0x"]
  tab.click("Undo")
  expect tab.address() == "/?trial=42-dbcae-deaaaaceeadaecce" and swum(tab) == 0
}

// All that a press could change, and then each trial that Undo leads back to.
fn outcome(tab: BrowserTab) -> List<Text> {
  wait(1s)
  var seen: List<Text> = [tab.address(), tab.value(field), "{swum(tab)}", tab.value(map)]
  seen.append(tab.texts(css(".go, .name-card, .theories li, .toast, .lane button, dialog h2")))
  tab.press("escape")
  while tab.is_enabled("Undo") {
    tab.press_in("Undo", "enter")
    seen.push(tab.address())
  }

  seen
}

// Does the same on two pages that are at a finish, but presses Enter first on just one.
fn expect_as_after_enter(device: Device, trial: Str, typed: Str, act: fn(BrowserTab)) {
  outcomes = [true, false].map(is_entered => {
    tab = finish_on(device, [trial], browser: "{is_entered}")
    tab.type(field, typed)
    if is_entered { tab.press("enter") }
    act(tab)
    outcome(tab)
  })

  expect outcomes[1] == outcomes[0]
}

table Drag    | from: Str                        | to: Str {
  along_map   | ".map"                           | ".map .gap:nth-of-type(4)"
  from_margin | "#shelf-wig"                     | "#lane-dot"
  from_tusk   | "#stage [data-form=kettle]"      | "#lane-dot"
  card        | ".roster li:nth-child(3) strong" | ".roster li:nth-child(4)"
}

test "any drag does just what it would have done after Enter" {
  set_time_limit(300s)
  (device, typed) = each((phone, "42"), (phone, "0"), (desktop, "42"))
  drag = each(Drag.all)
  expect_as_after_enter(device, trial_a, typed, tab => {
    _ = scroll_until(tab, css(drag.to), 400.0)
    from = spot_on(tab, css(drag.from))
    device.down(tab, from)
    wait(1s)
    device.move(tab, from.plus(20.0, 0.0))
    expect tab.address().starts_with("/?trial={tab.value(field)}-")
    device.move(tab, spot_on(tab, css(drag.to)))
    device.up(tab)
  })
}

// To the end and Undo are disabled at first, and the map's thumb is under the press.
test "any press does just what it would have done after Enter" {
  set_time_limit(300s)
  device = each(desktop, phone)
  (typed, target) = each(
    ("42", "Show me theory 1"),
    ("42", css(".go")),
    ("0", css(".go")),
    ("42", "To the start"),
    ("42", "To the end"),
    ("42", "Undress all"),
    ("42", "Undo"),
    ("42", "Experiments"),
    ("42", "wig"),
    ("42", map),
    ("0", css("h1")),
  )
  expect_as_after_enter(device, crowded, typed, tab => {
    _ = scroll_until(tab, target, 700.0)
    device.press(tab, spot_on(tab, target, across: 0.8, down: 0.9))

    // The pages share a clock, so this makes the press last a whole frame, for both to start alike.
    wait(200ms)
  })
}

test "Hold still takes the typed number, and leaves them still" {
  set_time_limit(120s)
  device = each(desktop, phone)
  tab = open_on(device, "/?trial={trial_a}")
  tab.click("Let them swim!")
  wait(2s)
  tab.type(field, "42")
  device.press(tab, scroll_until(tab, "Hold still", 400.0))
  wait(1s)
  expect tab.address() == "/?trial={trial_42}" and swum(tab) == 0
}

test "a press that slides off its button takes the number, and one in the field doesn't" {
  set_time_limit(120s)
  tab = finish_on(desktop, [trial_a])
  tab.type(field, "42")
  desktop.press(tab, spot_on(tab, field))
  expect shows_ending(tab, trial_a, ending_a) and tab.value(field) == "42"
  desktop.slide(tab, spot_on(tab, "Swim again"), spot_on(tab, css(".frame")))
  wait(1s)
  expect tab.address() == "/?trial={trial_42}" and swum(tab) == 0
}

test "the button of a warning takes the number too, as it's dismissed" {
  set_time_limit(120s)
  tab = open_on(phone, "/?experiment=1")
  tab.tap("Let them swim!")
  tab.type(field, "0")
  tab.tap("OK")
  wait(1s)
  expect tab.value(field) == "153" and tab.is_visible("Cracks are numbered from 1 to 9999.")
  expect warnings(tab) == 1
}

test "a number that's still being typed isn't taken by a scroll" {
  set_time_limit(120s)
  tab = finish_on(phone, [trial_a])
  tab.type(field, "42")
  for part in [".map", ".toolbar > :first-child > :last-child", ".roster"] {
    from = scroll_until(tab, css(part), 400.0)
    phone.slide(tab, from, from.plus(0.0, -130.0))
    expect shows_ending(tab, trial_a, ending_a)
    expect tab.value(field) == "42" and tab.is_focused(field)
  }
}

// Types 42 over the crack's number, and presses the target once.
fn type_and_press(device: Device, address: Str, target: Str) -> BrowserTab {
  tab = open_on(device, address)
  tab.type(field, "42")
  device.press(tab, scroll_until(tab, target, 400.0))
  tab
}

test "one press on Copy link copies the crack that was typed" {
  set_time_limit(120s)
  tab = type_and_press(each(desktop, phone), "/?trial={trial_a}", "Copy link")
  expect tab.copied() is some(link) and link.ends_with("?trial={trial_42}")
  expect tab.is_visible("Copied. Anyone who opens it can replicate your findings.")
}

test "one press on Another crack takes the typed number first, so there are two steps to undo" {
  set_time_limit(120s)
  device = each(desktop, phone)
  tab = type_and_press(device, "/?trial={trial_a}", "Another crack")
  expect tab.value(field) != "42"
  for number in ["42", "153"] {
    device.press(tab, scroll_until(tab, "Undo", 400.0))
    expect tab.value(field) == number
  }

  expect tab.is_disabled("Undo")
}

test "in an experiment, one press on To the end refuses the typed number, and still publishes" {
  set_time_limit(120s)
  tab = type_and_press(each(desktop, phone), solved(:lunch), "To the end")
  expect tab.has_text(css(".toast"), "This experiment is in crack 153 only.")
  expect tab.value(field) == "153" and swum(tab) == 3264 and cards(tab)[4] == "Edmund popcorn"
  expect tab.is_visible("Published!")
}

test "a swim finishes in its own crack while a number is being typed" {
  set_time_limit(120s)
  tab = open_on(desktop, "/?trial={trial_a}")
  tab.type(map, "3200")
  tab.click("Carry on")
  tab.type(field, "42")
  expect swum(tab) < 3264
  wait(3s)
  expect shows_ending(tab, trial_a, ending_a) and tab.value(field) == "42"
  expect tab.texts(css(".standing p"))
    == ["1. {larder}", "Edmund came out last, with 4 things and a smirk."]
  tab.press("enter")
  expect tab.address() == "/?trial={trial_42}" and swum(tab) == 0
}
