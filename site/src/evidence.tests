// A theory's Show me button.
import test_tabs { BrowserTab, css, open_tab, wait }
import ./rules/samples { solution }
import ./visit {
  cards, desktop, ending_a, ending_b, finish_on, larder, open_on, phone, shows_ending, solved,
  theory_numbers, trial_a, trial_b, warnings,
}

with test_tabs

fn after_a_and_b() -> BrowserTab { finish_on(desktop, [trial_a, trial_b]) }

fn saved_theories(tab: BrowserTab) -> Text {
  tab.stored(:local, "narwhal-theories") else panic("no theory was saved")
}

test "a crossed-out theory shows its ending, and one Undo brings back what was there" {
  set_time_limit(120s)
  tab = after_a_and_b()
  saved = saved_theories(tab)
  expect tab.texts(css(".theories button")) == ["Show me", "Show me"]
  expect tab.count(css(".theories li:last-child button")) == 0
  tab.click("Show me theory 1")
  expect shows_ending(tab, trial_a, ending_a)
  expect tab.value("Crack no.") == "153" and cards(tab)[0] == "Agnes nothing on"
  expect tab.texts(css(".eureka")) == ["Aha! {larder}"]
  expect theory_numbers(tab) == ["2", "1x", "0x"] and saved_theories(tab) == saved
  tab.click("Copy link")
  expect tab.copied() is some(link) and link.ends_with("/?trial={trial_a}")
  tab.click("Undo")
  expect tab.address() == "/?trial={trial_b}" and tab.value("Distance swum") == "0"
  expect tab.is_disabled("Undo")
}

test "the picture, the cards and the notes are just as they were when the theory was written" {
  set_time_limit(120s)
  tab = finish_on(desktop, ["2718-dceab-_c__edbe_bacecea"])
  parts = css(".name-card, .gauge, .observations li, .plate")
  (words, boxes) = (tab.texts(parts), tab.bounding_boxes(css("#stage .piece")))
  tab.visit("/?trial={trial_b}")
  tab.click("To the end")
  tab.click("Show me theory 1")
  tab.scroll_by("Show me theory 1", 0.0, -2000.0)
  expect tab.texts(parts) == words and tab.bounding_boxes(css("#stage .piece")) == boxes
}

test "a look at the trial that's already set up confirms nothing, and leaves nothing to undo" {
  set_time_limit(120s)
  tab = after_a_and_b()
  tab.click("To the start")
  for _ in 0..2 {
    tab.click("Show me theory 2")
    wait(2s)
  }

  expect shows_ending(tab, trial_b, ending_b) and tab.is_disabled("Undo")
  expect not tab.has_text(css(".theories"), "Same result")
  tab.click("Swim again")
  wait(25s)
  expect tab.is_visible("Same result 2 times running. Science!")
}

test "a look stops the swim, and nothing is written until they've been back to the start" {
  set_time_limit(120s)
  tab = after_a_and_b()
  saved = saved_theories(tab)
  tab.click("Swim again")
  wait(2s)
  tab.click("Show me theory 1")
  wait(10s)
  expect shows_ending(tab, trial_a, ending_a) and tab.is_visible("Swim again")
  for control in ["To the end", "Carry on"] {
    tab.type("Distance swum", "1632")
    tab.click(control)
    wait(15s)
    expect shows_ending(tab, trial_a, ending_a) and saved_theories(tab) == saved
  }

  tab.click("To the start")
  tab.click("To the end")
  expect theory_numbers(tab) == ["3", "2x", "1x", "0x"]
}

test "a theory whose trial can't be read has no button, and the keyboard works another's" {
  set_time_limit(120s)
  tab = after_a_and_b()
  damaged = saved_theories(tab).replace(trial_a, each("", "153-abc"))
  tab.store(:local, "narwhal-theories", damaged)
  tab.reload()
  expect theory_numbers(tab) == ["2", "1x", "0x"] and tab.count(css(".theories button")) == 1
  tab.focus("Move Agnes")
  tab.press("tab")
  tab.press("enter")
  expect shows_ending(tab, trial_b, ending_b) and tab.is_focused("Show me theory 2")
}

test "of two theories about one trial, the headline gives the one that's being looked at" {
  set_time_limit(120s)
  tab = finish_on(desktop, [trial_a, trial_b, trial_a])
  latest = tab.texts(css(".eureka"))
  expect latest != ["Aha! {larder}"]
  tab.click("Show me theory 1")
  expect tab.texts(css(".eureka")) == ["Aha! {larder}"]
  tab.type("Distance swum", "1632")
  tab.click("To the end")
  expect tab.texts(css(".eureka")) == ["Aha! {larder}"]
  tab.click("To the start")
  tab.click("To the end")
  expect tab.texts(css(".eureka")) == latest
}

test "a change after a look is a new trial, with a theory of its own" {
  set_time_limit(120s)
  tab = after_a_and_b()
  tab.click("Show me theory 1")
  tab.click("Undress all")
  tab.click("To the end")
  expect tab.texts(css(".standing .idea")) == ["3. It is their day off."]
  expect tab.texts(css(".eureka")) == ["Aha! It is their day off."]
}

test "a theory from another tab can be shown at once, and keeps its headline when it's dropped" {
  set_time_limit(120s)
  watcher = open_tab("/?trial={trial_b}")
  writer = finish_on(desktop, [trial_a])
  watcher.click("Show me theory 1")
  expect shows_ending(watcher, trial_a, ending_a)
  writer.click("Undress all")
  for _ in 0..7 {
    writer.click("Another crack")
    writer.click("To the end")
  }

  expect theory_numbers(watcher) == ["8", "7x", "6x", "5x", "4x", "3x", "2x", "0x"]
  expect watcher.texts(css(".eureka")) == ["Aha! {larder}"]
}

test "a look puts down the thing that's in hand" {
  set_time_limit(120s)
  tab = finish_on(desktop, [trial_a])
  tab.click("carrot")
  expect tab.is_visible("Give to Dot")
  tab.click("Show me theory 1")
  expect shows_ending(tab, trial_a, ending_a) and not tab.is_visible("Give to Dot")
}

// On a phone, the margin covers the bottom of the window.
fn is_picture_in_sight(tab: BrowserTab, bottom: F64) -> Bool {
  picture = tab.bounding_box(css(".frame"))
  picture.y >= 0.0 and picture.y + picture.height <= bottom
}

fn scroll_past_picture(tab: BrowserTab) {
  tab.scroll_by(css("h1"), 0.0, 1000.0)
  picture = tab.bounding_box(css(".frame"))
  expect picture.y + picture.height < 0.0
}

test "a tap on a phone scrolls the picture into sight, and leaves another tab as it was" {
  set_time_limit(120s)
  first = after_a_and_b()
  tab = open_on(phone, "/?trial=9999-abcde-________________")
  for (number, trial, ending) in [(2, trial_b, ending_b), (1, trial_a, ending_a)] {
    scroll_past_picture(tab)
    tab.tap("Show me theory {number}")
    expect is_picture_in_sight(tab, tab.bounding_box(css("#margin")).y)
    expect shows_ending(tab, trial, ending) and shows_ending(first, trial_b, ending_b)

    // The next tap lands on the same spot of the screen.
    wait(2s)
  }

  expect not tab.overflows_horizontally(css("html"))
}

test "on a desktop, the page scrolls only if the picture is out of sight" {
  set_time_limit(120s)
  tab = after_a_and_b()
  tab.resize(1280, 1000)
  top = tab.bounding_box(css("main")).y
  tab.click("Show me theory 1")
  expect tab.bounding_box(css("main")).y == top
  tab.resize(1280, 500)
  scroll_past_picture(tab)
  tab.press_in("Show me theory 2", "enter")
  expect is_picture_in_sight(tab, 500.0) and shows_ending(tab, trial_b, ending_b)
}

test "a look at an earlier try stays in the experiment" {
  set_time_limit(120s)
  first_try = "153-eabcd-______a____b____"
  tab = finish_on(desktop, [first_try, solution(:lunch)], experiment: :lunch)
  tab.click("Show me theory 1")
  expect tab.address() == "/?experiment=1&trial={first_try}"
  expect warnings(tab) == 0 and tab.is_visible("Published earlier")
  expect tab.texts(css(".goals li")) == ["Crossed: Popcorn on Edmund. The popcorn is on Dot."]
  tab.click("Undo")
  expect tab.address() == solved(:lunch) and tab.is_disabled("Undo")
}

test "a look that the terms don't allow is a free swim, and Undo goes back into the experiment" {
  set_time_limit(120s)
  half_dressed = "153-abcde-______a_________"
  (trial, ending) = each((trial_b, ending_b), (half_dressed, "Dot hot kettle"))
  tab = finish_on(desktop, [trial])
  lunch = "/?experiment=1&trial={half_dressed}"
  tab.visit(lunch)
  tab.click("Show me theory 1")
  expect shows_ending(tab, trial, ending) and tab.count(css(".shelf")) == 16
  expect tab.is_visible("That trial needs a free swim. Undo returns to the experiment.")
  tab.click("Undo")
  expect tab.address() == lunch and tab.value("Distance swum") == "0"
  expect tab.is_disabled("Undo") and warnings(tab) == 0
}

test "going back into the experiment puts down a thing that isn't in its kit" {
  set_time_limit(120s)
  tab = finish_on(desktop, [trial_b])
  tab.visit("/?experiment=1")
  tab.click("Show me theory 1")
  tab.click("carrot")
  expect tab.is_visible("Give to Dot")
  tab.click("Undo")
  expect tab.count(css(".shelf")) == 2 and not tab.is_visible("Give to Dot")
}

test "a look that meets every goal publishes nothing until it's swum from the start" {
  set_time_limit(120s)
  tab = finish_on(desktop, [solution(:lunch)])
  tab.visit("/?experiment=1")
  tab.click("Show me theory 1")
  tab.type("Distance swum", "1632")
  tab.click("To the end")
  expect tab.texts(css(".goals li")) == ["Ticked: Popcorn on Edmund"]
  expect tab.is_visible("Swim it to publish") and not tab.is_visible("Published!")
  tab.click("To the start")
  tab.click("To the end")
  expect tab.is_visible("Published!") and not tab.is_visible("Swim it to publish")
}
