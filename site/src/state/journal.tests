import test_tabs { BrowserTab, css, open_tab, wait }
import ../visit { cards, dress, solved }

with test_tabs

// The list's tally, and then the experiments that it shows stamped.
fn stamps_shown(tab: BrowserTab) -> List<Text> {
  tab.click("Experiments")
  shown = tab.texts(css("dialog h2")) + tab.texts(css(".catalog li:has(.stamp) button"))
  tab.click("Close")
  shown
}

// Goes to the end, and gives the cards that have something on them.
fn ending(tab: BrowserTab) -> List<Text> {
  tab.click("To the end")
  cards(tab).filter(card => not card.ends_with("nothing on"))
}

test "Lunch is stamped at the finish, and stays so through a reload and a failure" {
  set_time_limit(180s)
  tab = open_tab("/")
  tab.set_frame_rate(4)
  tab.click("Experiments")
  tab.click("1. Lunch")
  dress(tab, :kettle, :agnes)
  dress(tab, :corn, :bjorn)
  tab.type("Distance swum", "3260")
  expect not tab.is_visible("Published!") and stamps_shown(tab) == ["Published: 0 of 6"]
  tab.click("Carry on")
  wait(2s)
  expect cards(tab)[3..] == ["Dot hot kettle", "Edmund popcorn"]
  expect tab.is_visible("Published!") and stamps_shown(tab) == ["Published: 1 of 6", "1. Lunch"]
  tab.reload()
  expect tab.is_visible("Published!") and stamps_shown(tab) == ["Published: 1 of 6", "1. Lunch"]

  tab.drag(css("strong", text: "Edmund"), css("strong", text: "Agnes"))
  wait(1s)
  expect ending(tab) == ["Dot popcorn, hot kettle"]
  expect tab.texts(css(".goals li")) == ["Crossed: Popcorn on Edmund. The popcorn is on Dot."]
  expect tab.is_visible("Published earlier")
    and stamps_shown(tab) == ["Published: 1 of 6", "1. Lunch"]
}

test "Leave no trace is published once the sombrero has moved to Clive" {
  set_time_limit(120s)
  tab = open_tab("/?experiment=2&trial=153-bcade-d_____ba________")
  tab.click("To the end")
  expect not tab.is_visible("Published!") and stamps_shown(tab) == ["Published: 0 of 6"]
  dress(tab, :sombrero, :clive)
  expect ending(tab) == ["Dot hot kettle", "Edmund sombrero, inflated glove"]
  expect tab.is_visible("Published!")
    and stamps_shown(tab) == ["Published: 1 of 6", "2. Leave no trace"]
}

test "two tabs publish two experiments each, and both show all four" {
  set_time_limit(180s)
  (first, second) = (open_tab(solved(:peer_review)), open_tab(solved(:magic_show)))
  expect ending(first) == ["Bjorn squid, reviewed proposal"]
  expect first.is_visible("On the ice: tutu, open umbrella.")
  first.visit(solved(:budget))
  expect ending(first) == ["Agnes electromagnet, battery, boiled thermometer", "Clive hot kettle"]
  expect ending(second)
    == ["Dot electromagnet, battery", "Clive nibbled carrot, hat with hare, electrified wig"]
  second.visit(solved(:fair_shares))
  expect ending(second) == [
    "Agnes magnet",
    "Edmund corn cob",
    "Bjorn battery",
    "Clive boiled thermometer",
    "Dot hot kettle, Viking helmet",
  ]
  for tab in [first, second] {
    expect stamps_shown(tab)
      == ["Published: 4 of 6", "3. Peer review", "4. The budget", "5. Magic show", "6. Fair shares"]
  }
}

test "two tabs that finish at the same moment keep both stamps" {
  set_time_limit(120s)
  tabs = [open_tab(solved(:lunch)), open_tab(solved(:budget))]
  for tab in tabs {
    tab.set_frame_rate(4)
    tab.type("Distance swum", "3260")
    tab.click("Carry on")
  }

  wait(2s)
  for tab in tabs {
    expect stamps_shown(tab) == ["Published: 2 of 6", "1. Lunch", "4. The budget"]
  }
}

test "a link that breaks the terms publishes nothing, though Edmund gets the popcorn" {
  tab = open_tab("/?experiment=1&trial=153-abcde-______d____d____")
  expect ending(tab).any(card => card.starts_with("Edmund popcorn"))
  expect stamps_shown(tab) == ["Published: 0 of 6"]
}

test "after Free swim, the same trial ends the same way and publishes nothing" {
  tab = open_tab(solved(:lunch))
  tab.click("Free swim")
  expect tab.address() == "/?trial=153-abcde-______a____b____" and tab.is_disabled("Undo")
  expect ending(tab) == ["Dot hot kettle", "Edmund popcorn"]
  expect stamps_shown(tab) == ["Published: 0 of 6"]
}

test "an experiment adds to the theories and discoveries that were already saved" {
  tab = open_tab("/")
  theory = `{"number":4,"trial":"","idea":"Tides.","evidence":"","replications":0}`
  tab.store(:local, "narwhal-theories", `{"newest_first":[` + theory + "]}")
  tab.store(:local, "narwhal-discoveries", `{"names":["frizz"]}`)
  tab.visit(solved(:lunch))
  tab.click("To the end")
  expect tab.is_visible("Published!") and tab.is_visible("New to science: 2 of 11")
  expect tab.texts(css(".crossed-out .idea"))[0] == "4. Tides."
}

test "the stamp still shows when the browser has no room to save it" {
  tab = open_tab(solved(:lunch))
  tab.set_storage_full(true)
  tab.click("To the end")
  expect stamps_shown(tab) == ["Published: 1 of 6", "1. Lunch"]
}
