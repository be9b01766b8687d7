import test_tabs { BrowserTab, css, open_tab, wait }
import ./rules/links { shared_links }
import ./visit { cards, swum }

with test_tabs

test "handwriting is drawn a word at a time, and can be read as text" {
  tab = open_tab("/")
  expect tab.texts(css("h1")) == ["Narwhals in Single File"]
  expect tab.count(css("h1 svg")) == 4
}

test "the line waits, swims, holds still, and carries on to the end" {
  set_time_limit(120s)
  tab = open_tab("/")
  tab.set_frame_rate(5)
  wait(2s)
  expect swum(tab) == 0
  tab.click("Let them swim!")
  wait(3s)
  tab.click("Hold still")
  held = swum(tab)
  wait(3s)
  expect swum(tab) == held and held != 0
  tab.click("Carry on")
  always(() => tab.count(css("#stage .piece")) == 4, () => wait(20s))
  expect swum(tab) == 3264
  expect tab.count(css("#stage [data-form=inflated_glove]")) == 1
  tab.click("Swim again")
  expect tab.count(css("#stage [data-form=glove]")) == 1
}

test "changing the crack or the line calls the narwhals back to the start" {
  set_time_limit(120s)
  tab = open_tab("/")
  tab.set_frame_rate(5)
  tab.click("Let them swim!")
  wait(3s)
  expect cards(tab)[0] == "Agnes nothing on"
  tab.click("Another crack")
  wait(1s)
  expect swum(tab) == 0 and cards(tab)[0] == "Agnes sombrero"
  tab.click("To the end")
  tab.drag(css("strong", text: "Agnes"), css("strong", text: "Bjorn"))
  wait(1s)
  expect swum(tab) == 0 and cards(tab)[1] == "Agnes sombrero"
}

test "a copied link gives a friend the same outfits, and the same result" {
  set_time_limit(120s)
  tab = open_tab("/")
  tab.click("Surprise me")
  tab.click("Another crack")
  tab.click("Copy link")
  (_, some(query)) = (tab.copied() else "").cut('?') else panic("the link has no query")
  friend = open_tab("/?{query}", browser: "friend")
  expect cards(friend) == cards(tab) and friend.value("Crack no.") == tab.value("Crack no.")
  tab.click("To the end")
  friend.set_frame_rate(7)
  friend.click("Let them swim!")
  wait(25s)
  expect cards(friend) == cards(tab)
}

test "a link that was shared earlier shows the result that it showed then" {
  (link, recorded) = each(shared_links)
  tab = open_tab("/?trial={link}")
  tab.click("To the end")
  expect cards(tab) + tab.texts(css(".inventory p", showing: "On the ice")) == recorded
}

test "the outfits survive a reload" {
  tab = open_tab("/")
  tab.click("Surprise me")
  before = cards(tab)
  tab.reload()
  expect cards(tab) == before
}

test "a damaged link says so, and opens the usual page" {
  tab = open_tab("/?trial=153-abc")
  expect tab.is_visible("That link is damaged, so here are the usual outfits.")
  expect cards(tab)[0] == "Agnes sombrero"
}

test "on a phone, the line runs up the page, and is dressed by tapping" {
  set_time_limit(120s)
  tab = open_tab("/")
  tab.resize(390, 844)
  tab.tap("top hat")
  tab.tap("Give to Dot")
  expect cards(tab)[3] == "Dot top hat"
  expect not tab.overflows_horizontally(css("html"))
  dot = tab.bounding_box(css("#stage .is-dot"))
  expect dot.y.is_near(tab.bounding_box(css("#lane-dot")).y, 5.0)
  expect dot.y.is_near(tab.bounding_box(css(".roster li", showing: "Dot")).y, 10.0)
}

test "the notes follow the line as it has been rearranged" {
  tab = open_tab("/?trial=153-edcba-e___a___________")
  tab.click("To the end")
  expect cards(tab)[4] == "Agnes sombrero" and tab.is_visible("A typical narwhal (Agnes)")
  expect tab.is_visible("Edmund passes the sombrero to Dot.")
  expect tab.is_visible("Agnes leaves the tutu on the ice.")
}

test "clicking about at random breaks nothing" {
  set_time_limit(180s)
  tab = open_tab(each("/", "/?experiment=6"))
  tab.set_frame_rate(4)
  tab.run_random_steps(60)
}
