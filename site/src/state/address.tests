import test_tabs { css, open_tab }
import ../visit { cards, dress, warnings }

with test_tabs

test "an experiment's number alone opens it fresh, and offers only its kit" {
  tab = open_tab("/?experiment=2")
  expect tab.address() == "/?experiment=2&trial=153-abcde-_______a________"
  expect tab.texts(css(".shelf > .hand")) == ["sombrero", "hot kettle", "rubber glove"]
  expect cards(tab)[0] == "Agnes rubber glove" and warnings(tab) == 0
}

test "the address and a copied link hold an experiment that's half dressed" {
  set_time_limit(120s)
  tab = open_tab("/?experiment=2&trial=153-bcade-_______a________")
  dress(tab, :kettle, :bjorn)
  tab.click("Copy link")
  link = "/?experiment=2&trial=153-bcade-______ba________"
  expect tab.address() == link and tab.copied() is some(copied) and copied.ends_with(link)
  friend = open_tab(link, browser: "friend")
  expect cards(friend) == cards(tab) and friend.address() == link and warnings(friend) == 0
  friend.click("To the end")
  expect friend.has_text(css(".toast"), "Still to be worn: sombrero.")
}

test "a trial that breaks a term opens as a free swim, with a warning" {
  (number, trial, reason) = each(
    (1, "153-abcde-______d____d____", "Dot may start with 1 thing at most."),
    (1, "154-abcde-______a____b____", "This experiment is in crack 153 only."),
    (1, "153-abcde-c_____a____b____", "The sombrero isn't in this experiment's kit."),
    (2, "153-abcde-________________", "Agnes signed for the rubber glove"),
  )
  tab = open_tab("/?experiment={number}&trial={trial}")
  expect warnings(tab) == 1 and tab.has_text(css(".toast"), "this is a free swim. {reason}")
  expect tab.address() == "/?trial={trial}" and tab.count(css(".shelf")) == 16
}

test "an unknown experiment opens as a free swim, of its trial or else of the usual outfits" {
  number = each("7", "0", "", "lunch")
  tab = open_tab("/?experiment={number}")
  expect tab.is_visible("There's no such experiment, so here are the usual outfits.")
  expect cards(tab) == cards(open_tab("/"))
  other = open_tab("/?experiment={number}&trial=9-edcba-______a____b____")
  expect other.is_visible("There's no such experiment, so this is a free swim.")
  expect other.address() == "/?trial=9-edcba-______a____b____"
}

test "an experiment with a damaged trial opens the usual page" {
  tab = open_tab("/?experiment=2&trial=153-abc")
  expect tab.is_visible("That link is damaged, so here are the usual outfits.")
  expect tab.address() == "/?trial=153-abcde-a___c_bc________"
}
