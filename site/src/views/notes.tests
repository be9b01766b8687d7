import json
import test_tabs { css, open_tab }
import ../notes/findings
import ../rules/samples { dressed, finished }
import ../rules/setup { Narwhal }
import ../rules/wardrobe { Item }
import ../visit { open_with, trial_a }

with test_tabs

test "observations are made as things happen, with the newest first" {
  tab = open_tab("/")
  expect tab.is_visible("Nothing yet. Pencil ready. Feet cold.")
  tab.type("Distance swum", "304")
  first = "Agnes passes the sombrero to Bjorn. The spring molt, right on time."
  expect tab.texts(css(".observations li")) == [first]
  tab.click("To the end")
  expect tab.texts(css(".observations li")) == [
    "Dot passes the hot kettle to Edmund.",
    "Clive passes the hot kettle to Dot.",
    "Dot passes the inflated glove to Edmund.",
    "Clive passes the inflated glove to Dot. A high five. Well documented.",
    "On Clive, the kettle inflates the glove. A throat sac, as in frogs.",
    "Bjorn passes the hot kettle to Clive. Sharing body heat.",
    "Dot passes the sombrero to Edmund.",
    "Dot passes the tutu to Edmund.",
    "Clive passes the tutu to Dot. The understudy gets a turn.",
    "Clive passes the sombrero to Dot.",
    "Bjorn passes the sombrero to Clive.",
    first,
  ]
}

test "the observations follow the wig all the way to Edmund" {
  tab = open_tab("/?trial=88-abcde-__ea____d_b____c")
  tab.click("To the end")
  expect tab.texts(css(".observations li")).reversed() == [
    "Agnes passes the wig to Bjorn. Mutual grooming, by mail.",
    "On Bjorn, the battery frizzes the wig. The winter coat is coming in.",
    "Bjorn passes the electrified wig to Clive. News travels fast in a pod.",
    "Clive passes the electrified wig to Dot.",
    "Edmund leaves the top hat on the ice. A gift. For me?",
    "Dot passes the electrified wig to Edmund.",
  ]
}

test "a thing that's stolen again is noted again, with no excuse" {
  tab = open_tab("/?trial=21-edcba-_e______bc__d___")
  tab.click("To the end")
  notes = tab.texts(css(".observations li"))
  expect notes.size == 8 and notes.count(note => note.contains(" takes the ")) == 3
  expect notes[0] == "Bjorn takes the Viking helmet from Agnes."
}

test "a swim with nothing on is remarked on, and gets a theory too" {
  tab = open_tab("/?trial=153-abcde-________________")
  tab.click("To the end")
  expect tab.texts(css(".observations p")) == ["Nothing happened. Remarkable."]
  expect tab.texts(css(".standing p")) == [
    "1. Narwhals can swim. More funding is needed.",
    "Five narwhals came out just as they went in.",
  ]
}

test "a new trial crosses out the last theory, and the same trial confirms it" {
  tab = open_tab("/")
  expect tab.count(css(".strike")) == 0
  tab.click("To the end")
  larder = "1. The narwhal at the back is the pod's larder."
  expect tab.texts(css(".standing p"))
    == [larder, "Edmund came out last, with 4 things and a smirk."]

  expect tab.is_visible("Aha! The narwhal at the back is the pod's larder.")

  // Looking at the last stretch again isn't another trial.
  tab.type("Distance swum", "3000")
  tab.click("To the end")
  tab.click("Swim again")
  tab.click("To the end")
  expect tab.is_visible("Same result 2 times running. Science!")

  tab.click("Undress all")
  tab.click("To the end")
  tab.reload()
  expect tab.texts(css(".standing .idea")) == ["2. They know when they are being watched."]
  expect tab.texts(css(".crossed-out .idea"))
    == [larder, "0. A narwhal will keep whatever it is given."]
  expect tab.count(css(".strike")) == 19
}

test "a kebab's headline stays when another tab finishes a swim" {
  tab = open_tab("/")
  tab.click("To the end")
  open_with([]).click("To the end")
  expect tab.texts(css(".eureka")) == ["Aha! The narwhal at the back is the pod's larder."]
}

test "in whatever order tabs finish, each one's headline explains its own swim" {
  set_time_limit(120s)

  // No idea would explain two of these.
  outfits: List<List<(Item, Narwhal)>> = [[], [(:tutu, :edmund)], [(:tutu, :dot)]]
  tabs = outfits.map(it => open_with(it))
  var ended = List<Int>()
  for next in [0, each(0..3), each(0..3)] {
    if ended.has(next) { tabs[next].click("To the start") }
    tabs[next].click("To the end")
    ended.push(next)
    for index in ended {
      ideas = findings.of(finished(dressed(outfits[index]))).flat_map(finding => finding.ideas)
      headline = tabs[index].texts(css(".eureka"))
      expect ideas.any(idea => headline == ["Aha! {idea}"])
    }
  }
}

test "a swim that's abandoned proves nothing" {
  tab = open_tab("/")
  tab.type("Distance swum", "3000")
  tab.click("Surprise me")
  expect tab.count(css(".theories li")) == 1
}

test "a theory is still written when the browser has no room to save it" {
  tab = open_tab("/")
  tab.set_storage_full(true)
  tab.click("To the end")
  expect tab.count(css(".theories li")) == 2
}

const extremes = [Int.min_value(), -1, Int.max_value() - 1, Int.max_value()]

test "whatever counts were saved, the notes are shown, and a swim is written up" {
  set_time_limit(300s)
  (count, is_same_trial) = (each(extremes), each(false, true))
  (trial, has_replications) = each(("153-abcde-________________", true), (trial_a, false))
  saved = json.encode(Theory {
    number: count,
    trial: if is_same_trial { trial } else { "" },
    idea: "Marées.",
    evidence: "",
    replications: count,
  })

  theory = if has_replications { saved } else { saved.replace(`,"replications":` + "{count}", "") }
  expect theory.contains("replications") == has_replications
  tab = open_tab("/?trial={trial}")
  tab.store(:local, "narwhal-theories", `{"newest_first":[` + theory + "]}")
  expect tab.texts(css(".standing .idea")) == ["{count}. Marées."]
  tab.click("To the end")
  expect tab.is_visible("Swim again") and tab.count(css(".eureka")) == 1
  crossed_out = if is_same_trial { 1 } else { 2 }
  expect tab.count(css(".crossed-out")) == crossed_out
  expect tab.count(css(".theories li")) == crossed_out + 1
}
