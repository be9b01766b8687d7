import test_tabs { BoundingBox, css, open_tab, wait }
import ../visit { is_inside, open_with }

with test_tabs

test "at the end, the whole wardrobe is inside the picture" {
  set_time_limit(120s)
  tab = open_with([])
  tab.visit("/?trial=153-abcde-eeeeeeeeeeeeeeee")
  tab.click("To the end")
  stage = tab.bounding_box(css("#stage"))
  boxes = tab.bounding_boxes(css("#stage .piece"))
  expect boxes.size == 16 and tab.count(css("#stage .stranded")) == 12
  for box in boxes {
    expect stage.x < box.x and box.x + box.width < stage.x + stage.width
    expect stage.y < box.y and box.y + box.height < stage.y + stage.height
  }
}

test "no stranded label touches a thing, on either bank, on a desktop or a phone" {
  set_time_limit(120s)

  // The second strands all that can be. Without the umbrella, each of those goes to the other bank.
  (link, count) = each(
    ("357-dbcae-deaaaaceeadaecce", 3),
    ("153-abcde-eeeeeeeeeeeeeeee", 12),
    ("153-abcde-eeeeeeeeeeeee_ee", 11),
  )
  tab = open_tab("/?trial={link}")
  tab.click("To the end")
  for width in [1280, 390] {
    tab.resize(width, 844)
    things = tab.bounding_boxes(css("#stage .piece"))
    labels = tab.bounding_boxes(css("#stage .stranded .caption"))
    expect labels.size == count
    for label in labels { expect not things.any(thing => thing.overlaps(label)) }
  }
}

// The frame cuts off whatever is outside it, and the wardrobe lies over the bottom of the window.
test "on a phone, every stranded thing is in sight, or can be scrolled into sight" {
  set_time_limit(120s)
  (width, height) = each((320, 568), (390, 844), (667, 375), (820, 1180), (844, 390))
  window = BoundingBox { x: 0.0, y: 0.0, width: F64(width), height: F64(height) }
  tab = open_tab("/?trial=153-abcde-eeeeeeeeeeeeeeee")
  tab.resize(width, height)
  tab.click("To the end")

  // These are all the things that are wide enough to be stranded.
  var unseen = [
    "sombrero", "helmet", "hat_with_hare", "frizzed_wig", "black_tutu", "life_ring", "kettle",
    "inflated_glove", "popcorn", "furious_squid", "open_umbrella", "reviewed_proposal",
  ].map(form => css("#stage [data-form={form}]"))
  expect tab.texts(css("#stage .stranded")).size == unseen.size

  var scrolls = 0
  loop {
    frame = tab.bounding_box(css(".frame"))
    covers = tab.bounding_boxes(css("#margin, .roster li, .buttons"))
    unseen.retain(thing => {
      box = tab.bounding_box(thing)
      expect is_inside(box, frame, border: 1.5) and max(box.width, box.height) >= 28.0
      not is_inside(box, window) or covers.any(cover => cover.overlaps(box))
    })

    if unseen.is_empty() or scrolls == 12 { break }
    tab.scroll_by(css("main"), 0.0, 100.0)
    wait(1s)
    scrolls += 1
  }

  expect unseen.is_empty()
  if height >= 844 { expect scrolls == 0 }
}

test "every narwhal is slimmer than the tightest squeeze that a crack can have" {
  set_time_limit(120s)
  tab = open_with([])
  pixels_per_cm = tab.bounding_box(css("#stage")).width / 1420.0
  expect tab.bounding_boxes(css("#stage .narwhal")).all(box => box.height < 66.0 * pixels_per_cm)
}
