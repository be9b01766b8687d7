// On a narrow screen the narwhals swim up the page. The style sheets use the same width.
pub var is_narrow = measure()

fn measure() -> Bool { Window.matches_media("(max-width: 820px)") }

task follow_resizes {
  loop {
    await Window.wait_for(["resize"])
    @is_narrow = measure()
  }
}
