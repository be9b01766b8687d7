import test_tabs { css }
import ../visit { open_with }

with test_tabs

test "the close-up and the inventory account for everything" {
  tab = open_with([(:sombrero, :agnes), (:tutu, :edmund), (:carrot, :edmund), (:glove, :dot)])
  tab.type("Distance swum", "200")
  expect tab.texts(css(".inventory p"))
    == ["Issued: 4. On narwhals: 3. Aloft: 1.", "On the ice: nothing."]
  tab.click("To the end")
  expect tab.texts(css(".inventory p"))
    == ["Issued: 4. On narwhals: 3. Aloft: 0.", "On the ice: tutu."]
  expect tab.texts(css(".legend li")) == ["a) carrot", "b) sombrero"]
  expect tab.is_visible("A typical narwhal (Edmund)")
}
